// Draws one finished story for a terminal: its versions, their words in columns, and who did what.
import unicode
import unicode/wrapping
import ./alignment { Column, Origin }
import ./scoring { Award }
import ./story { Tale }
import ./words { Telling }

const page_width = 76

// These aren't details, so nobody is blamed for them in words, unless they're heirlooms.
const filler: List<Text> = [
  "a", "an", "and", "as", "at", "but", "by", "for", "from", "had", "in", "is", "it", "of", "on",
  "or", "so", "that", "the", "then", "to", "was", "were", "with",
]

pub const legend = "*heirloom*   +invented   ^brought back   ~moved   --- lost here"

// `names` has each seat's player.
pub fn draw(tale: Tale, names: [Text]) -> Text {
  tellers = tale.tellers.map(seat => names[seat])
  margin =
    (tellers.map(name => unicode.display_width(name)).max() else panic("it has an author")) + 2
  labels = tellers.map(name => unicode.pad_end(name, margin))

  var texts = "", verdicts = ""
  for version, telling in tale.tellings {
    texts += paragraph(labels[version], telling.text)
    if version == 0 { continue }
    for at, line in verdict(tale, version) {
      verdicts += paragraph(if at == 0 { labels[version] } else { " ".repeat(margin) }, line)
    }
  }

  if tale.tellings.size == 1 {
    return texts + "Everyone was in bed before it could be retold.\n"
  }

  ([texts] + grids(tale, labels) + [verdicts]).join("\n")
}

// Wraps `text` in the space to the right of `label`.
fn paragraph(label: Str, text: Str) -> Text {
  margin = unicode.display_width(label)
  rows =
    wrapping.at_spaces(text, F64(page_width - margin), word => F64(unicode.display_width(word)))
  label + rows.join("\n" + " ".repeat(margin)) + "\n"
}

// ## The columns

// Returns as many blocks as it takes to fit the page. Each has a row for every version.
fn grids(tale: Tale, labels: [Text]) -> List<Text> {
  var blocks = List<Text>(), rows = copy labels
  for column in alignment.align(tale.tellings) {
    cells = List.filled_by(labels.size, version => cell_text(tale, column, version))
    width = cells.map(cell => unicode.display_width(cell)).max() else panic("it has an author")
    if rows != labels and unicode.display_width(rows[0]) + width > page_width {
      blocks.push(block(replace(edit rows, copy labels)))
    }

    for version, cell in cells { rows[version] += unicode.pad_end(cell, width + 1) }
  }

  blocks + [block(rows)]
}

fn block(rows: [Text]) -> Text { rows.map(row => "{row.trim_end()}\n").join("") }

fn cell_text(tale: Tale, column: Column, version: Size) -> Text {
  was_here = version > 0 and column.cells[version - 1] is not none
  word = column.cells[version] else {
    is_lost = was_here and alignment.is_lost(tale.tellings, version, column.key)
    return if is_lost { "---" } else { "" }
  }

  text = if tale.heirlooms.has(word.key) { "*{word.text}*" } else { word.text }
  if version == 0 or was_here { return text }
  sign(alignment.origin(tale.tellings, version, word.key)) + text
}

// For a word that has nothing above it in its column.
table sign(origin: Origin) -> Str {
  :passed_on    => "~"
  :brought_back => "^"
  :invented     => "+"
}

// ## Who did what

fn verdict(tale: Tale, version: Size) -> List<Text> {
  tellings = tale.tellings
  changes = [
    (
      "lost",
      details(tale, tellings[version - 1], key => alignment.is_lost(tellings, version, key)),
    ),
    (
      "invented",
      details(
        tale,
        tellings[version],
        key => alignment.origin(tellings, version, key) is :invented,
      ),
    ),
    (
      "brought back",
      details(
        tale,
        tellings[version],
        key => alignment.origin(tellings, version, key) is :brought_back,
      ),
    ),
  ]

  var lines = List<Text>()
  for (verb, words) in changes {
    if not words.is_empty() { lines.push("{verb}: {words.join(", ")}") }
  }

  awards = scoring.awards_for(tale, tale.tellers[version]).map(award => describe(tale, award))
  lines + [if awards.is_empty() { "scored nothing" } else { "scored: {awards.join(", ")}" }]
}

// Lists, once each, the words of `telling` that match and are worth a mention.
fn details(tale: Tale, telling: Telling, matches: fn(Str) -> Bool) -> List<Text> {
  var found = List<Text>()
  for position, word in telling.words {
    if telling.find(word.key) != position or not matches(word.key) { continue }
    if tale.heirlooms.has(word.key) {
      found.push("*{word.text}*")
    } else if not filler.has(word.key) {
      found.push(word.text)
    }
  }

  found
}

pub fn describe(tale: Tale, award: Award) -> Text {
  word = tale.tellings[award.version].words[award.position]
  "+{award.feat.points} {award.feat.name} *{word.text}* (word {award.position + 1})"
}
