// Draws one finished story for a terminal: its versions, their words in columns, and who did what.
import unicode
import unicode/wrapping
import ./alignment { Column, Origin, uses_word }
import ./scoring { Award }
import ./story { Tale }
import ./words { Word }

const page_width = 76

// These aren't details, so nobody is blamed for them in words, unless they're heirlooms.
const filler: List<Text> = [
  "a", "an", "and", "as", "at", "but", "by", "for", "from", "had", "in", "is", "it", "of", "on",
  "or", "so", "that", "the", "then", "to", "was", "were", "with",
]

pub const legend = "*heirloom*   +invented   ^brought back   ~moved   --- lost here"

// `names` has each seat's player.
pub fn draw(tale: Tale, names: [Text]) -> Text {
  tellers = tale.tellers.map(seat => names[seat])
  margin =
    (tellers.map(name => unicode.display_width(name)).max() else panic("it has an author")) + 2
  labels = tellers.map(name => unicode.pad_end(name, margin))

  var texts = "", verdicts = ""
  for version, telling in tale.tellings {
    texts += paragraph(labels[version], telling.text)
    if version == 0 { continue }
    for at, line in verdict(tale, version) {
      verdicts += paragraph(if at == 0 { labels[version] } else { " ".repeat(margin) }, line)
    }
  }

  if tale.tellings.size == 1 {
    return texts + "Everyone was in bed before it could be retold.\n"
  }

  ([texts] + grids(tale, labels) + [verdicts]).join("\n")
}

// Wraps `text` in the space to the right of `label`.
pub fn paragraph(label: Str, text: Str) -> Text {
  margin = unicode.display_width(label)
  rows =
    wrapping.at_spaces(text, F64(page_width - margin), word => F64(unicode.display_width(word)))
  label + rows.join("\n" + " ".repeat(margin)) + "\n"
}

// ## The columns

// A column as it's printed, with a cell for each version. `width` includes the gap after it.
data PrintedColumn { cells: List<Text>, width: Int }

// Returns as many blocks as it takes to fit the page. Each has a row for every version.
fn grids(tale: Tale, labels: [Text]) -> List<Text> {
  room = page_width - unicode.display_width(labels[0])
  fit_to_page(printed_columns(tale), room).map(columns => block(labels, columns))
}

fn printed_columns(tale: Tale) -> List<PrintedColumn> {
  // **Every word of every version has its own cell, which is marked as the versions say.**
  spec columns = alignment.align(tale.tellings)
  claim result.size == columns.size
  claim every at, printed in result {
    printed.cells.size == tale.tellings.size
      and every version, cell in printed.cells { is_fair_cell(cell, tale, columns[at], version) }
  }

  alignment.align(tale.tellings).map(column => {
    cells = List.filled_by(tale.tellings.size, version => cell_text(tale, column, version))
    widest = cells.map(cell => unicode.display_width(cell)).max() else panic("it has an author")
    PrintedColumn { cells, width: widest + 1 }
  })
}

// Breaks the columns into runs that fit in `room`, apart from the last gap. A column that's too
// wide gets a run to itself.
fn fit_to_page(columns: [PrintedColumn], room: Int) -> List<List<PrintedColumn>> {
  // **No column falls off the edge of the page.**
  claim result.flat_map(run => run) == columns

  var runs = List<List<PrintedColumn>>(), run = List<PrintedColumn>(), used = 0
  for column in columns {
    if not run.is_empty() and used + column.width - 1 > room {
      runs.push(replace(edit run, []))
      used = 0
    }

    run.push(column)
    used += column.width
  }

  runs + [run]
}

fn block(labels: [Text], columns: [PrintedColumn]) -> Text {
  var text = ""
  for version, label in labels {
    cells = columns.map(column => unicode.pad_end(column.cells[version], column.width))
    text += "{(label + cells.join("")).trim_end()}\n"
  }

  text
}

// Whether `cell` says what the legend promises about one version's place in a column.
spec fn is_fair_cell(cell: [u8], tale: Tale, column: Column, version: Int) -> Bool {
  was_here = column.cells.get(version - 1) is some(some(_))
  some(some(word)) = column.cells.get(version) else {
    return cell == if was_here and is_change(tale, version, column.key, :lost) { "---" } else { "" }
  }

  star = if tale.heirlooms.has(word.key) { "*" } else { "" }
  prefix = if is_change(tale, version, word.key, :invented) {
    "+"
  } else if is_change(tale, version, word.key, :brought_back) {
    "^"
  } else if version > 0 and not was_here {
    "~"
  } else {
    ""
  }

  cell == prefix + star + word.text + star
}

fn cell_text(tale: Tale, column: Column, version: Size) -> Text {
  proved require version < tale.tellings.size
  proved require column.is_sound(tale.tellings.size) and column.is_drawn_from(tale.tellings)
  claim is_fair_cell(result, tale, column, version)

  was_here = version > 0 and column.cells[version - 1] is not none
  word = column.cells[version] else {
    is_lost = was_here and alignment.is_lost(tale.tellings, version, column.key)
    return if is_lost { "---" } else { "" }
  }

  text = spelling(tale, word)
  if version == 0 or was_here { return text }
  sign(alignment.origin(tale.tellings, version, word.key)) + text
}

// For a word that has nothing above it in its column.
table sign(origin: Origin) -> Str {
  :passed_on    => "~"
  :brought_back => "^"
  :invented     => "+"
}

// ## Who did what

table Change   | verb: Str {
  lost         | "lost"
  invented     | "invented"
  brought_back | "brought back"
}

// Whether the teller of a retelling did this to a word.
spec fn is_change(tale: Tale, version: Int, key: Str, change: Change) -> Bool {
  if not 1 <= version < tale.tellings.size { return false }
  was_given = uses_word(tale.tellings[version - 1], key)
  was_ever_told = any earlier in 0..version { uses_word(tale.tellings[earlier], key) }
  is_told = uses_word(tale.tellings[version], key)
  match change {
    :lost => was_given and not is_told
    :invented => is_told and not was_ever_told
    :brought_back => is_told and was_ever_told and not was_given
  }
}

fn verdict(tale: Tale, version: Size) -> List<Text> {
  var lines = List<Text>()
  for change in Change.all {
    words = details(tale, version, change).map(word => spelling(tale, word))
    if not words.is_empty() { lines.push("{change.verb}: {words.join(", ")}") }
  }

  awards = scoring.awards_for(tale, tale.tellers[version]).map(award => describe(tale, award))
  lines + [if awards.is_empty() { "scored nothing" } else { "scored: {awards.join(", ")}" }]
}

// Lists the words that one teller changed in this way, if they're worth a mention.
fn details(tale: Tale, version: Size, change: Change) -> List<Word> {
  require 1 <= version < tale.tellings.size

  // **A teller is blamed once for each detail that they changed, and for nothing else.**
  claim every key: Text {
    is_detail = tale.heirlooms.has(key) or not filler.has(key)
    result.count(word => word.key.value == key)
      == if is_detail and is_change(tale, version, key, change) { 1 } else { 0 }
  }

  telling = tale.tellings[if change is :lost { version - 1 } else { version }]
  var found = List<Word>()
  for position, word in telling.words {
    invariant every key: Text {
      is_detail = tale.heirlooms.has(key) or not filler.has(key)
      is_done = any earlier in 0..position { telling.words[earlier].key.value == key }
      found.count(each => each.key.value == key)
        == if is_done and is_detail and is_change(tale, version, key, change) { 1 } else { 0 }
    }

    if telling.find(word.key) != position { continue }
    if filler.has(word.key) and not tale.heirlooms.has(word.key) { continue }
    is_changed = match change {
      :lost => alignment.is_lost(tale.tellings, version, word.key)
      :invented => alignment.origin(tale.tellings, version, word.key) is :invented
      :brought_back => alignment.origin(tale.tellings, version, word.key) is :brought_back
    }

    if is_changed { found.push(word) }
  }

  found
}

fn spelling(tale: Tale, word: Word) -> Text {
  if tale.heirlooms.has(word.key) { "*{word.text}*" } else { word.text }
}

pub fn describe(tale: Tale, award: Award) -> Text {
  word = tale.tellings[award.version].words[award.position]
  "+{award.feat.points} {award.feat.name} *{word.text}* (word {award.position + 1})"
}
