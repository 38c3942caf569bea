import ./fixtures { canoe_story, printed_for, tale_of }

const names: List<Text> = ["Ann", "Bob", "Zoë", "Grandma"]
const marks = ascii_set("*+^~,")

test "a chart has the versions, their columns and each teller's verdict" {
  tale = tale_of([
    "On Tuesday, Grandpa traded our goat for a canoe.",
    "Grandpa swapped a goat on Tuesday",
    "Grandpa's goat paddled canoe",
    "Grandpa paddled off",
  ])
  expect draw(tale, names) == """
    Ann      On Tuesday, Grandpa traded our goat for a canoe.
    Bob      Grandpa swapped a goat on Tuesday
    Zoë      Grandpa's goat paddled canoe
    Grandma  Grandpa paddled off

    Ann      On *Tuesday* Grandpa   traded our              *goat* for a
    Bob                   Grandpa   ---    --- +swapped ~a  *goat* ---
    Zoë                   Grandpa's            ---      --- *goat*
    Grandma               Grandpa                           ---

    Ann               *canoe*
    Bob               ---      ~on ~*Tuesday*
    Zoë      +paddled ^*canoe* --- ---
    Grandma  paddled  ---                     +off

    Bob      lost: traded, our, *canoe*
             invented: swapped
             scored: +1 kept *goat* (word 4), +1 kept *Tuesday* (word 6)
    Zoë      lost: swapped, *Tuesday*
             invented: paddled
             brought back: *canoe*
             scored: +1 kept *goat* (word 2), +3 restored *canoe* (word 4)
    Grandma  lost: *goat*, *canoe*
             invented: off
             scored nothing

    """
}

test "a story that nobody retold says so" {
  expect draw(tale_of(["A goat in a canoe"]), names)
    == "Ann  A goat in a canoe\nEveryone was in bed before it could be retold.\n"
}

test "a long story is wrapped to the page, with every word in its row" {
  versions = [100, 66, 44].map(size => List.filled_by(size, i => "w{i * 100 / size}é").join(" "))
  tale = tale_of(versions)
  expect draw(tale, names).lines().all(line => unicode.display_width(line) <= page_width)

  blocks = grids(tale, ["A ", "B ", "C "])
  for version, text in versions {
    cells = blocks.flat_map(block => block.lines()[version][1..].words().map(cell => copy cell))
    expect cells.filter(cell => cell != "---").map(cell => cell.trim_prefix("^")).join(" ") == text
  }
}

// The cells of one version's row that hold its words.
fn row(tale: Tale, version: Size) -> List<Text> {
  printed_columns(tale).map(column => column.cells[version]).filter(cell => cell is not "" | "---")
}

fn fair_tale(first: Str, second: Str) -> Tale {
  Tale {
    ..tale_of(["My grandmother sold the goat at the fair last year", first, second]),
    heirlooms: ["grandmother", "goat", "fair"],
  }
}

test "bringing a word back doesn't make its neighbor look moved" {
  (first, opening) =
    each(("A lady sold the goat yesterday", "A"), ("Ma sold the goat last year", "Ma"))
  tale = fair_tale(first, "{opening} grandmother sold goat")
  expect row(tale, 2) == [opening, "^*grandmother*", "sold", "*goat*"]
  expect verdict(tale, 2).last()
    == "scored: +3 restored *grandmother* (word 2), +1 kept *goat* (word 4)"
}

test "a word that really moved is marked" {
  expect row(fair_tale("Ma sold the goat last year", "sold the goat Ma"), 2)
    == ["sold", "the", "*goat*", "~Ma"]
}

test "an extra copy is marked as moved and scores nothing, and filler is listed if it's an heirloom" {
  tale = Tale {
    ..tale_of([canoe_story.replace("our", "the"), "goat goat for a canoe"]),
    heirlooms: ["the", "goat", "canoe"],
  }

  expect row(tale, 1) == ["*goat*", "~*goat*", "for", "a", "*canoe*"]
  expect verdict(tale, 1) == [
    "lost: Tuesday, Grandpa, traded, *the*",
    "scored: +1 kept *goat* (word 1), +1 kept *canoe* (word 5)",
  ]
}

// The canoe is lost in the first retelling, and so is Tuesday.
fn canoe_tale(last: Str) -> Tale {
  Tale {
    ..tale_of([canoe_story, "Grandpa traded our goat", last]),
    heirlooms: ["grandpa", "goat", "canoe"],
  }
}

test "a word that's brought back out of order gets a new column" {
  tale = canoe_tale("canoe Grandpa goat")
  expect grids(tale, ["A ", "B ", "C "]).join("") == """
    A On  Tuesday          *Grandpa* traded our *goat* for a   *canoe*
    B --- ---              *Grandpa* traded our *goat* --- --- ---
    C             ^*canoe* *Grandpa* ---    --- *goat*

    """
  expect verdict(tale, 2).last()
    == "scored: +3 restored *canoe* (word 1), +1 kept *Grandpa* (word 2), +1 kept *goat* (word 3)"
}

test "a word that's brought back in order returns to its column" {
  expect printed_columns(canoe_tale("Tuesday Grandpa goat"))[1].cells
    == ["Tuesday", "---", "^Tuesday"]
}

// Words that are plain, heirlooms, filler, twice as wide as they look, and wider than the page.
table Token | word: Str {
  goat      | "goat"
  canoe     | "canoe"
  hat       | "hat"
  filler    | "the"
  wide      | "山羊"
  long      | "supercalifragilisticexpialidocious"
  endless   | "aaaaaaaaaaaaaaaaaaaaaaaaaaaaaaaaaaaaaaaaaaaaaaaaaaaaaaaaaaaaaaaaaaaaaaaaaaaaargh"
}

type Version = List<Token> where 1 <= it.size <= 12
type Versions = List<Version> where 2 <= it.size <= 5

// Lists a teller's changes as README.md and NOTES.md describe them, without the chart's helpers.
fn expected_blame(versions: [Version], at: Size) -> List<Text> {
  (given, told) = (versions[at - 1], versions[at])
  earlier = versions[..at].flat_map(version => version[..])
  var blame = List<Text>()
  for (verb, tokens) in [
    ("lost:", given.filter(token => not told.has(token))),
    ("invented:", told.filter(token => not earlier.has(token))),
    ("brought back:", told.filter(token => earlier.has(token) and not given.has(token))),
  ] {
    changed = Set.of(tokens.filter(token => token != :filler)).keys().map(token => copy token.word)
    if not changed.is_empty() { blame += verb.words().map(word => copy word) + changed }
  }

  blame
}

test "as printed, each teller's words and changes are all beside their own name" (
  versions: Versions,
  author: u8,
) {
  table_of_six: List<Text> = names + ["Cy", "祖母".repeat(10)]
  tellers: List<Size> = List.filled_by(versions.size, stop => (Int(author) + 5 * stop) % 6)
  texts = versions.map(tokens => tokens.map(token => token.word).join(" "))
  sections = draw(Tale { ..tale_of(texts), tellers }, table_of_six).split_text("\n\n").list()

  for at, seat in tellers {
    name = table_of_six[seat]
    expect printed_for(sections[0], name).join(" ") == texts[at]

    cells = sections[1..sections.size - 1].flat_map(section => printed_for(section, name))
    expect cells.filter(cell => cell != "---").map(cell => cell.trim_chars(marks)).join(" ")
      == texts[at]

    verdict =
      printed_for(sections[sections.size - 1], name).map(word => copy word.trim_chars(marks))
    blame = verdict.first_items(verdict.find_where(word => word.starts_with("scored")) else 0)
    expect blame == if at == 0 { [] } else { expected_blame(versions, at) }
  }
}

// Whether `part` is `whole` with some words left out.
fn is_in_order(part: [Token], whole: [Token]) -> Bool {
  var found = 0
  for token in whole {
    if part.get(found) == token { found += 1 }
  }

  found == part.size
}

fn expect_fair_moves(versions: [Version]) {
  tale = tale_of(versions.map(tokens => tokens.map(token => token.word).join(" ")))
  for at in 1..versions.size {
    given = versions[at - 1]
    kept = versions[at].filter(token => given.has(token))
    var unmarked = List<Token>()
    for position, cell in row(tale, at) {
      if not "+^~".has(cell[0]) { unmarked.push(versions[at][position]) }
    }

    // A teller who kept the order is never blamed, and every real move or extra copy is marked.
    if is_in_order(kept, given) { expect not row(tale, at).any(cell => cell.starts_with("~")) }
    expect is_in_order(unmarked, given)
  }
}

test "a word is marked as moved just if its teller changed the order or added a copy" (
  versions: Versions,
) {
  expect_fair_moves(versions)
}

// Every version of up to this many words, from these three.
fn every_version(most: Size) -> List<Version> {
  tokens: List<Token> = [:hat, :goat, :long]
  singles: List<Version> = tokens.map(token => [token])
  if most == 1 { return singles }
  singles + every_version(most - 1).flat_map(start => singles.map(last => start + last))
}

test "that holds for every short story that's retold twice" {
  versions = every_version(3)
  for original in versions {
    for first in versions {
      for second in versions { expect_fair_moves([original, first, second]) }
    }
  }
}
