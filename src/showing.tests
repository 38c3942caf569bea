import ./fixtures { tale_of }

fn two_stories() -> Showing {
  first = tale_of(["Tuesday the Goat stole a canoe, that goat", "a goat stole it", "goat in canoe"])
  second = tale_of(["goat canoe Tuesday and so on", "goat canoe Tuesday", "so on"])
  Showing(["Ann", "Bob", "Cy"], [0, 1, 2], [first, second])
}

test "stories are revealed in order, and can then be shown again" {
  var showing = two_stories()
  expect showing.page(1) fails :not_revealed
  page = showing.advance()
  expect page.starts_with("Story 1 of 2, by Ann. Heirlooms: *Tuesday*, *Goat*, *canoe*\n")
  expect showing.page(1) == page
  expect showing.page(each(Int.min_value(), 0, 2)) fails :not_revealed

  _ = showing.advance()
  expect showing.advance() fails :all_revealed
}

test "scores count just the revealed stories, and a tie shares its place" {
  var showing = two_stories()
  expect showing.ledger(1) == "Bob has 0 points."
  _ = showing.advance()
  expect showing.scoreboard() == "Scores after 1 story:\n1.  Cy   4\n2.  Bob  1\n3.  Ann  0\n"
  expect showing.ledger(2) == """
    Cy has 4 points.
    +1 kept *goat* (word 1) in story 1, by Ann
    +3 restored *canoe* (word 3) in story 1, by Ann
    """

  _ = showing.advance()
  expect showing.scoreboard() == "Final scores:\n1.  Bob  4\n1.  Cy   4\n3.  Ann  0\n"
}

type Noun = goat | canoe | tuesday | hat
type Version = List<Noun> where it.size <= 6
type Plots = List<(Version, Version, Version)> where it.size <= 4

fn number_in(text: Str) -> Int { text.to_int() else panic("`{text}` isn't a number") }

test "as printed, each player's row and ledger show the sum of the ledger's lines" (plots: Plots) {
  names: List<Text> = ["Ann", "Bob", "Cy"]
  tales = List.filled_by(plots.size, author => {
    (first, second, third) = plots[author]
    texts = [first, second, third].map(nouns => nouns.map(noun => noun.name).join(" "))
    Tale { ..tale_of(texts), tellers: List.filled_by(3, stop => (author + stop) % 3) }
  })

  var showing = Showing(names, [0, 1, 2], tales)
  while not showing.is_over() {
    _ = showing.advance()
    rows = showing.scoreboard().lines()[1..].map(row => row.words().map(cell => copy cell))
    expect rows.map(row => -number_in(row[2])).is_sorted()
    for seat, name in names {
      lines = showing.ledger(seat).lines().map(line => line.words().map(cell => copy cell))
      total = lines[1..].sum(line => number_in(line[0]))
      expect number_in(lines[0][2]) == total
      expect rows.filter(row => row[1] == name).map(row => number_in(row[2])) == [total]
    }
  }
}

fn page_ending(showing: Showing) -> Text { showing.page(1).split_text("\n\n").last() else "" }

test "a word may be close to two heirlooms, and is listed once as it was first retold" {
  tale = tale_of(["Grandpa met Grandma's goat", "GRANNY grand granny", "Goats, Granny, goats"])
  var showing = Showing(
    ["Ann", "Bob", "Cy"],
    [0, 1, 2],
    [Tale { ..tale, heirlooms: ["goat", "grandma", "grandpa"] }],
  )
  _ = showing.advance()
  expect page_ending(showing) == """
    Close to *Grandpa*: GRANNY, grand
    Close to *Grandma's*: GRANNY, grand
    Close to *goat*: Goats
    To count one, Ann can type: allow 1 WORD HEIRLOOM

    """

  motion = Motion { verb: :allow, number: 1, terms: ["granny", "grandma"] }
  expect showing.rule(0, motion, [true; 3]) == `Ann allows "GRANNY" for *Grandma's* in story 1.`
  expect page_ending(showing).starts_with("""
    Allowed for *Grandma's*: GRANNY (Ann)
    Close to *Grandpa*: grand
    Close to *Grandma's*: grand

    """)
}

test "the lines that end a page are wrapped to it" {
  misses = List.filled_by(40, at => "goat{at}")
  author = "祖母".repeat(10)
  var showing = Showing([author, "Bob"], [0, 1], [tale_of(["goat", misses.join(" ")])])
  _ = showing.advance()
  for word in misses[20..] {
    _ = showing.rule(0, Motion { verb: :allow, number: 1, terms: [word, "goat"] }, [true; 2])
  }

  lines = page_ending(showing).lines()
  expect lines.all(line => unicode.display_width(line) <= 76)
  expect lines.join(" ")
    == [
      "Allowed for *goat*: {misses[20..].map(word => "{word} ({author})").join(", ")}",
      "Close to *goat*: {misses[..20].join(", ")}",
      "To count one, {author} can type: allow 1 WORD HEIRLOOM",
    ].join(" ")
}
