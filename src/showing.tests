import ./fixtures { tale_of }

fn two_stories() -> Showing {
  first = tale_of(["Tuesday the Goat stole a canoe, that goat", "a goat stole it", "goat in canoe"])
  second = tale_of(["goat canoe Tuesday and so on", "goat canoe Tuesday", "so on"])
  Showing(["Ann", "Bob", "Cy"], [first, second])
}

test "stories are revealed in order, and can then be shown again" {
  var showing = two_stories()
  expect showing.page(1) fails :not_revealed
  page = showing.advance()
  expect page.starts_with("Story 1 of 2, by Ann. Heirlooms: *Tuesday*, *Goat*, *canoe*\n")
  expect showing.page(1) == page
  expect showing.page(each(Int.min_value(), 0, 2)) fails :not_revealed

  _ = showing.advance()
  expect showing.advance() fails :all_revealed
}

test "scores count just the revealed stories, and a tie shares its place" {
  var showing = two_stories()
  expect showing.ledger(1) == "Bob has 0 points."
  _ = showing.advance()
  expect showing.scoreboard() == "Scores after 1 story:\n1.  Cy   4\n2.  Bob  1\n3.  Ann  0\n"
  expect showing.ledger(2) == """
    Cy has 4 points.
    +1 kept *goat* (word 1) in story 1, by Ann
    +3 restored *canoe* (word 3) in story 1, by Ann
    """

  _ = showing.advance()
  expect showing.scoreboard() == "Final scores:\n1.  Bob  4\n1.  Cy   4\n3.  Ann  0\n"
}
