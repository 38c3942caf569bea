import ./fixtures { tale_of }

const names: List<Text> = ["Ann", "Bob", "Zoë", "Grandma"]

test "a chart has the versions, their columns and each teller's verdict" {
  tale = tale_of([
    "On Tuesday, Grandpa traded our goat for a canoe.",
    "Grandpa swapped a goat on Tuesday",
    "Grandpa's goat paddled canoe",
    "Grandpa paddled off",
  ])
  expect draw(tale, names) == """
    Ann      On Tuesday, Grandpa traded our goat for a canoe.
    Bob      Grandpa swapped a goat on Tuesday
    Zoë      Grandpa's goat paddled canoe
    Grandma  Grandpa paddled off

    Ann      On *Tuesday* Grandpa   traded our              *goat* for a
    Bob                   Grandpa   ---    --- +swapped ~a  *goat* ---
    Zoë                   Grandpa's            ---      --- *goat*
    Grandma               Grandpa                           ---

    Ann               *canoe*
    Bob               ---      ~on ~*Tuesday*
    Zoë      +paddled ^*canoe* --- ---
    Grandma  paddled  ---                     +off

    Bob      lost: traded, our, *canoe*
             invented: swapped
             scored: +1 kept *goat* (word 4), +1 kept *Tuesday* (word 6)
    Zoë      lost: swapped, *Tuesday*
             invented: paddled
             brought back: *canoe*
             scored: +1 kept *goat* (word 2), +3 restored *canoe* (word 4)
    Grandma  lost: *goat*, *canoe*
             invented: off
             scored nothing

    """
}

test "a story that nobody retold says so" {
  expect draw(tale_of(["A goat in a canoe"]), names)
    == "Ann  A goat in a canoe\nEveryone was in bed before it could be retold.\n"
}

test "a long story is wrapped to the page, with every word in its row" {
  versions = [100, 66, 44].map(size => List.filled_by(size, i => "w{i * 100 / size}é").join(" "))
  tale = tale_of(versions)
  expect draw(tale, names).lines().all(line => unicode.display_width(line) <= page_width)

  blocks = grids(tale, ["A ", "B ", "C "])
  for version, text in versions {
    cells = blocks.flat_map(block => block.lines()[version][1..].words().map(cell => copy cell))
    expect cells.filter(cell => cell != "---").map(cell => cell.trim_prefix("^")).join(" ") == text
  }
}
