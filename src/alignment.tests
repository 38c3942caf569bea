fn tellings_of(versions: [Text]) -> List<Telling> { versions.map(text => Telling(text)) }

fn grid(versions: [Text]) -> List<Text> {
  columns = align(tellings_of(versions))
  List.filled_by(
    versions.size,
    v => columns.map(column => column.cells[v]?.text else "_").join(" "),
  )
}

test "a word that comes back returns to its column, and a new one gets its own" {
  expect grid(["Gran sold the old canoe", "gran sank the boat", "the canoe"])
    == ["Gran sold _ the old canoe _", "gran _ sank the _ _ boat", "_ _ _ the _ canoe _"]
}

test "a word lines up with the version that its teller saw" {
  expect grid(["goat ate goat", "ate goat", "goat"]) == ["goat ate goat", "_ ate goat", "_ _ goat"]
}

test "when words change places, the longer one keeps its column" {
  expect grid(["goat for a", "a goat"]) == ["_ goat for a", "a goat _ _"]
}

test "each change is traced to the teller who made it" {
  tellings = tellings_of(["Gran sold the old canoe", "the boat sank Gran", "canoe sank"])
  expect is_lost(tellings, 1, "canoe") and not is_lost(tellings, 2, "old")
  expect not is_lost(tellings, 1, "gran") and is_lost(tellings, 2, "gran")
  expect origin(tellings, 1, "sank") == :invented
  expect origin(tellings, 2, "sank") == :passed_on
  expect origin(tellings, 2, "canoe") == :brought_back
}

type Noun = goat | canoe | hat | pie

test "each row is its version's words in order, and each column is one word" (
  versions: List<List<Noun>>,
) {
  tellings =
    tellings_of(versions.first_items(5).map(nouns => nouns.map(noun => noun.name).join(" ")))
  columns = align(tellings)
  for version, telling in tellings {
    expect columns.filter_map(column => column.cells[version]) == telling.words[..]
  }

  for column in columns {
    expect column.cells.size == tellings.size
    expect Set.of(column.cells.filter_map(cell => cell?.key)).keys() == [column.key]
  }
}

test "a version that only drops words needs no new column" (words: List<(Noun, Bool)>) {
  original = words.map(((noun, _)) => noun.name).join(" ")
  shorter = words.filter(((_, is_kept)) => is_kept).map(((noun, _)) => noun.name).join(" ")
  expect align(tellings_of([original, shorter])).size == words.size
}
