import ./fixtures { tale_of }

test "keeping an heirloom scores 1, and restoring a lost one scores 3" {
  tale = tale_of([
    "Grandpa traded our goat for a canoe on Tuesday",
    "Tuesday: Grandpa's GOAT bought a boat",
    "goat paddles a canoe",
    "canoe sinks, sadly",
  ])
  expect awards(tale) == [
    Award { version: 1, position: 0, feat: :kept },
    Award { version: 1, position: 2, feat: :kept },
    Award { version: 2, position: 0, feat: :kept },
    Award { version: 2, position: 3, feat: :restored },
    Award { version: 3, position: 0, feat: :kept },
  ]
  expect [0, 1, 2, 3, 4].map(seat => score([tale, tale], Size(seat))) == [0, 4, 8, 2, 0]
}

test "repeating an heirloom scores nothing more" {
  expect score([tale_of(["goat canoe Tuesday and more", "goat Goat goat's"])], 1) == 1
}

type Noun = goat | canoe | tuesday | hat | pie

test "scores match the rules, worked out heirloom by heirloom" (
  original: List<Noun>,
  retellings: List<List<Noun>>,
) {
  versions = [original] + retellings
  tale = tale_of(versions.map(nouns => nouns.map(noun => noun.name).join(" ")))
  expect score([tale], 0) == 0
  for seat in 1..versions.size {
    var expected = 0
    for heirloom in [Noun.goat, Noun.canoe, Noun.tuesday] {
      if not versions[seat].has(heirloom) { continue }
      expected += if versions[seat - 1].has(heirloom) { 1 } else { 1 + 2 }
    }

    expect score([tale], seat) == expected
  }
}
