import ./fixtures { tale_of }

fn word(text: Str) -> Word { words.split(text)[0] }

fn goats() -> Hearing {
  Hearing(tale_of(["Tuesday our goats saw a Goat canoe", "GOATS saw a boat", "nanny goats' boat"]))
}

fn keys_of(tale: Tale) -> List<Text> {
  tale.tellings.map(telling => telling.words.map(each => each.key.value).join(" "))
}

test "an allowed word is the heirloom in every version, and keeps its spelling" {
  var hearing = goats()
  expect hearing.allow(word("goats"), word("GOAT"), 2)
    == Ruling { word: word("GOATS"), heirloom: word("Goat"), by: 2 }
  _ = hearing.allow(word("nanny"), word("goat"), 0)

  ruled = hearing.as_ruled()
  expect keys_of(ruled)
    == ["tuesday our goat saw a goat canoe", "goat saw a boat", "goat goat boat"]
  expect ruled.tellings[1].words.map(each => each.text) == ["GOATS", "saw", "a", "boat"]
  expect ruled.tellings[2].text == "nanny goats' boat"
}

test "a retold word can be allowed once, for an heirloom that was marked" {
  var hearing = goats()
  _ = hearing.allow(word("goats"), word("goat"), 0)
  before = hearing
  expect hearing.allow(word("Goats"), word("canoe"), 0) fails :already_allowed("Goats")
  expect hearing.allow(word("our"), word("canoe"), 0) fails :not_retold("our")
  expect hearing.allow(word("goat's"), word("canoe"), 0) fails :is_an_heirloom("goat's")
  expect hearing.allow(word("boat"), word("goats"), 0) fails :not_marked("goats")
  expect hearing.disallow(word(each("boat", "goat", "zebra")), 0) fails :not_allowed(_)
  expect hearing == before
}

test "a ruling that's taken back leaves no trace, whatever was allowed since" {
  var hearing = goats(), without = goats()
  made = hearing.allow(word("goats"), word("goat"), 0)
  expect hearing.allow(word("boat"), word("canoe"), 1)
    == without.allow(word("boat"), word("canoe"), 1)
  expect hearing.disallow(word("Goats"), 0) == made
  expect hearing == without

  _ = hearing.disallow(word("boat"), 0)
  expect hearing.as_ruled() == goats().tale
}

fn is_close(retold: Str, heirloom: Str) -> Bool {
  tale = Tale { ..tale_of(["{heirloom} goatherd", copy retold]), heirlooms: [word(heirloom).key] }
  not Hearing(tale).close_to(word(heirloom)).is_empty()
}

test "a close word begins with the same four characters, or differs by a final s" {
  for (a, b, expected) in [
    ("Granddad", "grandpa", true),
    ("goatee", "goat", true),
    ("goal", "goat", false),
    ("pies", "pie", true),
    ("PIES'", "pie's", true),
    ("pier", "pie", false),
    ("piess", "pie", false),
    ("boxes", "box", false),
    ("Canöes", "canoe", true),
    ("коза", "козы", false),
    ("козами", "коза", true),
    ("दादाजी", "दादा", false),  // These share four code points, but only two characters.
  ] {
    expect is_close(a, b) == expected and is_close(b, a) == expected
  }

  expect not is_close(each("goatherd", "Goat"), "goat")  // They're in the original.
}
