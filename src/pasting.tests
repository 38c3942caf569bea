// Text that's pasted from the web can hide a soft hyphen or a word joiner. These tests send them in
// each command that takes words, through the real parser and hub. words.tests has the splitting.
import ./evening { Evening, ann, bob, start_with_anns_story }
import ./fixtures { canoe_story }
import ./hub { Shared }

with Shared = hub.new()

// Bob retells Ann's story in a game of two. Returns both pages of the reveal.
fn Evening.retell_and_reveal(edit self, text: Str) -> Text {
  expect @say(bob, "retell {text}").starts_with("ok: Passed on.")
  _ = @say(ann, "retell x y z")
  @say(bob, "next") + @say(bob, "next")
}

test "a soft hyphen or a word joiner doesn't split a word in a retelling" {
  var evening = start_with_anns_story(["Ann", "Bob"], canoe_story, "Grandpa goat canoe")
  for separator in ["-", "\u{200b}"] {
    expect evening.say(bob, "retell Grand{separator}pa traded our goat for canoe")
      == "sorry: That's 7 words, and the limit is 6. Try again.\n"
  }

  joiner = each("\u{ad}", "\u{2060}", "\u{feff}")
  expect evening.retell_and_reveal("Grand{joiner}pa traded our goat for canoe").contains("""
      Bob  lost: Tuesday
           scored: +1 kept *Grandpa* (word 1), +1 kept *goat* (word 4), +1 kept
           *canoe* (word 6)
    """)
}

test "a soft hyphen or a word joiner doesn't split a word in a story or a mark" {
  pasted = "Grand{each("\u{ad}", "\u{2060}", "\u{feff}")}pa"
  (told, marked) = each((pasted, "Grandpa"), ("Grandpa", pasted))
  var evening = start_with_anns_story(
    ["Ann", "Bob"],
    canoe_story.replace("Grandpa", told),
    "{marked} goat canoe",
  )
  expect evening.guests[bob].heard.contains("turn: Retell these 9 words")
  _ = evening.retell_and_reveal("Grandpa traded goat canoe")
  expect evening.points_of("Bob") == 3
}

test "a soft hyphen or a word joiner doesn't split a word in a ruling" {
  var evening = start_with_anns_story(["Ann", "Bob"], canoe_story, "Grandpa goat canoe")
  _ = evening.retell_and_reveal("Granddad traded our goat")
  joiner = each("\u{ad}", "\u{2060}", "\u{feff}")
  expect evening.say(ann, "allow 1 Grand{joiner}dad Grand{joiner}pa")
    .starts_with(`news: Ann allows "Granddad" for *Grandpa*`)
  expect evening.say(ann, "disallow 1 Gr{joiner}anddad")
    .starts_with(`news: Ann takes back "Granddad"`)
}
