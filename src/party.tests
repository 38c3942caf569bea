import ./evening { Evening }
import ./fixtures { apostrophes }
import ./hub { Shared }

with Shared = hub.new()

test "every command knows a player by any spelling of their name" {
  var evening = Evening(2)
  _ = evening.say(1, "bed")
  evening.hang_up(1)
  name = "Zoë-O{apostrophes[each(0..apostrophes.size)]}Neill"
  expect evening.say(1, "join {evening.code()} {name}").starts_with("ok: Welcome, {name}.")
  evening.hang_up(1)

  typed = "ZOE\u{308}-o{apostrophes[each(0..apostrophes.size)]}neill"
  expect evening.say(1, "join {evening.code()} {typed}").contains("has that name.")
  expect evening.say(0, "scores {typed}").starts_with("sorry: No peeking")
  expect evening.say(0, "tuck {typed}").contains("has tucked {name} in.")
}
