import ./evening { Evening, start_game, version_text }
import ./fixtures { apostrophes }
import ./hub { Shared }

with Shared = hub.new()

test "every command knows a player by any spelling of their name" {
  var evening = Evening(2)
  _ = evening.say(1, "bed")
  evening.hang_up(1)
  name = "Zoë-O{apostrophes[each(0..apostrophes.size)]}Neill"
  expect evening.say(1, "join {evening.code()} {name}").starts_with("ok: Welcome, {name}.")
  evening.hang_up(1)

  typed = "ZOE\u{308}-o{apostrophes[each(0..apostrophes.size)]}neill"
  expect evening.say(1, "join {evening.code()} {typed}").contains("has that name.")
  expect evening.say(0, "scores {typed}").starts_with("sorry: No peeking")
  expect evening.say(0, "tuck {typed}").contains("has tucked {name} in.")
}

test "a key that's wrong in any one place gets nobody's seat" {
  var evening = Evening(2)
  evening.hang_up(1)
  key = evening.key_of(1)
  for at in 0..key.size {
    changed = key[..at] + (if key[at] == '0' { "1" } else { "0" }) + key[at + 1..]
    for wrong in [changed, copy key[..at], key + "0"] {
      expect evening.say(1, "rejoin {evening.code()} {wrong}").starts_with("sorry: That isn't")
    }
  }

  expect evening.say(1, "rejoin {evening.code()} {key}").starts_with("ok: Welcome back, P1.")
}

test "a player who holds a story can't put off being tucked in, except by retelling it" {
  var evening = start_game(3, guest => version_text(guest, 12))
  evening.now += 179s
  for line in ["look", "help", "retell no", "story a b c d e f g", "start", "next", "tuck P0"] {
    _ = evening.say(1, line)
  }

  evening.hang_up(1)
  evening.rejoin(1)
  expect evening.say(0, "tuck P1").starts_with("sorry: P1 is connected")
  evening.now += 1s
  expect evening.say(0, "tuck P1").starts_with("news: P0 has tucked P1 in.")
}
