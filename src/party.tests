import ./evening { Evening, start_game, version_text }
import ./fixtures { apostrophes }
import ./hub { Shared }

with Shared = hub.new()

test "every command knows a player by any spelling of their name" {
  var evening = Evening(2)
  _ = evening.say(1, "bed")
  evening.hang_up(1)
  name = "Zoë-O{apostrophes[each(0..apostrophes.size)]}Neill"
  expect evening.say(1, "join {evening.code()} {name}").starts_with("ok: Welcome, {name}.")
  evening.hang_up(1)

  typed = "ZOE\u{308}-o{apostrophes[each(0..apostrophes.size)]}neill"
  expect evening.say(1, "join {evening.code()} {typed}").contains("has that name.")
  expect evening.say(0, "scores {typed}").starts_with("sorry: No peeking")
  expect evening.say(0, "tuck {typed}").contains("has tucked {name} in.")
}

test "a key that's wrong in any one place gets nobody's seat" {
  var evening = Evening(2)
  evening.hang_up(1)
  key = evening.welcome(1).key
  for at in 0..key.size {
    changed = key[..at] + (if key[at] == '0' { "1" } else { "0" }) + key[at + 1..]
    for wrong in [changed, copy key[..at], key + "0"] {
      expect evening.say(1, "rejoin {evening.code()} {wrong}").starts_with("sorry: That isn't")
    }
  }

  expect evening.say(1, "rejoin {evening.code()} {key}").starts_with("ok: Welcome back, P1.")
}

test "a player who holds a story can't put off being tucked in, except by retelling it" {
  var evening = start_game(3, guest => version_text(guest, 12))
  evening.now += 179s
  for line in ["look", "help", "retell no", "story a b c d e f g", "start", "next", "tuck P0"] {
    _ = evening.say(1, line)
  }

  evening.hang_up(1)
  evening.rejoin(1)
  expect evening.say(0, "tuck P1").starts_with("sorry: P1 is connected")
  evening.now += 1s
  expect evening.say(0, "tuck P1").starts_with("news: P0 has tucked P1 in.")
}

// ## Tucking someone in before the game

fn still_awake(name: Str) -> Text {
  "sorry: {name} is connected, and hasn't kept you waiting for three minutes.\n"
}

fn Evening.write_story(edit self, guest: Size) {
  expect @say(guest, "story a b c d e f g").starts_with("ok:")
}

fn Evening.get_ready(edit self, guest: Size) {
  @write_story(guest)
  expect @say(guest, "mark a b c").starts_with("ok:")
}

test "a newcomer can't tuck in a host who is still writing" {
  var evening = Evening(0)
  start = evening.now
  ann = evening.arrive("Ann")
  evening.now = start + 2m + 50s
  evening.write_story(ann)
  evening.now = start + 3m + 2s
  cy = evening.arrive("Cy")
  expect evening.say(cy, "tuck Ann") == still_awake("Ann")
  evening.now = start + 7m
  expect evening.say(cy, "tuck Ann") == still_awake("Ann")
}

test "each ready player has their own three minutes, which new heirlooms don't restart" {
  var evening = Evening(0)
  start = evening.now
  ann = evening.arrive("Ann")
  bob = evening.arrive("Bob")
  cy = evening.arrive("Cy")
  evening.now = start + 1m
  evening.get_ready(bob)
  evening.now = start + 2m
  expect evening.say(bob, "mark d e f").starts_with("ok:")
  evening.now = start + 2m + 30s
  evening.get_ready(cy)

  evening.now = start + 3m + 59s
  expect evening.say(bob, "tuck Ann") == still_awake("Ann")
  evening.now = start + 4m
  expect evening.say(cy, "tuck Ann") == still_awake("Ann")
  expect evening.say(bob, "tuck Ann") == "news: Bob has tucked Ann in.\n"
  expect evening.guests[ann].heard.ends_with("\nbye: Bob has tucked Ann in. Good night!\n")
}

test "a new story breaks the three minutes" {
  var evening = Evening(0)
  start = evening.now
  ann = evening.arrive("Ann")
  bob = evening.arrive("Bob")
  for guest in [ann, bob] { evening.get_ready(guest) }
  evening.now = start + 5m
  evening.write_story(bob)
  evening.now = start + 6m
  evening.write_story(ann)
  evening.now = start + 6m + 30s
  _ = evening.say(ann, "mark a b c")

  for time in [8m, 9m + 29s] {
    evening.now = start + time
    expect evening.say(ann, "tuck Bob") == still_awake("Bob")
  }

  evening.now = start + 9m + 30s
  expect evening.say(ann, "tuck Bob") == "news: Ann has tucked Bob in.\n"
}

test "anyone can tuck in a guest who has hung up, at once" {
  var evening = Evening(1)
  evening.hang_up(evening.arrive("Bob"))
  expect evening.say(evening.arrive("Cy"), "tuck Bob") == "news: Cy has tucked Bob in.\n"
}

type Guest = Int where 0 <= it < 3
type Status = absent | no_story | unmarked | ready
type LobbyMove = story | mark | get_ready | fumble | look | bed | hang_up

table Pause  | length: Duration {
  second     | 1s
  minute     | 1m
  nearly_all | 179s
  all_of_it  | 3m
}

// A lobby as its guests see it. `waited[a][b]` is a stopwatch, which runs while a is ready and b is
// there but isn't, and otherwise goes back to zero.
data Lobby { statuses: [Status; 3], is_away: [Bool; 3], waited: [[Duration; 3]; 3] }

fn Lobby.pass(edit self, time: Duration) {
  for a in 0..3 {
    for b in 0..3 {
      is_waiting = @statuses[a] is :ready and @statuses[b] is :no_story | :unmarked
      @waited[a][b] = if is_waiting { @waited[a][b] + time } else { 0s }
    }
  }
}

// Carries out a command as the hub does, on a draft. Returns whether it was accepted.
fn Party.accepts(edit self, guest: Int, command: Command, now: MonotonicTime) -> Bool {
  var draft = self, mail = Mail()
  draft.play(edit mail, SessionId(guest), command, now) catch _ { return false }
  self = draft
  true
}

// A guest who is absent or away first joins or rejoins.
fn Lobby.make_move(
  edit self,
  edit party: Party,
  guest: Guest,
  move: LobbyMove,
  now: MonotonicTime,
) {
  var mail = Mail()
  session = SessionId(guest)
  if @statuses[guest] is :absent {
    party.join(edit mail, session, "P{guest}", "key{guest}", now)
    @statuses[guest] = :no_story
  } else if @is_away[guest] {
    party.rejoin(edit mail, session, "key{guest}")
    @is_away[guest] = false
  }

  if move is :story | :get_ready {
    expect party.accepts(guest, :story("a b c d e f g"), now)
    @statuses[guest] = :unmarked
    @pass(0s)
  }

  match move {
    :mark | :get_ready => if party.accepts(guest, :mark("a b c"), now) { @statuses[guest] = :ready }
    :fumble => expect not party.accepts(guest, :story("a"), now)
      and not party.accepts(guest, :mark("z"), now)
    :look => expect party.accepts(guest, :look, now)
    :bed => if party.accepts(guest, :bed, now) { @statuses[guest] = :absent }
    :hang_up => {
      party.disconnect(edit mail, session)
      @is_away[guest] = true
    }
    :story => {}
  }
}

test "a connected guest can be tucked in just by those whom they've kept waiting three minutes" (
  moves: List<(Guest, LobbyMove, Pause?)>,
) {
  var party = Party("CODE", 0), now = Clock.monotonic()
  var lobby = Lobby { statuses: [:absent; 3], is_away: [false; 3], waited: [[0s; 3]; 3] }
  for (guest, move, pause) in moves {
    lobby.make_move(edit party, guest, move, now)
    lobby.pass(pause?.length else 0s)
    now += pause?.length else 0s
    for a in 0..3 {
      if lobby.statuses[a] is :absent or lobby.is_away[a] { continue }
      for b in 0..3 {
        var trial = copy party
        expect trial.accepts(a, :tuck("P{b}"), now)
          == (lobby.is_away[b] or lobby.waited[a][b] >= 3m)
      }
    }
  }
}
