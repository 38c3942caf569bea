// What players see when a sleeper gets up, through the real parser and hub.
import clock { FakeRandom }
import ./evening { Evening, bob, cy, start_game, start_with_anns_story }
import ./fixtures { canoe_story }
import ./hub { Shared }

with Shared = hub.new(), Random = FakeRandom.new()

// In the order of their seats. So with three, Ann's story goes to Bob and then Cy. With four, it
// goes to Bob, Dot and Cy, and Dot's goes to Ann, Cy and Bob.
const names: List<Text> = ["Ann", "Bob", "Cy", "Dot", "Eve", "Fay"]

const cy_is_up = "news: Cy is up again.\n"

// Every version begins with its author's name and an heirloom.
fn version(author: Str, count: Size) -> Text {
  "{author} goat canoe hat a b c d e f g h".words().list()[..count].join(" ")
}

fn turn(author: Str, count: Size, range: Str) -> Text {
  "turn: Retell these {count} words in {range}. Type: retell TEXT\n  {version(author, count)}\n"
}

// The seats that a test's first party will give its guests, in their order of joining. Each is
// first handed the story from the seat before theirs.
fn seats_to_come(size: Size) -> List<Int> {
  with Shared = hub.new(), Random = FakeRandom.new() {
    trial = start_game(size, guest => version("P{guest}", 12))
    var seats = List.filled(size, 0), guest = 0
    for seat in 1..size {
      guest = trial.guests.find_where(next => next.prompt?.received == version("P{guest}", 12))
        else panic("nobody has that story")
      seats[guest] = seat
    }

    seats
  }
}

fn gather(size: Size) -> Evening {
  var evening = Evening(0)
  for seat in seats_to_come(size) {
    guest = evening.arrive(names[seat])
    _ = evening.say(guest, "story {version(names[seat], 12)}")
    _ = evening.say(guest, "mark goat canoe hat")
  }

  evening
}

// The game has just started, and Cy has retold his first story, which is Bob's.
fn start(size: Size) -> Evening {
  var evening = gather(size)
  _ = evening.types("Ann", "start")
  evening.retells("Cy", "Bob", 8)
  evening
}

fn Evening.guest(self, name: Str) -> Size {
  @guests.find_where(guest => guest.name == name) else panic("{name} isn't here")
}

fn Evening.types(edit self, name: Str, line: Str) -> Text { @say(@guest(name), line) }

// Types a line, and returns what each player is sent, in the order of `names`.
fn Evening.all_hear(edit self, name: Str, line: Str) -> List<Text> {
  order = names[..@guests.size].map(each => @guest(each))
  known = @guests.map(guest => guest.heard.size)
  _ = @types(name, line)
  order.map(guest => copy @guests[guest].heard[known[guest]..])
}

// Whose story this player has been told to retell.
fn Evening.holds(self, name: Str) -> Text? {
  copy (try @guests[@guest(name)].prompt).received.cut(' ').0
}

fn Evening.retells(edit self, name: Str, author: Str, count: Size) {
  expect @holds(name) == author
  expect @types(name, "retell {version(author, count)}").starts_with("ok: Passed on.")
}

// What `look` says of a player.
fn Evening.status(edit self, name: Str) -> Text {
  rows = @types("Ann", "look").lines()[1..].map(row => row.words().list().join(" "))
  row = rows.first_where(each => each.starts_with("{name} ")) else panic("{name} has no row")
  row[name.size + 1..]
}

fn Evening.workloads(edit self) -> List<Text> {
  names[..@guests.size].map(name => @status(name).trim_suffix(" to retell"))
}

// Plays on to the end and reveals it all. Returns each story's tellers, in the order of `names`.
fn Evening.finish(edit self) -> List<Text> {
  while @guests.first_where(guest => guest.prompt is not none) is some(guest) {
    author = @holds(guest.name) else panic("they have a prompt")
    @retells(guest.name, author, guest.prompt?.most else panic("they have a prompt"))
  }

  var routes = List<Text>()
  for _ in 0..@guests.size {
    texts = @types("Ann", "next").replace("\n  ", "\n").split_text("\n\n").list()[1]
    routes.push(texts.lines().map(line => line.cut(' ').0).join(" "))
  }

  routes.sorted()
}

// Cy is in bed in a game of three, and gets up.
fn Evening.plays_on_with_cy(edit self) {
  expect @types("Bob", "look").ends_with(turn("Ann", 12, "3 to 8"))
  expect @all_hear("Cy", "wake") == [cy_is_up, cy_is_up + turn("Ann", 12, "4 to 8"), cy_is_up]
  expect @status("Cy") == "1 to retell"

  expect @types("Bob", "retell {version("Ann", 3)}")
    == "sorry: That's 3 words, and it needs at least 4. Try again.\n"
  expect @all_hear("Bob", "retell {version("Ann", 8)}")[2] == turn("Ann", 8, "3 to 6")
  expect @finish() == ["Ann Bob Cy", "Bob Cy Ann", "Cy Ann Bob"]

  ledger = @types("Cy", "scores Cy")
  expect ledger.starts_with("ok: Cy has 6 points.") and ledger.count(", by Ann") == 3
}

test "a skipped stop comes back, and the story's holder is told the new range" {
  var evening = start(3)
  for line in ["bed", "wake", "bed"][..each(1, 3)] { _ = evening.types("Cy", line) }
  evening.plays_on_with_cy()
}

// Cy's connection drops, if it hasn't already. Returns what he's sent on a new one.
fn Evening.cy_rejoins(edit self) -> Text {
  guest = @guest("Cy")
  @hang_up(guest)
  @say(guest, @welcome(guest).rejoin_line())
}

test "a sleeper who rejoins is told how to get up, and stays in bed until he does" {
  var evening = start(3)
  evening.hang_up(evening.guest("Cy"))
  _ = evening.types("Ann", "tuck Cy")
  expect evening.cy_rejoins() == "ok: Welcome back, Cy.\n  You're in bed. To get up, type: wake\n"
  expect evening.status("Cy") == "in bed"
  evening.plays_on_with_cy()
}

test "a player who is awake isn't told how to get up, though another is in bed" {
  var evening = start_with_anns_story(names[..3], canoe_story, "Grandpa goat canoe")
  _ = evening.say(cy, "bed")
  evening.hang_up(bob)
  expect evening.say(bob, evening.welcome(bob).rejoin_line()) == """
    ok: Welcome back, Bob.
    turn: Retell these 9 words in 3 to 6. Type: retell TEXT
      {canoe_story}

    """
}

test "the welcome has one line once he's up, or once every story is home" {
  var evening = start(3)
  _ = evening.types("Cy", "bed")
  if each("he's up", "they're home") == "he's up" {
    _ = evening.types("Cy", "wake")
    expect evening.cy_rejoins() == "ok: Welcome back, Cy.\n"
  } else {
    _ = evening.finish()
    expect evening.cy_rejoins().starts_with("ok: Welcome back, Cy.\nturn: That's all.")
  }
}

test "nobody gets up in the lobby" {
  var evening = gather(3)
  evening.expect_refusal(each(0..3), "wake", "The game hasn't started, so nobody is in bed.")
}

test "nobody gets up who is awake" {
  var evening = start(3)
  for line in ["bed", "wake", "bed", "wake"] { _ = evening.types("Cy", line) }
  expect evening.status("Cy") == "1 to retell"
  for name in ["Cy", "Ann"] {
    evening.expect_refusal(evening.guest(name), "wake", "You're awake already.")
  }
}

test "nobody gets up once every story is home" {
  var evening = start(3)
  _ = evening.types("Cy", "bed")
  _ = evening.finish()
  evening.expect_refusal(
    evening.guest("Cy"),
    "wake",
    "Every story is home, so it's too late to get up.",
  )
}

test "getting up works with no stop to come back, and the riser rules on his own story" {
  var evening = start(3)
  _ = evening.types("Cy", "bed")
  evening.retells("Bob", "Ann", 8)
  expect evening.all_hear("Cy", "wake") == List<Text>.filled(3, cy_is_up)
  expect evening.status("Cy") == "done"
  expect evening.finish() == ["Ann Bob", "Bob Cy Ann", "Cy Ann Bob"]

  number = [1, 2, 3].first_where(each => evening.types("Bob", "show {each}").contains(", by Cy."))
  expect evening.types("Bob", "allow {number else panic("it's lost")} a goat")
    == "sorry: It's Cy's story, and Cy is here to rule on it.\n"
}

test "a story with too few words for another teller goes on without him" {
  var evening = start(4)
  _ = evening.types("Cy", "bed")
  evening.retells("Bob", "Ann", 4)
  expect evening.all_hear("Cy", "wake")
    == [cy_is_up + turn("Dot", 12, "5 to 8"), cy_is_up, cy_is_up, cy_is_up]
  expect evening.status("Cy") == "1 to retell"
  routes = evening.finish()
  expect routes[0] == "Ann Bob Dot" and routes[3] == "Dot Ann Bob Cy"
}

test "a story with just enough words takes him" {
  var evening = start(4)
  _ = evening.types("Cy", "bed")
  evening.retells("Bob", "Ann", 5)

  // Ann's story is only waiting for Dot, who has Cy's.
  expect evening.all_hear("Cy", "wake")[3] == cy_is_up
  expect evening.status("Cy") == "2 to retell"
  expect evening.types("Dot", "retell {version("Cy", 8)}").ends_with(turn("Ann", 5, "4"))
  expect evening.all_hear("Dot", "retell {version("Ann", 4)}")[2] == turn("Ann", 4, "3")
}

test "stops that went to other players come back, and the routes are as they were" {
  var evening = start(6)
  if each(false, true) {
    _ = evening.types("Cy", "bed")
    expect evening.workloads().sorted() == ["4", "4", "5", "5", "5", "in bed"]
    expect evening.all_hear("Cy", "wake") == List<Text>.filled(6, cy_is_up)
  }

  expect evening.workloads() == ["4", "4", "3", "4", "4", "4"]
  expect evening.finish() == [
    "Ann Bob Fay Cy Eve",
    "Bob Cy Ann Dot Fay",
    "Cy Dot Bob Eve Ann",
    "Dot Eve Cy Fay Bob",
    "Eve Fay Dot Ann Cy",
    "Fay Ann Eve Bob Dot",
  ]
}

test "a stop stays with a player who is the story's next teller, even if they're busy" {
  var evening = start(6)
  _ = evening.types("Cy", "bed")
  evening.retells("Eve", "Dot", 8)
  _ = evening.types("Cy", "wake")
  expect evening.workloads() == ["5", "4", "2", "4", "3", "4"]
}

test "being asked again doesn't restart the holder's three minutes" {
  var evening = start(3)
  _ = evening.types("Cy", "bed")
  evening.now += 179s
  expect evening.all_hear("Cy", "wake")[1].contains("turn:")
  expect evening.types("Ann", "tuck Bob").starts_with("sorry: Bob is connected")
  evening.now += 1s
  expect evening.types("Ann", "tuck Bob").starts_with("news: Ann has tucked Bob in.")
}

test "someone who has got up can take another sleeper's stop" {
  var evening = start(4)
  _ = evening.types("Cy", "bed")
  evening.retells("Bob", "Ann", 4)
  _ = evening.types("Cy", "wake")
  _ = evening.types("Dot", "bed")
  expect evening.finish()[0] == "Ann Bob Cy"
}

test "a story that he was holding doesn't come back, at his own stop or at another sleeper's" {
  var evening = start(4)
  evening.retells("Ann", "Dot", 8)
  expect evening.holds("Cy") == "Dot"
  for line in ["bed", "wake"] { _ = evening.types("Cy", line) }
  expect evening.status("Cy") == "1 to retell"

  bob_sleeps = each(false, true)
  if bob_sleeps { _ = evening.types("Bob", "bed") }
  expect evening.finish()[3] == if bob_sleeps { "Dot Ann" } else { "Dot Ann Bob" }
}

test "a story that came while he was away comes back, unless he rejoined and was sent it" {
  var evening = start(4)
  evening.hang_up(evening.guest("Cy"))
  evening.retells("Ann", "Dot", 8)
  was_sent = each(false, true)
  if was_sent {
    expect evening.cy_rejoins().ends_with(turn("Dot", 8, "4 to 6"))
    evening.hang_up(evening.guest("Cy"))
  }

  _ = evening.types("Ann", "tuck Cy")
  _ = evening.cy_rejoins()
  _ = evening.types("Cy", "wake")
  expect evening.finish()[3] == if was_sent { "Dot Ann Bob" } else { "Dot Ann Bob Cy" }
}

test "a story that only waited behind the one that he held comes back" {
  var evening = gather(4)
  _ = evening.types("Ann", "start")
  evening.retells("Ann", "Dot", 8)
  expect evening.holds("Cy") == "Bob"
  for line in ["bed", "wake"] { _ = evening.types("Cy", line) }
  routes = evening.finish()
  expect routes[1] == "Bob Ann Dot" and routes[3] == "Dot Ann Bob Cy"
}

test "help lists wake" {
  var evening = Evening(1)
  expect evening.say(0, "help").contains("\n  wake  ")
}
