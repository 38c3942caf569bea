// Helpers that play a whole evening through the real parser and hub. They know only what the
// players type and are sent, so the tests that use them share none of the game's rules.
import shared_state
import ./fixtures { Welcome, welcome_in }
import ./hub { Caller, Shared }
import ./mail { SessionId, on_the_wire }
import ./protocol

// What a player was last asked to retell.
pub data Prompt { received: Text, fewest: Size, most: Size }

pub data Guest {
  name: Text,
  session: SessionId,
  heard: Text = "",  // all that they've been sent, on any connection
  prompt: Prompt? = none,
  is_in_bed: Bool = false,  // going by the news
}

// `now` only moves when a test moves it.
pub data Evening { guests: List<Guest>, now: MonotonicTime }

// Opens a party for the guests P0, P1 and so on, who join in that order.
pub fn Evening.new(size: Size) -> Evening {
  var evening = Evening { guests: [], now: Clock.monotonic() }
  for at in 0..size { _ = evening.arrive("P{at}") }
  evening
}

// Adds a guest, and returns their number. The first one hosts.
pub fn Evening.arrive(edit self, name: Str) -> Size {
  guest = @guests.size
  @guests.push(Guest { name, session: connect() })
  _ = @say(guest, if guest == 0 { "host {name}" } else { "join {@code()} {name}" })
  guest
}

fn connect() -> SessionId { shared_state.change(Shared, (hub, _) => hub.connect()) }

pub fn Evening.welcome(self, guest: Size) -> Welcome { welcome_in(@guests[guest].heard) }

pub fn Evening.code(self) -> Text { @welcome(0).code }

// Types a line for one guest, and returns what they're sent. The others read their mail too.
pub fn Evening.say(edit self, guest: Size, line: Str) -> Text {
  known = @guests[guest].heard.size
  caller = Caller { session: @guests[guest].session, source: 0, now: @now }
  request = protocol.parse(line) catch _ { panic("`{line}` isn't a command") }
  shared_state.change(Shared, (hub, tx) => hub.handle(edit tx, caller, request)) catch refusal {
    @guests[guest].heard += on_the_wire("sorry: {refusal.explain()}")
  }

  @read_mail()
  reply = copy @guests[guest].heard[known..]
  if reply.starts_with("news:") {
    for edit other in @guests {
      if other.is_sent_to_bed_by(reply) { other.is_in_bed = true }
      if reply.starts_with("news: {other.name} is up again.") { other.is_in_bed = false }
    }
  }

  reply
}

fn Evening.read_mail(edit self) {
  for edit guest in @guests {
    var text = ""
    while shared_state.read(Shared, hub => hub.unsent(guest.session) > 0) {
      text += shared_state.change(Shared, (hub, _) => hub.take_piece(guest.session)).text
    }

    guest.heard += text
    if text.starts_with("ok: Passed on") or guest.is_sent_to_bed_by(text) { guest.prompt = none }
    if prompts_in(text).last() is some(prompt) { guest.prompt = prompt }
  }
}

fn Guest.is_sent_to_bed_by(self, text: Str) -> Bool {
  text.contains("news: {@name} has gone to bed.") or text.contains(" has tucked {@name} in.")
}

pub fn prompts_in(text: Str) -> List<Prompt> {
  lines = text.lines()
  var prompts = List<Prompt>()
  for at, line in lines {
    if not line.starts_with("turn: Retell these") { continue }
    numbers = line.words().filter_map(word => Size.of(try word.trim_suffix(".").to_int()))
    most = numbers[numbers.size - 1]
    prompts.push(Prompt { received: lines[at + 1].trim(), fewest: numbers[1], most })
  }

  prompts
}

// Drops a guest's connection, and opens another that isn't in the party yet.
pub fn Evening.hang_up(edit self, guest: Size) {
  shared_state.change(Shared, (hub, tx) => hub.disconnect(edit tx, @guests[guest].session))
  @guests[guest].session = connect()
  @guests[guest].prompt = none
  @read_mail()
}

pub fn Evening.rejoin(edit self, guest: Size) { _ = @say(guest, @welcome(guest).rejoin_line()) }

pub fn Evening.is_home(self) -> Bool {
  @guests.any(guest => guest.heard.contains("turn: For story 1 of"))
}

// The total at the top of a player's ledger, which Bob asks for.
pub fn Evening.points_of(edit self, name: Str) -> Int {
  @say(bob, "scores {name}").words().get(3)?.to_int() else panic("a ledger begins with its total")
}

// All that each guest can look up about the party.
pub fn Evening.record(edit self) -> List<Text> {
  var lookups: List<Text> = ["look", "scores"], answers = List<Text>()
  for at, guest in @guests { lookups += ["show {at + 1}", "scores {guest.name}"] }
  for guest in 0..@guests.size {
    for line in lookups { answers.push(@say(guest, line)) }
  }

  answers
}

// The line is sent back for this reason. Nobody else hears of that, and it changes nothing.
pub fn Evening.expect_refusal(edit self, guest: Size, line: Str, why: Str) {
  record = @record()
  known = @guests.map(each => each.heard.size)
  expect @say(guest, line) == "sorry: {why}\n"
  for at, other in @guests { expect at == guest or other.heard.size == known[at] }
  expect @record() == record
}

// ## Scripted games

// Everyone tells the story that `story_of` gives them, in the order that they joined, and P0
// starts.
pub fn start_game(size: Size, story_of: fn(Size) -> Text) -> Evening {
  var evening = Evening(size)
  for guest in 0..size {
    _ = evening.say(guest, "story {story_of(guest)}")
    _ = evening.say(guest, "mark {three_words(story_of(guest), 1)}")
  }

  _ = evening.say(0, "start")
  evening
}

// The guests' numbers, where they arrive in this order.
pub const ann = 0
pub const bob = 1
pub const cy = 2

// Starts a game in which Ann tells this story and Bob is the first to retell it. The seating is
// random, so that can take a few parties.
pub fn start_with_anns_story(names: [Text], story: Str, heirlooms: Str) -> Evening {
  loop {
    var evening = Evening(0)
    for name in names {
      guest = evening.arrive(name)
      _ = evening.say(guest, "story {if guest == ann { story } else { "a b c d e f g" }}")
      expect evening.say(guest, "mark {if guest == ann { heirlooms } else { "a b c" }}")
        .starts_with("ok:")
    }

    _ = evening.say(ann, "start")
    if evening.guests[bob].prompt?.received == story { return evening }
  }
}

pub type PartySize = Int where 2 <= it <= 7

pub type Length = shortest | longest | overlong

pub type Move =
  | retell(Length)
  | look
  | bed
  | wake
  | tuck(other: u8)
  | hang_up
  | quit
  | rejoin
  | dawdle
  | rule

pub type Script = List<(u8, Move)> where it.size <= 24

// A script with every kind of move but `wake`. Players hang up, dawdle and go to bed while they
// hold a story.
pub const eventful: Script = [
  (0, :retell(:overlong)),
  (1, :hang_up),
  (0, :retell(:longest)),
  (2, :look),
  (0, :rule),
  (1, :rejoin),
  (1, :retell(:shortest)),
  (2, :retell(:longest)),
  (3, :retell(:longest)),
  (0, :quit),
  (2, :retell(:longest)),
  (0, :rejoin),
  (1, :tuck(0)),
  (4, :bed),
  (0, :dawdle),
  (1, :tuck(5)),
]

// The same, and then sleepers get up and go back to bed.
pub const restless: Script = eventful
  + [(4, :wake), (5, :wake), (2, :bed), (3, :retell(:shortest)), (4, :bed), (2, :wake), (4, :wake)]

// One version that a guest typed. `received` is what they were retelling, if it's a retelling.
pub data Version { teller: Size, text: Text, received: Text? }

// Makes one move, and returns the retelling if one was accepted. `write` makes up a retelling that
// has the given number of words, or any other number that the prompt allows.
pub fn Evening.make_move(
  edit self,
  player: u8,
  move: Move,
  write: fn(Prompt, Size) -> Text,
) -> Version? {
  guest = Int(player) % @guests.size
  match move {
    :retell(length) => return @retell(guest, length, write)
    :look => _ = @say(guest, "look")
    :bed => _ = @say(guest, "bed")
    :wake => _ = @say(guest, "wake")
    :tuck(other) => _ = @say(guest, "tuck P{Int(other) % @guests.size}")
    :hang_up => @hang_up(guest)
    :quit => {
      _ = @say(guest, "quit")
      @hang_up(guest)
    }
    :rejoin => @rejoin(guest)
    :dawdle => @now += 3m
    :rule => for line in ["allow 1 hat goat", "disallow 1 hat"] {
      expect @say(guest, line).starts_with("sorry:")
    }
  }

  none
}

fn Evening.retell(
  edit self,
  guest: Size,
  length: Length,
  write: fn(Prompt, Size) -> Text,
) -> Version? {
  prompt = @guests[guest].prompt else {
    expect @say(guest, "retell out of my turn").starts_with("sorry:")
    return none
  }

  if length is :overlong {
    expect @say(guest, "retell {"ha ".repeat(prompt.most + 1)}").starts_with("sorry: That's")
    return none
  }

  text = write(prompt, if length is :shortest { prompt.fewest } else { prompt.most })
  expect @say(guest, "retell {text}").starts_with("ok: Passed on.")
  Version { teller: guest, text, received: prompt.received }
}

// The script, and then enough moves for everyone to come back and finish any game.
pub fn played_out(script: Script, size: Size) -> List<(u8, Move)> {
  returns = List.filled_by(size, at => (u8(at), Move.rejoin))
  turns = List.filled_by(size * size * 4, turn => (u8(turn % size), Move.retell(:longest)))
  script + returns + turns
}

pub const nouns: List<Text> = ["goat", "canoe", "hat", "pie", "nun", "piano", "pond"]

// Versions begin with their own number. Up to six nouns follow, which depend on that number, so
// that heirlooms get kept, lost and restored by chance.
pub fn version_text(number: Size, count: Size) -> Text {
  List
    .filled_by(count, at => {
      if 1 <= at <= 6 { nouns[(3 * number + at) % nouns.size] } else { "v{number}w{at}" }
    })
    .join(" ")
}

pub fn three_words(text: Str, from: Size) -> Text { text.words().list()[from..from + 3].join(" ") }
