// Fills the built server's memory, first with stories and then with games. It should refuse new
// games, and still let those that are under way be finished and revealed, even if most of their
// players stop reading.
import net
import tasks
import ./clients { Client, code_in, full_line, gather, long_words, no_room, with_server }

// Leaves long stories in one party after another, until the server has no room. The stories stay
// when their authors hang up. Returns the number that it took.
fn fill_memory(port: net.Port) -> Int {
  story = long_words(100)
  var code = ""
  for count in 0..48 * 32 {
    var guest = Client(port)
    is_host = count % 32 == 0
    welcome = guest.say(if is_host { "host P{count}" } else { "join {code} P{count}" })
    if welcome == no_room or guest.say("story {story}") == no_room { return count }
    code = code_in(welcome)
  }

  panic("the server never ran short of memory")
}

fn reveal_all(edit players: List<Client>) {
  for number in 1..=players.size {
    heading = "reveal: Story {number} of {players.size}"
    players[0].ask("next", heading)
    for edit player in players[1..] { player.ask("", heading) }
  }

  players[0].ask("", "reveal: Final scores")
}

fn fill_with_stories(port: net.Port) {
  var (playing, _) = gather(port, 32)
  playing[0].ask("start", "ok:")
  var (waiting, code) = gather(port, 2)
  taken = fill_memory(port)
  Console.print("The server took {taken} stories.")
  if taken < 100 { panic("the server was full after only {taken} stories") }

  // These come before the refusals, since they take the server well past its limit. Right at the
  // limit, its reading wavers, and it may find room for a little more.
  for count in [66, 44, 29, 19] {
    for edit player in playing {
      player.ask("retell {long_words(Size(count))}", "ok: Passed on.")
    }
  }

  var stranger = Client(port)
  stranger.ask("host Zed", no_room)
  stranger.ask("join {code} Zed", no_room)
  waiting[0].ask("story Nana once raced twelve nuns across Dublin", no_room)
  waiting[0].ask("start", no_room)

  reveal_all(edit playing)
}

// Starts a game whose stories are tiny, unless the server has no room. Its players then hang up, so
// this returns the lines that they rejoin with.
fn start_small(port: net.Port, size: Size) -> List<Text>? {
  story = "a ".repeat(97) + "x y z"
  var rejoins = List<Text>(), code = ""
  for seat in 0..size {
    var player = Client(port)
    welcome = player.say(if seat == 0 { "host P0" } else { "join {code} P{seat}" })
    if welcome == no_room { return none }
    code = code_in(welcome)
    _ = player.connection.read_line(100)
    hint = player.connection.read_line(100).utf8_lossy()
    rejoins.push(hint.cut_text("type: ").1 else panic("no key in: {hint}"))

    if player.say("story {story}") == no_room { return none }
    player.ask("mark x y z", "ok:")
    if seat == size - 1 and player.say("start") == no_room { return none }
  }

  rejoins
}

fn rejoin(port: net.Port, rejoins: [Text]) -> List<Client> {
  var players = List<Client>()
  for line in rejoins {
    var player = Client(port)
    player.ask(line, "ok: Welcome back")
    players.push(player)
  }

  players
}

// **Any game that the server starts can be played to its end.** This starts as many as it allows
// one address, and only then makes them all as large as they can be.
fn fill_with_games(port: net.Port, size: Size, letter: Str) {
  var games = List<List<Text>>()
  while games.size < 50 and start_small(port, size) is some(game) { games.push(game) }
  Console.print("The server started {games.size} games of {size}.")
  if games.size < 2 { panic("the server was full after only {games.size} games") }

  for game in games {
    var players = rejoin(port, game)
    for count in [66, 44, 29, 19] {
      for edit player in players {
        player.ask("retell {full_line(Size(count), letter)}", "ok: Passed on.")
      }
    }
  }

  for game in games {
    var players = rejoin(port, game)
    reveal_all(edit players)
  }
}

// ## Players who stop reading

// Plays three full games, or as many as the server starts, up to their reveals.
fn play_full_games(port: net.Port, name: Str, retelling: fn(Size) -> Text) -> List<List<Client>> {
  var parties = List<List<Client>>(), games = List<List<Client>>()
  for _ in 0..3 { parties.push(gather(port, 32, name).0) }
  for edit players in parties {
    if players[0].say("start") != no_room { games.push(replace(edit players, [])) }
  }

  Console.print("The server started {games.size} full games.")
  if games.size < 2 { panic("the server should take two full games") }

  for edit players in games {
    for count in [66, 44, 29, 19] {
      for edit player in players {
        player.ask("retell {retelling(Size(count))}", "ok: Passed on.")
      }
    }
  }

  games
}

// All but the first player hang up. They should be shown as away, and be able to come back.
fn hang_up_and_return(port: net.Port, edit players: List<Client>) {
  rejoin_line = players[1].rejoin_line
  players.truncate(1)
  deadline = Clock.monotonic() + 20s
  while players[0].count_away() != 31 {
    if Clock.monotonic() > deadline { panic("a player who hung up isn't shown as away") }
    _ = tasks.sleep(20ms)
  }

  var returner = Client(port)
  returner.ask(rejoin_line, "ok: Welcome back")
  returner.ask("show 32", "reveal: Story 32 of 32")
}

fn reveal_to_one_reader(port: net.Port) {
  var games = play_full_games(port, "P", long_words)
  for number in 1..=32 {
    for edit players in games { players[0].reveal(number) }
  }

  for edit players in games { hang_up_and_return(port, edit players) }
}

// A player who looks away for a few stories is less than 256 KiB behind, so they miss nothing.
fn reveal_to_a_late_reader(port: net.Port) {
  var games = play_full_games(port, "P", long_words)
  for number in 1..=32 {
    for edit players in games {
      players[0].reveal(number)
      if number % 4 != 0 { continue }
      for missed in number - 3..=number { players[31].ask("", "reveal: Story {missed} of 32") }
    }
  }
}

// The ways of leaving mail unread. They differ in who else is sent the same mail.
type Stall =
  | together
  | one_by_one          // each player stops at a different story
  | asking_again        // each asks for pages of their own
  | on_old_connections  // one does that over and over, and rejoins in between
  | strangers           // clients with no seat leave their replies and refusals unread

// Returns the extra clients that it takes.
fn begin_stall(port: net.Port, edit players: List<Client>, stall: Stall) -> List<Client> {
  shows = "show 1\n".repeat(20)
  if stall is :asking_again {
    for edit player in players[1..] { player.send_unheard(shows) }
  }

  var extras = List<Client>()
  for at in 0..if stall is :on_old_connections | :strangers { 60 } else { 0 } {
    var extra = Client(port)
    if stall is :strangers {
      extra.send_unheard(if at % 2 == 0 { "help\n".repeat(2000) } else { "look\n".repeat(15_000) })
    } else {
      extra.ask(players[1].rejoin_line, "ok: Welcome back")
      extra.send_unheard(shows)
    }

    extras.push(extra)
    _ = tasks.sleep(10ms)
  }

  extras
}

// **However the others fail to read, a player who reads gets the whole reveal on one connection.**
// Long names and full lines make each page about 200 KB.
fn reveal_despite(port: net.Port, stall: Stall) {
  Console.print("The others stall: {stall}.")
  var games = play_full_games(port, "\u{1d400}".repeat(18), count => full_line(count, "x"))
  var extras = List<List<Client>>()
  for number in 1..=32 {
    for edit players in games {
      players[0].reveal(number)
      if number == 1 { extras.push(begin_stall(port, edit players, stall)) }
      if stall is :one_by_one {
        for edit player in players[number..] { player.ask("", "reveal: Story {number} of 32") }
      }
    }
  }

  extras.clear()
  for edit players in games { hang_up_and_return(port, edit players) }
}

// ## Close calls

// Every one of these words is close to every other.
fn close_words(count: Size) -> List<Text> {
  room = (4096 - "retell".size) / count - 1
  List.filled_by(count, i => "goat{i}of{count}".pad_end(room, 'x'))
}

// As wide and as long as a name can be.
fn wide_name(seat: Int) -> Text {
  "{Char.of(u32(0x20000 + seat)) else panic("it's a Chinese character")}".repeat(20)
}

// Plays a game up to its reveal. Everyone tells this story, and marks its first three words.
fn play_close_game(port: net.Port, size: Size, story: [Text]) -> List<Client> {
  var players = List<Client>(), code = ""
  for seat in 0..size {
    var player = Client(port)
    name = wide_name(seat)
    code = code_in(player.say(if seat == 0 { "host {name}" } else { "join {code} {name}" }))
    player.ask("story {story.join(" ")}", "ok:")
    player.ask("mark {story[..3].join(" ")}", "ok:")
    players.push(player)
  }

  players[0].ask("start", "ok:")
  for count in [66, 44, 29, 19] {
    for edit player in players {
      player.ask("retell {close_words(Size(count)).join(" ")}", "ok: Passed on.")
    }
  }

  players
}

// Listing each retold word three more times takes a page past 256 KiB.
fn reveal_the_largest_pages(port: net.Port) {
  var players = play_close_game(port, 32, close_words(100))
  players[0].ask("next", "reveal: Story 1 of 32")
  var size = 0
  loop {
    line = players[0].read_line()
    if line.starts_with("turn:") { break }
    size += line.size + 1
  }

  if size <= 256 << 10 { panic("the page has only {size} bytes") }
  for edit player in players[1..] { player.ask("", "reveal: Story 1 of 32") }
}

// The author types a ruling, and everyone should hear of it.
fn rule(edit players: List<Client>, author: Size, line: Str) {
  players[author].send_unheard("{line}\n")
  for edit player in players {
    var reply = ""
    while reply.cut(' ').0 is not "news:" | "sorry:" | "bye:" { reply = player.read_line() }
    if not reply.contains(" in story ") { panic("`{line}` should be news, and got: {reply}") }
  }
}

// Every retold word is allowed for an heirloom that fills most of a line, and is then taken back.
// The server is full by then, and has nothing in reserve for this game, which is over.
fn rule_on_every_word(port: net.Port) {
  heirloom = "\u{95b}".repeat(1280)
  var players = play_close_game(port, 5, [heirloom, "b", "c"] + List.filled(97, "a"))
  reveal_all(edit players)
  _ = fill_memory(port)

  retold = [66, 44, 29, 19].flat_map(count => close_words(Size(count)))
  for verb in ["allow", "disallow"] {
    for number in 1..=5 {
      heading = players[0].say("show {number}")
      author = [0, 1, 2, 3, 4].find_where(seat => heading.contains(wide_name(seat)))
        else panic("no author in: {heading}")
      for word in retold {
        rule(
          edit players,
          author,
          "{verb} {number} {word} {if verb == "allow" { heirloom[..] } else { "" }}",
        )
      }
    }

    total = if verb == "allow" { 4 } else { 0 }
    players[0].ask("scores {wide_name(0)}", "ok: {wide_name(0)} has {total} points.")
  }
}

fn main() {
  with_server("40M", port => fill_with_stories(port))
  with_server("40M", port => reveal_to_one_reader(port))
  with_server("40M", port => reveal_to_a_late_reader(port))
  with_server("40M", port => reveal_the_largest_pages(port))
  with_server("40M", port => rule_on_every_word(port))
  for stall in Stall.all { with_server("40M", port => reveal_despite(port, stall)) }

  // The second letter takes the most memory, since it's twice as long in a word's key.
  for letter in ["x", "\u{95b}"] {
    for size in [5, 12, 32] {
      with_server("40M", port => fill_with_games(port, Size(size), letter))
    }
  }
}
