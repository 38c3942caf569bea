// Fills the built server's memory, first with stories and then with games. It should refuse new
// games, and still let those that are under way be finished and revealed.
import net
import ./clients { Client, NoRoom, no_room, with_server }
import ./parties {
  fill_lobbies, full_line, gather, get_ready, guests, long_words, longest_counts,
  longest_retellings, retell_all, reveal_all, start_game,
}

// Returns how many long stories the server took. They all come from one address, so if memory never
// ran short, the limit on its parties would end the script.
fn fill_memory(port: net.Port) -> Int { fill_lobbies(long_words(100), _ => Client(port)).size }

fn fill_with_stories(port: net.Port) {
  var playing = start_game(port, guests(32, long_words(100)))
  var waiting = gather(port, guests(2, long_words(100)))
  taken = fill_memory(port)
  Console.print("The server took {taken} stories.")
  if taken < 100 { panic("the server was full after only {taken} stories") }

  // These come before the refusals, since they take the server well past its limit. Right at the
  // limit, its reading wavers, and it may find room for a little more.
  retell_all(edit playing, longest_retellings(long_words))

  var stranger = Client(port)
  stranger.ask("host Zed", no_room)
  stranger.ask("join {waiting[0].code} Zed", no_room)
  waiting[0].ask("story Nana once raced twelve nuns across Dublin", no_room)
  waiting[0].ask("start", no_room)

  reveal_all(edit playing)
}

// Starts a game whose stories are tiny. Each player hangs up as soon as they can, so this returns
// the lines that they rejoin with.
fn start_small(port: net.Port, size: Size) -> List<Text> {
  var rejoins = List<Text>(), code: Text? = none
  for guest in guests(size, "x y z" + " a".repeat(97)) {
    var player = get_ready(port, code, guest)
    code = player.code
    rejoins.push(player.rejoin_line)
    if rejoins.size == size { player.store("start") }
  }

  rejoins
}

fn rejoin(port: net.Port, rejoins: [Text]) -> List<Client> {
  var players = List<Client>()
  for line in rejoins {
    var player = Client(port)
    player.ask(line, "ok: Welcome back")
    players.push(player)
  }

  players
}

// **Any game that the server starts can be played to its end.** This starts as many as it allows
// one address, and only then makes them all as large as they can be.
fn fill_with_games(port: net.Port, size: Size, letter: Str) {
  var games = List<List<Text>>()
  while games.size < 50 {
    game = start_small(port, size) catch NoRoom(_) { break }
    games.push(game)
  }

  Console.print("The server started {games.size} games of {size}.")
  if games.size < 2 { panic("the server was full after only {games.size} games") }

  for game in games {
    var players = rejoin(port, game)
    retell_all(edit players, longest_retellings(count => full_line(count, letter)))
  }

  for game in games {
    var players = rejoin(port, game)
    reveal_all(edit players)
  }
}

// ## Close calls

// Every one of these words is close to every other.
fn close_words(count: Size) -> List<Text> {
  room = (4096 - "retell".size) / count - 1
  List.filled_by(count, i => "goat{i}of{count}".pad_end(room, 'x'))
}

// As wide and as long as a name can be.
fn wide_name(seat: Int) -> Text {
  "{Char.of(u32(0x20000 + seat)) else panic("it's a Chinese character")}".repeat(20)
}

// Plays a game up to its reveal, in which everyone tells this story.
fn play_close_game(port: net.Port, size: Size, story: [Text]) -> List<Client> {
  var players = start_game(port, guests(size, story.join(" "), wide_name))
  retell_all(edit players, longest_retellings(count => close_words(count).join(" ")))
  players
}

// Listing each retold word three more times takes a page past 256 KiB.
fn reveal_the_largest_pages(port: net.Port) {
  var players = play_close_game(port, 32, close_words(100))
  players[0].ask("next", "reveal: Story 1 of 32")
  var size = 0
  loop {
    line = players[0].read_line()
    if line.starts_with("turn:") { break }
    size += line.size + 1
  }

  if size <= 256 << 10 { panic("the page has only {size} bytes") }
  for edit player in players[1..] { player.ask("", "reveal: Story 1 of 32") }
}

// The author types a ruling, and everyone should hear of it.
fn rule(edit players: List<Client>, author: Size, line: Str) {
  players[author].send_unheard("{line}\n")
  for edit player in players {
    var reply = ""
    while reply.cut(' ').0 is not "news:" | "sorry:" | "bye:" { reply = player.read_line() }
    if not reply.contains(" in story ") { panic("`{line}` should be news, and got: {reply}") }
  }
}

// Every retold word is allowed for an heirloom that fills most of a line, and is then taken back.
// The server is full by then, and has nothing in reserve for this game, which is over.
fn rule_on_every_word(port: net.Port) {
  heirloom = "\u{95b}".repeat(1280)
  var players = play_close_game(port, 5, [heirloom, "b", "c"] + List.filled(97, "a"))
  reveal_all(edit players)
  _ = fill_memory(port)

  retold = longest_counts.flat_map(count => close_words(count))
  for verb in ["allow", "disallow"] {
    for number in 1..=5 {
      heading = players[0].say("show {number}")
      author = [0, 1, 2, 3, 4].find_where(seat => heading.contains(wide_name(seat)))
        else panic("no author in: {heading}")
      for word in retold {
        rule(
          edit players,
          author,
          "{verb} {number} {word} {if verb == "allow" { heirloom[..] } else { "" }}",
        )
      }
    }

    total = if verb == "allow" { 4 } else { 0 }
    players[0].ask("scores {wide_name(0)}", "ok: {wide_name(0)} has {total} points.")
  }
}

fn main() {
  with_server("40M", port => fill_with_stories(port))
  with_server("40M", port => reveal_the_largest_pages(port))
  with_server("40M", port => rule_on_every_word(port))

  // The second letter takes the most memory, since it's twice as long in a word's key.
  for letter in ["x", "\u{95b}"] {
    for size in [5, 12, 32] {
      with_server("40M", port => fill_with_games(port, Size(size), letter))
    }
  }
}
