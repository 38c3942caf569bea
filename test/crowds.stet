// Crowds of strangers fill the built server, while a family tries to finish its game.
import net
import sockets { Sockets }
import tasks
import server/listener
import ./clients { Client, no_room, with_server }
import ./parties {
  fill_lobbies, full_line, gather, guests, long_name, long_words, longest_retellings, retell_all,
  reveal_all, start_game,
}

const full = "bye: The server is full."

const addresses: List<net.Host> = [
  "127.0.0.2", "127.0.0.3", "127.0.0.4", "127.0.0.5", "127.0.0.6", "127.0.0.7", "127.0.0.8",
  "127.0.0.9", "127.0.0.10", "127.0.0.11", "127.0.0.12", "127.0.0.13", "127.0.0.14", "127.0.0.15",
  "127.0.0.16", "127.0.0.17",
]

// Connects from one of those addresses, with a receive buffer of 16 KB.
fn stranger(port: net.Port, number: Int) -> Client {
  :ok(socket) = Sockets.open(:ipv4) else panic("there's no socket to be had")
  if Sockets.set_option(socket, :reuse_address, :on) is not :done
      or Sockets.set_option(socket, :receive_buffer, :number(16 << 10)) is not :done
      or Sockets.bind(socket, addresses[number % addresses.size], 0) is not :done
      or Sockets.connect(socket, "127.0.0.1", port) is not :connected {
    panic("stranger {number} couldn't connect")
  }

  connection = listener.wrap_outgoing(socket.id(), 60s)
  Client { socket, connection }
}

const family_story = "a b c d e f g h i j k l"

fn retell_briefly(edit family: List<Client>) {
  retellings: List<Text> = ["a b c d e f", "a b c d e", "a b c d", "a b c"]
  retell_all(edit family, retellings[..family.size - 1])
}

// The last of a family of three hangs up while `crowd` does its worst, and then comes back.
fn finish_despite<E>(port: net.Port, crowd: fn() -> List<Client> fails E) {
  var family = start_game(port, guests(3, family_story))
  rejoin_line = family[2].rejoin_line
  family.truncate(2)
  strangers = crowd()

  family.push(Client(port))
  family[2].ask(rejoin_line, "ok: Welcome back, P2.")
  if not family[2].read_line().starts_with("turn: Retell") { panic("P2 should have a story") }
  retell_briefly(edit family)
  reveal_all(edit family)
  Console.print("The family finished, with {strangers.size} strangers still connected.")
}

// ## Lobbies

const heirlooms: Text = "x".repeat(1351) + " " + "y".repeat(1351) + " " + "z".repeat(1351)

// Strangers leave stories in lobbies until there's no room. Returns the lines that they rejoin
// with.
fn fill_memory(port: net.Port) -> List<Text> {
  fill_lobbies("{heirlooms} d e f g", lobby => stranger(port, lobby))
}

fn fill_and_mark(port: net.Port) -> List<Client> {
  for at, line in fill_memory(port) {
    var guest = stranger(port, at)
    guest.ask(line, "ok: Welcome back")
    reply = guest.say("mark {heirlooms}")
    if reply != no_room and not reply.starts_with("ok:") { panic("a mark got: {reply}") }
  }

  []
}

// What strangers can say before they sit on a connection.
type Squat = nothing | help | typo | rejoin

// They open more connections than the server has places for, and keep those that it lets them keep.
fn fill_and_squat(port: net.Port, squat: Squat, count: Size) -> List<Client> {
  rejoins = fill_memory(port)
  var squatters = List<Client>()
  for at in 0..count {
    var guest = stranger(port, at)
    reply = match squat {
      :nothing => guest.read_line()
      :help => guest.say("help")
      :typo => guest.say("host 9")
      :rejoin => guest.say(rejoins[at])
    }

    if reply != full { squatters.push(guest) }
  }

  _ = tasks.sleep(2s)  // The server's reading of its memory takes a moment to catch up.
  squatters
}

// ## Who gets in

// **A crowded server lets in only a player who is coming back to a game,** and still serves those
// who were there already.
fn turn_newcomers_away(port: net.Port) {
  playing = start_game(port, guests(2, family_story))
  var waiting = gather(port, guests(2, family_story))
  var strangers = List<Client>()
  loop {
    var guest = Client(port)
    if guest.say("help") == full { break }
    strangers.push(guest)
  }

  for line in [
    "host Eve",
    "join {waiting[0].code} Eve",
    waiting[0].rejoin_line,
    "rejoin {playing[0].code} {"0".repeat(32)}",
  ] {
    var newcomer = Client(port)
    newcomer.ask(line, full)
  }

  var phone = Client(port)
  phone.ask(playing[0].rejoin_line, "ok: Welcome back, P0.")
  waiting[0].ask("start", "ok: Here we go.")

  strangers.clear()
  _ = tasks.sleep(2s)  // The server has to notice that they've gone.
  var eve = Client(port)
  eve.ask("host Eve", "ok: Welcome, Eve.")
}

// ## Slow readers

// Two parties of 32 reach the first page of their reveals. It has about 200 KB.
fn large_parties(port: net.Port) -> List<Client> {
  var everyone = List<Client>()
  var games = List<List<Client>>()
  for _ in 0..2 {
    games.push(gather(port, guests(32, long_words(100), long_name)))
  }

  for edit players in games { players[0].ask("start", "ok:") }
  for edit players in games {
    retell_all(edit players, longest_retellings(count => full_line(count, "x")))
    players[0].reveal(1, players.size)
    for player in players {
      var reader = stranger(port, 0)
      reader.ask(player.rejoin_line, "ok: Welcome back")
      everyone.push(reader)
    }
  }

  everyone
}

// Reads 50 KB a second until it's canceled.
fn read_pages_slowly(edit reader: Client) {
  reader.send_unheard("show 1\n".repeat(50)) catch _ { panic("a reader couldn't ask for pages") }
  while tasks.sleep(100ms) is :woke {
    _ = reader.connection.read_some(5000) catch _ { return }
  }
}

// Every four seconds, one of the family types `next`, and another types `scores` just after her.
fn watch_reveal(edit family: List<Client>) {
  for number in 1..=5 {
    _ = tasks.sleep(4s)
    family[0].send_unheard("next\n")
    family[1].send_unheard("scores\n")
    for edit player in family { _ = player.wait_for("reveal: Story {number} of 5") }
  }

  for edit player in family { _ = player.wait_for("reveal: Final scores") }
}

fn reveal_beside_slow_readers(port: net.Port) {
  var family = start_game(port, guests(5, family_story))
  retell_briefly(edit family)
  var readers = large_parties(port)
  began = Clock.monotonic()
  tasks.cancel_when_with(
    edit readers,
    () => watch_reveal(edit family),
    lent => tasks.each(edit lent, (_, reader) => read_pages_slowly(edit reader)),
  )
  Console.print("The family's reveal took {Clock.monotonic() - began}.")
}

fn fill_in_every_way() {
  with_server("256M", port => finish_despite(port, () => fill_and_mark(port)))

  // A small server runs out of places for connections first, and a large one out of memory.
  for squat in Squat.all {
    with_server("40M", port => finish_despite(port, () => fill_and_squat(port, squat, 400)))
  }

  with_server("512M", port => finish_despite(port, () => fill_and_squat(port, :rejoin, 4080)))
}

fn main() {
  _ = tasks.all(
    () => with_server("40M", port => reveal_beside_slow_readers(port)),
    () => with_server("40M", port => turn_newcomers_away(port)),
    fill_in_every_way,
  )
}
