// Most of the players stop reading during their reveals, on a built server with little memory. One
// who reads should still get every page.
import net
import tasks
import ./clients { Client, no_room, with_server }
import ./parties {
  full_line, gather, guests, long_name, long_words, longest_retellings, retell_all, short_name,
}

// Plays three full games, or as many as the server starts, up to their reveals.
fn play_full_games(
  port: net.Port,
  name: fn(Int) -> Text,
  retelling: fn(Size) -> Text,
) -> List<List<Client>> {
  var lobbies = List<List<Client>>(), games = List<List<Client>>()
  for _ in 0..3 {
    lobbies.push(gather(port, guests(32, long_words(100), name)))
  }

  for edit players in lobbies {
    if players[0].say("start") != no_room { games.push(replace(edit players, [])) }
  }

  Console.print("The server started {games.size} full games.")
  if games.size < 2 { panic("the server should take two full games") }

  for edit players in games { retell_all(edit players, longest_retellings(retelling)) }
  games
}

// All but the first player hang up. They should be shown as away, and be able to come back.
fn hang_up_and_return(port: net.Port, edit players: List<Client>) {
  rejoin_line = players[1].rejoin_line
  party_size = players.size
  players.truncate(1)
  deadline = Clock.monotonic() + 20s
  while players[0].count_away(party_size) != party_size - 1 {
    if Clock.monotonic() > deadline { panic("a player who hung up isn't shown as away") }
    _ = tasks.sleep(20ms)
  }

  var returner = Client(port)
  returner.ask(rejoin_line, "ok: Welcome back")
  returner.ask("show 32", "reveal: Story 32 of 32")
}

fn reveal_to_one_reader(port: net.Port) {
  var games = play_full_games(port, short_name, long_words)
  for number in 1..=32 {
    for edit players in games { players[0].reveal(number, players.size) }
  }

  for edit players in games { hang_up_and_return(port, edit players) }
}

// A player who looks away for a few stories is less than 256 KiB behind, so they miss nothing.
fn reveal_to_a_late_reader(port: net.Port) {
  var games = play_full_games(port, short_name, long_words)
  for number in 1..=32 {
    for edit players in games {
      players[0].reveal(number, players.size)
      if number % 4 != 0 { continue }
      for missed in number - 3..=number { players[31].ask("", "reveal: Story {missed} of 32") }
    }
  }
}

// The ways of leaving mail unread. They differ in who else is sent the same mail.
type Stall =
  | together
  | one_by_one          // each player stops at a different story
  | asking_again        // each asks for pages of their own
  | on_old_connections  // one does that over and over, and rejoins in between
  | strangers           // clients with no seat leave their replies and refusals unread

// Returns the extra clients that it takes.
fn begin_stall(port: net.Port, edit players: List<Client>, stall: Stall) -> List<Client> {
  shows = "show 1\n".repeat(20)
  if stall is :asking_again {
    for edit player in players[1..] { player.send_unheard(shows) }
  }

  var extras = List<Client>()
  for at in 0..if stall is :on_old_connections | :strangers { 60 } else { 0 } {
    var extra = Client(port)
    if stall is :strangers {
      extra.send_unheard(if at % 2 == 0 { "help\n".repeat(2000) } else { "look\n".repeat(15_000) })
    } else {
      extra.ask(players[1].rejoin_line, "ok: Welcome back")
      extra.send_unheard(shows)
    }

    extras.push(extra)
    _ = tasks.sleep(10ms)
  }

  extras
}

// **However the others fail to read, a player who reads gets the whole reveal on one connection.**
// Long names and full lines make each page about 200 KB.
fn reveal_despite(port: net.Port, stall: Stall) {
  Console.print("The others stall: {stall}.")
  var games = play_full_games(port, long_name, count => full_line(count, "x"))
  var extras = List<List<Client>>()
  for number in 1..=32 {
    for edit players in games {
      players[0].reveal(number, players.size)
      if number == 1 { extras.push(begin_stall(port, edit players, stall)) }
      if stall is :one_by_one {
        for edit player in players[number..] { player.ask("", "reveal: Story {number} of 32") }
      }
    }
  }

  extras.clear()
  for edit players in games { hang_up_and_return(port, edit players) }
}

// These run side by side, since they spend most of their time waiting for clients to stall.
fn main() {
  _ = tasks.all(
    () => with_server("40M", port => reveal_to_one_reader(port)),
    () => with_server("40M", port => reveal_to_a_late_reader(port)),
    () => tasks.map(Stall.all, stall => with_server("40M", port => reveal_despite(port, stall))),
  )
}
