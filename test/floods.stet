// One player in each of several parties sends thousands of commands in one write, on the built
// server. Another reads 200 KB a second, and should stay connected and miss nothing.
import net
import tasks
import ./clients { Client, with_server }
import ./parties {
  full_line, gather, guests, long_name, long_words, longest_retellings, retell_all, start_game,
}

const pace = 200_000

// Reads at that pace until it has seen so many lines that contain `news`.
fn read_steadily(edit reader: Client, news: Str, count: Int) {
  began = Clock.monotonic()
  var seen = 0, size = 0
  while seen < count {
    line = reader.read_line()
    if line.starts_with("bye:") { panic("after {seen} of `{news}`, a reader got: {line}") }
    if line.contains(news) { seen += 1 }
    size += line.size + 1
    lead = began + 1s * size / pace - Clock.monotonic()
    if lead > 20ms { _ = tasks.sleep(lead) }
  }
}

// The flooder reads his replies at full speed.
fn flood(edit flooder: Client, lines: Str, edit reader: Client, news: Str, count: Int) {
  socket = flooder.socket.id()
  tasks.cancel_when_with(
    edit flooder,
    () => _ =
      tasks.all(() => read_steadily(edit reader, news, count), () => Net.write(socket, lines)),
    lent => loop {
      _ = lent.read_line() catch _ { return }
    },
  )
}

fn numbered_words(count: Size) -> Text { List.filled_by(count, i => "word{i}").join(" ") }

fn toss_and_turn(port: net.Port) {
  var players = gather(port, guests(3, numbered_words(100)))
  var flooder = players.pop() else panic("there are three")
  flooder.ask("start", "ok:")
  flooder.ask("retell {numbered_words(66)}", "ok: Passed on.")
  socket = flooder.socket.id()
  _ = tasks.all(
    () => tasks.each(edit players, (_, reader) => read_steadily(edit reader, "is up again", 2000)),
    () => Net.write(socket, "bed\nwake\n".repeat(2000)),
  )

  var phone = Client(port)
  phone.ask(flooder.rejoin_line, "ok: Welcome back")
  for seat in 0..2 {
    phone.ask("tuck P{seat}", "sorry: P{seat} is connected")
    players[seat].ask("retell {numbered_words(66)}", "ok: Passed on.")
  }
}

fn get_ready_again(port: net.Port) {
  var players = gather(port, guests(2, "a b c d e f g"))
  lines = "story a b c d e f g\nmark a b c\n".repeat(30_000)
  flood(edit players[1], lines, edit players[0], "P1 is ready", 30_001)
  var phone = Client(port)
  phone.ask(players[1].rejoin_line, "ok: Welcome back")
  phone.ask("tuck P0", "sorry: P0 is connected")
}

fn rule_and_unrule(port: net.Port) {
  var players = start_game(port, guests(2, "a b goat d e f g"))
  retell_all(edit players, ["a b goats"])
  if players[0].say("next").contains("by P0.") { players.reverse() }
  lines = "allow 1 goats goat\ndisallow 1 goats\n".repeat(20_000)
  flood(edit players[1], lines, edit players[0], `"goats"`, 40_000)
}

// The pages come to 6 MB, which is more than the system's buffers hold.
fn reveal_at_once(port: net.Port) {
  var players = start_game(port, guests(32, long_words(100), long_name))
  retell_all(edit players, longest_retellings(count => full_line(count, "x")))
  players.truncate(2)
  flood(edit players[1], "next\n".repeat(32), edit players[0], "reveal: ", 33)
}

fn main() {
  with_server("256M", port => {
    _ = tasks.all(
      () => toss_and_turn(port),
      () => get_ready_again(port),
      () => rule_and_unrule(port),
      () => reveal_at_once(port),
    )
  })
}
