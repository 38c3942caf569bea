// Plays the largest games through the built server, several at once, on real sockets. Each has 32
// players, whose stories fill a line with 100 long words and whose retellings keep only one of
// them. In one more game, nearly everyone keeps going to bed and getting up.
//
// The program's path is in PROGRAM, and a free port is in PORT.
import exec
import net
import settings
import tasks
import server/listener { Connection }

const parties = 4
const players = 32

// Reads up to the next line that contains `wanted`, and returns that line.
fn read_until(edit connection: Connection, wanted: Str) -> Text {
  loop {
    line = connection.read_line(1 << 16).utf8() else panic("a line isn't UTF-8")
    if line.starts_with("sorry:") or line.starts_with("bye:") { panic("the server said: {line}") }
    if line.contains(wanted) { return line }
  }
}

fn word_at(line: Str, index: Int) -> Text { line.words().get(index) else panic("a short line") }

// Every version starts with the heirloom "goat", and shares no other word with the rest.
fn version(tag: Str, count: Size) -> Text {
  "goat " + List.filled_by(count - 1, i => "{tag}w{i}".pad_end(40, 'x')).join(" ")
}

fn write_story(edit connection: Connection, seat: Int) {
  story = version("p{seat}", 100)
  connection.send("story {story}\nmark goat {word_at(story, 1)} {word_at(story, 2)}\n")
  _ = read_until(edit connection, "ok: Your heirlooms")
}

fn retell(edit connection: Connection, prompt: Str, tag: Str) {
  most = Size.of(word_at(prompt, 8).trim_suffix(".").to_int() else -1) else panic("no limit")
  connection.send("retell {version(tag, most)}\n")
}

fn retell_and_watch(edit connection: Connection, seat: Int) {
  for turn in 0..4 {
    prompt = read_until(edit connection, "turn: Retell these")
    retell(edit connection, prompt, "p{seat}t{turn}")
  }

  for number in 1..=players {
    _ = read_until(edit connection, "turn: For story {number} of")
    if seat == 0 { connection.send("next\n") }
    _ = read_until(edit connection, "reveal: Story {number} of")
  }

  _ = read_until(edit connection, "reveal: Final scores:")
  row = read_until(edit connection, " P{seat} ")
  if row.words().list() != ["1.", "P{seat}", "4"] { panic("everyone should tie on 4: {row}") }
}

// Everyone but P0 goes to bed, and then they all get up. Returns how many retellings each has left.
fn toss_and_turn(edit connections: List<Connection>) -> Map<Text, Int> {
  for (line, news) in [("bed", "has gone to bed."), ("wake", "is up again.")] {
    for seat in 1..players {
      connections[seat].send("{line}\n")
      connections[seat].flush()
      for edit hearer in connections { _ = read_until(edit hearer, "news: P{seat} {news}") }
    }
  }

  connections[1].send("look\n")
  _ = read_until(edit connections[1], "ok: This is party")
  var left = Map<Text, Int>()
  for _ in 0..players {
    row = read_until(edit connections[1], "  P")
    left[word_at(row, 0)] = if word_at(row, 1) == "done" {
      0
    } else {
      word_at(row, 1).to_int() else panic("{row}")
    }
  }

  left
}

// Returns how many retellings that took.
fn retell_until_home(edit connection: Connection, seat: Int) -> Int {
  var turn = 0
  loop {
    prompt = read_until(edit connection, "turn: ")
    if prompt.starts_with("turn: For story 1 of") { return turn }
    retell(edit connection, prompt, "p{seat}t{turn}")
    turn += 1
  }
}

// After the first time, P0 is the next teller of every story but their own, which is home. So
// nobody else reads another, and later bedtimes cost them nothing.
fn play_restlessly(edit connections: List<Connection>) {
  left = toss_and_turn(edit connections)
  if left["P0"] != players - 1 or left.values().sum() == left["P0"] {
    panic("P0 should have every other story, and some stops should be back: {left}")
  }

  for _ in 0..10 {
    if toss_and_turn(edit connections) != left { panic("a stop didn't come back") }
  }

  connections[0].send("look\n")
  _ = read_until(edit connections[0], "ok: This is party")
  tasks.each(edit connections, (seat, connection) => {
    count = retell_until_home(edit connection, seat)
    if count != left["P{seat}"] {
      panic("P{seat} retold {count} stories, and had {left["P{seat}"]}")
    }
  })
}

fn play_party(port: net.Port, is_restless: Bool) {
  var sockets = List<net.Conn>(), connections = List<Connection>()
  for _ in 0..=players { sockets.push(net.connect("127.0.0.1", port)) }
  for socket in sockets { connections.push(listener.wrap_outgoing(socket.id(), 60s)) }

  connections[0].send("host P0\n")
  code = word_at(read_until(edit connections[0], "Others type: join"), 3)
  for seat in 0..players {
    if seat > 0 { connections[seat].send("join {code} P{seat}\n") }
    write_story(edit connections[seat], seat)
  }

  var extra = connections.pop() else panic("there's one more connection than there are seats")
  extra.send("join {code} Late\n")
  _ = read_until(edit extra, "hello:")
  if extra.read_line(100) != "sorry: That party is full." { panic("a 33rd player got in") }

  connections[0].send("start\n")
  if is_restless {
    play_restlessly(edit connections)
  } else {
    tasks.each(edit connections, (seat, connection) => retell_and_watch(edit connection, seat))
  }
}

fn main() {
  program = Env.get("PROGRAM") else panic("PROGRAM isn't set")
  port = settings.port("PORT") else panic("PORT isn't set")
  command = exec.any_program(program, ["--listen", "127.0.0.1:{port}"])
  :started(server) = exec.start(command, exec.Start { output: :pipe, error: :inherit })
    else panic("the server didn't start")
  if Exec.stream(server, :output)?.next() is none { panic("the server didn't start") }

  _ = tasks.map_index(parties + 1, at => play_party(port, is_restless: at == parties))
  if exec.stop(server, :term, 10s) is not :exited(0) { panic("the server didn't stop cleanly") }
}
