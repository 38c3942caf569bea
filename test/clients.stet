// What the scripts share: a built server, and players on real sockets.
//
// The program's path is in PROGRAM. Each server picks its own port, so several can run at once.
import exec
import net
import server/listener { Connection }

pub const no_room = "sorry: The server has no room for that. Try again later."

pub data NoRoom {}

// A player's socket, which stays open as long as this does. Once they have a seat, `code` and
// `rejoin_line` are those of their welcome.
pub data Client {
  socket: net.Conn,
  connection: Connection,
  code: Text = "",
  rejoin_line: Text = "",
}

pub fn Client.new(port: net.Port) -> Client {
  socket = net.connect("127.0.0.1", port)
  connection = listener.wrap_outgoing(socket.id(), 60s)
  Client { socket, connection }
}

pub fn Client.read_line(edit self) -> Text {
  @connection.read_line(1 << 16).utf8() else panic("a line isn't UTF-8")
}

// Sends a line, and returns the first line of the next reply. A blank line only listens.
pub fn Client.say(edit self, line: Str) -> Text {
  @connection.send("{line}\n")
  loop {
    reply = @read_line()
    if reply.cut(' ').0 is "ok:" | "sorry:" | "bye:" | "reveal:" { return reply }
  }
}

pub fn Client.send_unheard(edit self, lines: Str) {
  @connection.send(lines)
  @connection.flush()
}

pub fn Client.ask(edit self, line: Str, wanted: Str) {
  reply = @say(line)
  if not reply.starts_with(wanted) { panic("`{line}` should get `{wanted}`, and got: {reply}") }
}

// Sends a line that adds data, and fails if the server has no room for it.
pub fn Client.store(edit self, line: Str) {
  reply = @say(line)
  if reply == no_room { fail NoRoom {} }
  if not reply.starts_with("ok:") { panic("`{line}` should get `ok:`, and got: {reply}") }
}

// Reads up to a line that begins with `wanted`, and returns that line.
pub fn Client.wait_for(edit self, wanted: Str) -> Text {
  loop {
    line = @read_line()
    if line.starts_with(wanted) { return line }
    if line.cut(' ').0 is "sorry:" | "bye:" { panic("`{wanted}` should have come before: {line}") }
  }
}

// Reveals a story, and reads all of it. A party has as many stories as players.
pub fn Client.reveal(edit self, number: Int, party_size: Size) {
  @ask("next", "reveal: Story {number} of {party_size}")
  if number == party_size { @ask("", "reveal: Final scores") }
  while not @read_line().starts_with("turn:") {}
}

pub fn Client.count_away(edit self, party_size: Size) -> Int {
  @ask("look", "ok: This is party")
  var away = 0
  for _ in 0..party_size {
    if @read_line().ends_with(" away") { away += 1 }
  }

  away
}

// Runs a scenario on a new server with this limit on its memory, if any.
pub fn with_server<E>(memory: Setting?, scenario: fn(net.Port) fails E) {
  program = Env.get("PROGRAM") else panic("PROGRAM isn't set")
  command = exec.any_program(program, ["--listen", "127.0.0.1:0"])
  var limit = List<exec.EnvVar>()
  if memory is some(value) { limit.push(exec.EnvVar { name: "STET_MEMORY", value }) }
  :started(server) = exec.start(command, exec.Start {
    output: :pipe,
    error: :inherit,
    settings: limit,
  }) else panic("the server didn't start")

  listening = Exec.stream(server, :output)?.next() else panic("the server didn't start")
  number = listening.trim().cut_last(':').1?.to_int() else panic("the server named no port")
  scenario(net.Port.of(number) else panic("{number} isn't a port"))
  if exec.stop(server, :term, 10s) is not :exited(0) { panic("the server didn't stop cleanly") }
}
