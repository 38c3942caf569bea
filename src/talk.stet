// Handles one connection: it carries out each line, and sends the client its mail.
import net
import shared_state
import tasks
import server/auth_throttle
import server/config
import server/listener
import ./hub { Caller, Shared }
import ./mail { SessionId, on_the_wire }
import ./protocol { Request }
import ./refusal { Refusal }
import ./story

const max_line_size = 4096

// Memory that new games have to leave free, for drawing charts and for mail that hasn't been read.
const reveal_room = 16 << 20

// They also leave this much for each player whose game is under way. A retelling is kept as its
// line, its words and their keys, which together take less than eight times the line.
const player_room = story.max_retellers * 8 * max_line_size

// The part of `reveal_room` that unread mail mustn't take. Once it does, a client that reads
// nothing for `stall_timeout` is disconnected.
const working_room = 12 << 20
const stall_timeout = 2s

// For a client that sends many lines at once, the listener would hold back 64 KB of replies. They'd
// stay in memory if it stopped reading.
const max_unflushed = 1024

pub const options: listener.Options = listener.Options {
  shutdown_timeout: 4s,
  idle_timeout: 5m,  // With no read_timeout, this also applies partway through a line.
  files_per_connection: 0,
  memory_per_connection: 64 << 10,
  limits: tasks.Limits { cpu: :per_slice(10s), memory: 32 << 20 },
}

const greeting =
  "hello: This is Family Story Whispers. Type: host NAME, or: join CODE NAME, or: help"

// However the connection ends, even in a panic, its Session is dropped, and that runs the cleanup.
unique type Session { id: SessionId } cleanup disconnect(id)

fn disconnect(id: SessionId) {
  shared_state.change(Shared, (state, tx) => state.disconnect(edit tx, id))
}

pub fn handle_connection(edit connection: listener.Connection) {
  session = Session { id: shared_state.change(Shared, (state, _) => state.connect()) }
  connection.send(on_the_wire(greeting))
  var unflushed = 0
  loop {
    piece = shared_state.change(Shared, (state, _) => state.take_piece(session.id))
    send(edit connection, edit unflushed, piece.text)
    if piece.is_last { return }
    if shared_state.read(Shared, state => state.has_mail(session.id)) { continue }

    // A player may only listen for a long time. TCP keepalive drops a dead connection.
    is_player = shared_state.read(Shared, state => state.is_in_party(session.id))
    if is_player { connection.idle_timeout = forever }

    connection.mark_idle()
    serve_line(edit connection, session.id) catch Refusal(refusal) {
      send(edit connection, edit unflushed, on_the_wire("sorry: {refusal.explain()}"))

      // A stranger who sends something other than commands may be speaking another protocol, and
      // one with a wrong key may be guessing.
      if not is_player
          and refusal is :unknown_command | :unprintable | :line_too_long | :wrong_key {
        return connection.send(on_the_wire("bye: Connect again to start over."))
      }
    }
  }
}

fn send(edit connection: listener.Connection, edit unflushed: Int, text: Str) {
  connection.send(text)
  unflushed += text.size
  if unflushed > max_unflushed {
    connection.flush()
    unflushed = 0
  }
}

// Carries out the client's next line, or returns as soon as the client has mail.
fn serve_line(edit connection: listener.Connection, id: SessionId) {
  line = connection.read_line_or(
    max_line_size,
    hub.mail_arrived(id),
    () => shared_state.read(Shared, state => state.has_mail(id)),
  ) catch :too_long {
    connection.skip_line()
    fail Refusal.line_too_long
  }

  request = protocol.parse(line else return)
  make_room_for_mail()

  // A player's own key always works, whatever others at their address have been guessing.
  match request {
    :rejoin(code, key) if shared_state.read(Shared, state => state.has_seat(code, key)) => {}
    :join(code, _) | :rejoin(code, _) => check_code(connection, code)
    else => {}
  }

  if request.adds_data() and not has_room() { fail Refusal.server_full }
  caller = Caller { session: id, source: connection.source(), now: Clock.monotonic() }
  shared_state.change(Shared, (state, tx) => state.handle(edit tx, caller, request))
}

// Whether more data would still leave room for every game that's under way to finish.
fn has_room() -> Bool {
  players = shared_state.read(Shared, state => state.players_in_games())
  config.has_memory_for_growth(reveal_room + players * player_room)
}

// Any request adds mail, and clients that each stay under their limit can still fill the memory
// between them. Then this waits for that mail to be read, and drops the clients who don't read it.
fn make_room_for_mail() {
  while not config.has_memory_for_growth(working_room)
      and shared_state.read(Shared, state => state.is_keeping_mail())
      and tasks.sleep(100ms) is :woke {
    deadline = Clock.monotonic() - stall_timeout
    shared_state.change(Shared, (state, _) => state.abandon_stalled(deadline))
  }
}

// A code is short enough to read aloud, so strangers mustn't get to try many.
fn check_code(connection: listener.Connection, code: Str) fails Refusal {
  // `from_conn` would let off local and private addresses. A client that has already gone has no
  // address, and those share one limit.
  guesser = match connection.address() {
    some(address) => auth_throttle.from_forwarded(address)
    none => auth_throttle.from_request(none, limits_unknown: true)
  }

  outcome = auth_throttle.attempt(guesser, () => {
    if shared_state.read(Shared, state => state.has_party(code)) { some(true) } else { none }
  })

  match outcome {
    :valid(_) => {}
    :invalid => fail Refusal.no_such_party
    :try_later => fail Refusal.too_many_guesses
  }
}

// The listener calls this whenever a connection ends, unless handle_connection returned normally.
pub fn send_goodbye(socket: net.Conn, reason: listener.EndReason) {
  match reason {
    :full => _ = Net.write(socket, "bye: The server is full.\n")
    :draining => _ = Net.write(socket, "bye: The server is shutting down.\n")
    :idle => _ = Net.write(socket, "bye: You were quiet for too long.\n")
    :too_long | :stopped(_) | :closed | :aborted => {}
  }
}
