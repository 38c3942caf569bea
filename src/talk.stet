// Handles one connection: it carries out each line, and sends the client its mail.
import net
import shared_state
import tasks
import server/listener
import ./capacity
import ./guesses
import ./hub { Caller, Shared }
import ./mail { Mail, SessionId, on_the_wire }
import ./protocol { Request, max_line_size }
import ./refusal { Refusal }

// A client has stalled if it doesn't take a piece of its mail in this time. One that reads 200 KB a
// second can seem to stop for over two seconds, since its system reports progress in large steps.
const stall_timeout = 5s
const write_timeout = 60s

// How soon a write or a command that has to wait is tried again.
const retry_interval = 100ms

pub const options: listener.Options = listener.Options {
  shutdown_timeout: 4s,
  idle_timeout: 5m,  // With no read_timeout, this also applies partway through a line.
  files_per_connection: 0,
  memory_per_connection: 64 << 10,
  limits: tasks.Limits { cpu: :per_slice(10s), memory: 32 << 20 },
}

const greeting =
  "hello: This is Family Story Whispers. Type: host NAME, or: join CODE NAME, or: help"

// ## Coming and going

// However the connection ends, even in a panic, its Session is dropped, and that runs the cleanup.
unique type Session { id: SessionId } cleanup disconnect(id)

fn disconnect(id: SessionId) {
  shared_state.change(Shared, (state, tx) => state.disconnect(edit tx, id))
}

pub fn handle_connection(edit connection: listener.Connection) {
  connection.send(on_the_wire(greeting))
  connection.flush()
  admit(edit connection)
  session = Session { id: shared_state.change(Shared, (state, _) => state.connect()) }
  while send_mail(connection, session.id) {
    // A player may only listen for a long time. TCP keepalive drops a dead connection.
    is_player = shared_state.read(Shared, state => state.is_in_party(session.id))
    if is_player { connection.idle_timeout = forever }

    connection.mark_idle()
    serve_line(edit connection, session.id) catch Refusal(refusal) {
      var reply = Mail()
      reply.send(session.id, "sorry: {refusal.explain()}")

      // A stranger who sends something other than commands may be speaking another protocol, and
      // one with a wrong key may be guessing.
      if not is_player
          and refusal is :unknown_command | :unprintable | :line_too_long | :wrong_key {
        reply.send_last(session.id, "bye: Connect again to start over.")
      }

      shared_state.change(Shared, (state, tx) => state.deliver(edit tx, reply))
    }
  }
}

// Waits for a client's first line, and leaves it to be read. Until then, the listener can give the
// client's place to another. A crowded server is only for those who are coming back to a game.
fn admit(edit connection: listener.Connection) fails listener.EndReason {
  connection.mark_idle()
  while not connection.buffered().has('\n') and connection.buffered_size() <= max_line_size {
    connection.fill_buffer()
  }

  is_crowded = capacity.is_crowded(options.effective_max_connections())
  if is_crowded and not is_coming_back(connection.buffered().cut('\n').0.trim_end()) {
    fail listener.EndReason.full
  }
}

fn is_coming_back(line: [u8]) -> Bool {
  request = protocol.parse(line) catch _ { return false }
  request is :rejoin(code, key)
    and shared_state.read(Shared, state => state.has_seat_in_game(code, key))
}

// The listener calls this whenever a connection ends, unless handle_connection returned normally.
pub fn send_goodbye(socket: net.Conn, reason: listener.EndReason) {
  match reason {
    :full => _ = Net.write(socket, "bye: The server is full.\n")
    :draining => _ = Net.write(socket, "bye: The server is shutting down.\n")
    :idle => _ = Net.write(socket, "bye: You were quiet for too long.\n")
    :too_long | :stopped(_) | :closed | :aborted => {}
  }
}

// ## Mail

// Sends the mail that's waiting now, and not all that follows, so that the client's own lines get
// their turn in a flood. Returns false once the client has been sent its last.
fn send_mail(connection: listener.Connection, id: SessionId) -> Bool {
  var left: Int = shared_state.read(Shared, state => state.unsent(id))
  loop {
    piece = shared_state.change(Shared, (state, _) => state.take_piece(id))
    send(connection, id, piece.text)
    left -= piece.text.size
    if piece.is_last or left <= 0 { return not piece.is_last }
  }
}

// Only a write that has just been tried can show that a client has stalled, so time in which the
// server sends it nothing never counts. The listener's `send` would wait until a third of the
// system's buffer was free, which can take a steady reader many seconds.
fn send(connection: listener.Connection, id: SessionId, text: Str) fails listener.EndReason {
  began = Clock.monotonic()
  var sent = 0
  while sent < text.size {
    waited = Clock.monotonic() - began
    (outcome, count) = tasks.limit_waits(
      retry_interval,
      () => net.write_counted(connection.socket, text.bytes[sent..], forever),
    )
    sent += count
    if sent == text.size { return }
    if outcome is not :timed_out or tasks.is_canceled() or waited >= write_timeout {
      fail listener.EndReason.aborted
    }

    if waited >= stall_timeout {
      is_memory_short = capacity.is_short_of_room_for_mail()
      shared_state.change(Shared, (state, _) => state.drop_if_in_the_way(id, is_memory_short))
    }
  }
}

// ## Requests

// Carries out the client's next line, or returns as soon as the client has mail.
fn serve_line(edit connection: listener.Connection, id: SessionId) {
  request = read_request(edit connection, id) else return
  guesses.check(connection, request)
  if wait_for_readers(connection, id, request) { carry_out(connection, id, request) }
}

// Returns none if mail comes before a whole line does.
fn read_request(edit connection: listener.Connection, id: SessionId) -> Request? {
  line = connection.read_line_or(
    max_line_size,
    hub.mail_arrived(id),
    () => shared_state.read(Shared, state => state.unsent(id) > 0),
  ) catch :too_long {
    connection.skip_line()
    fail Refusal.line_too_long
  }

  protocol.parse(try line)
}

// Holds a request back while too much mail is unread, at its party or in the whole server. The
// client still gets its own mail meanwhile, and this returns false if it has been sent its last.
fn wait_for_readers(connection: listener.Connection, id: SessionId, request: Request) -> Bool {
  made_at = Clock.monotonic()
  while shared_state.read(Shared, state => state.is_held_up(id, request, made_at))
      or capacity.must_wait_for_room(id, request) {
    // Waking for each new message would keep this in step with a flood, and always just after it.
    if tasks.sleep(retry_interval) is not :woke { fail listener.EndReason.draining }
    if not send_mail(connection, id) { return false }
  }

  true
}

fn carry_out(connection: listener.Connection, id: SessionId, request: Request) {
  if request.adds_data() and not capacity.has_room_for_new_data() { fail Refusal.server_full }
  caller = Caller { session: id, source: connection.source(), now: Clock.monotonic() }
  shared_state.change(Shared, (state, tx) => state.handle(edit tx, caller, request))
}
