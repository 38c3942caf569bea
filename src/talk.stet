// Handles one connection: it reads each line, parses it, and sends the reply.
import net
import shared_state
import tasks
import server/listener
import ./hub { Shared }
import ./protocol

const max_line_size = 2048

pub const options: listener.Options = listener.Options {
  shutdown_timeout: 4s,
  files_per_connection: 0,
  limits: tasks.Limits { cpu: :per_slice(10s), memory: 32 << 20 },
}

pub fn handle_connection(edit connection: listener.Connection) {
  loop {
    connection.mark_idle()
    line = connection.read_line(max_line_size)

    // A bad line closes the connection, since the client may be speaking some other protocol.
    code = host(line) catch refusal { return connection.send("sorry: {refusal.explain()}\n") }
    connection.send("ok: Your party's code is {code}.\n")
  }
}

fn host(line: [u8]) -> Text {
  match protocol.parse(line) {
    :host(name) => shared_state.change(Shared, (state, _) => state.host(name))
  }
}

// The listener calls this whenever a connection ends, unless handle_connection returned normally.
pub fn send_goodbye(socket: net.Conn, reason: listener.EndReason) {
  match reason {
    :full => _ = Net.write(socket, "bye: The server is full.\n")
    :draining => _ = Net.write(socket, "bye: The server is shutting down.\n")
    :idle => _ = Net.write(socket, "bye: You were quiet for too long.\n")
    :too_long | :stopped(_) | :closed | :aborted => {}
  }
}
