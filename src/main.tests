// These tests run the real main on a simulated network and clock.
import server/scenarios { checkpoint, send_sigterm, write_bytes }

fn with_server(scenario: fn()) {
  scenarios.run(main, settings: ["--listen", "127.0.0.1:8090"], scenario)
}

// Sends a line on the named connection, and returns what arrives.
fn say(connection: Str, line: Str) -> Text {
  write_bytes(connection, "{line}\n", 1s).bytes().utf8_lossy()
}

// Returns what has arrived on the named connection since it was last read.
fn hear(connection: Str) -> Text { write_bytes(connection, "", 100ms).bytes().utf8_lossy() }

// Returns the word that follows `label` in `text`.
fn word_after(text: Str, label: Str) -> Text {
  rest = text.cut_text(label).1 else panic("no `{label}` in: {text}")
  (rest.words().first() else panic("nothing follows `{label}`")).trim_suffix(".")
}

fn host(name: Str) -> Text { word_after(say(name, "host {name}"), "code is ") }

test "each party gets its own code" with scenarios {
  with_server(() => {
    code = host("Ann")
    expect code.size == 6
    expect host("Bob") != code
  })
}

test "a stranger's line that isn't a command closes the connection" with scenarios {
  with_server(() => {
    reply = write_bytes("a", "EHLO mail\nhost Ann\n", 1s)
    expect reply.is_closed()
    expect not reply.bytes().contains("code is")
  })
}

test "a shutdown says goodbye, and doesn't wait for an idle player" with scenarios {
  with_server(() => {
    _ = host("Ann")
    since = checkpoint()
    send_sigterm()
    expect since.exit_codes() == [0]
    expect checkpoint().at - since.at < 1000
    expect hear("Ann") == "bye: The server is shutting down.\n"
  })
}
