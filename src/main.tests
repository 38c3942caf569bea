// These tests run the real main on a simulated network and clock.
import tasks
import server/scenarios { checkpoint, close, send_sigterm, write_bytes }

fn with_server(scenario: fn()) {
  scenarios.run(main, settings: ["--listen", "127.0.0.1:8090"], scenario)
}

// Sends a line on the named connection, and returns what arrives.
fn say(connection: Str, line: Str) -> Text {
  write_bytes(connection, "{line}\n", 1s).bytes().utf8_lossy()
}

// Returns what has arrived on the named connection since it was last read.
fn hear(connection: Str) -> Text { write_bytes(connection, "", 100ms).bytes().utf8_lossy() }

// Returns the word that follows `label` in `text`.
fn word_after(text: Str, label: Str) -> Text {
  rest = text.cut_text(label).1 else panic("no `{label}` in: {text}")
  (rest.words().first() else panic("nothing follows `{label}`")).trim_suffix(".")
}

fn host(name: Str) -> Text { word_after(say(name, "host {name}"), "code is ") }

test "each party gets its own code" with scenarios {
  with_server(() => {
    code = host("Ann")
    expect code.size == 6
    expect host("Bob") != code
  })
}

test "relatives join by the code, and only their own party hears of it" with scenarios {
  with_server(() => {
    code = host("Ann")
    _ = host("Zed")
    expect say("Bob", "look").contains("sorry: You aren't in a party.")
    expect say("Bob", "join AAAAAA Bob") == "sorry: No party has that code.\n"
    expect say("Bob", "join {code} ANN") == "sorry: Someone at that party has that name.\n"
    expect say("Bob", "join {code} Bob").starts_with("ok: Welcome, Bob.")
    expect say("Bob", "host Bob") == "sorry: You're in a party already.\n"
    expect hear("Ann") == "news: Bob has joined.\n"

    close("Bob")
    expect hear("Ann") == "news: Bob has lost their connection.\n"
    expect hear("Zed") == ""
  })
}

test "of several who ask for one name at once, one gets it" with scenarios {
  with_server(() => {
    code = host("Ann")
    replies = simulate(only: [], () => tasks.map_index(3, i => say("{i}", "join {code} Bob")))
    expect replies.count(reply => reply.contains("ok: Welcome")) == 1
    expect replies.count(reply => reply.contains("has that name")) == 2
  })
}

test "a player's typos and endless lines are sent back, and they stay connected" with scenarios {
  with_server(() => {
    _ = host("Ann")
    expect say("Ann", "lok") == "sorry: I don't know that command. Type: help\n"
    expect say("Ann", "blah ".repeat(2000)) == "sorry: That's far too long. Try a shorter one.\n"
    expect say("Ann", "help").starts_with("ok: The commands are:\n  host NAME")
    expect write_bytes("Ann", "quit\n", 1s).is_closed()
  })
}

test "a stranger's line that isn't a command closes the connection" with scenarios {
  with_server(() => {
    expect hear("a").starts_with("hello:")
    reply = write_bytes("a", "EHLO mail\nhost Ann\n", 1s)
    expect reply.is_closed()
    expect not reply.bytes().contains("code is")
  })
}

test "a shutdown says goodbye, and doesn't wait for an idle player" with scenarios {
  with_server(() => {
    _ = host("Ann")
    since = checkpoint()
    send_sigterm()
    expect since.exit_codes() == [0]
    expect checkpoint().at - since.at < 1000
    expect hear("Ann") == "bye: The server is shutting down.\n"
  })
}
