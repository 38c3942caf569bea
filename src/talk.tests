// What happens on one connection, whatever its player is doing in the game.
import server/scenarios { checkpoint, send_sigterm, wait, write_bytes }
import ./fixtures { Welcome }
import ./scenes { hear, host, say, with_server }

// ## Lines that aren't commands

test "a player's typos and endless lines are sent back, and they stay connected" with scenarios {
  with_server(() => {
    _ = host("Ann")
    expect say("Ann", "lok") == "sorry: I don't know that command. Type: help\n"
    expect say("Ann", "blah ".repeat(2000)) == "sorry: That's far too long. Try a shorter one.\n"
    expect say("Ann", "help").starts_with("ok: The commands are:\n  host NAME")
    expect write_bytes("Ann", "quit\n", 1s).is_closed()
  })
}

test "a stranger's line that isn't a command closes the connection" with scenarios {
  with_server(() => {
    expect hear("a").starts_with("hello:")
    reply = write_bytes("a", "EHLO mail\nhost Ann\n", 1s)
    expect reply.is_closed()
    expect not reply.bytes().contains("code is")
  })
}

// ## Quiet clients

test "a quiet stranger is disconnected, and a quiet player isn't" with scenarios {
  with_server(() => {
    _ = host("Ann")
    _ = hear("stranger")
    wait(6m)
    expect hear("stranger") == "bye: You were quiet for too long.\n"
    expect say("Ann", "look").starts_with("ok: This is party")
  })
}

test "a player can stop to think partway through a line" with scenarios {
  with_server(() => {
    _ = host("Ann")
    _ = write_bytes("Ann", "story Grandpa traded our", 1s)
    wait(6m)
    expect say("Ann", " goat for a canoe").starts_with("ok: I have your story.")
  })
}

test "wherever a client goes quiet, it's disconnected just if it isn't in a party" with scenarios {
  with_server(() => {
    Welcome { code, key } = host("Ann")
    (opening, is_player) = each(
      ("help", false),
      ("join {code} Ann", false),
      ("host Bob", true),
      ("join {code} Bob", true),
      ("rejoin {code} {key}", true),
    )
    unfinished = each("", "sto", "look\r", "blah ".repeat(2000))
    _ = write_bytes("quiet", "{opening}\n{unfinished}", 1s)
    wait(if is_player { 48h } else { 6m })
    expect write_bytes("quiet", "", 100ms).is_closed() == not is_player
  })
}

// ## Shutting down

test "a shutdown says goodbye, and doesn't wait for an idle player" with scenarios {
  with_server(() => {
    _ = host("Ann")
    since = checkpoint()
    send_sigterm()
    expect since.exit_codes() == [0]
    expect checkpoint().at - since.at < 1000
    expect hear("Ann") == "bye: The server is shutting down.\n"
  })
}
