// What happens on one connection, whatever its player is doing in the game.
import server/scenarios { checkpoint, send_sigterm, wait, write_bytes }
import ./fixtures { Welcome, canoe_story }
import ./scenes { hear, host, join, say, with_server }

const unknown_command = "sorry: I don't know that command. Type: help\n"
const too_long = "sorry: That's far too long. Try a shorter one.\n"

// ## Odd lines

// Ann and Bob start a game, and read what they've been sent. Returns Ann's welcome.
fn start_pair() -> Welcome {
  welcome = host("Ann")
  _ = join(welcome.code, "Bob")
  for name in ["Ann", "Bob"] {
    _ = say(name, "story {canoe_story}\nmark Grandpa goat canoe")
  }

  expect say("Ann", "start").contains("ok: Here we go.")
  _ = hear("Bob")
  welcome
}

test "a blank line gets no reply, and of the bare commands only help takes more words"
    with scenarios {
  with_server(() => {
    _ = start_pair()
    for line in ["", "   "] { expect say("Ann", line) == "" }
    for line in ["bed now", "quit now", "look here"] { expect say("Ann", line) == unknown_command }
    expect say("Ann", "help me").starts_with("ok: The commands are:\n  host NAME")
    expect hear("Bob") == ""
  })
}

test "a rejoin works with the case of every letter swapped, and with CR LF" with scenarios {
  with_server(() => {
    Welcome { code, key } = start_pair()
    expect say("phone", "REJOIN {code.lower_ascii()} {key.upper_ascii()}\r")
      .contains("\nok: Welcome back, Ann.\n")
  })
}

test "a line may have 4,096 bytes, and no more" with scenarios {
  with_server(() => {
    _ = host("Ann")
    line = "story a b c d e f g".pad_end(4096, 'g')
    expect say("Ann", line).starts_with("ok: I have your story.\n")
    expect say("Ann", line + "g") == too_long
    expect say("Ann", "look").starts_with("ok: This is party")
  })
}

test "a player's typos and endless lines are sent back, and they stay connected" with scenarios {
  with_server(() => {
    _ = host("Ann")
    expect say("Ann", "lok") == unknown_command
    expect say("Ann", "blah ".repeat(2000)) == too_long
    expect say("Ann", "help").starts_with("ok: The commands are:\n  host NAME")
    expect write_bytes("Ann", "quit\n", 1s).is_closed()
  })
}

test "a stranger's line that isn't a command closes the connection" with scenarios {
  with_server(() => {
    expect hear("a").starts_with("hello:")
    reply = write_bytes("a", "EHLO mail\nhost Ann\n", 1s)
    expect reply.is_closed()
    expect not reply.bytes().contains("code is")
  })
}

test "a stranger is told what was wrong with such a line, and then gets a goodbye" with scenarios {
  with_server(() => {
    (line, refusal): (Text, Str) = each(
      ("hots Ann", unknown_command),
      ("host A\u{1b}nn", "sorry: Send plain UTF-8 text, with no control characters.\n"),
      ("a".repeat(5000), too_long),
    )
    _ = hear("stranger")
    reply = write_bytes("stranger", "{line}\n", 1s)
    expect reply.bytes().utf8_lossy() == "{refusal}bye: Connect again to start over.\n"
    expect reply.is_closed()
  })
}

test "a stranger whose name is refused stays connected" with scenarios {
  with_server(() => {
    _ = hear("stranger")
    expect say("stranger", "host 9")
      == "sorry: A name is one word of up to 20 letters, digits, hyphens and apostrophes.\n"
    expect say("stranger", "host Ann").starts_with("ok: Welcome, Ann.")
  })
}

// ## Quiet clients

test "a quiet stranger is disconnected, and a quiet player isn't" with scenarios {
  with_server(() => {
    _ = host("Ann")
    _ = hear("stranger")
    wait(6m)
    expect hear("stranger") == "bye: You were quiet for too long.\n"
    expect say("Ann", "look").starts_with("ok: This is party")
  })
}

test "a player can stop to think partway through a line" with scenarios {
  with_server(() => {
    _ = host("Ann")
    _ = write_bytes("Ann", "story Grandpa traded our", 1s)
    wait(6m)
    expect say("Ann", " goat for a canoe").starts_with("ok: I have your story.")
  })
}

test "wherever a client goes quiet, it's disconnected just if it isn't in a party" with scenarios {
  with_server(() => {
    Welcome { code, key } = host("Ann")
    (opening, is_player) = each(
      ("help", false),
      ("join {code} Ann", false),
      ("host Bob", true),
      ("join {code} Bob", true),
      ("rejoin {code} {key}", true),
    )
    unfinished = each("", "sto", "look\r", "blah ".repeat(2000))
    _ = write_bytes("quiet", "{opening}\n{unfinished}", 1s)
    wait(if is_player { 48h } else { 6m })
    expect write_bytes("quiet", "", 100ms).is_closed() == not is_player
  })
}

// ## Shutting down

test "a shutdown says goodbye, and doesn't wait for an idle player" with scenarios {
  with_server(() => {
    _ = host("Ann")
    since = checkpoint()
    send_sigterm()
    expect since.exit_codes() == [0]
    expect checkpoint().at - since.at < 1000
    expect hear("Ann") == "bye: The server is shutting down.\n"
  })
}
