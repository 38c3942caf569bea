// A family's evening from `host` to the reveal, against the real main.
import tasks
import server/scenarios { close, wait, write_bytes }
import ./scenes { family, gather, hear, host, hush, join, say, with_server }

const home = "news: Every story is home.\nturn: For story 1 of 3, one of you type: next\n"

// Returns the story in the last prompt of `text`.
fn story_in(text: Str) -> Text? {
  lines = text.lines()
  lines[try lines.find_last_where(line => line.starts_with("turn: Retell")) + 1].trim()
}

fn first_words(text: Str, count: Size) -> Text { text.words().list().first_items(count).join(" ") }

// ## Parties and their lobbies

test "each party gets its own code" with scenarios {
  with_server(() => {
    code = host("Ann").code
    expect code.size == 6
    expect host("Bob").code != code
  })
}

test "relatives join by the code, and only their own party hears of it" with scenarios {
  with_server(() => {
    code = host("Ann").code
    _ = host("Zed")
    expect say("Bob", "look").contains("sorry: You aren't in a party.")
    expect say("Bob", "join AAAAAA Bob") == "sorry: No party has that code.\n"
    expect say("Bob", "join {code} ANN") == "sorry: Someone at that party has that name.\n"
    expect say("Bob", "join {code} Bob").starts_with("ok: Welcome, Bob.")
    expect say("Bob", "host Bob") == "sorry: You're in a party already.\n"
    expect hear("Ann") == "news: Bob has joined.\n"

    close("Bob")
    expect hear("Ann") == "news: Bob has disconnected.\n"
    expect hear("Zed") == ""
  })
}

test "a name is the same with either apostrophe" with scenarios {
  with_server(() => {
    code = host("Ann").code
    _ = say("phone", "join {code} O’Neill")
    close("phone")
    expect say("twin", "join {code} O'Neill")
      .ends_with("sorry: Someone at that party has that name.\n")
    expect say("Ann", "tuck O'Neill").contains("news: Ann has tucked O’Neill in.")
  })
}

test "of several who ask for one name at once, one gets it" with scenarios {
  with_server(() => {
    code = host("Ann").code
    replies = simulate(only: [], () => tasks.map_index(3, i => say("{i}", "join {code} Bob")))
    expect replies.count(reply => reply.contains("ok: Welcome")) == 1
    expect replies.count(reply => reply.contains("has that name")) == 2
  })
}

test "a party is kept while anyone is connected, and for a day after that" with scenarios {
  with_server(() => {
    code = host("Ann").code
    wait(48h)
    close("Ann")
    wait(23h)
    expect say("Bob", "join {code} Bob").contains("ok: Welcome")
    close("Bob")
    wait(25h)
    expect say("Cy", "join {code} Cy").contains("sorry: No party has that code.")
  })
}

test "a game starts once everyone has a story and three heirlooms" with scenarios {
  with_server(() => {
    code = host("Ann").code
    expect say("Ann", "mark a b c") == "sorry: Tell your story first. Type: story TEXT\n"
    expect say("Ann", "story Too short")
      == "sorry: That's 2 words, and it needs at least 7. Try again.\n"
    _ = say("Ann", "story {family[0].story}")
    expect say("Ann", "mark goat canoe piano") == "sorry: \"piano\" isn't in your story.\n"
    _ = say("Ann", "mark goat canoe tuesday")
    expect say("Ann", "start") == "sorry: It takes at least two to play.\n"

    _ = say("Bob", "join {code} Bob")
    _ = say("Bob", "story {family[2].story}")
    expect say("Bob", "mark nuns nana dublin").contains("If that's everyone, type: start")
    _ = say("Bob", "story {family[1].story}")  // A new story needs new heirlooms.
    expect say("Bob", "start") == "sorry: Not everyone is ready. Still to finish: Bob.\n"
    _ = say("Bob", "mark turkey piano easter")
    expect story_in(say("Bob", "start")) == family[0].story
    expect story_in(hear("Ann")) == family[1].story

    late = each("start", "story {family[2].story}", "mark goat canoe leaky")
    expect say("Ann", late) == "sorry: The game has already started.\n"
    expect say("Cy", "join {code} Cy").ends_with("sorry: The game has already started.\n")
  })
}

// ## Retelling

test "an overlong retelling is sent back, and nobody else hears of it" with scenarios {
  with_server(() => {
    _ = gather()
    received = story_in(say("Ann", "start")) else panic("no story")
    hush()
    expect say("Ann", "retell {first_words(received, 9)}")
      == "sorry: That's 9 words, and the limit is 8. Try again.\n"
    expect hear("Bob") + hear("Cy") == ""
    expect story_in(say("Ann", "look")) == received
    expect say("Ann", "retell {first_words(received, 8)}")
      == "ok: Passed on. You have 1 more to come.\n"
    expect say("Ann", "retell {first_words(received, 4)}")
      == "sorry: You have no story to retell just now.\n"
  })
}

// Plays one relative's whole game, keeping 6 and then 3 words. Returns everything that they heard.
fn play_as(name: Str) -> Text {
  var heard = ""
  for count in [6, 3] {
    var latest = say(name, "look")
    while story_in(latest) is none { latest += hear(name) }
    received = story_in(latest) else panic("the loop waited for one")
    heard += latest + say(name, "retell {first_words(received, count)}")
  }

  heard
}

test "playing at once, each relative hears only the versions just before theirs" with scenarios {
  with_server(() => {
    _ = gather()
    _ = say("Ann", "start")
    heard = simulate(only: [], () => tasks.map(family, relative => play_as(relative.name)))
    for at, hearer in family {
      // They hear one story whole, the first half of another, and nothing of their own.
      counts =
        family.map(author => author.story.words().list().count(word => heard[at].words().has(word)))
      expect counts[at] == 0
      expect counts.sorted() == [0, 6, 12]
      expect (heard[at] + hear(hearer.name)).contains("news: Every story is home.")
    }
  })
}

// ## Bedtime

test "the game goes on without a player who goes to bed, and so does their story" with scenarios {
  with_server(() => {
    _ = gather()
    _ = say("Ann", "start")
    hush()
    expect say("Cy", "bed") == "news: Cy has gone to bed. The stories will find another way.\n"
    expect say("Cy", "bed") == "sorry: Cy is in bed already.\n"
    expect say("Cy", "retell I am not really asleep")
      == "sorry: You have no story to retell just now.\n"
    expect say("Ann", "look").contains("  Ann  2 to retell\n  Bob  2 to retell\n  Cy   in bed\n")

    heard = tasks.map(["Ann", "Bob"], name => play_as(name))
    expect heard.all(text => text.contains("Nana once raced"))
    expect hear("Cy") == home
    expect say("Ann", "bed").contains("sorry: The retelling is over")
  })
}

test "a retelling and a bedtime at the same moment leave a game that finishes" with scenarios {
  with_server(() => {
    _ = gather()
    _ = say("Ann", "start")
    lines = [("Ann", "retell one two three four"), ("Bob", "bed"), ("Cy", "bed")]
    _ = simulate(only: [], () => tasks.map(lines, ((name, line)) => say(name, line)))
    expect say("Ann", "retell one two three").ends_with(home)
  })
}

test "of a retelling and two wakes at the same moment, each comes wholly before or after"
    with scenarios {
  with_server(() => {
    _ = gather()
    received = story_in(say("Ann", "start"))

    // Whoever wrote Ann's story, the third player is the one after her on its route.
    sleeper = if received == family[1].story { "Cy" } else { "Bob" }
    other = if sleeper == "Cy" { "Bob" } else { "Cy" }
    _ = say(sleeper, "bed")
    _ = say(other, "bed")
    hush()

    lines = [("Ann", "retell one two three"), ("Bob", "wake"), ("Cy", "wake")]
    replies = simulate(only: [], () => tasks.map(lines, ((name, line)) => say(name, line)))
    heard = List.filled_by(3, at => replies[at] + hear(family[at].name))
    for name in ["Bob", "Cy"] {
      expect heard.all(text => text.count("news: {name} is up again.\n") == 1)
    }

    // Three words will do just if the story was home before the sleeper got up.
    before_waking = heard[0].cut_text("news: {sleeper} is up again.\n").0
    is_home = before_waking.contains("ok: Passed on.")
    expect heard[0].contains("sorry: That's 3 words, and it needs at least 4.") == not is_home
    expect say("Ann", "look").contains(
      if is_home { "  {sleeper.pad_end(3)}  done" } else { "  {sleeper.pad_end(3)}  1 to retell" }
    )
  })
}

test "a player can be tucked in once they've gone, or held a story for three minutes"
    with scenarios {
  with_server(() => {
    _ = gather()
    wait(2m)  // Time spent waiting for the others doesn't count.
    _ = say("Ann", "start")
    wait(170s)
    expect say("Ann", "tuck bob").starts_with("sorry: Bob is connected")
    expect say("Ann", "tuck Zed") == "sorry: Nobody here has that name.\n"
    _ = hear("Cy")
    close("Cy")
    expect say("Ann", "tuck cy").contains("news: Ann has tucked Cy in.")
    wait(10s)
    expect say("Ann", "tuck bob").contains("news: Ann has tucked Bob in.")
  })
}

test "before the game, a sleeper leaves the party and frees their name" with scenarios {
  with_server(() => {
    code = gather()
    _ = say("Dot", "join {code} Dot")
    wait(3m)
    expect say("Ann", "tuck Bob").contains("sorry: Bob is connected")  // Nobody waits for Bob.
    _ = say("Ann", "tuck Dot")
    expect hear("Dot") == "bye: Ann has tucked Dot in. Good night!\n"
    expect write_bytes("Bob", "bed\nlook\n", 1s).is_closed()
    expect say("Ann", "look").ends_with("  Ann  ready\n  Cy   ready\n")
    expect say("new Bob", "join {code} Bob").contains("ok: Welcome")
  })
}

// ## Rejoining

test "only a player's own key gets their seat back, with the story that they had" with scenarios {
  with_server(() => {
    code = gather()
    key = join(code, "Dot").key
    _ = say("Dot", "story Dad reversed his van into our pond twice")
    _ = say("Dot", "mark van pond twice")
    received = story_in(say("Dot", "start")) else panic("no story")
    close("Dot")

    refused = write_bytes("thief", "rejoin {code} {each("", key[1..], "Dot")}\n", 1s)
    expect refused.bytes().contains("sorry: That isn't the key") and refused.is_closed()
    expect say("lost", "rejoin {host("Zed").code} {key}").contains("sorry: That isn't the key")

    expect story_in(say("phone", "rejoin {code} {key}")) == received
    expect hear("Ann").ends_with("news: Dot has disconnected.\nnews: Dot is back.\n")

    expect story_in(say("laptop", "rejoin {code} {key}")) == received
    expect hear("phone") == "bye: You've rejoined from somewhere else.\n"
    expect say("laptop", "retell one two three four five").starts_with("ok: Passed on.")
    expect not hear("Ann").contains("disconnected")
  })
}

test "of two who use one key at once, one keeps the seat" with scenarios {
  with_server(() => {
    line = host("Ann").rejoin_line()
    replies = simulate(only: [], () => tasks.map_index(2, i => say("{i}", line) + hear("{i}")))
    expect replies.count(reply => reply.contains("bye: You've rejoined")) == 1
  })
}

// ## The reveal

test "nobody can peek while a story is on its way, even if they're done or in bed" with scenarios {
  with_server(() => {
    _ = gather()
    if each(false, true) {
      _ = say("Ann", "start")
      _ = say("Ann", "bed")
    }

    for line in [
      "next", "show 1", "scores", "scores Bob", "allow 1 goats goat", "disallow 1 goats",
    ] {
      expect say("Ann", line) == "sorry: No peeking until every story is home.\n"
    }
  })
}

test "everyone sees the same reveal, and each point is traced to its word" with scenarios {
  with_server(() => {
    _ = gather()
    _ = say("Ann", "start")
    _ = say("Cy", "bed")

    // Ann and Bob are left, so they swap stories and then share Cy's. Each retells the same way.
    while not say("Cy", "look").contains("type: next") {
      for (name, text) in [("Ann", "a turkey in a piano"), ("Bob", "goat rides a tricycle")] {
        if story_in(say(name, "look")) is some(received) {
          words = if received.words().count() < 12 { "nuns in Dublin" } else { text }
          _ = say(name, "retell {words}")
        }
      }
    }

    hush()
    seen = say("Ann", "next") + say("Ann", "next") + say("Ann", "next")
    expect hear("Bob") == seen and hear("Cy") == seen
    for relative in family { expect seen.contains("by {relative.name}. Heirlooms: ") }
    expect seen.contains("Heirlooms: *goat*, *canoe*, *Tuesday*\n")
    expect seen.contains("reveal: Final scores:\n") and seen.contains("  3.  Cy   0\n")

    ledgers = say("Cy", "scores ann") + say("Cy", "scores bob")
    expect ledgers.contains("+1 kept *piano* (word 5)")
      and ledgers.contains("+1 kept *goat* (word 1)")
    expect ledgers.contains("+3 restored *Dublin* (word 3)")
    expect seen.starts_with(say("Cy", "show 1"))
    expect say("Cy", "next") == "sorry: Every story has been revealed.\n"
  })
}

test "of several who make one ruling at once, one makes it, and everyone hears of it once"
    with scenarios {
  with_server(() => {
    _ = gather()
    _ = say("Ann", "start")
    for text in ["one two three four", "one two three"] {
      for relative in family {
        _ = say(relative.name, "retell {text}")
        if relative.name == "Ann" and text == "one two three" { _ = say("Ann", "bed") }
      }
    }

    pages = List.filled_by(3, _ => say("Ann", "next"))
    number = 1 + (pages.find_where(page => page.contains("by Ann.")) else panic("it's lost"))
    _ = say("Ann", "allow {number} one goat")  // Now a second word for it gains nobody a point.
    hush()

    line = "allow {number} two goat"
    replies = simulate(only: [], () => tasks.map(family, relative => say(relative.name, line)))
    heard = List.filled_by(3, at => replies[at] + hear(family[at].name))
    expect heard.all(text => text.count(` allows "two" for *goat*`) == 1)
    expect heard.count(text => text.contains(`sorry: "two" is allowed already`)) == 2
  })
}

test "after the reveal players can start afresh, and the old party is still there" with scenarios {
  with_server(() => {
    code = gather()
    key = join(code, "Dot").key
    for line in [
      "story Dad reversed his van into our pond",
      "mark van pond dad",
      "start",
      "bed",
      "quit",
    ] {
      _ = say("Dot", line)
    }

    for relative in family { _ = say(relative.name, "bed") }
    for _ in 0..3 { _ = say("Ann", "next") }
    expect say("Ann", "host Ann") == "sorry: You're in a party already.\n"
    _ = say("Ann", "next")

    again = host("Ann").code
    expect say("Bob", "join AAAAAA Bob").ends_with("sorry: No party has that code.\n")
    expect say("Bob", "scores").starts_with("ok: Final scores:")
    expect say("Bob", "join {again} Bob").starts_with("ok: Welcome, Bob.")

    expect say("Dot next morning", "rejoin {code} {key}").contains("show NUMBER")
    expect say("Dot next morning", "show 4").starts_with("reveal: Story 4 of 4")
    expect hear("Ann") == "news: Bob has joined.\n"
  })
}
