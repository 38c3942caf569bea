// The limit on guessing party codes, against the real main.
import net
import tasks
import server/listener
import server/scenarios { wait }
import ./fixtures { Welcome }
import ./scenes { hear, host, say, with_server }

// Passes every client off as coming from outside the local network.
data Internet {}

Internet is Net {
  forward listen,
    listen_as,
    accept,
    connect,
    connect_public,
    read,
    write,
    write_pieces,
    write_counted,
    read_some,
    peek,
    write_some,
    wait_for_any,
    wait_for_close,
    bytes_written,
    unacked_bytes,
    cancel_on_close,
    shutdown,
    cancel_holder,
    close,
    reset_on_close,
    is_open,
    keep_open,
    attach_to_task

  fn peer_key(self, connection: net.Conn) -> net.PeerKey? {
    net.PeerKey { ..try Net.peer_key(connection), is_public: true }
  }
}

test "a stranger gets thirty guesses at a code, and then can't tell a right one" with scenarios {
  with Net = Internet {} {
    with_server(() => {
      code = host("Ann").code
      verb = each("join", "rejoin")
      guesses = say("guesser", "{verb} AAAAAA Eve\n".repeat(40))
      expect guesses.count("sorry: No party has that code.") == 30
      expect guesses.count("sorry: That's too many wrong codes.") == 10

      // A new connection doesn't help them, and those who are playing aren't held up.
      expect say("again", "{verb} {code} Eve")
        .ends_with("sorry: That's too many wrong codes. Wait a minute.\n")
      expect say("Ann", "look").starts_with("ok: This is party")

      // Once they've waited, a whole family can join from that address, as right codes are free.
      wait(1m)
      for guest in 1..32 {
        expect say("{guest}", "join {code} P{guest}").contains("ok: Welcome")
      }

      expect say("late", "join {code} Late").ends_with("sorry: That party is full.\n")
    })
  }
}

const no_such_party = "sorry: No party has that code.\n"
const out_of_guesses = "sorry: That's too many wrong codes. Wait a minute.\n"

type Place = loopback | next_door

// Sends lines on a new connection, in no time, and returns the first line of the last one's reply.
fn say_from(place: Place, lines: [Text]) -> Text {
  machine = if place is :loopback { scenarios.main_host() } else { scenarios.host("next-door") }
  machine.run_function(() => {
    socket = net.connect(if place is :loopback { "127.0.0.1" } else { "10.0.0.1" }, scenes.port)
    var connection = listener.wrap_outgoing(socket.id(), 1s), reply = ""
    for line in lines {
      connection.send("{line}\n")
      reply = ""
      while reply.cut(' ').0 is not "ok:" | "sorry:" {
        reply = connection.read_line(200).utf8_lossy() + "\n"
      }
    }

    reply
  })
}

test "a client on this machine gets thirty guesses too, and other addresses keep theirs"
    with scenarios {
  with_server(() => {
    code = host("Ann").code
    _ = hear("guesser") + hear("again")
    expect say("guesser", "join AAAAAA Eve\n".repeat(40))
      == no_such_party.repeat(30) + out_of_guesses.repeat(10)
    expect say("again", "join {code} Eve") == out_of_guesses
    expect say_from(:next_door, ["join {code} Bob"]).starts_with("ok: Welcome, Bob.")
    wait(2s)
    expect say("again", "join {code} Eve").starts_with("ok: Welcome, Eve.")
  })
}

test "at an address that's out of guesses, a player's key still works, and so does host"
    with scenarios {
  with_server(() => {
    Welcome { code, key } = host("Ann")
    _ = hear("phone")
    _ = say("guesser", "join AAAAAA Eve\n".repeat(40))
    expect say("phone", "rejoin {code} {"0".repeat(32)}") == out_of_guesses
    expect say("phone", "rejoin {code} {key}").starts_with("ok: Welcome back, Ann.\n")
    expect say("Dot", "host Dot").contains("ok: Welcome, Dot. Your party's code is")
  })
}

type Attempt =
  | wrong_join
  | wrong_rejoin  // with a real key
  | right_join
  | wrong_key
  | right_key
  | open_party
  | seated_wrong_join
  | seated_right_join
  | pause(seconds: Few)

type Few = Int where 1 <= it <= 3
type Attempts = List<(Place, Attempt)> where it.size <= 24

test "every address has thirty guesses and one more every two seconds, however it uses them" (
  attempts: Attempts,
  guesses_left: Few,
) with scenarios {
  with_server(() => {
    Welcome { code, key } = host("Ann")
    for place in Place.all {
      _ = say_from(place, List.filled(30 - guesses_left, "join AAAAAA Eve"))
    }

    // What each place has saved up, in seconds. A guess costs two.
    var savings = [2 * guesses_left; 2]
    for at, (place, attempt) in attempts {
      (lines, usual_reply): (List<Text>, Str) = match attempt {
        :wrong_join => (["join AAAAAA Eve"], no_such_party)
        :wrong_rejoin => (["rejoin AAAAAA {key}"], no_such_party)
        :right_join => (["join {code} P{at}"], "ok: Welcome, P")
        :wrong_key => (["rejoin {code} {"0".repeat(32)}"], "sorry: That isn't the key")
        :right_key => (["rejoin {code} {key}"], "ok: Welcome back, Ann.")
        :open_party => (["host Eve", "look"], "ok: This is party")
        :seated_wrong_join => (["host Eve", "join AAAAAA Eve"], no_such_party)
        :seated_right_join => (["host Eve", "join {code} Eve"], "sorry: You're in a party already.")
        :pause(seconds) => {
          wait(1s * seconds)
          for edit saved in savings { saved = min(saved + seconds, 60) }
          continue
        }
      }

      reply = say_from(place, lines)
      if savings[Int(place)] < 2 and attempt is not :right_key | :open_party {
        expect reply == out_of_guesses
      } else {
        expect reply.starts_with(usual_reply)
        if reply == no_such_party { savings[Int(place)] -= 2 }
      }
    }
  })
}

test "guesses from many connections at once share the thirty" with scenarios {
  with_server(() => {
    replies =
      simulate(only: [], () => tasks.map_index(4, i => say("{i}", "join AAAAAA Eve\n".repeat(10))))
    expect replies.sum(reply => reply.count(no_such_party)) == 30
  })
}
