// What the real main does when memory is short. The scripts in test/ fill a real server's memory.
import runtime
import server/scenarios
import ./readers {
  Client, full_speed, gather_readers, letters, pass, reach_reveal, tick, with_readers,
}
import ./scenes { family, gather, hear, hush, long_name, say, with_server }

test "the reserves are those that the top of capacity.stet lists" {
  needs: List<Need> = [
    :new_data(8),
    :new_data(0),
    mail_need(true, each(false, true)),
    mail_need(false, true),
    mail_need(false, false),
  ]
  expect needs.map(need => must_leave_free(need)) == [17, 16, 12, 8, 4].map(size => size << 20)
}

// ## Room for new data

const no_room = "sorry: The server has no room for that. Try again later.\n"

test "a mark that there's no room for changes nothing" with scenarios {
  with_server(() => {
    _ = gather()
    _ = say("Ann", "story {family[0].story}")
    hush()
    runtime.simulate_memory_shortage(true)
    expect say("Ann", "mark goat canoe leaky") == no_room
    expect say("Bob", "mark burnt inside until") == no_room
    expect hear("Cy") == ""
    expect say("Cy", "look").contains("  Ann  writing\n  Bob  ready\n")

    runtime.simulate_memory_shortage(false)
    expect say("Ann", "mark goat canoe leaky").starts_with("ok: Your heirlooms")
    _ = say("Ann", "start")
    for relative in family { _ = say(relative.name, "bed") }
    expect say("Ann", "next\nnext\nnext").contains("Heirlooms: *turkey*, *piano*, *Easter*")
  })
}

// ## Room for mail

// Adds two strangers. The first has 230 KB of news to read at this pace, and memory is now short.
fn hold_memory(edit clients: List<Client>, pace: Int) {
  var pair = gather_readers(["Zed", long_name], letters)
  for _ in 0..9 { _ = pair[1].say("story {letters}\nmark a b c\n".repeat(256)) }
  pair[0].pace = pace
  clients.append(pair)
  runtime.simulate_memory_shortage(true)
}

test "a player whose command is waiting for memory is still sent his mail" with scenarios {
  with_readers(() => {
    var clients = reach_reveal()
    hold_memory(edit clients, 20_000)
    clients[1].send("scores")
    pass(edit clients, 1s)
    _ = clients.remove(2)
    pass(edit clients, 1s)
    expect clients[1].count("news: Cy has disconnected.") == 1
    expect clients[1].count("ok: Scores") == 0

    pass(edit clients, 20s)
    expect clients[1].count("ok: Scores") == 1
    expect not clients.any(client => client.is_cut_off())
  })
}

table Line | text: Str {
  next     | "next"
  scores   | "scores"
  show     | "show 1"
  look     | "look"
  typo     | "lok"
  ruling   | "allow 1 goats c"
}

type Pair = Int where 0 <= it < 2
type Tenths = Int where 0 <= it <= 30
type Event = types(player: Pair, line: Line) | cy_hangs_up | pause(Tenths)
type Events = List<Event> where it.size <= 8

// While memory is short, whoever reads gets every page and every reply. A stranger holds their
// commands up, and is dropped just if he isn't reading.
fn expect_readers_are_served(events: [Event], is_stranger_reading: Bool) {
  with_readers(() => {
    var clients = reach_reveal()
    hold_memory(edit clients, if is_stranger_reading { 20_000 } else { 0 })
    for event in events {
      match event {
        :types(player, line) => clients[player].send("{line.text}\nhelp")
        :cy_hangs_up => Net.shutdown(clients[2].socket)
        :pause(tenths) => pass(edit clients, tick * tenths)
      }

      pass(edit clients, tick)
    }

    clients[0].send("next\nnext\nnext")
    pass(edit clients, 20s)
    for player, client in clients[..2] {
      expect client.count("ok: The commands are:")
        == events.count(event => event is :types(typist, _) and typist == player)
      for number in 1..=3 { expect client.count("reveal: Story {number} of 3") >= 1 }
      expect client.count("reveal: Final scores:") == 1
    }

    expect not clients[..3].any(client => client.is_cut_off())
    clients[3].pace = full_speed
    pass(edit clients, 1s)
    expect clients[3].is_cut_off() == not is_stranger_reading
  })
}

test "readers are served while memory is short, whichever command is waiting" with scenarios {
  set_time_limit(120s)
  waiting = Event.types(1, each(Line.all))
  expect_readers_are_served([waiting, :cy_hangs_up, :types(0, :next)], each(true, false))
}

test "readers are served while memory is short, whatever they all do" (
  events: Events,
  is_stranger_reading: Bool,
) with scenarios {
  set_time_limit(120s)
  expect_readers_are_served(events, is_stranger_reading)
}
