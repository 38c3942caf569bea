// Clients that read at their own pace, against the real main on a simulated network and clock.
import net
import runtime
import tasks
import server/scenarios
import ./main

fn with_server(scenario: fn()) {
  scenarios.run(
    main.main,
    settings: ["--listen", "0.0.0.0:8090"],
    () => scenarios.main_host().run_function(scenario),
  )
}

const tick = 100ms
const full_speed = 10_000_000

// `pace` is how many bytes it reads in a second.
type Client { socket: net.Conn, pace: Int = full_speed, heard: List<u8> = [], key: Text = "" }

fn Client.new() -> Client {
  Client { socket: net.connect("127.0.0.1", 8090) catch e { panic("couldn't connect: {e}") } }
}

fn Client.send(self, lines: Str) { _ = Net.write(@socket, "{lines}\n") }

// Reads a tick's worth.
fn Client.read(edit self) {
  goal = @heard.size + @pace / 10
  while @heard.size < goal
    and Net.read_some(@socket, edit @heard, goal - @heard.size) is :ok(count)
    and count > 0 {}
}

fn Client.count(self, text: Str) -> Int { @heard.utf8_lossy().count(text) }

fn Client.is_cut_off(self) -> Bool { @heard.contains("bye:") or Net.peek(@socket) is :broken }

// Sends lines, and returns what has arrived a tick later.
fn Client.say(edit self, lines: Str) -> Text {
  @read()
  known = @heard.size
  @send(lines)
  _ = tasks.sleep(tick)
  @read()
  @heard[known..].utf8_lossy()
}

// Everyone reads at their own pace for this long.
fn pass(edit clients: List<Client>, time: Duration) {
  end = Clock.monotonic() + time
  while Clock.monotonic() < end and tasks.sleep(tick) is :woke {
    for edit client in clients { client.read() }
  }
}

fn line_after(text: Str, label: Str) -> Text {
  (text.cut_text(label).1 else panic("no `{label}` in: {text}")).lines()[0]
}

// A party whose players have all told this story, and marked its first three words.
fn gather(names: [Text], story: Str) -> List<Client> {
  var party = List<Client>()
  for name in names {
    var client = Client()
    welcome = client.say(if party.is_empty() { "host {name}" } else { party[0].join_line(name) })
    client.key = line_after(welcome, "cut off, type: rejoin ")
    expect client.say("story {story}\nmark {story.words().list()[..3].join(" ")}")
      .contains("ok: Your heirlooms")
    party.push(client)
  }

  party
}

fn Client.join_line(self, name: Str) -> Text { "join {@key.cut(' ').0} {name}" }

const trio: List<Text> = ["Ann", "Bob", "Cy"]
const letters = "a b c d e f g"

// Ann, Bob and Cy, once every story is home.
fn reach_reveal() -> List<Client> {
  var family = gather(trio, letters)
  _ = family[0].say("start")
  for text in ["a b goats d", "a b goats"] {
    for edit player in family {
      expect player.say("retell {text}").contains("ok: Passed on.")
    }
  }

  family
}

// ## Memory that's short

const long_name = "\u{1d400}".repeat(20)

// Adds two strangers. The first has 230 KB of news to read at this pace, and memory is now short.
fn hold_memory(edit clients: List<Client>, pace: Int) {
  var pair = gather(["Zed", long_name], letters)
  for _ in 0..9 { _ = pair[1].say("story {letters}\nmark a b c\n".repeat(256)) }
  pair[0].pace = pace
  clients.append(pair)
  runtime.simulate_memory_shortage(true)
}

test "a player whose command is waiting for memory is still sent his mail" with scenarios {
  with_server(() => {
    var clients = reach_reveal()
    hold_memory(edit clients, 20_000)
    clients[1].send("scores")
    pass(edit clients, 1s)
    _ = clients.remove(2)
    pass(edit clients, 1s)
    expect clients[1].count("news: Cy has disconnected.") == 1
    expect clients[1].count("ok: Scores") == 0

    pass(edit clients, 20s)
    expect clients[1].count("ok: Scores") == 1
    expect not clients.any(client => client.is_cut_off())
  })
}

table Line | text: Str {
  next     | "next"
  scores   | "scores"
  show     | "show 1"
  look     | "look"
  typo     | "lok"
  ruling   | "allow 1 goats c"
}

type Pair = Int where 0 <= it < 2
type Tenths = Int where 0 <= it <= 30
type Event = types(player: Pair, line: Line) | cy_hangs_up | pause(Tenths)
type Events = List<Event> where it.size <= 8

// While memory is short, whoever reads gets every page and every reply. A stranger holds their
// commands up, and is dropped just if he isn't reading.
fn expect_readers_are_served(events: [Event], is_stranger_reading: Bool) {
  with_server(() => {
    var clients = reach_reveal()
    hold_memory(edit clients, if is_stranger_reading { 20_000 } else { 0 })
    for event in events {
      match event {
        :types(player, line) => clients[player].send("{line.text}\nhelp")
        :cy_hangs_up => Net.shutdown(clients[2].socket)
        :pause(tenths) => pass(edit clients, tick * tenths)
      }

      pass(edit clients, tick)
    }

    clients[0].send("next\nnext\nnext")
    pass(edit clients, 20s)
    for player, client in clients[..2] {
      expect client.count("ok: The commands are:")
        == events.count(event => event is :types(typist, _) and typist == player)
      for number in 1..=3 { expect client.count("reveal: Story {number} of 3") >= 1 }
      expect client.count("reveal: Final scores:") == 1
    }

    expect not clients[..3].any(client => client.is_cut_off())
    clients[3].pace = full_speed
    pass(edit clients, 1s)
    expect clients[3].is_cut_off() == not is_stranger_reading
  })
}

test "readers are served while memory is short, whichever command is waiting" with scenarios {
  waiting = Event.types(1, each(Line.all))
  expect_readers_are_served([waiting, :cy_hangs_up, :types(0, :next)], each(true, false))
}

test "readers are served while memory is short, whatever they all do" (
  events: Events,
  is_stranger_reading: Bool,
) with scenarios {
  expect_readers_are_served(events, is_stranger_reading)
}
