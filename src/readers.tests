// Helpers for scenes whose clients have sockets of their own, and each read at their own pace.
import net
import tasks
import server/scenarios
import ./fixtures { Welcome, welcome_in }
import ./scenes

// Runs the scenario on the server's own machine, where it can open sockets.
pub fn with_readers(scenario: fn()) {
  scenes.with_server(() => scenarios.main_host().run_function(scenario))
}

pub const tick = 100ms
pub const full_speed = 10_000_000

// `pace` is how many bytes it reads in a second.
pub data Client {
  socket: net.Conn,
  pace: Int = full_speed,
  heard: List<u8> = [],
  welcome: Welcome = Welcome { code: "", key: "" },
}

pub fn Client.new() -> Client {
  Client {
    socket: net.connect("127.0.0.1", scenes.port) catch e { panic("couldn't connect: {e}") },
  }
}

pub fn Client.send(self, lines: Str) { _ = Net.write(@socket, "{lines}\n") }

// Reads a tick's worth.
pub fn Client.read(edit self) {
  goal = @heard.size + @pace / 10
  while @heard.size < goal
    and Net.read_some(@socket, edit @heard, goal - @heard.size) is :ok(count)
    and count > 0 {}
}

pub fn Client.count(self, text: Str) -> Int { @heard.utf8_lossy().count(text) }

pub fn Client.is_cut_off(self) -> Bool { @heard.contains("bye:") or Net.peek(@socket) is :broken }

// Sends lines, and returns what has arrived a tick later.
pub fn Client.say(edit self, lines: Str) -> Text {
  @read()
  known = @heard.size
  @send(lines)
  _ = tasks.sleep(tick)
  @read()
  @heard[known..].utf8_lossy()
}

// Everyone reads at their own pace for this long.
pub fn pass(edit clients: List<Client>, time: Duration) {
  end = Clock.monotonic() + time
  while Clock.monotonic() < end and tasks.sleep(tick) is :woke {
    for edit client in clients { client.read() }
  }
}

// A party whose players have all told this story, and marked its first three words.
pub fn gather_readers(names: [Text], story: Str) -> List<Client> {
  var party = List<Client>()
  for name in names {
    var client = Client()
    line = if party.is_empty() { "host {name}" } else { party[0].join_line(name) }
    client.welcome = welcome_in(client.say(line))
    expect client.say("story {story}\nmark {story.words().list()[..3].join(" ")}")
      .contains("ok: Your heirlooms")
    party.push(client)
  }

  party
}

pub fn Client.join_line(self, name: Str) -> Text { "join {@welcome.code} {name}" }

pub const trio: List<Text> = ["Ann", "Bob", "Cy"]
pub const letters = "a b c d e f g"

// Ann, Bob and Cy, once every story is home.
pub fn reach_reveal() -> List<Client> {
  var family = gather_readers(trio, letters)
  _ = family[0].say("start")
  for text in ["a b goats d", "a b goats"] {
    for edit player in family {
      expect player.say("retell {text}").contains("ok: Passed on.")
    }
  }

  family
}
