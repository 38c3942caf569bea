// Clients that read at their own pace, against the real main on a simulated network and clock.
import net
import runtime
import tasks
import server/scenarios
import ./readers {
  Client, full_speed, gather, letters, pass, reach_reveal, tick, trio, with_readers,
}
import ./scenes { long_name }

// ## Memory that's short

// Adds two strangers. The first has 230 KB of news to read at this pace, and memory is now short.
fn hold_memory(edit clients: List<Client>, pace: Int) {
  var pair = gather(["Zed", long_name], letters)
  for _ in 0..9 { _ = pair[1].say("story {letters}\nmark a b c\n".repeat(256)) }
  pair[0].pace = pace
  clients.append(pair)
  runtime.simulate_memory_shortage(true)
}

test "a player whose command is waiting for memory is still sent his mail" with scenarios {
  with_readers(() => {
    var clients = reach_reveal()
    hold_memory(edit clients, 20_000)
    clients[1].send("scores")
    pass(edit clients, 1s)
    _ = clients.remove(2)
    pass(edit clients, 1s)
    expect clients[1].count("news: Cy has disconnected.") == 1
    expect clients[1].count("ok: Scores") == 0

    pass(edit clients, 20s)
    expect clients[1].count("ok: Scores") == 1
    expect not clients.any(client => client.is_cut_off())
  })
}

table Line | text: Str {
  next     | "next"
  scores   | "scores"
  show     | "show 1"
  look     | "look"
  typo     | "lok"
  ruling   | "allow 1 goats c"
}

type Pair = Int where 0 <= it < 2
type Tenths = Int where 0 <= it <= 30
type Event = types(player: Pair, line: Line) | cy_hangs_up | pause(Tenths)
type Events = List<Event> where it.size <= 8

// While memory is short, whoever reads gets every page and every reply. A stranger holds their
// commands up, and is dropped just if he isn't reading.
fn expect_readers_are_served(events: [Event], is_stranger_reading: Bool) {
  with_readers(() => {
    var clients = reach_reveal()
    hold_memory(edit clients, if is_stranger_reading { 20_000 } else { 0 })
    for event in events {
      match event {
        :types(player, line) => clients[player].send("{line.text}\nhelp")
        :cy_hangs_up => Net.shutdown(clients[2].socket)
        :pause(tenths) => pass(edit clients, tick * tenths)
      }

      pass(edit clients, tick)
    }

    clients[0].send("next\nnext\nnext")
    pass(edit clients, 20s)
    for player, client in clients[..2] {
      expect client.count("ok: The commands are:")
        == events.count(event => event is :types(typist, _) and typist == player)
      for number in 1..=3 { expect client.count("reveal: Story {number} of 3") >= 1 }
      expect client.count("reveal: Final scores:") == 1
    }

    expect not clients[..3].any(client => client.is_cut_off())
    clients[3].pace = full_speed
    pass(edit clients, 1s)
    expect clients[3].is_cut_off() == not is_stranger_reading
  })
}

test "readers are served while memory is short, whichever command is waiting" with scenarios {
  set_time_limit(120s)
  waiting = Event.types(1, each(Line.all))
  expect_readers_are_served([waiting, :cy_hangs_up, :types(0, :next)], each(true, false))
}

test "readers are served while memory is short, whatever they all do" (
  events: Events,
  is_stranger_reading: Bool,
) with scenarios {
  set_time_limit(120s)
  expect_readers_are_served(events, is_stranger_reading)
}

// ## Floods

const steady = 200_000

// Sends these lines in one write, and reads until they've all been answered.
fn send_all(socket: net.ConnId, lines: Str) {
  var tail = List<u8>()
  _ = tasks.all(
    () => while not tail.contains("ok: The commands are:") {
      tail = copy tail.last_items(100)
      outcome = tasks.limit_waits(60s, () => Net.read(socket, edit tail, 1 << 16))
      if tasks.is_canceled() { return }
      expect outcome is :ok(_)
    },
    () => Net.write(socket, "{lines}help\n"),
  )
}

// Everyone reads at their own pace until `work` is done, and for long enough to catch up after it.
fn read_during(edit clients: List<Client>, work: fn()) {
  tasks.cancel_when_with(edit clients, work, lent => pass(edit lent, 1h))
  pass(edit clients, 3s)
}

// The last client sends these lines, and nobody is cut off.
fn flood(edit clients: List<Client>, lines: Str) {
  flooder = clients.pop() else panic("there's no client")
  read_during(edit clients, () => send_all(flooder.socket.id(), lines))
  clients.push(flooder)
  expect not clients.any(client => client.is_cut_off())
}

fn numbered_words(count: Size) -> Text { List.filled_by(count, i => "word{i}").join(" ") }

const still_awake = "is connected, and hasn't kept you waiting for three minutes.\n"

// Cy has retold his first story. Ann and Bob read steadily, and one of them holds Cy's other one.
fn start_long_game() -> List<Client> {
  var family = gather(trio, numbered_words(100))
  _ = family[0].say("start")
  expect family[2].say("retell {numbered_words(66)}").contains("ok: Passed on.")
  for edit reader in family[..2] { reader.pace = steady }
  family
}

test "going to bed and getting up over and over costs nobody their story" with scenarios {
  set_time_limit(120s)
  with_readers(() => {
    var family = start_long_game()
    flood(edit family, "bed\nwake\n".repeat(2000))
    var phone = Client()
    expect phone.say(family[2].welcome.rejoin_line()).contains("ok: Welcome back, Cy.")
    for at, name in trio[..2] {
      expect family[at].count("news: Cy is up again.\n") == 2000
      expect phone.say("tuck {name}").ends_with("sorry: {name} {still_awake}")
      expect family[at].say("look").ends_with("  {numbered_words(100)}\n")
      expect family[at].say("retell {numbered_words(66)}").contains("ok: Passed on.")
    }
  })
}

test "getting ready over and over doesn't remove a guest from the lobby" with scenarios {
  set_time_limit(120s)
  with_readers(() => {
    var pair = gather(["Ann", "Bob"], letters)
    pair[0].pace = steady
    flood(edit pair, "story {letters}\nmark a b c\n".repeat(7000))
    expect pair[0].count("news: Bob is ready.") == 7001
    expect pair[1].say("tuck Ann") == "sorry: Ann {still_awake}"
  })
}

// The two players of a game in which the last one wrote the story that has been revealed.
fn author_and_reader() -> List<Client> {
  var pair = gather(["Ann", "Bob"], "a b goat d e f g")
  _ = pair[0].say("start")
  for edit player in pair { _ = player.say("retell a b goats") }
  if pair[0].say("next").contains("by Ann.") { pair.reverse() }
  pair[0].pace = steady
  pair
}

test "a reader hears of every ruling, however many are made" with scenarios {
  set_time_limit(120s)
  with_readers(() => {
    var pair = author_and_reader()
    flood(edit pair, "allow 1 goats goat\ndisallow 1 goats\n".repeat(3000))
    expect pair[0].count(` allows "goats"`) == 3000 and pair[0].count(` takes back "goats"`) == 3000
  })
}

// Opens a connection for these lines, and waits for the server to close it.
fn visit(lines: Str) {
  var visitor = Client()
  visitor.send(lines)
  Net.shutdown(visitor.socket)
  while tasks.limit_waits(60s, () => Net.read(visitor.socket, edit visitor.heard, 1 << 16))
    is :ok(_) {}
  expect visitor.heard.contains("ok: Welcome")
}

// Words that fill a line, and are in no version of another length.
fn long_words(count: Size) -> Text {
  List.filled_by(count, i => "w{i}of{count}".pad_end(4000 / count - 1, 'x')).join(" ")
}

// The ways of sending news to the others at a party, over and over.
type Nuisance = getting_ready | joining | rejoining | getting_up | revealing | ruling

// Returns Ann, Bob and three pests with long names, who are about to be this nuisance.
fn party_for(nuisance: Nuisance) -> List<Client> {
  pests = List.filled_by(3, at => "{long_name[4..]}{at}")
  var party = gather(trio[..2] + pests, long_words(100))
  if nuisance is :getting_ready | :joining | :rejoining { return party }
  _ = party[0].say("start")
  if nuisance is :getting_up { return party }
  for count in [66, 44, 29, 19] {
    for edit player in party { _ = player.say("retell {long_words(Size(count))}") }
  }

  if nuisance is :ruling { _ = party[0].say("next\nnext\nnext\nnext\nnext") }
  party
}

// Between them, three pests who do this at once make over 400 KB of news.
fn pester(pest: Client, nuisance: Nuisance) {
  socket = pest.socket.id()
  match nuisance {
    :getting_ready => send_all(socket, "story {letters}\nmark a b c\n".repeat(1400))
    :joining => for _ in 0..760 {
      visit("{pest.join_line(long_name[16..] + pest.welcome.key.last_bytes(4))}\nbed")
    }
    :rejoining => for _ in 0..700 { visit(pest.welcome.rejoin_line()) }
    :getting_up => send_all(socket, "bed\nwake\n".repeat(700))
    :revealing => send_all(socket, "next\n".repeat(5))
    :ruling => {
      // Only the rulings on a pest's own story are made.
      (word, heirloom) = (long_words(19).cut(' ').0, long_words(100).cut(' ').0)
      lines =
        List.filled_by(5, at => "allow {at + 1} {word} {heirloom}\ndisallow {at + 1} {word}\n")
      send_all(socket, lines.join("").repeat(130))
    }
  }
}

// Ann reads at this pace, and Bob at full speed. Returns the two of them, with what they've heard
// since the nuisance began.
fn suffer(nuisance: Nuisance, pace: Int) -> List<Client> {
  var party = party_for(nuisance)
  pass(edit party, 1s)
  pests = party.split_off(2)
  for edit client in party { client.heard.clear() }
  party[0].pace = pace
  read_during(edit party, () => _ = tasks.map(pests, pest => pester(pest, nuisance)))
  party[0].pace = full_speed
  pass(edit party, 5s)
  party
}

// The lines that begin with this tag.
fn Client.messages(self, tag: Str) -> List<Text> {
  @heard.utf8_lossy().lines().filter(line => line.starts_with(tag)).map(line => copy line)
}

test "whatever the others send, a player who keeps reading misses nothing" with scenarios {
  set_time_limit(120s)
  nuisance = each(Nuisance.all)
  pace = each(steady, 20_000)
  with_readers(() => {
    pair = suffer(nuisance, pace)
    expect not pair.any(client => client.is_cut_off())
    expect pair[0].heard.size > 400_000
    for tag in ["news:", "reveal:"] { expect pair[0].messages(tag) == pair[1].messages(tag) }
  })
}

test "whatever the others send, a player who stops reading is dropped, and they go on"
    with scenarios {
  set_time_limit(120s)
  nuisance = each(Nuisance.all)
  with_readers(() => {
    pair = suffer(nuisance, pace: 0)
    expect pair[0].heard.ends_with("\nbye: You fell too far behind.\n")
    expect not pair[1].is_cut_off() and pair[1].heard.size > 400_000
  })
}

test "a flood that never ends keeps nobody from playing" with scenarios {
  set_time_limit(120s)
  with_readers(() => {
    var family = start_long_game()
    cy = family.pop() else panic("there are three")
    tasks.cancel_when(
      () => {
        pass(edit family, 3s)
        for player in family { player.send("retell {numbered_words(66)}\nbed") }
        pass(edit family, 8s)
      },
      () => while tasks.sleep(tick) is :woke {
        send_all(cy.socket.id(), "bed\nwake\n".repeat(500))
      },
    )
    for at, player in family {
      expect not player.is_cut_off()
      expect player.count("ok: Passed on.") == 1
      expect player.count("news: {trio[at]} has gone to bed.") == 1
    }
  })
}
