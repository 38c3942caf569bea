// Players who fall behind in reading their mail, against the real main.
import net
import tasks
import server/scenarios { close, wait, write_bytes }
import ./fixtures { Welcome }
import ./readers { Client, full_speed, gather_readers, letters, pass, tick, trio, with_readers }
import ./scenes { hear, host, long_name, say, with_server }

// ## Clients that stop reading

// Makes `batches` times 26 KB of news, by getting ready over and over. It's for a party of two.
fn make_news(connection: Str, batches: Int) {
  for _ in 0..batches {
    _ = say(connection, "story a b c d e f g\nmark a b c\n".repeat(256))
  }

  wait(6s)  // Whoever hasn't read any of it has now stalled.
  _ = hear(connection)
}

test "a client that stops reading loses nothing until it's 256 KiB behind, and then gets a goodbye"
    with scenarios {
  with_server(() => {
    code = host("Ann").code
    _ = say("busy", "join {code} {long_name}")
    _ = hear("Ann")
    make_news("busy", 9)
    expect hear("Ann") == "news: {long_name} is ready.\n".repeat(9 * 256)

    make_news("busy", 14)
    rest = write_bytes("Ann", "", 1s)
    expect rest.is_closed()
      and rest.bytes().ends_with(" is ready.\nbye: You fell too far behind.\n")
  })
}

test "however a connection ends, its player is shown as away and can rejoin" with scenarios {
  with_server(() => {
    Welcome { code, key } = host("Ann")
    _ = say("busy", "join {code} {long_name}")
    make_news("busy", each(0, 4, 14))  // She's up to date, or behind, or too far behind.
    match each("hangs up", "quits", "stays quiet") {
      "hangs up" => close("Ann")
      "quits" => _ = say("Ann", "quit")
      else => {
        make_news("busy", 4)
        wait(2m)
      }
    }

    expect say("busy", "look")
      .lines()
      .any(line => line.words().list() == ["Ann", "writing", "away"])
    expect say("phone", "rejoin {code} {key}").contains("ok: Welcome back, Ann.")
  })
}

test "only the commands that make news wait for a player who has stopped reading" with scenarios {
  with_readers(() => {
    var family = gather_readers(trio, letters)
    family[0].pace = 0
    began = Clock.monotonic()

    // Bob gets ready over and over, until some of a batch goes unanswered.
    batch = "story {letters}\nmark a b c\n".repeat(256)
    while family[1].say(batch).count("ok: Your heirlooms") == 256 { family[2].read() }

    expect family[2].say("look").starts_with("ok: This is party")
    expect family[2].say("help").starts_with("ok: The commands are:")
    expect family[2].say("story {letters}").starts_with("ok: I have your story.")

    family[2].heard.clear()
    family[2].send("mark a b c\nlook")
    pass(edit family, began + 5s - Clock.monotonic())
    expect family[2].heard.is_empty()

    // Ann is dropped, though she can't be told so until she reads.
    pass(edit family, 2s)
    expect family[2].messages("ok:")
      == ["ok: Your heirlooms are locked away.", "ok: This is party {family[2].welcome.code}."]
    family[0].pace = full_speed
    pass(edit family, 1s)
    expect family[0].heard.ends_with("\nbye: You fell too far behind.\n")
  })
}

// ## Floods

const steady = 200_000

// Sends these lines in one write, and reads until they've all been answered.
fn send_all(socket: net.ConnId, lines: Str) {
  var tail = List<u8>()
  _ = tasks.all(
    () => while not tail.contains("ok: The commands are:") {
      tail = copy tail.last_items(100)
      outcome = tasks.limit_waits(60s, () => Net.read(socket, edit tail, 1 << 16))
      if tasks.is_canceled() { return }
      expect outcome is :ok(_)
    },
    () => Net.write(socket, "{lines}help\n"),
  )
}

// Everyone reads at their own pace until `work` is done, and for long enough to catch up after it.
fn read_during(edit clients: List<Client>, work: fn()) {
  tasks.cancel_when_with(edit clients, work, lent => pass(edit lent, 1h))
  pass(edit clients, 3s)
}

// The last client sends these lines, and nobody is cut off.
fn flood(edit clients: List<Client>, lines: Str) {
  flooder = clients.pop() else panic("there's no client")
  read_during(edit clients, () => send_all(flooder.socket.id(), lines))
  clients.push(flooder)
  expect not clients.any(client => client.is_cut_off())
}

fn numbered_words(count: Size) -> Text { List.filled_by(count, i => "word{i}").join(" ") }

const still_awake = "is connected, and hasn't kept you waiting for three minutes.\n"

// Cy has retold his first story. Ann and Bob read steadily, and one of them holds Cy's other one.
fn start_long_game() -> List<Client> {
  var family = gather_readers(trio, numbered_words(100))
  _ = family[0].say("start")
  expect family[2].say("retell {numbered_words(66)}").contains("ok: Passed on.")
  for edit reader in family[..2] { reader.pace = steady }
  family
}

test "going to bed and getting up over and over costs nobody their story" with scenarios {
  set_time_limit(120s)
  with_readers(() => {
    var family = start_long_game()
    flood(edit family, "bed\nwake\n".repeat(2000))
    var phone = Client()
    expect phone.say(family[2].welcome.rejoin_line()).contains("ok: Welcome back, Cy.")
    for at, name in trio[..2] {
      expect family[at].count("news: Cy is up again.\n") == 2000
      expect phone.say("tuck {name}").ends_with("sorry: {name} {still_awake}")
      expect family[at].say("look").ends_with("  {numbered_words(100)}\n")
      expect family[at].say("retell {numbered_words(66)}").contains("ok: Passed on.")
    }
  })
}

test "getting ready over and over doesn't remove a guest from the lobby" with scenarios {
  set_time_limit(120s)
  with_readers(() => {
    var pair = gather_readers(["Ann", "Bob"], letters)
    pair[0].pace = steady
    flood(edit pair, "story {letters}\nmark a b c\n".repeat(7000))
    expect pair[0].count("news: Bob is ready.") == 7001
    expect pair[1].say("tuck Ann") == "sorry: Ann {still_awake}"
  })
}

// The two players of a game in which the last one wrote the story that has been revealed.
fn author_and_reader() -> List<Client> {
  var pair = gather_readers(["Ann", "Bob"], "a b goat d e f g")
  _ = pair[0].say("start")
  for edit player in pair { _ = player.say("retell a b goats") }
  if pair[0].say("next").contains("by Ann.") { pair.reverse() }
  pair[0].pace = steady
  pair
}

test "a reader hears of every ruling, however many are made" with scenarios {
  set_time_limit(120s)
  with_readers(() => {
    var pair = author_and_reader()
    flood(edit pair, "allow 1 goats goat\ndisallow 1 goats\n".repeat(3000))
    expect pair[0].count(` allows "goats"`) == 3000 and pair[0].count(` takes back "goats"`) == 3000
  })
}

// Opens a connection for these lines, and waits for the server to close it.
fn visit(lines: Str) {
  var visitor = Client()
  visitor.send(lines)
  Net.shutdown(visitor.socket)
  while tasks.limit_waits(60s, () => Net.read(visitor.socket, edit visitor.heard, 1 << 16))
    is :ok(_) {}
  expect visitor.heard.contains("ok: Welcome")
}

// Words that fill a line, and are in no version of another length.
fn long_words(count: Size) -> Text {
  List.filled_by(count, i => "w{i}of{count}".pad_end(4000 / count - 1, 'x')).join(" ")
}

// The ways of sending news to the others at a party, over and over.
type Nuisance = getting_ready | joining | rejoining | getting_up | revealing | ruling

// Returns Ann, Bob and three pests with long names, who are about to be this nuisance.
fn party_for(nuisance: Nuisance) -> List<Client> {
  pests = List.filled_by(3, at => "{long_name[4..]}{at}")
  var party = gather_readers(trio[..2] + pests, long_words(100))
  if nuisance is :getting_ready | :joining | :rejoining { return party }
  _ = party[0].say("start")
  if nuisance is :getting_up { return party }
  for count in [66, 44, 29, 19] {
    for edit player in party { _ = player.say("retell {long_words(Size(count))}") }
  }

  if nuisance is :ruling { _ = party[0].say("next\nnext\nnext\nnext\nnext") }
  party
}

// Between them, three pests who do this at once make over 400 KB of news.
fn pester(pest: Client, nuisance: Nuisance) {
  socket = pest.socket.id()
  match nuisance {
    :getting_ready => send_all(socket, "story {letters}\nmark a b c\n".repeat(1400))
    :joining => for _ in 0..760 {
      visit("{pest.join_line(long_name[16..] + pest.welcome.key.last_bytes(4))}\nbed")
    }
    :rejoining => for _ in 0..700 { visit(pest.welcome.rejoin_line()) }
    :getting_up => send_all(socket, "bed\nwake\n".repeat(700))
    :revealing => send_all(socket, "next\n".repeat(5))
    :ruling => {
      // Only the rulings on a pest's own story are made.
      (word, heirloom) = (long_words(19).cut(' ').0, long_words(100).cut(' ').0)
      lines =
        List.filled_by(5, at => "allow {at + 1} {word} {heirloom}\ndisallow {at + 1} {word}\n")
      send_all(socket, lines.join("").repeat(130))
    }
  }
}

// Ann reads at this pace, and Bob at full speed. Returns the two of them, with what they've heard
// since the nuisance began.
fn suffer(nuisance: Nuisance, pace: Int) -> List<Client> {
  var party = party_for(nuisance)
  pass(edit party, 1s)
  pests = party.split_off(2)
  for edit client in party { client.heard.clear() }
  party[0].pace = pace
  read_during(edit party, () => _ = tasks.map(pests, pest => pester(pest, nuisance)))
  party[0].pace = full_speed
  pass(edit party, 5s)
  party
}

// The lines that begin with this tag.
fn Client.messages(self, tag: Str) -> List<Text> {
  @heard.utf8_lossy().lines().filter(line => line.starts_with(tag)).map(line => copy line)
}

test "whatever the others send, a player who keeps reading misses nothing" with scenarios {
  set_time_limit(120s)
  nuisance = each(Nuisance.all)
  pace = each(steady, 20_000)
  with_readers(() => {
    pair = suffer(nuisance, pace)
    expect not pair.any(client => client.is_cut_off())
    expect pair[0].heard.size > 400_000
    for tag in ["news:", "reveal:"] { expect pair[0].messages(tag) == pair[1].messages(tag) }
  })
}

test "whatever the others send, a player who stops reading is dropped, and they go on"
    with scenarios {
  set_time_limit(120s)
  nuisance = each(Nuisance.all)
  with_readers(() => {
    pair = suffer(nuisance, pace: 0)
    expect pair[0].heard.ends_with("\nbye: You fell too far behind.\n")
    expect not pair[1].is_cut_off() and pair[1].heard.size > 400_000
  })
}

test "a flood that never ends keeps nobody from playing" with scenarios {
  set_time_limit(120s)
  with_readers(() => {
    var family = start_long_game()
    cy = family.pop() else panic("there are three")
    tasks.cancel_when(
      () => {
        pass(edit family, 3s)
        for player in family { player.send("retell {numbered_words(66)}\nbed") }
        pass(edit family, 8s)
      },
      () => while tasks.sleep(tick) is :woke {
        send_all(cy.socket.id(), "bed\nwake\n".repeat(500))
      },
    )
    for at, player in family {
      expect not player.is_cut_off()
      expect player.count("ok: Passed on.") == 1
      expect player.count("news: {trio[at]} has gone to bed.") == 1
    }
  })
}
