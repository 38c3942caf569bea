// Plays the largest games through the built server, several at once, on real sockets. Each has 32
// players, whose stories fill a line with 100 long words and whose retellings keep only one of
// them. In one more game, nearly everyone keeps going to bed and getting up.
import net
import tasks
import ./clients { Client, with_server }
import ./parties { Guest, gather, max_players, short_name }

const calm_parties = 4

fn word_at(line: Str, index: Int) -> Text { line.words().get(index) else panic("a short line") }

// Every version starts with the heirloom "goat", and shares no other word with the rest.
fn version(tag: Str, count: Size) -> Text {
  "goat " + List.filled_by(count - 1, i => "{tag}w{i}".pad_end(40, 'x')).join(" ")
}

fn retell(edit player: Client, prompt: Str, tag: Str) {
  most = Size.of(word_at(prompt, 8).trim_suffix(".").to_int() else -1) else panic("no limit")
  player.send_unheard("retell {version(tag, most)}\n")
}

fn retell_and_watch(edit player: Client, seat: Int) {
  for turn in 0..4 {
    prompt = player.wait_for("turn: Retell these")
    retell(edit player, prompt, "p{seat}t{turn}")
  }

  for number in 1..=max_players {
    _ = player.wait_for("turn: For story {number} of")
    if seat == 0 { player.send_unheard("next\n") }
    _ = player.wait_for("reveal: Story {number} of")
  }

  _ = player.wait_for("reveal: Final scores:")
  var row = ""
  while not row.contains(" P{seat} ") { row = player.wait_for("  ") }
  if row.words().list() != ["1.", "P{seat}", "4"] { panic("everyone should tie on 4: {row}") }
}

// Everyone but P0 goes to bed, and then they all get up. Returns how many retellings each has left.
fn toss_and_turn(edit players: List<Client>) -> Map<Text, Int> {
  for (line, news) in [("bed", "has gone to bed."), ("wake", "is up again.")] {
    for seat in 1..players.size {
      players[seat].send_unheard("{line}\n")
      for edit hearer in players { _ = hearer.wait_for("news: P{seat} {news}") }
    }
  }

  players[1].ask("look", "ok: This is party")
  var left = Map<Text, Int>()
  for _ in 0..players.size {
    row = players[1].wait_for("  P")
    left[word_at(row, 0)] = if word_at(row, 1) == "done" {
      0
    } else {
      word_at(row, 1).to_int() else panic("{row}")
    }
  }

  left
}

// Returns how many retellings that took.
fn retell_until_home(edit player: Client, seat: Int) -> Int {
  var turn = 0
  loop {
    prompt = player.wait_for("turn: ")
    if prompt.starts_with("turn: For story 1 of") { return turn }
    retell(edit player, prompt, "p{seat}t{turn}")
    turn += 1
  }
}

// After the first time, P0 is the next teller of every story but their own, which is home. So
// nobody else reads another, and later bedtimes cost them nothing.
fn play_restlessly(edit players: List<Client>) {
  left = toss_and_turn(edit players)
  if left["P0"] != players.size - 1 or left.values().sum() == left["P0"] {
    panic("P0 should have every other story, and some stops should be back: {left}")
  }

  for _ in 0..10 {
    if toss_and_turn(edit players) != left { panic("a stop didn't come back") }
  }

  players[0].ask("look", "ok: This is party")
  tasks.each(edit players, (seat, player) => {
    count = retell_until_home(edit player, seat)
    if count != left["P{seat}"] {
      panic("P{seat} retold {count} stories, and had {left["P{seat}"]}")
    }
  })
}

fn play_party(port: net.Port, is_restless: Bool) {
  var players = gather(port, List.filled_by(max_players, at => Guest {
    name: short_name(at),
    story: version("p{at}", 100),
  }))

  var extra = Client(port)
  if extra.say("join {players[0].code} Late") != "sorry: That party is full." {
    panic("a 33rd player got in")
  }

  players[0].store("start")
  if is_restless {
    play_restlessly(edit players)
  } else {
    tasks.each(edit players, (seat, player) => retell_and_watch(edit player, seat))
  }
}

fn main() {
  with_server(memory: none, port => {
    _ = tasks.map_index(calm_parties + 1, at => play_party(port, is_restless: at == calm_parties))
  })
}
