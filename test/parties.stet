// How the scripts seat a party and play its game. A scenario only chooses the guests and the words.
import net
import ./clients { Client, NoRoom }

pub const max_players = 32

// ## Words

// The most words that each of a story's four retellings may have, if the original has the full 100
// and every teller uses all of theirs. Each is two thirds of the one before, rounded down.
pub const longest_counts: List<Size> = [66, 44, 29, 19]

// The four longest retellings of such a story. `write` makes up so many words.
pub fn longest_retellings(write: fn(Size) -> Text) -> List<Text> {
  longest_counts.map(count => write(count))
}

// Versions of different lengths share no word, which makes for a large chart.
pub fn long_words(count: Size) -> Text {
  List.filled_by(count, i => "w{i}of{count}".pad_end(39, 'x')).join(" ")
}

// A retelling that fills its line, with words that are padded with this letter.
pub fn full_line(count: Size, letter: Str) -> Text {
  room = (4096 - "retell".size) / count - 1
  List
    .filled_by(count, i => {
      label = "w{i}of{count}"
      label + letter.repeat((room - label.size) / letter.size)
    })
    .join(" ")
}

// ## Guests

// A guest marks the first three words of their story.
pub data Guest { name: Text, story: Text }

// So many guests, who all tell this story.
pub fn guests(size: Size, story: Str, name: fn(Int) -> Text = short_name) -> List<Guest> {
  List.filled_by(size, at => Guest { name: name(at), story })
}

pub fn short_name(at: Int) -> Text { "P{at}" }

// With its letters of four bytes each, and with full lines, a page comes to about 200 KB.
pub fn long_name(at: Int) -> Text { "{"\u{1d400}".repeat(18)}{at}" }

// ## Getting ready
// These fail with NoRoom if the server is full.

// Joins the party that has this code, or else hosts one, and tells the guest's story.
pub fn sit_down(edit client: Client, code: Text?, guest: Guest) {
  client.store(if code is some(known) { "join {known} {guest.name}" } else { "host {guest.name}" })
  client.code = rest_of_line(edit client, "  Others type: join ").trim_suffix(" NAME")
  client.rejoin_line = rest_of_line(edit client, "  If you get cut off, type: ")
  client.store("story {guest.story}")
}

fn rest_of_line(edit client: Client, label: Str) -> Text {
  line = client.read_line()
  line.strip_prefix(label) else panic("`{label}` should begin: {line}")
}

// Returns a new player who has sat down, and is ready to start.
pub fn get_ready(port: net.Port, code: Text?, guest: Guest) -> Client {
  var player = Client(port)
  sit_down(edit player, code, guest)
  player.ask("mark {guest.story.words().list()[..3].join(" ")}", "ok: Your heirlooms")
  player
}

// Returns the players of a new party, who are ready to start. The first is its host.
pub fn gather(port: net.Port, party: [Guest]) -> List<Client> {
  var players = List<Client>()
  for guest in party { players.push(get_ready(port, players.first()?.code, guest)) }
  players
}

pub fn start_game(port: net.Port, party: [Guest]) -> List<Client> {
  var players = gather(port, party)
  players[0].store("start")
  players
}

// Leaves this story in one full lobby after another, until the server has no room. The stories stay
// when their authors hang up, so this returns the lines that they rejoin with. `connect` opens a
// connection to the lobby with that number.
pub fn fill_lobbies<E>(story: Str, connect: fn(Int) -> Client fails E) -> List<Text> {
  var rejoins = List<Text>(), lobby = 0
  loop {
    var code: Text? = none
    for guest in guests(max_players, story) {
      var client = connect(lobby)
      sit_down(edit client, code, guest) catch NoRoom(_) { return rejoins }
      code = client.code
      rejoins.push(client.rejoin_line)
    }

    lobby += 1
  }
}

// ## Playing

// Everyone makes the first of these retellings, and then the second, and so on.
pub fn retell_all(edit players: List<Client>, retellings: [Text]) {
  for text in retellings {
    for edit player in players { player.ask("retell {text}", "ok: Passed on.") }
  }
}

// The first player reveals each story in turn, and everyone should get them all and the scores.
pub fn reveal_all(edit players: List<Client>) {
  for number in 1..=players.size {
    heading = "reveal: Story {number} of {players.size}"
    players[0].ask("next", heading)
    for edit player in players[1..] { player.ask("", heading) }
  }

  for edit player in players { player.ask("", "reveal: Final scores") }
}
