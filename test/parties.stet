// How the scripts seat a party and play its game. A scenario only chooses the guests and the words.
import net
import ./clients { Client, code_in }

// ## Words

// The most words that each of a story's four retellings may have, if the original has the full 100
// and every teller uses all of theirs. Each is two thirds of the one before, rounded down.
pub const longest_counts: List<Size> = [66, 44, 29, 19]

// The four longest retellings of such a story. `write` makes up so many words.
pub fn longest_retellings(write: fn(Size) -> Text) -> List<Text> {
  longest_counts.map(count => write(count))
}

// Versions of different lengths share no word, which makes for a large chart.
pub fn long_words(count: Size) -> Text {
  List.filled_by(count, i => "w{i}of{count}".pad_end(39, 'x')).join(" ")
}

// A retelling that fills its line, with words that are padded with this letter.
pub fn full_line(count: Size, letter: Str) -> Text {
  room = (4096 - "retell".size) / count - 1
  List
    .filled_by(count, i => {
      label = "w{i}of{count}"
      label + letter.repeat((room - label.size) / letter.size)
    })
    .join(" ")
}

// ## Getting ready

// Returns a party's players, who are ready to start, and its code.
pub fn gather(port: net.Port, size: Size, name: Str = "P") -> (List<Client>, Text) {
  var players = List<Client>(), code = ""
  for seat in 0..size {
    var player = Client(port)
    code = code_in(player.say(if seat == 0 { "host {name}0" } else { "join {code} {name}{seat}" }))
    player.ask("story {long_words(100)}", "ok:")
    player.ask("mark {long_words(100).words().list()[..3].join(" ")}", "ok:")
    players.push(player)
  }

  (players, code)
}

// ## Playing

// Everyone makes the first of these retellings, and then the second, and so on.
pub fn retell_all(edit players: List<Client>, retellings: [Text]) {
  for text in retellings {
    for edit player in players { player.ask("retell {text}", "ok: Passed on.") }
  }
}

// The first player reveals each story in turn, and everyone should get them all and the scores.
pub fn reveal_all(edit players: List<Client>) {
  for number in 1..=players.size {
    heading = "reveal: Story {number} of {players.size}"
    players[0].ask("next", heading)
    for edit player in players[1..] { player.ask("", heading) }
  }

  for edit player in players { player.ask("", "reveal: Final scores") }
}
