// Parses a line into a request.
import unicode
import ./refusal { Refusal }
import ./words { is_apostrophe }

pub const max_line_size = 4096
const max_name_chars = 20

pub type Request =
  | blank
  | help
  | quit
  | host(name: Text)
  | join(code: Text, name: Text)
  | rejoin(code: Text, key: Text)
  | play(Command)

// What a player can do once they're in a party.
pub type Command =
  | look
  | story(Text)
  | mark(Text)
  | start
  | retell(Text)
  | bed
  | wake
  | tuck(name: Text)
  | next
  | show(number: Int)
  | scores(name: Text?)
  | rule(Motion)

// A line that makes a ruling or takes one back. What follows the story's number isn't checked yet,
// since a story that hasn't been revealed gets the same refusal whatever that is.
pub data Motion { verb: Verb, number: Int, terms: List<Text> }

pub type Verb = allow | disallow

// When memory is short, these are refused, and games that are under way can still finish.
pub fn Request.adds_data(self) -> Bool {
  self is :host(_) | :join(_, _) | :play(:story(_) | :mark(_) | :start)
}

// These could flood the others with news, so they wait for a player who's too far behind. The rest
// send the others nothing, or only once for each seat or story.
pub fn Request.waits_for_slow_readers(self) -> Bool {
  self is not :blank | :help | :quit | :host(_)
    and self is not :play(:look | :story(_) | :retell(_) | :show(_) | :scores(_))
}

pub const help = """
  ok: The commands are:
  host NAME           open a party, and get its code
  join CODE NAME      join a party
  rejoin CODE KEY     get your seat back after a lost connection
  story TEXT          tell a short family story
  mark A B C          secretly mark three of its words as heirlooms
  start               start the game, once everyone is ready
  retell TEXT         retell the story that you were given, in fewer words
  bed                 leave the game, which goes on without you
  wake                get up again, and take back what you can of your turns
  tuck NAME           send someone to bed who has gone or dozed off
  next                reveal the next story to everyone
  show NUMBER         see a revealed story again
  scores [NAME]       see the scores, or the word behind each of a player's points
  allow NUMBER WORD HEIRLOOM
                      count a word as that heirloom, in one revealed story
  disallow NUMBER WORD
                      take that ruling back
  look                see who's here, and what to do next
  quit                hang up, and keep your seat
  """

pub fn parse(line: [u8]) -> Request fails Refusal {
  text = (line.utf8() else fail Refusal.unprintable).replace("\t", " ")

  // Other players' terminals show this text, so it mustn't move their cursors or forge a line.
  if text.char_list().any(c => c.is_unsafe_to_print()) { fail Refusal.unprintable }

  (verb, rest) = first_word(text)
  match (verb.lower_ascii(), rest) {
    ("", _) => :blank
    ("help", _) => :help
    ("quit", "") => :quit
    ("host", _) => :host(parse_name(rest))
    ("join", _) => {
      (code, name) = first_word(rest)
      :join(code.upper_ascii(), parse_name(name))
    }
    ("rejoin", _) => {
      (code, key) = first_word(rest)
      :rejoin(code.upper_ascii(), key.lower_ascii())
    }
    ("look", "") => :play(:look)
    ("story", _) => :play(:story(rest))
    ("mark", _) => :play(:mark(rest))
    ("start", "") => :play(:start)
    ("retell", _) => :play(:retell(rest))
    ("bed", "") => :play(:bed)
    ("wake", "") => :play(:wake)
    ("tuck", _) => :play(:tuck(parse_name(rest)))
    ("next", "") => :play(:next)
    ("show", _) => :play(:show(parse_story_number(rest)))
    ("scores", "") => :play(:scores(none))
    ("scores", _) => :play(:scores(parse_name(rest)))
    ("allow", _) => :play(:rule(parse_motion(:allow, rest)))
    ("disallow", _) => :play(:rule(parse_motion(:disallow, rest)))
    else => fail Refusal.unknown_command
  }
}

// Returns the first word and what follows it, both trimmed.
fn first_word(text: Str) -> (Str, Str) {
  (first, rest) = unicode.trim(text).cut(' ')
  (first, unicode.trim(rest else ""))
}

fn parse_story_number(text: Str) -> Int fails Refusal {
  text.to_int() else fail Refusal.not_revealed
}

fn parse_motion(verb: Verb, text: Str) -> Motion fails Refusal {
  (number, rest) = first_word(text)
  terms = unicode.words(rest).map(term => copy term)
  Motion { verb, number: parse_story_number(number), terms }
}

fn parse_name(text: Str) -> Text fails Refusal {
  chars = text.char_list()
  first = chars.first() else fail Refusal.bad_name
  if chars.size > max_name_chars or not unicode.is_letter(first) or not chars.all(is_name_char) {
    fail Refusal.bad_name
  }

  text
}

fn is_name_char(c: Char) -> Bool {
  if unicode.is_default_ignorable(c) { return false }  // An invisible one could fake a name.
  is_mark = unicode.category(c) is :nonspacing_mark | :spacing_mark
  unicode.is_letter(c) or unicode.is_digit(c) or is_mark or c == '-' or is_apostrophe(c)
}
