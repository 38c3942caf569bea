// Samples, and readers of what the server prints, for the tests of several modules.
import ./story { Tale }
import ./words { Telling }

// What one keyboard or another gives for an apostrophe.
pub const apostrophes: List<Text> = [
  "'",
  "’",
  "‘",
  "`",
  "´",
  "\u{2bb}",
  "\u{2bc}",
  "\u{5f3}",
  "\u{2032}",
  "\u{ff07}",
]

pub const canoe_story = "On Tuesday Grandpa traded our goat for a canoe"

// What a player is given when they host or join.
pub data Welcome { code: Text, key: Text }

pub fn Welcome.rejoin_line(self) -> Text { "rejoin {@code} {@key}" }

// The first welcome in what a client was sent. Its three lines have to agree on the code.
pub fn find_welcome(heard: Str) -> Welcome? {
  (code, rest) = (try heard.cut_text("Your party's code is ").1).cut('.')
  hints = "\n  Others type: join {code} NAME\n  If you get cut off, type: rejoin {code} "
  Welcome { code, key: (try rest?.strip_prefix(hints)).cut('\n').0 }
}

pub fn welcome_in(heard: Str) -> Welcome {
  find_welcome(heard) else panic("no welcome in: {heard}")
}

// A tale whose versions are by seats 0, 1, 2 and so on.
pub fn tale_of(versions: [Text]) -> Tale {
  Tale {
    tellers: List.filled_by(versions.size, seat => seat),
    tellings: versions.map(text => Telling(text)),
    heirlooms: ["goat", "canoe", "tuesday"],
  }
}

// The words that follow this name in one part of a chart, including those on its wrapped lines.
pub fn printed_for(section: Str, name: Str) -> List<Text> {
  var found = List<Text>(), is_theirs = false
  for line in section.lines() {
    is_labeled = not line.starts_with(" ")
    if is_labeled { is_theirs = line.words().first() == name }
    if is_theirs {
      found.extend(line.words().map(word => copy word)[if is_labeled { 1 } else { 0 }..])
    }
  }

  found
}
