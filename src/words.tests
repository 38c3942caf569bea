import ./fixtures { apostrophes }

fn texts(text: Str) -> List<Text> { split(text).map(word => word.text) }

fn key(text: Str) -> Text { split(text)[0].key }

fn keys(text: Str) -> List<Text> { split(text).map(word => word.key) }

expect texts(`"No," said Gran. She didn't pay $3.50!`)
  == ["No", "said", "Gran", "She", "didn't", "pay", "3.50"]

expect texts("the 'twins' – and the twins’ dog") == ["the", "twins", "and", "the", "twins", "dog"]
expect texts("दादी ने कहा") == ["दादी", "ने", "कहा"]
expect texts(" ... ") == []

test "an Arabic dash isn't a word" { expect texts("ماعز \u{640} قارب") == ["ماعز", "قارب"] }

test "a letter that clings to the next character doesn't swallow a space" {
  expect texts("goat\u{d4e} canoe\u{d4e} hat").size == 3
}

test "punctuation and invisible characters don't glue words together" {
  glue = each("-", "_", "/", ",", ".", "''", "+", "\u{a0}", "\u{200b}", "\u{3164}")
  expect texts("old{glue}goat") == ["old", "goat"]
}

test "each emoji is a word" {
  expect texts("goat🐐🛶 👨‍👩‍👧") == ["goat", "🐐", "🛶", "👨‍👩‍👧"]
  expect key("❤️") == key("❤")
}

test "an emoji that began as punctuation, a letter or a digit is a word too" {
  emoji = each("‼️", "↔️", "ℹ️", "1️⃣", "#️⃣")
  expect texts("goat{emoji}canoe") == ["goat", emoji, "canoe"]
}

test "case, accents and 's don't make a different word" {
  expect key(each("ZOË", "zoe\u{308}", "Zoë's", "ZOE’S")) == "zoe"
  expect key("goats") != key("goat")
  expect key("दादी") != key("दादा")
}

test "a word is the same on another keyboard" {
  (marked, retold) = each(
    ("didn't", "didn´t"),
    ("O'Neill", "O‘Neill"),
    ("❤\u{fe0f}", "❤\u{fe0e}"),
    ("\u{95b}रा", "ज\u{93c}रा"),
    ("بچه\u{200c}ها", "بچهها"),
  )
  expect keys(retold) == [key(marked)]
}

fn every_char() -> List<Char> {
  List.filled_by(0x110000, n => n).filter_map(n => Char.of(u32(n)))
}

test "every letter is the same in either case, and whether it's typed whole or in parts" {
  for letter in every_char().filter(c => unicode.is_letter(c)) {
    word = "a{letter}z"
    for typed in [unicode.nfd(word), unicode.upper(word), unicode.lower(word)] {
      if typed.lower_ascii() != word { expect keys(typed) == keys(word) }
    }
  }
}

test "no character joins words across a space, or makes a word out of nothing" {
  for c in every_char().filter(c => unicode.category(c) is not :unassigned | :private_use) {
    found = keys("goat {c} canoe")
    expect found.first() == "goat" and found.last() == "canoe" and not found.has("")
  }
}

test "every emoji that Unicode lists is a word of its own" {
  ranges = unicode.property_ranges("Emoji") else panic("Unicode has that property")
  for range in ranges.chunks(2) {
    for code in range[0]..=range[1] {
      c = Char.of(u32(code)) else panic("an emoji is a character")
      emoji = match c {
        '0'..='9' | '#' | '*' => "{c}\u{fe0f}\u{20e3}"  // These are emoji only on a keycap.
        '\u{1f3fb}'..='\u{1f3ff}' => "👍{c}"            // A skin tone needs something to color.
        else => "{c}\u{fe0f}"
      }

      expect texts("goat{emoji}canoe") == ["goat", emoji, "canoe"]
    }
  }
}

test "nothing invisible makes a different word" {
  // The tag characters are left out, since they spell which flag an emoji shows.
  invisibles =
    every_char().filter(c => unicode.is_default_ignorable(c) and c is not '\u{e0020}'..='\u{e007f}')
  word = each("goat", "🐐")
  for invisible in invisibles { expect keys("{word}{invisible}") == [key(word)] }
}

test "every break hint and flag tag is one of the invisible characters" {
  for c in every_char().filter(c => unicode.category(c) is not :unassigned | :private_use) {
    if without_break_hints("{c}").is_empty() or is_flag_tag(c) { expect is_invisible(c) }
  }
}

test "the flags of England and Wales are different words" {
  expect key("🏴\u{e0067}\u{e0062}\u{e0065}\u{e006e}\u{e0067}\u{e007f}")
    != key("🏴\u{e0067}\u{e0062}\u{e0077}\u{e006c}\u{e0073}\u{e007f}")
}

table Piece  | typed: Str {
  apostrophe | "'"
  name       | "Joe"
  ending     | "s"
  number     | "5"
  space      | " "
}

test "any apostrophe does what the plain one does, wherever it is" (pieces: List<Piece>) {
  text = pieces.map(piece => piece.typed).join("")
  for apostrophe in apostrophes { expect keys(text.replace("'", apostrophe)) == keys(text) }
}

const joiners: List<Text> = ["\u{ad}", "\u{2060}", "\u{feff}"]

fn expect_joiners_change_nothing(text: Str) {
  chars = text.char_list().map(c => "{c}")
  for joiner in joiners {
    expect split(joiner + chars.join(joiner) + joiner) == split(text)
    for at in 0..=chars.size {
      expect split(chars[..at].join("") + joiner + chars[at..].join("")) == split(text)
    }
  }
}

test "a soft hyphen or a word joiner changes no word of any kind, wherever it is" {
  expect_joiners_change_nothing(
    each("Zoe\u{308}'s didn’t", "$3.50, old-goat", "दादी ने", "👨‍👩‍👧 👍🏽 1️⃣ 🇮🇪", "a\u{200b}b")
  )
}

test "a soft hyphen or a word joiner changes no word of any text" (text: Text) {
  expect_joiners_change_nothing(text.first_bytes(60))
}

test "a word has a key, and is still one word by itself" (text: Text) {
  for word in split(text) {
    expect word.key.value != ""
    expect split(word.text) == [word]
  }
}
