// Splits what a player typed into words, and says which words are the same.
import text_search
import unicode

// Two words are the same if their keys are equal. A key can take 8 KB, so it's shared and not
// copied when other words or a chart's columns need it.
pub data Word { text: Text, key: Frozen<Text> }

// One version of a story, as it was typed and as words. The words are shared, since every command
// works on a copy of its whole party.
pub data Telling { text: Text, words: Frozen<List<Word>> }

pub fn Telling.new(text: Str) -> Telling { Telling { text, words: Frozen.of(split(text)) } }

// Returns the position of the first word with this key.
pub fn Telling.find(self, key: Str) -> Size? { @words.find_where(word => word.key.value == key) }

pub fn Telling.has(self, key: Str) -> Bool { @words.any(word => word.key.value == key) }

type Kind = letter | digit | apostrophe | decimal_mark | picture | separator

// Punctuation separates words just as a space does, and each emoji is a word, so that neither can
// be used to get around a limit.
pub fn split(text: Str) -> List<Word> {
  // Spaces go first, since a grapheme can hold one. A word with no key is only an ornament.
  unicode.words(without_break_hints(text))
    .flat_map(run => split_run(run))
    .filter(word => word.key.value != "")
}

// Splits text that has no spaces.
fn split_run(text: Str) -> List<Word> {
  graphemes = unicode.graphemes(text).list()
  kinds = graphemes.map(grapheme => kind_of(grapheme))
  var words = List<Word>(), current = ""
  for at, grapheme in graphemes {
    before = kinds.get(at - 1) else Kind.separator
    after = kinds.get(at + 1) else Kind.separator
    if is_in_word(before, kinds[at], after) {
      current.add(grapheme)
      continue
    }

    if current != "" { words.push(Word(replace(edit current, ""))) }
    if kinds[at] is :picture { words.push(Word(grapheme)) }
  }

  if current != "" { words.push(Word(current)) }
  words
}

// "Didn't" and "3.50" are one word each.
table is_in_word(before: Kind, kind: Kind, after: Kind) -> Bool {
  _                 | :letter or :digit | _       => true
  :letter or :digit | :apostrophe       | :letter => true
  :digit            | :decimal_mark     | :digit  => true
  _                 | _                 | _       => false
}

fn kind_of(grapheme: Str) -> Kind {
  c = grapheme.char_list()[0]
  if is_invisible(c) { return :separator }
  if is_apostrophe(c) { return :apostrophe }
  if c is '.' | ',' { return :decimal_mark }

  // A digit, # or * is an emoji only on a keycap.
  if (Int(c) > 127 or grapheme.ends_with("\u{20e3}")) and is_emoji(c) { return :picture }
  if unicode.is_letter(c) { return :letter }
  match unicode.category(c) {
    :decimal_number | :letter_number | :other_number => :digit
    :other_symbol => :picture
    else => :separator
  }
}

// The first and last code point of each range.
const emoji_ranges: List<Int> = unicode.property_ranges("Emoji") else panic("Unicode defines it")

fn is_emoji(c: Char) -> Bool {
  emoji_ranges.chunks(2).any(range => range[0] <= Int(c) <= range[1])
}

fn Word.new(text: Str) -> Word {
  Word { text, key: Frozen.of(copy text_search.fold(spelling_key(text)).trim_suffix("'s")) }
}

// Two words or names have the same key if they differ only in case, or in how a keyboard encodes
// them. Accents still count.
pub fn spelling_key(text: Str) -> Text {
  var plain = ""
  for c in text.chars {
    if not is_invisible(c) or is_flag_tag(c) {
      plain.push_char(if is_apostrophe(c) { '\'' } else { c })
    }
  }

  unicode.name_key(plain)
}

// What one keyboard or another gives for an apostrophe.
pub fn is_apostrophe(c: Char) -> Bool {
  c is '\'' | '’' | '‘' | '`' | '´' | '\u{2bb}' | '\u{2bc}' | '\u{5f3}' | '\u{2032}' | '\u{ff07}'
}

// ## Invisible characters
// There's one set of these, with two small exceptions inside it:
//
//                  when text is split                        in a key
//   most of them   separate words, or cling to a character   are left out
//   break hints    are removed first, and separate nothing   are left out
//   flag tags      as most                                   count
//
// A zero-width space is one that separates. A joiner or a variation selector clings to the
// character before it, so it never begins a grapheme in the middle of a word.

fn is_invisible(c: Char) -> Bool { unicode.is_default_ignorable(c) }

// A soft hyphen or a word joiner only says where a line may break.
fn without_break_hints(text: Str) -> Text {
  text.replace("\u{ad}", "").replace("\u{2060}", "").replace("\u{feff}", "")
}

// These spell which flag an emoji shows.
fn is_flag_tag(c: Char) -> Bool { c is '\u{e0020}'..='\u{e007f}' }
