// Splits what a player typed into words, and says which words are the same.
import text_search
import unicode

// Two words are the same if their keys are equal.
pub data Word { text: Text, key: Text }

// One version of a story, as it was typed and as words. The words are shared, since every command
// works on a copy of its whole party.
pub data Telling { text: Text, words: Frozen<List<Word>> }

pub fn Telling.new(text: Str) -> Telling { Telling { text, words: Frozen.of(split(text)) } }

// Returns the position of the first word with this key.
pub fn Telling.find(self, key: Str) -> Size? { @words.find_where(word => word.key == key) }

pub fn Telling.has(self, key: Str) -> Bool { @words.any(word => word.key == key) }

type Kind = letter | digit | apostrophe | decimal_mark | picture | separator

// Punctuation separates words just as a space does, and each emoji is a word, so that neither can
// be used to get around a limit.
pub fn split(text: Str) -> List<Word> {
  graphemes = unicode.graphemes(text).list()
  kinds = graphemes.map(grapheme => kind_of(grapheme))
  var words = List<Word>(), current = ""
  for at, grapheme in graphemes {
    before = kinds.get(at - 1) else Kind.separator
    after = kinds.get(at + 1) else Kind.separator
    if is_in_word(before, kinds[at], after) {
      current.add(grapheme)
      continue
    }

    if current != "" { words.push(Word(replace(edit current, ""))) }
    if kinds[at] is :picture { words.push(Word(grapheme)) }
  }

  if current != "" { words.push(Word(current)) }
  words
}

// "Didn't" and "3.50" are one word each.
table is_in_word(before: Kind, kind: Kind, after: Kind) -> Bool {
  _                 | :letter or :digit | _       => true
  :letter or :digit | :apostrophe       | :letter => true
  :digit            | :decimal_mark     | :digit  => true
  _                 | _                 | _       => false
}

fn kind_of(grapheme: Str) -> Kind {
  c = grapheme.char_list()[0]
  if unicode.is_default_ignorable(c) { return :separator }
  if c is '\'' | '’' { return :apostrophe }
  if c is '.' | ',' { return :decimal_mark }
  if unicode.is_letter(c) { return :letter }
  match unicode.category(c) {
    :decimal_number | :letter_number | :other_number => :digit
    :other_symbol => :picture
    else => :separator
  }
}

fn Word.new(text: Str) -> Word {
  folded = text_search.fold(text).replace("’", "'")

  // Keyboards differ in whether they follow an emoji with a variation selector.
  Word { text, key: folded.replace("\u{fe0f}", "").trim_suffix("'s") }
}
