// The family's rulings on one finished story. They're kept beside the tale, which never changes,
// so taking one back leaves no trace.
import unicode
import ./refusal { Refusal }
import ./story { Seat, Tale }
import ./words { Telling, Word }

const stem_size = 4  // Words that begin with this many of the same characters are close.

// A word that counts as an heirloom. It's spelled as the retellings first have it, and the heirloom
// as the original does.
pub data Ruling { word: Word, heirloom: Word, by: Seat }

// A ruling as it's kept. `heirloom` is a position in the original.
data Note { heirloom: u8, by: u8 }

// `notes` has a slot for each word of each version, and a ruling goes in the slot of its word's
// first use in a retelling. The slots are there from the start, because a ruling mustn't need more
// memory: none is held back for a game that's over.
pub type Hearing { pub readonly tale: Tale, notes: List<List<Note?>> }

pub fn Hearing.new(tale: Tale) -> Hearing {
  Hearing { tale, notes: tale.tellings.map(telling => List.filled(telling.words.size, none)) }
}

pub fn Hearing.author(self) -> Seat { @tale.tellers[0] }

// Returns the version and the position at which the retellings first have a word.
fn first_use(tale: Tale, key: Str) -> (Size, Size)? {
  version = 1 + try tale.tellings[1..].find_where(telling => telling.has(key))
  (version, try tale.tellings[version].find(key))
}

pub fn Hearing.ruling_on(self, key: Str) -> Ruling? {
  (version, position) = try first_use(@tale, key)
  note = try @notes[version][position]
  Ruling {
    word: @tale.tellings[version].words[position],
    heirloom: @tale.tellings[0].words[note.heirloom],
    by: note.by,
  }
}

// ## Making and taking back rulings

pub fn Hearing.allow(edit self, word: Word, heirloom: Word, by: Seat) -> Ruling fails Refusal {
  if @tale.heirlooms.has(word.key) { fail Refusal.is_an_heirloom(word.text) }
  (version, position) = first_use(@tale, word.key) else fail Refusal.not_retold(word.text)
  if @notes[version][position] is not none { fail Refusal.already_allowed(word.text) }
  if not @tale.heirlooms.has(heirloom.key) { fail Refusal.not_marked(heirloom.text) }

  marked = @tale.tellings[0].find(heirloom.key) else panic("an heirloom is in the original")
  @notes[version][position] = Note { heirloom: u8(marked), by: u8(by) }
  @ruling_on(word.key) else panic("it has just been made")
}

// Returns the ruling that was taken back.
pub fn Hearing.disallow(edit self, word: Word, by: Seat) -> Ruling fails Refusal {
  ruling = @ruling_on(word.key) else fail Refusal.not_allowed(word.text)
  if ruling.by == @author() and by != @author() { fail Refusal.authors_ruling }
  (version, position) = first_use(@tale, word.key) else panic("an allowed word was retold")
  @notes[version][position] = none
  ruling
}

// ## What they change

// The tale as it's charted and scored, in which each allowed word has its heirloom's key.
pub fn Hearing.as_ruled(self) -> Tale {
  if @notes.all(slots => slots.all(note => note is none)) { return @tale }
  Tale { ..@tale, tellings: @tale.tellings.map(telling => @telling_as_ruled(telling)) }
}

fn Hearing.telling_as_ruled(self, telling: Telling) -> Telling {
  words = telling.words.map(word => Word { text: word.text, key: @counts_as(word) })
  Telling { text: telling.text, words: Frozen.of(words) }
}

fn Hearing.counts_as(self, word: Word) -> Frozen<Text> {
  if @ruling_on(word.key) is some(ruling) { ruling.heirloom.key } else { word.key }
}

// ## What a page lists

// As the original first has them.
pub fn Hearing.heirlooms(self) -> List<Word> {
  once_each(@tale.tellings[0].words.filter(word => @tale.heirlooms.has(word.key)))
}

fn Hearing.retold_words(self) -> List<Word> {
  once_each(@tale.tellings[1..].flat_map(telling => telling.words[..]))
}

fn once_each(list: [Word]) -> List<Word> {
  list.group_by(word => word.key.value).map((_, uses) => uses[0])
}

// In the order in which the retellings first have their words.
pub fn Hearing.rulings(self) -> List<Ruling> {
  @retold_words().filter_map(word => @ruling_on(word.key))
}

// The near misses that nobody has allowed, in the same order.
pub fn Hearing.close_to(self, heirloom: Word) -> List<Word> {
  @retold_words().filter(word => {
    are_alike(word.key, heirloom.key)
      and not @tale.tellings[0].has(word.key)
      and @ruling_on(word.key) is none
  })
}

fn are_alike(a: Str, b: Str) -> Bool {
  stem(a) == stem(b) or a.strip_suffix("s") == b or b.strip_suffix("s") == a
}

// A shorter key is its own stem, so no other word shares it.
fn stem(key: Str) -> Str {
  var size = 0, count = 0
  for character in unicode.graphemes(key) {
    size += character.size
    count += 1
    if count == stem_size { break }
  }

  key[..size]
}
