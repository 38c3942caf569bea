// The family's rulings on one finished story. They're kept beside the tale, which never changes,
// so taking one back leaves no trace.
import unicode
import ./alignment { uses_word }
import ./refusal { Refusal }
import ./story { Seat, Tale }
import ./words { Telling, Word }

const stem_size = 4  // Words that begin with this many of the same characters are close.

// A word that counts as an heirloom. It's spelled as the retellings first have it, and the heirloom
// as the original does.
pub data Ruling { word: Word, heirloom: Word, by: Seat }

// A ruling as it's kept. `heirloom` is a position in the original.
data Note { heirloom: u8, by: u8 }

// `notes` has a slot for each word of each version, and a ruling goes in the slot of its word's
// first use in a retelling. The slots are there from the start, because a ruling mustn't need more
// memory: none is held back for a game that's over.
pub type Hearing { pub readonly tale: Tale, notes: List<List<Note?>> }
  claim @notes.size == @tale.tellings.size and every version, slots in @notes {
    slots.size == @tale.tellings[version].words.size and every slot in slots {
      if slot is some(note) { note.heirloom < @tale.tellings[0].words.size }
    }
  }

pub fn Hearing.new(tale: Tale) -> Hearing {
  claim result.tale == tale and every key: Text { result.ruling_on(key) is none }

  Hearing { tale, notes: tale.tellings.map(telling => List.filled(telling.words.size, none)) }
}

pub fn Hearing.author(self) -> Seat { @tale.tellers[0] }

spec fn is_retold(tale: Tale, key: Str) -> Bool {
  any telling in tale.tellings[1..] { uses_word(telling, key) }
}

// Returns the version and the position at which the retellings first have a word.
fn first_use(tale: Tale, key: Str) -> (Size, Size)? {
  claim (result is not none) == is_retold(tale, key)
  claim if result is some((version, position)) {
    tale.tellings[version].words[position].key.value == key
  }

  version = 1 + try tale.tellings[1..].find_where(telling => telling.has(key))
  (version, try tale.tellings[version].find(key))
}

pub fn Hearing.ruling_on(self, key: Str) -> Ruling? {
  (version, position) = try first_use(@tale, key)
  note = try @notes[version][position]
  Ruling {
    word: @tale.tellings[version].words[position],
    heirloom: @tale.tellings[0].words[note.heirloom],
    by: note.by,
  }
}

// ## Making and taking back rulings

// Whether two hearings are about the same tale, and agree on all but this word.
spec fn Hearing.differs_only_on(self, other: Hearing, key: Str) -> Bool {
  @tale == other.tale
    and every each: Text { each == key or @ruling_on(each) == other.ruling_on(each) }
}

pub fn Hearing.allow(edit self, word: Word, heirloom: Word, by: Seat) -> Ruling fails Refusal {
  // **A retold word is allowed once, and only for an heirloom that was marked.**
  claim succeeds
    == (is_retold(@tale, word.key)
      and not @tale.heirlooms.has(word.key)
      and (old self).ruling_on(word.key) is none
      and @tale.heirlooms.has(heirloom.key))
  claim if succeeds {
    @ruling_on(word.key) == result
      and result.word.key == word.key
      and result.heirloom.key == heirloom.key
      and result.by == by
  }

  claim @differs_only_on(old self, word.key)

  if @tale.heirlooms.has(word.key) { fail Refusal.is_an_heirloom(word.text) }
  (version, position) = first_use(@tale, word.key) else fail Refusal.not_retold(word.text)
  if @notes[version][position] is not none { fail Refusal.already_allowed(word.text) }
  if not @tale.heirlooms.has(heirloom.key) { fail Refusal.not_marked(heirloom.text) }

  marked = @tale.tellings[0].find(heirloom.key) else panic("an heirloom is in the original")
  @notes[version][position] = Note { heirloom: u8(marked), by: u8(by) }
  @ruling_on(word.key) else panic("it has just been made")
}

// Returns the ruling that was taken back.
pub fn Hearing.disallow(edit self, word: Word, by: Seat) -> Ruling fails Refusal {
  // **Only the author can take back the author's ruling, and anyone can take back another's.**
  claim succeeds
    == ((old self).ruling_on(word.key) is some(made) and (by == @author() or made.by != @author()))
  claim if succeeds {
    result == (old self).ruling_on(word.key) and @ruling_on(word.key) is none
  }

  claim @differs_only_on(old self, word.key)

  ruling = @ruling_on(word.key) else fail Refusal.not_allowed(word.text)
  if ruling.by == @author() and by != @author() { fail Refusal.authors_ruling }
  (version, position) = first_use(@tale, word.key) else panic("an allowed word was retold")
  @notes[version][position] = none
  ruling
}

// **A ruling that's taken back leaves no trace.** Nothing calls this, which is only a proof.
pub fn leaves_no_trace(hearing: Hearing, word: Word, heirloom: Word, by: Seat) -> Bool {
  claim result

  var tried = hearing
  _ = tried.allow(word, heirloom, by) catch _ { return tried == hearing }
  _ = tried.disallow(word, hearing.author()) catch _ { return false }
  tried == hearing
}

// ## What they change

// The tale as it's charted and scored, in which each allowed word has its heirloom's key.
pub fn Hearing.as_ruled(self) -> Tale {
  // **A ruling changes nobody's words,** and counts in every version.
  claim result.tellers == @tale.tellers and result.heirlooms == @tale.heirlooms
  claim every version, typed in @tale.tellings { @is_as_ruled(result.tellings[version], typed) }

  if @notes.all(slots => slots.all(note => note is none)) { return @tale }
  Tale { ..@tale, tellings: @tale.tellings.map(telling => @telling_as_ruled(telling)) }
}

spec fn Hearing.is_as_ruled(self, ruled: Telling, typed: Telling) -> Bool {
  ruled.text == typed.text
    and ruled.words.size == typed.words.size
    and every at, word in typed.words {
      ruled.words[at].text == word.text
        and ruled.words[at].key == (@ruling_on(word.key)?.heirloom.key else word.key)
    }
}

fn Hearing.telling_as_ruled(self, telling: Telling) -> Telling {
  claim @is_as_ruled(result, telling)

  words = telling.words.map(word => Word { text: word.text, key: @counts_as(word) })
  Telling { text: telling.text, words: Frozen.of(words) }
}

fn Hearing.counts_as(self, word: Word) -> Frozen<Text> {
  if @ruling_on(word.key) is some(ruling) { ruling.heirloom.key } else { word.key }
}

// ## What a page lists

// As the original first has them.
pub fn Hearing.heirlooms(self) -> List<Word> {
  once_each(@tale.tellings[0].words.filter(word => @tale.heirlooms.has(word.key)))
}

fn Hearing.retold_words(self) -> List<Word> {
  once_each(@tale.tellings[1..].flat_map(telling => telling.words[..]))
}

fn once_each(list: [Word]) -> List<Word> {
  list.group_by(word => word.key.value).map((_, uses) => uses[0])
}

// In the order in which the retellings first have their words.
pub fn Hearing.rulings(self) -> List<Ruling> {
  @retold_words().filter_map(word => @ruling_on(word.key))
}

// The near misses that nobody has allowed, in the same order.
pub fn Hearing.close_to(self, heirloom: Word) -> List<Word> {
  @retold_words().filter(word => {
    are_alike(word.key, heirloom.key)
      and not @tale.tellings[0].has(word.key)
      and @ruling_on(word.key) is none
  })
}

fn are_alike(a: Str, b: Str) -> Bool {
  stem(a) == stem(b) or a.strip_suffix("s") == b or b.strip_suffix("s") == a
}

// A shorter key is its own stem, so no other word shares it.
fn stem(key: Str) -> Str {
  var size = 0, count = 0
  for character in unicode.graphemes(key) {
    size += character.size
    count += 1
    if count == stem_size { break }
  }

  key[..size]
}
