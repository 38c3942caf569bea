// Lines up the versions of a story, and traces what each teller did to each word.
import ./words { Telling, Word }

// ## Who changed what
// These go by whether a word is in a version at all, so a word that only moved wasn't changed.

pub type Origin = passed_on | brought_back | invented

// Where the teller of a retelling got one of its words.
pub fn origin(tellings: [Telling], version: Size, key: Str) -> Origin {
  require 1 <= version < tellings.size
  claim (result is :passed_on) == uses_word(tellings[version - 1], key)
  claim (result is :invented)
    == every earlier in 0..version { not uses_word(tellings[earlier], key) }

  if tellings[version - 1].has(key) { return :passed_on }
  if tellings[..version].any(telling => telling.has(key)) { :brought_back } else { :invented }
}

// Whether the teller of a retelling was given this word, and left it out.
pub fn is_lost(tellings: [Telling], version: Size, key: Str) -> Bool {
  require 1 <= version < tellings.size
  claim result == (uses_word(tellings[version - 1], key) and not uses_word(tellings[version], key))

  tellings[version - 1].has(key) and not tellings[version].has(key)
}

pub spec fn uses_word(telling: Telling, key: Str) -> Bool {
  any word in telling.words { word.key.value == key }
}

// ## Columns

// One word's life. It has a cell for each version, which is none where that version lacks it.
pub data Column { key: Frozen<Text>, cells: List<Word?> }

// The words that one version has in these columns, from left to right.
pub spec fn row_of(columns: [Column], version: Int) -> [Word] {
  columns.flat_map(column => if column.cells.get(version) is some(some(word)) {
    [word]
  } else {
    []
  })
}

// Whether a column has a cell for each version, and holds only its own word.
pub spec fn Column.is_sound(self, versions: Int) -> Bool {
  @cells.size == versions and every cell in @cells {
    if cell is some(word) { word.key == @key }
  }
}

// Whether each version that has a word in this column really uses that word.
pub spec fn Column.is_drawn_from(self, tellings: [Telling]) -> Bool {
  every version, telling in tellings {
    if @cells.get(version) is some(some(_)) { uses_word(telling, @key) }
  }
}

pub fn align(tellings: [Telling]) -> List<Column> {
  // **Read across the columns, each version's cells are all of its words, in order.**
  claim every version, telling in tellings { row_of(result, version) == telling.words[..] }
  claim every column in result { column.is_sound(tellings.size) }
  claim every column in result { column.is_drawn_from(tellings) }

  var columns = List<Column>()
  for version, telling in tellings { columns = add_version(columns, version, telling.words) }
  columns
}

// Puts each word in a column that has the same word where it can, and in a new column otherwise.
fn add_version(columns: [Column], version: Size, words: [Word]) -> List<Column> {
  proved require every column in columns { column.is_sound(version) }
  claim every column in result { column.is_sound(version + 1) }
  claim every earlier in 0..version { row_of(result, earlier) == row_of(columns, earlier) }
  claim row_of(result, version) == words

  seen_weight = 1 + words.sum(word => 1 + word.key.size)
  best = best_matches(columns, words, seen_weight)
  var merged = List<Column>(), c = 0, w = 0
  while c < columns.size or w < words.size {
    invariant 0 <= c <= columns.size and 0 <= w <= words.size
    invariant every column in merged { column.is_sound(version + 1) }
    invariant every earlier in 0..version {
      row_of(merged, earlier) == row_of(columns[..c], earlier)
    }

    invariant row_of(merged, version) == words[..w]

    worth = if c < columns.size and w < words.size {
      match_worth(columns[c], words[w], seen_weight)
    } else {
      0
    }

    if worth > 0 and best[c][w] == worth + best[c + 1][w + 1] {
      merged.push(columns[c].with_cell(words[w]))
      c += 1
      w += 1
    } else if c < columns.size and best[c][w] == best[c + 1][w] {
      merged.push(columns[c].with_cell(none))
      c += 1
    } else {
      merged.push(
        Column { key: words[w].key, cells: List.filled(version, none) }.with_cell(words[w])
      )
      w += 1
    }
  }

  merged
}

fn Column.with_cell(self, cell: Word?) -> Column { Column { key: @key, cells: @cells + [cell] } }

// `result[c][w]` is the most that matching `columns[c..]` with `words[w..]` in order can be worth.
fn best_matches(columns: [Column], words: [Word], seen_weight: Int) -> List<List<Int>> {
  var best = List.filled(columns.size + 1, List.filled(words.size + 1, 0))
  for c in reverse 0..columns.size {
    for w in reverse 0..words.size {
      matched = match_worth(columns[c], words[w], seen_weight) + best[c + 1][w + 1]
      best[c][w] = max(matched, max(best[c + 1][w], best[c][w + 1]))
    }
  }

  best
}

// It's better to line up "goat" than "a", which a plain diff can't prefer. But one match with the
// version that the teller saw has to outweigh all matches with older ones, or a word that came back
// could push one that was kept out of its column, where it would look moved.
fn match_worth(column: Column, word: Word, seen_weight: Int) -> Int {
  if column.key != word.key { return 0 }
  was_seen = column.cells[column.cells.size - 1] is not none
  (1 + word.key.size) * if was_seen { seen_weight } else { 1 }
}
