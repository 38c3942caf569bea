// Works out the points. A score is never stored: it's the sum of awards, and each award names the
// word that earned it.
import ./story { Seat, Tale }

// Restoring an heirloom earns the point for keeping it, and a bonus of 2.
pub table Feat | points: Int {
  kept         | 1
  restored     | 3
}

claim Feat.kept.points == 1 and Feat.restored.points == 3

// An award for the word at `position` in `tellings[version]` of a tale.
pub data Award { version: Size, position: Size, feat: Feat }

// Whether this word is an heirloom in a retelling, which hasn't used it already.
spec fn earns(tale: Tale, version: Int, position: Int) -> Bool {
  if not 1 <= version < tale.tellings.size { return false }
  words = tale.tellings[version].words
  0 <= position < words.size
    and tale.heirlooms.has(words[position].key)
    and every earlier in 0..position { words[earlier].key != words[position].key }
}

spec fn times_awarded(list: [Award], version: Int, position: Int) -> Int {
  list.count(award => award.version == version and award.position == position)
}

pub fn awards(tale: Tale) -> List<Award> {
  // **Every award is for a word that earns one, and every such word gets exactly one.**
  claim every award in result { earns(tale, award.version, award.position) }
  claim every v: Int, p: Int {
    if earns(tale, v, p) { times_awarded(result, v, p) == 1 }
  }

  // **The bonus is for exactly the heirlooms that the teller wasn't shown.**
  claim every award in result {
    (award.feat is :restored) == every word in tale.tellings[award.version - 1].words {
      word.key != tale.tellings[award.version].words[award.position].key
    }
  }

  var found = List<Award>()
  for version in 1..tale.tellings.size {
    invariant every v: Int, p: Int {
      times_awarded(found, v, p) == if v < version and earns(tale, v, p) { 1 } else { 0 }
    }

    telling = tale.tellings[version]
    for position, word in telling.words {
      invariant every v: Int, p: Int {
        is_done = v < version or (v == version and p < position)
        times_awarded(found, v, p) == if is_done and earns(tale, v, p) { 1 } else { 0 }
      }

      if not tale.heirlooms.has(word.key) or telling.find(word.key) != position { continue }
      feat = if tale.tellings[version - 1].has(word.key) { Feat.kept } else { Feat.restored }
      found.push(Award { version, position, feat })
    }
  }

  found
}

// The awards that one player won in a tale.
pub fn awards_for(tale: Tale, seat: Seat) -> List<Award> {
  claim every award in result { result.count_of(award) == awards(tale).count_of(award) }
  claim every award in awards(tale) { result.has(award) == (tale.tellers[award.version] == seat) }

  // **Nobody scores from their own story,** or from one that they didn't retell.
  claim if not tale.tellers[1..].has(seat) { result.is_empty() }

  // A scoreboard asks this of every player and every tale, and most of them never met.
  if not tale.tellers[1..].has(seat) { return [] }
  awards(tale).filter(award => tale.tellers[award.version] == seat)
}

// One line of a player's ledger, which is an award that they won in `tales[story]`.
pub data Credit { story: Size, award: Award }

pub fn credits(tales: [Tale], seat: Seat) -> List<Credit> {
  // **A ledger has each award that the player won, just as often as they won it, and no other.**
  claim every credit in result { credit.story < tales.size }
  claim every story, tale in tales {
    result.filter(credit => credit.story == story).map(credit => credit.award)
      == awards_for(tale, seat)
  }

  var found = List<Credit>()
  for story, tale in tales {
    found.append(awards_for(tale, seat).map(award => Credit { story, award }))
  }

  found
}

pub fn score(tales: [Tale], seat: Seat) -> Int {
  credits(tales, seat).sum(credit => credit.award.feat.points)
}
