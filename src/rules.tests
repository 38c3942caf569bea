// Plays whole games through the hub, and checks the rules in NOTES.md against nothing but what the
// players typed and were sent. The proofs are each about one module, and this is about the wiring.
import ./evening {
  Evening, Move, PartySize, Script, Version, eventful, nouns, played_out, prompts_in, restless,
  start_game, three_words, version_text,
}
import ./fixtures { printed_for }
import ./hub { Shared }

with Shared = hub.new()

// Plays until every story is home. Returns each author's story, as the versions that were typed.
fn play(edit evening: Evening, script: Script) -> List<List<Version>> {
  size = evening.guests.size
  var stories: List<List<Version>> = List.filled_by(size, author => [
    Version { teller: author, text: original(author), received: none },
  ])

  // For each guest, the stories that they've been sent, and those from before their last bedtime.
  var sent = List.filled(size, Set<Int>()), left_behind = List.filled(size, Set<Int>())
  for at, (player, move) in played_out(script, size) {
    if evening.is_home() { break }
    known = evening.guests.map(guest => guest.heard.size)
    held = evening.guests.map(guest => guest.prompt?.received)
    retold = evening.make_move(player, move, (_, count) => version_text(size + at, count))
    if retold is some(version) {
      stories[story_ending_with(stories, version.received)].push(version)
    }

    // Rules 1 and 2: I'm only handed the latest version of a story that's new to me.
    for seat, guest in evening.guests {
      if guest.is_in_bed { left_behind[seat] = sent[seat] }
      for prompt in prompts_in(guest.heard[known[seat]..]) {
        author = story_ending_with(stories, prompt.received)
        expect stories[author].all(version => version.teller != seat)
        expect not left_behind[seat].has(author)
        sent[seat].add(author)
        expect prompt.most < prompt.received.words().count()  // Rule 4

        // Rule 5: once anyone has heard that I'm in bed, no story comes to me until I get up.
        expect not guest.is_in_bed

        // It stays mine until I retell it, and nobody else has it meanwhile.
        expect held[seat] is none or held[seat] == prompt.received or retold?.teller == seat
        expect evening.guests.count(other => other.prompt?.received == prompt.received) == 1
      }
    }

    // Rule 9: if I haven't been told of a story, then asking doesn't turn one up.
    for guest in 0..size {
      told = evening.guests[guest].prompt else {
        expect prompts_in(evening.say(guest, "look")).is_empty()
        continue
      }

      // Rule 13: I still have my story, and I've been told if it needs more words.
      if move is :wake {
        expect prompts_in(evening.say(guest, "look")) is [shown]
          and shown.received == held[guest]
          and shown.fewest <= told.fewest
      }
    }
  }

  expect evening.is_home()  // Rule 5
  stories
}

fn original(author: Size) -> Text { version_text(author, 12 + author) }

fn story_ending_with(stories: [List<Version>], text: Text?) -> Size {
  stories.find_where(story => story.last()?.text == text) else panic("it isn't a latest version")
}

// For each allowed word of a story, its heirloom and who allowed it.
type Allowed = Map<Text, (Text, Size)>

fn words_as_ruled(version: Version, allowed: Allowed) -> List<Text> {
  version.text.words()
    .map(word => if allowed.get(word) is some((heirloom, _)) { heirloom } else { copy word })
}

// The ledger lines that a story owes one player, in no particular order.
fn owed(story: [Version], number: Int, player: Size, allowed: Allowed = Map()) -> List<Text> {
  var lines = List<Text>()
  for at, version in story {
    if at == 0 or version.teller != player { continue }
    for heirloom in three_words(story[0].text, 1).words() {
      position = words_as_ruled(version, allowed).find(heirloom) else continue
      word = version.text.words().list()[position]
      was_given = words_as_ruled(story[at - 1], allowed).has(heirloom)
      feat = if was_given { "+1 kept" } else { "+3 restored" }
      lines.push("{feat} *{word}* (word {position + 1}) in story {number}, by P{story[0].teller}")
    }
  }

  lines
}

fn expect_rules_hold(size: Size, script: Script) {
  var evening = start_game(size, original)
  var unrevealed = play(edit evening, script)
  for guest in 0..size { evening.rejoin(guest) }

  var ledgers = List.filled(size, List<Text>())
  for number in 1..=size {
    page = evening.say(number % size, "next")
    expect evening.guests.all(guest => guest.heard.ends_with(page))

    // Rules 5 and 6: each version that was accepted is there, in order, under its teller's name.
    sections = page.replace("\n  ", "\n").split_text("\n\n").list()
    author = unrevealed.find_where(story => sections[0].contains(" by P{story[0].teller}."))
    story = unrevealed.remove(author else panic("no story is left by the author of: {page}"))
    texts = sections[1].cut_text("Everyone was in bed").0
    tellers = texts.lines().filter(line => not line.starts_with(" ")).map(line => line.cut(' ').0)
    expect tellers.join(" ") == story.map(version => "P{version.teller}").join(" ")
    for version in story {
      expect printed_for(texts, "P{version.teller}").join(" ") == version.text
    }

    // Rule 3: I have each point that I've earned so far, and no other.
    rows = evening.say(0, "scores").lines().map(row => row.words().list()[1..].join(" "))
    for player, guest in copy evening.guests {
      ledgers[player] += owed(story, number, player)
      total = ledgers[player].sum(line => if line.starts_with("+1") { 1 } else { 3 })
      printed = evening.say(0, "scores {guest.name}").lines().map(line => copy line.trim())
      expect printed[0].starts_with("ok: {guest.name} has {total} point")
      expect printed[1..].sorted() == ledgers[player].sorted()
      expect rows.has("{guest.name} {total}")
    }
  }
}

test "the rules hold in a quiet game and an eventful one" {
  expect_rules_hold(each(2, 3, 4, 5, 6, 7, 32), if each(false, true) { eventful } else { [] })
}

test "the rules hold whichever seat goes to bed" {
  size = each(2..=7)
  expect_rules_hold(size, [(u8(each(0..size)), :bed)])
}

test "the rules hold when sleepers get up" {
  expect_rules_hold(each(2, 3, 4, 5, 6, 7, 32), restless)
}

test "the rules hold whenever someone is tucked in, and whenever they get up" {
  size = each(4, 6)
  turns = List.filled_by(12, turn => (u8(1 + turn % (size - 1)), Move.retell(:shortest)))
  tucked_at = each(0, 2, 5)
  up_at = tucked_at + each(0, 1, 4, 7)
  expect_rules_hold(
    size,
    [(u8(0), Move.retell(:longest)), (0, :hang_up)]
      + turns[..tucked_at]
      + [(u8(1), Move.tuck(0))]
      + turns[tucked_at..up_at]
      + [(u8(0), Move.rejoin), (0, :wake)],
  )
}

// Six is the smallest party in which a sleeper's stop can go to someone else.
test "the rules hold whenever someone goes to bed" {
  turns = List.filled_by(Size(each(0..24)), turn => (u8(turn % 6), Move.retell(:longest)))
  expect_rules_hold(6, turns + [(u8(each(0..6)), Move.bed)])
}

test "a player who had finished is told of a sleeper's story, without typing anything" {
  var evening = start_game(6, original)
  fay = 5
  var versions = List.filled_by(6, at => Version { teller: at, text: original(at), received: none })
  for turn in 0..23 {
    retold =
      evening.make_move(u8(turn), :retell(:longest), (_, count) => version_text(6 + turn, count))
    versions.push(retold else panic("everyone has a story in each round"))
  }

  for guest in evening.guests[..fay] { expect guest.heard.ends_with("That was your last.\n") }
  held = evening.guests[fay].prompt?.received
  _ = evening.say(fay, "bed")
  [heir] = [0, 1, 2, 3, 4, 5].filter(at => evening.guests[at].prompt is not none)
    else panic("exactly one should be told")
  expect evening.guests[heir].prompt?.received == held

  var text = held
  while versions.first_where(version => version.text == text) is some(version) {
    expect version.teller != heir
    text = version.received
  }

  expect evening.say(heir, "retell one two three").contains("news: Every story is home.")
}

test "the rules hold whoever plays, hangs up, goes to bed or gets up" (
  size: PartySize,
  script: Script,
) {
  expect_rules_hold(size, script)
}

// ## Rulings

type Noun = Int where 0 <= it < 7
type Step = allow(word: Noun, heirloom: Noun) | disallow(word: Noun) | next | hang_up | rejoin

// Each step is by a guest, and is about a story.
type Steps = List<(u8, u8, Step)> where it.size <= 30

// A reveal as its guests see it, with the stories that have been revealed.
data Court { stories: List<List<Version>> = [], allowed: List<Allowed> = [], is_away: List<Bool> }

fn Court.ledger(self, player: Size) -> List<Text> {
  List
    .filled_by(@stories.size, at => owed(@stories[at], at + 1, player, @allowed[at]))
    .flat_map(lines => lines[..])
}

fn Court.score(self, player: Size) -> Int {
  @ledger(player).sum(line => if line.starts_with("+1") { 1 } else { 3 })
}

// Returns the court after a ruling, or none if it's to be refused. No heirloom means `disallow`.
fn Court.ruled(
  self,
  evening: Evening,
  guest: Size,
  at: Size,
  word: Text,
  heirloom: Text?,
) -> Court? {
  story = @stories[at]
  author = story[0].teller
  is_in_bed = evening.guests[author].is_in_bed
  if guest != author and not @is_away[author] and not is_in_bed { return none }

  var after = self
  if heirloom is some(marked) {
    heirlooms = three_words(story[0].text, 1)
    is_retold = story[1..].any(version => version.text.words().has(word))
    if not is_retold or heirlooms.words().has(word) or @allowed[at].has(word) { return none }
    if not heirlooms.words().has(marked) { return none }
    after.allowed[at][word] = (marked, guest)
  } else {
    (_, by) = try after.allowed[at].swap_remove(word)
    if by == author and guest != author { return none }
  }

  if guest != author and after.score(guest) > @score(guest) { return none }
  after
}

fn Court.try_ruling(
  edit self,
  edit evening: Evening,
  guest: Size,
  at: Size,
  word: Text,
  heirloom: Text?,
) {
  line = match heirloom {
    some(marked) => "allow {at + 1} {word} {marked}"
    none => "disallow {at + 1} {word}"
  }

  pages = List.filled_by(@stories.size, each => evening.say(guest, "show {each + 1}"))
  known = evening.guests.map(each => each.heard.size)
  reply = evening.say(guest, line)
  after = if at < @stories.size { @ruled(evening, guest, at, word, heirloom) } else { none }
  expect reply.starts_with(if after is none { "sorry: " } else { "news: P{guest} " })
  for other, hearer in evening.guests {
    is_told = other == guest or (after is not none and not @is_away[other])
    expect hearer.heard[known[other]..] == if is_told { reply[..] } else { "" }
  }

  // Rule 12: I learn no more than by asking for the page.
  if at >= @stories.size { expect reply == evening.say(guest, "show {at + 1}") }

  // Rule 11: a page changes just if a ruling on it was accepted.
  for each, page in pages {
    expect (evening.say(guest, "show {each + 1}") != page) == (each == at and after is not none)
  }

  // Rule 10
  score = @score(guest)
  if after is some(court) { self = court }
  expect @score(guest) <= score
}

fn expect_rulings_hold(size: Size, script: Script, steps: [(u8, u8, Step)]) {
  var evening = start_game(size, original)
  stories = play(edit evening, script)
  for guest in 0..size { evening.rejoin(guest) }

  var court = Court { is_away: List.filled(size, false) }
  for (player, story, step) in [(u8(0), u8(0), Step.next)] + steps {
    guest = Int(player) % size
    if court.is_away[guest] and step is not :rejoin { continue }

    // This is a revealed story, or the next one.
    at = Int(story) % (court.stories.size + 1)
    match step {
      :allow(word, heirloom) =>
        court.try_ruling(edit evening, guest, at, nouns[word], nouns[heirloom])
      :disallow(word) => court.try_ruling(edit evening, guest, at, nouns[word], none)
      :next => {
        page = evening.say(guest, "next")
        if stories.first_where(each => page.contains(" by P{each[0].teller}. Heirlooms"))
            is some(shown) {
          court.stories.push(shown)
          court.allowed.push(Map())
        }
      }
      :hang_up => {
        evening.hang_up(guest)
        court.is_away[guest] = true
        continue
      }
      :rejoin => {
        evening.rejoin(guest)
        court.is_away[guest] = false
      }
    }

    // Rule 3
    for scorer in 0..size {
      printed = evening.say(guest, "scores P{scorer}").lines().map(line => copy line.trim())
      expect printed[0].starts_with("ok: P{scorer} has {court.score(scorer)} point")
      expect printed[1..].sorted() == court.ledger(scorer).sorted()
    }
  }
}

test "the rules hold whoever rules, comes or goes" (size: PartySize, script: Script, steps: Steps) {
  expect_rulings_hold(size, script, steps)
}

// Few drawn rulings get past every check, so here each guest tries them all.
test "the rules hold for every ruling on a story, with one guest away or in bed" {
  absentee = u8(each(0..3))
  is_in_bed = each(false, true)
  story = u8(each(0..3))
  var steps: List<(u8, u8, Step)> = [(0, 0, :next), (0, 0, :next)]
  if not is_in_bed { steps.push((absentee, 0, :hang_up)) }
  for guest in [u8(0), 1, 2] {
    for word in 0..7 {
      for turn in 0..7 { steps.push((guest, story, :allow(word, (word + turn) % 7))) }
    }

    for word in 0..7 { steps.push(((guest + 1) % 3, story, :disallow(word))) }
  }

  turns = List.filled_by(4, turn => (u8((Int(absentee) + turn) % 3), Move.retell(:longest)))
  expect_rulings_hold(3, if is_in_bed { turns + [(absentee, Move.bed)] } else { [] }, steps)
}
