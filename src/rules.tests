// Plays whole games through the hub, and checks the rules in NOTES.md against nothing but what the
// players typed and were sent. The proofs are each about one module, and this is about the wiring.
import ./evening {
  Evening, Move, PartySize, Script, Version, eventful, played_out, prompts_in, start_game,
  three_words, version_text,
}
import ./fixtures { printed_for }
import ./hub { Shared }

with Shared = hub.new()

// Plays until every story is home. Returns each author's story, as the versions that were typed.
fn play(edit evening: Evening, script: Script) -> List<List<Version>> {
  size = evening.guests.size
  var stories: List<List<Version>> = List.filled_by(size, author => [
    Version { teller: author, text: original(author), received: none },
  ])
  for at, (player, move) in played_out(script, size) {
    if evening.is_home() { break }
    known = evening.guests.map(guest => guest.heard.size)
    held = evening.guests.map(guest => guest.prompt?.received)
    retold = evening.make_move(player, move, (_, count) => version_text(size + at, count))
    if retold is some(version) {
      stories[story_ending_with(stories, version.received)].push(version)
    }

    // Rules 1 and 2: I'm only handed the latest version of a story that's new to me.
    for seat, guest in evening.guests {
      for prompt in prompts_in(guest.heard[known[seat]..]) {
        story = stories[story_ending_with(stories, prompt.received)]
        expect story.all(version => version.teller != seat)
        expect prompt.most < prompt.received.words().count()  // Rule 4

        // Rule 5: once anyone has heard that I'm in bed, no story comes to me.
        expect evening.guests.all(other => not guest.is_sent_to_bed_by(other.heard))

        // It stays mine until I retell it, and nobody else has it meanwhile.
        expect held[seat] is none or held[seat] == prompt.received or retold?.teller == seat
        expect evening.guests.count(other => other.prompt?.received == prompt.received) == 1
      }
    }

    // Rule 9: if I haven't been told of a story, then asking doesn't turn one up.
    for guest in 0..size {
      if evening.guests[guest].prompt is none {
        expect prompts_in(evening.say(guest, "look")).is_empty()
      }
    }
  }

  expect evening.is_home()  // Rule 5
  stories
}

fn original(author: Size) -> Text { version_text(author, 12 + author) }

fn story_ending_with(stories: [List<Version>], text: Text?) -> Size {
  stories.find_where(story => story.last()?.text == text) else panic("it isn't a latest version")
}

// The ledger lines that a story owes one player, in no particular order.
fn owed(story: [Version], number: Int, player: Size) -> List<Text> {
  var lines = List<Text>()
  for at, version in story {
    if at == 0 or version.teller != player { continue }
    for heirloom in three_words(story[0].text, 1).words() {
      position = version.text.words().list().find(heirloom) else continue
      feat = if story[at - 1].text.words().has(heirloom) { "+1 kept" } else { "+3 restored" }
      lines.push(
        "{feat} *{heirloom}* (word {position + 1}) in story {number}, by P{story[0].teller}"
      )
    }
  }

  lines
}

fn expect_rules_hold(size: Size, script: Script) {
  var evening = start_game(size, original)
  var unrevealed = play(edit evening, script)
  for guest in 0..size { evening.rejoin(guest) }

  var ledgers = List.filled(size, List<Text>())
  for number in 1..=size {
    page = evening.say(number % size, "next")
    expect evening.guests.all(guest => guest.heard.ends_with(page))

    // Rules 5 and 6: each version that was accepted is there, in order, under its teller's name.
    sections = page.replace("\n  ", "\n").split_text("\n\n").list()
    author = unrevealed.find_where(story => sections[0].contains(" by P{story[0].teller}."))
    story = unrevealed.remove(author else panic("no story is left by the author of: {page}"))
    texts = sections[1].cut_text("Everyone was in bed").0
    tellers = texts.lines().filter(line => not line.starts_with(" ")).map(line => line.cut(' ').0)
    expect tellers.join(" ") == story.map(version => "P{version.teller}").join(" ")
    for version in story {
      expect printed_for(texts, "P{version.teller}").join(" ") == version.text
    }

    // Rule 3: I have each point that I've earned so far, and no other.
    rows = evening.say(0, "scores").lines().map(row => row.words().list()[1..].join(" "))
    for player, guest in copy evening.guests {
      ledgers[player] += owed(story, number, player)
      total = ledgers[player].sum(line => if line.starts_with("+1") { 1 } else { 3 })
      printed = evening.say(0, "scores {guest.name}").lines().map(line => copy line.trim())
      expect printed[0].starts_with("ok: {guest.name} has {total} point")
      expect printed[1..].sorted() == ledgers[player].sorted()
      expect rows.has("{guest.name} {total}")
    }
  }
}

test "the rules hold in a quiet game and an eventful one" {
  expect_rules_hold(each(2, 3, 4, 5, 6, 7, 32), if each(false, true) { eventful } else { [] })
}

test "the rules hold whichever seat goes to bed" {
  size = each(2..=7)
  expect_rules_hold(size, [(u8(each(0..size)), :bed)])
}

// Six is the smallest party in which a sleeper's stop can go to someone else.
test "the rules hold whenever someone goes to bed" {
  turns = List.filled_by(Size(each(0..24)), turn => (u8(turn % 6), Move.retell(:longest)))
  expect_rules_hold(6, turns + [(u8(each(0..6)), Move.bed)])
}

test "a player who had finished is told of a sleeper's story, without typing anything" {
  var evening = start_game(6, original)
  fay = 5
  var versions = List.filled_by(6, at => Version { teller: at, text: original(at), received: none })
  for turn in 0..23 {
    retold =
      evening.make_move(u8(turn), :retell(:longest), (_, count) => version_text(6 + turn, count))
    versions.push(retold else panic("everyone has a story in each round"))
  }

  for guest in evening.guests[..fay] { expect guest.heard.ends_with("That was your last.\n") }
  held = evening.guests[fay].prompt?.received
  _ = evening.say(fay, "bed")
  [heir] = [0, 1, 2, 3, 4, 5].filter(at => evening.guests[at].prompt is not none)
    else panic("exactly one should be told")
  expect evening.guests[heir].prompt?.received == held

  var text = held
  while versions.first_where(version => version.text == text) is some(version) {
    expect version.teller != heir
    text = version.received
  }

  expect evening.say(heir, "retell one two three").contains("news: Every story is home.")
}

test "the rules hold whoever plays, hangs up or goes to bed" (size: PartySize, script: Script) {
  expect_rules_hold(size, script)
}
