// What players see when the family rules on close calls, through the real parser and hub.
import ./evening { Evening, ann, bob, cy, start_with_anns_story }
import ./hub { Shared }

with Shared = hub.new()

const anns_story = "On Tuesday Grandpa traded our goat for a leaky old canoe and two oars"
const ann_is_here = "It's Ann's story, and Ann is here to rule on it."
const own_gain = "That would raise your own score, so it's for someone else to rule."
const not_revealed = "sorry: No story with that number has been revealed.\n"

// Only Cy's retelling of Ann's story is still to come. Nobody scores in the other two.
fn nearly_home() -> Evening {
  var evening = start_with_anns_story(["Ann", "Bob", "Cy"], anns_story, "Grandpa goat canoe")
  for (guest, text) in [
    (bob, "Granddad traded our goats for a leaky boat"),
    (ann, "w x y z"),
    (cy, "w x y z"),
    (ann, "x y z"),
    (bob, "x y z"),
  ] {
    expect evening.say(guest, "retell {text}").starts_with("ok:")
  }

  evening
}

fn Evening.reveal(edit self, count: Size) {
  expect @say(cy, "retell Granddad traded goat for canoes").contains("Every story is home.")
  for _ in 0..count { _ = @say(bob, "next") }
}

fn all_revealed() -> Evening {
  var evening = nearly_home()
  evening.reveal(3)
  evening
}

// Bob's points and Cy's.
fn Evening.points(edit self) -> (Int, Int) { (@points_of("Bob"), @points_of("Cy")) }

fn Evening.rules(edit self, guest: Size, line: Str) {
  expect @say(guest, line).starts_with("news:")
}

test "a ruling on a story that isn't revealed gets the refusal that show gets" {
  var evening = nearly_home()
  guest = each(ann, bob)
  line =
    each("allow 3 goats goat", "allow 3 zebra yak", "disallow 3 goats", "allow 3", "allow 0 a b")
  expect evening.say(guest, line) == "sorry: No peeking until every story is home.\n"
  evening.reveal(2)
  expect evening.say(guest, line) == not_revealed
}

test "a page ends with its near misses, if it has any" {
  var evening = all_revealed()
  page = evening.say(bob, "show 3")
  expect evening.guests[cy].heard.contains(page)
  expect page.replace("\n  \n", "\n\n").ends_with("""
    scored: +3 restored *goat* (word 3)

      Close to *Grandpa*: Granddad
      Close to *goat*: goats
      Close to *canoe*: canoes
      To count one, Ann can type: allow 3 WORD HEIRLOOM

    """)
  expect evening.say(bob, "show 1").ends_with(" scored nothing\n")
}

test "everyone hears of a ruling, and the page and the ledgers follow it" {
  var evening = all_revealed()
  expect evening.points() == (0, 3)
  heard = evening.guests.map(guest => guest.heard)
  _ = evening.say(ann, "allow 3 GOATS Goat")
  for at, guest in evening.guests {
    expect guest.heard == heard[at] + """
      news: Ann allows "goats" for *goat* in story 3.
        Final scores:
        1.  Bob  1
        1.  Cy   1
        3.  Ann  0

      """
  }

  expect evening.say(ann, "scores Bob")
    == "ok: Bob has 1 point.\n  +1 kept *goats* (word 4) in story 3, by Ann\n"
  expect evening.say(ann, "scores Cy")
    == "ok: Cy has 1 point.\n  +1 kept *goat* (word 3) in story 3, by Ann\n"
  expect evening.say(ann, "show 3").replace("\n  \n", "\n\n") == """
    reveal: Story 3 of 3, by Ann. Heirlooms: *Grandpa*, *goat*, *canoe*
      Key: *heirloom*   +invented   ^brought back   ~moved   --- lost here

      Ann  On Tuesday Grandpa traded our goat for a leaky old canoe and two oars
      Bob  Granddad traded our goats for a leaky boat
      Cy   Granddad traded goat for canoes

      Ann  On  Tuesday *Grandpa*           traded our *goat*  for a   leaky old
      Bob  --- ---     ---       +Granddad traded our *goats* for a   leaky ---
      Cy                         Granddad  traded --- *goat*  for --- ---

      Ann  *canoe* and two oars
      Bob  ---     --- --- ---  +boat
      Cy                        ---   +canoes

      Bob  lost: Tuesday, *Grandpa*, old, *canoe*, two, oars
           invented: Granddad, boat
           scored: +1 kept *goats* (word 4)
      Cy   lost: our, leaky, boat
           invented: canoes
           scored: +1 kept *goat* (word 3)

      Allowed for *goat*: goats (Ann)
      Close to *Grandpa*: Granddad
      Close to *canoe*: canoes
      To count one, Ann can type: allow 3 WORD HEIRLOOM

    """
}

test "rulings add up, and once they're taken back everything is as it was" {
  var evening = all_revealed()
  record = evening.record()
  evening.rules(ann, "allow 3 GOATS Goat")
  evening.rules(ann, "allow 3 Granddad Grandpa")
  expect evening.points() == (2, 2)
  evening.rules(ann, "allow 3 canoes canoe")
  expect evening.points() == (2, 5)
  expect evening.say(cy, "scores Cy").contains("+3 restored *canoes* (word 5)")
  evening.rules(ann, "allow 3 boat canoe")
  expect evening.points() == (3, 3)
  expect evening.say(cy, "show 3").ends_with("\n  Allowed for *canoe*: boat (Ann), canoes (Ann)\n")

  evening.rules(ann, "disallow 3 boat")
  expect evening.points() == (2, 5)
  for word in ["goats", "canoes", "Granddad"] { evening.rules(ann, "disallow 3 {word}") }
  expect evening.record() == record
}

test "a ruling that's refused says why" {
  var evening = all_revealed()
  evening.rules(ann, "allow 3 GOATS Goat")
  usage = "Type: allow NUMBER WORD HEIRLOOM, or: disallow NUMBER WORD"
  for (line, why) in [
    ("allow 3 goats canoe", `"goats" is allowed already in that story.`),
    ("allow 3 oars canoe", `"oars" isn't in any retelling of that story.`),
    ("allow 3 goat canoe", `"goat" is one of that story's heirlooms.`),
    ("allow 3 boat oars", `"oars" isn't one of the three heirlooms that were marked.`),
    ("allow 3 boat goats", `"goats" isn't one of the three heirlooms that were marked.`),
    ("allow 3 leaky-boat canoe", `"leaky-boat" isn't one word.`),
    ("allow 3 boat old-canoe", `"old-canoe" isn't one word.`),
    ("allow 3 ... canoe", `"..." isn't one word.`),
    ("allow 3 boat", usage),
    ("allow 3 boat-canoe", usage),
    ("allow 3 leaky boat canoe", usage),
    ("disallow 3 goats goat", usage),
    ("disallow 3 boat", `"boat" hasn't been allowed in that story.`),
    ("disallow 3 goat", `"goat" hasn't been allowed in that story.`),
  ] {
    evening.expect_refusal(ann, line, why)
  }

  evening.expect_refusal(cy, "allow 3 boat canoe", ann_is_here)
}

test "a word that's in the original can be allowed, before the other stories are revealed" {
  story = "Our goats got out and one goat ate Aunt May's blueberry pie"
  var evening = start_with_anns_story(["Ann", "Bob"], story, "goat blueberry pie")
  _ = evening.say(bob, "retell Goats escaped, one goat ate blueberries and pies")
  _ = evening.say(ann, "retell x y z")
  page = evening.say(ann, "next")
  expect page.contains("scored: +1 kept *goat* (word 4)\n")
  expect page.contains(
    "\n  \n  Close to *blueberry*: blueberries\n  Close to *pie*: pies\n  To count"
  )

  expect evening.say(ann, "allow 1 goats goat") == """
    news: Ann allows "Goats" for *goat* in story 1.
      Scores after 1 story:
      1.  Bob  1
      2.  Ann  0

    """
  expect evening.say(ann, "scores Bob")
    == "ok: Bob has 1 point.\n  +1 kept *Goats* (word 1) in story 1, by Ann\n"
  ruled = evening.say(ann, "show 1")
  expect ruled.lines()[0].ends_with("Heirlooms: *goat*, *blueberry*, *pie*")
  expect ruled.contains("Ann  Our *goats* got")
}

test "help lists both commands" {
  var evening = Evening(1)
  help = evening.say(0, "help")
  expect help.contains("\n  allow NUMBER WORD HEIRLOOM\n")
  expect help.contains("\n  disallow NUMBER WORD\n")
}

// ## When the author isn't there

test "while the author is away the others rule, but not in their own favor" {
  var evening = all_revealed()
  evening.hang_up(ann)
  evening.expect_refusal(bob, "allow 3 goats goat", own_gain)
  expect evening.say(cy, "allow 3 goats goat")
    .starts_with("news: Cy allows \"goats\" for *goat* in story 3.\n")
  expect evening.points() == (1, 1)
  evening.expect_refusal(cy, "disallow 3 goats", own_gain)

  evening.rejoin(ann)
  expect evening.points() == (1, 1)
  expect evening.say(ann, "show 3").contains("\n  Allowed for *goat*: goats (Cy)\n")
  evening.expect_refusal(bob, "disallow 3 goats", ann_is_here)
  _ = evening.say(ann, "disallow 3 goats")
  for guest in evening.guests {
    expect guest.heard.ends_with("""
      news: Ann takes back "goats" in story 3.
        Final scores:
        1.  Cy   3
        2.  Ann  0
        2.  Bob  0

      """)
  }
}

test "the author's rulings stand when they leave for another party" {
  var evening = all_revealed()
  evening.rules(ann, "allow 3 canoes canoe")
  expect evening.points() == (0, 6)
  _ = evening.say(ann, "host Ann")
  why = "The story's author made that ruling, so only they can take it back."
  evening.expect_refusal(bob, "disallow 3 canoes", why)
  for guest in [bob, cy] {
    evening.expect_refusal(guest, "allow 3 Granddad Grandpa", own_gain)
  }

  // She hears no more from her old party.
  heard = evening.guests[ann].heard
  evening.rules(cy, "allow 3 goats goat")
  expect evening.guests[ann].heard == heard
}

test "an author who is in bed rules, and so do the others" {
  var evening = nearly_home()
  if each("goes to bed", "is tucked in") == "goes to bed" {
    _ = evening.say(ann, "bed")
  } else {
    evening.hang_up(ann)
    _ = evening.say(bob, "tuck Ann")
    evening.rejoin(ann)
  }

  evening.reveal(3)
  evening.rules(cy, "allow 3 goats goat")
  expect evening.points() == (1, 1)
  evening.rules(bob, "disallow 3 goats")
  expect evening.points() == (0, 3)
  evening.rules(ann, "allow 3 boat canoe")
  expect evening.points() == (1, 3)
}
