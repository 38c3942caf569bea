const goat = "Grandpa once traded our only goat for a leaky canoe on Tuesday"

fn goat_story() -> Story {
  var entry = Entry(goat)
  entry.mark("goat canoe tuesday")
  Story(entry, [0, 2, 1])
}

expect [100, 40, 12, 9, 8, 7, 6, 4].map(size => word_limit(size)) == [66, 26, 8, 6, 6, 6, 5, 3]

test "a story has 7 to 100 words" {
  expect Entry("ha ".repeat(6)) fails :too_few_words(6, 7)
  expect Entry("ha ".repeat(101)) fails :too_many_words(101, 100)
  expect not Entry("ha ".repeat(each(7, 100))).is_marked()
}

test "heirlooms are three different words of the story" {
  var entry = Entry(goat)
  expect entry.mark("goat canoe Friday") fails :not_in_story("Friday")
  wrong = each("", "goat canoe", "goat GOAT canoe", "goat goat canoe our", "goat canoe our on")
  expect entry.mark(wrong) fails :not_three_words
  expect not entry.is_marked()

  entry.mark("Goat, canoe, tuesday!")
  expect entry.heirlooms == ["goat", "canoe", "tuesday"]
}

test "an overlong retelling is sent back, and a shorter one moves the story on" {
  var story = goat_story()
  expect story.task(2) == Task { received: Telling(goat), fewest: 4, most: 8 }
  expect story.task(each(0, 1)) is none
  expect story.retell(1, Telling("It is not my turn")) fails :nothing_to_retell
  expect story.retell(
    2,
    Telling("Grandpa traded our only goat for a leaky-canoe"),
  ) fails :too_many_words(9, 8)
  expect story.retell(2, Telling("Goat for canoe")) fails :too_few_words(3, 4)

  story.retell(2, Telling("Grandpa traded a goat"))
  expect story.task(1) == Task { received: Telling("Grandpa traded a goat"), fewest: 3, most: 3 }
  expect story.tale() is none

  story.retell(1, Telling("Grandpa's goat left"))
  expect story.tale()?.tellers == [0, 2, 1]
}

test "a sleeper's stop goes to someone new to the story, or is skipped" {
  var story = goat_story()
  story.route_around(0, [1, 2, 3])  // The author's part is done.
  expect story.route == [0, 2, 1]
  story.route_around(2, [0, 1, 4, 3])
  expect story.route == [0, 4, 1]
  story.route_around(4, [0, 1])
  expect story.route == [0, 1]
  story.route_around(1, [])
  expect story.tale()?.tellings == [Telling(goat)]
}

test "a sleeper's stop doesn't go to someone who read the story before they went to bed" {
  var story = goat_story()
  was_sent = each(false, true)
  story.route_around(2, [3], was_sent)
  story.route_around(1, [2, 4])
  expect story.route == [0, 3, if was_sent { 4 } else { 2 }]
}

test "a stop comes back from whoever has it now, until they're the next teller" {
  var story = goat_story()
  story.route_around(1, [3])
  story.route_around(3, [4])
  story.give_back(3)  // It was never theirs to begin with.
  expect story.route == [0, 2, 4]

  is_too_late = each(false, true)
  if is_too_late { story.retell(2, Telling("Grandpa traded a goat")) }
  story.give_back(1)
  expect story.route == [0, 2, if is_too_late { 4 } else { 1 }]
}

test "a skipped stop goes on the end, even if it had gone to someone else first" {
  var story = goat_story()
  story.route_around(2, [3])
  story.route_around(3, [], was_sent: true)
  for riser in [3, 2, 2] { story.give_back(riser) }
  expect story.route == [0, 1, 2]
}

test "a story that has been read doesn't come back to its reader" {
  var story = goat_story()
  story.route_around(2, [], was_sent: true)
  story.give_back(2)
  expect story.route == [0, 1]
}
