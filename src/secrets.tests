// Each test plays an evening more than once, changing only what a player isn't meant to know, and
// expects that player to be sent exactly the same bytes. So a secret can't get out through a count,
// an order or a refusal either.
import clock { FakeRandom }
import ./evening {
  Evening, PartySize, Script, eventful, played_out, prompts_in, restless, start_game, three_words,
  version_text,
}
import ./hub { Shared }

// The secrets of one evening. In the `other` one, everyone marks different heirlooms, and each
// version but those that are `kept` has different words, and as many as it can.
//
// The exception is `lengths`, which are by version number. Whether a stop comes back at a `wake`
// depends on whether the story has words enough, and everyone can see that. Six are always enough.
type World = first | other(kept: List<Text>, lengths: Map<Int, Size>)

fn World.text(self, number: Size, count: Size, most: Size) -> Text {
  :other(kept, lengths) = self else return version_text(number, count)
  kept.first_where(text => text.starts_with(version_text(number, 2)))
    else List.filled_by(lengths.get(number) else most, at => "other{number}w{at}").join(" ")
}

// Returns all that the viewer is sent before the first story is revealed. They try every way of
// looking, after everything that anybody does. It also returns the lengths that a `wake` may have
// depended on.
fn sent_to(viewer: Size, world: World, size: Size, script: Script) -> (Text, Map<Int, Size>) {
  with Shared = hub.new(), Random = FakeRandom.new() {
    var evening = Evening(size)
    for guest in 0..size {
      story = world.text(guest, 12 + guest, 50)
      heirlooms = three_words(story, if world is :first { 1 } else { 4 })
      for line in [
        "story {story}",
        "mark {heirlooms} x",
        "start",
        "mark {heirlooms}",
        "mark {heirlooms}",
      ] {
        _ = evening.say(guest, line)
        evening.snoop(viewer)
      }
    }

    _ = evening.say(0, "start")
    var short = Map<Int, Size>(), lengths = Map<Int, Size>()
    for at, (player, move) in played_out(script, size) {
      if evening.is_home() { break }
      evening.snoop(viewer)
      was_in_bed = evening.guests[Int(player) % size].is_in_bed
      retold = evening.make_move(
        player,
        move,
        (prompt, count) => world.text(size + at, count, prompt.most),
      )
      if retold?.text.words().count() is some(count) and count < 6 { short[size + at] = count }
      if move is :wake and was_in_bed { lengths = short }
    }

    expect evening.is_home()
    for line in [
      "look", "show 1", "allow 1 hat goat", "disallow 1 hat", "scores", "scores P0", "scores P1",
    ] {
      _ = evening.say(viewer, line)
    }

    // Someone else's key would get the viewer that seat, and its stories.
    sent = evening.guests[viewer].heard
    for guest in 0..size {
      expect sent.contains(evening.welcome(guest).key) == (guest == viewer)
    }

    (sent, lengths)
  }
}

fn Evening.snoop(edit self, viewer: Size) {
  for line in ["look", "help", "next", "show 1", "allow 1 hat goat", "scores", "scores P0"] {
    _ = @say(viewer, line)
  }
}

fn expect_secrets_kept(viewer: Size, size: Size, script: Script) {
  (sent, lengths) = sent_to(viewer, :first, size, script)

  // rules.tests checks that these are the right versions to hand them.
  handed = prompts_in(sent).map(prompt => prompt.received)
  expect sent_to(viewer, :other(handed, lengths), size, script).0 == sent
}

test "nothing that a player is sent depends on heirlooms, or on a version that wasn't handed to them" {
  size = each(2..=7)
  expect_secrets_kept(each(0..size), size, eventful)
}

test "secrets are kept when sleepers get up" {
  size = each(3, 4, 6)
  expect_secrets_kept(each(0..size), size, restless)
}

test "secrets are kept in the largest party" { expect_secrets_kept(2, 32, eventful) }

test "secrets are kept whoever plays, hangs up, goes to bed or gets up" (
  size: PartySize,
  viewer: u8,
  script: Script,
) {
  expect_secrets_kept(Int(viewer) % size, size, script)
}

// ## Whose story it is

test "the order of joining says nothing about whose story anyone gets"
    with Shared = hub.new(), Random = FakeRandom.new() {
  // Four players can sit around a table in six ways, and each gives a different first deal.
  var deals = Map<List<Text>, Int>()
  for _ in 0..48 {
    evening = start_game(4, guest => version_text(guest, 7))
    deals.increment(evening.guests.map(guest => guest.prompt?.received else panic("no story")))
  }

  expect deals.size == 6
  expect deals.all((_, count) => count <= 16)
}

// Plays in rounds, with everyone typing the same words, so that only the seating depends on the
// seed. Returns what each guest is sent once the game has started.
fn sent_with_seed(seed: u64, size: Size) -> List<Text> {
  with Shared = hub.new(), Random = FakeRandom { seed } {
    var evening = start_game(size, _ => version_text(0, 12))
    while not evening.is_home() {
      for guest in 0..size { evening.snoop(guest) }
      for guest in 0..size {
        _ = evening.make_move(u8(guest), :retell(:longest), (_, count) => version_text(0, count))
      }
    }

    evening.guests.map(guest => {
      since_start = guest.heard.cut_text("has started the game.").1 else panic("it didn't start")
      since_start.replace(evening.code(), "CODE")
    })
  }
}

test "no message gives away the seating, or who a story came from" {
  size = each(3, 4, 7)
  expect sent_with_seed(each(2, 3, 4, 5), size) == sent_with_seed(1, size)
}
