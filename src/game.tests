import random

// A version repeats one label, which says whose story it is and who told it last. So a test can
// tell from a task alone what the player was shown.
fn label(author: Int, teller: Int) -> Text { "s{author}t{teller}" }

fn author_of(task: Task) -> Int {
  task.received.words[0].text[1..].cut('t').0.to_int() else panic("not a label")
}

fn original(author: Int) -> Text { "{label(author, author)} ".repeat(17) + "goat canoe hat" }

fn new_game(players: Size) -> Game {
  Game(List.filled_by(players, seat => {
    var entry = Entry(original(seat))
    entry.mark("goat canoe hat")
    entry
  }))
}

// What the players have seen and written, as they'd remember it themselves.
data Memory {
  asleep: Set<Int> = Set(),
  holding: Map<Int, Task> = Map(),        // by seat
  seen: Set<(Int, Int)> = Set(),          // (seat, author)
  written: Map<Int, List<Text>> = Map(),  // each story's retellings, by its author

  // By (author, seat): who has the stop that that seat began with, if it has ever changed hands.
  // It's none while the stop is skipped.
  keepers: Map<(Int, Int), Int?> = Map(),
}

// Each story's route, by its author.
fn routes_of(game: Game) -> Map<Int, List<Int>> {
  Map.of(game.stories, story => (Int(story.route[0]), story.route.map(seat => Int(seat))))
}

fn Memory.keeper(self, author: Int, owner: Int) -> Int? {
  if @keepers.get((author, owner)) is some(keeper) { keeper } else { owner }
}

// Has everyone look at their task, and checks what they see.
fn Memory.look(edit self, game: Game, players: Size) {
  for seat in 0..players {
    if @holding.get(seat) is some(held) {
      expect game.task(seat)?.received == held.received
      expect game.task(seat)?.most == held.most
      continue
    }

    task = game.task(seat) else continue
    author = author_of(task)
    expect author != seat and not @asleep.has(seat)
    expect @seen.add((seat, author))
    expect task.received.text == (@written.get(author)?.last() else original(author))
    @holding[seat] = task
  }

  expect (game.tales() is none) == not @holding.is_empty()
}

// The player writes this many words, if they have a story.
fn Memory.write(edit self, edit game: Game, seat: Size, count: Int) {
  task = game.task(seat) else return
  text = "{label(author_of(task), seat)} ".repeat(count)
  game.retell(seat, Telling(text)) catch _ {
    expect count < task.fewest or count > task.most
    return
  }

  expect count < task.received.words.size
  @written.get_or_insert(author_of(task), []).push(text)
  @holding.swap_remove(seat)
}

fn Memory.go_to_bed(edit self, edit game: Game, seat: Size) {
  before = routes_of(game)
  game.send_to_bed(seat, was_sent: true)
  @asleep.add(seat)
  @holding.swap_remove(seat)
  for author, route in routes_of(game) {
    if route.has(seat) { continue }
    for owner in routes.plan(Size(author), before.size) {
      if @keeper(author, owner) == seat {
        @keepers[(author, owner)] = route.first_where(teller => not before[author].has(teller))
      }
    }
  }
}

// Gets a player up, and checks every route against a plain model of which stops come back.
fn Memory.wake(edit self, edit game: Game, seat: Size) {
  before = routes_of(game)
  if not @asleep.swap_remove(seat) {
    expect game.wake(seat) fails :already_awake
    expect routes_of(game) == before
    return
  }

  var expected = copy before
  for author in 0..expected.size {
    began_with_it = routes.plan(author, expected.size)[1..].has(seat)
    if not began_with_it or @seen.has((seat, author)) { continue }

    edit route = expected[author]
    versions = [original(author)] + (@written.get(author) else [])
    to_come = copy route[versions.size..]
    if @keeper(author, seat) is some(keeper) {
      if not to_come.has(keeper) or to_come[0] == keeper { continue }
      route[route.find(keeper) else panic("they're still to come")] = seat
    } else {
      words = versions[versions.size - 1].words().count()
      if to_come.is_empty() or words < 3 + (to_come + [seat]).size { continue }
      route.push(seat)
    }

    @keepers[(author, seat)] = seat
  }

  game.wake(seat)
  expect routes_of(game) == expected

  // Whoever holds a story that has gained a teller is told that it needs one more word.
  for holder, held in copy @holding {
    author = author_of(held)
    if expected[author].size > before[author].size {
      later_tellers =
        expected[author].size - 1 - (expected[author].find(holder) else panic("it's theirs"))
      @holding[holder].fewest = 3 + later_tellers
      expect game.task(Size(holder)) == @holding[holder]
    }
  }
}

// Plays on to the end, as briefly as the rules allow, and checks that every version was kept.
fn Memory.finish(edit self, edit game: Game, players: Size) -> List<Tale> {
  @look(game, players)
  while @holding.keys().first() is some(seat) {
    @write(edit game, seat, @holding[seat].fewest)
    @look(game, players)
  }

  tales = game.tales() else panic("nobody has a story, yet the game isn't over")
  expect tales.map(tale => Int(tale.tellers[0])).sorted() == List.filled_by(players, seat => seat)
  for tale in tales {
    expect tale.tellings[1..].map(telling => telling.text)
      == (@written.get(tale.tellers[0]) else [])
    for at, teller in tale.tellers {
      expect tale.tellings[at].words[0].text == label(tale.tellers[0], teller)
    }
  }

  tales
}

type Players = Int where 2 <= it <= 8
type Count = Int where 0 <= it <= 21
type Step = write(seat: u8, count: Count) | write_most(seat: u8) | bed(seat: u8) | wake(seat: u8)

test "whoever plays, goes to bed or gets up, each player sees only what they should" (
  players: Players,
  steps: List<Step>,
) {
  var game = new_game(players), memory = Memory {}
  for step in steps {
    memory.look(game, players)
    match step {
      :write(seat, count) => memory.write(edit game, Int(seat) % players, count)
      :write_most(seat) => if game.task(Int(seat) % players) is some(task) {
        memory.write(edit game, Int(seat) % players, task.most)
      }
      :bed(seat) => memory.go_to_bed(edit game, Int(seat) % players)
      :wake(seat) => memory.wake(edit game, Int(seat) % players)
    }
  }

  _ = memory.finish(edit game, players)
}

test "every story has four retellers, or everyone else in a small party" {
  players = each(2, 3, 5, 6, 32)
  var game = new_game(players), memory = Memory {}
  expect game.tasks_left(0) == min(players - 1, 4)
  expect memory.finish(edit game, players).all(tale => tale.tellers.size == min(players, 5))
  expect game.tasks_left(0) == 0
}

test "any two can go to bed at any point of a game" {
  players = each(3, 5, 6)
  first = each(0..players)
  second = each(0..players)
  moves = each(0, 3, 7, 14)
  var game = new_game(players), memory = Memory {}
  for sleeper in [first, second] {
    for move in 0..moves {
      memory.look(game, players)
      if game.task(move % players) is some(task) {
        memory.write(edit game, move % players, task.most)
      }
    }

    memory.look(game, players)
    memory.go_to_bed(edit game, sleeper)
  }

  _ = memory.finish(edit game, players)
}

test "in a large party, a sleeper's stops are shared out and no story loses a retelling" {
  var game = new_game(10), memory = Memory {}
  memory.go_to_bed(edit game, 3)
  expect List.filled_by(10, seat => game.tasks_left(seat)).sorted()
    == [0, 4, 4, 4, 4, 4, 5, 5, 5, 5]
  expect memory.finish(edit game, 10).all(tale => tale.tellers.size == 5)
}

// Drawn steps seldom pass one stop through several hands, so these games are nearly all bedtimes.
test "stops come back as they should, however often everyone goes to bed and gets up" {
  players = each(3..=8)
  var rng = random.new(u64(each(0..20)))
  var game = new_game(players), memory = Memory {}
  for _ in 0..80 {
    memory.look(game, players)
    seat = rng.below(players)
    if memory.asleep.has(seat) {
      memory.wake(edit game, seat)
    } else if rng.below(3) == 0 and game.task(seat) is some(task) {
      memory.write(edit game, seat, min(task.fewest + rng.below(3), task.most))
    } else if memory.asleep.size < players / 2 {
      memory.go_to_bed(edit game, seat)
    }
  }

  _ = memory.finish(edit game, players)
}
