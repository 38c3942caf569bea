// One story on its way from teller to teller. Its words and heirlooms are private to this module,
// so the rest of the program can only learn them from `task` and `tale`.
import ./refusal { Refusal }
import ./words { Telling }

pub const heirloom_count = 3
pub const max_retellers = 4

// Even the last retelling has room for all the heirlooms, and each one before it has to be longer.
const min_words = heirloom_count
pub const min_story_words = min_words + max_retellers
pub const max_story_words = 100

// A player's place at the table, for the length of one game.
pub type Seat = Size

// ## Before the game

// A player's anecdote. `heirlooms` has the keys of the marked words, and is empty until then.
pub type Entry { telling: Telling, heirlooms: List<Text> = [] }
  claim @telling.words.size >= min_story_words
  claim @heirlooms.is_empty() or are_heirlooms(@heirlooms, @telling)

// Whether these are the keys of three different words of a story.
spec fn are_heirlooms(keys: [Text], original: Telling) -> Bool {
  keys.size == 3
    and keys[0] != keys[1]
    and keys[0] != keys[2]
    and keys[1] != keys[2]
    and every key in keys {
      any word in original.words { word.key.value == key }
    }
}

pub fn Entry.new(text: Str) -> Entry fails Refusal {
  claim succeeds == (7 <= words.split(text).size <= 100)
  claim if succeeds { result.telling == Telling(text) and not result.is_marked() }

  telling = Telling(text)
  check_length(telling, min_story_words, max_story_words)
  Entry { telling }
}

pub fn Entry.mark(edit self, text: Str) fails Refusal {
  // **Any three different words of the story are taken, and nothing else is.**
  spec chosen = words.split(text).map(word => word.key)
  claim succeeds == are_heirlooms(chosen, @telling)
  claim @heirlooms == if succeeds { chosen } else { old @heirlooms }
  claim @telling == old @telling

  marked = words.split(text)
  for word in marked {
    if not @telling.has(word.key) { fail Refusal.not_in_story(word.text) }
  }

  [a, b, c] = marked else fail Refusal.not_three_words
  if a.key == b.key or a.key == c.key or b.key == c.key { fail Refusal.not_three_words }
  @heirlooms = [a.key, b.key, c.key]
}

pub spec fn Entry.words(self) -> Telling { @telling }

pub fn Entry.is_marked(self) -> Bool { @heirlooms.size == heirloom_count }

fn check_length(telling: Telling, fewest: Int, most: Int) fails Refusal {
  count = telling.words.size
  if count > most { fail Refusal.too_many_words(count, most) }
  if count < fewest { fail Refusal.too_few_words(count, fewest) }
}

// ## During the game

// `route` has the author and then each reteller. `tellings[i]` is by `route[i]`, so the rest of the
// route is still to come. Each stop belongs to the player who began the game with it, whoever has
// it now.
pub type Story {
  pub readonly route: List<Seat>,
  tellings: List<Telling>,
  heirlooms: List<Text>,
  owners: List<Seat>,  // of each stop on the route
  skipped: List<Seat> = [],  // the owners of the stops that have been dropped from it
  pub readonly also_sent_to: List<Seat> = [],  // those who went to bed without retelling it
}
  claim 1 <= @tellings.size <= @route.size <= 1 + max_retellers
  claim @owners.size == @route.size and @route.size + @skipped.size <= 1 + max_retellers
  // **Nobody retells their own story, or the same one twice.**
  claim every i in 0..@route.size {
    every j in 0..i { @route[i] != @route[j] }
  }
  // **Nobody who was sent a story and left it gets it again.**
  claim every seat in @also_sent_to { not @route.has(seat) }
  // **Each version is shorter than the one before.**
  claim every i in 1..@tellings.size { @tellings[i].words.size < @tellings[i - 1].words.size }
  // **The heirlooms are three different words of the original.**
  claim are_heirlooms(@heirlooms, @tellings[0])
  // However brief a reteller is, enough words are left for everyone after them.
  claim @tellings[@tellings.size - 1].words.size >= min_words + @route.size - @tellings.size

// All that a reteller gets to see.
pub data Task { received: Telling, fewest: Int, most: Int }

pub fn Story.new(entry: Entry, route: [Seat]) -> Story {
  proved require entry.is_marked()
  proved require 1 <= route.size <= 1 + max_retellers
  proved require every i in 0..route.size {
    every j in 0..i { route[i] != route[j] }
  }

  claim result.is_fresh_from(entry) and result.route == route
  claim result.owners == route and result.skipped.is_empty() and result.also_sent_to.is_empty()

  Story {
    route: copy route,
    tellings: [entry.telling],
    heirlooms: entry.heirlooms,
    owners: copy route,
  }
}

// Whether this story has the entry's words and heirlooms, and has yet to be retold.
pub spec fn Story.is_fresh_from(self, entry: Entry) -> Bool {
  @tellings == [entry.telling] and @heirlooms == entry.heirlooms
}

// Whether two copies of a story hold the same versions by the same tellers, and the same heirlooms.
pub spec fn Story.has_same_past(self, other: Story) -> Bool {
  @tellings == other.tellings
    and @heirlooms == other.heirlooms
    and every i in 0..@tellings.size { @route[i] == other.route[i] }
}

// Whether this is `before` with one more version.
pub spec fn Story.follows(self, before: Story, telling: Telling) -> Bool {
  @tellings == before.tellings + [telling]
    and @route == before.route
    and @owners == before.owners
    and @skipped == before.skipped
    and @also_sent_to == before.also_sent_to
    and @heirlooms == before.heirlooms
}

pub fn Story.next_teller(self) -> Seat? { @route.get(@tellings.size) }

pub spec fn Story.latest(self) -> Telling { @tellings[@tellings.size - 1] }

// How many retellings are still to come.
pub spec fn Story.stops_left(self) -> Int { @route.size - @tellings.size }

pub fn Story.task(self, seat: Seat) -> Task? {
  // **Only the next teller sees a story, and only its latest version.**
  claim (result is not none) == (@route.get(@tellings.size) == seat)
  claim if result is some(task) { task.received == @tellings[@tellings.size - 1] }

  // Some length is always allowed, and every allowed length is shorter than what was received.
  claim if result is some(task) { 1 <= task.fewest <= task.most < task.received.words.size }

  // The limits are those in NOTES.md.
  claim if result is some(task) {
    given = task.received.words.size
    task.most == (if given > 8 { 2 * given / 3 } else { min(6, given - 1) })
      and task.fewest == 3 + @stops_left() - 1
  }

  if @next_teller() != seat { return none }
  received = @tellings[@tellings.size - 1]
  later_tellers = @route.size - @tellings.size - 1
  Task { received, fewest: min_words + later_tellers, most: word_limit(received.words.size) }
}

// A third of the words go, until so few are left that they go one at a time. The limit doesn't
// depend on the route, so a repair can't tighten it while someone is typing.
fn word_limit(received: Size) -> Int {
  min(received - 1, max(received * 2 / 3, min_story_words - 1))
}

pub fn Story.retell(edit self, seat: Seat, telling: Telling) fails Refusal {
  // **A retelling is taken exactly when it fits the limits that its teller was shown.**
  claim succeeds
    == ((old self).task(seat) is some(task) and task.fewest <= telling.words.size <= task.most)
  claim if succeeds { @follows(old self, telling) } else { identical(self, old self) }

  task = @task(seat) else fail Refusal.nothing_to_retell
  check_length(telling, task.fewest, task.most)
  @tellings.push(telling)
}

// Whether this player has yet to retell the story.
pub fn Story.awaits(self, seat: Seat) -> Bool {
  claim result == any i in @tellings.size..@route.size { @route[i] == seat }

  @route[@tellings.size..].has(seat)
}

// Whether this player could be given a stop, without getting the story twice.
fn Story.is_new_to(self, seat: Seat) -> Bool {
  not @route.has(seat) and not @also_sent_to.has(seat)
}

// Gives the sleeper's stop, if it's still to come, to the first of `volunteers` that the story is
// new to. If there's no such player, the story skips that stop. `was_sent` says whether the sleeper
// has been sent this story.
pub fn Story.route_around(edit self, sleeper: Seat, volunteers: [Seat], was_sent: Bool = false) {
  // **A repair loses nothing that was told,** and the story no longer waits for the sleeper.
  claim @has_same_past(old self)
  claim not @awaits(sleeper)

  // Everyone else keeps their stop, and only a volunteer gains one.
  claim every seat in old @route { seat == sleeper or @route.has(seat) }
  claim every seat: Seat {
    if @awaits(seat) { (old self).awaits(seat) or volunteers.has(seat) }
  }

  // A repair adds no stop, and doesn't take the story from anyone else who has it.
  claim @stops_left() <= (old self).stops_left()
  claim if (old self).next_teller() != sleeper { @next_teller() == (old self).next_teller() }

  // The route only gets shorter if every volunteer is on it already, or has been sent the story.
  claim @route.size == old @route.size
    or volunteers.all(seat => (old @route).has(seat) or (old @also_sent_to).has(seat))
  claim @also_sent_to
    == if was_sent and (old self).awaits(sleeper) {
      old @also_sent_to + [sleeper]
    } else {
      old @also_sent_to
    }

  // Each stop still has its owner, whether it has changed hands or been skipped.
  claim if @route.size == old @route.size {
    @owners == old @owners and @skipped == old @skipped
  } else {
    (old @route).find(sleeper) is some(at)
      and @route == (old @route).without(at)
      and @owners == (old @owners).without(at)
      and @skipped == old @skipped + [(old @owners)[at]]
  }

  stop = @route.find(sleeper) else return
  if stop < @tellings.size { return }
  match volunteers.first_where(seat => @is_new_to(seat)) {
    some(substitute) => @route[stop] = substitute
    none => {
      _ = @route.remove(stop)
      @skipped.push(@owners.remove(stop))
    }
  }

  if was_sent { @also_sent_to.push(sleeper) }
}

// Gives a player back the stop that they began the game with, if it can come back.
pub fn Story.give_back(edit self, riser: Seat) {
  // **Nothing that was told changes, and the story stays with whoever has it,** or stays home.
  claim @has_same_past(old self) and @next_teller() == (old self).next_teller()
  claim @also_sent_to == old @also_sent_to
  claim every seat: Seat {
    if @awaits(seat) { (old self).awaits(seat) or seat == riser }
  }

  // **The stop comes back exactly when README.md and NOTES.md say so.**
  claim @route == (old self).route_with(riser)

  if not @is_new_to(riser) { return }
  if @owners.find(riser) is some(stop) {
    if stop > @tellings.size { @route[stop] = riser }
  } else if @skipped.find(riser) is some(at) and @has_room_for_a_teller() {
    @route.push(riser)
    @owners.push(@skipped.remove(at))
  }
}

// The route that this story should have once this player gets up.
pub spec fn Story.route_with(self, riser: Seat) -> [Seat] {
  if @route.has(riser) or @also_sent_to.has(riser) { return @route }
  match @owners.find(riser) {
    some(stop) if stop > @tellings.size => @route[..stop] + [riser] + @route[stop + 1..]
    none
      if @skipped.has(riser)
        and @next_teller() is not none
        and @latest().words.size >= 3 + @stops_left() + 1 => @route + [riser]
    else => @route
  }
}

fn Story.has_room_for_a_teller(self) -> Bool {
  to_come = @route.size - @tellings.size
  to_come > 0 and @tellings[@tellings.size - 1].words.size >= min_words + to_come + 1
}

// ## After the game

// A finished story, with nothing hidden. `tellings[i]` is by `tellers[i]`, and the first is the
// original.
pub data Tale { tellers: List<Seat>, tellings: List<Telling>, heirlooms: List<Text> }
  where 1 <= tellers.size == tellings.size

pub fn Story.tale(self) -> Tale? {
  claim (result is not none) == (@tellings.size == @route.size)
  claim if result is some(tale) {
    tale.tellers == @route and tale.tellings == @tellings and tale.heirlooms == @heirlooms
  }

  if @next_teller() is not none { return none }
  Tale { tellers: @route, tellings: @tellings, heirlooms: @heirlooms }
}
