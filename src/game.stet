// All the stories of one game. There are no rounds: a story moves on as soon as it's retold.
import ./refusal { Refusal }
import ./routes
import ./story { Entry, Seat, Story, Tale, Task }
import ./words { Telling }

// `stories` is a queue. A player works on the first story that waits for them, and a story that
// changes hands goes to the back, so it never displaces one that somebody is reading.
pub type Game { stories: List<Story>, pub readonly awake: List<Seat> }
  // **No story waits for someone who has gone to bed.**
  claim every story in @stories {
    every seat: Seat {
      if story.awaits(seat) { @awake.has(seat) }
    }
  }

// The entry at each index is by the player in that seat.
pub fn Game.new(entries: [Entry]) -> Game {
  proved require every entry in entries { entry.is_marked() }

  // **A new game has one story for each player, which is the one that they entered.**
  claim result.stories.size == entries.size
  claim every author, entry in entries { result.has_entry(author, entry) }
  claim every author, story in result.stories { story.route == routes.plan(author, entries.size) }
  claim result.awake == range_list(0, entries.size)

  var stories = List<Story>()
  for author, entry in entries {
    stories.push(Story(entry, routes.plan(author, entries.size)))
  }

  Game { stories, awake: List.filled_by(entries.size, seat => seat) }
}

// Whether this entry is in a new game, under its author's name.
pub spec fn Game.has_entry(self, author: Int, entry: Entry) -> Bool {
  @stories.get(author) is some(story) and story.route[0] == author and story.is_fresh_from(entry)
}

fn Game.find_story_for(self, seat: Seat) -> Size? {
  @stories.find_where(story => story.next_teller() == seat)
}

pub fn Game.task(self, seat: Seat) -> Task? {
  // **A player is shown a story exactly when one waits for them,** and only as it allows.
  claim (result is none) == @stories.all(story => story.next_teller() != seat)
  claim if result is not none { @stories.any(story => story.task(seat) == result) }
  claim result?.received == version_for(@stories, seat)

  @stories[try @find_story_for(seat)].task(seat)
}

// The latest version of the first story in a queue that waits for this player.
spec fn version_for(queue: [Story], seat: Seat) -> Telling? {
  queue[try queue.find_where(story => story.next_teller() == seat)].latest()
}

// Whether this player still has the version that they had in `before`, if they had one.
spec fn Game.still_shows(self, before: Game, seat: Seat) -> Bool {
  held = version_for(before.stories, seat)
  held is none or version_for(@stories, seat) == held
}

// How many retellings are still to come, in all the stories.
spec fn Game.stops_left(self) -> Int { @stories.sum(story => story.stops_left()) }

// **A game can always finish.** Until it has, someone who's awake has a story that they can retell,
// and then there's one stop fewer.
pub proof fn is_never_stuck(game: Game) {
  claim if game.stops_left() > 0 {
    any seat in game.awake { game.task(seat) is not none }
  }

  claim game.stops_left() >= 0
  claim (game.stops_left() == 0) == (game.tales() is not none)

  if game.stories.first_where(story => story.stops_left() > 0) is some(story)
      and story.next_teller() is some(seat) {
    prove story.awaits(seat)
  }
}

pub fn Game.retell(edit self, seat: Seat, telling: Telling) fails Refusal {
  claim succeeds
    == ((old self).task(seat) is some(task) and task.fewest <= telling.words.size <= task.most)
  claim if fails { identical(self, old self) }
  claim @awake == old @awake
  claim if succeeds { @stops_left() == (old self).stops_left() - 1 }

  // **Nobody's story is swapped while they're reading it.**
  claim every other: Seat { other == seat or @still_shows(old self, other) }

  // The retelling is added to the story that its teller was shown, and no other story changes.
  claim if succeeds {
    any i in 0..old @stories.size {
      (old @stories)[i].task(seat) == (old self).task(seat)
        and @stories[..@stories.size - 1] == (old @stories).without(i)
        and @stories[@stories.size - 1].follows((old @stories)[i], telling)
    }
  }

  at = @find_story_for(seat) else fail Refusal.nothing_to_retell
  var story = @stories[at]
  story.retell(seat, telling)
  _ = @stories.remove(at)
  @stories.push(story)
}

// Takes a player off every route. Each of their stops goes to the least busy player who could take
// it. `was_sent` says whether they've been sent the story that they hold, if they hold one.
pub fn Game.send_to_bed(edit self, sleeper: Seat, was_sent: Bool) {
  claim @awake == (old @awake).filter(seat => seat != sleeper)
  claim @stops_left() <= (old self).stops_left()
  claim every other: Seat { other == sleeper or @still_shows(old self, other) }

  // **Nothing that was told is lost,** not even the sleeper's own story.
  claim @stories.size == old @stories.size
  claim every before in old @stories {
    any after in @stories { after.has_same_past(before) }
  }

  // **The story that they held keeps a record that it was sent to them,** and so never comes back.
  claim if was_sent and (old self).find_story_for(sleeper) is some(at) {
    any after in @stories {
      after.has_same_past((old @stories)[at]) and after.also_sent_to.has(sleeper)
    }
  }

  awake = @awake.filter(seat => seat != sleeper)
  held = @find_story_for(sleeper)
  var stayed = List<Story>(), handed_on = List<Story>()
  var workloads = Map.of(awake, seat => (seat, @tasks_left(seat)))
  for at, story in @stories {
    invariant stayed.sum(each => each.stops_left()) + handed_on.sum(each => each.stops_left())
      <= @stories[..at].sum(each => each.stops_left())
    invariant every each in stayed + handed_on {
      every seat: Seat {
        if each.awaits(seat) { awake.has(seat) }
      }
    }

    invariant every other: Seat {
      other == sleeper or version_for(stayed, other) == version_for(@stories[..at], other)
    }

    invariant if was_sent and held is some(own) and own < at {
      any after in handed_on {
        after.has_same_past(@stories[own]) and after.also_sent_to.has(sleeper)
      }
    }

    var repaired = story
    repaired.route_around(
      sleeper,
      awake.sorted_by(seat => workloads[seat]),
      was_sent and held == at,
    )
    for seat in repaired.route {
      if not story.route.has(seat) { workloads[seat] += 1 }
    }

    if story.next_teller() == sleeper { handed_on.push(repaired) } else { stayed.push(repaired) }
  }

  self = Game { stories: stayed + handed_on, awake }
}

// Gets a sleeper up, with as many of their own stops as can come back.
pub fn Game.wake(edit self, riser: Seat) fails Refusal {
  claim if (old @awake).has(riser) { fails :already_awake } else { succeeds }
  claim if fails { identical(self, old self) }
  claim every seat: Seat {
    @awake.has(seat) == ((old @awake).has(seat) or seat == riser)
  }

  // **Getting up takes no story from anyone, and changes nothing that was told.**
  claim every seat: Seat {
    version_for(@stories, seat) == version_for(old @stories, seat)
  }

  claim @stories.size == old @stories.size and every at, before in old @stories {
    @stories[at].has_same_past(before)
      and @stories[at].next_teller() == before.next_teller()
      and @stories[at].also_sent_to == before.also_sent_to
      and if succeeds { @stories[at].route == before.route_with(riser) }
  }

  if @awake.has(riser) { fail Refusal.already_awake }
  @awake.push(riser)
  @awake.sort()  // Of two who are equally busy, the lower seat takes a sleeper's stop.
  for edit story in @stories { story.give_back(riser) }
}

// How many retellings this player has yet to write.
pub fn Game.tasks_left(self, seat: Seat) -> Size { @stories.count(story => story.awaits(seat)) }

// Returns every story in full, once there's nothing left to retell.
pub fn Game.tales(self) -> List<Tale>? {
  // **Nothing is revealed while any story is still on its way.**
  claim (result is not none) == @stories.all(story => story.next_teller() is none)
  claim if result is some(tales) {
    tales.size == @stories.size and every i in 0..tales.size { @stories[i].tale() == tales[i] }
  }

  var tales = List<Tale>()
  for story in @stories { tales.push(try story.tale()) }
  tales
}

// Whether two games have got just as far, whatever their words and heirlooms are.
pub spec fn Game.looks_like(self, other: Game) -> Bool {
  @awake == other.awake and @stories.size == other.stories.size and every at, story in @stories {
    story.route == other.stories[at].route and story.stops_left() == other.stories[at].stops_left()
  }
}

pub proof fn Game.has_same_workloads(self, other: Game, seat: Seat) {
  require @looks_like(other)
  claim @tasks_left(seat) == other.tasks_left(seat)
  claim (@task(seat) is none) == (other.task(seat) is none)
  claim (@tales() is none) == (other.tales() is none)
}
