// The time before the game, in which each player tells a story and marks its heirlooms.
part of party

const min_players = 2

const story_prompt = """
  turn: Tell a family story in {story.min_story_words} to {story.max_story_words} words. Type: story TEXT
  """

const mark_prompt = "turn: Secretly pick three of its words as heirlooms. Type: mark A B C"

fn Party.check_gathering(self) fails Refusal {
  if @phase is not :gathering { fail Refusal.game_has_started }
}

fn Player.is_ready(self) -> Bool { @entry is some(entry) and entry.is_marked() }

fn Party.take_story(edit self, edit mail: Mail, seat: Seat, text: Str, now: MonotonicTime)
    fails Refusal {
  @check_gathering()
  was_ready = @players[seat].is_ready()
  @players[seat].entry = Entry(text)
  if was_ready { @players[seat].readiness_since = now }
  @tell(edit mail, seat, "ok: I have your story.")
  @prompt(edit mail, seat)
}

fn Party.mark(edit self, edit mail: Mail, seat: Seat, text: Str, now: MonotonicTime) fails Refusal {
  @check_gathering()
  was_ready = @players[seat].is_ready()
  edit entry = @players[seat].entry else fail Refusal.no_story_yet
  entry.mark(text)
  @tell(edit mail, seat, "ok: Your heirlooms are locked away.")
  if was_ready { return }

  @players[seat].readiness_since = now
  can_start = @players.size >= min_players and @players.all(player => player.is_ready())
  hint = if can_start { "If that's everyone, type: start" } else { "" }
  @announce(edit mail, "{@players[seat].name} is ready. {hint}")
}

fn Party.start(edit self, edit mail: Mail, seat: Seat) fails Refusal {
  claim succeeds
    == (old @phase is :gathering
      and old @players.size >= 2
      and (old @players).all(player => player.is_ready()))

  @check_gathering()
  if @players.size < min_players { fail Refusal.too_few_players }
  unready = @players.filter(player => not player.is_ready()).map(player => player.name)
  if not unready.is_empty() { fail Refusal.not_ready(unready) }

  @tell(edit mail, seat, "ok: Here we go.")
  @announce(edit mail, "{@players[seat].name} has started the game.")
  @deal()
}
