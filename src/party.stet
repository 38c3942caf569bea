// One family's game night: who's there, and what each of them is told. Nothing here waits.
import codec
import random
import sha256
import unicode
import ./game { Game }
import ./mail { Mail, SessionId }
import ./protocol { Command }
import ./refusal { Refusal }
import ./showing { Showing }
import ./story { Entry, Seat, Task }
import ./words { Telling }

const min_players = 2
const max_players = 32
const patience = 3m  // How long the others wait for a player before they may tuck them in.

data Player {
  name: Text,
  key: Text,            // the secret that gets them their seat back
  session: SessionId?,  // none while they aren't connected
  entry: Entry? = none,
  asked_at: MonotonicTime?,  // when the game began to wait for them, or none if it isn't waiting
}

type Phase = gathering | playing(Game) | revealing(Showing)

// A player's index is their seat. Once a game starts, the list keeps its size and order.
pub type Party { code: Text, players: List<Player> = [], phase: Phase = :gathering }

pub fn Party.new(code: Str) -> Party { Party { code } }

// ## Coming and going

pub fn Party.join(edit self, edit mail: Mail, session: SessionId, name: Str, now: MonotonicTime)
    fails Refusal {
  @check_gathering()
  if @seat_named(name) is not none { fail Refusal.name_taken }
  if @players.size >= max_players { fail Refusal.party_full }
  @announce(edit mail, "{name} has joined.")
  key = codec.hex(Random.bytes(16))
  @players.push(Player { name, key, session, asked_at: now })
  mail.send(session, """
    ok: Welcome, {name}. Your party's code is {@code}.
    Others type: join {@code} NAME
    If you get cut off, type: rejoin {@code} {key}
    """)
  @prompt(edit mail, @players.size - 1)
}

// The player's old connection may only look alive, so the new one takes its place.
pub fn Party.rejoin(edit self, edit mail: Mail, session: SessionId, key: Str) fails Refusal {
  seat = @players.find_where(player => sha256.constant_time_eq(player.key, key))
    else fail Refusal.wrong_key
  if @players[seat].session.take() is some(previous) {
    mail.send_last(previous, "bye: You've rejoined from somewhere else.")
  }

  @announce(edit mail, "{@players[seat].name} is back.")
  @players[seat].session = session
  @tell(edit mail, seat, "ok: Welcome back, {@players[seat].name}.")
  @prompt(edit mail, seat)
}

pub fn Party.disconnect(edit self, edit mail: Mail, session: SessionId) {
  seat = @seat_of(session)
  @players[seat].session = none
  @announce(edit mail, "{@players[seat].name} has disconnected.")
}

// ## Commands

pub fn Party.play(
  edit self,
  edit mail: Mail,
  session: SessionId,
  command: Command,
  now: MonotonicTime,
) fails Refusal {
  seat = @seat_of(session)
  match command {
    :look => {
      @tell(edit mail, seat, @overview())
      @prompt(edit mail, seat)
    }
    :story(text) => @take_story(edit mail, seat, text, now)
    :mark(text) => @mark(edit mail, seat, text)
    :start => @start(edit mail, seat)
    :retell(text) => @retell(edit mail, seat, text)
    :bed => @go_to_bed(edit mail, seat, "{@players[seat].name} has gone to bed.")
    :tuck(name) => @tuck_in(edit mail, seat, name, now)
    :next => @reveal_next(edit mail)
    :show(number) => @tell(edit mail, seat, "reveal: {@showing().page(number)}")
    :scores(none) => @tell(edit mail, seat, "ok: {@showing().scoreboard()}")
    :scores(some(name)) => {
      scorer = @seat_named(name) else fail Refusal.no_such_player
      @tell(edit mail, seat, "ok: {@showing().ledger(scorer)}")
    }
  }

  @move_on(edit mail, now)
}

// ## Gathering

fn Party.check_gathering(self) fails Refusal {
  if @phase is not :gathering { fail Refusal.game_has_started }
}

fn Player.is_ready(self) -> Bool { @entry is some(entry) and entry.is_marked() }

fn Party.take_story(edit self, edit mail: Mail, seat: Seat, text: Str, now: MonotonicTime)
    fails Refusal {
  @check_gathering()
  @players[seat].entry = Entry(text)
  if @players[seat].asked_at is none { @players[seat].asked_at = now }
  @tell(edit mail, seat, "ok: I have your story.")
  @prompt(edit mail, seat)
}

fn Party.mark(edit self, edit mail: Mail, seat: Seat, text: Str) fails Refusal {
  @check_gathering()
  was_ready = @players[seat].is_ready()
  edit entry = @players[seat].entry else fail Refusal.no_story_yet
  entry.mark(text)
  @players[seat].asked_at = none
  @tell(edit mail, seat, "ok: Your heirlooms are locked away.")
  if was_ready { return }

  can_start = @players.size >= min_players and @players.all(player => player.is_ready())
  hint = if can_start { "If that's everyone, type: start" } else { "" }
  @announce(edit mail, "{@players[seat].name} is ready. {hint}")
}

fn Party.start(edit self, edit mail: Mail, seat: Seat) fails Refusal {
  claim succeeds
    == (old @phase is :gathering
      and old @players.size >= 2
      and (old @players).all(player => player.is_ready()))

  // **Wherever a player ends up sitting, the story from that seat is their own.**
  claim is_permutation(@players, old @players)
  claim if succeeds {
    @phase is :playing(game) and every author, player in @players {
      player.entry is some(entry) and game.has_entry(author, entry)
    }
  }

  @check_gathering()
  if @players.size < min_players { fail Refusal.too_few_players }
  unready = @players.filter(player => not player.is_ready()).map(player => player.name)
  if not unready.is_empty() { fail Refusal.not_ready(unready) }

  @tell(edit mail, seat, "ok: Here we go.")
  @announce(edit mail, "{@players[seat].name} has started the game.")

  // Routes follow the seats, so this keeps anyone from working out whose story they have.
  var rng = random.new(Random.bytes(8).load_le64(0))
  rng.shuffle(edit @players)
  @phase = :playing(Game(@players.map(player => player.entry else panic("everyone is ready"))))
}

// ## Playing

fn Party.retell(edit self, edit mail: Mail, seat: Seat, text: Str) fails Refusal {
  :playing(game) = edit @phase else fail Refusal.nothing_to_retell
  game.retell(seat, Telling(text))
  left = game.tasks_left(seat)
  @players[seat].asked_at = none
  outlook = if left == 0 { "That was your last." } else { "You have {left} more to come." }
  @tell(edit mail, seat, "ok: Passed on. {outlook}")
}

// Hands a story to each free player who has one waiting, or ends the game if none are left.
fn Party.move_on(edit self, edit mail: Mail, now: MonotonicTime) {
  :playing(game) = @phase else return
  if game.tales() is some(tales) {
    @phase = :revealing(Showing(@players.map(player => player.name), tales))
    @announce(edit mail, "Every story is home.")
    for seat in 0..@players.size { @prompt(edit mail, seat) }
    return
  }

  for seat in 0..@players.size {
    if @players[seat].asked_at is not none or game.task(seat) is none { continue }
    @players[seat].asked_at = now
    @prompt(edit mail, seat)
  }
}

// ## Bedtime

// Before the game, a sleeper leaves the party and takes their story along. During it, their story
// stays in play, and they can still watch the reveal.
fn Party.go_to_bed(edit self, edit mail: Mail, seat: Seat, news: Str) fails Refusal {
  match edit @phase {
    :gathering => {
      sleeper = @players.remove(seat)
      if sleeper.session is some(session) { mail.send_last(session, "bye: {news} Good night!") }
      @announce(edit mail, news)
    }
    :playing(game) => {
      if not game.awake.has(seat) { fail Refusal.already_in_bed(@players[seat].name) }
      game.send_to_bed(seat)
      @players[seat].asked_at = none
      @announce(edit mail, "{news} The stories will find another way.")
    }
    :revealing(_) => fail Refusal.game_is_over
  }
}

fn Party.tuck_in(edit self, edit mail: Mail, seat: Seat, name: Str, now: MonotonicTime)
    fails Refusal {
  target = @seat_named(name) else fail Refusal.no_such_player
  sleeper = @players[target]
  if not sleeper.seems_asleep(now) { fail Refusal.still_awake(sleeper.name) }
  @go_to_bed(edit mail, target, "{@players[seat].name} has tucked {sleeper.name} in.")
}

fn Player.seems_asleep(self, now: MonotonicTime) -> Bool {
  @session is none or (@asked_at is some(asked_at) and now - asked_at >= patience)
}

// ## The reveal

fn Party.showing(self) -> read Showing fails Refusal {
  :revealing(showing) = @phase else fail Refusal.too_early_to_reveal
  showing
}

fn Party.reveal_next(edit self, edit mail: Mail) fails Refusal {
  :revealing(showing) = edit @phase else fail Refusal.too_early_to_reveal
  page = showing.advance()
  final_scores: Text? = if showing.is_over() { showing.scoreboard() } else { none }
  for seat in 0..@players.size {
    @tell(edit mail, seat, "reveal: {page}")
    if final_scores is some(scores) { @tell(edit mail, seat, "reveal: {scores}") }
    @prompt(edit mail, seat)
  }
}

// Whether the whole game has been revealed, which frees its players for another party.
pub fn Party.is_over(self) -> Bool { @phase is :revealing(showing) and showing.is_over() }

// ## What a player sees

// Tells a player what the game needs from them, if anything.
fn Party.prompt(self, edit mail: Mail, seat: Seat) {
  match @phase {
    :gathering => if @players[seat].entry is none {
      @tell(edit mail, seat, story_prompt)
    } else if not @players[seat].is_ready() {
      @tell(edit mail, seat, mark_prompt)
    }
    :playing(game) => if game.task(seat) is some(task) { @tell(edit mail, seat, task_prompt(task)) }
    :revealing(showing) => @tell(edit mail, seat, "turn: {showing.prompt()}")
  }
}

const story_prompt = """
  turn: Tell a family story in {story.min_story_words} to {story.max_story_words} words. Type: story TEXT
  """

const mark_prompt = "turn: Secretly pick three of its words as heirlooms. Type: mark A B C"

fn task_prompt(task: Task) -> Text {
  range = if task.fewest == task.most { "{task.most}" } else { "{task.fewest} to {task.most}" }
  """
    turn: Retell these {task.received.words.size} words in {range}. Type: retell TEXT
    {task.received.text}
    """
}

// The rows are sorted by name, since the order of the seats would give the routes away.
fn Party.overview(self) -> Text {
  var rows = List<List<Text>>()
  for seat, player in @players {
    rows.push([player.name, @progress(seat), if player.session is none { "away" } else { "" }])
  }

  "ok: This is party {@code}.\n{unicode.format_table(rows.sorted(), [])}"
}

fn Party.progress(self, seat: Seat) -> Text {
  match @phase {
    :gathering => if @players[seat].is_ready() { "ready" } else { "writing" }
    :playing(game) if not game.awake.has(seat) => "in bed"
    :playing(game) if game.tasks_left(seat) > 0 => "{game.tasks_left(seat)} to retell"
    :playing(_) | :revealing(_) => "done"
  }
}

// ## Finding and telling players

fn Party.seat_of(self, session: SessionId) -> Seat {
  @players.find_where(player => player.session == session)
    else panic("the hub only passes on this party's sessions")
}

fn Party.seat_named(self, name: Str) -> Seat? {
  @players.find_where(player => unicode.name_key(player.name) == unicode.name_key(name))
}

fn Party.tell(self, edit mail: Mail, seat: Seat, message: Str) {
  if @players[seat].session is some(session) { mail.send(session, message) }
}

fn Party.announce(self, edit mail: Mail, news: Str) {
  for seat in 0..@players.size { @tell(edit mail, seat, "news: {news}") }
}
