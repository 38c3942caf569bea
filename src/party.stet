// One family's game night: who's there, and what each of them is told. Nothing here waits, and
// the hub supplies the time and anything random.
part privacy

import random
import sha256
import unicode
import ./game { Game }
import ./mail { Mail, SessionId, on_the_wire }
import ./protocol { Command, Motion, Request }
import ./refusal { Refusal }
import ./showing { Showing }
import ./story { Entry, Seat, Task }
import ./words { Telling, spelling_key }

const min_players = 2
const max_players = 32
const patience = 3m  // How long the others wait for a player before they may tuck them in.

data Player {
  name: Text,
  key: Text,            // the secret that gets them their seat back
  session: SessionId?,  // none while they aren't connected
  entry: Entry? = none,
  asked_at: MonotonicTime?,  // when the game began to wait for them, or none if it isn't waiting
  ready_at: MonotonicTime? = none,  // when they became ready to start, or none if they aren't
  missed_turn: Bool = false,  // whether they've been away ever since they were last handed a story
}

type Phase = gathering | playing(Game) | revealing(Showing)

// A player's index is their seat. Once a game starts, the list keeps its size and order.
// `seed` decides the seating, so no player may learn it.
pub type Party { code: Text, seed: u64, players: List<Player> = [], phase: Phase = :gathering }
  // **No connection has two seats,** which would show it the stories of both.
  claim every i in 0..@players.size {
    every j in 0..i {
      @players[i].session is none or @players[i].session != @players[j].session
    }
  }
  // Nobody counts as asked who has nothing to do. They'd be passed over when a story came.
  claim every seat, player in @players {
    if player.asked_at is not none {
      match @phase {
        :gathering => not player.is_ready()
        :playing(game) => game.task(seat) is not none
        :revealing(_) => false
      }
    }
  }

pub fn Party.new(code: Str, seed: u64) -> Party { Party { code, seed } }

// ## Coming and going

pub fn Party.join(
  edit self,
  edit mail: Mail,
  session: SessionId,
  name: Str,
  key: Str,
  now: MonotonicTime,
) fails Refusal {
  require @players.all(player => player.session != session)

  @check_gathering()
  if @seat_named(name) is not none { fail Refusal.name_taken }
  if @players.size >= max_players { fail Refusal.party_full }
  @announce(edit mail, "{name} has joined.")
  @players.push(Player { name, key, session, asked_at: now })
  mail.send(session, """
    ok: Welcome, {name}. Your party's code is {@code}.
    Others type: join {@code} NAME
    If you get cut off, type: rejoin {@code} {key}
    """)
  @prompt(edit mail, @players.size - 1)
}

// The player's old connection may only look alive, so the new one takes its place.
pub fn Party.rejoin(edit self, edit mail: Mail, session: SessionId, key: Str) fails Refusal {
  require @players.all(player => player.session != session)

  seat = @seat_with_key(key) else fail Refusal.wrong_key
  if @players[seat].session.take() is some(previous) {
    mail.send_last(previous, "bye: You've rejoined from somewhere else.")
  }

  @announce(edit mail, "{@players[seat].name} is back.")
  @players[seat].session = session
  @players[seat].missed_turn = false
  is_in_bed = @phase is :playing(game) and not game.awake.has(seat)
  hint = if is_in_bed { "You're in bed. To get up, type: wake" } else { "" }
  @tell(edit mail, seat, "ok: Welcome back, {@players[seat].name}.\n{hint}")
  @prompt(edit mail, seat)
}

pub fn Party.disconnect(edit self, edit mail: Mail, session: SessionId) {
  seat = @seat_of(session)
  @players[seat].session = none
  @announce(edit mail, "{@players[seat].name} has disconnected.")
}

// ## Commands

pub fn Party.play(
  edit self,
  edit mail: Mail,
  session: SessionId,
  command: Command,
  now: MonotonicTime,
) fails Refusal {
  // privacy.stet has a proof about each of these two.
  claim never uses Mail.send except [Party.carry_out, Party.move_on]
  claim never uses Mail.send_shared except [Party.carry_out, Party.move_on]
  claim never uses Mail.send_last except [Party.carry_out]

  // **Whoever has a new story to retell is told so,** whatever the command and whoever typed it.
  claim if succeeds {
    every seat, player in @players {
      if player.session is some(reader) and @task(seat) is some(task) {
        was_told = (old self).task(seat)?.received == task.received
          and not (reader == session and command is :retell(_))
        was_told or mail.ends_with(reader, on_the_wire(task_prompt(task)))
      }
    }
  }

  @carry_out(edit mail, @seat_of(session), command, now)
  @move_on(edit mail, now)
}

fn Party.carry_out(edit self, edit mail: Mail, seat: Seat, command: Command, now: MonotonicTime)
    fails Refusal {
  // Whoever still counts as asked has the version that they had, and hasn't just retold it.
  claim if succeeds {
    every at, player in @players {
      if player.asked_at is not none and @task(at) is some(task) {
        (old self).task(at)?.received == task.received
          and not (at == seat and command is :retell(_))
      }
    }
  }

  // **A command that a full server still takes stores no story or heirloom, and starts no game.**
  claim if old @phase is :gathering and not Request.play(command).adds_data() {
    @phase is :gathering and @players.size <= old @players.size and every player in @players {
      any before in old @players { player.entry == before.entry }
    }
  }

  match command {
    :look => {
      @tell(edit mail, seat, @overview())
      @prompt(edit mail, seat)
    }
    :story(text) => @take_story(edit mail, seat, text, now)
    :mark(text) => @mark(edit mail, seat, text, now)
    :start => @start(edit mail, seat)
    :retell(text) => @retell(edit mail, seat, text)
    :bed => @go_to_bed(edit mail, seat, "{@players[seat].name} has gone to bed.")
    :wake => @wake(edit mail, seat)
    :tuck(name) => @tuck_in(edit mail, seat, name, now)
    :next => @reveal_next(edit mail)
    :show(number) => @tell(edit mail, seat, "reveal: {@showing().page(number)}")
    :scores(none) => @tell(edit mail, seat, "ok: {@showing().scoreboard()}")
    :scores(some(name)) => {
      scorer = @seat_named(name) else fail Refusal.no_such_player
      @tell(edit mail, seat, "ok: {@showing().ledger(scorer)}")
    }
    :rule(motion) => @rule(edit mail, seat, motion)
  }
}

// ## Gathering

fn Party.check_gathering(self) fails Refusal {
  if @phase is not :gathering { fail Refusal.game_has_started }
}

fn Player.is_ready(self) -> Bool { @entry is some(entry) and entry.is_marked() }

fn Party.take_story(edit self, edit mail: Mail, seat: Seat, text: Str, now: MonotonicTime)
    fails Refusal {
  @check_gathering()
  @players[seat].entry = Entry(text)
  @players[seat].ready_at = none
  if @players[seat].asked_at is none { @players[seat].asked_at = now }
  @tell(edit mail, seat, "ok: I have your story.")
  @prompt(edit mail, seat)
}

fn Party.mark(edit self, edit mail: Mail, seat: Seat, text: Str, now: MonotonicTime) fails Refusal {
  @check_gathering()
  was_ready = @players[seat].is_ready()
  edit entry = @players[seat].entry else fail Refusal.no_story_yet
  entry.mark(text)
  @players[seat].asked_at = none
  @tell(edit mail, seat, "ok: Your heirlooms are locked away.")
  if was_ready { return }

  @players[seat].ready_at = now
  can_start = @players.size >= min_players and @players.all(player => player.is_ready())
  hint = if can_start { "If that's everyone, type: start" } else { "" }
  @announce(edit mail, "{@players[seat].name} is ready. {hint}")
}

fn Party.start(edit self, edit mail: Mail, seat: Seat) fails Refusal {
  claim succeeds
    == (old @phase is :gathering
      and old @players.size >= 2
      and (old @players).all(player => player.is_ready()))

  @check_gathering()
  if @players.size < min_players { fail Refusal.too_few_players }
  unready = @players.filter(player => not player.is_ready()).map(player => player.name)
  if not unready.is_empty() { fail Refusal.not_ready(unready) }

  @tell(edit mail, seat, "ok: Here we go.")
  @announce(edit mail, "{@players[seat].name} has started the game.")
  @deal()
}

// Seats the players at random, and puts their stories in play. Routes follow the seats, so the
// order of joining would otherwise say whose story anyone has.
fn Party.deal(edit self) {
  proved require @phase is :gathering and every player in @players { player.is_ready() }
  claim @code == old @code and @seed == old @seed and @players.size == old @players.size
  claim every seat, place in seating(@seed, @players.size) {
    @players[seat] == (old @players)[place]
  }

  // **Wherever a player ends up sitting, the story from that seat is their own.**
  claim is_permutation(@players, old @players)
  claim @phase is :playing(game) and every author, player in @players {
    player.entry is some(entry) and game.has_entry(author, entry)
  }

  prove every player in @players { player.asked_at is none }
  @players = rearranged(@players, seating(@seed, @players.size))
  prove every player in @players { player.asked_at is none }
  @phase = :playing(Game(@players.map(player => player.entry else panic("everyone is ready"))))
}

fn rearranged(players: [Player], places: [Int]) -> List<Player> {
  proved require is_permutation(places, range_list(0, players.size))
  claim is_permutation(result, players)
  claim result.size == places.size
    and every seat, place in places { result[seat] == players[place] }

  seated = places.map(place => players[place])
  prove identical(range_list(0, players.size).map(place => players[place]), players)
  prove identical(seated, places.map(place => players[place]))
  seated
}

// Returns, for each seat, its player's place in the order of joining.
fn seating(seed: u64, size: Size) -> List<Int> {
  claim is_permutation(result, range_list(0, size))
  claim result.size == size and every place in result { 0 <= place < size }
  claim every i in 0..size {
    every j in 0..i { result[i] != result[j] }
  }

  var rng = random.new(seed), places: List<Int> = List.filled_by(size, place => place)
  rng.shuffle(edit places)
  places
}

// ## Playing

fn Party.retell(edit self, edit mail: Mail, seat: Seat, text: Str) fails Refusal {
  :playing(game) = edit @phase else fail Refusal.nothing_to_retell
  game.retell(seat, Telling(text))
  left = game.tasks_left(seat)
  @players[seat].asked_at = none
  outlook = if left == 0 { "That was your last." } else { "You have {left} more to come." }
  @tell(edit mail, seat, "ok: Passed on. {outlook}")
}

// Hands a story to each free player who has one waiting, or ends the game if none are left.
fn Party.move_on(edit self, edit mail: Mail, now: MonotonicTime) {
  :playing(game) = @phase else return
  if game.tales() is some(tales) {
    showing = Showing(@players.map(player => player.name), game.awake, tales)
    @announce(edit mail, "Every story is home.")
    @tell_everyone(edit mail, "turn: {showing.prompt()}")
    @phase = :revealing(showing)
  } else {
    @hand_out_stories(edit mail, now)
  }
}

fn Party.hand_out_stories(edit self, edit mail: Mail, now: MonotonicTime) {
  // **Each player who is free is sent the version that waits for them, and nobody is sent more.**
  claim every seat, player in old @players {
    if player.session is some(session) {
      if player.asked_at is none and @task(seat) is some(task) {
        mail.adds(old mail, session, on_the_wire(task_prompt(task)))
      } else {
        mail.to(session) == (old mail).to(session)
      }
    }
  }

  claim every session: SessionId {
    @is_present(session) or mail.to(session) == (old mail).to(session)
  }

  claim @code == old @code and @seed == old @seed and @phase == old @phase
  claim @players.size == old @players.size
  claim every seat, player in old @players {
    is_asked = player.asked_at is none and @task(seat) is not none
    @players[seat] == if is_asked { player.asked(now) } else { player }
  }

  for seat in 0..@players.size {
    invariant every at, player in old @players {
      is_asked = at < seat and player.asked_at is none and (old self).task(at) is not none
      @players[at] == if is_asked { player.asked(now) } else { player }
    }

    invariant every at, player in old @players {
      if player.session is some(session) {
        if at < seat and player.asked_at is none and (old self).task(at) is some(task) {
          mail.adds(old mail, session, on_the_wire(task_prompt(task)))
        } else {
          mail.to(session) == (old mail).to(session)
        }
      }
    }

    if @players[seat].asked_at is not none { continue }
    task = @task(seat) else continue
    @players[seat].asked_at = now
    @players[seat].missed_turn = @players[seat].session is none
    @tell(edit mail, seat, task_prompt(task))
  }
}

spec fn Player.asked(self, now: MonotonicTime) -> Player {
  Player { ..self, asked_at: now, missed_turn: @session is none }
}

fn Party.task(self, seat: Seat) -> Task? {
  if @phase is :playing(game) { game.task(seat) } else { none }
}

// ## Bedtime

// Before the game, a sleeper leaves the party and takes their story along. During it, their story
// stays in play, and they can get up again or just watch the reveal.
fn Party.go_to_bed(edit self, edit mail: Mail, seat: Seat, news: Str) fails Refusal {
  match edit @phase {
    :gathering => {
      sleeper = @players.remove(seat)
      if sleeper.session is some(session) { mail.send_last(session, "bye: {news} Good night!") }
      @announce(edit mail, news)
    }
    :playing(game) => {
      if not game.awake.has(seat) { fail Refusal.already_in_bed(@players[seat].name) }
      game.send_to_bed(seat, has_read: not @players[seat].missed_turn)
      @players[seat].asked_at = none
      @announce(edit mail, "{news} The stories will find another way.")
    }
    :revealing(_) => fail Refusal.game_is_over
  }
}

fn Party.tuck_in(edit self, edit mail: Mail, seat: Seat, name: Str, now: MonotonicTime)
    fails Refusal {
  target = @seat_named(name) else fail Refusal.no_such_player
  sleeper = @players[target]
  has_dozed_off = @waiting_since(seat, target) is some(since) and now - since >= patience
  if sleeper.session is not none and not has_dozed_off { fail Refusal.still_awake(sleeper.name) }
  @go_to_bed(edit mail, target, "{@players[seat].name} has tucked {sleeper.name} in.")
}

// Since when one player has been waiting for another. Before the game, only someone who's ready is
// kept waiting.
fn Party.waiting_since(self, waiter: Seat, awaited: Seat) -> MonotonicTime? {
  asked_at = try @players[awaited].asked_at
  if @phase is :gathering { max(asked_at, try @players[waiter].ready_at) } else { asked_at }
}

// A longer route needs more words, so whoever holds that story is asked again. Their three minutes
// keep running.
fn Party.wake(edit self, edit mail: Mail, seat: Seat) fails Refusal {
  claim match old @phase {
    :gathering => fails :too_early_to_wake
    :playing(game) => if game.awake.has(seat) { fails :already_awake } else { succeeds }
    :revealing(_) => fails :too_late_to_wake
  }

  claim if fails {
    identical(self, old self) and identical(mail, old mail)
  } else {
    @phase is :playing(_)
  }

  // **Everyone hears the news, and just those whose range has changed are asked again.**
  claim if succeeds {
    news = on_the_wire("news: {@players[seat].name} is up again.")
    every at, player in @players {
      if player.session is some(session) {
        if @task(at) is some(task) and task.fewest != (old self).task(at)?.fewest {
          mail.adds_both(old mail, session, news, on_the_wire(task_prompt(task)))
        } else {
          mail.adds(old mail, session, news)
        }
      }
    }
  }

  claim every session: SessionId {
    @is_present(session) or mail.to(session) == (old mail).to(session)
  }

  // Nobody's three minutes start again, and nobody's story is swapped.
  claim identical(self, Party { ..old self, phase: @phase })
  claim every at: Seat { @task(at)?.received == (old self).task(at)?.received }

  fewest_before = List.filled_by(@players.size, holder => @task(holder)?.fewest)
  match edit @phase {
    :gathering => fail Refusal.too_early_to_wake
    :playing(game) => game.wake(seat)
    :revealing(_) => fail Refusal.too_late_to_wake
  }

  @announce(edit mail, "{@players[seat].name} is up again.")
  spec announced = mail
  for holder, fewest in fewest_before {
    invariant every at, player in @players {
      if player.session is some(session) {
        if at < holder and @task(at) is some(task) and task.fewest != fewest_before[at] {
          mail.adds(announced, session, on_the_wire(task_prompt(task)))
        } else {
          mail.to(session) == announced.to(session)
        }
      }
    }

    if @task(holder) is some(task) and task.fewest != fewest {
      @tell(edit mail, holder, task_prompt(task))
    }
  }
}

// ## The reveal

fn Party.showing(self) -> read Showing fails Refusal {
  :revealing(showing) = @phase else fail Refusal.too_early_to_reveal
  showing
}

fn Party.reveal_next(edit self, edit mail: Mail) fails Refusal {
  :revealing(showing) = edit @phase else fail Refusal.too_early_to_reveal
  page = showing.advance()
  final_scores: Text? = if showing.is_over() { showing.scoreboard() } else { none }
  @tell_everyone(edit mail, "reveal: {page}")
  if final_scores is some(scores) { @tell_everyone(edit mail, "reveal: {scores}") }
  for seat in 0..@players.size { @prompt(edit mail, seat) }
}

fn Party.rule(edit self, edit mail: Mail, seat: Seat, motion: Motion) fails Refusal {
  connected = @players.map(player => player.session is not none)
  :revealing(showing) = edit @phase else fail Refusal.too_early_to_reveal
  news = showing.rule(seat, motion, connected)
  @announce(edit mail, "{news}\n{showing.scoreboard()}")
}

// Whether the whole game has been revealed, which frees its players for another party.
pub fn Party.is_over(self) -> Bool { @phase is :revealing(showing) and showing.is_over() }

// How many players its game has, from the start until it's over.
pub fn Party.players_in_game(self) -> Size {
  if @phase is :gathering or @is_over() { 0 } else { @players.size }
}

// ## What a player sees

fn Party.prompt(self, edit mail: Mail, seat: Seat) {
  if @prompt_for(seat) is some(prompt) { @tell(edit mail, seat, prompt) }
}

// What the game needs from a player, if anything.
fn Party.prompt_for(self, seat: Seat) -> Text? {
  match @phase {
    :gathering if @players[seat].entry is none => story_prompt
    :gathering => if @players[seat].is_ready() { none } else { mark_prompt }
    :playing(game) => task_prompt(try game.task(seat))
    :revealing(showing) => "turn: {showing.prompt()}"
  }
}

const story_prompt = """
  turn: Tell a family story in {story.min_story_words} to {story.max_story_words} words. Type: story TEXT
  """

const mark_prompt = "turn: Secretly pick three of its words as heirlooms. Type: mark A B C"

fn task_prompt(task: Task) -> Text {
  range = if task.fewest == task.most { "{task.most}" } else { "{task.fewest} to {task.most}" }
  """
    turn: Retell these {task.received.words.size} words in {range}. Type: retell TEXT
    {task.received.text}
    """
}

// The rows are sorted by name, since the order of the seats would give the routes away.
fn Party.overview(self) -> Text {
  "ok: This is party {@code}.\n{unicode.format_table(@overview_rows().sorted(), [])}"
}

fn Party.overview_rows(self) -> List<List<Text>> {
  List.filled_by(@players.size, seat => {
    player = @players[seat]
    [player.name, @progress(seat), if player.session is none { "away" } else { "" }]
  })
}

fn Party.progress(self, seat: Seat) -> Text {
  match @phase {
    :gathering => if @players[seat].is_ready() { "ready" } else { "writing" }
    :playing(game) if not game.awake.has(seat) => "in bed"
    :playing(game) if game.tasks_left(seat) > 0 => "{game.tasks_left(seat)} to retell"
    :playing(_) | :revealing(_) => "done"
  }
}

// ## Finding and telling players

fn Party.seat_of(self, session: SessionId) -> Seat {
  @players.find_where(player => player.session == session)
    else panic("the hub only passes on this party's sessions")
}

fn Party.seat_with_key(self, key: Str) -> Seat? {
  @players.find_where(player => sha256.constant_time_eq(player.key, key))
}

pub fn Party.sessions(self) -> List<SessionId> { @players.filter_map(player => player.session) }

pub fn Party.has_key(self, key: Str) -> Bool { @seat_with_key(key) is not none }

fn Party.seat_named(self, name: Str) -> Seat? {
  @players.find_where(player => spelling_key(player.name) == spelling_key(name))
}

fn Party.tell(self, edit mail: Mail, seat: Seat, message: Str) {
  claim every session: SessionId {
    if @players[seat].session == session {
      mail.adds(old mail, session, on_the_wire(message))
    } else {
      mail.to(session) == (old mail).to(session)
    }
  }

  if @players[seat].session is some(session) { mail.send(session, message) }
}

spec fn Party.is_present(self, session: SessionId) -> Bool {
  any player in @players { player.session == session }
}

fn Party.tell_everyone(self, edit mail: Mail, message: Str) {
  claim every session: SessionId {
    if @is_present(session) {
      mail.adds(old mail, session, on_the_wire(message))
    } else {
      mail.to(session) == (old mail).to(session)
    }
  }

  text = Frozen.of(on_the_wire(message))
  for seat, player in @players {
    invariant every session: SessionId {
      if any at in 0..seat { @players[at].session == session } {
        mail.adds(old mail, session, text.value)
      } else {
        mail.to(session) == (old mail).to(session)
      }
    }

    if player.session is some(session) { mail.send_shared(session, text) }
  }
}

fn Party.announce(self, edit mail: Mail, news: Str) { @tell_everyone(edit mail, "news: {news}") }
