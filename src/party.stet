// One family's game night: who's there, and what each of them is told. Nothing here waits, and
// the hub supplies the time and anything random. This file has the state, the comings and goings,
// and the one way in for commands. Each part has the commands of one stage of the evening.
part party/lobby, party/seating, party/turns, party/bedtime, party/reveal, party/look, party/privacy

import random
import sha256
import unicode
import ./game { Game }
import ./mail { Mail, SessionId, on_the_wire }
import ./protocol { Command, Motion, Request }
import ./refusal { Refusal }
import ./showing { Showing }
import ./story { Entry, Seat, Task }
import ./words { Telling, spelling_key }

const max_players = 32

data Player {
  name: Text,
  key: Text,            // the secret that gets them their seat back
  session: SessionId?,  // none while they aren't connected
  entry: Entry? = none,
  readiness_since: MonotonicTime,  // when they joined, or last became ready or stopped being so
  turn: Turn? = none,  // none unless they've been handed a story, and have yet to retell it
}

// A player's hold on a story. It hasn't been sent if they've been away ever since it began.
data Turn { began_at: MonotonicTime, was_sent: Bool }

type Phase = gathering | playing(Game) | revealing(Showing)

// A player's index is their seat. Once a game starts, the list keeps its size and order.
// `seed` decides the seating, so no player may learn it.
pub type Party { code: Text, seed: u64, players: List<Player> = [], phase: Phase = :gathering }
  // **No connection has two seats,** which would show it the stories of both.
  claim every i in 0..@players.size {
    every j in 0..i {
      @players[i].session is none or @players[i].session != @players[j].session
    }
  }
  // Nobody has a turn without a story to retell. They'd be passed over when one came.
  claim every seat, player in @players {
    if player.turn is not none { @phase is :playing(game) and game.task(seat) is not none }
  }

pub fn Party.new(code: Str, seed: u64) -> Party { Party { code, seed } }

// Whether the whole game has been revealed, which frees its players for another party.
pub fn Party.is_over(self) -> Bool { @phase is :revealing(showing) and showing.is_over() }

// How many players its game has, from the start until it's over.
pub fn Party.players_in_game(self) -> Size {
  if @phase is :gathering or @is_over() { 0 } else { @players.size }
}

// ## Coming and going
// `join` and `rejoin` check at run time that the connection has no seat here yet. The hub sees to
// that, but no proof covers its tables, and a second seat would show a player someone else's
// stories. If the hub slipped, the check would end just that connection, and change nothing.

// allow(slow-guard): the check is explained above, and a party has at most 32 players.
pub fn Party.join(
  edit self,
  edit mail: Mail,
  session: SessionId,
  name: Str,
  key: Str,
  now: MonotonicTime,
) fails Refusal {
  require @players.all(player => player.session != session)

  @check_gathering()
  if @seat_named(name) is not none { fail Refusal.name_taken }
  if @players.size >= max_players { fail Refusal.party_full }
  @announce(edit mail, "{name} has joined.")
  @players.push(Player { name, key, session, readiness_since: now })
  mail.send(session, """
    ok: Welcome, {name}. Your party's code is {@code}.
    Others type: join {@code} NAME
    If you get cut off, type: rejoin {@code} {key}
    """)
  @prompt(edit mail, @players.size - 1)
}

// The player's old connection may only look alive, so the new one takes its place.
// allow(slow-guard): the check is explained above, and a party has at most 32 players.
pub fn Party.rejoin(edit self, edit mail: Mail, session: SessionId, key: Str) fails Refusal {
  require @players.all(player => player.session != session)

  seat = @seat_with_key(key) else fail Refusal.wrong_key
  if @players[seat].session.take() is some(previous) {
    mail.send_last(previous, "bye: You've rejoined from somewhere else.")
  }

  @announce(edit mail, "{@players[seat].name} is back.")
  @players[seat].session = session
  if edit @players[seat].turn is some(turn) { turn.was_sent = true }  // The prompt below sends it.
  is_in_bed = @phase is :playing(game) and not game.awake.has(seat)
  hint = if is_in_bed { "You're in bed. To get up, type: wake" } else { "" }
  @tell(edit mail, seat, "ok: Welcome back, {@players[seat].name}.\n{hint}")
  @prompt(edit mail, seat)
}

pub fn Party.disconnect(edit self, edit mail: Mail, session: SessionId) {
  seat = @seat_of(session)
  @players[seat].session = none
  @announce(edit mail, "{@players[seat].name} has disconnected.")
}

// ## Commands

pub fn Party.play(
  edit self,
  edit mail: Mail,
  session: SessionId,
  command: Command,
  now: MonotonicTime,
) fails Refusal {
  // privacy.stet has a proof about each of these two.
  claim never uses Mail.send except [Party.carry_out, Party.move_on]
  claim never uses Mail.send_shared except [Party.carry_out, Party.move_on]
  claim never uses Mail.send_last except [Party.carry_out]

  // **Whoever has a new story to retell is told so,** whatever the command and whoever typed it.
  claim if succeeds {
    every seat, player in @players {
      if player.session is some(reader) and @task(seat) is some(task) {
        was_told = (old self).task(seat)?.received == task.received
          and not (reader == session and command is :retell(_))
        was_told or mail.ends_with(reader, on_the_wire(task_prompt(task)))
      }
    }
  }

  @carry_out(edit mail, @seat_of(session), command, now)
  @move_on(edit mail, now)
}

fn Party.carry_out(edit self, edit mail: Mail, seat: Seat, command: Command, now: MonotonicTime)
    fails Refusal {
  // Whoever still has a turn has the version that they had, and hasn't just retold it.
  claim if succeeds {
    every at, player in @players {
      if player.turn is not none and @task(at) is some(task) {
        (old self).task(at)?.received == task.received
          and not (at == seat and command is :retell(_))
      }
    }
  }

  // **A command that a full server still takes stores no story or heirloom, and starts no game.**
  claim if old @phase is :gathering and not Request.play(command).adds_data() {
    @phase is :gathering and @players.size <= old @players.size and every player in @players {
      any before in old @players { player.entry == before.entry }
    }
  }

  match command {
    :look => {
      @tell(edit mail, seat, @overview())
      @prompt(edit mail, seat)
    }
    :story(text) => @take_story(edit mail, seat, text, now)
    :mark(text) => @mark(edit mail, seat, text, now)
    :start => @start(edit mail, seat)
    :retell(text) => @retell(edit mail, seat, text)
    :bed => @go_to_bed(edit mail, seat, "{@players[seat].name} has gone to bed.")
    :wake => @wake(edit mail, seat)
    :tuck(name) => @tuck_in(edit mail, seat, name, now)
    :next => @reveal_next(edit mail)
    :show(number) => @tell(edit mail, seat, "reveal: {@showing().page(number)}")
    :scores(none) => @tell(edit mail, seat, "ok: {@showing().scoreboard()}")
    :scores(some(name)) => {
      scorer = @seat_named(name) else fail Refusal.no_such_player
      @tell(edit mail, seat, "ok: {@showing().ledger(scorer)}")
    }
    :rule(motion) => @rule(edit mail, seat, motion)
  }
}

// ## Finding and telling players

fn Party.seat_of(self, session: SessionId) -> Seat {
  @players.find_where(player => player.session == session)
    else panic("the hub only passes on this party's sessions")
}

fn Party.seat_with_key(self, key: Str) -> Seat? {
  @players.find_where(player => sha256.constant_time_eq(player.key, key))
}

pub fn Party.sessions(self) -> List<SessionId> { @players.filter_map(player => player.session) }

pub fn Party.has_key(self, key: Str) -> Bool { @seat_with_key(key) is not none }

fn Party.seat_named(self, name: Str) -> Seat? {
  @players.find_where(player => spelling_key(player.name) == spelling_key(name))
}

fn Party.tell(self, edit mail: Mail, seat: Seat, message: Str) {
  claim every session: SessionId {
    if @players[seat].session == session {
      mail.adds(old mail, session, on_the_wire(message))
    } else {
      mail.to(session) == (old mail).to(session)
    }
  }

  if @players[seat].session is some(session) { mail.send(session, message) }
}

spec fn Party.is_present(self, session: SessionId) -> Bool {
  any player in @players { player.session == session }
}

fn Party.tell_everyone(self, edit mail: Mail, message: Str) {
  claim every session: SessionId {
    if @is_present(session) {
      mail.adds(old mail, session, on_the_wire(message))
    } else {
      mail.to(session) == (old mail).to(session)
    }
  }

  text = Frozen.of(on_the_wire(message))
  for seat, player in @players {
    invariant every session: SessionId {
      if any at in 0..seat { @players[at].session == session } {
        mail.adds(old mail, session, text.value)
      } else {
        mail.to(session) == (old mail).to(session)
      }
    }

    if player.session is some(session) { mail.send_shared(session, text) }
  }
}

fn Party.announce(self, edit mail: Mail, news: Str) { @tell_everyone(edit mail, "news: {news}") }
