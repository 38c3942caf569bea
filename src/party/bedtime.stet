// Going to bed, being tucked in and getting up again.
part of party

const patience = 3m  // How long the others wait for a player before they may tuck them in.

// Before the game, a sleeper leaves the party and takes their story along. During it, their story
// stays in play, and they can get up again or just watch the reveal.
fn Party.go_to_bed(edit self, edit mail: Mail, seat: Seat, news: Str) fails Refusal {
  match edit @phase {
    :gathering => {
      sleeper = @players.remove(seat)
      if sleeper.session is some(session) { mail.send_last(session, "bye: {news} Good night!") }
      @announce(edit mail, news)
    }
    :playing(game) => {
      if not game.awake.has(seat) { fail Refusal.already_in_bed(@players[seat].name) }
      game.send_to_bed(seat, was_sent: @players[seat].turn is some(turn) and turn.was_sent)
      @players[seat].turn = none
      @announce(edit mail, "{news} The stories will find another way.")
    }
    :revealing(_) => fail Refusal.game_is_over
  }
}

fn Party.tuck_in(edit self, edit mail: Mail, seat: Seat, name: Str, now: MonotonicTime)
    fails Refusal {
  target = @seat_named(name) else fail Refusal.no_such_player
  sleeper = @players[target]
  has_dozed_off = @waiting_since(seat, target) is some(since) and now - since >= patience
  if sleeper.session is not none and not has_dozed_off { fail Refusal.still_awake(sleeper.name) }
  @go_to_bed(edit mail, target, "{@players[seat].name} has tucked {sleeper.name} in.")
}

// Since when one player has been waiting for another. Before the game, only someone who's ready is
// kept waiting.
fn Party.waiting_since(self, waiter: Seat, awaited: Seat) -> MonotonicTime? {
  // **Nobody is waited for who has nothing to do.**
  claim if result is not none {
    if @phase is :gathering { not @players[awaited].is_ready() } else { @task(awaited) is not none }
  }

  if @phase is not :gathering { return @players[awaited].turn?.began_at }
  if not @players[waiter].is_ready() or @players[awaited].is_ready() { return none }
  max(@players[waiter].readiness_since, @players[awaited].readiness_since)
}

// A longer route needs more words, so whoever holds that story is asked again. Their three minutes
// keep running.
fn Party.wake(edit self, edit mail: Mail, seat: Seat) fails Refusal {
  claim match old @phase {
    :gathering => fails :too_early_to_wake
    :playing(game) => if game.awake.has(seat) { fails :already_awake } else { succeeds }
    :revealing(_) => fails :too_late_to_wake
  }

  claim if fails {
    identical(self, old self) and identical(mail, old mail)
  } else {
    @phase is :playing(_)
  }

  // **Everyone hears the news, and just those whose range has changed are asked again.**
  claim if succeeds {
    news = on_the_wire("news: {@players[seat].name} is up again.")
    every at, player in @players {
      if player.session is some(session) {
        if @task(at) is some(task) and task.fewest != (old self).task(at)?.fewest {
          mail.adds_both(old mail, session, news, on_the_wire(task_prompt(task)))
        } else {
          mail.adds(old mail, session, news)
        }
      }
    }
  }

  claim every session: SessionId {
    @is_present(session) or mail.to(session) == (old mail).to(session)
  }

  // Nobody's three minutes start again, and nobody's story is swapped.
  claim identical(self, Party { ..old self, phase: @phase })
  claim every at: Seat { @task(at)?.received == (old self).task(at)?.received }

  fewest_before = List.filled_by(@players.size, holder => @task(holder)?.fewest)
  match edit @phase {
    :gathering => fail Refusal.too_early_to_wake
    :playing(game) => game.wake(seat)
    :revealing(_) => fail Refusal.too_late_to_wake
  }

  @announce(edit mail, "{@players[seat].name} is up again.")
  spec announced = mail
  for holder, fewest in fewest_before {
    invariant every at, player in @players {
      if player.session is some(session) {
        if at < holder and @task(at) is some(task) and task.fewest != fewest_before[at] {
          mail.adds(announced, session, on_the_wire(task_prompt(task)))
        } else {
          mail.to(session) == announced.to(session)
        }
      }
    }

    if @task(holder) is some(task) and task.fewest != fewest {
      @tell(edit mail, holder, task_prompt(task))
    }
  }
}
