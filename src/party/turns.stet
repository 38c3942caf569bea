// Hands each player the story that waits for them, and takes their retelling.
part of party

fn Party.retell(edit self, edit mail: Mail, seat: Seat, text: Str) fails Refusal {
  :playing(game) = edit @phase else fail Refusal.nothing_to_retell
  game.retell(seat, Telling(text))
  left = game.tasks_left(seat)
  @players[seat].turn = none
  outlook = if left == 0 { "That was your last." } else { "You have {left} more to come." }
  @tell(edit mail, seat, "ok: Passed on. {outlook}")
}

// Hands a story to each free player who has one waiting, or ends the game if none are left.
fn Party.move_on(edit self, edit mail: Mail, now: MonotonicTime) {
  :playing(game) = @phase else return
  if game.tales() is some(tales) {
    showing = Showing(@players.map(player => player.name), game.awake, tales)
    @announce(edit mail, "Every story is home.")
    @tell_everyone(edit mail, "turn: {showing.prompt()}")
    @phase = :revealing(showing)
  } else {
    @hand_out_stories(edit mail, now)
  }
}

fn Party.hand_out_stories(edit self, edit mail: Mail, now: MonotonicTime) {
  // **Each player who is free is sent the version that waits for them, and nobody is sent more.**
  claim every seat, player in old @players {
    if player.session is some(session) {
      if player.turn is none and @task(seat) is some(task) {
        mail.adds(old mail, session, on_the_wire(task_prompt(task)))
      } else {
        mail.to(session) == (old mail).to(session)
      }
    }
  }

  claim every session: SessionId {
    @is_present(session) or mail.to(session) == (old mail).to(session)
  }

  claim @code == old @code and @seed == old @seed and @phase == old @phase
  claim @players.size == old @players.size
  claim every seat, player in old @players {
    gets_turn = player.turn is none and @task(seat) is not none
    @players[seat] == if gets_turn { player.with_turn(now) } else { player }
  }

  for seat in 0..@players.size {
    invariant every at, player in old @players {
      gets_turn = at < seat and player.turn is none and (old self).task(at) is not none
      @players[at] == if gets_turn { player.with_turn(now) } else { player }
    }

    invariant every at, player in old @players {
      if player.session is some(session) {
        if at < seat and player.turn is none and (old self).task(at) is some(task) {
          mail.adds(old mail, session, on_the_wire(task_prompt(task)))
        } else {
          mail.to(session) == (old mail).to(session)
        }
      }
    }

    if @players[seat].turn is not none { continue }
    task = @task(seat) else continue
    @players[seat].turn = Turn { began_at: now, was_sent: @players[seat].session is not none }
    @tell(edit mail, seat, task_prompt(task))
  }
}

spec fn Player.with_turn(self, now: MonotonicTime) -> Player {
  Player { ..self, turn: Turn { began_at: now, was_sent: @session is not none } }
}

fn Party.task(self, seat: Seat) -> Task? {
  if @phase is :playing(game) { game.task(seat) } else { none }
}

fn task_prompt(task: Task) -> Text {
  range = if task.fewest == task.most { "{task.most}" } else { "{task.fewest} to {task.most}" }
  """
    turn: Retell these {task.received.words.size} words in {range}. Type: retell TEXT
    {task.received.text}
    """
}
