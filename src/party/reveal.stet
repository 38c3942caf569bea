// Passes the reveal's commands to the Showing, and tells the players what came of them.
part of party

fn Party.showing(self) -> read Showing fails Refusal {
  :revealing(showing) = @phase else fail Refusal.too_early_to_reveal
  showing
}

fn Party.reveal_next(edit self, edit mail: Mail) fails Refusal {
  :revealing(showing) = edit @phase else fail Refusal.too_early_to_reveal
  page = showing.advance()
  final_scores: Text? = if showing.is_over() { showing.scoreboard() } else { none }
  @tell_everyone(edit mail, "reveal: {page}")
  if final_scores is some(scores) { @tell_everyone(edit mail, "reveal: {scores}") }
  for seat in 0..@players.size { @prompt(edit mail, seat) }
}

fn Party.rule(edit self, edit mail: Mail, seat: Seat, motion: Motion) fails Refusal {
  connected = @players.map(player => player.session is not none)
  :revealing(showing) = edit @phase else fail Refusal.too_early_to_reveal
  news = showing.rule(seat, motion, connected)
  @announce(edit mail, "{news}\n{showing.scoreboard()}")
}
