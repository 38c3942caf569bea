// What `look` shows: how far each player has got, and what the game needs from the one who asks.
part of party

fn Party.prompt(self, edit mail: Mail, seat: Seat) {
  if @prompt_for(seat) is some(prompt) { @tell(edit mail, seat, prompt) }
}

// What the game needs from a player, if anything.
fn Party.prompt_for(self, seat: Seat) -> Text? {
  match @phase {
    :gathering if @players[seat].entry is none => story_prompt
    :gathering => if @players[seat].is_ready() { none } else { mark_prompt }
    :playing(game) => task_prompt(try game.task(seat))
    :revealing(showing) => "turn: {showing.prompt()}"
  }
}

// The rows are sorted by name, since the order of the seats would give the routes away.
fn Party.overview(self) -> Text {
  "ok: This is party {@code}.\n{unicode.format_table(@overview_rows().sorted(), [])}"
}

fn Party.overview_rows(self) -> List<List<Text>> {
  List.filled_by(@players.size, seat => {
    player = @players[seat]
    [player.name, @progress(seat), if player.session is none { "away" } else { "" }]
  })
}

fn Party.progress(self, seat: Seat) -> Text {
  match @phase {
    :gathering => if @players[seat].is_ready() { "ready" } else { "writing" }
    :playing(game) if not game.awake.has(seat) => "in bed"
    :playing(game) if game.tasks_left(seat) > 0 => "{game.tasks_left(seat)} to retell"
    :playing(_) | :revealing(_) => "done"
  }
}
