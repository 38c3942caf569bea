// One family's game night: who's there, and what each of them is told. Nothing here waits.
import unicode
import ./mail { Mail, SessionId }
import ./protocol { Command }
import ./refusal { Refusal }

const max_players = 32

data Player {
  name: Text,
  session: SessionId?,  // none while they aren't connected
}

pub type Party { code: Text, players: List<Player> = [] }

pub fn Party.new(code: Str) -> Party { Party { code } }

// ## Coming and going

pub fn Party.join(edit self, edit mail: Mail, session: SessionId, name: Str) fails Refusal {
  if @seat_named(name) is not none { fail Refusal.name_taken }
  if @players.size >= max_players { fail Refusal.party_full }
  @announce(edit mail, "{name} has joined.")
  @players.push(Player { name, session })
  mail.send(session, "ok: Welcome, {name}. Your party's code is {@code}.")
}

pub fn Party.disconnect(edit self, edit mail: Mail, session: SessionId) {
  seat = @seat_of(session)
  @players[seat].session = none
  @announce(edit mail, "{@players[seat].name} has lost their connection.")
}

// ## Commands

pub fn Party.play(edit self, edit mail: Mail, session: SessionId, command: Command) {
  seat = @seat_of(session)
  match command {
    :look => @tell(edit mail, seat, @overview())
  }
}

fn Party.overview(self) -> Text {
  rows: List<List<Text>> =
    @players.map(player => [player.name, if player.session is none { "away" } else { "" }])
  "ok: This is party {@code}.\n{unicode.format_table(rows.sorted(), [])}"
}

// ## Finding and telling players

fn Party.seat_of(self, session: SessionId) -> Size {
  @players.find_where(player => player.session == session)
    else panic("the hub only passes on this party's sessions")
}

fn Party.seat_named(self, name: Str) -> Size? {
  @players.find_where(player => unicode.name_key(player.name) == unicode.name_key(name))
}

fn Party.tell(self, edit mail: Mail, seat: Size, message: Str) {
  if @players[seat].session is some(session) { mail.send(session, message) }
}

fn Party.announce(self, edit mail: Mail, news: Str) {
  for seat in 0..@players.size { @tell(edit mail, seat, "news: {news}") }
}
