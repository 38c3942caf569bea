// Proves that, until the reveal, nothing that a player is sent depends on a secret. Nothing calls
// this code. Each proof does one thing to two parties that look alike to a viewer, though their
// heirlooms and their other stories may be anything at all. The viewer gets the same mail from
// both, and the parties still look alike, so the same goes for whatever happens next.
//
// Where a game moves on, the proofs suppose that it has got as far in both, and that the same
// version now waits for the viewer. secrets.tests checks that the routes don't depend on a secret,
// apart from whether a story has words enough for a stop to come back.
part of party

// ## What may be known

// Of the two parties' stories, only the version that's for the viewer to retell has to be the same.
spec fn Party.looks_like(self, other: Party, viewer: SessionId) -> Bool {
  @has_same_players(other) and @has_same_progress(other, viewer)
}

spec fn Party.has_same_players(self, other: Party) -> Bool {
  @code == other.code
    and @seed == other.seed
    and (@phase is :gathering) == (other.phase is :gathering)
    and @players.size == other.players.size
    and every seat, player in @players { player.looks_like(other.players[seat]) }
}

// This leaves out the words and heirlooms of their entry.
spec fn Player.looks_like(self, other: Player) -> Bool {
  @name == other.name
    and @key == other.key
    and @session == other.session
    and @readiness_since == other.readiness_since
    and @turn == other.turn
    and (@entry is none) == (other.entry is none)
    and @entry?.is_marked() == other.entry?.is_marked()
}

spec fn Party.has_same_progress(self, other: Party, viewer: SessionId) -> Bool {
  match (@phase, other.phase) {
    (:gathering, :gathering) => true
    (:playing(game), :playing(twin)) => game.looks_like(twin) and every seat, player in @players {
      if player.session == viewer { game.task(seat) == twin.task(seat) }
    }
    (:revealing(showing), :revealing(twin)) => showing.looks_like(twin)
    else => false
  }
}

// ## Two runs

// A party, with the mail and any refusal that came of doing something to it.
data Run { party: Party, mail: Mail, refusal: Refusal? }

fn Run.join(edit self, session: SessionId, name: Str, key: Str, now: MonotonicTime) {
  @party.join(edit @mail, session, name, key, now) catch refusal { @refusal = refusal }
}

fn Run.rejoin(edit self, session: SessionId, key: Str) {
  @party.rejoin(edit @mail, session, key) catch refusal { @refusal = refusal }
}

fn Run.carry_out(edit self, seat: Seat, command: Command, now: MonotonicTime) {
  @party.carry_out(edit @mail, seat, command, now) catch refusal { @refusal = refusal }
}

pub type Twins { a: Run, b: Run, viewer: SessionId, now: MonotonicTime }

spec fn Twins.look_alike(self) -> Bool {
  @a.party.looks_like(@b.party, @viewer) and @a.mail.to(@viewer) == @b.mail.to(@viewer)
}

// Where each proof starts: the twins look alike, nothing has been refused, and it's before the
// reveal.
spec fn Twins.are_ready(self) -> Bool {
  @look_alike()
    and @a.refusal is none
    and @b.refusal is none
    and @a.party.phase is not :revealing(_)
}

spec fn Twins.are_in_step(self) -> Bool { @a.party.has_same_progress(@b.party, @viewer) }

// Others can see whether a line was taken, though not what it said.
spec fn Twins.fared_alike(self) -> Bool { (@a.refusal is none) == (@b.refusal is none) }

fn Twins.carry_out(edit self, seat: Seat, in_a: Command, in_b: Command) {
  @a.carry_out(seat, in_a, @now)
  @b.carry_out(seat, in_b, @now)
}

// ## Coming and going

pub fn Twins.join(edit self, session: SessionId, name: Str, key: Str) -> ProofOnly<Bool> {
  proved require @are_ready()
  claim result

  @a.join(session, name, key, @now)
  @b.join(session, name, key, @now)
  proof_only(@a.refusal == @b.refusal and @look_alike())
}

pub fn Twins.rejoin(edit self, session: SessionId, key: Str) -> ProofOnly<Bool> {
  proved require @are_ready()
  claim result

  @a.rejoin(session, key)
  @b.rejoin(session, key)
  proof_only(@a.refusal == @b.refusal and if @are_in_step() { @look_alike() })
}

pub fn Twins.disconnect(edit self, session: SessionId) -> ProofOnly<Bool> {
  proved require @are_ready()
  claim result

  @a.party.disconnect(edit @a.mail, session)
  @b.party.disconnect(edit @b.mail, session)
  proof_only(@look_alike())
}

// ## Commands

// A new command doesn't compile until it has a proof here. If a command has words, the second twin
// gets `other_text` in their place.
pub fn Twins.any_command(
  edit self,
  seat: Seat,
  command: Command,
  other_text: Text,
) -> ProofOnly<Bool> {
  proved require @are_ready() and seat < @a.party.players.size
  claim result

  match command {
    :look => @look(seat)
    :story(text) => @story(seat, text, other_text)
    :mark(text) => @mark(seat, text, other_text)
    :start => @start(seat)
    :retell(text) => @retell(seat, text, other_text)
    :bed => @bed(seat)
    :wake => @wake(seat)
    :tuck(name) => @tuck(seat, name)
    :next | :show(_) | :scores(_) | :rule(_) => @peek(seat, command)
  }
}

fn Twins.look(edit self, seat: Seat) -> ProofOnly<Bool> {
  proved require @are_ready()
  claim result

  proof overview_is_public(@a.party, @b.party, @viewer)
  @carry_out(seat, :look, :look)
  proof_only(@a.refusal == @b.refusal and @look_alike())
}

fn Twins.story(edit self, seat: Seat, text: Text, other_text: Text) -> ProofOnly<Bool> {
  proved require @are_ready()
  claim result

  @carry_out(seat, :story(text), :story(other_text))
  proof_only(
    (if @fared_alike() { @look_alike() }) and if text == other_text { @a.refusal == @b.refusal }
  )
}

// A refusal goes only to the player who typed the line, so it may depend on their own story.
fn Twins.mark(edit self, seat: Seat, text: Text, other_text: Text) -> ProofOnly<Bool> {
  proved require @are_ready() and seat < @a.party.players.size
  claim result

  spec knows_the_same = text == other_text
    and @a.party.players[seat].entry?.words() == @b.party.players[seat].entry?.words()
  @carry_out(seat, :mark(text), :mark(other_text))
  proof_only(
    (if @fared_alike() { @look_alike() }) and if knows_the_same { @a.refusal == @b.refusal }
  )
}

fn Twins.start(edit self, seat: Seat) -> ProofOnly<Bool> {
  proved require @are_ready()
  claim result

  spec a = @a.party
  spec b = @b.party
  prove a.is_present(@viewer) == b.is_present(@viewer)
  proof same_are_unready(a.players, b.players)
  prove if seat < a.players.size { a.players[seat].looks_like(b.players[seat]) }
  prove a.players.all(player => player.is_ready()) == b.players.all(player => player.is_ready())
  prove every place in seating(a.seed, a.players.size) {
    a.players[place].looks_like(b.players[place])
  }

  @carry_out(seat, :start, :start)
  prove @a.refusal == @b.refusal
  prove @a.party.has_same_players(@b.party)
  prove @a.mail.to(@viewer) == @b.mail.to(@viewer)
  proof_only(@a.refusal == @b.refusal and if @are_in_step() { @look_alike() })
}

// Here a refusal may depend on the version that the player was handed.
fn Twins.retell(edit self, seat: Seat, text: Text, other_text: Text) -> ProofOnly<Bool> {
  proved require @are_ready()
  claim result

  spec knows_the_same = text == other_text and @a.party.task(seat) == @b.party.task(seat)
  @carry_out(seat, :retell(text), :retell(other_text))
  prove if knows_the_same { @a.refusal == @b.refusal }
  prove if @fared_alike() { @a.party.has_same_players(@b.party) }
  proof if @a.party.phase is :playing(game)
      and @b.party.phase is :playing(twin)
      and game.looks_like(twin) {
    game.has_same_workloads(twin, seat)
  }

  prove if @fared_alike() and @are_in_step() { @a.mail.to(@viewer) == @b.mail.to(@viewer) }
  proof_only(
    (if @fared_alike() and @are_in_step() { @look_alike() })
      and if knows_the_same { @a.refusal == @b.refusal }
  )
}

fn Twins.bed(edit self, seat: Seat) -> ProofOnly<Bool> {
  proved require @are_ready()
  claim result

  @carry_out(seat, :bed, :bed)
  prove @a.refusal == @b.refusal
  prove @a.party.has_same_players(@b.party)
  prove @a.party.is_present(@viewer) == @b.party.is_present(@viewer)
  proof_only(@a.refusal == @b.refusal and if @are_in_step() { @look_alike() })
}

fn Twins.wake(edit self, seat: Seat) -> ProofOnly<Bool> {
  proved require @are_ready() and seat < @a.party.players.size
  claim result

  spec a = @a.party
  spec b = @b.party
  spec a_mail = @a.mail
  spec b_mail = @b.mail
  spec own = a.players.find_where(player => player.session == @viewer)
  prove a.is_present(@viewer) == (own is not none)
  prove b.is_present(@viewer) == (own is not none)
  prove if own is some(at) {
    b.players[at].session == @viewer and a.task(at) == b.task(at)
  }

  prove if seat < a.players.size { a.players[seat].name == b.players[seat].name }
  @carry_out(seat, :wake, :wake)
  prove @a.refusal == @b.refusal
  prove @a.party.has_same_players(@b.party)
  prove if @are_in_step() and own is some(at) { @a.party.task(at) == @b.party.task(at) }
  prove if own is none { @a.mail.to(@viewer) == @b.mail.to(@viewer) }
  prove if own is some(at) and @a.party.task(at) == @b.party.task(at) {
    @a.mail.to(@viewer) == @b.mail.to(@viewer)
  } by {
    if @a.refusal is none and own is some(holder) {
      news = on_the_wire("news: {a.players[seat].name} is up again.")
      prove news == on_the_wire("news: {@b.party.players[seat].name} is up again.")
      if @a.party.task(holder) is some(task) and task.fewest != a.task(holder)?.fewest {
        prove @a.mail.adds_both(a_mail, @viewer, news, on_the_wire(task_prompt(task)))
        prove @b.mail.adds_both(b_mail, @viewer, news, on_the_wire(task_prompt(task)))
      } else {
        prove @a.mail.adds(a_mail, @viewer, news)
        prove @b.mail.adds(b_mail, @viewer, news)
      }
    }
  }

  proof_only(@a.refusal == @b.refusal and if @are_in_step() { @look_alike() })
}

fn Twins.tuck(edit self, seat: Seat, name: Text) -> ProofOnly<Bool> {
  proved require @are_ready()
  claim result

  spec a = @a.party
  spec b = @b.party
  prove a.seat_named(name) == b.seat_named(name)
  prove if a.seat_named(name) is some(target) { a.players[target].looks_like(b.players[target]) }
  prove if seat < a.players.size { a.players[seat].looks_like(b.players[seat]) }
  prove a.is_present(@viewer) == b.is_present(@viewer)
  @carry_out(seat, :tuck(name), :tuck(name))
  prove @a.refusal == @b.refusal
  prove @a.party.has_same_players(@b.party)
  prove @a.party.is_present(@viewer) == @b.party.is_present(@viewer)
  prove @a.mail.to(@viewer) == @b.mail.to(@viewer)
  proof_only(@a.refusal == @b.refusal and if @are_in_step() { @look_alike() })
}

fn Twins.peek(edit self, seat: Seat, command: Command) -> ProofOnly<Bool> {
  proved require @are_ready() and command is :next | :show(_) | :scores(_) | :rule(_)
  claim result

  @carry_out(seat, command, command)
  proof_only(@a.refusal is not none and @a.refusal == @b.refusal and @look_alike())
}

// This follows each command that isn't refused.
pub fn Twins.move_on(edit self) -> ProofOnly<Bool> {
  proved require @are_ready()
  claim result

  spec a = @a.party
  spec b = @b.party
  proof has_same_workloads(a, b, @viewer)
  spec seat = a.players.find_where(player => player.session == @viewer)
  prove a.is_present(@viewer) == (seat is not none)
  prove b.is_present(@viewer) == (seat is not none)
  prove if seat is some(own) {
    b.players[own].session == @viewer
      and a.task(own) == b.task(own)
      and a.players[own].turn == b.players[own].turn
  }

  @a.party.move_on(edit @a.mail, @now)
  @b.party.move_on(edit @b.mail, @now)
  prove @are_in_step()
  prove @a.mail.to(@viewer) == @b.mail.to(@viewer)
  proof_only(@look_alike())
}

// ## Lemmas

proof fn has_same_workloads(a: Party, b: Party, viewer: SessionId) {
  require a.looks_like(b, viewer)
  claim if a.phase is :playing(game) and b.phase is :playing(twin) {
    (game.tales() is none) == (twin.tales() is none)
      and every seat: Seat { (game.task(seat) is none) == (twin.task(seat) is none) }
  }

  if a.phase is :playing(game) and b.phase is :playing(twin) {
    prove every seat: Seat { (game.task(seat) is none) == (twin.task(seat) is none) } by {
      game.has_same_workloads(twin, seat)
    }

    game.has_same_workloads(twin, 0)
  }
}

proof fn overview_is_public(a: Party, b: Party, viewer: SessionId) {
  require a.looks_like(b, viewer)
  claim a.overview() == b.overview()

  prove every seat in 0..a.players.size { a.progress(seat) == b.progress(seat) } by {
    if a.phase is :playing(game) and b.phase is :playing(twin) {
      // A row shows only whether its player is awake, and how much they have left.
      game.has_same_workloads(twin, seat)
    }
  }
}

proof fn same_are_unready(a: [Player], b: [Player]) {
  require a.size == b.size, every seat, player in a { player.looks_like(b[seat]) }
  claim a.filter(player => not player.is_ready()).map(player => player.name)
    == b.filter(player => not player.is_ready()).map(player => player.name)

  if a.size > 0 { same_are_unready(a[..a.size - 1], b[..b.size - 1]) }
}
