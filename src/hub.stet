// The state that all connections share: the parties, and each connection's outbox. A change runs on
// a draft, so if it's refused or panics, the state stays as it was and the other connections carry
// on.
import codec
import shared_state { SharedState, Table, Tx, Visitor }
import tasks
import ./mail { Mail, SessionId }
import ./outbox { Outbox, Piece }
import ./party { Party }
import ./protocol { Request }
import ./refusal { Refusal }

const max_parties = 1000
const max_parties_per_source = 50
const party_lifetime = 24h  // How long a party is kept with nobody connected.

// A code is read aloud. It has no vowels, so that it spells nothing.
const code_letters = "BCDFGHJKLMNPQRSTVWXZ"
const code_size = 6

const outbox_changed = tasks.Notify.new()

// Who opened a party, and when somebody was last seen at it.
data Booking { source: u64, last_seen: MonotonicTime }

// Where a request came from, and when. `source` stands for the client's address.
pub data Caller { session: SessionId, source: u64, now: MonotonicTime }

pub shared port Shared = SharedState<Hub>

pub type Hub {
  parties: Table<Text, Party> = Table(),
  bookings: Table<Text, Booking> = Table(),  // one for each party
  outboxes: Table<SessionId, Outbox> = Table(),
  party_codes: Table<SessionId, Text> = Table(),  // for the sessions that are in a party
  sessions_opened: Int = 0,
}

fn Hub.visit_tables(edit self, edit visitor: Visitor) {
  @parties.visit(edit visitor)
  @bookings.visit(edit visitor)
  @outboxes.visit(edit visitor)
  @party_codes.visit(edit visitor)
}

pub fn new() -> SharedState<Hub> { shared_state.new(Hub {}, Hub.visit_tables) }

// ## Sessions

pub fn Hub.connect(edit self) -> SessionId {
  @sessions_opened += 1
  session = SessionId(@sessions_opened)
  @outboxes.put(session, Outbox())
  session
}

pub fn Hub.disconnect(edit self, edit tx: Tx, session: SessionId) {
  var mail = Mail()
  @leave_party(edit mail, session)
  @deliver(edit tx, mail)
  @outboxes.remove(session)
}

fn Hub.leave_party(edit self, edit mail: Mail, session: SessionId) {
  code = @party_codes.get(session) else return
  @parties.at_to_edit(code).disconnect(edit mail, session)
  @party_codes.remove(session)
}

pub fn Hub.session_count(self) -> Size { @outboxes.size() }

pub fn Hub.is_in_party(self, session: SessionId) -> Bool { @party_codes.has(session) }

// ## Requests

pub fn Hub.handle(edit self, edit tx: Tx, caller: Caller, request: Request) fails Refusal {
  Caller { session, now, .. } = caller
  var mail = Mail()
  match request {
    :blank => {}
    :help => mail.send(session, protocol.help)
    :quit => {
      @leave_party(edit mail, session)
      mail.send_last(session, "bye: Come back soon.")
    }
    :host(name) => {
      code = @open_party(caller)
      @enter(edit mail, caller, code).join(edit mail, session, name, new_key(), now)
    }
    :join(code, name) =>
      @enter(edit mail, caller, code).join(edit mail, session, name, new_key(), now)
    :rejoin(code, key) => @enter(edit mail, caller, code).rejoin(edit mail, session, key)
    :play(command) => {
      code = @party_codes.get(session) else fail Refusal.not_in_party
      @parties.at_to_edit(code).play(edit mail, session, command, now)
    }
  }

  @deliver(edit tx, mail)
}

// The secret that gets a player their seat back.
fn new_key() -> Text { codec.hex(Random.bytes(16)) }

// ## Parties

pub fn Hub.has_party(self, code: Str) -> Bool { @parties.has(code) }

pub fn Hub.has_seat(self, code: Str, key: Str) -> Bool {
  @parties.get(code) is some(party) and party.has_key(key)
}

pub fn Hub.has_seat_in_game(self, code: Str, key: Str) -> Bool {
  @has_seat(code, key) and @parties.at(code).players_in_game() > 0
}

// How many players the games that are under way have, whether or not they're connected.
pub fn Hub.players_in_games(self) -> Int {
  var players = 0
  @parties.each((_, party) => { players += party.players_in_game() })
  players
}

// Returns the new party's code.
fn Hub.open_party(edit self, caller: Caller) -> Text fails Refusal {
  if @parties.size() >= max_parties { fail Refusal.server_full }
  if @bookings.count((_, booking) => booking.source == caller.source) >= max_parties_per_source {
    fail Refusal.too_many_parties
  }

  code = @unused_code()
  @bookings.put(code, Booking { source: caller.source, last_seen: caller.now })
  @parties.put(code, Party(code, Random.bytes(8).load_le64(0)))
  code
}

fn Hub.unused_code(self) -> Text {
  loop {
    var code = ""
    for _ in 0..code_size { code.push(code_letters[Random.below(code_letters.size)]) }
    if not @parties.has(code) { return code }
  }
}

// Ties a session to a party, and returns that party, which still has to give it a seat.
fn Hub.enter(edit self, edit mail: Mail, caller: Caller, code: Str) -> edit Party fails Refusal {
  if @party_codes.get(caller.session) is some(current) {
    if not @parties.at(current).is_over() { fail Refusal.already_in_party }
    @leave_party(edit mail, caller.session)
  }

  edit booking = @bookings.get_to_edit(code) else fail Refusal.no_such_party
  booking.last_seen = caller.now
  @party_codes.put(caller.session, code)
  @parties.at_to_edit(code)
}

// Forgets the parties that have been deserted for a day. It only notices a connected player when
// it's called, so call it every few minutes.
pub fn Hub.sweep(edit self, now: MonotonicTime) {
  for session in @party_codes.keys() {
    @bookings.at_to_edit(@party_codes.at(session)).last_seen = now
  }

  for code in @bookings.keys_where((_, booking) => now - booking.last_seen > party_lifetime) {
    @bookings.remove(code)
    @parties.remove(code)
  }
}

// Runs until the server stops.
pub fn sweep_regularly() {
  while tasks.sleep(5m) is :woke {
    now = Clock.monotonic()
    tasks.isolated(() => shared_state.change(Shared, (state, _) => state.sweep(now))) catch why {
      Log.line("couldn't sweep the parties: {why}")
    }
  }
}

// ## Outboxes

pub fn mail_arrived(session: SessionId) -> tasks.Notify { outbox_changed.derive(Int(session)) }

// How many bytes a client has yet to be sent.
pub fn Hub.unsent(self, session: SessionId) -> Size { @outboxes.at(session).unsent() }

pub fn Hub.take_piece(edit self, session: SessionId) -> Piece {
  @outboxes.at_to_edit(session).take_piece()
}

pub fn Hub.deliver(edit self, edit tx: Tx, mail: Mail) {
  now = Clock.monotonic()
  for letter in mail.letters {
    @outboxes.at_to_edit(letter.to).add(letter, now)
    if letter.is_last { @party_codes.remove(letter.to) }
    tx.wake_all(mail_arrived(letter.to))
  }
}

// Drops a client that has stalled, but only if others could be waiting for it to read.
pub fn Hub.drop_if_in_the_way(edit self, session: SessionId, is_memory_short: Bool) {
  edit outbox = @outboxes.at_to_edit(session)
  if is_memory_short {
    outbox.abandon()
  } else if outbox.behind_since is not none {
    outbox.cut_off()
  }
}

// Whether a request has to wait for someone who was too far behind when it was made. Falling behind
// again doesn't count, or one flood could hold the others up for good. So each connection can add
// one request's mail over the limit.
pub fn Hub.is_held_up(self, session: SessionId, request: Request, made_at: MonotonicTime) -> Bool {
  request.waits_for_slow_readers() and @audience(session, request).any(hearer => {
    @outboxes.at(hearer).behind_since is some(since) and since <= made_at
  })
}

pub fn Hub.is_keeping_mail(self) -> Bool { @outboxes.any((_, outbox) => outbox.is_keeping_mail()) }

pub fn Hub.is_keeping_mail_for(self, session: SessionId, request: Request) -> Bool {
  @audience(session, request).any(hearer => @outboxes.at(hearer).is_keeping_mail())
}

// Whoever is connected at the party that a request is for.
fn Hub.audience(self, session: SessionId, request: Request) -> List<SessionId> {
  party = match request {
    :join(code, _) | :rejoin(code, _) => @parties.get(code)
    else => @parties.get(@party_codes.get(session) else return [])
  }

  party?.sessions() else []
}
