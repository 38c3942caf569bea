// The state that all connections share: the parties, and each connection's outbox. A change runs on
// a draft, so if it's refused or panics, the state stays as it was and the other connections carry
// on.
import shared_state { SharedState, Table, Tx, Visitor }
import tasks
import ./mail { Letter, Mail, SessionId, on_the_wire }
import ./party { Party }
import ./protocol { Request }
import ./refusal { Refusal }

const max_parties = 1000
const max_backlog = 256 << 10  // A client with more unsent bytes than this is disconnected.

// A code is read aloud. It has no vowels, so that it spells nothing.
const code_letters = "BCDFGHJKLMNPQRSTVWXZ"
const code_size = 6

const outbox_changed = tasks.Notify.new()

// What a client has yet to be sent. If `is_last` is set, its connection ends after that.
pub data Outbox { text: Text = "", is_last: Bool = false }

pub shared port Shared = SharedState<Hub>

pub type Hub {
  parties: Table<Text, Party> = Table(),
  outboxes: Table<SessionId, Outbox> = Table(),
  party_codes: Table<SessionId, Text> = Table(),  // for the sessions that are in a party
  sessions_opened: Int = 0,
}

fn Hub.visit_tables(edit self, edit visitor: Visitor) {
  @parties.visit(edit visitor)
  @outboxes.visit(edit visitor)
  @party_codes.visit(edit visitor)
}

pub fn new() -> SharedState<Hub> { shared_state.new(Hub {}, Hub.visit_tables) }

// ## Sessions

pub fn Hub.connect(edit self) -> SessionId {
  @sessions_opened += 1
  session = SessionId(@sessions_opened)
  @outboxes.put(session, Outbox {})
  session
}

pub fn Hub.disconnect(edit self, edit tx: Tx, session: SessionId) {
  var mail = Mail()
  @leave_party(edit mail, session)
  @deliver(edit tx, mail)
  @outboxes.remove(session)
}

fn Hub.leave_party(edit self, edit mail: Mail, session: SessionId) {
  code = @party_codes.get(session) else return
  @parties.at_to_edit(code).disconnect(edit mail, session)
  @party_codes.remove(session)
}

pub fn Hub.is_in_party(self, session: SessionId) -> Bool { @party_codes.has(session) }

// ## Requests

pub fn Hub.handle(edit self, edit tx: Tx, session: SessionId, request: Request, now: MonotonicTime)
    fails Refusal {
  var mail = Mail()
  match request {
    :blank => {}
    :help => mail.send(session, protocol.help)
    :quit => {
      @leave_party(edit mail, session)
      mail.send_last(session, "bye: Come back soon.")
    }
    :host(name) => {
      code = @open_party()
      @enter(edit mail, session, code).join(edit mail, session, name, now)
    }
    :join(code, name) => @enter(edit mail, session, code).join(edit mail, session, name, now)
    :rejoin(code, key) => @enter(edit mail, session, code).rejoin(edit mail, session, key)
    :play(command) => {
      code = @party_codes.get(session) else fail Refusal.not_in_party
      @parties.at_to_edit(code).play(edit mail, session, command, now)
    }
  }

  @deliver(edit tx, mail)
}

// Returns the new party's code.
fn Hub.open_party(edit self) -> Text fails Refusal {
  if @parties.size() >= max_parties { fail Refusal.server_full }
  code = @unused_code()
  @parties.put(code, Party(code))
  code
}

fn Hub.unused_code(self) -> Text {
  loop {
    var code = ""
    for _ in 0..code_size { code.push(code_letters[Random.below(code_letters.size)]) }
    if not @parties.has(code) { return code }
  }
}

// Ties a session to a party, and returns that party, which still has to give it a seat.
fn Hub.enter(edit self, edit mail: Mail, session: SessionId, code: Str) -> edit Party
    fails Refusal {
  if @party_codes.get(session) is some(current) {
    if not @parties.at(current).is_over() { fail Refusal.already_in_party }
    @leave_party(edit mail, session)
  }

  if not @parties.has(code) { fail Refusal.no_such_party }
  @party_codes.put(session, code)
  @parties.at_to_edit(code)
}

// ## Outboxes

pub fn mail_arrived(session: SessionId) -> tasks.Notify { outbox_changed.derive(Int(session)) }

pub fn Hub.has_mail(self, session: SessionId) -> Bool { @outboxes.at(session).text != "" }

pub fn Hub.take_outbox(edit self, session: SessionId) -> Outbox {
  replace(edit @outboxes.at_to_edit(session), Outbox {})
}

fn Hub.deliver(edit self, edit tx: Tx, mail: Mail) {
  for letter in mail.letters {
    @outboxes.at_to_edit(letter.to).add(letter)
    if letter.is_last { @party_codes.remove(letter.to) }
    tx.wake_all(mail_arrived(letter.to))
  }
}

fn Outbox.add(edit self, letter: Letter) {
  if @is_last { return }
  if @text.size > max_backlog {
    self = Outbox { text: on_the_wire("bye: You fell too far behind."), is_last: true }
    return
  }

  @text.add(letter.text)
  @is_last = letter.is_last
}

test "a client that stops reading is cut off, and its mail stops growing" {
  var outbox = Outbox {}
  for _ in 0..300 {
    outbox.add(Letter { to: SessionId(1), text: "x".repeat(1024) })
  }

  expect outbox == Outbox { text: "bye: You fell too far behind.\n", is_last: true }
}
