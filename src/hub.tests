import ./fixtures { find_welcome }

fn Hub.host_from(edit self, source: u64) {
  var tx = Tx.for_test()
  @handle(edit tx, Caller { session: @connect(), source, now: Clock.monotonic() }, :host("Ann"))
}

test "one address can't take every party, and the server has only so many" {
  var hub = Hub {}
  for _ in 0..50 { hub.host_from(0) }
  expect hub.host_from(0) fails :too_many_parties
  for source in 1..=950 { hub.host_from(u64(source)) }
  expect hub.host_from(951) fails :server_full
}

test "room is kept for a game's players from its start to the end of its reveal" {
  var hub = Hub {}, terminals = List<Terminal>()
  for _ in 0..2 { terminals.push(Terminal { session: hub.connect() }) }
  hub.type_line(edit terminals, 0, "host Ann")
  hub.type_line(edit terminals, 1, "join {hub.parties.keys()[0]} Bob")
  for (line, players) in [
    ("story a b c d e f g", 0),
    ("mark a b c", 0),
    ("start", 2),
    ("retell a b c", 2),
    ("next", 0),
  ] {
    for client in 0..2 { hub.type_line(edit terminals, client, line) }
    expect hub.players_in_games() == players
  }
}

test "only a client that has mail is abandoned, and then none is kept for it" {
  var hub = Hub {}, tx = Tx.for_test(), mail = Mail()
  (stalled, idle) = (hub.connect(), hub.connect())
  mail.send(stalled, "a line\n".repeat(9000))
  hub.deliver(edit tx, mail)
  expect hub.is_keeping_mail()

  for session in [stalled, idle] { hub.drop_if_in_the_way(session, is_memory_short: true) }
  expect not hub.is_keeping_mail()
  expect [stalled, idle].map(session => hub.take_piece(session).is_last) == [true, false]
}

type Client = Int where 0 <= it < 4

type Move =
  | ready
  | start
  | retell
  | bed
  | wake
  | tuck(Client)
  | next
  | look
  | quit
  | drop
  | rejoin
  | host

// A client's connection, and the last `rejoin` line that it was given.
data Terminal { session: SessionId, rejoin_line: Text = "" }

// Types a line, and reads everyone's mail. A client whose connection ends opens a new one.
fn Hub.type_line(edit self, edit terminals: List<Terminal>, client: Client, line: Str) {
  caller = Caller { session: terminals[client].session, source: 0, now: Clock.monotonic() }
  var draft = self, tx = Tx.for_test()
  draft.handle(edit tx, caller, protocol.parse(line)) catch _ { return }
  self = draft
  for edit terminal in terminals {
    piece = @take_piece(terminal.session)  // No message here needs two.
    if find_welcome(piece.text) is some(welcome) { terminal.rejoin_line = welcome.rejoin_line() }

    if piece.is_last { @reconnect(edit terminal) }
  }
}

fn Hub.reconnect(edit self, edit terminal: Terminal) {
  var tx = Tx.for_test()
  @disconnect(edit tx, terminal.session)
  terminal.session = @connect()
}

test "no order of commands and hang-ups panics, or leaves a session behind" (
  moves: List<(Client, Move)>,
  starts_at_once: Bool,
) {
  var hub = Hub {}, terminals = List<Terminal>()
  for _ in 0..4 { terminals.push(Terminal { session: hub.connect() }) }
  hub.type_line(edit terminals, 0, "host P0")
  code = hub.parties.keys()[0]

  var opening: List<(Client, Move)> = [(0, :ready), (1, :ready), (2, :ready)]
  if starts_at_once { opening.push((0, :start)) }
  for (client, move) in opening + moves {
    lines: List<Text> = match move {
      :ready => ["join {code} P{client}", "story a b c d e f g", "mark a b c"]
      :retell => ["retell a b c d e", "retell a b c d", "retell a b c"]
      :tuck(other) => ["tuck P{other}"]
      :next => ["next", "show 1", "scores", "scores P0"]
      :rejoin => [terminals[client].rejoin_line]
      :host => ["host P{client}"]
      :start => ["start"]
      :bed => ["bed"]
      :wake => ["wake"]
      :look => ["look"]
      :quit => ["quit"]
      :drop => []
    }

    for line in lines { hub.type_line(edit terminals, client, line) }
    if move is :drop { hub.reconnect(edit terminals[client]) }
  }

  var tx = Tx.for_test()
  for terminal in terminals { hub.disconnect(edit tx, terminal.session) }
  hub.sweep(Clock.monotonic() + 25h)
  expect hub.outboxes.is_empty() and hub.party_codes.is_empty() and hub.parties.is_empty()
}
