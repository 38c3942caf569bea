// What a change to a party has to tell its players. The hub delivers it.

// Names one connection, and is never used again.
pub type SessionId = distinct Int

// If `is_last` is set, the session no longer has a seat, and its connection ends after this letter.
// A message for several players has a letter for each, and those share its text.
pub data Letter { to: SessionId, text: Frozen<Text>, is_last: Bool = false }

pub type Mail { pub readonly letters: List<Letter> = [] }

pub fn Mail.new() -> Mail { Mail {} }

// The letters for one session, in order.
pub spec fn Mail.to(self, session: SessionId) -> [Letter] {
  @letters.filter(letter => letter.to == session)
}

// Whether this is `before` with just one more message for this session.
pub spec fn Mail.adds(self, before: Mail, session: SessionId, text: Str) -> Bool {
  @to(session) == before.to(session) + [Letter { to: session, text: Frozen.of(copy text) }]
}

pub spec fn Mail.adds_both(
  self,
  before: Mail,
  session: SessionId,
  first: Str,
  second: Str,
) -> Bool {
  @to(session)
    == before.to(session) + [
      Letter { to: session, text: Frozen.of(copy first) },
      Letter { to: session, text: Frozen.of(copy second) },
    ]
}

pub spec fn Mail.ends_with(self, session: SessionId, text: Str) -> Bool {
  @to(session).last() == Letter { to: session, text: Frozen.of(copy text) }
}

pub fn Mail.send(edit self, to: SessionId, message: Str) {
  @send_shared(to, Frozen.of(on_the_wire(message)))
}

// `text` is a message as `on_the_wire` gives it.
pub fn Mail.send_shared(edit self, to: SessionId, text: Frozen<Text>) {
  claim @adds(old self, to, text.value)
  claim every other: SessionId { other == to or @to(other) == (old self).to(other) }

  @letters.push(Letter { to, text })
}

pub fn Mail.send_last(edit self, to: SessionId, message: Str) {
  claim @to(to)
    == (old self).to(to) + [Letter { to, text: Frozen.of(on_the_wire(message)), is_last: true }]
  claim every other: SessionId { other == to or @to(other) == (old self).to(other) }

  @letters.push(Letter { to, text: Frozen.of(on_the_wire(message)), is_last: true })
}

// A message's later lines are indented, so that a player's words never pass for a new message.
pub fn on_the_wire(message: Str) -> Text { message.trim_end().replace("\n", "\n  ") + "\n" }

expect on_the_wire("turn: Retell this.\nbye: now  ") == "turn: Retell this.\n  bye: now\n"
