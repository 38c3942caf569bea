// Proves that trying a ruling tells nothing about a story that hasn't been revealed. Nothing calls
// this code.
part of showing

// **Two reveals that differ only in unrevealed stories give the same answer and scoreboard.**
pub fn spoils_nothing(
  a: Showing,
  b: Showing,
  seat: Seat,
  motion: Motion,
  connected: [Bool],
) -> ProofOnly<Bool> {
  proved require a.reveals_the_same(b)
  claim result

  var first = a, second = b
  answers = (first.answer(seat, motion, connected), second.answer(seat, motion, connected))
  proof_only(answers.0 == answers.1 and first.reveals_the_same(second))
}

spec fn Showing.reveals_the_same(self, other: Showing) -> Bool {
  @names == other.names
    and @awake == other.awake
    and @shown == other.shown
    and @hearings.size == other.hearings.size
    and identical(@hearings[..@shown], other.hearings[..@shown])
}

// All that a player learns by trying a ruling.
fn Showing.answer(edit self, seat: Seat, motion: Motion, connected: [Bool]) -> Text {
  news = @rule(seat, motion, connected) catch refusal { return refusal.explain() }
  news + @scoreboard()
}
