// What one client has yet to be sent. Its connection takes a small piece at a time, so the mail of
// a client that has stopped reading stays here, where it's shared with others and can be dropped.
import ./mail { Letter, on_the_wire }

const max_backlog = 256 << 10  // A client with more unsent bytes than this is too far behind.
const piece_size = 8 << 10

// Some whole lines to send. If `is_last` is set, the connection ends after them.
pub data Piece { text: Text, is_last: Bool }

pub type Outbox {
  messages: List<Frozen<Text>> = [],
  taken: Size = 0,    // how much of the first message has been taken
  backlog: Size = 0,  // the bytes in the messages that haven't been begun
  is_closed: Bool = false,
  is_abandoned: Bool = false,
  pub readonly behind_since: MonotonicTime? = none,  // since when it has been too far behind
}

pub fn Outbox.new() -> Outbox { Outbox {} }

pub fn Outbox.is_empty(self) -> Bool { @messages.is_empty() }

pub fn Outbox.unsent(self) -> Size {
  if @taken > 0 { @backlog + @messages[0].size - @taken } else { @backlog }
}

// Whether reading this mail, or abandoning it, would free any memory.
pub fn Outbox.is_keeping_mail(self) -> Bool { not @is_empty() and not @is_abandoned }

pub fn Outbox.add(edit self, letter: Letter, now: MonotonicTime) {
  // **No amount of mail closes an outbox, or takes anything out of it.**
  claim if not old @is_closed {
    @messages == old @messages + [letter.text] and @is_closed == letter.is_last
  }

  if @is_closed { return }
  @push(letter.text)
  @is_closed = letter.is_last
  if @behind_since is none and @is_too_far_behind() { @behind_since = now }
}

// One message doesn't count, since a page alone can be over the limit. That's the one that has been
// begun, or else the largest.
fn Outbox.is_too_far_behind(self) -> Bool {
  @backlog > max_backlog
    and (@taken > 0 or @messages.all(message => @backlog - message.size > max_backlog))
}

fn Outbox.push(edit self, take message: Frozen<Text>) {
  @backlog += message.size
  @messages.push(message)
}

// The client only gets the rest of a message that it has begun, and a goodbye.
pub fn Outbox.cut_off(edit self) {
  @messages.truncate(if @taken > 0 { 1 } else { 0 })
  @backlog = 0
  @behind_since = none
  @push(Frozen.of(on_the_wire("bye: You fell too far behind.")))
  @is_closed = true
}

// Cuts the client off and frees all of its mail, if it has any, even partway through a message.
pub fn Outbox.abandon(edit self) {
  if not @is_keeping_mail() { return }
  self = Outbox { is_abandoned: true }
  @cut_off()
}

pub fn Outbox.take_piece(edit self) -> Piece {
  var text = "", finished = 0
  while text.size < piece_size and @messages.get(finished) is some(message) {
    if @taken == 0 { @backlog -= message.size }
    lines = first_lines(message[@taken..], piece_size - text.size)
    text += lines
    @taken += lines.size
    if @taken == message.size {
      finished += 1
      @taken = 0
    }
  }

  @messages.remove_range(0, finished)
  if not @is_too_far_behind() { @behind_since = none }
  Piece { text, is_last: @is_closed and @is_empty() }
}

// Returns the first `size` bytes, and the rest of the line that they end in.
fn first_lines(text: Str, size: Int) -> Str {
  if text.size <= size { return text }
  newline = text.bytes[size..].find('\n') else return text
  text[..size + newline + 1]
}
