import tasks
import ./mail { SessionId }

const goodbye = "bye: You fell too far behind.\n"

fn Outbox.post(edit self, text: Str, is_last: Bool = false) {
  @add(Letter { to: SessionId(1), text: Frozen.of(copy text), is_last }, Clock.monotonic())
}

// Lines of 64 bytes, which say which message they're in, and where.
fn message(number: Int, lines: Size) -> Text {
  List.filled_by(lines, at => "{number} {at} é".pad_end(62) + "\n").join("")
}

fn Outbox.take_all(edit self) -> Piece {
  var all = Piece { text: "", is_last: false }
  while not @is_empty() {
    expect not all.is_last
    piece = @take_piece()
    all = Piece { text: all.text + piece.text, is_last: piece.is_last }
  }

  all
}

// What the hub does with a client that has stalled.
fn Outbox.stall(edit self) {
  if @behind_since is not none { @cut_off() }
}

test "a client that stops reading is cut off, and its mail stops growing" {
  var outbox = Outbox()
  for _ in 0..300 { outbox.post("x".repeat(1024)) }
  outbox.stall()
  for _ in 0..300 { outbox.post("x".repeat(1024)) }
  expect outbox.behind_since is none
  expect outbox.take_all() == Piece { text: goodbye, is_last: true }
}

test "the limit is 256 KiB, besides a message that has been begun, which is finished" {
  var outbox = Outbox()
  page = message(0, 3000)
  outbox.post(page)
  begun = outbox.take_piece().text
  is_over = each(false, true)
  later = message(1, 4096) + if is_over { "\n" } else { "" }
  outbox.post(later)
  outbox.stall()
  outbox.post("news\n")
  rest = outbox.take_all()
  expect begun + rest.text == page + if is_over { goodbye } else { later + "news\n" }
  expect rest.is_last == is_over
}

test "a page that's over the limit by itself doesn't cut off a client who is keeping up" {
  var outbox = Outbox()
  news = each("", "news\n")
  if news != "" { outbox.post(news) }
  page = message(0, 4200)
  outbox.post(page)
  is_over = each(false, true)
  later = "x".repeat(max_backlog - news.size + if is_over { 1 } else { 0 })
  outbox.post(later)
  outbox.stall()
  outbox.post("turn\n")
  expect outbox.take_all().text == if is_over { goodbye } else { news + page + later + "turn\n" }
}

test "a client is behind from when it passes the limit until it has read enough" {
  var outbox = Outbox()
  for number in 0..40 { outbox.post(message(number, 128)) }
  since = Clock.monotonic()
  _ = tasks.sleep(1s)
  outbox.post(message(40, 128))
  for _ in 0..8 {
    expect outbox.behind_since == since
    _ = outbox.take_piece()
  }

  expect outbox.behind_since is none
}

// Each step posts a message of that many lines, or takes a piece. Together they're under the limit.
type Steps = List<u8?> where it.size <= 16

test "pieces are small, end with their lines, and add up to the mail" (steps: Steps) {
  var outbox = Outbox(), posted = "", taken = ""
  for at, step in steps {
    if step is some(lines) {
      outbox.post(message(at, Int(lines) + 1))
      posted += message(at, Int(lines) + 1)
    } else {
      piece = outbox.take_piece()
      expect piece.text.size <= 9000 and piece.text.size % 64 == 0 and not piece.is_last
      expect piece.text.is_empty() == (taken == posted)
      taken += piece.text
    }

    expect outbox.unsent() == posted.size - taken.size
  }

  outbox.post("bye\n", is_last: true)
  outbox.post("too late\n")
  rest = outbox.take_all()
  expect taken + rest.text == posted + "bye\n" and rest.is_last
}

test "an abandoned client gets a goodbye on a line of its own, and nothing more is kept for it" {
  var outbox = Outbox()
  outbox.post(message(0, 3000), is_last: each(false, true))
  expect outbox.take_piece().text.ends_with("\n")
  outbox.abandon()
  outbox.post("news\n")
  expect not outbox.is_keeping_mail()
  expect outbox.take_all() == Piece { text: goodbye, is_last: true }
}
