// Plans the route that each story takes around the table.
import ./story { Seat, max_retellers }

// Returns the author and then each reteller. The route zigzags outward from the author's seat, so
// that a player doesn't get every story from the same neighbor.
pub fn plan(author: Seat, players: Size) -> List<Seat> {
  require author < players
  claim result.size == min(players, 1 + max_retellers) and result[0] == author
  claim every i in 0..result.size { result[i] < players }
  claim every i in 0..result.size {
    every j in 0..i { result[i] != result[j] }
  }

  List.filled_by(min(players, 1 + max_retellers), stop => seat_at(author, stop, players))
}

// Stops 1, 2, 3 and 4 are +1, -1, +2 and -2 seats from the author.
fn seat_at(author: Seat, stop: Size, players: Size) -> Seat {
  seat = author + if stop % 2 == 1 { (stop + 1) / 2 } else { -(stop / 2) }
  if seat < 0 { seat + players } else if seat >= players { seat - players } else { seat }
}

// **Two stories' planned routes differ at every stop.**
pub proof fn routes_differ(a: Seat, b: Seat, players: Size, stop: Size) {
  require a < b < players, stop < min(players, 1 + max_retellers)
  claim plan(a, players)[stop] != plan(b, players)[stop]
}

expect plan(0, 2) == [0, 1]
expect plan(0, 4) == [0, 1, 3, 2]
expect plan(6, 7) == [6, 0, 5, 1, 4]

test "everyone has each place on a route once, and so the same chances to score" {
  players = each(2..=32)
  for stop in 0..min(players, 5) {
    seats = List.filled_by(players, author => Int(plan(author, players)[stop]))
    expect seats.sorted() == List.filled_by(players, seat => seat)
  }
}
