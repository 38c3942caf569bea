// Limits guessing. A party's code is short enough to read aloud, so strangers mustn't get to try
// many.
import shared_state
import server/auth_throttle
import server/listener
import ./hub { Shared }
import ./protocol { Request }
import ./refusal { Refusal }

// Refuses a request that names a wrong code, or names any code after too many wrong ones.
pub fn check(connection: listener.Connection, request: Request) fails Refusal {
  // A player's own key always works, whatever others at their address have been guessing.
  match request {
    :rejoin(code, key) if shared_state.read(Shared, state => state.has_seat(code, key)) => {}
    :join(code, _) | :rejoin(code, _) => check_code(connection, code)
    else => {}
  }
}

fn check_code(connection: listener.Connection, code: Str) fails Refusal {
  // `from_conn` would let off local and private addresses. A client that has already gone has no
  // address, and those share one limit.
  guesser = match connection.address() {
    some(address) => auth_throttle.from_forwarded(address)
    none => auth_throttle.from_request(none, limits_unknown: true)
  }

  outcome = auth_throttle.attempt(guesser, () => {
    if shared_state.read(Shared, state => state.has_party(code)) { some(true) } else { none }
  })

  match outcome {
    :valid(_) => {}
    :invalid => fail Refusal.no_such_party
    :try_later => fail Refusal.too_many_guesses
  }
}
