test "a client that stops reading is cut off, and its mail stops growing" {
  var outbox = Outbox {}
  for _ in 0..300 {
    outbox.add(Letter { to: SessionId(1), text: "x".repeat(1024) })
  }

  expect outbox == Outbox { text: "bye: You fell too far behind.\n", is_last: true }
}

fn Hub.host_from(edit self, source: u64) {
  var tx = Tx.for_test()
  @handle(edit tx, Caller { session: @connect(), source, now: Clock.monotonic() }, :host("Ann"))
}

test "one address can't take every party, and the server has only so many" {
  var hub = Hub {}
  for _ in 0..50 { hub.host_from(0) }
  expect hub.host_from(0) fails :too_many_parties
  for source in 1..=950 { hub.host_from(u64(source)) }
  expect hub.host_from(951) fails :server_full
}
