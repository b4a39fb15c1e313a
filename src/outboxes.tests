pub fn are_all_closed(outboxes: Outboxes) -> Bool { outboxes.recipients.is_empty() }

test "an outbox that nobody empties stops growing, and ends its connection" {
  var outboxes = Outboxes(), tx = Tx.for_test()
  ann = Player { room: "depot", name: "ann" }
  outboxes.open(ann, MonotonicTime.distant_past())
  for _ in 0..200 {
    outboxes.broadcast_or_disconnect(edit tx, "depot", ["ann"], "x".repeat(1000))
  }

  outbox = outboxes.take_output(ann)
  expect outbox.is_last and outbox.text.size < max_outbox_size + 100
}
