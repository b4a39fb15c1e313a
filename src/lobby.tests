const ann = Player { room: "depot", name: "ann" }
const bob = Player { room: "depot", name: "bob" }

test "nothing is kept of a room once its last player has left" {
  var lobby = Lobby { countdown: 60 }, tx = Tx.for_test()
  for player in [ann, bob] { lobby.join(edit tx, player, 1) }
  lobby.leave(edit tx, ann)
  expect lobby.games.size() == 1
  lobby.leave(edit tx, bob)
  expect lobby.games.is_empty() and lobby.outboxes.is_empty()
}

test "an outbox that nobody empties stops growing, and ends its connection" {
  var lobby = Lobby { countdown: 60 }, tx = Tx.for_test()
  lobby.join(edit tx, ann, 1)
  for _ in 0..200 { lobby.announce(edit tx, "depot", "x".repeat(1000)) }
  outbox = lobby.take_output(ann)
  expect outbox.is_last and outbox.text.size < max_outbox_size + 100
}
