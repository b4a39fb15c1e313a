import ./helpers { bay, rails }

const ann = Player { room: "depot", name: "ann" }
const bob = Player { room: "depot", name: "bob" }
const start = MonotonicTime.distant_past()

test "nothing is kept of a room once its last player has quit" {
  var lobby = Lobby { countdown: 60 }, tx = Tx.for_test()
  for player in [ann, bob] { lobby.join(edit tx, player, 1, start) }
  lobby.leave(edit tx, ann, :quit, start)
  expect lobby.rooms.size() == 1
  lobby.leave(edit tx, bob, :quit, start)
  expect lobby.rooms.is_empty()
    and outboxes.are_all_closed(lobby.outboxes)
    and lobby.kept_games.by_room.is_empty()
}

test "a room's totals last until its last player quits" {
  var lobby = Lobby { countdown: 60 }, tx = Tx.for_test()
  for player in [ann, bob] { lobby.join(edit tx, player, 1, start) }
  for (player, request) in [(ann, rails(:elm, 30)), (bob, bay(:zoo, 1))] {
    lobby.act(edit tx, player, :park(request), start)
    lobby.act(edit tx, player, :done, start)
  }

  is_emptied = each(true, false)
  lobby.leave(edit tx, ann, :quit, start)
  if is_emptied { lobby.leave(edit tx, bob, :quit, start) }
  lobby.join(edit tx, ann, 1, start)
  lobby.act(edit tx, ann, :show(:who), start)
  expect lobby.take_output(ann).text.contains("ann  -$") == not is_emptied
}

test "a thousand games are kept, and the one that has waited longest is forgotten first" {
  var lobby = Lobby { countdown: 60 }, tx = Tx.for_test()
  for number in List.filled_by(1000, number => number) + [0, 1000, 1001] {
    player = Player { room: "{number}", name: "ann" }
    lobby.join(edit tx, player, 1, start)
    lobby.leave(edit tx, player, :dropped, start)
  }

  expect lobby.kept_games.by_room.size() == 1000 and lobby.rooms.is_empty()
  for number in 0..=1001 {
    kept = lobby.kept_games.waiting_for(Player { room: "{number}", name: "ann" }, start + 10m)
    expect (kept is none) == (number is 1 | 2)
  }
}

test "a player who is swamped by chatter still gets the report, and hears again once caught up" {
  var lobby = Lobby { countdown: 60 }, tx = Tx.for_test()
  for player in [ann, bob] {
    lobby.join(edit tx, player, 1, start)
    lobby.act(edit tx, player, :park(bay(:zoo, 1)), start)
  }

  lobby.act(edit tx, ann, :done, start)
  for _ in 0..10_000 { lobby.act(edit tx, bob, :say("beep"), start) }
  if each(true, false) {
    lobby.act(edit tx, bob, :done, start)
  } else {
    lobby.leave(edit tx, bob, :quit, start)
  }

  swamped = lobby.take_output(ann)
  expect swamped.is_notice_due and not swamped.is_last
  expect swamped.text.count("=== Report of round 1") == 1

  lobby.act(edit tx, ann, :say("Phew."), start)
  expect lobby.take_output(ann) == Outbox { text: "<ann> Phew.\n" }
}

test "a player who is far behind misses promises, and isn't dropped for them" {
  var lobby = Lobby { countdown: 60 }, tx = Tx.for_test()
  for player in [ann, bob] { lobby.join(edit tx, player, 1, start) }
  for _ in 0..1000 {
    lobby.act(edit tx, bob, :promise(rails(:deli, 7)), start)
    lobby.act(edit tx, bob, :retract, start)
  }

  swamped = lobby.take_output(ann)
  expect swamped.is_notice_due and not swamped.is_last
}
