import ./helpers { bay, rails }

const ann = Player { room: "depot", name: "ann" }
const bob = Player { room: "depot", name: "bob" }
const start = MonotonicTime.distant_past()

test "nothing is kept of a room once its last player has quit" {
  var lobby = Lobby { countdown: 60 }, tx = Tx.for_test()
  for player in [ann, bob] { lobby.join(edit tx, player, 1, start) }
  lobby.leave(edit tx, ann, :quit, start)
  expect lobby.rooms.size() == 1
  lobby.leave(edit tx, bob, :quit, start)
  expect lobby.rooms.is_empty()
    and outboxes.are_all_closed(lobby.outboxes)
    and lobby.kept_games.by_room.is_empty()
}

test "a room's totals last until its last player quits" {
  var lobby = Lobby { countdown: 60 }, tx = Tx.for_test()
  for player in [ann, bob] { lobby.join(edit tx, player, 1, start) }
  for (player, request) in [(ann, rails(:elm, 30)), (bob, bay(:zoo, 1))] {
    lobby.act(edit tx, player, :park(request), start)
    lobby.act(edit tx, player, :done, start)
  }

  is_emptied = each(true, false)
  lobby.leave(edit tx, ann, :quit, start)
  if is_emptied { lobby.leave(edit tx, bob, :quit, start) }
  lobby.join(edit tx, ann, 1, start)
  lobby.act(edit tx, ann, :show(:who), start)
  expect lobby.take_output(ann).text.contains("ann  -$") == not is_emptied
}

test "a thousand games are kept, and the one that has waited longest is forgotten first" {
  var lobby = Lobby { countdown: 60 }, tx = Tx.for_test()
  for number in List.filled_by(1000, number => number) + [0, 1000, 1001] {
    player = Player { room: "{number}", name: "ann" }
    lobby.join(edit tx, player, 1, start)
    lobby.leave(edit tx, player, :dropped, start)
  }

  expect lobby.kept_games.by_room.size() == 1000 and lobby.rooms.is_empty()
  for number in 0..=1001 {
    kept = lobby.kept_games.waiting_for(Player { room: "{number}", name: "ann" }, start + 10m)
    expect (kept is none) == (number is 1 | 2)
  }
}

// Ann and Bob each add a stop. Then she reads nothing, while he takes these turns with a pause
// after each. Returns the time when he has finished.
fn swamp_ann(edit lobby: Lobby, edit tx: Tx, turns: [Action], pause: Duration) -> MonotonicTime {
  for player in [ann, bob] {
    lobby.join(edit tx, player, 1, start)
    lobby.act(edit tx, player, :park(bay(:zoo, 1)), start)
  }

  var now = start
  for action in turns {
    lobby.act(edit tx, bob, action, now)
    _ = lobby.take_output(bob)
    now += pause
  }

  now
}

// With no pause, Ann runs out of ration. With one, her ration lasts, and she runs out of space.
const pauses: List<Duration> = [0s, 2s]

test "a player who is swamped by chatter still gets the report, and hears again once caught up" {
  var lobby = Lobby { countdown: 60 }, tx = Tx.for_test()
  now = swamp_ann(edit lobby, edit tx, List.filled(10_000, Action.say("beep")), each(pauses))
  lobby.act(edit tx, ann, :done, now)
  if each(true, false) {
    lobby.act(edit tx, bob, :done, now)
  } else {
    lobby.leave(edit tx, bob, :quit, now)
    lobby.join(edit tx, bob, 1, now)
  }

  swamped = lobby.take_output(ann)
  expect swamped.is_notice_due and not swamped.is_last
  expect swamped.text.count("=== Report of round 1") == 1

  lobby.act(edit tx, ann, :say("Phew."), now)
  expect lobby.take_output(ann) == Outbox { text: "<ann> Phew.\n" }
  lobby.act(edit tx, bob, :say("Sorry."), now + 30s)
  expect lobby.take_output(ann) == Outbox { text: "<bob> Sorry.\n" }
}

fn promises_and_retractions() -> List<Action> {
  List.filled_by(2000, turn => if turn % 2 == 0 {
    Action.promise(rails(:deli, 7))
  } else {
    :retract
  })
}

test "a player who is far behind misses promises, and isn't dropped for them" {
  var lobby = Lobby { countdown: 60 }, tx = Tx.for_test()
  _ = swamp_ann(edit lobby, edit tx, promises_and_retractions(), 2s)
  swamped = lobby.take_output(ann)
  expect swamped.is_notice_due and not swamped.is_last
  expect (32 << 10) - 50 < swamped.text.size <= 32 << 10
}

test "a flood of promises uses up a player's ration long before her outbox is half full" {
  var lobby = Lobby { countdown: 60 }, tx = Tx.for_test()
  _ = swamp_ann(edit lobby, edit tx, promises_and_retractions(), 0s)
  swamped = lobby.take_output(ann)
  expect swamped.is_notice_due and not swamped.is_last and swamped.text.size < 20 << 10
}
