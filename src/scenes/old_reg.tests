// Old Reg goes home and comes back as players come and go.
import tasks
import server/scenarios { close, wait }
import /src/main { with_server }
import /src/reading { account_of, boasts_in, has_boasted_stop, promises_in, totals_after }
import ./clients { join_all, play_alone, play_round, receive, send, who }

// What's said when Old Reg comes back to a round that opened like this.
fn comeback(opening: Str) -> Text {
  var told = "{boasts_in(opening)[0]}\n"
  for [name, place, start, end] in promises_in(opening) {
    told.add("{name}'s promise stands again: the rails at {place}, {start} to {end}.\n")
  }

  expect told.contains("stands again")
  told
}

test "hanging up frees the name, and doesn't stall the round" with scenarios {
  with_server(() => {
    opening = send("ann", "join ann\n")
    join_all(["bob"])
    _ = send("ann", "bay deli 5\ndone\n")
    close("bob")
    told = receive("ann")
    expect told.starts_with("bob leaves.\n{comeback(opening)}\n=== Report of round 1")
    expect send("bob", "join bob\n").contains("Round 2 of 5")
  })
}

test "Old Reg comes back to his total when a later round opens with one player" with scenarios {
  with_server(() => {
    total = totals_after("Totals\n", play_alone())["Old Reg"]
    join_all(["di"])
    _ = play_round([("cy", "bay zoo 1"), ("di", "bay zoo 1")])
    _ = send("di", "quit\n")
    expect receive("cy") == "di leaves.\n"

    report = play_round([("cy", "bay zoo 1")])
    expect totals_after("Totals\n", report).keys() == ["cy"]
    expect report.contains("Round 4 of 5") and who("cy")["Old Reg"] == total
  })
}

test "Old Reg is back when a visitor leaves, and the visitor's countdown is off" with scenarios {
  with_server(() => {
    first = play_alone()
    _ = send("di", "join di\nbay zoo 1\ndone\n")
    expect who("cy").keys() == ["cy", "di"]
    _ = send("di", "quit\n")
    expect receive("cy") == "di leaves.\n{comeback(first)}The countdown is off.\n"
    expect who("cy") == totals_after("Totals\n", first)

    wait(5m)
    expect receive("cy") == ""
    expect has_boasted_stop(play_round([("cy", "bay zoo 1")]), boasts_in(first)[0])
  })
}

test "a visitor's leaving runs the round with Old Reg, for a player who is done" with scenarios {
  with_server(() => {
    first = play_alone()
    join_all(["di"])
    _ = send("cy", "bay zoo 1\ndone\n")
    _ = send("di", "quit\n")
    told = receive("cy")
    expect told.starts_with("di leaves.\n{comeback(first)}\n=== Report of round 2")
    expect has_boasted_stop(told, boasts_in(first)[0])

    expect totals_after("Totals\n", told)["Old Reg"]
      == totals_after("Totals\n", first)["Old Reg"] + account_of("Old Reg", told).net
  })
}

test "a visitor's hang-up and a lone player's `done` together run one round, with Old Reg"
    with scenarios {
  with_server(() => {
    first = play_alone()
    join_all(["di"])
    _ = send("cy", "bay zoo 1\n")
    replies = simulate(only: [], () => tasks.map_index(2, player => {
      if player == 0 { return send("cy", "done\n") }
      close("di")
      ""
    }))

    told = replies[0] + receive("cy")
    expect told.count("=== Report") == 1 and has_boasted_stop(told, boasts_in(first)[0])
  })
}
