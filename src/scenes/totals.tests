// A room keeps each name's total while its player is away.
import server/scenarios { close }
import /src/main { with_server }
import /src/reading { totals_after }
import ./clients { join_all, play_round, receive, send, who }

// Ann takes the lead from Bob and Cy in round 1, and hangs up. Returns her total.
fn lead_and_hang_up() -> Int {
  join_all(["ann", "bob", "cy"])
  shop = send("ann", "orders\n").lines()[2].words().first() else panic("there are no orders")
  report = play_round([("bob", "rails elm 30"), ("cy", "rails elm 30"), ("ann", "bay {shop} 10")])
  gain = totals_after("Totals\n", report)["ann"]
  expect gain > 0
  close("ann")
  for name in ["bob", "cy"] { expect receive(name) == "ann leaves.\n" }
  gain
}

const idle_moves: List<(Str, Str)> = [("bob", "bay zoo 1"), ("cy", "bay zoo 1")]

test "a player who quits comes back to their loss, with no stops" with scenarios {
  with_server(() => {
    join_all(["ann", "bob"])
    report = play_round([("ann", "rails elm 30"), ("bob", "bay zoo 1")])
    loss = totals_after("Totals\n", report)["ann"]
    expect loss < 0

    _ = send("ann", "bay zoo 1\n{each("", "done\n")}quit\n")
    expect who("bob").keys() == ["bob"]
    _ = send("someone", "join ANN\n")
    expect who("someone")["ann"] == loss
    expect send("someone", "who\n").ends_with("Waiting for bob, ann.\n")
    expect send("someone", "plan\n") == "You have no stops yet.\n"
  })
}

test "a player who hangs up misses a round, and keeps their gain in that room" with scenarios {
  with_server(() => {
    gain = lead_and_hang_up()
    report = play_round(idle_moves)
    expect report.contains("=== Report of round 2") and not report.contains("ann")

    _ = send("elsewhere", "join ann attic\n")
    expect who("elsewhere")["ann"] == 0
    expect send("ann", "join ann\n").contains("Round 3 of 5")
    expect who("ann")["ann"] == gain
  })
}

test "a leader who is away can't win, and starts the next game on $0" with scenarios {
  with_server(() => {
    _ = lead_and_hang_up()
    for _ in 2..=4 { _ = play_round(idle_moves) }
    report = play_round(idle_moves)
    expect report.contains("*** bob and cy tie with $0!") and not report.contains("ann")
    expect send("ann", "join ann\n").contains("Round 1 of 5")
    expect who("ann")["ann"] == 0
  })
}
