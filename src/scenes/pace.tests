// A client that sends lines or joins too fast is slowed.
import server/scenarios { checkpoint, close, wait }
import /src/main { with_server }
import ./clients { join_all, receive, send }

// After the burst, the other 71 lines take 14 seconds.
fn expect_paced(connection: Str, line: Str) {
  start = checkpoint().at
  var told = send(connection, "{"{line}\n".repeat(100)}quit\n")
  while not told.ends_with("Goodbye.\n") and checkpoint().at - start < 20_000 {
    told = receive(connection)
  }

  expect 14_000 <= checkpoint().at - start < 15_000
}

// Every command, used and misused.
const lines: List<Text> = [
  "", "help", "rules", "join", "join ann", "map", "orders", "timetable", "timetable red", "plan",
  "who", "replay", "rails", "rails deli 7", "bay zoo 1", "undo", "done", "say", "say hi",
  "promise", "promise deli 7", "retract", "promises", "preview", "preview 8:99",
]

test "the room hears what's said, and a flood is slowed" with scenarios {
  with_server(() => {
    join_all(["ann", "bob"])
    expect send("ann", "say Deli at 8:05?\n") == "<ann> Deli at 8:05?\n"
    expect receive("bob") == "<ann> Deli at 8:05?\n"

    _ = send("ann", "say beep\n".repeat(100))
    at_first = receive("bob").count("beep")
    expect 30 <= at_first < 35
    wait(15s)
    expect receive("bob").count("beep") == 100 - at_first
  })
}

test "a visitor who asks for the rules over and over is slowed" with scenarios {
  with_server(() => {
    expect 30 <= send("pest", "rules\n".repeat(60)).count("HINT") < 35
  })
}

test "a flood of mistakes is slowed" with scenarios {
  with_server(() => {
    join_all(["pest"])
    expect 30 <= send("pest", "honk\n".repeat(100)).count("That isn't a command") < 35
  })
}

test "every line that a visitor may send is paced" with scenarios {
  with_server(() => {
    join_all(["ann"])
    expect_paced("pest", each(lines))
  })
}

test "every line that a player may send is paced" with scenarios {
  with_server(() => {
    join_all(["ann"])
    expect_paced("ann", each(lines + ["honk", "x".repeat(513)]))
  })
}

test "coming and going can't flood a room" with scenarios {
  with_server(() => {
    join_all(["ann"])
    for _ in 0..40 {
      _ = send("pest", "join pest\n")
      close("pest")
    }

    expect receive("ann").count("pest joins") == 29  // Ann joined from the same address.
    wait(61s)
    expect send("pest", "join pest\n").contains("pest joins")
  })
}
