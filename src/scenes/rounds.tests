// Players join a room and plan a round, in turn or all at once.
import tasks
import server/scenarios
import /src/main { with_server }
import ./clients { join_all, receive, send }

test "two players plan in secret, and get the same report" with scenarios {
  with_server(() => {
    join_all(["ann", "bob"])
    _ = send("cat", "join ann attic\n")
    expect send("ann", "rails florist 9\r\n").starts_with("  8:05-8:14  Florist  rails")
    expect receive("bob") == ""
    expect send("ann", "done\n") == "ann is done. Waiting for bob, for 120 s at most.\n"
    expect not send("bob", "plan\nwho\n").contains("Florist")

    _ = send("bob", "rails f 9\n")
    report = send("bob", "done\n")
    expect report.contains("ann hid behind") and report.contains("bob hid behind")
    expect receive("ann") == report
    expect receive("cat") == ""
  })
}

test "a ninth player is turned away, and can join another room" with scenarios {
  with_server(() => {
    join_all(["a", "b", "c", "d", "e", "f", "g", "h"])
    expect send("ivy", "join ivy\n").ends_with("That room is full. Name another: join NAME ROOM.\n")
    expect send("ivy", "join ivy attic\n").contains("ivy joins")
    expect receive("a") == ""
  })
}

test "of players who ask for one name at once, just one gets it" with scenarios {
  with_server(() => {
    replies = simulate(only: [], () => tasks.map_index(3, i => send("client-{i}", "join ann\n")))
    expect replies.count(reply => reply.contains("ann joins")) == 1
    expect replies.count(reply => reply.contains("That name is taken")) == 2
  })
}

test "players who are done at once get one report, with all of their stops" with scenarios {
  with_server(() => {
    names = ["ann", "bob", "cat"]
    join_all(names)
    replies = simulate(only: [], () => tasks.map(names, name => send(name, "rails zoo 6\ndone\n")))
    for index, name in names {
      told = replies[index] + receive(name)
      expect told.count("=== Report") == 1
      expect names.all(driver => told.contains("{driver}  8:05-8:11  Zoo"))
    }
  })
}

test "players who plan at once each hear only of their own stop" with scenarios {
  with_server(() => {
    names = ["ann", "bob", "cat"]
    join_all(names)
    _ = send("cat", "bay zoo 5\ndone\n")
    _ = send("twin", "join ann attic\n")
    for name in names { _ = receive(name) }

    moves = [("ann", "Deli"), ("bob", "Inn"), ("twin", "Opera")]
    replies =
      simulate(only: [], () => tasks.map(moves, ((name, place)) => send(name, "rails {place} 6\n")))
    for index, (name, own) in moves {
      told = replies[index] + receive(name)
      expect moves.all(((_, place)) => told.count(place) == if place == own { 1 } else { 0 })
    }

    expect receive("cat") == ""
  })
}
