// A promise with no stop behind it is pointed out to its own driver, and to nobody else.
import tasks
import server/scenarios
import /src/main { with_server }
import /src/reading { promises_section, spaced }
import ./clients { alone, forecasts, join_all, news_of, no_deli, play_round, receive, send }

const deli_listed = "Promised on the rails\n  ann  Deli  8:05-8:12\n"
const deli_marked = "Promised on the rails\n  ann  Deli  8:05-8:12  no stop yet\n"

test "my plan reminds me of a promise until its stop is added, and again once it's undone"
    with scenarios {
  with_server(() => {
    join_all(["ann", "bob"])
    _ = news_of("promise deli 7", ["ann", "bob"])
    expect send("ann", "plan\n") == "You have no stops yet.\n{no_deli}"
    expect not forecasts("ann", "rails deli 7").contains("No stop yet")
    expect send("ann", "undo\n") == "You have no stops yet.\n{no_deli}"
    expect send("bob", "plan\n") == "You have no stops yet.\n"
  })
}

test "only a stop on the rails there, for all of the time, is behind a promise" with scenarios {
  with_server(() => {
    join_all(["ann", "bob"])
    _ = send("ann", "promise opera 3 at 8:13\n")
    for near_miss in [
      "bay opera 3 at 8:13",
      "rails opera 3 at 8:14",
      "rails opera 2 at 8:13",
      "rails printer 3 at 8:13",
    ] {
      expect forecasts("ann", near_miss)
        .ends_with("No stop yet for your promise at Opera, 8:13 to 8:16.\n")
      _ = send("ann", "undo\n")
    }

    expect not forecasts("ann", "rails opera 5 at 8:12").contains("No stop yet")
  })
}

test "reminders follow the forecast in order, and go with a stop or a `retract`" with scenarios {
  with_server(() => {
    join_all(["ann", "bob"])
    _ = send("ann", "promise deli 7\npromise zoo 3\n")
    no_zoo = "No stop yet for your promise at Zoo, 8:16 to 8:19.\n"
    expect forecasts("ann", "bay opera 1") == alone(0) + no_deli + no_zoo
    _ = send("ann", "undo\n")
    expect forecasts("ann", "rails deli 7").cut('\n').1 == no_zoo
    _ = send("ann", "retract\n")
    expect forecasts("ann", "plan").cut('\n').1 == ""
  })
}

test "`done` is accepted with a promise that has no stop, and reminds only me" with scenarios {
  with_server(() => {
    join_all(["ann", "bob"])
    _ = news_of("promise deli 7", ["ann", "bob"])
    _ = send("ann", "bay zoo 1\n")
    news = "ann is done. Waiting for bob, for 120 s at most.\n"
    expect send("ann", "done\n") == no_deli + news
    expect receive("bob") == news
    expect send("ann", "done\n").starts_with("{no_deli}Waiting for bob, for ")
    expect receive("bob") == ""

    _ = send("ann", "undo\n")
    expect send("ann", "done\n") == "Add a stop first.\n"
    _ = send("ann", "rails deli 7\n")
    expect send("ann", "done\n").starts_with("Waiting for bob, for ")
    expect promises_section(play_round([("bob", "bay zoo 1")])) == "  ann  Deli  8:05-8:12  kept\n"
  })
}

test "of two who are done at once, just the one who is left waiting is reminded" with scenarios {
  with_server(() => {
    names = ["ann", "bob"]
    join_all(names)
    _ = send("ann", "promise deli 7\nbay zoo 1\n")
    _ = send("bob", "promise inn 7\nbay zoo 1\n")
    _ = receive("ann")
    replies = simulate(only: [], () => tasks.map(names, name => send(name, "done\n")))
    for index, name in names {
      told = replies[index] + receive(name)
      expected = if told.contains("{name} is done. Waiting") { 1 } else { 0 }
      expect told.count("No stop yet") == expected and told.count("  broken\n") == 2
      expect told.count("your promise at {["Deli", "Inn"][index]}") == expected
    }
  })
}

test "my promise is marked while it has no stop, and rivals never see the mark" with scenarios {
  with_server(() => {
    join_all(["ann", "bob"])
    for (line, listing) in [
      ("promise deli 7", deli_marked),
      ("rails deli 7", deli_listed),
      ("undo", deli_marked),
    ] {
      _ = send("ann", "{line}\n")
      _ = receive("bob")
      expect send("ann", "promises\n") == listing
      expect send("bob", "promises\n") == deli_listed
    }

    expect send("cy", "join cy\n").contains(deli_listed)
  })
}

test "a driver who comes back has no stops, so her promise is marked as she joins" with scenarios {
  with_server(() => {
    join_all(["ann", "bob"])
    _ = send("ann", "promise deli 7\nrails deli 7\nquit\n")
    expect send("ann-again", "join ann\n").contains(deli_marked)
    expect not receive("bob").lower_ascii().contains("no stop yet")
  })
}

test "a lone player's promise is marked, and Old Reg's aren't, until the round runs"
    with scenarios {
  with_server(() => {
    expect not send("cy", "join cy\npromise opera 1 at 8:14\n").contains("no stop yet")
    listing = send("cy", "promises\n")
    expect spaced(listing)[1] == "cy Opera 8:14-8:15 no stop yet"
    expect listing.contains("Old Reg") and listing.count("no stop yet") == 1
    expect send("cy", "bay zoo 1\n")
      .ends_with("No stop yet for your promise at Opera, 8:14 to 8:15.\n")

    report = send("cy", "done\n")
    expect promises_section(report).contains("8:14-8:15  broken\n")
    expect report.contains("Round 2 of 5") and not report.lower_ascii().contains("no stop yet")
    expect send("cy", "plan\n") == "You have no stops yet.\n"
  })
}
