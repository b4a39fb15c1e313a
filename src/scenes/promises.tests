// Making, listing and retracting promises.
import tasks
import server/scenarios
import /src/main { with_server }
import ./clients { join_all, news_of, no_deli, no_promises, receive, send }

test "promises make a public plan of their own, which a newcomer is shown" with scenarios {
  with_server(() => {
    join_all(["ann", "bob"])
    expect send("bob", "promises\n") == no_promises
    expect news_of("promise deli 7", ["ann", "bob"])
      == "ann promises the rails at Deli, 8:05 to 8:12.\n"
    expect send("ann", "promise zoo 3 at 8:13\n") == "You can't get there before 8:16.\n"
    expect send("ann", "promise deli 2 at 8:30\n") == "You've already promised to be there.\n"
    expect send("ann", "promise zoo 20\n")
      == "That would take until 8:36, and the shift ends at 8:35.\n"
    expect receive("bob") == ""

    expect send("ann", "plan\ndone\n") == "You have no stops yet.\n{no_deli}Add a stop first.\n"
    _ = send("ann", "bay opera 30\n")
    expect news_of("promise zoo 3", ["ann", "bob"])
      == "ann promises the rails at Zoo, 8:16 to 8:19.\n"
    listing = "Promised on the rails\n  ann  Deli  8:05-8:12\n  ann  Zoo   8:16-8:19\n"
    expect send("bob", "promises\n") == listing
    expect send("cy", "join cy\n").contains(listing)
  })
}

test "a second promise at one place is refused in other words than a second stop" with scenarios {
  with_server(() => {
    join_all(["ann", "bob"])
    _ = send("ann", "promise deli 7\nrails deli 7\n")
    expect send("ann", "promise deli 2 at 8:30\n") == "You've already promised to be there.\n"
    expect send("ann", "rails deli 2 at 8:30\n")
      == "You already stop there, and may only call once.\n"
  })
}

test "a promise can be retracted, but not during the countdown" with scenarios {
  with_server(() => {
    join_all(["ann", "bob"])
    for line in ["promise deli 7", "promise zoo 3"] { _ = news_of(line, ["ann", "bob"]) }
    expect news_of("retract", ["ann", "bob"]) == "ann retracts the promise at Zoo.\n"
    expect send("bob", "promises\n") == "Promised on the rails\n  ann  Deli  8:05-8:12\n"
    expect send("bob", "retract\n") == "You have no promise to retract.\n"
    expect receive("ann") == ""

    _ = send("bob", "bay zoo 1\n")
    _ = news_of("done", ["bob", "ann"])
    expect send("ann", "retract\n")
      == "You can't retract during the countdown. Someone may be counting on you.\n"
    expect news_of("promise zoo 3", ["ann", "bob"])
      == "ann promises the rails at Zoo, 8:16 to 8:19.\n"
  })
}

test "a `retract` that races the first `done` is either heard before it, or refused"
    with scenarios {
  with_server(() => {
    join_all(["ann", "bob", "cy"])
    _ = news_of("promise deli 7", ["ann", "bob", "cy"])
    _ = send("bob", "bay zoo 1\n")
    moves = [("ann", "retract\n"), ("bob", "done\n")]
    _ = simulate(only: [], () => tasks.map(moves, ((name, line)) => send(name, line)))
    (before, after) = receive("cy").cut_text("bob is done.")
    expect after?.contains("retracts") == false
    expect (send("cy", "promises\n") == no_promises) == before.contains("ann retracts")
  })
}
