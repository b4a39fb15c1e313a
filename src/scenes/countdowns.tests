// A countdown ends its round on time, however busy the server is.
import tasks
import server/scenarios { close, wait }
import /src/main { with_server }
import ./clients { connect_as, join_all, read_from, receive, send }

test "a silent rival holds the round up for two minutes, and in the end is dropped" with scenarios {
  with_server(() => {
    join_all(["ann", "bob"])
    _ = send("ann", "bay deli 5\ndone\n")
    wait(118s)
    expect receive("ann") == "Waiting for bob, for 20 s at most.\n"
    wait(3s)
    expect receive("ann").starts_with("Time's up.\n\n=== Report of round 1")

    _ = send("ann", "who\n")
    wait(29m)
    expect receive("ann") == "bob leaves.\n"
    expect receive("bob").ends_with("You've been quiet for too long. Goodbye.\n")
  })
}

test "a countdown goes on while the server is held up" with scenarios {
  with_server(() => {
    join_all(["ann", "bob"])
    _ = send("ann", "bay zoo 1\ndone\n")
    scenarios.main_host().pause(80s)
    wait(118s)
    expect receive("ann") == "Waiting for bob, for 20 s at most.\n"
    wait(2s)
    expect receive("ann").starts_with("Time's up.\n\n=== Report of round 1")
  })
}

test "only a countdown of over 20 seconds has a last call" with scenarios {
  (seconds, last_call) = each((20, ""), (21, "Waiting for bob, for 20 s at most.\n"))
  with_server(countdown: seconds, () => {
    join_all(["ann", "bob"])
    _ = send("bob", "rails deli 7\n")
    _ = send("ann", "bay zoo 1\n")
    expect send("ann", "done\n") == "ann is done. Waiting for bob, for {seconds} s at most.\n"
    wait(22s)
    told = receive("ann")
    expect told.starts_with("{last_call}Time's up.\n") and told.contains("bob  8:05-8:12  Deli")
  })
}

test "a last `done`, a hang-up and the end of the countdown together run one round" with scenarios {
  with_server(countdown: 3, () => {
    join_all(["ann", "bob", "cat"])
    _ = send("bob", "bay inn 5\n")
    _ = send("ann", "bay deli 5\ndone\n")
    pause = Duration.from_ms(100 * each(18..30))
    _ = simulate(only: [], () => tasks.map_index(2, rival => {
      wait(pause)
      if rival == 0 { _ = send("bob", "done\n") } else { close("cat") }
    }))

    wait(10s)
    told = send("ann", "who\n")
    expect told.count("=== Report") == 1 and told.contains("bob  8:05-8:10  Inn")
    expect told.ends_with("Waiting for ann, bob.\n") and told.contains("Round 2 of 5\n")
  })
}

type Tenths = Int where 0 <= it <= 400

test "a countdown follows the clock, whenever it begins and however the server is held up" (
  held_before: Tenths,
  held_from: Tenths,
  held_for: Tenths,
  follows_another: Bool,
) with scenarios {
  with_server(countdown: 30, () => {
    join_all(["bob", "cy"])
    ann = connect_as("ann")
    if follows_another { _ = send("cy", "bay zoo 1\ndone\nquit\n") }
    scenarios.main_host().pause(100ms * held_before)
    ann.add("bay zoo 1\ndone\n")
    while not read_from(ann).contains("ann is done.") { wait(100ms) }

    var told = "", tenths = 0
    while not told.contains("=== Report of round 1") {
      if tenths == held_from { scenarios.main_host().pause(100ms * held_for) }
      _ = tasks.sleep(100ms)
      tenths += 1
      told.add(read_from(ann))
      expect tenths <= 302 or held_from < tenths <= held_from + held_for + 6
    }

    expect tenths >= 290 and told.count("Waiting for") == 1
  })
}
