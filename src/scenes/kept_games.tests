// An empty room's game waits for the player who was dropped from it.
import tasks
import server/scenarios { close, wait }
import /src/main { with_server }
import /src/reading { boasts_in, has_boasted_stop, section, spaced, totals_after }
import ./clients { join_all, play_alone, play_round, receive, send }

fn is_new_game_for(name: Str) -> Bool {
  told = send(name, "who\n")
  told.starts_with("Round 1") and totals_after(" of 5\n", told).values() == [0, 0]
}

test "a lone player who hangs up has their game back nine minutes later" with scenarios {
  with_server(() => {
    first = play_alone()
    seen = send("cy", "orders\npromises\nwho\n")
    _ = send("cy", "bay zoo 1\n")
    close("cy")
    wait(9m)
    opening = send("cy", "join cy\n")
    expect opening.contains("Round 2 of 5") and boasts_in(opening)[0] == boasts_in(first)[0]
    expect send("cy", "orders\npromises\nwho\nplan\n") == "{seen}You have no stops yet.\n"
    expect has_boasted_stop(play_round([("cy", "bay zoo 1")]), boasts_in(first)[0])
  })
}

test "a kept round that began without Old Reg resumes without him" with scenarios {
  with_server(() => {
    join_all(["ann", "bob"])
    report = play_round([("ann", "rails elm 30"), ("bob", "bay zoo 1")])
    _ = send("bob", "quit\n")
    close("ann")
    expect not send("ann", "join ann\n").contains("Old Reg")
    expect totals_after("Round 2 of 5\n", send("ann", "who\n"))
      == Map.of_pairs([("ann", totals_after("Totals\n", report)["ann"])])

    (alone, opening) = play_round([("ann", "bay zoo 1")]).cut_text("=== Round 3 of 5")
    expect alone.contains("Stops\n  ann  8:05-8:06  Zoo") and not alone.contains("Old Reg")
    expect opening?.contains("<Old Reg> I'll be on the rails") == true
  })
}

test "a player who resumes a kept round sits before Old Reg, with her promises and her replay"
    with scenarios {
  with_server(() => {
    join_all(["cy"])
    _ = play_round([("cy", "rails vintner 30")])
    picture = send("cy", "replay\n")
    _ = send("cy", "promise deli 7\nrails deli 7\n")
    close("cy")

    told = send("cy", "join CY\n")
    listing = spaced(section(told, "Promised on the rails\n", "Add stops"))
    expect listing[0] == "cy Deli 8:05-8:12 no stop yet"
    expect listing[1].starts_with("Old Reg ")
    expect told.ends_with("""
      cy joins. Driving: cy, Old Reg.
      cy's promise stands again: the rails at Deli, 8:05 to 8:12.

      """)
    expect send("cy", "replay\n") == picture
  })
}

test "a lone player's game ends with `quit`, or after ten minutes away" with scenarios {
  with_server(() => {
    _ = play_alone()
    (last_line, away) = each(("quit\n", 0s), ("", 11m))
    _ = send("cy", last_line)
    close("cy")
    wait(away)
    join_all(["cy"])
    expect is_new_game_for("cy")
  })
}

test "another name that joins an empty room first begins a new game" with scenarios {
  with_server(() => {
    join_all(["cy"])
    _ = play_round([("cy", "rails elm 30")])
    close("cy")
    join_all(["di"])
    expect is_new_game_for("di")
    join_all(["cy"])
    expect is_new_game_for("cy")
  })
}

test "of two names that join an empty room at once, the first decides its game" with scenarios {
  with_server(() => {
    _ = play_alone()
    close("cy")
    wait(1s)
    names = ["cy", "di"]
    replies = simulate(only: [], () => tasks.map(names, name => send(name, "join {name}\n")))
    told = replies[0] + receive("cy")
    round = if told.contains("Driving: cy, di.") { 2 } else { 1 }
    for name in names { expect send(name, "who\n").contains("Round {round} of 5\n") }
  })
}

type Regular = ann | bob
type Visit = come_or_quit(Regular) | come_or_hang_up(Regular) | play | six_minutes_pass

// What a room should hold. Each round's totals are read from its report.
data Room {
  players: List<Text> = [],
  round: Int = 1,
  totals: Map<Text, Int> = Map(),
  last_to_hang_up: Text? = none,
  minutes_since: Int = 0,
}

fn Room.follow(edit self, visit: Visit) {
  match visit {
    :come_or_quit(regular) | :come_or_hang_up(regular) => {
      name = regular.name
      if not @players.has(name) {
        is_kept = @last_to_hang_up == name and @minutes_since < 10
        if @players.is_empty() and not is_kept { self = Room {} }
        @players.push(name)
        return join_all([name])
      }

      if visit is :come_or_quit(_) { _ = send(name, "quit\n") }
      close(name)
      @players.retain(player => player != name)
      @last_to_hang_up = if visit is :come_or_quit(_) { none } else { name }
      @minutes_since = 0
    }
    :play => if not @players.is_empty() {
      report = play_round(@players.map(name => (name[..], "rails elm 9")))
      for name, total in totals_after("Totals\n", report) { @totals[name] = total }
      if @round == 5 { @totals.clear() }
      @round = @round % 5 + 1
    }
    :six_minutes_pass => {
      wait(6m)
      @minutes_since += 6
    }
  }
}

test "whoever quits or hangs up, and for how long, a room has the right round and totals" (
  visits: [Visit; 12],
) with scenarios {
  with_server(() => {
    var room = Room {}
    first_round: List<Visit> = [:come_or_quit(:ann), :play]
    for visit in first_round + visits[..] {
      room.follow(visit)
      for name in room.players {
        totals = totals_after("Round {room.round} of 5\n", send(name, "who\n"))
        expect totals.all((driver, total) => total == (room.totals.get(driver) else 0))
      }
    }
  })
}
