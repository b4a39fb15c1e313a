// A scene runs the real main on a simulated network and clock, so a wait takes no time and a race
// can be repeated. These start and stop the server, and scenes/ has a file for each other subject.
import tasks
import server/scenarios { checkpoint, send_sigterm }
import ./reading { account_of, boasts_in, promises_in, promises_section, spaced }
import ./scenes/clients {
  alone, forecasts, join_all, news_of, no_deli, no_promises, play_round, receive, send,
}

// With no countdown given, the server has its default.
pub fn with_server(countdown: Int? = none, scenario: fn()) {
  var settings: List<Text> = ["--listen", "127.0.0.1:8090"]
  if countdown is some(seconds) { settings += ["--countdown", "{seconds}"] }
  scenarios.run(main, settings: settings.map(word => word[..]), scenario)
}

test "a shutdown says goodbye, and doesn't wait for an idle player" with scenarios {
  with_server(() => {
    expect send("ann", "join ann\n").contains("Cinema====Deli")
    since = checkpoint()
    send_sigterm()
    expect receive("ann") == "The server is shutting down. Goodbye.\n"
    expect since.exit_codes() == [0]
    expect checkpoint().at - since.at < 1000
  })
}

test "a countdown that's out of range is refused" with scenarios {
  scenarios.run(main, autostart: false, () => {
    ran = scenarios.run_command("--listen 127.0.0.1:8090 --countdown {each(0, 1201)}")
    expect ran.exit_code == 2 and ran.stderr.contains("1 to 1200")
  })
}

test "a server whose port is in use exits with 1" with scenarios {
  with_server(() => {
    expect scenarios.run_command("--listen 127.0.0.1:8090").exit_code == 1
  })
}

test "promises make a public route of their own, which a newcomer is shown" with scenarios {
  with_server(() => {
    join_all(["ann", "bob"])
    expect send("bob", "promises\n") == no_promises
    expect news_of("promise deli 7", ["ann", "bob"])
      == "ann promises the rails at Deli, 8:05 to 8:12.\n"
    expect send("ann", "promise zoo 3 at 8:13\n") == "You can't get there before 8:16.\n"
    expect send("ann", "promise deli 2 at 8:30\n") == "You've already promised to be there.\n"
    expect send("ann", "promise zoo 20\n")
      == "That would take until 8:36, and the shift ends at 8:35.\n"
    expect receive("bob") == ""

    expect send("ann", "plan\ndone\n") == "You have no stops yet.\n{no_deli}Add a stop first.\n"
    _ = send("ann", "bay opera 30\n")
    expect news_of("promise zoo 3", ["ann", "bob"])
      == "ann promises the rails at Zoo, 8:16 to 8:19.\n"
    listing = "Promised on the rails\n  ann  Deli  8:05-8:12\n  ann  Zoo   8:16-8:19\n"
    expect send("bob", "promises\n") == listing
    expect send("cy", "join cy\n").contains(listing)
  })
}

test "a promise can be retracted, but not during the countdown" with scenarios {
  with_server(() => {
    join_all(["ann", "bob"])
    for line in ["promise deli 7", "promise zoo 3"] { _ = news_of(line, ["ann", "bob"]) }
    expect news_of("retract", ["ann", "bob"]) == "ann retracts the promise at Zoo.\n"
    expect send("bob", "promises\n") == "Promised on the rails\n  ann  Deli  8:05-8:12\n"
    expect send("bob", "retract\n") == "You have no promise to retract.\n"
    expect receive("ann") == ""

    _ = send("bob", "bay zoo 1\n")
    _ = news_of("done", ["bob", "ann"])
    expect send("ann", "retract\n")
      == "You can't retract during the countdown. Someone may be counting on you.\n"
    expect news_of("promise zoo 3", ["ann", "bob"])
      == "ann promises the rails at Zoo, 8:16 to 8:19.\n"
  })
}

test "a `retract` that races the first `done` is either heard before it, or refused"
    with scenarios {
  with_server(() => {
    join_all(["ann", "bob", "cy"])
    _ = news_of("promise deli 7", ["ann", "bob", "cy"])
    _ = send("bob", "bay zoo 1\n")
    moves = [("ann", "retract\n"), ("bob", "done\n")]
    _ = simulate(only: [], () => tasks.map(moves, ((name, line)) => send(name, line)))
    (before, after) = receive("cy").cut_text("bob is done.")
    expect after?.contains("retracts") == false
    expect (send("cy", "promises\n") == no_promises) == before.contains("ann retracts")
  })
}

// What it costs to hold a Gold tram outside Opera for a minute: a dollar for each of its own
// riders, and for each who changed from Blue.
fn gold_minute(connection: Str) -> Int {
  rows = send(connection, "orders\n").lines().map(line => line.words().map(word => "{word}"))
  gold = rows.first_where(row => row[0] == "Gold") else panic("Gold is missing")
  blue = rows.first_where(row => row[0] == "Blue") else panic("Blue is missing")
  [gold[1], blue[7]].sum(word => word.to_int() else panic("{word} isn't a number"))
}

fn on_promises(fine: Int) -> Text { "If your rivals do as they promise, it would be ${fine}.\n" }

fn without(rival: Str, fine: Int) -> Text { "Without {rival}'s van, it would be ${fine}.\n" }

// Bob parks at Opera, where Ann and Cy promise to cover some of his stop. Returns what he's
// forecast.
fn count_on_two_rivals() -> Text {
  join_all(["ann", "bob", "cy"])
  unit = gold_minute("bob")
  expect forecasts("bob", "rails opera 3 at 8:13") == alone(3 * unit)
  _ = news_of("promise opera 2 at 8:13", ["ann", "bob", "cy"])
  expect forecasts("bob", "plan") == alone(3 * unit) + on_promises(unit)
  _ = news_of("promise opera 1 at 8:13", ["cy", "ann", "bob"])
  told = forecasts("bob", "plan")
  expect told
    == alone(3 * unit) + on_promises(unit) + without("ann", 2 * unit) + without("cy", unit)
  told
}

test "my plan gives my fine on my rivals' promises, and whom I depend on" with scenarios {
  with_server(() => {
    told = count_on_two_rivals()
    _ = news_of("promise opera 3 at 8:13", ["bob", "ann", "cy"])
    expect forecasts("bob", "plan") == told
    expect forecasts("bob", "bay printer 1") == told
    expect forecasts("bob", "undo") == told
    expect send("bob", "undo\n")
      == "You have no stops yet.\nNo stop yet for your promise at Opera, 8:13 to 8:16.\n"
  })
}

test "a rival's promise only counts while she's here" with scenarios {
  with_server(() => {
    join_all(["ann", "bob", "cy"])
    unit = gold_minute("bob")
    _ = news_of("promise opera 2 at 8:13", ["ann", "bob", "cy"])
    _ = send("bob", "rails opera 3 at 8:13\n")
    _ = send("ann", "quit\n")
    expect receive("bob") == "ann leaves.\n"
    expect forecasts("bob", "plan") == alone(3 * unit)
    expect send("bob", "promises\n") == no_promises

    _ = send("ann-again", "join ann\n")
    expect send("ann-again", "plan\n")
      == "You have no stops yet.\nNo stop yet for your promise at Opera, 8:13 to 8:15.\n"
    expect receive("bob")
      .ends_with("ann's promise stands again: the rails at Opera, 8:13 to 8:15.\n")
    expect forecasts("bob", "plan") == alone(3 * unit) + on_promises(unit)
  })
}

test "a preview has my stops and my rivals' promises, and is the replay if they're kept"
    with scenarios {
  with_server(() => {
    join_all(["ann", "bob", "cy"])
    _ = news_of("promise elm 10", ["ann", "bob", "cy"])
    _ = news_of("promise deli 3 at 8:10", ["cy", "ann", "bob"])
    _ = send("bob", "rails deli 3 at 8:10\n")
    bobs = send("bob", "preview 8:11\n").lines().map(line => "{line}")
    expect bobs[0] == "A preview at 8:11, if rivals do as they promise. Red+3 is a tram 3 min late."
    expect bobs[4].starts_with("Cinema====Deli======[Elm]")
    expect bobs[5].starts_with(" Red       2 VANS+4 |VAN ")
    expect receive("ann") == "" and receive("cy") == ""

    anns = send("ann", "preview 8:11\n")
    expect anns.lines()[5].starts_with(" Red       VAN      | ") and anns.count("VAN") == 1

    _ = send("bob", "done\n")
    _ = play_round([("ann", "rails elm 10"), ("cy", "rails deli 3 at 8:10")])
    expect send("ann", "replay 8:11\n").lines().map(line => "{line}")[1..] == bobs[1..]
  })
}

test "the report shows broken promises, and what my fine would have been on them" with scenarios {
  with_server(() => {
    told = count_on_two_rivals()
    unit = gold_minute("bob")
    _ = send("ann", "rails opera 1 at 8:13\n")
    _ = send("cy", "bay opera 1 at 8:13\n")
    expect forecasts("bob", "plan") == told

    for name in ["ann", "cy"] { _ = send(name, "done\n") }
    report = send("bob", "done\n")
    expect ["ann", "bob", "cy"].map(name => account_of(name, report).fine) == [0, 2 * unit, 0]
    expect promises_section(report) == """
        ann  Opera  8:13-8:15  broken
        cy   Opera  8:13-8:14  broken
        On the promises, bob's fine would have been ${unit}.

      """
    expect send("bob", "promises\n") == no_promises
  })
}

test "a promise is kept by a longer stop, which is fined as ever" with scenarios {
  with_server(() => {
    join_all(["ann", "bob"])
    unit = gold_minute("ann")
    _ = send("ann", "promise opera 1 at 8:14\n")
    report = play_round([("ann", "rails opera 3 at 8:13"), ("bob", "bay zoo 1")])
    expect promises_section(report) == "  ann  Opera  8:14-8:15  kept\n"
    expect account_of("ann", report).fine == 3 * unit
  })
}

test "a lone player can count on Old Reg's promises" with scenarios {
  with_server(() => {
    opening = send("cy", "join cy\n")
    promised = promises_in(opening)
    [_, place, start, end] = promised[0]
    expect boasts_in(opening)[0].contains("at {place}, {start} to {end}.") and start == "8:05"
    minutes = (end.trim_prefix("8:").to_int() else panic("{end} isn't a time")) - 5
    expect forecasts("cy", "rails {place} {minutes}").ends_with(on_promises(0))

    _ = send("di", "join di\n")
    expect send("cy", "promises\n").ends_with(no_promises)
    _ = send("di", "quit\n")
    expect promises_in(send("cy", "promises\n")) == promised

    report = send("cy", "done\n")
    expect account_of("cy", report).fine == 0 and report.count("  rails  ") == 1 + promised.size
    expect spaced(promises_section(report))
      == promised.map(([name, shop, from, to]) => "{name} {shop} {from}-{to} kept")
  })
}

test "a second promise at one place is refused in other words than a second stop" with scenarios {
  with_server(() => {
    join_all(["ann", "bob"])
    _ = send("ann", "promise deli 7\nrails deli 7\n")
    expect send("ann", "promise deli 2 at 8:30\n") == "You've already promised to be there.\n"
    expect send("ann", "rails deli 2 at 8:30\n")
      == "You already stop there, and may only call once.\n"
  })
}

test "my plan reminds me of a promise until its stop is added, and again once it's undone"
    with scenarios {
  with_server(() => {
    join_all(["ann", "bob"])
    _ = news_of("promise deli 7", ["ann", "bob"])
    expect send("ann", "plan\n") == "You have no stops yet.\n{no_deli}"
    expect not forecasts("ann", "rails deli 7").contains("No stop yet")
    expect send("ann", "undo\n") == "You have no stops yet.\n{no_deli}"
    expect send("bob", "plan\n") == "You have no stops yet.\n"
  })
}

test "only a stop on the rails there, for all of the time, is behind a promise" with scenarios {
  with_server(() => {
    join_all(["ann", "bob"])
    _ = send("ann", "promise opera 3 at 8:13\n")
    for near_miss in [
      "bay opera 3 at 8:13",
      "rails opera 3 at 8:14",
      "rails opera 2 at 8:13",
      "rails printer 3 at 8:13",
    ] {
      expect forecasts("ann", near_miss)
        .ends_with("No stop yet for your promise at Opera, 8:13 to 8:16.\n")
      _ = send("ann", "undo\n")
    }

    expect not forecasts("ann", "rails opera 5 at 8:12").contains("No stop yet")
  })
}

test "reminders follow the forecast in order, and go with a stop or a `retract`" with scenarios {
  with_server(() => {
    join_all(["ann", "bob"])
    _ = send("ann", "promise deli 7\npromise zoo 3\n")
    no_zoo = "No stop yet for your promise at Zoo, 8:16 to 8:19.\n"
    expect forecasts("ann", "bay opera 1") == alone(0) + no_deli + no_zoo
    _ = send("ann", "undo\n")
    expect forecasts("ann", "rails deli 7").cut('\n').1 == no_zoo
    _ = send("ann", "retract\n")
    expect forecasts("ann", "plan").cut('\n').1 == ""
  })
}

test "`done` is accepted with a promise that has no stop, and reminds only me" with scenarios {
  with_server(() => {
    join_all(["ann", "bob"])
    _ = news_of("promise deli 7", ["ann", "bob"])
    _ = send("ann", "bay zoo 1\n")
    news = "ann is done. Waiting for bob, for 120 s at most.\n"
    expect send("ann", "done\n") == no_deli + news
    expect receive("bob") == news
    expect send("ann", "done\n").starts_with("{no_deli}Waiting for bob, for ")
    expect receive("bob") == ""

    _ = send("ann", "undo\n")
    expect send("ann", "done\n") == "Add a stop first.\n"
    _ = send("ann", "rails deli 7\n")
    expect send("ann", "done\n").starts_with("Waiting for bob, for ")
    expect promises_section(play_round([("bob", "bay zoo 1")])) == "  ann  Deli  8:05-8:12  kept\n"
  })
}

test "of two who are done at once, just the one who is left waiting is reminded" with scenarios {
  with_server(() => {
    names = ["ann", "bob"]
    join_all(names)
    _ = send("ann", "promise deli 7\nbay zoo 1\n")
    _ = send("bob", "promise inn 7\nbay zoo 1\n")
    _ = receive("ann")
    replies = simulate(only: [], () => tasks.map(names, name => send(name, "done\n")))
    for index, name in names {
      told = replies[index] + receive(name)
      expected = if told.contains("{name} is done. Waiting") { 1 } else { 0 }
      expect told.count("No stop yet") == expected and told.count("  broken\n") == 2
      expect told.count("your promise at {["Deli", "Inn"][index]}") == expected
    }
  })
}

const deli_listed = "Promised on the rails\n  ann  Deli  8:05-8:12\n"
const deli_marked = "Promised on the rails\n  ann  Deli  8:05-8:12  no stop yet\n"

test "my promise is marked while it has no stop, and rivals never see the mark" with scenarios {
  with_server(() => {
    join_all(["ann", "bob"])
    for (line, listing) in [
      ("promise deli 7", deli_marked),
      ("rails deli 7", deli_listed),
      ("undo", deli_marked),
    ] {
      _ = send("ann", "{line}\n")
      _ = receive("bob")
      expect send("ann", "promises\n") == listing
      expect send("bob", "promises\n") == deli_listed
    }

    expect send("cy", "join cy\n").contains(deli_listed)
  })
}

test "a driver who comes back has no stops, so her promise is marked as she joins" with scenarios {
  with_server(() => {
    join_all(["ann", "bob"])
    _ = send("ann", "promise deli 7\nrails deli 7\nquit\n")
    expect send("ann-again", "join ann\n").contains(deli_marked)
    expect not receive("bob").lower_ascii().contains("no stop yet")
  })
}

test "a lone player's promise is marked, and Old Reg's aren't, until the round runs"
    with scenarios {
  with_server(() => {
    expect not send("cy", "join cy\npromise opera 1 at 8:14\n").contains("no stop yet")
    listing = send("cy", "promises\n")
    expect spaced(listing)[1] == "cy Opera 8:14-8:15 no stop yet"
    expect listing.contains("Old Reg") and listing.count("no stop yet") == 1
    expect send("cy", "bay zoo 1\n")
      .ends_with("No stop yet for your promise at Opera, 8:14 to 8:15.\n")

    report = send("cy", "done\n")
    expect promises_section(report).contains("8:14-8:15  broken\n")
    expect report.contains("Round 2 of 5") and not report.lower_ascii().contains("no stop yet")
    expect send("cy", "plan\n") == "You have no stops yet.\n"
  })
}
