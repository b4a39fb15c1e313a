// What rivals' promises do to my forecast and my preview, and what the report makes of them.
import server/scenarios
import /src/main { with_server }
import /src/reading { account_of, boasts_in, promises_in, promises_section, spaced }
import ./clients { alone, forecasts, join_all, news_of, no_promises, play_round, receive, send }

// What it costs to hold a Gold tram outside Opera for a minute: a dollar for each of its own
// riders, and for each who changed from Blue.
fn gold_minute(connection: Str) -> Int {
  rows = send(connection, "orders\n").lines().map(line => line.words().map(word => "{word}"))
  gold = rows.first_where(row => row[0] == "Gold") else panic("Gold is missing")
  blue = rows.first_where(row => row[0] == "Blue") else panic("Blue is missing")
  [gold[1], blue[7]].sum(word => word.to_int() else panic("{word} isn't a number"))
}

fn on_promises(fine: Int) -> Text { "If your rivals do as they promise, it would be ${fine}.\n" }

fn without(rival: Str, fine: Int) -> Text { "Without {rival}'s van, it would be ${fine}.\n" }

// Bob parks at Opera, where Ann and Cy promise to cover some of his stop. Returns what he's
// forecast.
fn count_on_two_rivals() -> Text {
  join_all(["ann", "bob", "cy"])
  unit = gold_minute("bob")
  expect forecasts("bob", "rails opera 3 at 8:13") == alone(3 * unit)
  _ = news_of("promise opera 2 at 8:13", ["ann", "bob", "cy"])
  expect forecasts("bob", "plan") == alone(3 * unit) + on_promises(unit)
  _ = news_of("promise opera 1 at 8:13", ["cy", "ann", "bob"])
  told = forecasts("bob", "plan")
  expect told
    == alone(3 * unit) + on_promises(unit) + without("ann", 2 * unit) + without("cy", unit)
  told
}

test "my plan gives my fine on my rivals' promises, and whom I depend on" with scenarios {
  with_server(() => {
    told = count_on_two_rivals()
    _ = news_of("promise opera 3 at 8:13", ["bob", "ann", "cy"])
    expect forecasts("bob", "plan") == told
    expect forecasts("bob", "bay printer 1") == told
    expect forecasts("bob", "undo") == told
    expect send("bob", "undo\n")
      == "You have no stops yet.\nNo stop yet for your promise at Opera, 8:13 to 8:16.\n"
  })
}

test "a rival's promise only counts while she's here" with scenarios {
  with_server(() => {
    join_all(["ann", "bob", "cy"])
    unit = gold_minute("bob")
    _ = news_of("promise opera 2 at 8:13", ["ann", "bob", "cy"])
    _ = send("bob", "rails opera 3 at 8:13\n")
    _ = send("ann", "quit\n")
    expect receive("bob") == "ann leaves.\n"
    expect forecasts("bob", "plan") == alone(3 * unit)
    expect send("bob", "promises\n") == no_promises

    _ = send("ann-again", "join ann\n")
    expect send("ann-again", "plan\n")
      == "You have no stops yet.\nNo stop yet for your promise at Opera, 8:13 to 8:15.\n"
    expect receive("bob")
      .ends_with("ann's promise stands again: the rails at Opera, 8:13 to 8:15.\n")
    expect forecasts("bob", "plan") == alone(3 * unit) + on_promises(unit)
  })
}

test "a preview has my stops and my rivals' promises, and is the replay if they're kept"
    with scenarios {
  with_server(() => {
    join_all(["ann", "bob", "cy"])
    _ = news_of("promise elm 10", ["ann", "bob", "cy"])
    _ = news_of("promise deli 3 at 8:10", ["cy", "ann", "bob"])
    _ = send("bob", "rails deli 3 at 8:10\n")
    bobs = send("bob", "preview 8:11\n").lines().map(line => "{line}")
    expect bobs[0] == "A preview at 8:11, if rivals do as they promise. Red+3 is a tram 3 min late."
    expect bobs[4].starts_with("Cinema====Deli======[Elm]")
    expect bobs[5].starts_with(" Red       2 VANS+4 |VAN ")
    expect receive("ann") == "" and receive("cy") == ""

    anns = send("ann", "preview 8:11\n")
    expect anns.lines()[5].starts_with(" Red       VAN      | ") and anns.count("VAN") == 1

    _ = send("bob", "done\n")
    _ = play_round([("ann", "rails elm 10"), ("cy", "rails deli 3 at 8:10")])
    expect send("ann", "replay 8:11\n").lines().map(line => "{line}")[1..] == bobs[1..]
  })
}

test "the report shows broken promises, and what my fine would have been on them" with scenarios {
  with_server(() => {
    told = count_on_two_rivals()
    unit = gold_minute("bob")
    _ = send("ann", "rails opera 1 at 8:13\n")
    _ = send("cy", "bay opera 1 at 8:13\n")
    expect forecasts("bob", "plan") == told

    for name in ["ann", "cy"] { _ = send(name, "done\n") }
    report = send("bob", "done\n")
    expect ["ann", "bob", "cy"].map(name => account_of(name, report).fine) == [0, 2 * unit, 0]
    expect promises_section(report) == """
        ann  Opera  8:13-8:15  broken
        cy   Opera  8:13-8:14  broken
        On the promises, bob's fine would have been ${unit}.

      """
    expect send("bob", "promises\n") == no_promises
  })
}

test "a promise is kept by a longer stop, which is fined as ever" with scenarios {
  with_server(() => {
    join_all(["ann", "bob"])
    unit = gold_minute("ann")
    _ = send("ann", "promise opera 1 at 8:14\n")
    report = play_round([("ann", "rails opera 3 at 8:13"), ("bob", "bay zoo 1")])
    expect promises_section(report) == "  ann  Opera  8:14-8:15  kept\n"
    expect account_of("ann", report).fine == 3 * unit
  })
}

test "a lone player can count on Old Reg's promises" with scenarios {
  with_server(() => {
    opening = send("cy", "join cy\n")
    promised = promises_in(opening)
    [_, place, start, end] = promised[0]
    expect boasts_in(opening)[0].contains("at {place}, {start} to {end}.") and start == "8:05"
    minutes = (end.trim_prefix("8:").to_int() else panic("{end} isn't a time")) - 5
    expect forecasts("cy", "rails {place} {minutes}").ends_with(on_promises(0))

    _ = send("di", "join di\n")
    expect send("cy", "promises\n").ends_with(no_promises)
    _ = send("di", "quit\n")
    expect promises_in(send("cy", "promises\n")) == promised

    report = send("cy", "done\n")
    expect account_of("cy", report).fine == 0 and report.count("  rails  ") == 1 + promised.size
    expect spaced(promises_section(report))
      == promised.map(([name, shop, from, to]) => "{name} {shop} {from}-{to} kept")
  })
}
