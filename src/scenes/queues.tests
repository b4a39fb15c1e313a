// `replay` and `preview` list the trams that are waiting to enter town.
import server/scenarios
import /src/main { with_server }
import ./clients { join_all, news_of, play_round, send }

// What a replay or a preview has under its map.
fn queues(connection: Str, line: Str) -> Text {
  picture = send(connection, "{line}\n")
  map = picture.cut_text("Waiting").0
  expect map.contains("Zoo\n") and map.ends_with("\n")
  picture[map.size..]
}

test "a replay shows the trams that are waiting to enter town" with scenarios {
  with_server(() => {
    join_all(["ann", "bob"])
    _ = play_round([("ann", "rails vintner 30"), ("bob", "bay zoo 1")])
    expect send("ann", "replay\n").starts_with("The last round at 8:34")
    expect queues("ann", "replay") == "Waiting to enter town: 6 Gold trams, since 8:06.\n"
    expect queues("ann", "replay 8:06") == "Waiting to enter town: 1 Gold tram, since 8:06.\n"
    expect queues("ann", "replay 8:05") == ""
  })
}

test "a replay has a row for each line's queue, in the order of the lines" with scenarios {
  with_server(() => {
    join_all(["a", "b", "c", "d"])
    _ = play_round([
      ("a", "rails vintner 30"),
      ("b", "rails bakery 30"),
      ("c", "rails abbey 30"),
      ("d", "rails cinema 30"),
    ])

    expect queues("a", "replay 8:35") == """
      Waiting to enter town: 5 Red trams, since 8:11.
      Waiting to enter town: 5 Blue trams, since 8:14.
      Waiting to enter town: 5 Green trams, since 8:12.
      Waiting to enter town: 5 Gold trams, since 8:11.

      """
  })
}

test "a preview shows the queues behind my stops and my rivals' promises" with scenarios {
  with_server(() => {
    join_all(["ann", "bob"])
    _ = send("ann", "rails deli 30\n")
    _ = send("bob", "rails vintner 30\n")
    red = "Waiting to enter town: 2 Red trams, since 8:11.\n"
    expect queues("ann", "preview 8:20") == red
    _ = news_of("promise vintner 30", ["bob", "ann"])
    expect queues("ann", "preview 8:20")
      == "{red}Waiting to enter town: 3 Gold trams, since 8:06.\n"
  })
}
