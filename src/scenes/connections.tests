// What visitors and players may type, and how long a connection may be quiet or dead.
import sockets { SocketOption, Sockets }
import server/scenarios { wait, write_bytes }
import /src/help
import /src/main { with_server }
import ./clients { join_all, receive, send }

fn time_set_for(option: SocketOption) -> Duration {
  call = Sockets.set_option.calls.last_where(call => call.args.what == option)
  if call?.args.value is some(:time(time)) { time } else { forever }
}

test "a visitor may read the rules, and is dropped for a line that isn't a command" with scenarios {
  with_server(() => {
    expect send("ann", "rules\n") == help.greeting + help.rules
    expect send("ann", "\ndone\n") == "Type `join NAME` first.\n"
    expect send("ann", "join\n") == "Type join NAME, or join NAME ROOM.\n"
    reply = write_bytes("ann", "EHLO there\njoin ann\n", 1s)
    expect reply.is_closed() and not reply.bytes().contains("Round")
  })
}

test "a player's mistakes don't end their game" with scenarios {
  with_server(() => {
    join_all(["ann"])
    expect send("ann", "honk\n") == "That isn't a command. Try `help`.\n"
    expect send("ann", "{"x".repeat(5000)}\n") == "That line is too long.\n"
    expect send("ann", "join bob\n") == "You've already joined.\n"
    expect send("ann", "bay z 9 at 8:30\n")
      == "That would take until 8:39, and the shift ends at 8:35.\n"
    expect send("ann", "help\n") == help.commands
    expect send("ann", "quit\n") == "Goodbye.\n"
  })
}

test "a line may be in any case, and a place may be cut short but not misspelled" with scenarios {
  with_server(() => {
    join_all(["ann"])
    _ = send("bob", "join bob DEPOT\n")
    expect receive("ann") == "bob joins. Driving: ann, bob.\n"
    expect send("ann", "RAILS Flo 3 AT 20\n").starts_with("  8:20-8:23  Florist  rails")
    expect send("ann", "bay zoos 1\n") == "There's no such place on the map.\n"
    expect send("ann", "bay z 31\n") == "A stop lasts from 1 to 30 minutes.\n"
  })
}

test "a visitor is dropped for a line that's too long, or for five minutes' silence"
    with scenarios {
  with_server(() => {
    for name in ["ann", "bob"] { expect send(name, "help\n") == help.greeting + help.commands }
    reply = write_bytes("ann", "{"x".repeat(513)}\n", 1s)
    expect reply.is_closed() and reply.bytes().is_empty()
    wait(290s)
    expect receive("bob") == ""
    wait(10s)
    expect receive("bob") == "You've been quiet for too long. Goodbye.\n"
  })
}

test "a quiet player keeps her name and her stops" with scenarios {
  with_server(() => {
    join_all(["ann", "bob"])
    planned = send("ann", "rails deli 7\n")
    wait(each(5m, 29m))
    expect send("thief", "join ann\n").ends_with("That name is taken in this room.\n")
    expect send("ann", "plan\n") == planned
  })
}

// The simulated network ignores these options. slow/dead_links.py tries what they do.
test "the system is asked to outlast an outage, and to break a dead link in time" with scenarios {
  with_server(() => join_all(["ann"]))
  between_probes = max(time_set_for(:keepalive_idle), time_set_for(:keepalive_interval))
  expect 10s + between_probes * 2 < time_set_for(:user_timeout) < 1m
}
