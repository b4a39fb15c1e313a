# Back in Five Minutes

This is a delivery game about getting in the way without getting the blame. Up to eight people play
it together, each with a plain line-by-line TCP client.

Rival van drivers secretly choose where to stop and for how long. Parking on the tram rails saves
walking, but held trams block junctions and passengers miss their connections. The server runs the
timetable, reruns it without each van, and fines you $1 for every passenger minute that yours added.
If the tram would have been stuck behind a rival anyway, you pay nothing, so it pays to hide behind
one. The richest driver after five rounds wins.

## Running the server

    stet build
    tmp/main --listen 127.0.0.1:9000

There are no passwords and no encryption, and nothing is saved. So the server can't know who is who:
anyone may take a free name with its total, and one person may play under a new name, or under two
at once.

## Playing a round

Connect with any line client, such as `nc 127.0.0.1 9000`, and type:

    join ann
    rails deli 7
    bay zoo 10 at 8:20
    done

When you join, you're shown the map and the round's orders. The next two lines plan seven minutes on
the rails at Deli, and ten in the loading bay at Zoo, where you're in nobody's way. Since you're
alone, you play Old Reg, who can't help telling you where he'll park. Your `done` runs the round,
and you get a report. Here is part of one:

    Stops
      ann      8:05-8:12  Deli     rails  5 parcels  $290
               8:20-8:30  Zoo      bay    4 parcels  $224
      Old Reg  8:05-8:12  Deli     rails  5 parcels  $290
               8:16-8:23  Zoo      rails  5 parcels  $280
               8:25-8:32  Nursery  rails  5 parcels  $260
    ...
    Earnings and fines
      Driver   Earned  Minutes with van  without  Fine   Net
      ann        $514              1554     1554    $0  $514
      Old Reg    $830              1554     1296  $258  $572
      ann hid behind another van: alone, the fine would have been $121.
      Old Reg hid behind another van: alone, the fine would have been $379.

The places and times of ann's stops will be the same for you. Everything else varies, because each
round draws its orders and the trams' loads. The orders decide the parcels, the earnings and Old
Reg's stops, and the minutes and fines follow from those stops and the loads. In this round Deli
paid $58 a parcel and Zoo paid $56. A shop with no order pays nothing, so in a real game, read the
orders first.

With other players, a round runs when everyone is `done`, or 120 seconds after the first driver is.
The server's `--countdown SECONDS` sets that to anything from 1 to 1200. Your rivals see that you're
done, but not what you've planned.

`rules` explains the game, and `help` lists the commands. `join NAME ROOM` plays in a separate room,
`say` lets you make deals and break them, and `replay` shows the last round's worst jam on the map.
Under the map, it lists any trams that the jam has kept out of town. After `rails vintner 30`, with
no other van on the rails, that's:

    Waiting to enter town: 6 Gold trams, since 8:06.

### Promises

`promise deli 7` or `promise zoo 3 at 8:20` tells the room that your van will be on the rails there.
Your promises make a second, public plan, with the same limits as `rails`. They add no stop, needn't
be true, cost nothing to break, and end with the round. `retract` takes back the last one, except
during the countdown. Old Reg promises all of his stops on the rails, and keeps his word.

Say that ann types `promise opera 2 at 8:13`, and cy types `promise opera 1 at 8:13`. When ann lists
them with `promises`, hers is marked, because her plan as it stands would break it:

    Promised on the rails
      ann  Opera  8:13-8:15  no stop yet
      cy   Opera  8:13-8:14

Only she sees that mark, so a rival's row without one may still be a bluff. It goes once she has a
stop on the rails there for all of that time. Until then her plan ends with a reminder, "No stop yet
for your promise at Opera, 8:13 to 8:15." A `done` that leaves her waiting for a rival reminds her
too, and is still accepted.

Now bob types `rails opera 3 at 8:13`. While a rival has a promise, his plan also gives his fine
with each rival on the rails just as promised, and nowhere else. If two or more have promises, it
shows whom he depends on. Again, the amounts vary from round to round:

    That earns $42. With no other van about, your fine would be $30.
    If your rivals do as they promise, it would be $10.
    Without ann's van, it would be $20.
    Without cy's van, it would be $10.

`preview [TIME]` draws that round for him alone, as `replay` would. In the end, ann and cy both type
`rails opera 1 at 8:13`, and all three are done. The report says who was on the rails for all of the
promised time, and gives each forecast that differs from the real fine:

    Promises
      ann  Opera  8:13-8:15  broken
      cy   Opera  8:13-8:14  kept
      On the promises, bob's fine would have been $10.

### Coming and going

If you quit or your line drops, join the same room under the same name to get your total back. A
room keeps every total, even Old Reg's, until the game ends. While you're away, your promises count
for nothing, and are in no list or report. They stand again if you're back in the same round, and
are among the last eight drivers who left with some.

If your link dies without closing, as when Wi-Fi goes, your name is free again within two minutes.
That relies on Linux's TCP options at the server.

The last player's `quit` ends the game. If you were the last and your line dropped, the game waits
ten minutes for you, unless another name joins the room first. The server keeps the latest 1,000
such games.

### Noisy rooms

Ordinary talk all arrives, except in a flood of coming and going. Most of any flood is skipped, and
you're told that the room was too noisy.

If your client reads 1 KB a second, rivals' talk, promises, coming and going can't get you dropped,
or delay a report by over a minute. That holds while your reports and your own replies fit in the
400 bytes a second that are left for them. A slower or stopped client may be dropped.

After a burst of 30, your lines are slowed to five a second, whatever they say. Any that are still
waiting when you close your connection fully may be lost.

## What's proved, and what's only tested

The compiler proves the rules below for every input, and `stet prove --list-claims` gives their
exact terms. The proofs take the map and the timetable as given, and don't cover running out of
memory. Those about a game's commands assume that the command doesn't panic, which would leave the
game as it was.

**Trams.** It's proved that trams never overtake, never share a place, and all get through the town.
A tram waits just if the next place has a van on the rails, had a tram a minute ago, or goes to a
tram that's earlier in the timetable. With no vans on the rails, every tram keeps its timetable.
That the timetable lists trams in the order they're due is only tested.

**Fines.** It's proved that a fine is the round's passenger minutes less those without that van, or
$0 if that's negative, and that a driver who keeps off the rails is never fined. Every passenger
counts once, from when their tram was due in town, and those who change take the first tram that
comes, or walk. Working all this out always ends, and never panics.

**Vans.** It's proved that a stop is added just if the van can make it, and that until the round
runs, nobody else can change the plan of a player who stays. A van is never at two stops at once or
twice at one place, and is paid just for the ordered parcels that it has time to deliver. Finding a
stop's order and adding up the pay are only tested.

**Secrecy.** It's proved that until the round runs, nothing that the game tells you depends on a
rival's plan, so nothing exposes a bluff. The exceptions are that `done` shows that its driver has a
stop, and that Old Reg's plan is no secret. A connection acts only as its own player, a name that's
in use is refused, and a reply goes only to the player who asked. The proof says nothing of how long
a reply takes.

**Promises.** It's proved that if your rivals do just as they promise, your forecast is your fine.
Making or retracting a promise changes nothing else, and during the countdown a player who stays
loses none. A promise is judged kept just if the van was there for all of it, and you're reminded of
just those that would be judged broken. The printing of all this is only tested, and so are the
marks, the other forecasts, `preview`, and the promises of a driver who comes back.

**Rounds and totals.** It's proved that a round is settled once, however it ends, and that while a
game lasts, only your own earnings and fines move your total. The report's tables of accounts and
totals are built from each driver's own figures. In a round that began with Old Reg, he drives
whenever there's just one player, on the same plan, and if he comes back to a player who is done,
the round runs with his van in it. Which rounds begin with him is only tested. So are the rest of
the report, its layout and the winner, and that writing it and drawing the next round don't panic.

**Time.** It's proved that a countdown runs while one player is done and another isn't, that nothing
moves its deadline, and that it ends if the server looks at it then or later. It's only tested that
the server looks in time, and that hanging up or a dead link counts as leaving.

**Kept games.** It's proved that a game is kept for a last player who is dropped, and that it's
given only to that name, and only within ten minutes. It's only tested that it's the game they left,
that `quit` ends it, and that the latest 1,000 are kept.

**Floods.** It's proved that rivals' talk and news can fill only half of the 64 KB that the server
holds for you, and that your ration admits none that would put you over 53 seconds behind, at 600
bytes a second. It's only tested that all of it goes through that ration, that ordinary talk and
reports reach you, and that a client that reads 1 KB a second keeps up.

Everything else is only tested too. That includes reading the commands, drawing the maps and
timetables, pacing lines and joins, and players who act at once.

### Running the checks

`stet prove` checks the proofs, and `stet test --scripts` runs the tests. Many of them compare the
game with a separate, plain model, and those in src/scenes/ run the server on a simulated network.
test/run.stet plays whole games in 20 full rooms against the built server.

The scripts in slow/ take up to eight minutes each, so the gate leaves them out. They try dead
links, slow readers and a busy server over real sockets. After a change to how connections or time
are handled, run `stet build` and then `slow/dead_links.py`, `slow/slow_readers.py` and
`slow/busy_server.py`.

NOTES.md has the rules that this page leaves out, and AGENTS.md says where things are in the code.
