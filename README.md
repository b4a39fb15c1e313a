# Back in Five Minutes

A delivery game for a plain line-by-line TCP client. Rival van drivers secretly choose where to stop
and for how long. Parking on the tram rails saves walking, but held trams block junctions and
passengers miss their connections. The server runs the timetable, reruns it without each van, and
fines you $1 for every passenger minute that yours added. If the tram would have been stuck behind
a rival anyway, that's nothing.

## Running it

    stet build
    tmp/main --listen 127.0.0.1:9000

Players connect with any line client, such as `nc 127.0.0.1 9000`, and type:

    join ann
    rails deli 7
    bay zoo 10 at 8:20
    done

Stop where the round's orders are, or you'll earn nothing. `rules` explains the game and `help`
lists the commands, among them `say` to make deals and break them, and `replay` to see a jam on the
map. `join NAME ROOM` plays in a separate room. If you're alone you play Old Reg, who can't help
telling you where he'll park.

A round runs when everyone is `done`, or 120 seconds after the first driver is (`--countdown SECONDS`
changes that). The richest after five rounds wins. A report lists the stops and the delays, and then:

    Earnings and fines
      Driver   Earned  Minutes with van  without  Fine   Net
      ann        $800              2039     1939  $100  $700
      Old Reg    $522              2039     2039    $0  $522
      ann hid behind another van: alone, the fine would have been $437.
      Old Reg hid behind another van: alone, the fine would have been $337.

Under its map, `replay` lists any trams that the jam has kept out of town, and so does `preview`:

    Waiting to enter town: 6 Gold trams, since 8:06.

### Promises

`promise deli 7` or `promise zoo 3 at 8:20` tells the room that your van will be on the rails there.
Your promises make a second, public route, with the same limits as `rails`. They add no stop,
needn't be true, and cost nothing to break. `retract` takes back the last one, except during the
countdown, and `promises` lists everyone's. They end with the round. While you're away they count
for nothing. They stand again if you're back in the same round, and are among the last eight drivers
who left with some. Old Reg promises all of his stops on the rails, and keeps his word.

If your plan as it stands would break one of your promises, the list marks it. Only you see the
mark, so a rival's row without one may still be a bluff:

    Promised on the rails
      ann  Deli  8:05-8:12  no stop yet
      bob  Zoo   8:20-8:23

The mark goes once you have a stop on the rails there for all of that time. Until then your plan
ends with "No stop yet for your promise at Deli, 8:05 to 8:12." A `done` that leaves you waiting for
a rival reminds you too, and is still accepted.

While a rival has a promise, your plan also gives your fine with each rival on the rails just as
promised, and nowhere else. If two or more have promises, it shows whom you depend on:

    That earns $0. With no other van about, your fine would be $30.
    If your rivals do as they promise, it would be $10.
    Without ann's van, it would be $20.
    Without cy's van, it would be $10.

`preview [TIME]` draws that round for you alone, as `replay` would. The report then says who was on
the rails for all of the promised time, and gives each forecast that differs from the real fine:

    Promises
      ann  Opera  8:13-8:15  broken
      cy   Opera  8:13-8:14  kept
      On the promises, bob's fine would have been $10.

### Coming and going

If you quit or your line drops, join the same room under the same name to get your total back. A
room keeps it until the game ends. If your link dies without closing, as when Wi-Fi goes, your name
is free again within two minutes. That relies on Linux's TCP options at the server.

The last player's `quit` ends the game. If you were the last and your line dropped, the game waits
ten minutes for you, unless another name joins the room first. The server keeps the latest 1,000
such games.

If your client reads 1 KB a second, rivals' talk, promises, coming and going can't get you dropped,
or delay a report by over a minute. A slower or stopped client may be dropped. Ordinary talk all
arrives, but most of a flood is skipped, and you're told that the room was too noisy.

After a burst of 30, your lines are slowed to five a second. Any that are still waiting when you
close your connection fully may be lost.

There are no passwords and no encryption, and nothing is saved. So the server can't know who is who:
anyone may take a free name with its total, and one person may play under a new name, or under two
at once.

## What's proved

The proofs take the map and the timetable as given, and don't cover running out of memory.

**Trams,** whatever the plans:

- A run begins where the timetable does at 8:00, and ends with every tram through the town.
- Trams on a line never overtake, and two trams are never in one place.
- Each minute a tram moves on to the next place. It waits instead if that place has a van on the
  rails, had a tram a minute ago, or is taken by a tram that's earlier in the timetable.
- With no vans on the rails, every tram is where the timetable says at every minute.

**Fines**

- A round's passenger minutes count everyone on the day's trams once, from when their tram was due
  in town to the end of their journey. Those who change take the first tram that comes, or walk.
- A fine is those minutes less the same round's without that van, or $0 if that's negative. A driver
  who keeps off the rails is never fined.
- Working out the earnings and fines always ends, and never panics.

**Vans**

- A stop that the van can make is added just as it was asked for. Any other is refused, and changes
  nothing.
- Until the round is run, only a player's own stops and `undo` change their plan, as long as they
  stay. A player who leaves loses their stops.
- A van is never at two stops at once, and never calls twice at a place. A stop is paid for the
  parcels that it has time to deliver, and never for more than the shop ordered.

**Promises**

- If every rival plans to be on the rails just as promised, and nowhere else, my forecast on their
  promises is the fine that the round would give me.
- A promise is accepted just if a van could make it after that driver's earlier promises, and is
  recorded as it was asked for. `retract` takes back the last one, unless the countdown is running.
  Neither changes anything else, and earnings and fines are worked out from the real stops alone.
- While the countdown is running, a player who stays loses no promise. A new round begins with none
  from any player.
- A promise is judged kept just if the van was on the rails there in every minute of it. The
  report's table of promises is made from a row for each, with its driver, place and verdict.
- The promises picked for my reminders are just those that the report would call broken, were the
  round run as it stands.
- Looking at my plan or the list changes nobody's stops, promises or total, and nor does a `done`
  that leaves me waiting.

These proofs cover working out the forecast, the reminders and the verdicts. That each one is then
printed in the reply or the report is only tested, as is which of my rows are marked.

**Rounds and totals**

- The last `done`, the leaving of the last rival who wasn't done, or the end of the countdown
  settles the round once. The total of each driver in it moves by their own earnings less their own
  fine. Every name begins on $0, and is back there after the fifth round.
- While a game lasts, nothing else moves a name's total, or Old Reg's, whoever joins or leaves.
- In a round that began with Old Reg, he's driving whenever there's just one player, and nobody's
  joining or leaving changes his plan. If he comes back to a player who is done, the round is
  settled with his van in it.
- The announcement that ends a round has the report of its plans. The cells of its table of earnings
  and fines, and of the table of totals, hold each driver's own name and figures. A driver who is
  away has no row in either.
- While one player is done and another isn't, a countdown is running. Each tick takes a second off
  it, and nothing puts time back.
- A countdown's deadline is set as it begins, and no command moves it. If the server looks at a
  countdown at or after its deadline, it ends.
- If a room's last player is dropped, a game is kept under their name. Whoever joins an empty room
  gets its kept game just if it's theirs and at most ten minutes old, and otherwise a new one.

**Secrecy** (src/game_secrecy.stet and src/lobby.stet)

- Until the round is run, nothing that the game tells a player depends on a rival's plan. That
  covers their own commands, forecasts, previews, marks, reminders and refusals, anyone's joining,
  leaving, talk, promises, `retract` and `done`, and the countdown. So nothing shows a rival whether
  a player's promise is true. There are two exceptions: `done` shows that its driver has a stop at
  that moment, and Old Reg's plan is no secret. The proof says nothing of how long a reply takes.
- Planning sends nothing to anyone else. A reply goes only to the player who asked, and an
  announcement only to their room.
- A connection acts only as the player whom it joined as, and gets only that player's messages. A
  name that's in use in a room is refused.

**Floods**

- The server holds up to 64 KB of unsent messages for each player, in their outbox. Rivals' talk,
  promises, `done`, joining and leaving can only fill half of it. The rest is kept for replies,
  reports (even one that a rival sets off) and the countdown's last call.
- A player's ration (src/airtime.stet) admits no talk or news that would leave a client that reads
  600 bytes a second over 53 seconds behind with it. It calls for one notice for each gap.

That all of a rival's talk and news goes through the ration, that ordinary talk arrives, and that a
client that reads 1 KB a second keeps its seat and has its reports in time, are only tested.

The claims about rounds, promises, secrecy, floods and changes to a plan are about commands that
don't panic. A panic would leave the game as it was.

## What's only tested

- That the timetable lists trams in the order they're due, which decides who gets a junction. A
  separate minute-by-minute model (src/model.tests) checks that, and the fines, with up to eight
  vans and stops of any length and start.
- Finding a stop's order, and adding up a plan's pay.
- The rest of the report: its stops, delays and remarks, the winner, and laying out its tables.
  src/whole_game.tests reads full rooms' reports back and compares them with the model.
- That Old Reg joins a round that opens with one player, and repeats his boast when he comes back.
  src/coming_and_going.tests compares who is driving, and on what total, with a model.
- The news and the list of promises, Old Reg's, those of a driver who leaves and comes back, the
  forecast when a rival is lying, the "Without" lines, `preview`, the marks, the text of the
  reminders and of the report's "Promises", and the width of all these. src/word_and_deed.tests
  compares them with a model.
- That the game kept for a dropped player is the one they left, that the last player's `quit` ends
  it, that the latest 1,000 are kept, and that a name's case is ignored.
- That writing the report, drawing the next day and planning Old Reg's round don't panic.
- That everyone in a room gets each report, and the talk if they keep up, that an outbox reaches its
  socket, that the countdown follows the clock, and that hanging up or a dead link counts as leaving.
- The commands, the forecast for a van alone, `timetable`, the replay and its queues, players who
  act at once or stop reading, and the pace of lines and joins.

test/run.stet plays whole games in 20 full rooms against the built server. In four of them, every
driver makes the most promises that they can.

The scripts in slow/ take up to eight minutes each, so the gate leaves them out. They try dead links,
slow readers and a busy server over real sockets. After a change to how connections or time are
handled, run `stet build` and then `slow/dead_links.py`, `slow/slow_readers.py` and
`slow/busy_server.py`.
