# Back in Five Minutes

A delivery game for a plain line-by-line TCP client. Rival van drivers secretly choose where to stop
and for how long. Parking on the tram rails saves walking, but held trams block junctions and
passengers miss their connections. The server runs the timetable, reruns it without each van, and
fines you $1 for every passenger minute that yours added. If the tram would have been stuck behind
a rival anyway, that's nothing.

## Running it

    stet build
    tmp/main --listen 127.0.0.1:9000

Players connect with any line client, such as `nc 127.0.0.1 9000`, and type:

    join ann
    rails deli 7
    bay zoo 10 at 8:20
    done

Stop where the round's orders are, or you'll earn nothing. `rules` explains the game and `help`
lists the commands, among them `say` to make deals and break them, and `replay` to see a jam on the
map. `join NAME ROOM` plays in a separate room. If you're alone you play Old Reg, who can't help
telling you where he'll park.

A round runs when everyone is `done`, or 120 seconds after the first driver is (`--countdown SECONDS`
changes that). The richest after five rounds wins. A report lists the stops and the delays, and then:

    Earnings and fines
      Driver   Earned  Minutes with van  without  Fine   Net
      ann        $800              2039     1939  $100  $700
      Old Reg    $522              2039     2039    $0  $522
      ann hid behind another van: alone, the fine would have been $437.
      Old Reg hid behind another van: alone, the fine would have been $337.

There are no passwords and no encryption, and nothing is saved.

## What's proved

For every round that runs to its end, whatever the plans:

- A fine is the round's passenger minutes less those of the same round without that van, or $0 if
  that's negative. A driver who keeps off the rails is never fined. Settling a round moves each
  driver's total by their own earnings less their own fine.
- Trams on a line never overtake, two trams are never in one place, and a tram never drives into a
  van on the rails or jumps over it.
- With no vans on the rails, every tram is where the timetable says at every minute.
- A van is never at two stops at once, never calls twice at a place, and at a stop is never paid for
  more parcels than the shop ordered.
- The game's answer to adding, undoing or looking at stops has no announcement for the room, and
  changes nothing in the game but that driver's plan.

## What's only tested

- Counting passenger minutes, and exactly how long trams are held. Both are compared with a separate
  minute-by-minute model (src/model.tests).
- That every round ends, since the map has no circle of track in which queues could lock.
- The rest of secrecy: that nothing a rival is shown depends on your plan, and that each reply goes
  to the right connection.
- Driving and walking times, that a possible stop is accepted, the commands, the reports' text, the
  countdown, players who act at once or hang up, and the limits on floods.

test/run.stet plays whole games in 20 full rooms against the built server.
