# Notes

## Open questions
None.

## Rules that must always hold
1. My fine is exactly the passenger minutes that the round took with my van, less those it takes
   without it, and is never negative.
2. If I keep off the rails, I'm never fined, whatever my rivals do.
3. Trams never overtake on one track, never share a place, and never drive into a parked van.
4. With no vans on the rails, every tram keeps its timetable.
5. Until the round has run, no rival learns anything of my plan, or whether my promises are true,
   except that my `done` shows that I have a stop. This doesn't cover how long a reply takes.
6. My van is never in two places at once, and nobody is paid twice for a parcel.
7. No rival can stall my game by going quiet or hanging up.
8. If I read 1 KB a second, no rival can get me disconnected, make me miss a report or delay it by
   over a minute, by talking, promising or coming and going. This covers me while my reports and my
   own replies fit in the 400 bytes a second that are left for them.
9. While a game lasts, only a round that I drive in changes my total, however I or anyone else comes
   and goes, and even if my line drops when I'm alone. The same goes for Old Reg.
10. If every rival is on the rails just as promised, and nowhere else, my fine is exactly my
    forecast on their promises.
11. No promise, mark or reminder changes anyone's stops, earnings or fine. Nor does a mark or a
    reminder change a promise or a forecast.
12. If the round runs with my plan and promises as they stand, the report calls broken just those
    promises that `plan` reminds me of.
13. Nobody can take my seat while I'm connected.

## Other rules
These are the ones that neither SPEC.md nor README.md gives.

Vans
- The shift is 8:05 to 8:35. A van starts anywhere, and calls at each place once at most. Driving
  takes a minute for every three blocks or part of three, and one more to park.
- A stop begins with two minutes of unloading. Then a parcel takes one minute from the rails, or two
  to four from the bay, depending on the shop.
- Each round draws six orders and the trams' loads. Every driver has their own copy of the orders.
- Vans never get in each other's way. Any number may stop at any place, even a junction or a place
  with no order. One that pulls in where a tram is standing is behind that tram.
- Two vans that cover each other both go free, so a round's fines needn't add up to its delay.

Trams and passengers
- Each of four one-way lines runs nine trams, five minutes apart, at one place a minute. If two want
  a junction, the one that was due into town first gets it.
- If no tram is left for passengers who change, they walk the rest of its line at three minutes a
  block. Nobody changes from a tram that's due into town after the shift.
- `timetable` has a column for each tram that's due in town during the shift, earliest first, with
  `-` for a time outside the shift.
- Where vans share a place with a held tram, `replay` shows how many and how late, as in `VAN, +4`,
  `2 VANS+4` or `2VANS+14`. The map stays within 80 columns, and no note runs into another.
- In `replay` and `preview`, the rows of trams that are waiting to enter town go Red, Blue, Green,
  then Gold. Each counts those that were due by that minute, and its time is when the first was due.

Promises
- A promise is judged against its driver's earlier promises alone, and may be made after `done`. It
  has the refusals of `rails`, except that a second at one place gets "You've already promised to be
  there." `retract` is refused if there's no promise.
- The list of promises has everyone who is driving, in the order of the report's stops, and so have
  the "Without" lines. If there are any promises, the list is shown to whoever joins, and as a round
  opens.
- When a driver's promises stand again, the room is told of each. Old Reg's are told after his
  boast, however many others have left.
- A plan has its reminders in the order of the promises, even if it has no stops. It only has a
  forecast if it has stops, and the driver's own promises play no part in that.
- The reminders that a `done` gives, first or repeated, come just before who is waited for. One that
  runs the round gives none, and nor does one that's refused.
- `preview` takes and chooses its time as `replay` does, and works with no stops or no promises.
- The report's "Promises" come just before the totals, if a driver in the round has any. Its
  forecasts are for the final stops of each driver, Old Reg included, who had a rival's promise to
  count on.
- All that the game prints about promises fits 80 columns.

Games
- A room has up to eight drivers. Anyone who names it may join, at any time, and there's no lock,
  kick or mute. Names are up to 12 letters and digits, and their case is ignored.
- A driver who is away has no van and no seat, is in no table, is never waited for, and can't win.
  They come back to their total, loss or gain, with no stops and not done. A new name starts on $0.
- Nothing runs in a kept game. Its round resumes with the same orders and totals, and with Old Reg
  and his plan just if it began with him. Another name that joins first begins a new game, even one
  that had a total in the kept one.
- `done` needs at least one stop. A plan can still be changed until the round runs, and runs as it
  stands when time is up.
- A stop, a promise or a `done` that arrives after the round has run counts for the next.
- The countdown stops if every player who was done has left. It gives one last call, when it gets
  down to 20 seconds, so one that begins with 20 or fewer has none.
- The countdown follows the clock, however busy the server is, and may end up to a second early.
  With 100 other full rooms typing `plan` every five seconds, it's five late at most.
- Totals can be negative, a tie is shared, and a new game starts at once after the fifth round.
- Old Reg goes home when a second player joins. If the room is down to one player again in that same
  round, he's back at once and repeats his boast. Otherwise he comes back when a round opens with
  one player.

Connections
- Before joining, a line that isn't a command closes the connection, as does five minutes' silence.
  After joining, a mistake gets advice, and 30 minutes' silence is allowed.
- A ten-second outage drops nobody.
- A line is at most 512 bytes. An address may try to join a room 30 times a minute.
- Lines that were sent before hanging up are still carried out, at the usual pace, so the seat may
  be freed late.
- Chatter is talk, and news of promises and of who has joined, left or is done, with any repeated
  boast. However fast a player reads, they're sent 600 bytes a second of their rivals' chatter at
  most, after a burst of 32 KB.
- A player's chatter is ordinary up to 85 bytes a second, with each line counted as 62 bytes longer.
  They can save up 24 seconds of that, and join with five. The rest is a flood, which may only use
  17 KB of the burst.
- Chatter beyond that is skipped, and so is any for a player with 32 KB still to be sent. The player
  is told so once for each gap.
- Replies, reports and the countdown's last call are never skipped. A player who falls 64 KB behind
  with those is dropped, as is one whose connection takes nothing for 50 seconds.
