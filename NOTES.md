# Notes

## Open questions
- Does rule 8 cover a slow reader who also asks for a lot? The server can't see how far a client has
  read, so it leaves 400 bytes a second for reports and replies. A player who reads 1 KB a second,
  and keeps asking for more than that during a flood, falls behind and may be dropped. Leaving more
  would mean skipping more talk for everyone.

## Rules that must always hold
1. My fine is exactly the passenger minutes that the round took with my van, less those it takes
   without it, and is never negative.
2. If I keep off the rails, I'm never fined, whatever my rivals do.
3. Trams never overtake on one track, never share a place, and never drive into a parked van.
4. With no vans on the rails, every tram keeps its timetable.
5. No rival learns anything of my plan until the round has been run, except that my `done` shows
   that I have a stop. This doesn't cover how long a reply takes.
6. My van is never in two places at once, and nobody is paid twice for a parcel.
7. No rival can stall my game by going quiet or hanging up.
8. If I read 1 KB a second, no rival can get me disconnected, make me miss a report or delay it by
   over a minute, by talking, promising or coming and going. A slower or stopped client may be
   dropped.
9. While a game lasts, only a round that I drive in changes my total, however I or anyone else comes
   and goes, and even if my line drops when I'm alone. The same goes for Old Reg.
10. If every rival is on the rails just as promised, and nowhere else, my fine is exactly my
    forecast on their promises.
11. A promise never changes anyone's stops, earnings or fine.
12. Until the round has run, nothing tells me whether another player's promise is true.
13. If the round runs with my plan and promises as they stand, the report calls broken just those
    promises that `plan` reminds me of.
14. A mark or a reminder never changes a stop, a promise, a forecast or a fine.
15. Nobody can take my seat while I'm connected.

## Other rules
Vans
- The shift is 8:05 to 8:35. A van starts anywhere, and calls at each place once at most. Driving
  takes a minute for every three blocks or part of three, and one more to park.
- A stop begins with two minutes of unloading. Then a parcel takes one minute from the rails, or two
  to four from the bay, depending on the shop.
- Each round draws six orders and the trams' loads. Every driver has their own copy of the orders.
- Vans never get in each other's way. Any number may stop at any place, even a junction or a place
  with no order. One that pulls in where a tram is standing is behind that tram.
- Two vans that cover each other both go free, so a round's fines needn't add up to its delay.

Trams and passengers
- Each of four one-way lines runs nine trams, five minutes apart, at one place a minute.
- A tram only moves into a place that was already clear a minute before. If two want a junction, the
  one that was due into town first gets it.
- A journey counts from when its first tram was due to enter town, so a queue beyond the map counts.
- Passengers who change take the first tram that comes. If none is left, they walk the rest of its
  line at three minutes a block. Nobody changes from a tram that's due into town after the shift.
- `timetable` has a column for each tram that's due in town during the shift, earliest first, with
  `-` for a time outside the shift.
- Where vans share a place with a held tram, `replay` shows how many and how late, as in `VAN, +4`,
  `2 VANS+4` or `2VANS+14`. The map stays within 80 columns, and no note runs into another.
- Under the map, `replay` and `preview` have a row for each line with trams that were due in town by
  that minute and haven't entered: Red, Blue, Green, then Gold. Its time is when the first was due.

Promises
- A driver's promises make a second, public route, with the times, limits and refusals of `rails`,
  judged against their own earlier promises alone. They may promise after they're done. A second
  promise at one place has its own refusal, "You've already promised to be there."
- `retract` takes back the last one. It's refused if there's none, or while the countdown is
  running.
- All promises end with the round. One that arrives after the round has run counts for the next.
- `promises` lists those of everyone who is driving, in the order of the report's stops. If there
  are any, whoever joins is shown them.
- A promise has no stop behind it if the report would call it broken on the plan as it stands. Its
  own driver, and nobody else, sees "no stop yet" at the end of its row in any list.
- A plan, even one with no stops, ends with a reminder of each such promise, in order.
- A `done` that leaves its driver waiting for a rival, first or repeated, gives that driver alone
  the same reminders, just before saying who is waited for. One that runs the round gives none, and
  nor does one that's refused for want of a stop.
- While a driver is away, their promises count for nothing, and are in no list or report. If they
  come back in the same round, the room is told that each stands again. A room remembers this for
  the last eight drivers who left with promises.
- Old Reg promises all of his stops on the rails, and they're listed when his round opens. When he
  comes back, the room is told after his boast that each stands again, however many others have
  left.
- While a rival has a promise, a plan that has stops also gives its fine with each rival on the
  rails just as promised, and nowhere else. The driver's own promises play no part. If two or more
  rivals have promises, it then gives the fine without each one's, in the same order.
- `preview` takes and chooses its time as `replay` does, and works with no stops or no promises.
- If a driver in the round has promises, the report gives each just before the totals. It's kept if
  that van was on the rails there for the whole promised time, or longer.
- The report then gives the forecast for the final stops of each driver, Old Reg included, who had a
  rival's promise to count on and whose fine differs from it.
- All that the game prints about promises fits 80 columns.

Games
- A room has up to eight drivers. Anyone who names it may join, at any time. Names are up to 12
  letters and digits, and their case is ignored.
- The last player's `quit` ends a room's game. If they go in any other way, it's kept for ten
  minutes, and nothing runs. At most 1,000 games are kept, and the oldest is forgotten first.
- If that player is the first to join again, the round resumes with the same orders and totals, and
  with Old Reg and his plan just if he was driving in it. Any other name begins a new game, even one
  that had a total in the kept one.
- Rooms have no lock, kick or mute. A room's name is its only privacy.
- A room keeps each name's total until its game ends. Whoever joins under that name has it, loss or
  gain, and has no stops and isn't done. A new name starts on $0.
- A driver who has left or hung up has no van and no seat, is in no table, is never waited for, and
  can't win.
- `done` needs at least one stop. A plan can still be changed until the round runs, and runs as it
  stands when time is up. Rivals see who is done, and nothing else.
- A stop or `done` that arrives after time is up counts for the next round.
- The countdown stops if every player who was done has left.
- It follows the clock, however busy the server is, and gives its last call once. It may end up to a
  second early. With 100 other full rooms typing `plan` every five seconds, it's five late at most.
- Totals can be negative, a tie is shared, and a new game starts at once after the fifth round.
- Old Reg goes home when a second player joins, and his total is kept like anyone's. If the room is
  down to one player again in that same round, he's back at once with the same plan, and repeats his
  boast. If that player is done, the round then runs, with his van in it. Otherwise he comes back
  when a round opens with one player.

Connections
- Before joining, a line that isn't a command closes the connection, as does five minutes' silence.
  After joining, a mistake gets advice, and 30 minutes' silence is allowed.
- A player whose link is dead has left within two minutes, whether or not anything is sent to them.
  A ten-second outage drops nobody.
- A line is at most 512 bytes. After a burst of 30, a connection's lines are slowed to five a
  second, whatever they say. An address may try to join a room 30 times a minute.
- Lines that were sent before hanging up are still carried out, at that pace, so the seat may be
  freed late. But those still being slowed when a client closes its connection fully may be lost.
- Chatter is talk, and news of promises and of who has joined, left or is done, with any repeated
  boast. However fast a player reads, they're sent 600 bytes a second of their rivals' chatter at
  most, after a burst of 32 KB. That leaves 400 of rule 8's 1 KB for reports and their own replies.
- A player's chatter is ordinary up to 85 bytes a second, with each line counted as 62 bytes longer.
  They can save up 24 seconds of that, and join with five. The rest is a flood, which may only use
  17 KB of the burst. So ordinary talk all arrives, except in a flood of coming and going.
- Chatter beyond that is skipped, and so is any for a player with 32 KB still to be sent. The player
  is told so once for each gap.
- Replies, reports and the countdown's last call are never skipped. A player who falls 64 KB behind
  with those is dropped, as is one whose connection takes nothing for 50 seconds.
