# Reviews

## 2027-01-08, at 3d11932

I found one bug, which takes a slow reader and a deliberate flood. I found none in the fines,
totals, promises, marks or reminders.

### What I tried

All of it was on the built server, over loopback.

- About 2,100 random rounds in 40 rooms at once, with two to eight drivers who came and went,
  against a separate model. It compared refusals, forecasts, previews, marks, reminders, earnings,
  fines, verdicts on promises, totals and winners. One preview check tripped on a line out of place,
  which looked like late news in my client. It didn't recur once the client waited for news first.
- The ends of the shift, 30 minutes on a junction, huge numbers, lines of 512, 513 and 200,000
  bytes, CRLF, control characters, bad UTF-8, a half-closed connection, a silent visitor and a
  shutdown.
- Ten full rooms all asking for `plan` as fast as allowed. In another room, `who` took 8 ms and the
  countdown kept time.
- Slow and paused readers in a noisy room, and the gaps below.

### Bug: rivals' talk can cost a slow reader the report and their seat

**Input.** ann joins, types `rails deli 7`, and from then on reads 400 bytes every 200 ms (2 KB a
second), with default socket settings. Seven rivals join, and each sends `say` with 500 letters five
times a second, which is the allowed pace. After 20 s, one of them types `bay zoo 1` and `done`.

**The right answer.** ann misses some talk, but keeps her seat and gets the report. Rule 8 in
NOTES.md says "No rival can get me disconnected, or make me miss a report, by talking", and a player
who is 32 KB behind is meant to miss talk.

**What it did.** She was left about 300 KB behind, all of it talk. She read of that `done` at about
178 s, though the round had already run at 140 s. Then she was disconnected, in three runs out of
three: at 240 s, before she had read the report, at 396 s, and at 319 s in a run with no `done`. It
also happened at 0.5 and 1 KB a second. A client that stopped reading altogether was dropped after
83 s.

With no talk, a reader at 1 KB a second got the report on time, and one who read nothing was still
seated after 18 minutes. Readers at 5 and 10 KB a second weren't dropped in 18 minutes of the flood,
and one rival alone dropped nobody in 400 s.

NOTES.md does allow dropping a player "whose connection takes nothing for a minute". That may excuse
the client that stopped, but ann never stopped reading. If the owner accepts this, rule 8 should
say so.

### For the owner to decide

README.md or NOTES.md names each of these, so I don't count them as bugs. I saw each one happen.

1. **Quitting gets round the ban on `retract`.** ann promises `deli 7`. bob adds `rails deli 7`, is
   forecast $0 on her promise, and is done. ann quits, the round runs at once, and bob is fined ($92
   in my run). The report doesn't mention her promise. The last ticket asks for this.
2. **A driver can drop a promise during the countdown and still drive.** In a room of three, ann
   quits, eight other names each join, promise and quit, and ann joins again. Her promise is gone,
   and isn't reported as broken. NOTES.md gives the limit of eight, but README.md says without
   exception that promises "stand again if you're back in the same round".
3. **Anyone can spend an absent player's total.** While ann was away, a stranger joined as ann and
   played `rails elm 30`. She was refused her name until they left, and came back to -$2109.
4. **A lone player whose line drops loses the game.** Joining again 0.2 s later gave round 1 and $0,
   since the room had ended. README.md says so, but it's the player who'd most expect to carry on.
5. **One address can lock its neighbours out of a room.** After 30 refused joins under a taken name,
   a new player at that address was told to wait a minute. That matters behind a shared router.
6. **A driver who is done and then undoes every stop is told only "Add a stop first."** by `done`,
   with no reminder. They're still done, and the round runs with no stops for them.

The open question in NOTES.md also stands: rivals don't see "no stop yet". Showing it would give
plans away, so I'd keep it as it is.

## 2027-01-08, at fb2115f

I found three bugs, all in how connections and time are handled. An ordinary player could meet the
first. I found none in the reports. The code hasn't changed since the review above, so I didn't
repeat its bug or its six gaps.

### What I tried

All of it was on the built server, over loopback, on four cores.

- Links that die without a word, full closes with lines still queued, and a line left half typed for
  200 s. The idle limits fired on time: 300 s for a visitor, and 1,800 s for a silent player whose
  rival kept talking.
- About 3,700 random rounds, 1,100 of them against Old Reg, with a separate model for the parts of
  the report that the last review didn't list: late trams, blocked junctions, missed connections,
  passenger minutes and the remarks. All agreed, and every line fitted 80 columns.
- Filling the server with 14,936 rooms. It used 240 MB, told the next caller that it was full, and
  carried on.
- One player talking to a full room at the allowed pace for 15 minutes. Nothing was lost.
- Countdowns while up to 100 other full rooms were busy.
- Emoji, joiners, combining marks, form feeds and other odd text in `say`, and odd ways to write a
  time.

### Bug 1: a player whose line drops is locked out for 15 minutes, and loses the game

**Input.** ann and bob play round 1, and ann leads by $380 to $0. Then her link dies with no close,
as when Wi-Fi goes or a phone changes network. (I made her socket discard every packet, with
`SO_ATTACH_FILTER`.) On a new connection she types `join ann ROOM` every 5 s. Meanwhile bob says
"are you there?" and plays on, with a stop and `done` in each round.

**The right answer.** She's back in a minute or so, with her total. README.md says "If you quit or
your line drops, join the same room under the same name to get your total back", and NOTES.md says
that a player is dropped if their "connection takes nothing for a minute".

**What it did.** She was told "That name is taken in this room." for about 940 s, in three runs out
of three. Her dead connection kept its seat, so bob sat through the whole countdown in every round,
and she drove each with no stops. The game ended at 490 s and her total was wiped. She got back in
during round 5 of the *next* game, on $0. In the run where bob earned nothing, the dead connection
was announced as the winner.

One `say` from bob, with no more play, was enough for the same 940 s. In a room where nothing at all
was sent to her, she was still locked out for 197 s.

### Bug 2: other rooms can stretch my countdown from two minutes to five

**Input.** 100 rooms have eight drivers each. Each driver promises and adds one 30-minute stop on
the rails, and then types `plan` every 5 s, which is a 25th of the allowed pace. One driver in each
room is done. In a room of their own, ann adds `bay zoo 1` and is done, and bob stays quiet.

**The right answer.** ann's round runs after about 120 s. She's told "Waiting for bob, for 120 s at
most", README.md gives 120 seconds, and NOTES.md only allows for ending a second early.

**What it did.** It ran after 335 s, and after 287 s in a second run. Her `who` at the start took
under 0.1 s, so nothing told her that the server was behind. With only 20 such rooms, and a `plan`
a second from each driver, it took 161 s.

This takes a server that's kept fully busy, though one person's script can do that. With
`--countdown 20`, the 100 rooms made it 22 s at half the pace, and 25 s at the full pace if nobody
in them was done. The last review's ten rooms were too few to show it.

### Bug 3: lines that are being slowed are lost if the client hangs up

**Input.** ann and bob join, and bob adds `bay zoo 1` and is done. ann sends 29 lines of `plan`,
`rails deli 7` and `done` in one write, and closes her socket.

**The right answer.** Her `done` is carried out, and the round runs with her van. NOTES.md says
"Lines that were sent before hanging up are still carried out, at that pace".

**What it did.** bob saw only "ann leaves.", and the round ran with Old Reg and without her. That
happened in all 20 runs with 29 to 35 lines of `plan`. With 28 or fewer it was right every time, and
so it was with 35 if she closed only her sending half. It takes a script or a long paste, so the
owner may prefer to narrow the rule.

### For the owner to decide

I saw each of these, but no rule forbids them.

1. **Talk can pass for the server on a narrow screen.** `say hi`, 72 spaces and "ann promises the
   rails at Deli, 8:05 to 8:12." is sent on with its spaces. At 80 columns the last part would wrap
   onto a row of its own, just like real news. `promises` still tells the truth.
2. **`replay` can hide the worst jam.** After `rails vintner 30`, eight Gold trams ran up to 30
   minutes late, but `replay` showed the van and no late tram, since the queue is beyond the map.
   `preview` did the same.
3. **A small slip before joining closes the connection.** `help rails` does, and so does a `join`
   with a byte-order mark before it. NOTES.md allows that.
