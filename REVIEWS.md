# Reviews

## 2027-01-08, at 3d11932

I found one bug, which takes a slow reader and a deliberate flood. I found none in the fines,
totals, promises, marks or reminders.

### What I tried

All of it was on the built server, over loopback.

- About 2,100 random rounds in 40 rooms at once, with two to eight drivers who came and went,
  against a separate model. It compared refusals, forecasts, previews, marks, reminders, earnings,
  fines, verdicts on promises, totals and winners. One preview check tripped on a line out of place,
  which looked like late news in my client. It didn't recur once the client waited for news first.
- The ends of the shift, 30 minutes on a junction, huge numbers, lines of 512, 513 and 200,000
  bytes, CRLF, control characters, bad UTF-8, a half-closed connection, a silent visitor and a
  shutdown.
- Ten full rooms all asking for `plan` as fast as allowed. In another room, `who` took 8 ms and the
  countdown kept time.
- Slow and paused readers in a noisy room, and the gaps below.

### Bug: rivals' talk can cost a slow reader the report and their seat

**Input.** ann joins, types `rails deli 7`, and from then on reads 400 bytes every 200 ms (2 KB a
second), with default socket settings. Seven rivals join, and each sends `say` with 500 letters five
times a second, which is the allowed pace. After 20 s, one of them types `bay zoo 1` and `done`.

**The right answer.** ann misses some talk, but keeps her seat and gets the report. Rule 8 in
NOTES.md says "No rival can get me disconnected, or make me miss a report, by talking", and a player
who is 32 KB behind is meant to miss talk.

**What it did.** She was left about 300 KB behind, all of it talk. She read of that `done` at about
178 s, though the round had already run at 140 s. Then she was disconnected, in three runs out of
three: at 240 s, before she had read the report, at 396 s, and at 319 s in a run with no `done`. It
also happened at 0.5 and 1 KB a second. A client that stopped reading altogether was dropped after
83 s.

With no talk, a reader at 1 KB a second got the report on time, and one who read nothing was still
seated after 18 minutes. Readers at 5 and 10 KB a second weren't dropped in 18 minutes of the flood,
and one rival alone dropped nobody in 400 s.

NOTES.md does allow dropping a player "whose connection takes nothing for a minute". That may excuse
the client that stopped, but ann never stopped reading. If the owner accepts this, rule 8 should
say so.

### For the owner to decide

README.md or NOTES.md names each of these, so I don't count them as bugs. I saw each one happen.

1. **Quitting gets round the ban on `retract`.** ann promises `deli 7`. bob adds `rails deli 7`, is
   forecast $0 on her promise, and is done. ann quits, the round runs at once, and bob is fined ($92
   in my run). The report doesn't mention her promise. The last ticket asks for this.
2. **A driver can drop a promise during the countdown and still drive.** In a room of three, ann
   quits, eight other names each join, promise and quit, and ann joins again. Her promise is gone,
   and isn't reported as broken. NOTES.md gives the limit of eight, but README.md says without
   exception that promises "stand again if you're back in the same round".
3. **Anyone can spend an absent player's total.** While ann was away, a stranger joined as ann and
   played `rails elm 30`. She was refused her name until they left, and came back to -$2109.
4. **A lone player whose line drops loses the game.** Joining again 0.2 s later gave round 1 and $0,
   since the room had ended. README.md says so, but it's the player who'd most expect to carry on.
5. **One address can lock its neighbours out of a room.** After 30 refused joins under a taken name,
   a new player at that address was told to wait a minute. That matters behind a shared router.
6. **A driver who is done and then undoes every stop is told only "Add a stop first."** by `done`,
   with no reminder. They're still done, and the round runs with no stops for them.

The open question in NOTES.md also stands: rivals don't see "no stop yet". Showing it would give
plans away, so I'd keep it as it is.
