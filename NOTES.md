# Notes

## Open questions
- **Should two vans that cover each other both go free?** By SPEC.md's rule they do: take either
  away and the trams are just as late, so nobody pays for the jam. It is built that way, since the
  spec wants players to hide behind one another. A round's fines can add up to less, or more, than
  its delay.

## Rules that must always hold
1. My fine is exactly the passenger minutes that the round took with my van, less those it takes
   without it, and is never negative.
2. If I keep off the rails, I'm never fined, whatever my rivals do.
3. Trams never overtake on one track, never share a place, and never drive into a parked van.
4. With no vans on the rails, every tram keeps its timetable.
5. No rival learns anything of my plan until the round has been run.
6. My van is never in two places at once, and nobody is paid twice for a parcel.
7. No rival can stall my game by going quiet or hanging up.
