// Why every run ends: once the last van has gone, some tram moves in every minute.
part of traffic

pub spec fn last_departure(vans: [Obstruction]) -> Int {
  claim every van in vans { van.end <= result }
  claim result >= 0 and (result == 0 or any van in vans { van.end == result })

  last = vans.last() else return 0
  max(last_departure(vans[..vans.size - 1]), last.end)
}

// Numbers the spots so that each line only goes up, and both lines agree at a junction. Such
// numbers exist because no chain of tracks is a circle. A new map needs new ones.
spec fn rank(line: Line, step: Int) -> Int {
  match line {
    :red => step
    :blue => if step < 4 { step + 1 } else { step + 7 }
    :green => step + 4
    :gold => step + 6
  }
}

// If the prover refuses this, the map has changed, and `rank` has to follow it.
proof fn ranks_agree(a: Tram, a_step: Int, b: Tram, b_step: Int) {
  claim if collide(a, a_step, b, b_step) { rank(a.line, a_step) == rank(b.line, b_step) }
}

// A step beyond the town, and further out for an earlier tram, so that a tram which has reached its
// goal is never in the way of one that hasn't.
spec fn goal(tram: Tram) -> Int { tram.line.route().size + 256 - tram.turn }

spec fn distance_left(trams: [Tram], steps: [Int]) -> Int {
  claim result >= 0

  if trams.is_empty() or steps.size != trams.size { return 0 }
  last = trams.size - 1
  distance_left(trams[..last], steps[..last]) + max(goal(trams[last]) - steps[last], 0)
}

// This is far more than any tram has to go. It only serves to rule out an overflow.
pub const max_distance = 2000

proof fn moving_shortens(trams: [Tram], before: [Int], after: [Int]) {
  require before.size == trams.size and after.size == trams.size
  require every at in 0..trams.size { before[at] <= after[at] }
  claim distance_left(trams, after) <= distance_left(trams, before)
  claim every at in 0..trams.size {
    if before[at] < after[at] and before[at] < goal(trams[at]) {
      distance_left(trams, after) < distance_left(trams, before)
    }
  }

  last = trams.size - 1
  if last >= 0 {
    moving_shortens(trams[..last], before[..last], after[..last])
  }
}

// Of the first `count` trams, the one of highest rank that is short of its goal, or else -1.
spec fn foremost(trams: [Tram], steps: [Int], count: Int) -> Int {
  require count <= trams.size and steps.size == trams.size
  claim result == -1 or (0 <= result < count and steps[result] < goal(trams[result]))
  claim every at in 0..count {
    if steps[at] < goal(trams[at]) {
      result >= 0 and rank(trams[at].line, steps[at]) <= rank(trams[result].line, steps[result])
    }
  }

  if count <= 0 { return -1 }
  last = count - 1
  best = foremost(trams, steps, last)
  if steps[last] >= goal(trams[last]) { return best }
  if best >= 0 and rank(trams[best].line, steps[best]) >= rank(trams[last].line, steps[last]) {
    return best
  }

  last
}

// Nothing stands in front of the foremost tram. So it moves, or loses a junction to one that does.
proof fn queues_never_lock(
  trams: [Tram],
  before: [Int],
  after: [Int],
  vans: [Obstruction],
  minute: Int,
) {
  require are_distinct(trams) and are_in_order(trams, before) and not are_through(trams, before)
  require moves_unless_held(trams, before, after, vans, minute)
  claim distance_left(trams, after) <= distance_left(trams, before)
  claim if minute >= last_departure(vans) {
    distance_left(trams, after) < distance_left(trams, before)
  }

  moving_shortens(trams, before, after)
  front = foremost(trams, before, trams.size)

  // A tram on the spot ahead would have a higher rank, and be short of its goal too.
  prove every other in 0..trams.size {
    not collide(trams[front], before[front] + 1, trams[other], before[other])
  } by {
    // Two lines give the same rank to a junction that they share.
    ranks_agree(trams[front], before[front] + 1, trams[other], before[other])
  }
}
