// The terms that the claims about traffic are stated in.
part of traffic

spec fn are_distinct(trams: [Tram]) -> Bool {
  every a in 0..trams.size {
    every b in 0..trams.size { a == b or trams[a] != trams[b] }
  }
}

// Each line's trams are listed in the timetable's order, and none twice.
spec fn are_in_turn(trams: [Tram]) -> Bool {
  every b in 0..trams.size {
    every a in 0..b {
      trams[a].line != trams[b].line or trams[a].turn < trams[b].turn
    }
  }
}

spec fn collide(a: Tram, a_step: Int, b: Tram, b_step: Int) -> Bool {
  (a.line == b.line and a_step == b_step)
    or (0 <= a_step < a.line.route().size
      and 0 <= b_step < b.line.route().size
      and a.line.route()[a_step] == b.line.route()[b_step])
}

pub spec fn are_apart(trams: [Tram], steps: [Int]) -> Bool {
  steps.size == trams.size and every a in 0..trams.size {
    every b in 0..trams.size {
      a == b or not collide(trams[a], steps[a], trams[b], steps[b])
    }
  }
}

// Of two trams on a line, the one that the timetable sends first is ahead.
pub spec fn are_in_order(trams: [Tram], steps: [Int]) -> Bool {
  steps.size == trams.size and every a in 0..trams.size {
    every b in 0..trams.size {
      if trams[a].line == trams[b].line and trams[a].turn < trams[b].turn { steps[a] > steps[b] }
    }
  }
}

pub spec fn are_on_time(trams: [Tram], steps: [Int], minute: Int) -> Bool {
  steps.size == trams.size
    and every at in 0..trams.size { steps[at] == minute - trams[at].enters() }
}

// Each tram stood still, or went one step to a spot where no van was parked.
spec fn is_safe_move(
  trams: [Tram],
  before: [Int],
  after: [Int],
  vans: [Obstruction],
  minute: Int,
) -> Bool {
  before.size == trams.size and after.size == trams.size and every at in 0..trams.size {
    after[at] == before[at]
      or (after[at] == before[at] + 1 and every van in vans {
        if van.start <= minute < van.end { trams[at].line.route().get(after[at]) != van.place }
      })
  }
}

pub spec fn are_through(trams: [Tram], steps: [Int]) -> Bool {
  steps.size == trams.size
    and every at in 0..trams.size { steps[at] >= trams[at].line.route().size }
}

pub spec fn closes(vans: [Obstruction], place: Place, minute: Int) -> Bool {
  any van in vans { van.place == place and van.start <= minute < van.end }
}

spec fn meets_van(tram: Tram, step: Int, vans: [Obstruction], minute: Int) -> Bool {
  0 <= step < tram.line.route().size and closes(vans, tram.line.route()[step], minute)
}

// The spot ahead of `trams[at]` wasn't clear a minute ago, or an earlier tram has just taken it.
pub spec fn meets_tram(trams: [Tram], before: [Int], after: [Int], at: Int) -> Bool {
  before.size == trams.size
    and after.size == trams.size
    and 0 <= at < trams.size
    and any other in 0..trams.size {
      collide(trams[at], before[at] + 1, trams[other], before[other])
        or (other < at and collide(trams[at], before[at] + 1, trams[other], after[other]))
    }
}

// Each tram stood still if something was in its way, and otherwise went one step.
spec fn moves_unless_held(
  trams: [Tram],
  before: [Int],
  after: [Int],
  vans: [Obstruction],
  minute: Int,
) -> Bool {
  before.size == trams.size and after.size == trams.size and every at in 0..trams.size {
    if meets_van(trams[at], before[at] + 1, vans, minute) or meets_tram(trams, before, after, at) {
      after[at] == before[at]
    } else {
      after[at] == before[at] + 1
    }
  }
}
