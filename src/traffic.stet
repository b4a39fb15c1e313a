// Runs the trams through the town a minute at a time, held up by vans and by each other.
part traffic_rules, traffic_ends

import ./timetable { Spot, Tram }
import ./town { Line, Place }

// A van on the rails. No tram can reach `place` at a minute in `start..end`.
pub data Obstruction { place: Place, start: Int, end: Int }

fn is_obstructed(obstructions: [Obstruction], spot: Spot, minute: Int) -> Bool {
  obstructions.any(van => spot == :in_town(van.place) and van.start <= minute < van.end)
}

// `steps[minute][index]` is how far `trams[index]` has got by that minute.
pub type Run { pub readonly trams: List<Tram>, pub readonly steps: List<List<Int>> }
  claim are_in_turn(@trams)
  claim every frame in @steps { are_in_order(@trams, frame) }
  claim @steps.size >= 1 and are_on_time(@trams, @steps[0], 0)
  claim are_through(@trams, @steps[@steps.size - 1])
  claim every minute in 1..@steps.size {
    every at in 0..@trams.size { 0 <= @steps[minute][at] - @steps[minute - 1][at] <= 1 }
  }

// Runs from 8:00 until every tram has left the town.
pub fn run(trams: [Tram], obstructions: [Obstruction]) -> Run {
  proved require are_in_turn(trams)
  claim terminates
  claim result.trams == trams
  claim result.steps.size <= 1 + last_departure(obstructions) + max_distance * trams.size

  // It begins where the timetable does, and ends with every tram through the town.
  claim result.steps.size >= 1 and are_on_time(trams, result.steps[0], 0)
  claim are_through(trams, result.steps[result.steps.size - 1])

  // Trams never share a spot, and never overtake.
  claim every frame in result.steps { are_apart(trams, frame) and are_in_order(trams, frame) }

  // They never drive into a van, or jump over one.
  claim every minute in 1..result.steps.size {
    is_safe_move(trams, result.steps[minute - 1], result.steps[minute], obstructions, minute)
  }

  // A tram is held exactly when a van or another tram is in its way.
  claim every minute in 1..result.steps.size {
    moves_unless_held(trams, result.steps[minute - 1], result.steps[minute], obstructions, minute)
  }

  // With no vans on the rails, every tram keeps its timetable.
  claim if obstructions.is_empty() {
    every minute in 0..result.steps.size { are_on_time(trams, result.steps[minute], minute) }
  }

  var now = trams.map(tram => tram.step_due(0))
  var steps: List<List<Int>> = [now]
  while not have_all_left(trams, now) {
    invariant steps.size >= 1 and now == steps[steps.size - 1] and now.size == trams.size
    invariant every at in 0..trams.size { now[at] < steps.size }
    invariant max(steps.size, last_departure(obstructions)) + distance_left(trams, now)
      <= 1 + last_departure(obstructions) + max_distance * trams.size
    decreases (max(last_departure(obstructions) - steps.size, 0), distance_left(trams, now))

    spec before = now
    now = advance(trams, now, obstructions, steps.size)
    proof queues_never_lock(trams, before, now, obstructions, steps.size)
    steps.push(now)
  }

  Run { trams, steps }
}

fn have_all_left(trams: [Tram], steps: [Int]) -> Bool {
  for index, tram in trams {
    if steps[index] < tram.line.route().size { return false }
  }

  true
}

fn is_taken(trams: [Tram], steps: [Int], spot: Spot) -> Bool {
  for index, tram in trams {
    if tram.spot(steps[index]) == spot { return true }
  }

  false
}

// Returns where the trams are at `minute`, given where they were a minute before. A tram only sets
// off for a spot that's already clear. If two want one junction, the first in the list gets it.
fn advance(trams: [Tram], before: [Int], obstructions: [Obstruction], minute: Int) -> List<Int> {
  proved require are_distinct(trams) and are_apart(trams, before) and are_in_order(trams, before)
  spec is_clear = obstructions.is_empty() and are_on_time(trams, before, minute - 1)
  claim are_apart(trams, result) and are_in_order(trams, result)
  claim is_safe_move(trams, before, result, obstructions, minute)
  claim moves_unless_held(trams, before, result, obstructions, minute)
  claim if is_clear { are_on_time(trams, result, minute) }

  var after = copy before
  for index, tram in trams {
    invariant is_safe_move(trams, before, after, obstructions, minute)
    invariant every at in index..trams.size { after[at] == before[at] }
    invariant every at in 0..index {
      (after[at] == before[at])
        == (meets_van(trams[at], before[at] + 1, obstructions, minute)
          or meets_tram(trams, before, after, at))
    }

    invariant if is_clear {
      every at in 0..index { after[at] == before[at] + 1 }
    }

    ahead = tram.spot(before[index] + 1)
    is_held = is_obstructed(obstructions, ahead, minute)
      or is_taken(trams, before, ahead)
      or is_taken(trams, after, ahead)
    if not is_held { after[index] += 1 }
  }

  after
}

// The minute at which a tram reached a step of its route.
pub fn Run.arrival(self, tram: Int, step: Int) -> Int {
  require 0 <= tram < @trams.size and 0 <= step < @trams[tram].line.route().size
  claim never panics
  claim 0 < result < @steps.size and @steps[result][tram] == step
  claim every minute in 0..result { @steps[minute][tram] < step }

  // No tram is ever early.
  claim result >= @trams[tram].enters() + step

  prove every minute in 0..@steps.size { @steps[minute][tram] <= minute - @trams[tram].enters() }
  @steps.find_where(now => now[tram] >= step) else panic("every tram runs to the end of its line")
}

pub fn Run.spot(self, tram: Int, minute: Int) -> Spot { @trams[tram].spot(@steps[minute][tram]) }

// How many minutes late a tram was at the end of its line.
pub fn Run.delay(self, tram: Int) -> Int {
  last_step = @trams[tram].line.route().size - 1
  @arrival(tram, last_step) - (@trams[tram].enters() + last_step)
}

// The indexes of a line's trams, in the timetable's order.
pub fn Run.trams_on(self, line: Line) -> List<Int> {
  claim every tram in result { 0 <= tram < @trams.size and @trams[tram].line == line }
  claim every tram in 0..@trams.size { @trams[tram].line != line or result.has(tram) }
  claim every b in 0..result.size {
    every a in 0..b { result[a] < result[b] }
  }

  List.filled_by(@trams.size, index => index).filter(index => @trams[index].line == line)
}

// Where the trams that couldn't move at this minute were standing.
pub fn Run.held_spots(self, minute: Int) -> List<Spot> {
  var spots = List<Spot>()
  for tram in 0..@trams.size {
    if @steps[minute][tram] == @steps[minute - 1][tram] { spots.push(@spot(tram, minute)) }
  }

  spots
}
