// Runs the trams through the town a minute at a time, held up by vans and by each other.
import ./timetable { Spot, Tram }
import ./town { Line, Place }

// A van on the rails. No tram can reach `place` at a minute in `start..end`.
pub data Obstruction { place: Place, start: Int, end: Int }

pub fn is_obstructed(obstructions: [Obstruction], spot: Spot, minute: Int) -> Bool {
  obstructions.any(van => spot == :in_town(van.place) and van.start <= minute < van.end)
}

// `steps[minute][index]` is how far `trams[index]` has got by that minute.
pub type Run { pub readonly trams: List<Tram>, pub readonly steps: List<List<Int>> }

// Runs from 8:00 until every tram has left the town.
pub fn run(trams: [Tram], obstructions: [Obstruction]) -> Run {
  var now = trams.map(tram => tram.step_due(0))
  var steps: List<List<Int>> = [now]
  while not have_all_left(trams, now) {
    now = advance(trams, now, obstructions, steps.size)
    steps.push(now)
  }

  Run { trams, steps }
}

fn have_all_left(trams: [Tram], steps: [Int]) -> Bool {
  for index, tram in trams {
    if steps[index] < tram.line.route().size { return false }
  }

  true
}

fn is_taken(trams: [Tram], steps: [Int], spot: Spot) -> Bool {
  for index, tram in trams {
    if tram.spot(steps[index]) == spot { return true }
  }

  false
}

// Returns where the trams are at `minute`, given where they were a minute before. A tram only sets
// off for a spot that's already clear. If two want one junction, the first in the list gets it.
fn advance(trams: [Tram], before: [Int], obstructions: [Obstruction], minute: Int) -> List<Int> {
  var after = copy before
  for index, tram in trams {
    ahead = tram.spot(before[index] + 1)
    is_held = is_obstructed(obstructions, ahead, minute)
      or is_taken(trams, before, ahead)
      or is_taken(trams, after, ahead)
    if not is_held { after[index] += 1 }
  }

  after
}

// The minute at which a tram reached a step of its route.
pub fn Run.arrival(self, tram: Int, step: Int) -> Int {
  @steps.find_where(now => now[tram] >= step) else panic("every tram runs to the end of its line")
}

pub fn Run.spot(self, tram: Int, minute: Int) -> Spot { @trams[tram].spot(@steps[minute][tram]) }

// How many minutes late a tram was at the end of its line.
pub fn Run.delay(self, tram: Int) -> Int {
  last_step = @trams[tram].line.route().size - 1
  @arrival(tram, last_step) - (@trams[tram].enters() + last_step)
}

// The indexes of a line's trams, in the timetable's order.
pub fn Run.trams_on(self, line: Line) -> List<Int> {
  List.filled_by(@trams.size, index => index).filter(index => @trams[index].line == line)
}

// Where the trams that couldn't move at this minute were standing.
pub fn Run.held_spots(self, minute: Int) -> List<Spot> {
  var spots = List<Spot>()
  for tram in 0..@trams.size {
    if @steps[minute][tram] == @steps[minute - 1][tram] { spots.push(@spot(tram, minute)) }
  }

  spots
}
