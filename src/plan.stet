// One van's stops in a round. Only a plan that a van could really drive can be built.
import ./town { Place }
import ./traffic { Obstruction }

// By 8:05 there are trams all over the town.
pub const shift_start = 5
pub const shift_end = 35
const blocks_per_minute = 3
const minutes_to_park = 1

pub type ShiftMinute = Int where shift_start <= it <= shift_end
pub type Stay = Int where 1 <= it <= shift_end - shift_start
pub type Parking = rails | bay

// What a driver asks for. With no `start`, the stop begins as soon as the van can get there.
pub data Request { place: Place, parking: Parking, minutes: Stay, start: ShiftMinute? = none }

pub data Stop { place: Place, parking: Parking, start: ShiftMinute, end: ShiftMinute }
  where start < end

pub type Refusal = already_stopped_there | cannot_arrive_before(Int) | would_end_at(Int)

pub type Plan { pub readonly stops: List<Stop> = [] }
  // The van has time to drive from each stop to the next.
  claim every next in 1..@stops.size {
    @stops[next - 1].end + driving_minutes(@stops[next - 1].place, @stops[next].place)
      <= @stops[next].start
  }
  // It's never at two stops at once, and never calls twice at a place, to be paid there again.
  claim every later in 0..@stops.size {
    every earlier in 0..later {
      @stops[earlier].end < @stops[later].start and @stops[earlier].place != @stops[later].place
    }
  }

pub fn Plan.new() -> Plan { Plan {} }

fn driving_minutes(from: Place, to: Place) -> Int {
  minutes_to_park + town.blocks_between(from, to).ceil_div(blocks_per_minute)
}

// A van may begin its shift anywhere.
pub fn Plan.earliest_arrival(self, place: Place) -> Int {
  last = @stops.last() else return shift_start
  last.end + driving_minutes(last.place, place)
}

// When the van can be parked at a place: a minute for each three blocks or part of three, and one
// to park.
spec fn Plan.ready_at(self, place: Place) -> Int {
  last = @stops.last() else return shift_start
  last.end + (town.blocks_between(last.place, place) + 2) / 3 + 1
}

spec fn Plan.start_of(self, request: Request) -> Int {
  if request.start is some(start) { Int(start) } else { @ready_at(request.place) }
}

pub spec fn Plan.can_make(self, request: Request) -> Bool {
  @ready_at(request.place) <= @start_of(request) <= shift_end - request.minutes
    and every stop in @stops { stop.place != request.place }
}

pub spec fn is_added(request: Request, before: Plan, after: Plan) -> Bool {
  stop = after.stops.last() else return false
  after.stops == before.stops + [stop]
    and stop.place == request.place
    and stop.parking == request.parking
    and stop.start == before.start_of(request)
    and stop.end == stop.start + request.minutes
}

// Adds a stop after the others.
pub fn Plan.add(edit self, request: Request) {
  // Any stop that the van can make is added just as it was asked for. A refusal changes nothing.
  claim succeeds == (old self).can_make(request)
  claim if succeeds { is_added(request, old self, self) } else { self == old self }

  Request { place, parking, minutes, .. } = request
  if @stops.any(stop => stop.place == place) { fail Refusal.already_stopped_there }
  earliest = @earliest_arrival(place)
  start: Int = request.start else earliest
  if start < earliest { fail Refusal.cannot_arrive_before(earliest) }
  end = start + minutes
  if end > shift_end { fail Refusal.would_end_at(end) }
  @stops.push(Stop { place, parking, start, end })
}

// Removes the last stop, and returns false if there was none.
pub fn Plan.undo(edit self) -> Bool { @stops.pop() is not none }

pub spec fn Plan.is_on_rails(self, place: Place, minute: Int) -> Bool {
  any stop in @stops {
    stop.parking == :rails and stop.place == place and stop.start <= minute < stop.end
  }
}

pub fn Plan.obstructions(self) -> List<Obstruction> {
  // They close the rails just where and when the van stands on them.
  claim every place: Place {
    every minute: Int {
      traffic.closes(result, place, minute) == @is_on_rails(place, minute)
    }
  }

  on_rails = @stops.filter(stop => stop.parking == :rails)
  on_rails.map(stop => Obstruction { place: stop.place, start: stop.start, end: stop.end })
}
