// The terms that the claims about passengers are stated in. They read where the trams were at each
// minute, and share nothing with the code but the map and the timetable.
part of passengers

// Whether the party's tram is in the run, and goes where its connection begins.
pub spec fn can_ride(trams: [Tram], party: Party) -> Bool {
  party.tram < trams.size
    and (if party.connection is some(change) { change.from == trams[party.tram].line })
}

// The first minute at which a tram was at a place, or -1 if it never was.
spec fn minute_at(run: Run, tram: Int, place: Place) -> Int {
  if not (0 <= tram < run.trams.size) { return -1 }
  run.steps.find_where(frame => run.trams[tram].line.route().get(frame[tram]) == place) else -1
}

spec fn terminus(line: Line) -> Place { line.route()[line.route().size - 1] }

spec fn first_to_come(run: Run, line: Line, place: Place, after: Int) -> Int? {
  range_list(0, run.trams.size)
    .filter(tram => run.trams[tram].line == line and minute_at(run, tram, place) > after)
    .min_by(tram => minute_at(run, tram, place))
}

// Those who change take whichever tram comes first after they've got off. If none does, they walk
// to the end of its line at three minutes a block.
spec fn journey_end(run: Run, party: Party) -> Int {
  if party.tram >= run.trams.size { return -1 }
  change =
    party.connection else return minute_at(run, party.tram, terminus(run.trams[party.tram].line))
  gets_off = minute_at(run, party.tram, change.junction)
  first = first_to_come(run, change.onto, change.junction, gets_off)
    else return gets_off + 3 * town.blocks_between(change.junction, terminus(change.onto))
  minute_at(run, first, terminus(change.onto))
}

// Each person counts from when their first tram was due in town, to the end of their journey.
pub spec fn minutes_of(run: Run, party: Party) -> Int {
  if party.tram >= run.trams.size { return 0 }
  party.people * (journey_end(run, party) - run.trams[party.tram].enters())
}

proof fn arrival_is_minute_at(run: Run, tram: Int, step: Int) {
  require 0 <= tram < run.trams.size and 0 <= step < run.trams[tram].line.route().size
  claim run.arrival(tram, step) == minute_at(run, tram, run.trams[tram].line.route()[step])
}

// As trams don't overtake, they come to each place in the timetable's order.
proof fn arrive_in_turn(run: Run, a: Int, b: Int, step: Int) {
  require 0 <= a < b < run.trams.size and run.trams[a].line == run.trams[b].line
  require 0 <= step < run.trams[a].line.route().size

  spec place = run.trams[a].line.route()[step]
  claim minute_at(run, a, place) < minute_at(run, b, place)

  arrival_is_minute_at(run, a, step)
  arrival_is_minute_at(run, b, step)
}

// So the first in the timetable that has yet to come is the first to come.
proof fn first_listed_comes_first(run: Run, line: Line, step: Int, after: Int, first: Int) {
  require 0 <= step < line.route().size and 0 <= first < run.trams.size

  spec place = line.route()[step]

  require run.trams[first].line == line and minute_at(run, first, place) > after
  require every tram in 0..first {
    run.trams[tram].line != line or minute_at(run, tram, place) <= after
  }

  claim first_to_come(run, line, place, after) == first

  prove every tram in first + 1..run.trams.size {
    if run.trams[tram].line == line { minute_at(run, first, place) < minute_at(run, tram, place) }
  } by {
    arrive_in_turn(run, first, tram, step)
  }
}
