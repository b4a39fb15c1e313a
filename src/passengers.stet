// Who is on the trams, and how long their journeys take in a run.
part passenger_rules

import ./timetable { Tram }
import ./town { Line, Place }
import ./traffic { Run }

// Passengers who miss the last tram walk the rest of its line.
const walking_minutes_per_block = 3

pub table Connection | from: Line | junction: Place | onto: Line {
  red_to_blue        | :red       | :elm            | :blue
  green_to_red       | :green     | :hall           | :red
  gold_to_green      | :gold      | :tower          | :green
  blue_to_gold       | :blue      | :quay           | :gold
}

// People who come into town on one tram, and ride to the end of its line or of their connection's.
pub data Party { tram: Size, people: u8, connection: Connection? = none }

data Journey { ends: Int, has_missed_connection: Bool }

fn step_of(place: Place, line: Line) -> Int {
  line.route().find(place) else panic("a connection's junction is on both of its lines")
}

fn end_of_line(run: Run, tram: Int) -> Int {
  require 0 <= tram < run.trams.size
  claim result == minute_at(run, tram, terminus(run.trams[tram].line))

  run.arrival(tram, run.trams[tram].line.route().size - 1)
}

fn journey(run: Run, party: Party) -> Journey {
  proved require can_ride(run.trams, party)
  claim result.ends == journey_end(run, party) and result.ends < run.steps.size + 24

  // However late the trams are, nobody's journey counts for nothing, or less.
  claim result.ends > run.trams[party.tram].enters()

  connection = party.connection
    else return Journey { ends: end_of_line(run, party.tram), has_missed_connection: false }
  off_step = step_of(connection.junction, connection.from)
  on_step = step_of(connection.junction, connection.onto)
  gets_off = run.arrival(party.tram, off_step)
  due_off = run.trams[party.tram].enters() + off_step
  proof arrival_is_minute_at(run, party.tram, off_step)

  // They take the first tram that comes, which may be a late one that they were never due to catch.
  onward = run.trams_on(connection.onto)
  planned = onward.find_where(tram => run.trams[tram].enters() + on_step > due_off)
  prove every tram in onward {
    run.arrival(tram, on_step) == minute_at(run, tram, connection.junction)
  } by {
    arrival_is_minute_at(run, tram, on_step)
  }

  caught = onward.find_where(tram => run.arrival(tram, on_step) > gets_off) else {
    prove first_to_come(run, connection.onto, connection.junction, gets_off) is none
    blocks_left = connection.onto.route().size - 1 - on_step
    prove blocks_left == town.blocks_between(connection.junction, terminus(connection.onto))
    ends = gets_off + blocks_left * walking_minutes_per_block
    return Journey { ends, has_missed_connection: planned is not none }
  }

  proof first_listed_comes_first(run, connection.onto, on_step, gets_off, onward[caught])
  has_missed_connection = planned is some(turn) and turn < caught
  Journey { ends: end_of_line(run, onward[caught]), has_missed_connection }
}

// The passenger minutes of a run. A journey counts from when its first tram was due to enter town.
pub fn minutes(run: Run, parties: [Party]) -> Int {
  proved require every party in parties { can_ride(run.trams, party) }
  proved require run.steps.size <= 100_000 and parties.size <= 1000  // So nothing overflows.
  claim never panics
  claim result == parties.sum(party => minutes_of(run, party)) and result >= 0

  parties.sum(
    party => Int(party.people) * (journey(run, party).ends - run.trams[party.tram].enters())
  )
}

// How many people were too late for the connection that the timetable gave them.
pub fn missed_connections(run: Run, parties: [Party]) -> Int {
  proved require every party in parties { can_ride(run.trams, party) }

  parties.filter(party => journey(run, party).has_missed_connection).sum(party => Int(party.people))
}
