import ./timetable { Tram }
import ./traffic { Obstruction }

// Red is due at Elm at 8:03 and ends at 8:08. The Blues are due there at 8:05 and 8:10, and end
// four minutes later.
const three_trams: List<Tram> = [
  Tram { line: :red, turn: 0 },
  Tram { line: :blue, turn: 0 },
  Tram { line: :blue, turn: 1 },
]

const riders: List<Party> = [Party { tram: 0, people: 10 }]
const changer: List<Party> = [Party { tram: 0, people: 1, connection: :red_to_blue }]

fn blocked_until(place: Place, end: Int) -> Run {
  traffic.run(three_trams, [Obstruction { place, start: 0, end }])
}

test "a connection's junction is on both of its lines" {
  connection = each(Connection.all)
  expect Set.of(connection.junction.lines()) == Set.of([connection.from, connection.onto])
}

test "journeys on time take what the timetable says" {
  on_time = traffic.run(three_trams, [])
  expect minutes(on_time, riders) == 70
  expect minutes(on_time, changer) == 8
  expect missed_connections(on_time, changer) == 0
  expect minutes(on_time, []) == 0
}

test "everyone aboard a held tram loses the time, even outside the town" {
  expect minutes(blocked_until(:inn, 10), riders) == 70 + 30

  // Three minutes late, it loses another while Blue clears Elm.
  expect minutes(blocked_until(:cinema, 4), riders) == 70 + 40
}

test "a minute late keeps the connection, and three cost the wait for the next tram" {
  just_in_time = blocked_until(:deli, 3)
  expect minutes(just_in_time, changer) == 8 + 1  // Blue waits for Red to clear Elm.
  expect missed_connections(just_in_time, changer) == 0
  late = blocked_until(:deli, 5)
  expect minutes(late, changer) == 8 + 5
  expect missed_connections(late, changer) == 1
}

test "whoever misses the last tram walks" {
  late = blocked_until(:deli, 20)
  expect minutes(late, changer) == 20 + 4 * 3
  expect missed_connections(late, changer) == 1
}

test "a connection that's late too isn't missed" {
  both_late = traffic.run(three_trams, [
    Obstruction { place: :deli, start: 0, end: 5 },
    Obstruction { place: :abbey, start: 0, end: 7 },
  ])
  expect minutes(both_late, changer) == 8 + 3
  expect missed_connections(both_late, changer) == 0
}
