import ./timetable

fn tram(line: Line, turn: u8) -> Tram { Tram { line, turn } }

fn delays(trams: [Tram], obstructions: [Obstruction]) -> List<Int> {
  outcome = run(trams, obstructions)
  List.filled_by(trams.size, index => outcome.delay(index))
}

test "with no vans, the whole timetable is kept" {
  outcome = run(timetable.trams, [])
  for minute, now in outcome.steps {
    expect now == timetable.trams.map(due => due.step_due(minute))
  }
}

// The first Red tram is due at Florist at 8:04.
test "a van holds a tram until the minute it leaves" {
  red = [tram(:red, 0)]
  expect delays(red, [Obstruction { place: :florist, start: 0, end: 4 }]) == [0]
  expect delays(red, [Obstruction { place: :florist, start: 4, end: 5 }]) == [1]
  expect delays(red, [Obstruction { place: :florist, start: 2, end: 10 }]) == [6]
  expect delays(red, [Obstruction { place: :florist, start: 5, end: 10 }]) == [0]
}

test "a queue moves off two minutes apart, even from beyond the map" {
  reds = [tram(:red, 0), tram(:red, 1), tram(:red, 2)]
  outcome = run(reds, [Obstruction { place: :cinema, start: 0, end: 20 }])
  expect [0, 1, 2].map(index => outcome.arrival(index, 0)) == [20, 22, 24]
}

test "a tram that's held on a junction holds the other line" {
  crossing = [tram(:red, 0), tram(:blue, 0)]
  expect delays(crossing, [Obstruction { place: :florist, start: 0, end: 11 }]) == [7, 7]
  expect delays(crossing, [Obstruction { place: :grocer, start: 0, end: 11 }]) == [6, 0]
}

test "of two trams that wait for a junction, the earlier goes first" {
  outcome = run([tram(:red, 0), tram(:blue, 0)], [Obstruction { place: :elm, start: 0, end: 10 }])
  expect outcome.arrival(0, 2) == 10
  expect outcome.arrival(1, 1) == 12
}

type Minute = Int where 0 <= it <= 40

test "whatever the vans do, every tram gets through in its turn" (
  vans: List<(Place, Minute, Minute)>,
) {
  obstructions =
    vans.map(((place, start, length)) => Obstruction { place, start, end: start + length })
  outcome = run(timetable.trams, obstructions)
  for line in Line.all {
    for step, place in line.route() {
      var previous = -1
      for index, due in timetable.trams {
        if due.line != line { continue }
        arrival = outcome.arrival(index, step)
        expect arrival > previous and arrival >= due.enters() + step
        expect not obstructions.any(van => van.place == place and van.start <= arrival < van.end)
        previous = arrival
      }
    }
  }
}
