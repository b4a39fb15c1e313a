import ./helpers { bay, plan_of, rails, red_day }

expect map(red_day()).contains("8x$20")
expect times(:blue).contains("  Elm     8:05  8:10  8:15  8:20  8:25  8:30  -\n")

test "the orders say when trams are due, and who is on them" {
  var today = red_day()
  today.changers[:red_to_blue] = 2
  expect orders(today) == """
    Orders
      Shop    Parcels  Each  From the bay  Trams due
      Deli          6   $10  2 min each    8:07, 8:12... Red
      Joiner        8   $20  3 min each    8:08, 8:13... Red
    On each tram
      Red  10 ride to the end, and 2 more for Blue at Elm

    """
}

test "a forecast lists the stops, and the fine of a van alone" {
  expect forecast_alone(red_day(), plan_of([rails(:joiner, 6), bay(:deli, 4)])) == """
      8:05-8:11  Joiner  rails  4 parcels  $80
      8:14-8:18  Deli    bay    1 parcel   $10
    That earns $90. With no other van about, your fine would be $30.

    """
}

// The words of each row of a line's timetable.
fn timetable_rows(line: Line) -> List<List<Text>> {
  times(line).lines()[1..].map(row => row.words().map(word => "{word}"))
}

test "a tram can be followed down its column of the timetable" {
  expect times(:red) == """
    Red line
      Cinema   -     8:06  8:11  8:16  8:21  8:26  8:31
      Deli     -     8:07  8:12  8:17  8:22  8:27  8:32
      Elm      -     8:08  8:13  8:18  8:23  8:28  8:33
      Florist  -     8:09  8:14  8:19  8:24  8:29  8:34
      Grocer   8:05  8:10  8:15  8:20  8:25  8:30  -
      Hall     8:06  8:11  8:16  8:21  8:26  8:31  -
      Inn      8:07  8:12  8:17  8:22  8:27  8:32  -
      Joiner   8:08  8:13  8:18  8:23  8:28  8:33  -

    """
  expect timetable_rows(:blue)[..2].map(row => row.join(" "))
    == ["Abbey - 8:09 8:14 8:19 8:24 8:29 8:34", "Elm 8:05 8:10 8:15 8:20 8:25 8:30 -"]
}

test "each column is the trip of one tram that's in town during the shift, earliest first" {
  line = each(Line.all)
  run = blame.run_with([])
  var trips = List<List<Text>>()
  for tram in run.trams_on(line).sorted_by(tram => run.arrival(tram, 0)) {
    minutes = List.filled_by(line.route().size, step => run.arrival(tram, step))
    if not minutes.any(minute => 5 <= minute < 35) { continue }
    trips.push(minutes.map(minute => if 5 <= minute < 35 { clock(minute) } else { "-" }))
  }

  rows = timetable_rows(line)
  expect rows.map(row => row[0]) == line.route().map(place => "{place.title}")
  for step, row in rows { expect row[1..] == trips.map(trip => trip[step]) }
}
