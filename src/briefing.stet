// What a driver is shown while planning. src/promise_wording.stet has what's said of promises.
import ./blame
import ./day { Day }
import ./plan { Plan, Refusal, Stop }
import ./street_map
import ./timetable { Tram }
import ./town { Line, Place }
import ./wording { clock, columns, money, times_in_cell }

pub fn map(today: Day) -> Text {
  street_map.draw(
    Map.of(today.orders, order => (order.place, "{order.parcels}x{money(order.pay)}"))
  )
}

fn is_in_shift(minute: Int) -> Bool { plan.shift_start <= minute < plan.shift_end }

// When a line's trams are due at a place during the shift.
fn due_times(line: Line, place: Place) -> List<Int> {
  step = line.route().find(place) else return []
  times = timetable.trams.filter(tram => tram.line == line).map(tram => tram.enters() + step)
  times.filter(minute => is_in_shift(minute))
}

fn is_due_in_shift(tram: Tram) -> Bool {
  any step in 0..tram.line.route().size { is_in_shift(tram.enters() + step) }
}

// There's a row for each place, and a column for each tram.
pub fn times(line: Line) -> Text {
  trams = timetable.trams.filter(tram => tram.line == line and is_due_in_shift(tram))
  var rows = List<List<Text>>()
  for step, place in line.route() {
    var row: List<Text> = [place.title]
    for tram in trams {
      minute = tram.enters() + step
      row.push(if is_in_shift(minute) { clock(minute) } else { "-" })
    }

    rows.push(row)
  }

  "{line.title} line\n{columns(rows)}"
}

pub fn orders(today: Day) -> Text {
  var rows: List<List<Text>> = [["Shop", "Parcels", "Each", "From the bay", "Trams due"]]
  for order in today.orders {
    line = order.place.lines()[0]
    due = due_times(line, order.place)
    rows.push([
      order.place.title,
      "{order.parcels}",
      money(order.pay),
      "{order.bay_minutes} min each",
      "{clock(due[0])}, {clock(due[1])}... {line.title}",
    ])
  }

  "Orders\n{columns(rows, [:left, :right, :right])}On each tram\n{passengers(today)}"
}

fn passengers(today: Day) -> Text {
  var rows = List<List<Text>>()
  for line, riders in today.riders {
    var aboard = "{riders} ride to the end"
    for connection, people in today.changers {
      if connection.from != line { continue }
      aboard.add(", and {people} more for {connection.onto.title} at {connection.junction.title}")
    }

    rows.push([line.title, aboard])
  }

  columns(rows)
}

// A stop, as a row of a table.
pub fn stop_cells(today: Day, stop: Stop) -> List<Text> {
  delivery = today.delivery(stop)
  [
    times_in_cell(stop.start, stop.end),
    stop.place.title,
    stop.parking.name,
    delivery.parcels.with_noun("parcel", "parcels"),
    money(delivery.pay),
  ]
}

// This is given no other van's plan, so the forecast can't give one away.
pub fn forecast_alone(today: Day, planned: Plan) -> Text {
  if planned.stops.is_empty() { return "You have no stops yet.\n" }
  alone = blame.account_if_alone(today, planned)
  columns(planned.stops.map(stop => stop_cells(today, stop)))
    + "That earns {money(alone.earned)}. With no other van about, your fine would be {money(alone.fine)}.\n"
}

pub fn refusal(reason: Refusal) -> Text {
  match reason {
    :already_stopped_there => "You already stop there, and may only call once.\n"
    :cannot_arrive_before(minute) => "You can't get there before {clock(minute)}.\n"
    :would_end_at(minute) =>
      "That would take until {clock(minute)}, and the shift ends at {clock(plan.shift_end)}.\n"
  }
}
