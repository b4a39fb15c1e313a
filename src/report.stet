// What everyone is told once a round has been run.
import ./blame { Settlement }
import ./briefing
import ./day { Day }
import ./passengers
import ./plan { Plan }
import ./promise_wording
import ./promises
import ./town { Line, Place }
import ./traffic { Obstruction, Run }
import ./wording { columns, indented, is_money, money }

// The names, the plans, the promises and the settlement's accounts are in the same order.
pub data Report {
  today: Day,
  names: List<Text>,
  plans: List<Plan>,
  all_promised: List<Plan>,
  settlement: Settlement,
}

pub fn Report.text(self) -> Text {
  claim result.contains(@accounts())

  "Stops\n{@stops()}Delays\n{@delays()}Earnings and fines\n{@accounts()}{@remarks()}" + @promises()
}

fn Report.stops(self) -> Text {
  var rows = List<List<Text>>()
  for van, name in @names {
    if @plans[van].stops.is_empty() { rows.push([name, "none"]) }
    for index, stop in @plans[van].stops {
      label: List<Text> = [if index == 0 { name } else { "" }]
      rows.push(label + briefing.stop_cells(@today, stop))
    }
  }

  columns(rows)
}

fn Report.delays(self) -> Text {
  run = blame.run_with(@plans)
  var lines = Line.all.filter_map(line => late_trams(run, line))
  if lines.is_empty() { return indented(["Every tram kept its timetable."]) }

  for junction in Place.all.filter(place => place.is_junction()) {
    minutes = minutes_blocked(run, junction)
    if minutes > 0 {
      lines.push("Held trams blocked {junction.title} junction for {minutes} min.")
    }
  }

  missed = passengers.missed_connections(run, @today.parties())
  if missed > 0 {
    lines.push("{missed.with_noun("passenger", "passengers")} missed a connection.")
  }

  on_time = blame.passenger_minutes(@today, [])
  lines.push("Journeys took {@settlement.minutes} passenger minutes, against {on_time} on time.")
  indented(lines)
}

fn late_trams(run: Run, line: Line) -> Text? {
  delays = run.trams_on(line).map(tram => run.delay(tram)).filter(delay => delay > 0)
  worst = try delays.max()
  if delays.size == 1 { return "1 {line.title} tram ran {worst} min late." }
  "{delays.size} {line.title} trams ran up to {worst} min late."
}

// How long trams stood still on a place.
fn minutes_blocked(run: Run, place: Place) -> Int {
  var total = 0
  for minute in 1..run.steps.size {
    if run.held_spots(minute).has(:in_town(place)) { total += 1 }
  }

  total
}

spec fn Report.is_row_of(self, van: Int, row: [Text]) -> Bool {
  name = @names.get(van) else return false
  account = @settlement.accounts.get(van) else return false
  row.size == 6
    and row[0] == name
    and is_money(row[1], account.earned)
    and row[2] == "{@settlement.minutes}"
    and row[3] == "{account.minutes_without}"
    and is_money(row[4], account.fine)
    and is_money(row[5], account.earned - account.fine)
}

fn Report.accounts(self) -> Text {
  // Below the heading, each driver has a row with their own name and figures.
  claim any columns(rows, _) returned table {
    table == result
      and rows.size == 1 + @settlement.accounts.size
      and every at in 1..rows.size { @is_row_of(at - 1, rows[at]) }
  }

  var rows: List<List<Text>> = [["Driver", "Earned", "Minutes with van", "without", "Fine", "Net"]]
  for van, account in @settlement.accounts {
    invariant rows.size == 1 + van and every at in 1..rows.size { @is_row_of(at - 1, rows[at]) }

    rows.push([
      @names[van],
      money(account.earned),
      "{@settlement.minutes}",
      "{account.minutes_without}",
      money(account.fine),
      money(account.net()),
    ])
  }

  columns(rows, [:left, :right, :right, :right, :right, :right])
}

// Says how the other vans changed each fine, which is how players learn to hide.
fn Report.remarks(self) -> Text {
  var lines = List<Text>()
  for van, name in @names {
    fine = @settlement.accounts[van].fine
    alone = blame.account_if_alone(@today, @plans[van]).fine
    if fine == alone { continue }
    deed = if fine < alone { "hid behind another van" } else { "made a jam worse" }
    lines.push("{name} {deed}: alone, the fine would have been {money(alone)}.")
  }

  indented(lines)
}

pub spec fn Report.calls_broken(self, van: Int, promise: Obstruction) -> Bool {
  promised = @all_promised.get(van) else return false
  planned = @plans.get(van) else return false
  promised.obstructions().has(promise) and not promises.is_kept(promise, planned)
}

spec fn Report.has_verdict(self, van: Int, promise: Obstruction, rows: [List<Text>]) -> Bool {
  name = @names.get(van) else return false
  any row in rows {
    row.size == 4
      and row[0] == name
      and row[1] == promise.place.title
      and row[3] == if @calls_broken(van, promise) { "broken" } else { "kept" }
  }
}

// Each promise of the first drivers has a row with its verdict.
spec fn Report.has_verdicts(self, vans: Int, rows: [List<Text>]) -> Bool {
  every van, promised in @all_promised {
    if van < vans {
      every promise in promised.obstructions() { @has_verdict(van, promise, rows) }
    }
  }
}

fn Report.promises(self) -> Text {
  // Each promise has a row with its verdict, and there's no other row.
  claim before columns(rows, _) {
    rows.size == @all_promised.sum(promised => promised.obstructions().size)
      and @has_verdicts(@all_promised.size, rows)
  }

  var rows = List<List<Text>>()
  for van, promised in @all_promised {
    for at, promise in promised.obstructions() {
      invariant @has_verdicts(van, rows)
      invariant every earlier in promised.obstructions()[..at] { @has_verdict(van, earlier, rows) }

      outcome = if promises.is_kept(promise, @plans[van]) { "kept" } else { "broken" }
      rows.push(promise_wording.cells(@names[van], promise) + [outcome])
    }
  }

  if rows.is_empty() { "" } else { "Promises\n{columns(rows)}{@missed_forecasts()}" }
}

fn Report.missed_forecasts(self) -> Text {
  var lines = List<Text>()
  for van, name in @names {
    if promises.rivals_who_promised(@all_promised, van).is_empty() { continue }
    forecast = promises.expected_fine(@today, @all_promised, van, @plans[van])
    if forecast == @settlement.accounts[van].fine { continue }
    lines.push("On the promises, {name}'s fine would have been {money(forecast)}.")
  }

  indented(lines)
}
