// What players are told about promises during a round. src/promises.stet keeps and judges them.
import ./briefing
import ./day { Day }
import ./plan { Plan, Refusal }
import ./promises
import ./town { Place }
import ./traffic { Obstruction }
import ./wording { columns, money, times_in_cell, times_in_words }

pub const none_made = "Nobody has promised anything.\n"
pub const none_to_retract = "You have no promise to retract.\n"

pub const too_late_to_retract =
  "You can't retract during the countdown. Someone may be counting on you.\n"

pub fn refusal(reason: Refusal) -> Text {
  if reason is :already_stopped_there { return "You've already promised to be there.\n" }
  briefing.refusal(reason)
}

fn describe(promise: Obstruction) -> Text {
  "the rails at {promise.place.title}, {times_in_words(promise.start, promise.end)}"
}

pub fn made(name: Str, promise: Obstruction) -> Text { "{name} promises {describe(promise)}.\n" }

pub fn retracted(name: Str, place: Place) -> Text {
  "{name} retracts the promise at {place.title}.\n"
}

// What the room is told when a driver comes back.
pub fn reminder(name: Str, route: Plan) -> Text {
  route.obstructions()
    .map(promise => "{name}'s promise stands again: {describe(promise)}.\n")
    .join("")
}

// A promise, as a row of a table.
pub fn cells(name: Str, promise: Obstruction) -> List<Text> {
  [name, promise.place.title, times_in_cell(promise.start, promise.end)]
}

// The names and the routes are in the same order. Returns none if nobody has promised anything.
// `planned` is the reader's plan. Only their rows are marked, or the list would expose every bluff.
pub fn listing(names: [Text], routes: [Plan], reader: Str?, planned: Plan) -> Text? {
  var rows = List<List<Text>>()
  for seat, route in routes {
    for promise in route.obstructions() {
      var row = cells(names[seat], promise)
      if reader == names[seat] and not promises.is_kept(promise, planned) {
        row.push("no stop yet")
      }

      rows.push(row)
    }
  }

  if rows.is_empty() { none } else { "Promised on the rails\n{columns(rows)}" }
}

pub fn if_promises_are_kept(fine: Int) -> Text {
  "If your rivals do as they promise, it would be {money(fine)}.\n"
}

// The lines that follow a forecast. `routes` has what the drivers promised, and not their plans.
pub fn forecast_on_promises(
  today: Day,
  names: [Text],
  routes: [Plan],
  seat: Int,
  planned: Plan,
) -> Text {
  claim if not planned.stops.is_empty() and promises.has_rival_promised(routes, seat) {
    promises.forecast(today, routes, seat, planned) returns _
      and result.starts_with(if_promises_are_kept(promises.forecast(today, routes, seat, planned)))
  }

  rivals = promises.rivals_who_promised(routes, seat)
  if planned.stops.is_empty() or rivals.is_empty() { return "" }
  var text = if_promises_are_kept(promises.forecast(today, routes, seat, planned))
  if rivals.size == 1 { return text }

  for rival in rivals {
    var others = copy routes
    others[rival] = Plan()
    without = promises.forecast(today, others, seat, planned)
    text.add("Without {names[rival]}'s van, it would be {money(without)}.\n")
  }

  text
}

pub fn no_stop_yet(unbacked: [Obstruction]) -> Text {
  var text = ""
  for promise in unbacked {
    times = times_in_words(promise.start, promise.end)
    text.add("No stop yet for your promise at {promise.place.title}, {times}.\n")
  }

  text
}
