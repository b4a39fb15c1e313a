// What players are told about promises during a round. src/promises.stet keeps and judges them.
import ./briefing
import ./day { Day }
import ./plan { Plan, Refusal }
import ./promises
import ./town { Place }
import ./traffic { Obstruction }
import ./wording { columns, money, times_in_cell, times_in_words }

pub const none_made = "Nobody has promised anything.\n"
pub const none_to_retract = "You have no promise to retract.\n"

pub const too_late_to_retract =
  "You can't retract during the countdown. Someone may be counting on you.\n"

pub fn refusal(reason: Refusal) -> Text {
  if reason is :already_stopped_there { return "You've already promised to be there.\n" }
  briefing.refusal(reason)
}

fn describe(promise: Obstruction) -> Text {
  "the rails at {promise.place.title}, {times_in_words(promise.start, promise.end)}"
}

pub fn made(name: Str, promise: Obstruction) -> Text { "{name} promises {describe(promise)}.\n" }

pub fn retracted(name: Str, place: Place) -> Text {
  "{name} retracts the promise at {place.title}.\n"
}

// What the room is told when a driver comes back.
pub fn standing_again(name: Str, promised: Plan) -> Text {
  promised.obstructions()
    .map(promise => "{name}'s promise stands again: {describe(promise)}.\n")
    .join("")
}

// A promise, as a row of a table.
pub fn cells(name: Str, promise: Obstruction) -> List<Text> {
  [name, promise.place.title, times_in_cell(promise.start, promise.end)]
}

// The names and the promises are both by seat. Returns none if nobody has promised anything.
// `planned` is the reader's plan. Only their rows are marked, or the list would expose every bluff.
pub fn listing(names: [Text], all_promised: [Plan], reader: Str?, planned: Plan) -> Text? {
  var rows = List<List<Text>>()
  for seat, promised in all_promised {
    for promise in promised.obstructions() {
      var row = cells(names[seat], promise)
      if reader == names[seat] and not promises.is_kept(promise, planned) {
        row.push("no stop yet")
      }

      rows.push(row)
    }
  }

  if rows.is_empty() { none } else { "Promised on the rails\n{columns(rows)}" }
}

pub fn if_promises_are_kept(fine: Int) -> Text {
  "If your rivals do as they promise, it would be {money(fine)}.\n"
}

// The lines that follow the forecast for a van alone. This is given no rival's real plan either.
pub fn forecast_on_promises(
  today: Day,
  names: [Text],
  all_promised: [Plan],
  seat: Int,
  planned: Plan,
) -> Text {
  claim if not planned.stops.is_empty() and promises.has_rival_promised(all_promised, seat) {
    promises.expected_fine(today, all_promised, seat, planned) returns _
      and result.starts_with(
        if_promises_are_kept(promises.expected_fine(today, all_promised, seat, planned))
      )
  }

  rivals = promises.rivals_who_promised(all_promised, seat)
  if planned.stops.is_empty() or rivals.is_empty() { return "" }
  var text = if_promises_are_kept(promises.expected_fine(today, all_promised, seat, planned))
  if rivals.size == 1 { return text }

  for rival in rivals {
    var others = copy all_promised
    others[rival] = Plan()
    without = promises.expected_fine(today, others, seat, planned)
    text.add("Without {names[rival]}'s van, it would be {money(without)}.\n")
  }

  text
}

pub fn no_stop_yet(unbacked: [Obstruction]) -> Text {
  var text = ""
  for promise in unbacked {
    times = times_in_words(promise.start, promise.end)
    text.add("No stop yet for your promise at {promise.place.title}, {times}.\n")
  }

  text
}
