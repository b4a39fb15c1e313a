// Plays whole games, and compares what the room is told with the model, a word at a time.
import random
import ./day { Day }
import ./game { Game }
import ./helpers { bay, plan_of, rails }
import ./model { modeled_blocking, modeled_delays, modeled_misses, modeled_minutes, modeled_pay }
import ./plan { Request, Stay, Stop }
import ./reading { section, spaced }
import ./town { Line, Place }

type Ending = last_done | time_up | rival_leaves

// How it ends, and the stops that each driver asks for.
type Round = (Ending, [[Request; 3]; game.max_drivers])

data Van { name: Text, stops: List<Stop> = [], total: Int = 0 }

const countdown = 30

fn dollars(amount: Int) -> Text { "${amount}".replace("$-", "-$") }

fn stops_of(vans: [Van]) -> List<Stop> { vans.flat_map(van => van.stops) }

fn expect_stops(told: Str, today: Day, vans: [Van]) {
  var rows = spaced(section(told, "Stops\n", "Delays\n"))
  for van in vans {
    if van.stops.is_empty() { expect rows.remove(0) == "{van.name} none" }
    for index, stop in van.stops {
      row = rows.remove(0)
      label = if index == 0 { "{van.name} " } else { "" }
      times = "8:{stop.start.zero_pad(2)}-8:{stop.end.zero_pad(2)}"
      expect row.starts_with("{label}{times} {stop.place.title} {stop.parking} ")
      expect row.ends_with(" {dollars(modeled_pay(today, stop))}")
    }
  }

  expect rows.is_empty()
}

fn expect_delays(told: Str, stops: [Stop]) {
  for line in Line.all {
    delays = modeled_delays(line, stops)
    worst = delays.max() else 0
    expect match delays.size {
      0 => not told.contains(" {line.title} tram")
      1 => told.contains(" 1 {line.title} tram ran {worst} min late.")
      else => told.contains(" {delays.size} {line.title} trams ran up to {worst} min late.")
    }
  }
}

fn expect_knock_on_effects(told: Str, today: Day, stops: [Stop]) {
  for place in Place.all.filter(each => each.is_junction()) {
    expect match modeled_blocking(place, stops) {
      0 => not told.contains("blocked {place.title}")
      minutes => told.contains(" blocked {place.title} junction for {minutes} min.")
    }
  }

  expect match modeled_misses(today, stops) {
    0 => not told.contains("missed a connection")
    1 => told.contains(" 1 passenger missed a connection.")
    people => told.contains(" {people} passengers missed a connection.")
  }
}

// Also adds each van's net to its total.
fn expect_accounts(told: Str, today: Day, edit vans: List<Van>) {
  rows = spaced(section(told, " Net\n", "Totals\n"))
  minutes = modeled_minutes(today, stops_of(vans))
  on_time = modeled_minutes(today, [])
  for seat in 0..vans.size {
    Van { name, stops, .. } = copy vans[seat]
    earned = stops.sum(stop => modeled_pay(today, stop))
    without = modeled_minutes(today, stops_of(vans[..seat] + vans[seat + 1..]))
    fine = max(minutes - without, 0)
    net = earned - fine
    expect rows[seat]
      == "{name} {dollars(earned)} {minutes} {without} {dollars(fine)} {dollars(net)}"

    alone = max(modeled_minutes(today, stops) - on_time, 0)
    remark = rows[vans.size..].first_where(row => row.starts_with("{name} "))
    expect (remark is none) == (alone == fine)
    expect remark is none or remark?.ends_with(" {dollars(alone)}.") == true
    vans[seat].total += net
  }
}

fn expect_totals(told: Str, vans: [Van], is_game_over: Bool) {
  ranked = vans.sorted_by(van => -van.total)
  expect spaced(section(told, "Totals\n", "Type `replay`"))
    == ranked.map(van => "{van.name} {dollars(van.total)}")
  expect told.contains("***") == is_game_over
  if not is_game_over { return }

  verdict = section(told, "*** ", " ***")
  expect verdict.contains(" with {dollars(ranked[0].total)}!")
  for van in vans {
    expect verdict.contains(van.name) == (van.total == ranked[0].total)
  }
}

// Everyone but Zed is done. Returns what the room is told from here on.
fn end_round(edit room: Game, ending: Ending, edit vans: List<Van>) -> Text {
  match ending {
    :last_done => room.act("zed", :done).announcement
    :time_up => {
      var told = ""
      for _ in 0..countdown { told.add(room.tick()) }
      told
    }
    :rival_leaves => {
      vans.retain(van => van.name != "zed")
      room.leave("zed").announcement
    }
  }
}

fn play(seed: u32, rounds: [Round]) {
  var room = Game(seed, countdown), vans = List<Van>(), days = random.new(seed)
  var totals = Map<Text, Int>()
  for round, (ending, requests) in rounds {
    for name in ["ann", "bob", "cat", "dan", "eve", "fay", "gus", "zed"] {
      if vans.any(van => van.name == name) { continue }
      _ = room.join(name)
      vans.push(Van { name, total: totals.get(name) else 0 })
    }

    today = day.draw(edit days)
    for seat, edit van in vans {
      // The last is for a van whose other stops were all refused, since `done` needs one.
      wanted = requests[seat][..] + [bay(:zoo, 1)]
      for request in wanted { _ = room.act(van.name, :park(request)) }
      van.stops = plan_of(wanted).stops
      if van.name != "zed" {
        expect not room.act(van.name, :done).announcement.contains("Report")
      }
    }

    // A late `done` and the old countdown mustn't run the next round too.
    var told = end_round(edit room, ending, edit vans)
    told.add(room.act("ann", :done).announcement)
    for _ in 0..countdown { told.add(room.tick()) }
    expect told.count("=== Report") == 1 and told.contains("Report of round {round % 5 + 1} ")

    expect_stops(told, today, vans)
    expect_delays(told, stops_of(vans))
    expect_knock_on_effects(told, today, stops_of(vans))
    expect_accounts(told, today, edit vans)
    expect_totals(told, vans, round == 4)
    for van in vans { totals[van.name] = van.total }
    if round == 4 {
      totals.clear()
      for edit van in vans { van.total = 0 }
    }
  }
}

test "however a round ends, a full room is told its own stops and figures, once" (
  seed: u32,
  round: Round,
) {
  play(seed, [round])
}

fn any_request(edit rng: random.Rng) -> Request {
  place = Place.all[rng.below(Place.all.size)]
  minutes: Stay = rng.between(1, 12)
  if rng.below(4) == 0 { bay(place, minutes) } else { rails(place, minutes) }
}

test "totals add up over five rounds, the richest wins, and the next game starts afresh" {
  var rng = random.new(7), rounds = List<Round>()
  shift = each(0..3)
  for round in 0..6 {
    var requests = [[bay(:zoo, 1); 3]; game.max_drivers]
    for edit stops in requests {
      for edit request in stops { request = any_request(edit rng) }
    }

    rounds.push((Ending.all[(round + shift) % 3], requests))
  }

  play(u32(shift), rounds)
}
