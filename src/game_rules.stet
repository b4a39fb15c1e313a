// The terms that the claims about a game are stated in.
part of game

spec fn have_own_names(drivers: [Driver]) -> Bool {
  every b in 0..drivers.size {
    every a in 0..b { drivers[a].name != drivers[b].name }
  }
}

// The house driver only plays against one player, and sits after them. Nobody ever waits for him.
spec fn are_well_seated(drivers: [Driver]) -> Bool {
  drivers.size <= max_drivers and have_own_names(drivers) and every seat, driver in drivers {
    if driver.name == house.name { driver.is_done and seat == 1 and drivers.size == 2 }
  }
}

spec fn is_a_player_done(drivers: [Driver]) -> Bool {
  any driver in drivers { driver.is_done and driver.name != house.name }
}

spec fn are_ready(drivers: [Driver]) -> Bool {
  is_a_player_done(drivers) and every driver in drivers { driver.is_done }
}

// In a round that began with him, he drives just while there's one player. He's in no other round.
spec fn has_house_driver_if_due(game: Game) -> Bool {
  if is_seated(house.name, game.drivers) {
    game.house_plan is not none
  } else {
    game.house_plan is none or game.drivers.size != 1
  }
}

// Who is driving once a player has left these others. The house driver goes with the last player,
// and rejoins a lone one in a round that began with him.
spec fn left_driving(game: Game, others: [Driver]) -> [Driver] {
  if not has_player(others) { return [] }
  is_back = others.size == 1 and game.house_plan is not none
  if is_back { others + [Driver { name: house.name, is_done: true }] } else { others }
}

// What holds between any two events. The countdown runs just while a player who is done waits for
// one who isn't.
spec fn is_in_play(game: Game) -> Bool {
  are_well_seated(game.drivers)
    and has_house_driver_if_due(game)
    and (every name, _ in game.plans { name != house.name and is_seated(name, game.drivers) })
    and 1 <= game.round <= rounds_per_game
    and match game.seconds_left {
      some(seconds) => 1 <= seconds <= game.countdown
        and is_a_player_done(game.drivers)
        and any driver in game.drivers { not driver.is_done }
      none => not is_a_player_done(game.drivers)
    }
}

proof fn players_are_counted(drivers: [Driver]) {
  spec players = drivers.map(driver => driver.name).filter(name => name != house.name)
  claim if have_own_names(drivers) {
    players.size
      == drivers.size - if drivers.any(driver => driver.name == house.name) { 1 } else { 0 }
  }

  if drivers.size > 0 { players_are_counted(drivers[..drivers.size - 1]) }
}

spec fn keeps_plans(before: Game, after: Game) -> Bool {
  every driver in after.drivers {
    after.plans.get(driver.name) == before.plans.get(driver.name)
  }
}

// Each player who was here and still is has all the promises that they had, and perhaps more.
spec fn loses_no_promise(before: Game, after: Game) -> Bool {
  every driver in before.drivers {
    was = before.book.promised_by(driver.name).stops
    now = after.book.promised_by(driver.name).stops
    if is_seated(driver.name, after.drivers) { was.size <= now.size and now[..was.size] == was }
  }
}

// This driver has a stop, and a rival has a promise. Every rival plans to do just as promised.
spec fn can_count_on_rivals(game: Game, name: Str) -> Bool {
  not game.plan_of(name).stops.is_empty()
    and (any rival in game.drivers {
      rival.name != name and game.promised_by(rival.name).stops.any(stop => stop.parking == :rails)
    })
    and every rival in game.drivers {
      rival.name == name
        or promises.does_as_promised(game.plan_of(rival.name), game.promised_by(rival.name))
    }
}

proof fn forecast_is_the_fine(game: Game, seat: Int, all_promised: [Plan]) {
  require 0 <= seat < game.drivers.size and all_promised.size == game.drivers.size
  require every at, driver in game.drivers { all_promised[at] == game.promised_by(driver.name) }

  spec name = game.drivers[seat].name
  spec is_due = have_own_names(game.drivers) and can_count_on_rivals(game, name)
  claim if is_due { promises.has_rival_promised(all_promised, seat) }
  claim if is_due
      and report_for(game, game.drivers) returns report
      and promises.expected_fine(game.today, all_promised, seat, game.plan_of(name)) returns fine {
    report.settlement.accounts[seat].fine == fine
  }

  if is_due and report_for(game, game.drivers) returns report {
    promises.kept_promises_give_the_forecast(game.today, report.plans, all_promised, seat)
  }
}

spec fn is_same_round(before: Game, after: Game) -> Bool {
  identical(after, Game {
    ..before,
    drivers: after.drivers,
    plans: after.plans,
    book: after.book,
    seconds_left: after.seconds_left,
  })
}

spec fn is_seated(name: Str, drivers: [Driver]) -> Bool {
  any driver in drivers { driver.name == name }
}

// A round has been run, and they were there for it. The house driver may have come back just then.
spec fn has_driven(name: Str, before: Game, after: Game) -> Bool {
  was_in_round =
    is_seated(name, before.drivers) or (name == house.name and before.house_plan is not none)
  after.round != before.round and was_in_round and is_seated(name, after.drivers)
}

// Unless the game has ended, a name's total is as it was, or else they have driven in a round.
spec fn pays_only_drivers(before: Game, after: Game) -> Bool {
  (before.round == rounds_per_game and after.round == 1) or every name: Text {
    after.total_of(name) == before.total_of(name) or has_driven(name, before, after)
  }
}

spec fn is_last_to_finish(game: Game, name: Str) -> Bool {
  not game.plan_of(name).stops.is_empty()
    and every driver in game.drivers { driver.is_done == (driver.name != name) }
}

// The report that's due for these drivers' plans. Only claims call this.
fn report_for(game: Game, drivers: [Driver]) -> Report {
  plans = drivers.map(driver => {
    if driver.name == house.name {
      game.house_plan else Plan()
    } else {
      game.plans.get(driver.name) else Plan()
    }
  })

  names = drivers.map(driver => driver.name)
  all_promised = drivers.map(driver => game.promised_by(driver.name))
  Report {
    today: game.today,
    names,
    plans,
    all_promised,
    settlement: blame.settle(game.today, plans),
  }
}

proof fn report_goes_by_names(one: Game, ones: [Driver], other: Game, others: [Driver]) {
  require identical(one.today, other.today) and ones.size == others.size and ones.size <= 1 << 48
  claim if every seat, driver in ones {
    driver.name == others[seat].name
      and one.plan_of(driver.name) == other.plan_of(driver.name)
      and one.book.promised_by(driver.name) == other.book.promised_by(driver.name)
  } {
    if report_for(one, ones) returns report { identical(report, report_for(other, others)) }
  }
}

// The round of these drivers' plans has been run, and the next one has begun with nobody done and
// nothing planned or promised by any player. They have been paid, or after a game's last round
// every name is back at $0.
spec fn is_settled_once(drivers: [Driver], report: Report, before: Game, after: Game) -> Bool {
  is_game_over = before.round == rounds_per_game
  after.round == (if is_game_over { 1 } else { before.round + 1 })
    and after.last_plans == report.plans
    and after.seconds_left is none
    and after.book.is_blank()
    and after.plans.is_empty()
    and report.settlement.accounts.size == drivers.size
    and (if is_game_over {
      after.totals.is_empty()
    } else {
      are_paid(drivers, report, before, after)
    })
    and after.drivers.size >= drivers.size
    and every seat, driver in after.drivers {
      if seat < drivers.size {
        driver.name == drivers[seat].name and (driver.name == house.name or not driver.is_done)
      } else {
        driver.name == house.name
      }
    }
}

spec fn has_player(drivers: [Driver]) -> Bool {
  any driver in drivers { driver.name != house.name }
}

// Each of these drivers' totals has moved by their own earnings less their own fine, and no other
// name's has moved.
spec fn are_paid(drivers: [Driver], report: Report, before: Game, after: Game) -> Bool {
  report.settlement.accounts.size == drivers.size
    and (every seat, account in report.settlement.accounts {
      after.total_of(drivers[seat].name)
        == before.total_of(drivers[seat].name) + account.earned - account.fine
    })
    and every name: Text {
      is_seated(name, drivers) or after.total_of(name) == before.total_of(name)
    }
}

// The same drivers are seated, and have been paid.
spec fn is_just_paid(report: Report, before: Game, after: Game) -> Bool {
  after.drivers.size == before.drivers.size
    and (every seat, driver in after.drivers { driver.name == before.drivers[seat].name })
    and if have_own_names(before.drivers) { are_paid(before.drivers, report, before, after) }
}

// There's a row for each driver who is here, with their own total, and no other.
spec fn lists_totals(rows: [List<Text>], game: Game) -> Bool {
  rows.size == game.drivers.size and every driver in game.drivers {
    any row in rows {
      row is [name, total] and name == driver.name and is_money(total, game.total_of(driver.name))
    }
  }
}
