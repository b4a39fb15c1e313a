// The terms that the claims about a game are stated in.
part of game

spec fn have_own_names(drivers: [Driver]) -> Bool {
  every b in 0..drivers.size {
    every a in 0..b { drivers[a].name != drivers[b].name }
  }
}

// The house driver only plays against one player, and nobody ever waits for him.
spec fn are_well_seated(drivers: [Driver]) -> Bool {
  drivers.size <= max_drivers and have_own_names(drivers) and every driver in drivers {
    if driver.name == house.name { driver.is_done and drivers.size <= 2 }
  }
}

spec fn is_a_player_done(drivers: [Driver]) -> Bool {
  any driver in drivers { driver.is_done and driver.name != house.name }
}

// What holds between any two events. The countdown runs just while a player who is done waits for
// one who isn't.
spec fn is_in_play(game: Game) -> Bool {
  are_well_seated(game.drivers) and 1 <= game.round <= rounds_per_game and match game.seconds_left {
    some(seconds) => 1 <= seconds <= game.countdown
      and is_a_player_done(game.drivers)
      and any driver in game.drivers { not driver.is_done }
    none => not is_a_player_done(game.drivers)
  }
}

proof fn players_are_counted(drivers: [Driver]) {
  spec players = drivers.map(driver => driver.name).filter(name => name != house.name)
  claim if have_own_names(drivers) {
    players.size
      == drivers.size - if drivers.any(driver => driver.name == house.name) { 1 } else { 0 }
  }

  if drivers.size > 0 { players_are_counted(drivers[..drivers.size - 1]) }
}
