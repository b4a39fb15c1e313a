// When the house driver, Old Reg, drives. src/house.stet decides where he stops.
//
// A round begins with him if it opens with just one player. For the rest of that round, he drives
// whenever there's just one player, and always on the same plan. He stays out of any other round.
part of game

// His plan for a round that opens with this many players, or none if it begins without him.
fn house_plan_for(today: Day, players: Int) -> Plan? {
  claim (result is not none) == (players == 1)

  if players == 1 { house.plan_for(today) } else { none }
}

fn Game.began_with_house_driver(self) -> Bool { @house_plan is not none }

fn Game.has_house_driver(self) -> Bool { @drivers.any(driver => driver.name == house.name) }

// Seats him or sends him home. Call it whenever a round opens, or a player comes or goes. He sits
// after the player, and is always done, so that nobody waits for him.
fn Game.update_house_driver(edit self) {
  spec before = old @drivers
  claim identical(self, Game { ..old self, drivers: @drivers })
  claim if have_own_names(before) and before.size <= max_drivers { are_well_seated(@drivers) }
  claim has_house_driver_if_due(self)

  // The players stay as they are, in their seats.
  spec players = before.filter(driver => driver.name != house.name)
  claim if players.size == 1 and @house_plan is not none {
    @drivers == players + [Driver { name: house.name, is_done: true }]
  } else {
    @drivers == players
  }

  // These follow from that, and keep the proofs about a round quick.
  claim if not is_seated(house.name, before) {
    @drivers == before or @drivers == before + [Driver { name: house.name, is_done: true }]
  }

  claim if before is [player, last] and player.name != house.name and last.name == house.name {
    @drivers[0] == player and @drivers.size == if @house_plan is none { 1 } else { 2 }
  }

  @drivers.retain(driver => driver.name != house.name)
  if @began_with_house_driver() and @drivers.size == 1 {
    @drivers.push(Driver { name: house.name, is_done: true })
  }
}
