// Settles a round: runs the timetable with every van, and then again without each.
import ./day { Day }
import ./passengers
import ./plan { Plan }
import ./timetable
import ./traffic { Obstruction, Run }

// `minutes_without` is the round's passenger minutes had this van stayed at home.
pub data Account { earned: Int, minutes_without: Int, fine: Int }

pub fn Account.net(self) -> Int { @earned - @fine }

// The accounts are in the order of the plans.
pub data Settlement { minutes: Int, accounts: List<Account> }

spec fn keeps_off_rails(planned: Plan) -> Bool {
  every stop in planned.stops { stop.parking != :rails }
}

pub fn obstructions_of(plans: [Plan]) -> List<Obstruction> {
  plans.flat_map(planned => planned.obstructions())
}

pub fn run_with(plans: [Plan]) -> Run {
  // With no vans on the rails, every tram keeps its timetable.
  claim if (every planned in plans { keeps_off_rails(planned) }) {
    every minute in 0..result.steps.size {
      traffic.are_on_time(timetable.trams, result.steps[minute], minute)
    }
  }

  traffic.run(timetable.trams, obstructions_of(plans))
}

pub fn passenger_minutes(today: Day, plans: [Plan]) -> Int {
  passengers.minutes(run_with(plans), today.parties())
}

proof fn bay_van_obstructs_nothing(plans: [Plan], van: Int) {
  require 0 <= van < plans.size
  claim if keeps_off_rails(plans[van]) {
    plans.without(van).flat_map(planned => planned.obstructions())
      == plans.flat_map(planned => planned.obstructions())
  }

  prove plans.without(van) == plans[..van] + plans[van + 1..]

  flat_map_join(plans[..van], plans[van + 1..], planned => planned.obstructions())
  flat_map_join(plans[..van], [plans[van]], planned => planned.obstructions())
  flat_map_join(plans[..van] + [plans[van]], plans[van + 1..], planned => planned.obstructions())
}

pub fn settle(today: Day, plans: [Plan]) -> Settlement {
  claim result.accounts.size == plans.size and result.minutes == passenger_minutes(today, plans)
  claim every van in 0..plans.size { result.accounts[van].earned == today.earnings(plans[van]) }

  // A fine is the extra passenger minutes over the same round without that van.
  claim every van in 0..plans.size {
    result.accounts[van].minutes_without == passenger_minutes(today, plans.without(van))
  }

  claim every account in result.accounts {
    account.fine == max(result.minutes - account.minutes_without, 0)
  }

  // Nobody is ever paid for blocking a tram, or fined for a round spent off the rails.
  claim every account in result.accounts { account.fine >= 0 }
  claim every van in 0..plans.size {
    if keeps_off_rails(plans[van]) { result.accounts[van].fine == 0 }
  }

  minutes = passenger_minutes(today, plans)
  var accounts = List<Account>()
  for van, planned in plans {
    var others = copy plans
    others.remove(van)
    proof bay_van_obstructs_nothing(plans, van)
    minutes_without = passenger_minutes(today, others)

    // A van can save minutes, by changing which trams meet at a junction. It earns nothing by that.
    fine = max(minutes - minutes_without, 0)
    accounts.push(Account { earned: today.earnings(planned), minutes_without, fine })
  }

  Settlement { minutes, accounts }
}

// What a plan would come to with no other van in town.
pub fn account_if_alone(today: Day, planned: Plan) -> Account {
  settle(today, [planned]).accounts[0]
}
