// Settles a round: runs the timetable with every van, and then again without each.
import ./day { Day }
import ./passengers
import ./plan { Plan }
import ./timetable
import ./traffic { Run }

// `minutes_without` is the round's passenger minutes had this van stayed at home.
pub data Account { earned: Int, minutes_without: Int, fine: Int }

pub fn Account.net(self) -> Int { @earned - @fine }

// The accounts are in the order of the plans.
pub data Settlement { minutes: Int, accounts: List<Account> }

spec fn keeps_off_rails(planned: Plan) -> Bool {
  every stop in planned.stops { stop.parking != :rails }
}

pub fn run_with(plans: [Plan]) -> Run {
  // With no vans on the rails, every tram keeps its timetable.
  claim if (every planned in plans { keeps_off_rails(planned) }) {
    every minute in 0..result.steps.size {
      traffic.are_on_time(timetable.trams, result.steps[minute], minute)
    }
  }

  traffic.run(timetable.trams, plans.flat_map(planned => planned.obstructions()))
}

pub fn passenger_minutes(today: Day, plans: [Plan]) -> Int {
  passengers.minutes(run_with(plans), today.parties())
}

pub fn settle(today: Day, plans: [Plan]) -> Settlement {
  minutes = passenger_minutes(today, plans)
  var accounts = List<Account>()
  for van, planned in plans {
    var others = copy plans
    others.remove(van)
    minutes_without = passenger_minutes(today, others)

    // A van can save minutes, by changing which trams meet at a junction. It earns nothing by that.
    fine = max(minutes - minutes_without, 0)
    accounts.push(Account { earned: today.earnings(planned), minutes_without, fine })
  }

  Settlement { minutes, accounts }
}

// What a plan would come to with no other van in town.
pub fn account_if_alone(today: Day, planned: Plan) -> Account {
  settle(today, [planned]).accounts[0]
}
