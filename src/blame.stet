// Settles a round: runs the timetable with every van, and then again without each.
import ./day { Day }
import ./passengers
import ./plan { Plan }
import ./timetable { Tram }
import ./town { Place }
import ./traffic { Obstruction, Run }

// `minutes_without` is the round's passenger minutes had this van stayed at home.
pub data Account { earned: Int, minutes_without: Int, fine: Int }

pub fn Account.net(self) -> Int { @earned - @fine }

// The accounts are in the order of the plans.
pub data Settlement { minutes: Int, accounts: List<Account> }

spec fn keeps_off_rails(planned: Plan) -> Bool {
  every stop in planned.stops { stop.parking != :rails }
}

spec fn has_van_on_rails(plans: [Plan], place: Place, minute: Int) -> Bool {
  any planned in plans { planned.is_on_rails(place, minute) }
}

spec fn is_van_ahead(plans: [Plan], tram: Tram, step: Int, minute: Int) -> Bool {
  0 <= step + 1 < tram.line.route().size
    and has_van_on_rails(plans, tram.line.route()[step + 1], minute)
}

pub fn obstructions_of(plans: [Plan]) -> List<Obstruction> {
  // No stop on the rails is left out, moved or made up.
  claim every place: Place {
    every minute: Int {
      traffic.closes(result, place, minute) == has_van_on_rails(plans, place, minute)
    }
  }

  claim if (every planned in plans { keeps_off_rails(planned) }) { result.is_empty() }
  claim every van in result { van.end <= plan.shift_end }

  plans.flat_map(planned => planned.obstructions())
}

pub fn run_with(plans: [Plan]) -> Run {
  // It runs the whole timetable, from 8:00 until every tram is through the town.
  claim result.trams == timetable.trams and result.steps.size >= 1
  claim result.steps.size <= 100_000  // This loose bound is only to rule out an overflow.
  claim traffic.are_on_time(timetable.trams, result.steps[0], 0)
  claim traffic.are_through(timetable.trams, result.steps[result.steps.size - 1])

  // Trams never share a spot, and never overtake.
  claim every frame in result.steps {
    traffic.are_apart(result.trams, frame) and traffic.are_in_order(result.trams, frame)
  }

  // A tram waits if some plan has a van on the rails just ahead, or another tram is in its way.
  // Otherwise it goes one step.
  claim every minute in 1..result.steps.size {
    every at, tram in result.trams {
      before = result.steps[minute - 1]
      after = result.steps[minute]
      is_held = is_van_ahead(plans, tram, before[at], minute)
        or traffic.meets_tram(result.trams, before, after, at)
      after[at] == if is_held { before[at] } else { before[at] + 1 }
    }
  }

  // With no vans on the rails, every tram keeps its timetable.
  claim if (every planned in plans { keeps_off_rails(planned) }) {
    every minute in 0..result.steps.size {
      traffic.are_on_time(timetable.trams, result.steps[minute], minute)
    }
  }

  traffic.run(timetable.trams, obstructions_of(plans))
}

pub fn passenger_minutes(today: Day, plans: [Plan]) -> Int {
  claim terminates
  claim never panics

  // It counts the journey of everyone on the day's trams, in the run of these plans.
  claim if run_with(plans) returns run {
    result == today.parties().sum(party => passengers.minutes_of(run, party))
  }

  passengers.minutes(run_with(plans), today.parties())
}

proof fn bay_van_obstructs_nothing(plans: [Plan], van: Int) {
  require 0 <= van < plans.size
  claim if keeps_off_rails(plans[van]) {
    plans.without(van).flat_map(planned => planned.obstructions())
      == plans.flat_map(planned => planned.obstructions())
  }

  prove plans.without(van) == plans[..van] + plans[van + 1..]

  flat_map_join(plans[..van], plans[van + 1..], planned => planned.obstructions())
  flat_map_join(plans[..van], [plans[van]], planned => planned.obstructions())
  flat_map_join(plans[..van] + [plans[van]], plans[van + 1..], planned => planned.obstructions())
}

proof fn same_obstructions_same_minutes(today: Day, one: [Plan], other: [Plan]) {
  require one.size <= 1 << 48 and other.size <= 1 << 48
  require one.flat_map(planned => planned.obstructions())
    == other.flat_map(planned => planned.obstructions())
  claim if passenger_minutes(today, one) returns minutes {
    passenger_minutes(today, other) == minutes
  }
}

// The two runs behind a fine don't run out of memory, which a proof that compares them has to know.
spec fn can_be_counted(today: Day, plans: [Plan], van: Int) -> Bool {
  0 <= van < plans.size <= 1 << 48
    and passenger_minutes(today, plans) returns _
    and passenger_minutes(today, plans.without(van)) returns _
}

pub fn settle(today: Day, plans: [Plan]) -> Settlement {
  // Whatever the plans, the round ends and is settled.
  claim terminates
  claim never panics

  claim result.accounts.size == plans.size and result.minutes == passenger_minutes(today, plans)
  claim every van in 0..plans.size { result.accounts[van].earned == today.earnings(plans[van]) }

  claim every van in 0..plans.size { can_be_counted(today, plans, van) }

  // A fine is the extra passenger minutes over the same round without that van.
  claim every van in 0..plans.size {
    result.accounts[van].minutes_without == passenger_minutes(today, plans.without(van))
  }

  claim every account in result.accounts {
    account.fine == max(result.minutes - account.minutes_without, 0)
  }

  // Nobody is ever paid for blocking a tram, or fined for a round spent off the rails.
  claim every account in result.accounts { account.fine >= 0 }
  claim every van in 0..plans.size {
    if keeps_off_rails(plans[van]) { result.accounts[van].fine == 0 }
  }

  minutes = passenger_minutes(today, plans)
  var accounts = List<Account>()
  for van, planned in plans {
    var others = copy plans
    others.remove(van)
    proof bay_van_obstructs_nothing(plans, van)
    minutes_without = passenger_minutes(today, others)
    prove if keeps_off_rails(planned) { minutes_without == minutes } by {
      same_obstructions_same_minutes(today, plans, others)
    }

    // A van can save minutes, by changing which trams meet at a junction. It earns nothing by that.
    fine = max(minutes - minutes_without, 0)
    accounts.push(Account { earned: today.earnings(planned), minutes_without, fine })
  }

  Settlement { minutes, accounts }
}

// One van's fine, which takes two runs however many vans there are.
pub fn fine_of(today: Day, plans: [Plan], van: Int) -> Int {
  require 0 <= van < plans.size
  claim result == settle(today, plans).accounts[van].fine
  claim can_be_counted(today, plans, van)

  var others = copy plans
  others.remove(van)
  max(passenger_minutes(today, plans) - passenger_minutes(today, others), 0)
}

// A fine depends only on where and when each van is on the rails.
pub proof fn same_obstructions_same_fine(today: Day, one: [Plan], other: [Plan], van: Int) {
  require 0 <= van < one.size and one.size == other.size and one.size <= 1 << 48
  require every at in 0..one.size { one[at].obstructions() == other[at].obstructions() }
  claim if settle(today, one) returns settled and fine_of(today, other, van) returns fine {
    settled.accounts[van].fine == fine
  }

  flat_map_same(one, planned => planned.obstructions(), other, planned => planned.obstructions())
  flat_map_same(
    one.without(van),
    planned => planned.obstructions(),
    other.without(van),
    planned => planned.obstructions(),
  )
  same_obstructions_same_minutes(today, other, one)
  same_obstructions_same_minutes(today, other.without(van), one.without(van))
}

// What a plan would come to with no other van in town.
pub fn account_if_alone(today: Day, planned: Plan) -> Account {
  settle(today, [planned]).accounts[0]
}
