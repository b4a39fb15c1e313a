// Keeps and judges what drivers have told the room that they'll do. src/promise_wording.stet puts
// it into words.
//
// A driver's promises are kept as a Plan, so that they have the limits of one. Only its stops on
// the rails count, which lets the house driver promise his whole plan. Here it's called `promised`,
// and `all_promised` has each driver's, by seat. Those are public, but whether a driver's real
// plan, `planned`, keeps them is as secret as that plan.
import ./blame
import ./day { Day }
import ./plan { Plan, Request }
import ./town { Place }
import ./traffic { Obstruction }

// A driver can only promise to be on the rails.
pub type Pledge = Request where it.parking == :rails

// Without this limit, new names that came and went could fill the server's memory.
const max_absent = 8

data Absent { name: Text, promised: Plan }

// The promises of one round. Only `standing` ones count. `absent` is in the order that they left.
pub type Book { standing: Map<Text, Plan> = Map(), absent: List<Absent> = [] }
  claim @absent.size <= max_absent

pub fn Book.new() -> Book { Book {} }

pub spec fn Book.is_blank(self) -> Bool { @standing.is_empty() and @absent.is_empty() }

pub fn Book.promised_by(self, name: Str) -> Plan { @standing.get(name) else Plan() }

pub spec fn keeps_others_promises(name: Str, before: Book, after: Book) -> Bool {
  every other: Text {
    other == name or after.promised_by(other) == before.promised_by(other)
  }
}

// Returns the promise that was made, or fails as a stop would.
pub fn Book.add(edit self, name: Str, pledge: Pledge) -> Obstruction {
  spec was = (old self).promised_by(name)
  claim succeeds == was.can_make(pledge) and keeps_others_promises(name, old self, self)
  claim if succeeds {
    plan.is_added(pledge, was, @promised_by(name))
  } else {
    @promised_by(name) == was
  }

  edit promised = @standing.get_or_insert(name, Plan())
  promised.add(pledge)
  promised.obstructions().last() else panic("a stop on the rails has just been added")
}

// Takes back a driver's last promise, and returns where it was.
pub fn Book.retract(edit self, name: Str) -> Place? {
  spec was = (old self).promised_by(name).stops
  claim result == was.last()?.place and keeps_others_promises(name, old self, self)
  claim @promised_by(name).stops == was[..max(was.size - 1, 0)]

  edit promised = @standing.get(name) else return none
  place = try promised.stops.last()?.place
  _ = promised.undo()
  place
}

// Keeps the promises of a driver who has left, in case they come back.
pub fn Book.set_aside(edit self, name: Str) {
  claim keeps_others_promises(name, old self, self)

  promised = @standing.swap_remove(name) else return
  if promised.stops.is_empty() { return }
  if @absent.size == max_absent { @absent.remove(0) }
  @absent.push(Absent { name, promised })
}

pub fn Book.restore(edit self, name: Str) {
  claim keeps_others_promises(name, old self, self)

  at = @absent.find_where(driver => driver.name == name) else return
  @standing[name] = @absent.remove(at).promised
}

pub spec fn has_rival_promised(all_promised: [Plan], seat: Int) -> Bool {
  any rival in 0..all_promised.size {
    rival != seat and all_promised[rival].stops.any(stop => stop.parking == :rails)
  }
}

// The seats of the rivals whose promises this driver can count on.
pub fn rivals_who_promised(all_promised: [Plan], seat: Int) -> List<Int> {
  claim result.is_empty() == not has_rival_promised(all_promised, seat)

  seats = List.filled_by(all_promised.size, rival => rival)
  seats.filter(rival => rival != seat and not all_promised[rival].obstructions().is_empty())
}

// The round that a driver expects: their real stops, and each rival's promises.
pub fn expected_plans(all_promised: [Plan], seat: Int, planned: Plan) -> List<Plan> {
  var plans = copy all_promised
  plans[seat] = planned
  plans
}

// A driver's fine if their rivals do as they promise.
pub fn expected_fine(today: Day, all_promised: [Plan], seat: Int, planned: Plan) -> Int {
  blame.fine_of(today, expected_plans(all_promised, seat, planned), seat)
}

// The van is on the rails just as promised, and nowhere else.
pub spec fn does_as_promised(planned: Plan, promised: Plan) -> Bool {
  planned.stops.filter(stop => stop.parking == :rails)
    == promised.stops.filter(stop => stop.parking == :rails)
}

pub proof fn kept_promises_give_the_forecast(
  today: Day,
  plans: [Plan],
  all_promised: [Plan],
  seat: Int,
) {
  require 0 <= seat < plans.size and plans.size == all_promised.size and plans.size <= 1 << 48
  require every rival in 0..plans.size {
    rival == seat or does_as_promised(plans[rival], all_promised[rival])
  }

  claim if blame.settle(today, plans) returns settled
      and expected_fine(today, all_promised, seat, plans[seat]) returns fine {
    settled.accounts[seat].fine == fine
  }

  blame.same_obstructions_same_fine(
    today,
    plans,
    expected_plans(all_promised, seat, plans[seat]),
    seat,
  )
}

pub fn is_kept(promise: Obstruction, planned: Plan) -> Bool {
  claim if promise.start < promise.end {
    result
      == every minute in promise.start..promise.end { planned.is_on_rails(promise.place, minute) }
  }

  planned.obstructions().any(
    van => van.place == promise.place and van.start <= promise.start and promise.end <= van.end
  )
}

// The promises that have no stop behind them, in order.
pub fn unbacked(promised: Plan, planned: Plan) -> List<Obstruction> {
  // I'm warned of each promise that my van would miss a minute of, and of no other.
  claim every promise in promised.obstructions() {
    result.has(promise)
      == any minute in promise.start..promise.end { not planned.is_on_rails(promise.place, minute) }
  }

  promised.obstructions().filter(promise => not is_kept(promise, planned))
}
