// What drivers have told the room that they'll do. A driver's promises make a route of their own,
// which is kept as a Plan, so that it has the limits of one. Only its stops on the rails count as
// promises, which lets the house driver's plan be his route. A route is public, but whether a plan
// keeps it is as secret as the plan.
import ./blame
import ./day { Day }
import ./plan { Plan, Request }
import ./town { Place }
import ./traffic { Obstruction }

// A driver can only promise to be on the rails.
pub type Pledge = Request where it.parking == :rails

// Without this limit, new names that came and went could fill the server's memory.
const max_absent = 8

data Absent { name: Text, route: Plan }

// The promises of one round. Only those in `routes` count. `absent` is in the order that they left.
pub type Book { routes: Map<Text, Plan> = Map(), absent: List<Absent> = [] }
  claim @absent.size <= max_absent

pub fn Book.new() -> Book { Book {} }

pub spec fn Book.is_blank(self) -> Bool { @routes.is_empty() and @absent.is_empty() }

pub fn Book.route_of(self, name: Str) -> Plan { @routes.get(name) else Plan() }

pub spec fn keeps_other_routes(name: Str, before: Book, after: Book) -> Bool {
  every other: Text {
    other == name or after.route_of(other) == before.route_of(other)
  }
}

// Returns the promise that was made, or fails as a stop would.
pub fn Book.add(edit self, name: Str, pledge: Pledge) -> Obstruction {
  spec was = (old self).route_of(name)
  claim succeeds == was.can_make(pledge) and keeps_other_routes(name, old self, self)
  claim if succeeds { plan.is_added(pledge, was, @route_of(name)) } else { @route_of(name) == was }

  edit route = @routes.get_or_insert(name, Plan())
  route.add(pledge)
  route.obstructions().last() else panic("a stop on the rails has just been added")
}

// Takes back a driver's last promise, and returns where it was.
pub fn Book.retract(edit self, name: Str) -> Place? {
  spec was = (old self).route_of(name).stops
  claim result == was.last()?.place and keeps_other_routes(name, old self, self)
  claim @route_of(name).stops == was[..max(was.size - 1, 0)]

  edit route = @routes.get(name) else return none
  place = try route.stops.last()?.place
  _ = route.undo()
  place
}

// Keeps the promises of a driver who has left, in case they come back.
pub fn Book.set_aside(edit self, name: Str) {
  claim keeps_other_routes(name, old self, self)

  route = @routes.swap_remove(name) else return
  if route.stops.is_empty() { return }
  if @absent.size == max_absent { @absent.remove(0) }
  @absent.push(Absent { name, route })
}

pub fn Book.restore(edit self, name: Str) {
  claim keeps_other_routes(name, old self, self)

  at = @absent.find_where(driver => driver.name == name) else return
  @routes[name] = @absent.remove(at).route
}

pub spec fn has_rival_promised(routes: [Plan], seat: Int) -> Bool {
  any rival in 0..routes.size {
    rival != seat and routes[rival].stops.any(stop => stop.parking == :rails)
  }
}

// The seats of the rivals whose promises this driver can count on.
pub fn rivals_who_promised(routes: [Plan], seat: Int) -> List<Int> {
  claim result.is_empty() == not has_rival_promised(routes, seat)

  seats = List.filled_by(routes.size, rival => rival)
  seats.filter(rival => rival != seat and not routes[rival].obstructions().is_empty())
}

// The round that a driver expects: their real stops, and each rival's promises.
pub fn expected_plans(routes: [Plan], seat: Int, planned: Plan) -> List<Plan> {
  var plans = copy routes
  plans[seat] = planned
  plans
}

// A driver's fine if their rivals do as they promise.
pub fn forecast(today: Day, routes: [Plan], seat: Int, planned: Plan) -> Int {
  blame.fine_of(today, expected_plans(routes, seat, planned), seat)
}

// The van is on the rails just as promised, and nowhere else.
pub spec fn does_as_promised(planned: Plan, route: Plan) -> Bool {
  planned.stops.filter(stop => stop.parking == :rails)
    == route.stops.filter(stop => stop.parking == :rails)
}

pub proof fn kept_promises_give_the_forecast(today: Day, plans: [Plan], routes: [Plan], seat: Int) {
  require 0 <= seat < plans.size and plans.size == routes.size and plans.size <= 1 << 48
  require every rival in 0..plans.size {
    rival == seat or does_as_promised(plans[rival], routes[rival])
  }

  claim if blame.settle(today, plans) returns settled
      and forecast(today, routes, seat, plans[seat]) returns fine {
    settled.accounts[seat].fine == fine
  }

  blame.same_obstructions_same_fine(today, plans, expected_plans(routes, seat, plans[seat]), seat)
}

pub fn is_kept(promise: Obstruction, planned: Plan) -> Bool {
  claim if promise.start < promise.end {
    result
      == every minute in promise.start..promise.end { planned.is_on_rails(promise.place, minute) }
  }

  planned.obstructions().any(
    van => van.place == promise.place and van.start <= promise.start and promise.end <= van.end
  )
}

// The promises that have no stop behind them, in order.
pub fn unbacked(route: Plan, planned: Plan) -> List<Obstruction> {
  // I'm warned of each promise that my van would miss a minute of, and of no other.
  claim every promise in route.obstructions() {
    result.has(promise)
      == any minute in promise.start..promise.end { not planned.is_on_rails(promise.place, minute) }
  }

  route.obstructions().filter(promise => not is_kept(promise, planned))
}
