// What drivers have told the room that they'll do. A driver's promises make a route of their own,
// which is kept as a Plan, so that it has the limits of one. Only its stops on the rails count as
// promises, which lets the house driver's plan be his route. Nothing here is secret.
import ./blame
import ./day { Day }
import ./plan { Plan, Request }
import ./town { Place }
import ./traffic { Obstruction }
import ./wording { clock, columns }

// A driver can only promise to be on the rails.
pub type Pledge = Request where it.parking == :rails

// Without this limit, new names that came and went could fill the server's memory.
const max_absent = 8

data Absent { name: Text, route: Plan }

// The promises of one round. Only those in `routes` count. `absent` is in the order that they left.
pub type Book { routes: Map<Text, Plan> = Map(), absent: List<Absent> = [] }
  claim @absent.size <= max_absent

pub fn Book.new() -> Book { Book {} }

pub fn Book.route_of(self, name: Str) -> Plan { @routes.get(name) else Plan() }

// Returns the promise that was made, or fails as a stop would.
pub fn Book.add(edit self, name: Str, pledge: Pledge) -> Obstruction {
  edit route = @routes.get_or_insert(name, Plan())
  route.add(pledge)
  route.obstructions().last() else panic("a stop on the rails has just been added")
}

// Takes back a driver's last promise, and returns where it was.
pub fn Book.retract(edit self, name: Str) -> Place? {
  edit route = @routes.get(name) else return none
  place = try route.stops.last()?.place
  _ = route.undo()
  place
}

// Keeps the promises of a driver who has left, in case they come back.
pub fn Book.set_aside(edit self, name: Str) {
  route = @routes.swap_remove(name) else return
  if route.stops.is_empty() { return }
  if @absent.size == max_absent { @absent.remove(0) }
  @absent.push(Absent { name, route })
}

pub fn Book.restore(edit self, name: Str) {
  at = @absent.find_where(driver => driver.name == name) else return
  @routes[name] = @absent.remove(at).route
}

// The seats of the rivals whose promises this driver can count on.
pub fn rivals_who_promised(routes: [Plan], seat: Int) -> List<Int> {
  seats = List.filled_by(routes.size, rival => rival)
  seats.filter(rival => rival != seat and not routes[rival].obstructions().is_empty())
}

// The round that a driver expects: their real stops, and each rival's promises.
pub fn expected_plans(routes: [Plan], seat: Int, planned: Plan) -> List<Plan> {
  var plans = copy routes
  plans[seat] = planned
  plans
}

// A driver's fine if their rivals do as they promise.
pub fn forecast(today: Day, routes: [Plan], seat: Int, planned: Plan) -> Int {
  blame.fine_of(today, expected_plans(routes, seat, planned), seat)
}

pub fn is_kept(promise: Obstruction, planned: Plan) -> Bool {
  planned.obstructions().any(
    van => van.place == promise.place and van.start <= promise.start and promise.end <= van.end
  )
}

pub fn describe(promise: Obstruction) -> Text {
  "the rails at {promise.place.title}, {clock(promise.start)} to {clock(promise.end)}"
}

// What the room is told when a driver comes back.
pub fn reminder(name: Str, route: Plan) -> Text {
  route.obstructions()
    .map(promise => "{name}'s promise stands again: {describe(promise)}.\n")
    .join("")
}

// A promise, as a row of a table.
pub fn cells(name: Str, promise: Obstruction) -> List<Text> {
  [name, promise.place.title, "{clock(promise.start)}-{clock(promise.end)}"]
}

// The names and the routes are in the same order. Returns none if nobody has promised anything.
pub fn listing(names: [Text], routes: [Plan]) -> Text? {
  var rows = List<List<Text>>()
  for seat, route in routes {
    for promise in route.obstructions() { rows.push(cells(names[seat], promise)) }
  }

  if rows.is_empty() { none } else { "Promised on the rails\n{columns(rows)}" }
}
