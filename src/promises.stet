// What drivers have told the room that they'll do. A driver's promises make a route of their own,
// which is kept as a Plan, so that it has the limits of one. Nothing here is secret.
import ./plan { Plan, Request }
import ./town { Place }
import ./traffic { Obstruction }
import ./wording { clock, columns }

// A driver can only promise to be on the rails.
pub type Pledge = Request where it.parking == :rails

// The promises of one round.
pub type Book { routes: Map<Text, Plan> = Map() }

pub fn Book.new() -> Book { Book {} }

pub fn Book.route_of(self, name: Str) -> Plan { @routes.get(name) else Plan() }

// Returns the promise that was made, or fails as a stop would.
pub fn Book.add(edit self, name: Str, pledge: Pledge) -> Obstruction {
  edit route = @routes.get_or_insert(name, Plan())
  route.add(pledge)
  route.obstructions().last() else panic("a stop on the rails has just been added")
}

// Takes back a driver's last promise, and returns where it was.
pub fn Book.retract(edit self, name: Str) -> Place? {
  edit route = @routes.get(name) else return none
  place = try route.stops.last()?.place
  _ = route.undo()
  place
}

pub fn Book.drop_route(edit self, name: Str) { @routes.swap_remove(name) }

pub fn describe(promise: Obstruction) -> Text {
  "the rails at {promise.place.title}, {clock(promise.start)} to {clock(promise.end)}"
}

// A promise, as a row of a table.
pub fn cells(name: Str, promise: Obstruction) -> List<Text> {
  [name, promise.place.title, "{clock(promise.start)}-{clock(promise.end)}"]
}

// The names and the routes are in the same order. Returns none if nobody has promised anything.
pub fn listing(names: [Text], routes: [Plan]) -> Text? {
  var rows = List<List<Text>>()
  for seat, route in routes {
    for promise in route.obstructions() { rows.push(cells(names[seat], promise)) }
  }

  if rows.is_empty() { none } else { "Promised on the rails\n{columns(rows)}" }
}
