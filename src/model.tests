// A plain model of a round, to check the fines against. It moves trams and passengers together, and
// counts the people who are under way in each minute. It shares only the map with the real code.
import random
import ./blame
import ./day { Day }
import ./game
import ./helpers { plan_of, rails }
import ./passengers { Connection }
import ./plan { Parking, Plan, Request, Stop }
import ./town { Line, Place }

data Car { line: Line, enters: Int, step: Int }

fn Car.place(self) -> Place? { @line.route().get(@step) }

fn Car.track(self) -> Text {
  if @place() is some(place) { place.name } else { "{@line} {@step}" }
}

type Whereabouts = aboard(Int) | waiting(Connection) | walking(Int) | home

data Group { people: Int, sets_off: Int, connection: Connection?, at: Whereabouts }

fn first_cars() -> List<Car> {
  var cars = List<Car>()
  for minute in 0..45 {
    for (line, phase) in [(Line.red, 1), (Line.gold, 1), (Line.green, 2), (Line.blue, 4)] {
      if minute % 5 == phase { cars.push(Car { line, enters: minute, step: -minute }) }
    }
  }

  cars
}

fn first_groups(today: Day, cars: [Car]) -> List<Group> {
  var groups = List<Group>()
  for index, car in cars {
    empty = Group { people: 0, sets_off: car.enters, connection: none, at: :aboard(index) }
    for line, people in today.riders {
      if line == car.line { groups.push(Group { ..empty, people }) }
    }

    for connection, people in today.changers {
      if connection.from == car.line and car.enters < 35 {
        groups.push(Group { ..empty, people, connection })
      }
    }
  }

  groups
}

fn move_cars(edit cars: List<Car>, stops: [Stop], minute: Int) {
  var closed = Set.of(cars.map(car => car.track()))
  for stop in stops {
    if stop.parking == :rails and stop.start <= minute < stop.end { closed.add(stop.place.name) }
  }

  for edit car in cars {
    if closed.add(Car { ..car, step: car.step + 1 }.track()) { car.step += 1 }
  }
}

fn Group.move(edit self, cars: [Car]) {
  match @at {
    :aboard(index) => {
      car = cars[index]
      if @connection is some(change) and car.place() == change.junction {
        route = change.onto.route()
        step = route.find(change.junction) else panic("not a junction")
        is_tram_coming = cars.any(next => next.line == change.onto and next.step < step)
        @at = if is_tram_coming { :waiting(change) } else { :walking(3 * route[step + 1..].size) }
        @connection = none
      } else if car.place() == car.line.route().last() {
        @at = :home
      }
    }
    :waiting(change) => {
      here = cars.find_where(car => car.line == change.onto and car.place() == change.junction)
      if here is some(index) { @at = :aboard(index) }
    }
    :walking(left) => @at = if left == 1 { :home } else { :walking(left - 1) }
    :home => {}
  }
}

pub fn modeled_minutes(today: Day, stops: [Stop]) -> Int {
  var cars = first_cars(), groups = first_groups(today, cars), minute = 0, total = 0
  while groups.any(group => group.at != :home) {
    total += groups
      .filter(group => group.at != :home and group.sets_off <= minute)
      .sum(group => group.people)
    minute += 1
    move_cars(edit cars, stops, minute)
    for edit group in groups { group.move(cars) }
  }

  total
}

// How late each of a line's late trams was at its last place.
pub fn modeled_delays(line: Line, stops: [Stop]) -> List<Int> {
  var cars = first_cars(), minute = 0, delays = List<Int>()
  last_step = line.route().size - 1
  while cars.any(car => car.step < car.line.route().size) {
    minute += 1
    move_cars(edit cars, stops, minute)
    for car in cars {
      if car.line == line and car.step == last_step { delays.push(minute - car.enters - last_step) }
    }
  }

  delays.filter(delay => delay > 0)
}

// Where the trams are at each minute, until the last has left.
fn frames(stops: [Stop]) -> List<List<Car>> {
  var cars = first_cars(), seen: List<List<Car>> = [cars]
  while cars.any(car => car.step < car.line.route().size) {
    move_cars(edit cars, stops, seen.size)
    seen.push(cars)
  }

  seen
}

// The line and the lateness of the tram at each place that has one.
pub fn modeled_trams_at(minute: Int, stops: [Stop]) -> Map<Place, (Line, Int)> {
  var found = Map<Place, (Line, Int)>()
  for car in frames(stops)[minute] {
    if car.place() is some(place) { found[place] = (car.line, minute - car.enters - car.step) }
  }

  found
}

// When each of a line's trams was due, of those that should have entered town and haven't.
pub fn modeled_queue_at(minute: Int, line: Line, stops: [Stop]) -> List<Int> {
  due = frames(stops)[minute].filter(car => car.line == line and car.enters <= minute)
  due.filter(car => car.step < 0).map(car => car.enters)
}

// A tram needs one minute to pass a place, and blocks it for any more that it spends there.
pub fn modeled_blocking(place: Place, stops: [Stop]) -> Int {
  occupied = frames(stops).count(cars => cars.any(car => car.place() == place))
  occupied - first_cars().count(car => car.line.route().has(place))
}

// People miss their connection if more of its trams have gone by when they get off than would have
// on time.
pub fn modeled_misses(today: Day, stops: [Stop]) -> Int {
  (really, on_time) = (frames(stops), frames([]))
  first_groups(today, first_cars()).sum(group => {
    change = group.connection else return 0
    :aboard(index) = group.at else panic("everyone begins on a tram")
    if gone_by(really, index, change) > gone_by(on_time, index, change) { group.people } else { 0 }
  })
}

fn gone_by(seen: [List<Car>], index: Int, change: Connection) -> Int {
  cars = seen.first_where(now => now[index].place() == change.junction) else panic("it never came")
  step = change.onto.route().find(change.junction) else panic("not a junction")
  cars.count(car => car.line == change.onto and car.step > step)
}

pub fn modeled_pay(today: Day, stop: Stop) -> Int {
  order = today.orders.first_where(each => each.place == stop.place) else return 0
  walk = if stop.parking == :rails { 1 } else { Int(order.bay_minutes) }
  var pay = 0
  for parcel in 1..=Int(order.parcels) {
    if stop.start + 2 + parcel * walk <= stop.end { pay += order.pay }
  }

  pay
}

fn expect_modeled_fines(seed: u32, plans: [Plan]) {
  var rng = random.new(seed)
  today = day.draw(edit rng)
  settled = blame.settle(today, plans)
  with_all = modeled_minutes(today, plans.flat_map(planned => planned.stops))
  expect settled.minutes == with_all
  for van, account in settled.accounts {
    others = plans[..van] + plans[van + 1..]
    extra = with_all - modeled_minutes(today, others.flat_map(planned => planned.stops))
    expect account.fine == if extra > 0 { extra } else { 0 }
  }
}

type ShortStay = Int where 1 <= it <= 14

test "fines agree with the model" (seed: u32, vans: [[(Place, Parking, ShortStay); 3]; 3]) {
  plans = vans.map(stops => plan_of(stops.map(((place, parking, minutes)) => Request {
    place,
    parking,
    minutes,
  })))

  expect_modeled_fines(seed, plans)
}

test "so do a full room's, with stops of any length and start" (
  seed: u32,
  vans: [[Request; 6]; game.max_drivers],
) {
  expect_modeled_fines(seed, vans.map(requests => plan_of(requests)))
}

test "and those of a van that blocks one place for the whole shift" {
  expect_modeled_fines(1, [plan_of([rails(each(Place.all), 30)])])
}

test "and those of eight vans that jam every line, and leave together or one by one" {
  places: List<Place> = [:elm, :hall, :quay, :tower, :florist, :library, :printer, :joiner]
  gap = each(0, 1, 3)
  expect_modeled_fines(2, List.filled_by(8, van => plan_of([rails(places[van], 30 - van * gap)])))
}

// Generated stops are often refused, so these vans keep on asking until their shifts are full.
test "and those of eight vans that hop along the rails all shift" (seed: u32) {
  var rng = random.new(seed), plans = List<Plan>()
  for _ in 0..game.max_drivers {
    places = rng.sample(Place.all, Place.all.size)
    plans.push(plan_of(places.map(place => rails(place, rng.between(1, 4)))))
  }

  expect plans.all(planned => planned.stops.size >= 4)
  expect_modeled_fines(seed, plans)
}
