// The street map: its places, and the tram lines that run through them.

// No two names begin with the same letter, so a player can type just that.
pub table Place | title: Str | column: Size | row: Size {
  abbey         | "Abbey"    | 2            | 0
  bakery        | "Bakery"   | 5            | 0
  cinema        | "Cinema"   | 0            | 1
  deli          | "Deli"     | 1            | 1
  elm           | "Elm"      | 2            | 1
  florist       | "Florist"  | 3            | 1
  grocer        | "Grocer"   | 4            | 1
  hall          | "Hall"     | 5            | 1
  inn           | "Inn"      | 6            | 1
  joiner        | "Joiner"   | 7            | 1
  kiosk         | "Kiosk"    | 2            | 2
  library       | "Library"  | 5            | 2
  market        | "Market"   | 2            | 3
  nursery       | "Nursery"  | 5            | 3
  opera         | "Opera"    | 0            | 4
  printer       | "Printer"  | 1            | 4
  quay          | "Quay"     | 2            | 4
  records       | "Records"  | 3            | 4
  salon         | "Salon"    | 4            | 4
  tower         | "Tower"    | 5            | 4
  union         | "Union"    | 6            | 4
  vintner       | "Vintner"  | 7            | 4
  wharf         | "Wharf"    | 2            | 5
  zoo           | "Zoo"      | 5            | 5
}

// A line is a single one-way track.
pub table Line | title: Str {
  red          | "Red"
  blue         | "Blue"
  green        | "Green"
  gold         | "Gold"
}

// No chain of tracks leads back to where it began. If one did, queues could lock each other in.
const red_route: List<Place> = [:cinema, :deli, :elm, :florist, :grocer, :hall, :inn, :joiner]
const blue_route: List<Place> = [:abbey, :elm, :kiosk, :market, :quay, :wharf]
const green_route: List<Place> = [:bakery, :hall, :library, :nursery, :tower, :zoo]

const gold_route: List<Place> = [
  :vintner,
  :union,
  :tower,
  :salon,
  :records,
  :quay,
  :printer,
  :opera,
]

// The places that the line's trams pass, in order. A position in this list is called a step.
pub fn Line.route(self) -> [Place] {
  match self {
    :red => red_route
    :blue => blue_route
    :green => green_route
    :gold => gold_route
  }
}

pub fn Place.lines(self) -> List<Line> { Line.all.filter(line => line.route().has(self)) }

pub fn Place.is_junction(self) -> Bool { @lines().size > 1 }

// Finds a place by its name in lower case, or by any start of that.
pub fn find_place(word: Str) -> Place? {
  if word.is_empty() { return none }
  Place.all.first_where(place => place.name.starts_with(word))
}

// The distance along the streets, which form a grid.
pub fn blocks_between(a: Place, b: Place) -> Int {
  (a.column - b.column).abs() + (a.row - b.row).abs()
}
