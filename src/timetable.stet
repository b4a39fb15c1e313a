// When each tram is meant to be where. Times are minutes after 8:00.
import ./town { Line, Place }

pub const headway = 5
const trams_per_line = 9

// `turn` counts the trams that come before this one on its line.
pub data Tram { line: Line, turn: u8 }

// When it's due at its line's first place. It's due one place further each minute.
pub fn Tram.enters(self) -> Int { first_entry(@line) + Int(@turn) * headway }

// A step is negative before the town, and past the route's end after it.
pub fn Tram.step_due(self, minute: Int) -> Int { minute - @enters() }

// A tram's length of track. The tracks go on beyond the map, so that a queue keeps its order there.
pub type Spot = in_town(Place) | out_of_town(Line, Int)

pub fn Tram.spot(self, step: Int) -> Spot {
  if @line.route().get(step) is some(place) { :in_town(place) } else { :out_of_town(@line, step) }
}

// These keep crossing trams at least two minutes apart at every junction. None is 0, since a run
// begins at 8:00 with every tram outside the town.
table first_entry(line: Line) -> Int {
  :red   => 1
  :blue  => 4
  :green => 2
  :gold  => 1
}

fn all_trams() -> List<Tram> {
  var found = List<Tram>()
  for turn in 0..trams_per_line {
    for line in Line.all { found.push(Tram { line, turn: u8(turn) }) }
  }

  found.sorted_by(tram => tram.enters())
}

// Earliest first. Other modules refer to a tram by its index here.
pub const trams: List<Tram> = all_trams()
