// Draws the town in plain ASCII, within 80 columns.
import ./town { Line, Place }

const column_width = 10
const row_height = 2
const width = 8 * column_width
const height = 6 * row_height + 1

data Point { x: Int, y: Int }

type Canvas { rows: List<List<u8>> }

fn Canvas.write(edit self, start: Point, text: Str) {
  for offset, byte in text.bytes { @rows[start.y][start.x + offset] = byte }
}

// Where a place's name begins.
fn corner(place: Place) -> Point {
  Point { x: place.column * column_width, y: place.row * row_height + 1 }
}

fn Canvas.draw_line(edit self, line: Line) {
  route = line.route()
  start = corner(route[0])
  end = corner(route[route.size - 1])
  above = Point { x: start.x, y: start.y - 1 }
  if start.y == end.y {
    @write(Point { x: min(start.x, end.x), y: start.y }, "=".repeat((end.x - start.x).abs()))
    @write(above, if start.x < end.x { "{line.title} >" } else { "< {line.title}" })
  } else {
    for y in start.y..end.y { @write(Point { x: start.x, y }, "|") }
    @write(above, "v {line.title}")
  }
}

// Each note goes under its place, and has room for eight characters.
pub fn draw(notes: Map<Place, Text>) -> Text {
  var canvas = Canvas { rows: List.filled(height, List.filled(width, u8(' '))) }
  for line in Line.all { canvas.draw_line(line) }
  for place in Place.all {
    at = corner(place)
    canvas.write(at, if place.is_junction() { "[{place.title}]" } else { place.title })
    if notes.get(place) is some(note) { canvas.write(Point { x: at.x + 1, y: at.y + 1 }, note) }
  }

  picture = canvas.rows.map(row => row.trim_end().utf8_lossy()).join("\n")
  "{picture.trim_end()}\n"
}
