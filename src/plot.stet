// Draws a flight's path as a map for the terminal. The PDF's maps share its view and its
// milestones.
import vectors { vec2 }
import ./bounds { Bounds }
import ./flight { Waypoint }
import ./motion { Vector }
import ./shape { Point }

// A place on a map on which the thrower faces up the page, in metres.
pub fn from_above(at: Waypoint) -> Point { seen_from_above(at.position) }
pub fn seen_from_above(vector: Vector) -> Point { vec2(-vector.y, vector.x).to_f64() }

// Up to nine waypoints at round times, for numbering a path by.
pub fn milestones(path: [Waypoint]) -> List<Waypoint> {
  require path.size > 0

  var interval: F32 = 0.5
  while path[path.size - 1].time > 10.0 * interval { interval *= 2.0 }

  var marks = List<Waypoint>(), time = interval
  for i in 1..path.size {
    (from, to) = (path[i - 1], path[i])
    while time < to.time {
      share = (time - from.time) / (to.time - from.time)
      marks.push(Waypoint { time, position: from.position.mix(to.position, share) })
      time += interval
    }
  }

  marks
}

// The hand, the milestones and the landing, each with its name on the map.
pub fn named_marks(path: [Waypoint]) -> List<(Text, Waypoint)> {
  require path.size > 0

  var marks: List<(Text, Waypoint)> = [("T", path[0])]
  for i, at in milestones(path) { marks.push(("{i + 1}", at)) }
  marks.push(("X", path[path.size - 1]))
  marks
}

// The most room that a map takes, in widths of a character. A character is two of those tall.
const map_room = vec2(70.0, 40.0)

pub fn map(path: [Waypoint], marks: [(Text, Waypoint)]) -> Text {
  // The padding gives a flight that goes nowhere some size.
  bounds = Bounds.around(path.map(from_above)).padded(0.1)
  scale = bounds.scale_into(map_room)
  (last_column, last_row) = cell(bounds, scale, vec2(bounds.high.x, bounds.low.y))
  var rows = List.filled(last_row + 1, List.filled(last_column + 1, Text(" ")))
  for at in path {
    (column, row) = cell(bounds, scale, from_above(at))
    rows[row][column] = "."
  }

  // The two ends get the first choice of places, and then the numbers in their order.
  for (name, at) in marks.sorted_by(mark => is_number(mark.0)) {
    (column, row) = cell(bounds, scale, from_above(at))
    add_mark(edit rows[row], column, name)
  }

  rows.map(row => "{"    {row.join("")}".trim_end()}\n").join("")
}

fn is_number(mark: Str) -> Bool { mark.to_int() is not none }

// A mark moves right until it has room, past the map's edge if need be.
fn add_mark(edit row: List<Text>, own_column: Int, name: Str) {
  var column = own_column
  while not has_room(row, column, name) { column += 1 }
  row.grow_to(column + 1, " ")
  row[column] = name
}

// A mark may cover a dot, but not another mark. Two numbers side by side would read as one.
fn has_room(row: [Text], column: Int, name: Str) -> Bool {
  if row.get(column) is some(there) and there != " " and there != "." { return false }

  is_beside_number =
    [column - 1, column + 1].any(beside => row.get(beside) is some(there) and is_number(there))
  not (is_number(name) and is_beside_number)
}

fn cell(bounds: Bounds, scale: F64, place: Point) -> (Int, Int) {
  (
    Int(((place.x - bounds.low.x) * scale).round()),
    Int(((bounds.high.y - place.y) * scale / 2.0).round()),
  )
}
