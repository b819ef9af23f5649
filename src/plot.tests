import random
import vectors { vec3 }
import ./report { path_text }

fn waypoint(time: F32, x: F32, y: F32, z: F32) -> Waypoint {
  Waypoint { time, position: vec3(x, y, z) }
}

test "ahead is up the page, and left is left" {
  lines = path_text([waypoint(0.0, 0.0, 0.0, 2.0), waypoint(1.0, 4.0, 69.8, 0.0)])
  expect lines.lines()[2..] == [
    "    X",
    "1".pad_start(40),
    "T".pad_start(75),
    "",
    "    seconds   m ahead    m left      m up",
    "T       0.0       0.0       0.0       2.0",
    "1       0.5       2.0      34.9       1.0",
    "X       1.0       4.0      69.8       0.0",
  ]
}

test "the path is dotted between its marks, with a row for twice a column's distance" {
  path = [
    waypoint(0.0, 0.0, 0.0, 2.0),
    waypoint(0.1, 4.0, 10.0, 1.0),
    waypoint(0.2, 2.0, 69.8, 0.0),
  ]
  expect path_text(path).lines()[2..5] == [".".pad_start(65), "    X", "T".pad_start(75)]
}

test "a drop at the thrower's feet shows both marks" {
  expect path_text([waypoint(0.0, 0.0, 0.0, 2.0), waypoint(0.6, 0.0, 0.0, 0.0)]).contains("TX")
}

// Its waypoints are within a few characters of each other, at one edge of the map or the other.
fn any_crowded_path(seed: Int) -> List<Waypoint> {
  var rng = random.new(seed)
  side = if rng.chance(0.5) { 1.0 } else { -1.0 }
  (width, depth) = (1 + rng.below(8), 1 + rng.below(4))
  var path = List<Waypoint>()
  for i in 0..2 + rng.below(10) {
    path.push(waypoint(F32(i) / 2.0, F32(rng.below(depth)), F32(rng.below(width)), 1.0))
  }

  path.insert(1, waypoint(0.1, 0.0, F32(65.0 * side), 1.0))
  path
}

// The map, which may have blank rows, and then the table from its heading on.
fn map_and_table(path: [Waypoint]) -> (Text, Text) {
  text = path_text(path)
  (picture, some(table)) = text.cut_text("seconds") else panic("it has a table")
  (picture.cut_text("\n\n").1 else panic("it has a caption"), table)
}

// The column and row of each time that a mark is drawn.
fn places(picture: Str, name: Str) -> List<(Int, Int)> {
  var found = List<(Int, Int)>()
  for row, line in picture.lines() {
    for column, byte in line.bytes {
      if byte == name[0] { found.push((column, row)) }
    }
  }

  found
}

test "every mark in the table is on the map once, and no two numbers run together" (seed: Int) {
  (picture, table) = map_and_table(any_crowded_path(seed))
  for line in table.lines()[1..] { expect places(picture, line[..1]).size == 1 }
  for i in 1..picture.size {
    expect not (picture[i - 1].is_digit() and picture[i].is_digit())
  }
}

test "numbers give way to the ends and to lower numbers, by the fewest places to the right" (
  seed: Int,
) {
  path = any_crowded_path(seed)
  (picture, _) = map_and_table(path)
  ends: List<(Text, Waypoint)> = [("T", path[0]), ("X", path[path.size - 1])]
  var blocked = List<(Int, Int)>()
  for (name, _) in ends {
    expect places(picture, name) == places(map(path, ends), name)
    blocked += places(picture, name)
  }

  for i, at in milestones(path) {
    name = "{i + 1}"
    (own_column, row) = places(map(path, [(name, at)]), name)[0]
    var column = own_column
    while blocked.has((column, row)) { column += 1 }
    expect places(picture, name) == [(column, row)]
    blocked.extend([(column - 1, row), (column, row), (column + 1, row)])
  }
}

test "a flight of any length has milestones of one digit" (tenths: u16) {
  path = [waypoint(0.0, 0.0, 0.0, 2.0), waypoint(F32(tenths) / 10.0, 9.0, 9.0, 0.0)]
  expect milestones(path).size <= 9
  expect tenths <= 25 or milestones(path).size >= 5
}
