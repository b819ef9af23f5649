import vectors { vec3 }

fn waypoint(time: F32, x: F32, y: F32, z: F32) -> Waypoint {
  Waypoint { time, position: vec3(x, y, z) }
}

test "ahead is up the page, and left is left" {
  lines = path_text([waypoint(0.0, 0.0, 0.0, 2.0), waypoint(1.0, 4.0, 69.8, 0.0)])
  expect lines.lines()[2..] == [
    "    X",
    "1".pad_start(40),
    "T".pad_start(75),
    "",
    "    seconds   m ahead    m left      m up",
    "T       0.0       0.0       0.0       2.0",
    "1       0.5       2.0      34.9       1.0",
    "X       1.0       4.0      69.8       0.0",
  ]
}

test "the path is dotted between its marks, with a row for twice a column's distance" {
  path = [
    waypoint(0.0, 0.0, 0.0, 2.0),
    waypoint(0.1, 4.0, 10.0, 1.0),
    waypoint(0.2, 2.0, 69.8, 0.0),
  ]
  expect path_text(path).lines()[2..5] == [".".pad_start(65), "    X", "T".pad_start(75)]
}

test "a drop at the thrower's feet shows both marks" {
  expect path_text([waypoint(0.0, 0.0, 0.0, 2.0), waypoint(0.6, 0.0, 0.0, 0.0)]).contains("TX")
}

test "a flight of any length has milestones of one digit" (tenths: u16) {
  path = [waypoint(0.0, 0.0, 0.0, 2.0), waypoint(F32(tenths) / 10.0, 9.0, 9.0, 0.0)]
  expect milestones(path).size <= 9
  expect tenths <= 25 or milestones(path).size >= 5
}

test "a landing at the thrower's feet has no minus zero" {
  path = [waypoint(0.0, 0.0, 0.0, 2.0), waypoint(0.4, -0.04, -0.06, 0.0)]
  expect path_text(path).ends_with("X       0.4       0.0      -0.1       0.0\n")
}
