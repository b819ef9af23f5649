import ./samples { any_genome, birch, middling }

expect Gene.all.size == gene_count
expect middling.value(:elbow_angle) == 95.0

fn straddles(from: Point, to: Point, a: Point, b: Point) -> Bool {
  (to - from).cross(a - from) * (to - from).cross(b - from) < -1e-9
}

test "the outline never crosses itself, and has no gaps" (seed: Int, hand: Hand) {
  points = Shape(any_genome(seed), birch, hand).outline()
  for i, a in points {
    b = points[(i + 1) % points.size]
    expect 0.1 < (b - a).length() < 15.0
    for j in 1..i {
      (c, d) = (points[j - 1], points[j])
      expect not (straddles(a, b, c, d) and straddles(c, d, a, b))
    }
  }
}

test "the bevels can be carved, and leave a millimetre at each edge" (seed: Int) {
  plywood = Plywood { ..birch, thickness: each(2.0, 6.0, 25.0) }
  for arm in Shape(any_genome(seed), plywood, :right).arms {
    for rib in arm.ribs {
      Section { chord, thickness, nose, tail, undercut } = rib.section
      expect nose.width + tail.width < chord and undercut.width + tail.width < chord
      expect nose.depth > 0.0 and undercut.depth >= 0.0
      expect (thickness - nose.depth - undercut.depth).is_near(1.0, 1e-9)
      expect (thickness - tail.depth).is_near(1.0, 1e-9)
    }
  }
}

test "the arms and their bevels meet at the elbow" (seed: Int, hand: Hand) {
  [a, b] = Shape(any_genome(seed), birch, hand).arms
  expect a.ribs[0].leading() == b.ribs[0].trailing()
  expect a.ribs[0].trailing() == b.ribs[0].leading()
  expect a.ribs[0].section.nose == b.ribs[0].section.tail
  expect a.ribs[0].section.tail == b.ribs[0].section.nose
}

test "a left-handed shape is the right-handed one in a mirror" (seed: Int) {
  right = Shape(any_genome(seed), birch, :right).outline()
  left = Shape(any_genome(seed), birch, :left).outline()
  expect left == right.map(point => vec2(point.x, -point.y))
}

test "leading edges face anticlockwise for a right hand, and clockwise for a left" (hand: Hand) {
  for arm in Shape(middling, birch, hand).arms {
    tip = arm.ribs[shaft_strips]
    expect (tip.trailing().cross(tip.leading()) > 0.0) == (hand == :right)
  }
}
