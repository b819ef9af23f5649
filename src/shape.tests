import ./samples { any_genome, birch, middling }

expect Gene.all.size == gene_count
expect middling.value(:elbow_angle) == 95.0

fn straddles(from: Point, to: Point, a: Point, b: Point) -> Bool {
  (to - from).cross(a - from) * (to - from).cross(b - from) < -1e-9
}

test "the outline never crosses itself, and has no gaps" (seed: Int, hand: Hand) {
  points = Shape(any_genome(seed), birch, hand).outline()
  for i, a in points {
    b = points[(i + 1) % points.size]
    expect 0.1 < (b - a).length() < 15.0
    for j in 1..i {
      (c, d) = (points[j - 1], points[j])
      expect not (straddles(a, b, c, d) and straddles(c, d, a, b))
    }
  }
}

test "the bevels can be carved, and leave a millimetre at each edge" (seed: Int) {
  plywood = Plywood { ..birch, thickness: each(2.0, 6.0, 25.0) }
  for arm in Shape(any_genome(seed), plywood, :right).arms {
    for rib in arm.ribs {
      Section { chord, thickness, nose, tail, undercut } = rib.section
      expect nose.width + tail.width < chord and undercut.width + tail.width < chord
      expect nose.depth > 0.0 and undercut.depth >= 0.0
      expect (thickness - nose.depth - undercut.depth).is_near(1.0, 1e-9)
      expect (thickness - tail.depth).is_near(1.0, 1e-9)
    }
  }
}

test "the arms and their bevels meet at the elbow" (seed: Int, hand: Hand) {
  [a, b] = Shape(any_genome(seed), birch, hand).arms
  expect a.ribs[0].leading() == b.ribs[0].trailing()
  expect a.ribs[0].trailing() == b.ribs[0].leading()
  expect a.ribs[0].section.nose == b.ribs[0].section.tail
  expect a.ribs[0].section.tail == b.ribs[0].section.nose
}

test "a left-handed shape is the right-handed one in a mirror" (seed: Int) {
  right = Shape(any_genome(seed), birch, :right).outline()
  left = Shape(any_genome(seed), birch, :left).outline()
  expect left == right.map(point => vec2(point.x, -point.y))
}

test "leading edges face anticlockwise for a right hand, and clockwise for a left" (hand: Hand) {
  for arm in Shape(middling, birch, hand).arms {
    tip = arm.ribs[shaft_strips]
    expect (tip.trailing().cross(tip.leading()) > 0.0) == (hand == :right)
  }
}

test "a miscarved copy has other depths at its leading edges, and is otherwise the same" (
  seed: Int,
  plywood: Plywood,
  hand: Hand,
  hundredths: i8,
) {
  miscut = F64(hundredths) / 100.0
  drawn = Shape(any_genome(seed), plywood, hand)
  for a, arm in Shape(any_genome(seed), plywood, hand, miscut).arms {
    full_depth = drawn.arms[a].ribs[arm_strips].section.undercut.depth
    wanted = min(max(full_depth + miscut, 0.0), plywood.thickness - 1.0)
    for i, rib in arm.ribs {
      Section { chord, thickness, nose, undercut, .. } = rib.section

      // The bevel's depth grows out of the elbow as its width does.
      expect undercut.depth.is_near(wanted * undercut.width / (0.3 * chord), 1e-9)
      expect nose.depth >= 0.0 and (thickness - nose.depth - undercut.depth).is_near(1.0, 1e-9)

      var expected = copy drawn.arms[a].ribs[i]
      expected.section.undercut.depth = undercut.depth
      expected.section.nose.depth = nose.depth
      expect rib == expected
    }
  }
}

test "a miscut stops at no bevel, and at the edge's last millimetre" {
  (miscut, depth) = each((-1.0, 0.0), (-0.1, 0.2), (0.5, 0.8), (1.0, 1.0))
  for arm in Shape(middling, Plywood { ..birch, thickness: 2.0 }, :right, miscut).arms {
    expect arm.ribs[shaft_strips].section.undercut.depth.is_near(depth, 1e-9)
  }
}
