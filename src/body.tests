import ./samples { any_genome, birch, polygon_area }
import ./section { Bevel, Section }
import ./shape { Genome, Hand, Plywood }

// A straight plank, 480 by 50 by 6 mm, along the unit vector `along`.
fn plank(along: Point, tail: Bevel) -> Shape {
  uncut = Bevel { width: 0.0, depth: 0.0 }
  section = Section { chord: 50.0, thickness: 6.0, nose: uncut, tail, undercut: uncut }
  arms = [along, -along].map(heading => Arm {
    ribs: List.filled_by(arm_strips + 1, i => {
      Rib { middle: heading * (5.0 * F64(i)), forward: vec2(-heading.y, heading.x), section }
    }),
  })

  Shape { arms: [arms[0], arms[1]], plywood: birch }
}

fn is_close(actual: F64, expected: F64) -> Bool { (actual / expected).is_near(1.0, 1e-3) }

test "a plank has the textbook's mass and inertia, whichever way it lies" {
  along = each(vec2(1.0, 0.0), vec2(0.6, 0.8), vec2(-0.8, 0.6))
  Mobility { linear, xx, xy, yy, zz } =
    Body(plank(along, Bevel { width: 0.0, depth: 0.0 })).mobility
  kilograms = 0.48 * 0.05 * 0.006 * 680.0
  expect is_close(1.0 / linear, kilograms)
  expect is_close(1.0 / zz, kilograms * (0.48 * 0.48 + 0.05 * 0.05) / 12.0)

  rolling = xx * along.x * along.x + 2.0 * xy * along.x * along.y + yy * along.y * along.y
  expect is_close(1.0 / rolling, kilograms * 0.05 * 0.05 / 12.0)
}

test "a bevel takes its wedge off the mass" {
  carved = plank(vec2(1.0, 0.0), Bevel { width: 20.0, depth: 5.0 })
  expect is_close(Mass(carved).kilograms, 0.48 * (0.05 * 0.006 - 0.02 * 0.005 / 2.0) * 680.0)
}

test "the blade elements cover just the area inside the outline" (seed: Int, hand: Hand) {
  shape = Shape(any_genome(seed), birch, hand)
  var area = 0.0
  for element in Body(shape).elements { area += F64(element.air_load) / 0.6 * 1e6 }
  expect area.is_near(polygon_area(shape.outline()), 0.01)
}

// Where a rib's section balances, seen from above.
fn section_centre(rib: Rib) -> Point {
  corners = rib.section.corners().map(((x, y)) => vec2(x, y))
  var twice_area = 0.0, moment = 0.0
  for i, corner in corners {
    next = corners[(i + 1) % corners.size]
    twice_area += corner.cross(next)
    moment += corner.cross(next) * (corner.x + next.x) / 3.0
  }

  rib.at(moment / twice_area)
}

// By Pappus's theorem, a section sweeps its area times the distance that its centre moves square to
// it. Round a bend, that isn't as far as the rib's middle moves.
fn expect_swept_weight(shape: Shape) {
  var volume = 0.0
  for arm in shape.arms {
    areas = arm.ribs.map(rib => polygon_area(rib.section.corners().map(((x, y)) => vec2(x, y))))
    for i in 0..arm_strips {
      (near, far) = (arm.ribs[i], arm.ribs[i + 1])
      moved = (section_centre(far) - section_centre(near)).cross((near.forward + far.forward) / 2.0)
      volume += (areas[i] + areas[i + 1]) / 2.0 * moved.abs()
    }
  }

  expect (Mass(shape).kilograms / (volume * 680e-9)).is_near(1.0, 0.0005)
}

test "a boomerang weighs what its sections add up to" (seed: Int, hand: Hand) {
  expect_swept_weight(Shape(any_genome(seed), birch, hand, miscut: each(0.0, -1.0, 1.0)))
}

test "a boomerang weighs what its sections sweep, where a sum along its middle is 0.5% out" {
  expect_swept_weight(Shape(any_genome(-17171822655418), birch, :left))
}

test "the mass is exactly that of its strips, weighed one at a time" (
  genome: Genome,
  plywood: Plywood,
  hand: Hand,
) {
  shape = Shape(genome, plywood, hand)
  var total = point_mass(0.0, vec2(0.0, 0.0))
  for arm in shape.arms {
    for i in 0..arm_strips {
      total += Strip { near: arm.ribs[i], far: arm.ribs[i + 1] }.mass()
    }
  }

  expect Mass(shape) == total * (plywood.density * metres_per_mm.powi(3))
}

// The underside's bevel is wider than the top's, so it takes away more wood than the top keeps.
test "a miscarved copy has its own weight and balance" (seed: Int) {
  drawn = Mass(Shape(any_genome(seed), birch, :right))
  deeper = Mass(Shape(any_genome(seed), birch, :right, miscut: 1.0))
  expect deeper.kilograms < drawn.kilograms and deeper.centre() != drawn.centre()
}
