// Reduces a shape to what its flight depends on: its mass, its inertia and its blade elements.
// A Body is in SI units. It has the shape's axes, with the balance point as its origin.
import vectors { vec2 }
import cpu/simd512
import ./airfoil { Airfoil }
import ./rib_columns { RibColumns }
import ./shape { Arm, Point, Rib, Shape, arm_strips }

const air_density = 1.2
const metres_per_mm = 0.001

const arm_elements = 6
const element_strips = arm_strips / arm_elements
pub const element_count = 2 * arm_elements

// A short length of an arm, which flies as a small wing. T is a number, or one for each lane.
pub data Element<T> {
  x: T,
  y: T,
  forward_x: T,  // These are a unit vector toward the leading edge.
  forward_y: T,
  lever: T,     // The torque about z of a unit push toward the leading edge.
  air_load: T,  // Half of the air's density, times the element's area.
  chord: T,
  lift: T,  // From here on, these are an Airfoil's coefficients.
  reverse_lift: T,
  drag: T,
  reverse_drag: T,
  moment: T,
}

// The inverses of the mass and of the inertia tensor, which turn a push into motion.
pub data Mobility<T> { linear: T, xx: T, xy: T, yy: T, zz: T }

pub data Body { mobility: Mobility<F32>, elements: [Element<F32>; element_count] }

pub fn Body.new(shape: Shape) -> Body {
  mass = Mass(shape)
  centre = mass.centre()

  // The plywood is thin enough to count as flat, so its inertia about z is the sum of the others.
  unit = metres_per_mm * metres_per_mm
  about_x = (mass.yy - mass.kilograms * centre.y * centre.y) * unit
  about_y = (mass.xx - mass.kilograms * centre.x * centre.x) * unit
  product = (mass.xy - mass.kilograms * centre.x * centre.y) * unit
  determinant = about_x * about_y - product * product
  mobility = Mobility {
    linear: F32(1.0 / mass.kilograms),
    xx: F32(about_y / determinant),
    xy: F32(product / determinant),
    yy: F32(about_x / determinant),
    zz: F32(1.0 / (about_x + about_y)),
  }

  var elements = [element_at(shape.arms[0], 0, centre); element_count]
  for i in 1..element_count {
    elements[i] = element_at(shape.arms[i / arm_elements], i % arm_elements, centre)
  }

  Body { mobility, elements }
}

fn element_at(arm: Arm, index: Int, centre: Point) -> Element<F32> {
  first = index * element_strips
  var area = 0.0, weighted = vec2(0.0, 0.0)
  for i in first..first + element_strips {
    strip = Strip { near: arm.ribs[i], far: arm.ribs[i + 1] }
    area += strip.area_at(0.5)
    weighted += strip.point_at(0.5) * strip.area_at(0.5)
  }

  place = (weighted / area - centre) * metres_per_mm
  rib = arm.ribs[first + element_strips / 2]
  foil = Airfoil(rib.section)
  (x, y) = (F32(place.x), F32(place.y))
  (forward_x, forward_y) = (F32(rib.forward.x), F32(rib.forward.y))
  Element {
    x,
    y,
    forward_x,
    forward_y,
    lever: x * forward_y - y * forward_x,
    air_load: F32(air_density / 2.0 * area * metres_per_mm * metres_per_mm),
    chord: F32(rib.section.chord * metres_per_mm),
    lift: F32(foil.lift),
    reverse_lift: F32(foil.reverse_lift),
    drag: F32(foil.drag),
    reverse_drag: F32(foil.reverse_drag),
    moment: F32(foil.moment),
  }
}

// A mass, and its first and second moments about the shape's origin, with lengths in millimetres.
pub data Mass { kilograms: F64, first: Point, xx: F64, xy: F64, yy: F64 }
Mass is vector

pub fn Mass.new(shape: Shape) -> Mass {
  var total = point_mass(0.0, vec2(0.0, 0.0))
  for arm in shape.arms { total.add_arm(arm) }

  total * (shape.plywood.density * metres_per_mm.powi(3))
}

// The strips are weighed side by side in vectors, which takes an array for each number that goes
// in or comes out. They're still added up in order.
simd fn Mass.add_arm(edit self, arm: Arm) {
  simd512.enable()
  ribs = RibColumns(arm)
  var kilograms = [0.0; arm_strips], x = [0.0; arm_strips], y = [0.0; arm_strips]
  var xx = [0.0; arm_strips], xy = [0.0; arm_strips], yy = [0.0; arm_strips]
  for i in 0..arm_strips {
    mass = Strip { near: ribs.rib(i), far: ribs.rib(i + 1) }.mass()
    (kilograms[i], x[i], y[i]) = (mass.kilograms, mass.first.x, mass.first.y)
    (xx[i], xy[i], yy[i]) = (mass.xx, mass.xy, mass.yy)
  }

  for i in 0..arm_strips {
    self += Mass {
      kilograms: kilograms[i],
      first: vec2(x[i], y[i]),
      xx: xx[i],
      xy: xy[i],
      yy: yy[i],
    }
  }
}

// The balance point, in the shape's own coordinates.
pub fn Mass.centre(self) -> Point { @first / @kilograms }

inline fn point_mass(kilograms: F64, at: Point) -> Mass {
  Mass { kilograms: 1.0, first: at, xx: at.x * at.x, xy: at.x * at.y, yy: at.y * at.y } * kilograms
}

// The wood between two ribs. A `share` of it is 0 at the leading edge and 1 at the trailing edge.
data Strip { near: Rib, far: Rib }

inline fn Strip.ends_at(self, share: F64) -> (Point, Point) {
  (@near.at(share * @near.section.chord), @far.at(share * @far.section.chord))
}

inline fn Strip.point_at(self, share: F64) -> Point {
  (near, far) = @ends_at(share)
  (near + far) / 2.0
}

// The area that it would have if it were all as long as it is there. It's longer outside a bend.
inline fn Strip.area_at(self, share: F64) -> F64 {
  (near, far) = @ends_at(share)
  (far - near).cross(@point_at(1.0) - @point_at(0.0)).abs()
}

// Its mass at a density of 1, which is that of the uncut plywood less a wedge for each bevel.
inline fn Strip.mass(self) -> Mass {
  (a, b) = (@near.section, @far.section)
  var mass = @wedge(0.0, 1.0, a.thickness) + @wedge(1.0, 0.0, a.thickness)
  for (edge, near, far) in [
    (0.0, a.nose, b.nose),
    (0.0, a.undercut, b.undercut),
    (1.0, a.tail, b.tail),
  ] {
    width = (near.width + far.width) / (a.chord + b.chord)
    mass -= @wedge(edge, (edge - width).abs(), (near.depth + far.depth) / 2.0)
  }

  mass
}

// These two points integrate any cubic from 0 to 1 exactly.
const gauss_points = [0.21132486540518713, 0.7886751345948129]

// A wedge that's `depth` deep at the share `from`, and runs out at `to`.
inline fn Strip.wedge(self, from: F64, to: F64, depth: F64) -> Mass {
  var mass = point_mass(0.0, vec2(0.0, 0.0))
  for along in gauss_points {
    share = from + (to - from) * along
    volume = @area_at(share) * (to - from).abs() / 2.0 * depth * (1.0 - along)
    mass += point_mass(volume, @point_at(share))
  }

  mass
}
