// The family of shapes: two curved arms with round tips, joined at an elbow. A Shape is the one
// description of a boomerang, which both its flight and its templates are worked out from.
// Lengths are in millimetres, and the shape is seen from its bevelled top face.
import vectors { Vec2, vec2 }
import ./section { Bevel, Section, edge_thickness }

pub type Point = Vec2<F64>

// Seen from above, a right-handed boomerang spins anticlockwise, which is the positive direction.
pub table Hand | sign: F64 {
  right        | 1.0
  left         | -1.0
}

pub type Thickness = F64 where 2.0 <= it <= 25.0, "must be from 2 to 25 mm"
pub type Density = F64 where 100.0 <= it <= 1500.0, "must be from 100 to 1500 kg/m3"
pub data Plywood { thickness: Thickness, density: Density }

// What's bred, and its range. Lengths are in millimetres and angles in degrees. A hook curls an arm
// toward the other one. The nose and tail bevels are shares of the arm's width, and an undercut is
// a share of the depth that's carved from the leading edge.
pub table Gene | low: F64 | high: F64 {
  elbow_angle  | 60.0     | 130.0
  elbow_width  | 45.0     | 75.0
  length_a     | 160.0    | 300.0
  length_b     | 160.0    | 300.0
  waist_width  | 32.0     | 60.0
  tip_width_a  | 30.0     | 60.0
  tip_width_b  | 30.0     | 60.0
  hook         | -30.0    | 15.0
  nose         | 0.1      | 0.25
  tail_a       | 0.25     | 0.6
  tail_b       | 0.25     | 0.6
  undercut_a   | 0.0      | 0.6
  undercut_b   | 0.0      | 0.6
}

pub const gene_count = 13

// How far each gene is through its range.
pub type Share = F64 where 0.0 <= it <= 1.0
pub data Genome { shares: [Share; gene_count] }

pub fn Genome.value(self, gene: Gene) -> F64 { mix(gene.low, gene.high, @shares[Int(gene)]) }

// Unlike `==`, this tells 0 from -0, so that the two are sure to give the same bits in any formula.
pub fn Genome.is_exactly(self, other: Genome) -> Bool {
  claim result == identical(self, other)

  for i in 0..gene_count {
    if @shares[i].bits() != other.shares[i].bits() { return false }
  }

  true
}

// A line across an arm, and the section there. `forward` is a unit vector toward the leading edge.
pub data Rib { middle: Point, forward: Point, section: Section }

// The point that's `distance` back from the leading edge.
pub inline fn Rib.at(self, distance: F64) -> Point {
  @middle + @forward * (@section.chord / 2.0 - distance)
}

pub fn Rib.leading(self) -> Point { @at(0.0) }
pub fn Rib.trailing(self) -> Point { @at(@section.chord) }

// A strip is the wood between two ribs.
pub const shaft_strips = 40
const tip_strips = 8
pub const arm_strips = shaft_strips + tip_strips

// An arm's ribs run from the middle of the elbow to its tip.
pub data Arm { ribs: List<Rib> } where ribs.size == arm_strips + 1

// `scale` is the share that it has of the size that its genes give.
pub data Shape { arms: [Arm; 2], plywood: Plywood, scale: F64 = 1.0 }

// A `miscut` makes a miscarved copy, whose underside bevels are that much deeper.
pub fn Shape.new(genome: Genome, plywood: Plywood, hand: Hand, miscut: F64 = 0.0) -> Shape {
  a = ArmPlan {
    side: 1.0,
    length: genome.value(:length_a),
    tip_width: genome.value(:tip_width_a),
    tail: genome.value(:tail_a),
    undercut: genome.value(:undercut_a),
    miscut,
  }

  b = ArmPlan {
    side: -1.0,
    length: genome.value(:length_b),
    tip_width: genome.value(:tip_width_b),
    tail: genome.value(:tail_b),
    undercut: genome.value(:undercut_b),
    miscut,
  }

  Shape { arms: [a.grow(genome, plywood, hand), b.grow(genome, plywood, hand)], plywood }
}

// Scales the outline and the bevels' widths. The thickness and the bevels' depths stay.
pub fn Shape.shrink(edit self, factor: F64) {
  @scale *= factor
  for edit arm in @arms {
    for edit rib in arm.ribs {
      rib.middle *= factor
      rib.section.chord *= factor
      rib.section.nose.width *= factor
      rib.section.tail.width *= factor
      rib.section.undercut.width *= factor
    }
  }
}

pub fn Shape.is_shrunk(self) -> Bool { @scale < 1.0 }

// The corners of the line to saw along, in order.
pub fn Shape.outline(self) -> List<Point> {
  var points = List<Point>()
  for arm in @arms {
    for rib in arm.ribs { points.push(rib.trailing()) }

    // At the elbow, this arm's leading edge becomes the other's trailing edge.
    for rib in reverse arm.ribs[1..] { points.push(rib.leading()) }
  }

  points
}

// Over this distance from the middle of the elbow, an arm bends and its bevels take their form.
const elbow_length = 100.0

// Both top bevels have this share of the width where the arms meet, so that they join up.
const elbow_bevel = 0.2
const undercut_width = 0.3

// The genes that differ between the arms, and any miscut. `side` is the sign of y on a right-handed
// shape's arm.
data ArmPlan { side: F64, length: F64, tip_width: F64, tail: F64, undercut: F64, miscut: F64 }

// The elbow's middle is at the origin, and both arms bend toward positive x.
fn ArmPlan.grow(self, genome: Genome, plywood: Plywood, hand: Hand) -> Arm {
  side = @side * hand.sign
  stride = @length / F64(shaft_strips)
  var ribs = List<Rib>(), middle = vec2(0.0, 0.0)
  for i in 0..=shaft_strips {
    distance = stride * F64(i)
    section = @section(genome, plywood, distance, @width(genome, distance))
    ribs.push(rib_across(middle, @heading(genome, side, distance), section, hand))
    middle += @heading(genome, side, distance + stride / 2.0) * stride
  }

  // The tip is a half circle, cut just short so that its last rib still has some width.
  end = ribs[shaft_strips].middle
  heading = @heading(genome, side, @length)
  for i in 1..=tip_strips {
    angle = (90.0 * F64(i) / (F64(tip_strips) + 0.5)).to_radians()
    section = @section(genome, plywood, @length, @tip_width * angle.cos())
    ribs.push(rib_across(end + heading * (@tip_width / 2.0 * angle.sin()), heading, section, hand))
  }

  Arm { ribs }
}

fn rib_across(middle: Point, heading: Point, section: Section, hand: Hand) -> Rib {
  Rib { middle, forward: vec2(-heading.y, heading.x) * hand.sign, section }
}

// The direction of the arm's centre line, at a distance along it.
fn ArmPlan.heading(self, genome: Genome, side: F64, distance: F64) -> Point {
  unbent = max(1.0 - distance / elbow_length, 0.0).powi(2)
  bend = (90.0 - genome.value(:elbow_angle) / 2.0) * (1.0 - unbent)
  angle = (bend + genome.value(:hook) * (distance / @length).powi(3)).to_radians()
  vec2(angle.sin(), side * angle.cos())
}

fn ArmPlan.width(self, genome: Genome, distance: F64) -> F64 {
  halves = 2.0 * distance / @length
  waist = genome.value(:waist_width)
  if halves < 1.0 {
    mix(genome.value(:elbow_width), waist, ease(halves))
  } else {
    mix(waist, @tip_width, ease(halves - 1.0))
  }
}

fn ArmPlan.section(self, genome: Genome, plywood: Plywood, distance: F64, chord: F64) -> Section {
  formed = ease(min(distance / elbow_length, 1.0))
  carved = plywood.thickness - edge_thickness
  below = (carved * @undercut + @miscut).clamp(0.0, carved) * formed
  Section {
    chord,
    thickness: plywood.thickness,
    nose: Bevel {
      width: chord * mix(elbow_bevel, genome.value(:nose), formed),
      depth: carved - below,
    },
    tail: Bevel { width: chord * mix(elbow_bevel, @tail, formed), depth: carved },
    undercut: Bevel { width: chord * undercut_width * formed, depth: below },
  }
}

fn mix(from: F64, to: F64, share: F64) -> F64 { from + (to - from) * share }

// Goes from 0 to 1 as `share` does, and is level at both ends.
fn ease(share: F64) -> F64 { share * share * (3.0 - 2.0 * share) }
