// Estimates how a carved section behaves in the air. Lift and pitching moment come from
// thin-airfoil theory. The drag and the corrections are rules of thumb for small, rough sections.
import math { pi }
import ./section { Bevel, Section, edge_thickness }

// Coefficients with the air parallel to the flat underside. For part of each turn the air can meet
// the trailing edge first, and then the `reverse` ones apply.
pub data Airfoil {
  lift: F64,
  reverse_lift: F64,
  drag: F64,
  reverse_drag: F64,
  moment: F64,  // About the middle of the chord, and positive if it raises the leading edge.
}

// The share of the theory's lift that a short, slow wing achieves.
const efficiency = 0.7
const skin_drag = 0.02

// The lift coefficient that's gained per radian of attack.
pub const lift_slope = 2.0 * pi * efficiency

pub fn Airfoil.new(section: Section) -> Airfoil {
  Section { chord, nose, tail, undercut, .. } = section

  // A cut from below bends the camber line the opposite way to a cut from above.
  front = camber(nose, chord) - camber(undercut, chord)
  back = camber(tail, chord)
  blunt_front = (edge_thickness + blunt_height(nose) + blunt_height(undercut)) / chord
  blunt_back = (edge_thickness + blunt_height(tail)) / chord
  Airfoil {
    lift: efficiency * (front.upwind_lift + back.downwind_lift),
    reverse_lift: efficiency * (back.upwind_lift + front.downwind_lift),
    drag: drag(blunt_front, blunt_back),
    reverse_drag: drag(blunt_back, blunt_front),
    moment: efficiency * (back.moment - front.moment),
  }
}

// What one top bevel adds. Its moment pushes its own edge down.
data Camber { upwind_lift: F64, downwind_lift: F64, moment: F64 }
Camber is vector

// The camber line has half of a bevel's slope, so the theory's integrals have closed forms. As is
// usual there, a place on the chord is given by an angle.
fn camber(bevel: Bevel, chord: F64) -> Camber {
  if bevel.width == 0.0 {
    return Camber { upwind_lift: 0.0, downwind_lift: 0.0, moment: 0.0 }
  }

  slope = bevel.depth / bevel.width * (1.0 - bluntness(bevel))
  angle = (1.0 - 2.0 * bevel.width / chord).acos()
  Camber {
    upwind_lift: slope * (angle.sin() - angle),
    downwind_lift: slope * (angle.sin() + angle),
    moment: slope * (angle - angle.sin() * angle.cos()) / 4.0,
  }
}

// The air follows a gentle bevel, which gives 0, and breaks away from a square one, which gives 1.
fn bluntness(bevel: Bevel) -> F64 {
  if bevel.depth == 0.0 { return 0.0 }
  bevel.depth.powi(2) / (bevel.depth.powi(2) + bevel.width.powi(2))
}

fn blunt_height(bevel: Bevel) -> F64 { bevel.depth * bluntness(bevel) }

fn drag(blunt_upwind: F64, blunt_downwind: F64) -> F64 {
  skin_drag + 0.2 * blunt_upwind + 0.4 * blunt_downwind
}
