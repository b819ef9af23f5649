const uncut = Bevel { width: 0.0, depth: 0.0 }
const plank = Section { chord: 50.0, thickness: 6.0, nose: uncut, tail: uncut, undercut: uncut }

const usual = Section {
  ..plank,
  nose: Bevel { width: 8.0, depth: 5.0 },
  tail: Bevel { width: 20.0, depth: 5.0 },
}

expect Airfoil(plank).lift == 0.0
expect Airfoil(plank).moment == 0.0
expect Airfoil(usual).drag < Airfoil(usual).reverse_drag

test "a shallow roof has the textbook's lift, which is eight times its camber" {
  half = Bevel { width: 25.0, depth: 0.1 }
  roof = Airfoil(Section { ..plank, nose: half, tail: half })
  expect (roof.lift / efficiency).is_near(8.0 * 0.05 / 50.0, 1e-6)
  expect roof.reverse_lift == roof.lift
  expect roof.moment == 0.0
}

test "a section that's carved into a tilted plate lifts as one, at a quarter of its chord" {
  half = Bevel { width: 25.0, depth: 0.1 }
  plate = Airfoil(Section { ..plank, undercut: half, tail: half })
  expect plate.lift.is_near(lift_slope * 0.002, 1e-6)
  expect plate.reverse_lift.is_near(-plate.lift, 1e-9)
  expect plate.moment.is_near(plate.lift / 4.0, 1e-9)
}
