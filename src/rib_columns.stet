// An arm's ribs with an array for each of their numbers, so that a loop over them can use vectors.
import vectors { vec2 }
import ./section { Bevel, Section }
import ./shape { Arm, Rib, arm_strips }

const column_count = 12

pub type RibColumns { columns: [[F64; arm_strips + 1]; column_count] }

pub fn RibColumns.new(arm: Arm) -> RibColumns {
  var columns = [[0.0; arm_strips + 1]; column_count]
  for i, rib in arm.ribs {
    Section { chord, thickness, nose, tail, undercut } = rib.section
    numbers = [
      rib.middle.x,
      rib.middle.y,
      rib.forward.x,
      rib.forward.y,
      chord,
      thickness,
      nose.width,
      nose.depth,
      tail.width,
      tail.depth,
      undercut.width,
      undercut.depth,
    ]

    for column in 0..column_count { columns[column][i] = numbers[column] }
  }

  RibColumns { columns }
}

pub inline fn RibColumns.rib(self, i: Int) -> Rib {
  require 0 <= i <= arm_strips

  Rib {
    middle: vec2(@columns[0][i], @columns[1][i]),
    forward: vec2(@columns[2][i], @columns[3][i]),
    section: Section {
      chord: @columns[4][i],
      thickness: @columns[5][i],
      nose: Bevel { width: @columns[6][i], depth: @columns[7][i] },
      tail: Bevel { width: @columns[8][i], depth: @columns[9][i] },
      undercut: Bevel { width: @columns[10][i], depth: @columns[11][i] },
    },
  }
}
