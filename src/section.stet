// The cross-section of an arm: a rectangle of plywood with three bevels cut from it. Lengths are in
// millimetres, and are measured back from the leading edge.
//
//          nose  ______________    tail
//             .-'              `--..__
//            |                        `--.
//             `--..______________________|
//          undercut

// The wood that's left standing at each edge, since plywood splinters if it's carved to nothing.
pub const edge_thickness = 1.0

// A flat cut that's `depth` deep at the edge, and runs out `width` in from it.
pub data Bevel { width: F64, depth: F64 }

pub data Section {
  chord: F64,
  thickness: F64,
  nose: Bevel,      // on top of the leading edge
  tail: Bevel,      // on top of the trailing edge
  undercut: Bevel,  // below the leading edge
}

// The section's corners in order, each as its distance from the leading edge and its height.
pub fn Section.corners(self) -> List<(F64, F64)> {
  [
    (0.0, @undercut.depth),
    (0.0, @thickness - @nose.depth),
    (@nose.width, @thickness),
    (@chord - @tail.width, @thickness),
    (@chord, @thickness - @tail.depth),
    (@chord, 0.0),
    (@undercut.width, 0.0),
  ]
}
