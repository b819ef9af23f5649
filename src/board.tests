import ./samples { any_genome, birch }
import ./shape { Hand }

// How far apart the saw line's furthest points are along the grid, with the longer way first.
fn measured(shape: Shape) -> List<F64> {
  points = shape.outline()
  [points.map(point => point.x).sorted(), points.map(point => point.y).sorted()]
    .map(places => places[places.size - 1] - places[0])
    .sorted()
    .reversed()
}

test "the blank is the saw line's size, rounded up" (seed: Int, hand: Hand) {
  shape = Shape(any_genome(seed), birch, hand)
  (blank, sides) = (Blank(shape), measured(shape))
  expect F64(blank.longer - 1) < sides[0] <= F64(blank.longer)
  expect F64(blank.shorter - 1) < sides[1] <= F64(blank.shorter)
}

const offcut = Board { longer: 350, shorter: 200 }

expect offcut.has_room_for(Blank { longer: 350, shorter: 200 })
expect not offcut.has_room_for(Blank { longer: 351, shorter: 100 })
expect not offcut.has_room_for(Blank { longer: 201, shorter: 201 })
