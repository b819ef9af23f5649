import ./samples { any_genome, any_small_board, birch, middling, smallest_board }
import ./shape { Hand, Plywood }

// How far apart the saw line's furthest points are along the grid, with the longer way first.
fn measured(shape: Shape) -> List<F64> {
  points = shape.outline()
  [points.map(point => point.x).sorted(), points.map(point => point.y).sorted()]
    .map(places => places[places.size - 1] - places[0])
    .sorted()
    .reversed()
}

test "the blank is the saw line's size, rounded up" (seed: Int, hand: Hand) {
  shape = Shape(any_genome(seed), birch, hand)
  (blank, sides) = (Blank(shape), measured(shape))
  expect F64(blank.longer - 1) < sides[0] <= F64(blank.longer)
  expect F64(blank.shorter - 1) < sides[1] <= F64(blank.shorter)
}

const offcut = Board { longer: 350, shorter: 200 }

expect Board.read("350x200") == offcut and Board.read("200x350") == offcut
expect Board.read("150x250") == smallest_board
expect Board.read("3000x3000") == Board { longer: 3000, shorter: 3000 }

test "two sides are a board just if they're in range, in either order" {
  (a, b) = (each(0, 149, 150, 249, 250, 3000, 3001), each(0, 149, 150, 249, 250, 3000, 3001))
  is_allowed = 150 <= a <= 3000 and 150 <= b <= 3000 and (a >= 250 or b >= 250)
  expect (Board.read("{a}x{b}") is not none) == is_allowed
}

expect offcut.has_room_for(Blank { longer: 350, shorter: 200 })
expect not offcut.has_room_for(Blank { longer: 351, shorter: 100 })
expect not offcut.has_room_for(Blank { longer: 201, shorter: 201 })

test "a shape that fits is left alone, and any other only just fits" (
  seed: Int,
  hand: Hand,
  generated: Board,
) {
  board = each(generated, any_small_board(seed), smallest_board)
  shape = Shape(any_genome(seed), birch, hand)
  fitted = board.fit(shape)
  (before, after) = (measured(shape), measured(fitted))
  if before[0] <= F64(board.longer) and before[1] <= F64(board.shorter) {
    expect fitted == shape
  } else {
    expect 0.0 <= min(F64(board.longer) - after[0], F64(board.shorter) - after[1]) < 1.0
  }
}

test "a board that's just the blank's size is enough, and a millimetre less isn't" {
  shape = Shape(middling, birch, :right)
  Blank { longer, shorter } = Blank(shape)
  expect Board { longer, shorter }.fit(shape) == shape
  expect Blank(Board { longer: longer - 1, shorter }.fit(shape)).longer == longer - 1
  expect Blank(Board { longer, shorter: shorter - 1 }.fit(shape)).shorter == shorter - 1
}

test "the outline and the bevels' widths shrink by one factor, and nothing else does" (
  seed: Int,
  plywood: Plywood,
  hand: Hand,
) {
  shape = Shape(any_genome(seed), plywood, hand)
  fitted = any_small_board(seed).fit(shape)
  factor = measured(fitted)[0] / measured(shape)[0]
  expect factor <= 1.0 and fitted.scale.is_near(factor, 1e-9) and fitted.plywood == plywood

  outline = shape.outline()
  for i, point in fitted.outline() { expect (point - outline[i] * factor).length() < 1e-9 }
  for a, arm in fitted.arms {
    for i, rib in arm.ribs {
      (now, was) = (rib.section, shape.arms[a].ribs[i].section)
      expect now.thickness == was.thickness
      for (bevel, whole) in [
        (now.nose, was.nose),
        (now.tail, was.tail),
        (now.undercut, was.undercut),
      ] {
        expect bevel.width.is_near(whole.width * factor, 1e-9) and bevel.depth == whole.depth
      }
    }
  }
}
