// The offcut that a boomerang has to come out of, and the blank that it takes from it. Lengths are
// in millimetres.
import ./bounds { Bounds }
import ./shape { Point, Shape }

type LongSide = Int where 250 <= it <= 3000
type ShortSide = Int where 150 <= it <= 3000
pub data Board { longer: LongSide, shorter: ShortSide } where shorter <= longer

pub Board is Shown {
  fn text(self) -> Text { "{@longer}x{@shorter}" }
}

pub Board is FromText {
  misfit = "must be like 350x200, in whole millimetres, with the longer side from 250 to "
    + "3000 and the shorter at least 150"

  fn read(text: Str) -> Board? {
    (first, second) = text.cut('x')
    (a, b) = (try first.parse_digits(10), try (try second).parse_digits(10))
    Board { longer: try LongSide.of(max(a, b)), shorter: try ShortSide.of(min(a, b)) }
  }
}

// The smallest rectangle round the saw line, along the templates' grid, in whole millimetres.
pub data Blank { longer: Int, shorter: Int }

pub fn Blank.new(shape: Shape) -> Blank {
  claim are_within(shape.outline(), result.longer, result.shorter)
    or are_within(shape.outline(), result.shorter, result.longer)

  bounds = Bounds.on_bench(shape.outline())
  (width, height) = (rounded_up(bounds.extent().x), rounded_up(bounds.extent().y))
  prove are_within(shape.outline(), width, height)
  Blank { longer: max(width, height), shorter: min(width, height) }
}

// The limit is that of a shape on the bench.
fn rounded_up(length: F64) -> Int {
  proved require 0.0 <= length <= 2000.0
  claim 0 <= result <= 2000 and length <= F64(result)

  Int(length.ceil())
}

// No two of the points are further apart than this, across the grid or up it.
spec fn are_within(points: [Point], width: Int, height: Int) -> Bool {
  0 <= width <= 2000 and 0 <= height <= 2000 and every a in points {
    every b in points { a.x - b.x <= F64(width) and a.y - b.y <= F64(height) }
  }
}

pub fn Board.has_room_for(self, blank: Blank) -> Bool {
  blank.longer <= @longer and blank.shorter <= @shorter
}

// What's left on the tighter side of a shape that was too big. With nothing, the floats' rounding
// could take the blank to the next millimetre.
const spare = 0.01

// Shrinks a shape if it's too big.
pub fn Board.fit(self, take shape: Shape) -> Shape {
  claim never panics  // The search's claims need every genome to have a shape.

  extent = Bounds.around(shape.outline()).extent()
  (length, breadth) = (max(extent.x, extent.y), min(extent.x, extent.y))
  (longer, shorter) = (F64(@longer), F64(@shorter))
  var fitted = shape
  if length > longer or breadth > shorter {
    fitted.shrink(min((longer - spare) / length, (shorter - spare) / breadth))
  }

  fitted
}
