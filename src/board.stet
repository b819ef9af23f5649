// The offcut that a boomerang has to come out of, and the blank that it takes from it. Lengths are
// in millimetres.
import ./bounds { Bounds }
import ./shape { Point, Shape }

type LongSide = Int where 250 <= it <= 3000
type ShortSide = Int where 150 <= it <= 3000
pub data Board { longer: LongSide, shorter: ShortSide } where shorter <= longer

pub Board is Shown {
  fn text(self) -> Text { "{@longer}x{@shorter}" }
}

pub Board is FromText {
  misfit = "must be like 350x200, in whole millimetres, with the longer side from 250 to "
    + "3000 and the shorter at least 150"

  fn read(text: Str) -> Board? {
    (first, second) = text.cut('x')
    (a, b) = (try first.parse_digits(10), try (try second).parse_digits(10))
    Board { longer: try LongSide.of(max(a, b)), shorter: try ShortSide.of(min(a, b)) }
  }
}

// The smallest rectangle round the saw line, along the templates' grid, in whole millimetres.
pub data Blank { longer: Int, shorter: Int }

pub fn Blank.new(shape: Shape) -> Blank {
  sides = longer_first(shape)
  Blank { longer: Int(sides.x.ceil()), shorter: Int(sides.y.ceil()) }
}

// How far the saw line stretches along the grid, each way.
fn longer_first(shape: Shape) -> Point {
  extent = Bounds.around(shape.outline()).extent()
  Point { x: max(extent.x, extent.y), y: min(extent.x, extent.y) }
}

pub fn Board.has_room_for(self, blank: Blank) -> Bool {
  blank.longer <= @longer and blank.shorter <= @shorter
}

// What's left on the tighter side of a shape that was too big. With nothing, the floats' rounding
// could take the blank to the next millimetre.
const spare = 0.01

// Shrinks a shape until it fits, which takes one go at most.
pub fn Board.fit(self, take shape: Shape) -> Shape {
  var fitted = shape
  while not @has_room_for(Blank(fitted)) {
    sides = longer_first(fitted)
    fitted.shrink(min((F64(@longer) - spare) / sides.x, (F64(@shorter) - spare) / sides.y))
  }

  fitted
}
