import vectors { vec2 }
import ./shape { Point }

// An upright rectangle.
pub data Bounds { low: Point, high: Point }

pub fn Bounds.around(points: [Point]) -> Bounds {
  require points.size > 0

  // If any point isn't a number, then neither are the bounds.
  claim if result.holds(result.low) {
    every point in points { result.holds(point) }
  }

  var low = points[0], high = points[0]
  for point in points {
    low = vec2(min(low.x, point.x), min(low.y, point.y))
    high = vec2(max(high.x, point.x), max(high.y, point.y))
  }

  Bounds { low, high }
}

// The genes' ranges keep every shape well inside this.
pub const bench = Bounds { low: vec2(-1000.0, -1000.0), high: vec2(1000.0, 1000.0) }

// The bounds of a shape's outline, with the limits that proofs about their floats need.
pub fn Bounds.on_bench(outline: [Point]) -> Bounds {
  claim bench.holds(result.low) and bench.holds(result.high) and result.holds(result.low)
  claim every point in outline { result.holds(point) }

  bounds = Bounds.around(outline)
  if not (bench.holds(bounds.low) and bench.holds(bounds.high) and bounds.holds(bounds.low)) {
    panic("a shape fits on the bench")
  }

  bounds
}

pub fn Bounds.holds(self, point: Point) -> Bool {
  @low.x <= point.x <= @high.x and @low.y <= point.y <= @high.y
}

pub fn Bounds.overlaps(self, other: Bounds) -> Bool {
  @low.x < other.high.x
    and other.low.x < @high.x
    and @low.y < other.high.y
    and other.low.y < @high.y
}

pub fn Bounds.extent(self) -> Point { @high - @low }

// This allows for rounding, which is far finer than a printer.
pub spec fn Bounds.has_size(self, size: Point) -> Bool {
  (@extent().x - size.x).abs() <= 1e-6 and (@extent().y - size.y).abs() <= 1e-6
}

pub fn Bounds.middle(self) -> Point { (@low + @high) / 2.0 }

pub fn Bounds.corners(self) -> [Point; 4] {
  [@low, vec2(@high.x, @low.y), @high, vec2(@low.x, @high.y)]
}

pub fn Bounds.padded(self, by: F64) -> Bounds {
  Bounds { low: @low - vec2(by, by), high: @high + vec2(by, by) }
}

// The lines across it at each multiple of `spacing`.
pub fn Bounds.grid(self, spacing: F64) -> List<[Point; 2]> {
  multiples(spacing, @low.x, @high.x).map(x => [vec2(x, @low.y), vec2(x, @high.y)])
    + multiples(spacing, @low.y, @high.y).map(y => [vec2(@low.x, y), vec2(@high.x, y)])
}

fn multiples(unit: F64, low: F64, high: F64) -> List<F64> {
  var found = List<F64>()
  for i in Int((low / unit).ceil())..=Int((high / unit).floor()) { found.push(F64(i) * unit) }
  found
}

// The largest scale at which it fits in `room`.
pub fn Bounds.scale_into(self, room: Point) -> F64 {
  min(room.x / @extent().x, room.y / @extent().y)
}

expect Bounds.around([vec2(1.0, 5.0), vec2(3.0, -1.0)]).padded(1.0)
  == Bounds { low: vec2(0.0, -2.0), high: vec2(4.0, 6.0) }

expect multiples(5.0, -6.0, 10.0) == [-5.0, 0.0, 5.0, 10.0]
