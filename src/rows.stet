// Numbers and vectors that have a value for each lane. Each operation is a short loop, which
// becomes a vector instruction once it's inlined in a `simd fn`.
import masks
import vectors { Vec3 }

pub const lane_count = 16
pub type Lane = Int where 0 <= it < lane_count

pub data Row { lanes: [F32; lane_count] }
pub Row is vector

pub inline fn splat(value: F32) -> Row { Row { lanes: [value; lane_count] } }

inline fn row_of(value: fn(Lane) -> F32) -> Row {
  var lanes = [F32(0); lane_count]
  for k in 0..lane_count { lanes[k] = value(k) }
  Row { lanes }
}

pub inline fn Row.times(self, other: Row) -> Row { row_of(k => @lanes[k] * other.lanes[k]) }
pub inline fn Row.over(self, other: Row) -> Row { row_of(k => @lanes[k] / other.lanes[k]) }
pub inline fn Row.sqrt(self) -> Row { row_of(k => @lanes[k].sqrt()) }
pub inline fn Row.abs(self) -> Row { row_of(k => @lanes[k].abs()) }

// In each lane, this is `if a < b { yes } else { no }`.
pub inline fn if_less(a: Row, b: Row, yes: Row, no: Row) -> Row {
  row_of(k => if a.lanes[k] < b.lanes[k] { yes.lanes[k] } else { no.lanes[k] })
}

pub inline fn any_less(a: Row, b: Row) -> Bool {
  claim result == any k in 0..lane_count { a.lanes[k] < b.lanes[k] }

  masks.bitmask_x16(k => a.lanes[k] < b.lanes[k]) != 0
}

pub data Vectors { x: Row, y: Row, z: Row }
pub Vectors is vector

pub inline fn Vectors.scale(self, by: Row) -> Vectors {
  claim every k in 0..lane_count { identical(result.lane(k), @lane(k) * by.lanes[k]) }

  Vectors { x: @x * by, y: @y * by, z: @z * by }
}

pub inline fn Vectors.dot(self, b: Vectors) -> Row {
  claim every k in 0..lane_count { identical(result.lanes[k], @lane(k).dot(b.lane(k))) }

  @x * b.x + @y * b.y + @z * b.z
}

pub inline fn Vectors.cross(self, b: Vectors) -> Vectors {
  claim every k in 0..lane_count { identical(result.lane(k), @lane(k).cross(b.lane(k))) }

  Vectors { x: @y * b.z - @z * b.y, y: @z * b.x - @x * b.z, z: @x * b.y - @y * b.x }
}

pub inline fn Vectors.if_less(a: Row, b: Row, yes: Vectors, no: Vectors) -> Vectors {
  Vectors {
    x: if_less(a, b, yes.x, no.x),
    y: if_less(a, b, yes.y, no.y),
    z: if_less(a, b, yes.z, no.z),
  }
}

pub fn Vectors.lane(self, k: Lane) -> Vec3<F32> {
  Vec3 { x: @x.lanes[k], y: @y.lanes[k], z: @z.lanes[k] }
}

pub fn Vectors.set_lane(edit self, k: Lane, value: Vec3<F32>) {
  @x.lanes[k] = value.x
  @y.lanes[k] = value.y
  @z.lanes[k] = value.z
}

pub const zeros = splat(0.0)
pub const zero_vectors = Vectors { x: zeros, y: zeros, z: zeros }
