import ./geometry { Point, sheet_height, sheet_width }

// A position or a direction that needn't be exact, with y pointing down.
pub data Vector { x: F64 = 0.0, y: F64 = 0.0 }
pub Vector is vector

pub fn Vector.of(point: Point) -> Vector { Vector { x: F64(point.x), y: F64(point.y) } }

pub fn Vector.at_angle(angle: F64) -> Vector { Vector { x: angle.cos(), y: angle.sin() } }

// The nearest point that's on the sheet.
pub fn Vector.point(self) -> Point {
  Point {
    x: @x.round().to_int_clamped(0, sheet_width),
    y: @y.round().to_int_clamped(0, sheet_height),
  }
}

pub fn Vector.dot(self, other: Vector) -> F64 { @x * other.x + @y * other.y }

pub fn Vector.length(self) -> F64 { @dot(self).sqrt() }

pub fn Vector.limited_to(self, length: F64) -> Vector {
  if @length() <= length { self } else { self * (length / @length()) }
}

pub fn Vector.turned(self, angle: F64) -> Vector {
  (sin, cos) = (angle.sin(), angle.cos())
  Vector { x: @x * cos - @y * sin, y: @x * sin + @y * cos }
}

// The place on the straight piece from a to b that's nearest to this one.
pub fn Vector.nearest_on(self, a: Vector, b: Vector) -> Vector {
  along = b - a
  if along.dot(along) == 0.0 { return a }
  a + along * ((self - a).dot(along) / along.dot(along)).clamp(0.0, 1.0)
}
