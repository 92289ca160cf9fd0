// Exact geometry on the sheet of paper. Every coordinate is a whole number of tenths of a
// millimeter, so whether two pieces of line meet never depends on rounding.
part geometry_lemmas

pub const units_per_centimeter = 100
pub const units_per_meter = 100 * units_per_centimeter

pub const sheet_width = 6000
pub const sheet_height = 7500

pub type X = Int where 0 <= it <= sheet_width
pub type Y = Int where 0 <= it <= sheet_height
pub data Point { x: X, y: Y }

// A rectangle, with its edges.
pub data Area { left: Int, top: Int, right: Int, bottom: Int }

pub fn Area.around(center: Point, reach: u16) -> Area { Area.spanning(center, center).grown(reach) }

pub fn Area.spanning(a: Point, b: Point) -> Area {
  Area { left: min(a.x, b.x), top: min(a.y, b.y), right: max(a.x, b.x), bottom: max(a.y, b.y) }
}

pub fn Area.has(self, point: Point) -> Bool {
  @left <= point.x <= @right and @top <= point.y <= @bottom
}

pub fn Area.including(self, point: Point) -> Area {
  Area {
    left: min(@left, point.x),
    top: min(@top, point.y),
    right: max(@right, point.x),
    bottom: max(@bottom, point.y),
  }
}

pub fn Area.grown(self, margin: u16) -> Area {
  Area {
    left: @left - margin,
    top: @top - margin,
    right: @right + margin,
    bottom: @bottom + margin,
  }
}

pub fn Area.overlap(self, other: Area) -> Area {
  Area {
    left: max(@left, other.left),
    top: max(@top, other.top),
    right: min(@right, other.right),
    bottom: min(@bottom, other.bottom),
  }
}

// Whether the straight piece from a to b lies wholly beyond one of this area's edges.
pub fn Area.is_missed_by(self, a: Point, b: Point) -> Bool {
  (a.x < @left and b.x < @left)
    or (a.x > @right and b.x > @right)
    or (a.y < @top and b.y < @top)
    or (a.y > @bottom and b.y > @bottom)
}

// This is positive if c is on one side of the line through a and b, negative if it's on the other,
// and zero if it's on the line.
pub fn side(a: Point, b: Point, c: Point) -> Int {
  (b.x - a.x) * (c.y - a.y) - (b.y - a.y) * (c.x - a.x)
}

fn are_on_one_side(a: Point, b: Point, c: Point, d: Point) -> Bool {
  (side(a, b, c) > 0 and side(a, b, d) > 0) or (side(a, b, c) < 0 and side(a, b, d) < 0)
}

// Whether the pieces from a to b and from c to d have no point in common. Touching counts as
// meeting.
pub fn are_apart(a: Point, b: Point, c: Point, d: Point) -> Bool {
  Area.spanning(a, b).is_missed_by(c, d)
    or are_on_one_side(a, b, c, d)
    or are_on_one_side(c, d, a, b)
}

// Whether a line from a to b, and on to c, goes back over itself.
pub fn doubles_back(a: Point, b: Point, c: Point) -> Bool {
  side(a, b, c) == 0 and (a.x - b.x) * (c.x - b.x) + (a.y - b.y) * (c.y - b.y) > 0
}

pub fn squared_distance(a: Point, b: Point) -> Int {
  (a.x - b.x) * (a.x - b.x) + (a.y - b.y) * (a.y - b.y)
}

// A straight piece costs its length, rounded up.
pub fn ink_between(a: Point, b: Point) -> Int {
  claim 0 <= result <= sheet_width + sheet_height
  spec by_pythagoras = (b.x - a.x) * (b.x - a.x) + (b.y - a.y) * (b.y - a.y)
  claim result * result >= by_pythagoras
  claim result == 0 or (result - 1) * (result - 1) < by_pythagoras

  squared = squared_distance(a, b)
  root = squared.isqrt()
  if root * root == squared { root } else { root + 1 }
}
