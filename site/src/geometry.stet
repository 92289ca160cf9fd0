// Exact geometry on the sheet of paper. Every coordinate is a whole number of tenths of a
// millimeter, so whether two pieces of line meet never depends on rounding.

pub const sheet_width = 6000
pub const sheet_height = 7500

pub type X = Int where 0 <= it <= sheet_width
pub type Y = Int where 0 <= it <= sheet_height
pub data Point { x: X, y: Y }

// A rectangle, with its edges.
pub data Area { left: Int, top: Int, right: Int, bottom: Int }

pub fn Area.around(center: Point, reach: u16) -> Area {
  Area {
    left: center.x - reach,
    top: center.y - reach,
    right: center.x + reach,
    bottom: center.y + reach,
  }
}

pub fn Area.spanning(a: Point, b: Point) -> Area {
  Area { left: min(a.x, b.x), top: min(a.y, b.y), right: max(a.x, b.x), bottom: max(a.y, b.y) }
}

pub fn Area.has(self, point: Point) -> Bool {
  @left <= point.x <= @right and @top <= point.y <= @bottom
}

// Whether the straight piece from a to b lies wholly beyond one of this area's edges.
pub fn Area.is_missed_by(self, a: Point, b: Point) -> Bool {
  (a.x < @left and b.x < @left)
    or (a.x > @right and b.x > @right)
    or (a.y < @top and b.y < @top)
    or (a.y > @bottom and b.y > @bottom)
}

// This is positive if c is on one side of the line through a and b, negative if it's on the other,
// and zero if it's on the line.
fn side(a: Point, b: Point, c: Point) -> Int {
  (b.x - a.x) * (c.y - a.y) - (b.y - a.y) * (c.x - a.x)
}

fn are_on_one_side(a: Point, b: Point, c: Point, d: Point) -> Bool {
  (side(a, b, c) > 0 and side(a, b, d) > 0) or (side(a, b, c) < 0 and side(a, b, d) < 0)
}

// Whether the pieces from a to b and from c to d have no point in common. Touching counts as
// meeting.
pub fn are_apart(a: Point, b: Point, c: Point, d: Point) -> Bool {
  Area.spanning(a, b).is_missed_by(c, d)
    or are_on_one_side(a, b, c, d)
    or are_on_one_side(c, d, a, b)
}

// Whether a line from a to b, and on to c, goes back over itself.
pub fn doubles_back(a: Point, b: Point, c: Point) -> Bool {
  side(a, b, c) == 0 and (a.x - b.x) * (c.x - b.x) + (a.y - b.y) * (c.y - b.y) > 0
}

pub fn squared_distance(a: Point, b: Point) -> Int {
  (a.x - b.x) * (a.x - b.x) + (a.y - b.y) * (a.y - b.y)
}

// A straight piece costs its length, rounded up.
pub fn ink_between(a: Point, b: Point) -> Int {
  claim 0 <= result <= sheet_width + sheet_height
  claim result * result >= squared_distance(a, b)
  claim result == 0 or (result - 1) * (result - 1) < squared_distance(a, b)

  squared = squared_distance(a, b)
  root = squared.isqrt()
  if root * root == squared { root } else { root + 1 }
}

// Whether the point that's s/n of the way from a to b is also t/n of the way from c to d.
spec fn coincide(a: Point, b: Point, c: Point, d: Point, s: Int, t: Int, n: Int) -> Bool {
  (n - s) * a.x + s * b.x == (n - t) * c.x + t * d.x
    and (n - s) * a.y + s * b.y == (n - t) * c.y + t * d.y
}

// This checks `are_apart` against what a crossing is, without its reasoning about sides.
pub proof fn apart_pieces_share_no_point(
  a: Point,
  b: Point,
  c: Point,
  d: Point,
  s: Int,
  t: Int,
  n: Int,
) {
  require n > 0 and 0 <= s <= n and 0 <= t <= n
  require are_apart(a, b, c, d)
  claim not coincide(a, b, c, d, s, t, n)

  blend_is_between(a.x, b.x, s, n)
  blend_is_between(a.y, b.y, s, n)
  blend_is_between(c.x, d.x, t, n)
  blend_is_between(c.y, d.y, t, n)
  shared_point_is_on_neither_side(a, b, c, d, s, t, n)
  shared_point_is_on_neither_side(c, d, a, b, t, s, n)
}

proof fn blend_is_between(from: Int, to: Int, s: Int, n: Int) {
  require 0 <= s <= n
  claim n * min(from, to) <= (n - s) * from + s * to <= n * max(from, to)
}

proof fn shared_point_is_on_neither_side(
  a: Point,
  b: Point,
  c: Point,
  d: Point,
  s: Int,
  t: Int,
  n: Int,
) {
  require n > 0 and 0 <= t <= n
  claim if coincide(a, b, c, d, s, t, n) { not are_on_one_side(a, b, c, d) }

  spec x = (n - t) * c.x + t * d.x - n * a.x
  spec y = (n - t) * c.y + t * d.y - n * a.y
  prove (n - t) * side(a, b, c) + t * side(a, b, d) == (b.x - a.x) * y - (b.y - a.y) * x
  if coincide(a, b, c, d, s, t, n) {
    prove x == s * (b.x - a.x) and y == s * (b.y - a.y)
    prove (n - t) * side(a, b, c) + t * side(a, b, d) == 0
    blend_is_between(side(a, b, c), side(a, b, d), t, n)
  }
}

// Likewise, two pieces that are joined at b and don't double back have only b in common.
pub proof fn joined_pieces_share_only_their_joint(
  a: Point,
  b: Point,
  c: Point,
  s: Int,
  t: Int,
  n: Int,
) {
  require n > 0 and 0 < s <= n and 0 <= t <= n
  require a != b and not doubles_back(a, b, c)
  claim not coincide(b, a, b, c, s, t, n)
}
