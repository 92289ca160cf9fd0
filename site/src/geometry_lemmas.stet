// Proofs that the tests in geometry.stet mean what they say. None of this runs.
part of geometry

// Whether the point that's s/n of the way from a to b is also t/n of the way from c to d.
pub spec fn coincide(a: Point, b: Point, c: Point, d: Point, s: Int, t: Int, n: Int) -> Bool {
  (n - s) * a.x + s * b.x == (n - t) * c.x + t * d.x
    and (n - s) * a.y + s * b.y == (n - t) * c.y + t * d.y
}

// This checks `are_apart` against what a crossing is, without its reasoning about sides.
pub proof fn apart_pieces_share_no_point(
  a: Point,
  b: Point,
  c: Point,
  d: Point,
  s: Int,
  t: Int,
  n: Int,
) {
  require n > 0 and 0 <= s <= n and 0 <= t <= n
  require are_apart(a, b, c, d)
  claim not coincide(a, b, c, d, s, t, n)

  blend_is_between(a.x, b.x, s, n)
  blend_is_between(a.y, b.y, s, n)
  blend_is_between(c.x, d.x, t, n)
  blend_is_between(c.y, d.y, t, n)
  shared_point_is_on_neither_side(a, b, c, d, s, t, n)
  shared_point_is_on_neither_side(c, d, a, b, t, s, n)
}

proof fn blend_is_between(from: Int, to: Int, s: Int, n: Int) {
  require 0 <= s <= n
  claim n * min(from, to) <= (n - s) * from + s * to <= n * max(from, to)
}

proof fn shared_point_is_on_neither_side(
  a: Point,
  b: Point,
  c: Point,
  d: Point,
  s: Int,
  t: Int,
  n: Int,
) {
  require n > 0 and 0 <= t <= n
  claim if coincide(a, b, c, d, s, t, n) { not are_on_one_side(a, b, c, d) }

  // The shared point is on the line through a and b, so the two sides have to cancel out.
  if coincide(a, b, c, d, s, t, n) { prove (n - t) * side(a, b, c) + t * side(a, b, d) == 0 }
}

// Likewise, two pieces that are joined at b and don't double back have only b in common.
pub proof fn joined_pieces_share_only_their_joint(
  a: Point,
  b: Point,
  c: Point,
  s: Int,
  t: Int,
  n: Int,
) {
  require n > 0 and 0 < s <= n and 0 <= t <= n
  require a != b and not doubles_back(a, b, c)
  claim not coincide(b, a, b, c, s, t, n)
}

pub proof fn direction_is_irrelevant(a: Point, b: Point, c: Point, d: Point) {
  claim are_apart(a, b, c, d) == are_apart(a, b, d, c)
  claim are_apart(a, b, c, d) == are_apart(d, c, b, a)
  claim doubles_back(a, b, c) == doubles_back(c, b, a)
}
