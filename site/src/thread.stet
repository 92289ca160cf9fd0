// The drawing itself. Its points can only be changed here, and each edit either keeps the rules
// below or is refused and changes nothing. The pen and the brushes only propose edits.
import ./geometry { Point, ink_between }
import ./line { ink_along, is_clear, is_uncrossed, length }

// Ink is measured like the sheet, in whole tenths of a millimeter.
pub type Allowance = Int where 0 <= it <= 100_000_000

pub type Thread {
  pub readonly points: List<Point> = [],
  pub readonly ink: Int = 0,
  pub readonly allowance: Allowance,
  // This is the allowance, unless the spool is locked.
  pub readonly limit: Int,
}
  claim is_uncrossed(@points)
  claim @ink == length(@points)
  claim @ink <= @limit <= @allowance

pub fn Thread.new(allowance: Allowance) -> Thread { Thread { allowance, limit: allowance } }

// Takes a whole line from outside, such as a saved one.
pub fn Thread.of(points: [Point], allowance: Allowance) -> Thread? {
  claim (result is not none) == (is_uncrossed(points) and length(points) <= allowance)
  claim if result is some(thread) { thread.points == points and thread.allowance == allowance }

  for piece in 0..points.size - 1 {
    invariant every earlier in 0..piece { is_clear(points, earlier) }

    if not line.is_piece_clear(points, piece) { return none }
  }

  ink = ink_along(points)
  if ink > allowance { return none }
  Thread { points, ink, allowance, limit: allowance }
}

// The pen is at the line's last point.
pub fn Thread.tip(self) -> Point? { @points.last() }

// The ink that edits can still use.
pub fn Thread.spare(self) -> Int { @limit - @ink }

// Until the spool is unlocked, the line can only grow in one place by what it gives up in another.
pub fn Thread.lock_spool(edit self) {
  claim identical(self, Thread { ..old self, limit: old @ink })

  @limit = @ink
}

pub fn Thread.unlock_spool(edit self) {
  claim identical(self, Thread { ..old self, limit: old @allowance })

  @limit = @allowance
}

// Draws on from the tip to a point, or starts the line there.
pub fn Thread.extend(edit self, point: Point) -> ignorable Bool {
  spec longer = old @points + [point]
  claim result == (is_uncrossed(longer) and length(longer) <= @limit)
  claim @points == if result { longer } else { old @points }
  claim @limit == old @limit and @allowance == old @allowance

  cost = if @points.last() is some(tip) { ink_between(tip, point) } else { 0 }
  if cost > @limit - @ink { return false }
  @points.push(point)
  if @points.size > 1 and not line.is_piece_clear(@points, @points.size - 2) {
    _ = @points.pop()
    return false
  }

  @ink += cost
  true
}
