// The drawing itself. Its points can only be changed here, and each edit either keeps the rules
// below or is refused and changes nothing. The pen and the brushes only propose edits.
import ./geometry { Area, Point, ink_between }
import ./line { ink_along, is_uncrossed, length }

// Ink is measured like the sheet, in whole tenths of a millimeter.
pub type Allowance = Int where 0 <= it <= 100_000_000

pub type Thread {
  pub readonly points: List<Point> = [],
  pub readonly ink: Int = 0,
  pub readonly allowance: Allowance,
  // This is the allowance, unless the spool is locked.
  pub readonly limit: Int,
}
  claim is_uncrossed(@points)
  claim @ink == length(@points)
  claim @ink <= @limit <= @allowance
  claim every method { @allowance == old @allowance }

pub fn Thread.new(allowance: Allowance) -> Thread { Thread { allowance, limit: allowance } }

// Winds the whole line back on the spool.
pub fn Thread.clear(edit self) {
  claim @points.is_empty() and @limit == @allowance

  self = Thread { allowance: @allowance, limit: @allowance }
}

// Takes a whole line from outside, such as a saved one.
pub fn Thread.of(points: [Point], allowance: Allowance) -> Thread? {
  claim (result is not none) == (is_uncrossed(points) and length(points) <= allowance)
  claim if result is some(thread) { thread.points == points and thread.allowance == allowance }

  if not line.is_whole_line_clear(points) { return none }
  ink = ink_along(points)
  if ink > allowance { return none }
  Thread { points, ink, allowance, limit: allowance }
}

// The pen is at the line's last point.
pub fn Thread.tip(self) -> Point? { @points.last() }

// The ink that edits can still use.
pub fn Thread.spare(self) -> Int { @limit - @ink }

// Until the spool is unlocked, a line of this length can only grow in one place by what it gives up
// in another.
pub fn Thread.lock_spool(edit self, at: Int) {
  claim identical(self, Thread { ..old self, limit: at.clamp(old @ink, old @allowance) })

  @limit = at.clamp(@ink, @allowance)
}

pub fn Thread.unlock_spool(edit self) {
  claim identical(self, Thread { ..old self, limit: old @allowance })

  @limit = @allowance
}

// Draws on from the tip to a point, or starts the line there.
pub fn Thread.extend(edit self, point: Point) -> ignorable Bool {
  spec longer = old @points + [point]
  claim result == (is_uncrossed(longer) and length(longer) <= @limit)
  claim @points == if result { longer } else { old @points }
  claim @limit == old @limit

  cost = if @points.last() is some(tip) { ink_between(tip, point) } else { 0 }
  if cost > @limit - @ink { return false }
  @points.push(point)
  if @points.size > 1 and not line.is_piece_clear(@points, @points.size - 2) {
    _ = @points.pop()
    return false
  }

  @ink += cost
  true
}

// Bends a piece, by putting a new point between its ends.
pub fn Thread.split(edit self, piece: Int, point: Point) -> ignorable Bool {
  require 0 <= piece < @points.size - 1
  spec before = old @points
  spec bent = before[..piece + 1] + [point] + before[piece + 1..]
  claim result == (is_uncrossed(bent) and length(bent) <= @limit)
  claim @points == if result { bent } else { before }
  claim @limit == old @limit

  (a, b) = (@points[piece], @points[piece + 1])
  cost = ink_between(a, point) + ink_between(point, b) - ink_between(a, b)
  proof line.length_around(before, piece, piece + 1)
  proof line.length_around(bent, piece, piece + 2)
  if cost > @limit - @ink { return false }
  @points.insert(piece + 1, point)
  if not (line.is_piece_clear(@points, piece) and line.is_piece_clear(@points, piece + 1)) {
    _ = @points.remove(piece + 1)
    return false
  }

  proof line.split_stays_uncrossed(before, @points, piece)
  @ink += cost
  true
}

// Cuts a corner, by taking out a point and running the line straight past it.
pub fn Thread.skip(edit self, index: Int) -> ignorable Bool {
  require 0 < index < @points.size - 1
  spec before = old @points
  spec cut = before[..index] + before[index + 1..]
  claim result == (is_uncrossed(cut) and length(cut) <= @limit)
  claim @points == if result { cut } else { before }
  claim @limit == old @limit

  (a, corner, b) = (@points[index - 1], @points[index], @points[index + 1])
  cost = ink_between(a, b) - ink_between(a, corner) - ink_between(corner, b)
  proof line.length_around(before, index - 1, index + 1)
  proof line.length_around(cut, index - 1, index)
  if cost > @limit - @ink { return false }
  _ = @points.remove(index)
  if not line.is_piece_clear(@points, index - 1) {
    @points.insert(index, corner)
    return false
  }

  proof line.skip_stays_uncrossed(before, @points, index - 1)
  @ink += cost
  true
}

// Opens a way through a piece that blocks the pen. The piece's first point is joined to the tip in
// place of its second, and that second point becomes the tip. The rest of the line stays just where
// it was, and is only traveled the other way, so it's still a single line.
pub fn Thread.rejoin(edit self, piece: Int) -> ignorable Bool {
  require 0 <= piece < @points.size - 2
  spec before = old @points
  spec traded = before[..piece + 1] + before[piece + 1..].reversed()
  claim result == (is_uncrossed(traded) and length(traded) <= @limit)
  claim @points == if result { traded } else { before }
  claim @limit == old @limit

  (a, b, tip) = (@points[piece], @points[piece + 1], @points[@points.size - 1])
  cost = ink_between(a, tip) - ink_between(a, b)
  proof line.length_around(before, piece, piece + 1)
  proof line.length_around(traded, piece, piece + 1)
  proof line.length_reversed(before[piece + 1..])
  if cost > @limit - @ink { return false }
  rejoined = @points[..piece + 1] + @points[piece + 1..].reversed()
  if not line.is_piece_clear(rejoined, piece) { return false }

  proof line.rejoin_stays_uncrossed(before, rejoined, piece)
  @points = rejoined
  @ink += cost
  true
}

// Puts a run of points in place of those from `from` up to `to`, all at once.
pub fn Thread.splice(edit self, from: Int, to: Int, run: [Point]) -> ignorable Bool {
  require 0 <= from <= to <= @points.size
  spec before = old @points
  spec wanted = before[..from] + run + before[to..]
  claim result == (is_uncrossed(wanted) and length(wanted) <= @limit)
  claim @points == if result { wanted } else { before }
  claim @limit == old @limit

  spliced = @points[..from] + run + @points[to..]
  ink = ink_along(spliced)
  if ink > @limit { return false }
  if not line.are_pieces_clear(spliced, max(from - 1, 0), min(from + run.size, spliced.size - 1)) {
    return false
  }

  @points = spliced
  @ink = ink
  true
}

pub data Move { index: Int, to: Point }

// Moves points about inside an area, one after another. A move that would break a rule is left out,
// and so is one that involves anything outside the area, or either end of the line.
pub fn Thread.nudge(edit self, area: Area, moves: [Move]) {
  spec before = old @points
  claim @points.size == before.size
  claim every i in 0..before.size {
    @points[i] == before[i] or (area.has(before[i]) and area.has(@points[i]))
  }

  claim @limit == old @limit

  // Moves tend to come in runs along the thread, so a run shares one short list of pieces to test.
  nearby = line.pieces_in(@points, area)
  var spot = area, close = copy nearby
  for move in moves {
    // Both lists stay complete, since a point only moves if its pieces are within the spot.
    invariant line.has_all_in(@points, area, nearby) and line.has_all_in(@points, spot, close)
    invariant area.overlap(spot) == spot

    index = move.index
    if not (0 < index < @points.size - 1) { continue }
    reach = Area.spanning(@points[index - 1], @points[index + 1])
      .including(@points[index])
      .including(move.to)
    if spot == area or spot.overlap(reach) != reach {
      spot = area.overlap(reach.grown(100))
      close = line.narrowed(@points, area, nearby, spot)
    }

    @shift(index, move.to, spot, close)
  }
}

fn Thread.shift(edit self, index: Int, to: Point, area: Area, nearby: [Int]) {
  proved require 0 < index < @points.size - 1 and line.has_all_in(@points, area, nearby)
  spec before = old @points
  claim line.has_all_in(@points, area, nearby)
  claim @points.size == before.size
  claim every i in 0..before.size { i == index or @points[i] == before[i] }
  claim @points == before or (area.has(before[index]) and area.has(@points[index]))
  claim @limit == old @limit

  (a, from, b) = (@points[index - 1], @points[index], @points[index + 1])
  if not (area.has(a) and area.has(from) and area.has(to) and area.has(b)) { return }
  cost = ink_between(a, to) + ink_between(to, b) - ink_between(a, from) - ink_between(from, b)
  if cost > @limit - @ink { return }
  @points[index] = to
  is_allowed = line.is_clear_within(@points, index - 1, area, nearby)
    and line.is_clear_within(@points, index, area, nearby)
  if not is_allowed {
    @points[index] = from
    return
  }

  proof line.length_around(before, index - 1, index + 1)
  proof line.length_around(@points, index - 1, index + 1)
  @ink += cost
}

// The rule as someone looking at the drawing would put it. Go s/n of the way along any piece, and
// t/n of the way along any later one, and you're in two different places, unless it's their joint.
pub proof fn never_meets_itself(thread: Thread, i: Int, j: Int, s: Int, t: Int, n: Int) {
  require 0 <= i < j < thread.points.size - 1
  require n > 0 and 0 <= s <= n and 0 <= t <= n
  require j > i + 1 or s < n

  spec (a, b, c, d) =
    (thread.points[i], thread.points[i + 1], thread.points[j], thread.points[j + 1])
  claim not geometry.coincide(a, b, c, d, s, t, n)

  prove line.are_untangled(thread.points, i, i) and line.are_untangled(thread.points, i, j)
  if j > i + 1 {
    geometry.apart_pieces_share_no_point(a, b, c, d, s, t, n)
  } else {
    geometry.joined_pieces_share_only_their_joint(a, b, d, n - s, t, n)
  }
}
