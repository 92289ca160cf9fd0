// Facts about lines that the proofs of the thread's edits rely on. None of this runs.
part of line

proof fn length_splits(points: [Point], at: Int) {
  require 0 <= at < points.size
  claim length(points) == length(points[..at + 1]) + length(points[at..])

  if at < points.size - 1 { length_splits(points[..points.size - 1], at) }
}

// An edit between two points leaves the length of the rest as it was.
pub proof fn length_around(points: [Point], from: Int, to: Int) {
  require 0 <= from <= to < points.size
  claim length(points)
    == length(points[..from + 1]) + length(points[from..to + 1]) + length(points[to..])
}

pub proof fn length_reversed(points: [Point]) {
  claim length(points.reversed()) == length(points)

  if points.size >= 2 {
    length_reversed(points[..points.size - 1])
    length_splits(points.reversed(), 1)
  }
}

// Walking back from a place to an earlier point is as far as walking on from that point.
pub proof fn length_walked_back(points: [Point], place: Point, count: Int) {
  require 0 <= count <= points.size
  claim length([place] + points.reversed()[..count])
    == length(points[points.size - count..] + [place])

  spec forward = points[points.size - count..] + [place]
  prove forward.reversed() == [place] + points.reversed()[..count]
  length_reversed(forward)
}

// After a split, any two pieces but the new ones were there before, in the same order.
pub proof fn split_stays_uncrossed(before: [Point], after: [Point], piece: Int) {
  require 0 <= piece < before.size - 1 and after.size == before.size + 1
  require every i in 0..=piece { after[i] == before[i] }
  require every i in piece + 2..after.size { after[i] == before[i - 1] }
  require is_uncrossed(before) and is_clear(after, piece) and is_clear(after, piece + 1)
  claim is_uncrossed(after)

  prove every j in 0..after.size - 1 {
    every i in 0..=j { are_untangled(after, i, j) }
  } by {
    if j < piece {
      prove are_untangled(before, i, j)
    } else if j > piece + 1 and i < piece {
      prove are_untangled(before, i, j - 1)
    } else if i > piece + 1 {
      prove are_untangled(before, i - 1, j - 1)
    }
  }
}

// The same goes for a cut corner.
pub proof fn skip_stays_uncrossed(before: [Point], after: [Point], piece: Int) {
  require 0 <= piece < after.size - 1 and after.size == before.size - 1
  require every i in 0..=piece { after[i] == before[i] }
  require every i in piece + 1..after.size { after[i] == before[i + 1] }
  require is_uncrossed(before) and is_clear(after, piece)
  claim is_uncrossed(after)

  prove every j in 0..after.size - 1 {
    every i in 0..=j { are_untangled(after, i, j) }
  } by {
    if j < piece {
      prove are_untangled(before, i, j)
    } else if j > piece and i < piece {
      // Past the cut, each piece was one further along.
      prove are_untangled(before, i, j + 1)
    } else if i > piece {
      prove are_untangled(before, i + 1, j + 1)
    }
  }
}

// After a rejoin, any two pieces but the new one were there before, though perhaps reversed.
pub proof fn rejoin_stays_uncrossed(before: [Point], after: [Point], piece: Int) {
  require 0 <= piece < before.size - 2 and after.size == before.size
  require every i in 0..=piece { after[i] == before[i] }
  require every i in piece + 1..after.size { after[i] == before[before.size + piece - i] }
  require is_uncrossed(before) and is_clear(after, piece)
  claim is_uncrossed(after)

  spec mirror = before.size + piece - 1
  prove every j in 0..after.size - 1 {
    every i in 0..=j { are_untangled(after, i, j) }
  } by {
    if j < piece {
      prove are_untangled(before, i, j)
    } else if j > piece and i < piece {
      // The later piece is one from before, run backward.
      prove are_untangled(before, i, mirror - j)

      // Which way it runs makes no difference.
      geometry.direction_is_irrelevant(after[i], after[i + 1], after[j], after[j + 1])
    } else if i > piece {
      prove are_untangled(before, mirror - j, mirror - i)

      // Nor does it matter that both run backward.
      geometry.direction_is_irrelevant(after[i], after[i + 1], after[j + 1], after[j])
    }
  }
}
