// What it means for a list of points to be an uncrossed line, and how much ink one takes. Piece i
// of a line runs straight from point i to point i + 1, so a line can't have a gap in it.
import ./geometry { Area, Point, are_apart, doubles_back, ink_between }

part line_lemmas

// Each piece has some length, meets the next only at their joint, and meets no other at all.
pub spec fn is_uncrossed(points: [Point]) -> Bool {
  every j in 0..points.size - 1 {
    every i in 0..=j { are_untangled(points, i, j) }
  }
}

pub spec fn are_untangled(points: [Point], i: Int, j: Int) -> Bool {
  require 0 <= i <= j < points.size - 1

  if j == i { return points[i] != points[i + 1] }
  if j == i + 1 { return not doubles_back(points[i], points[j], points[j + 1]) }
  are_apart(points[i], points[i + 1], points[j], points[j + 1])
}

// Whether one piece is untangled from all of the others.
pub spec fn is_clear(points: [Point], piece: Int) -> Bool {
  require 0 <= piece < points.size - 1

  (every i in 0..=piece { are_untangled(points, i, piece) })
    and (every j in piece..points.size - 1 { are_untangled(points, piece, j) })
}

pub spec fn length(points: [Point]) -> Int {
  claim result >= 0

  if points.size < 2 { return 0 }
  last = points.size - 1
  length(points[..last]) + ink_between(points[last - 1], points[last])
}

pub fn ink_along(points: [Point]) -> Int {
  claim result == length(points)

  var ink = 0
  for i, point in points {
    if i > 0 { ink += ink_between(points[i - 1], point) }
  }

  ink
}

// Returns the pieces that may enter an area. An edit inside it can only run into those.
pub fn pieces_in(points: [Point], area: Area) -> List<Int> {
  claim has_all_in(points, area, result)

  var pieces = List<Int>()
  for i in 0..points.size - 1 {
    if not area.is_missed_by(points[i], points[i + 1]) { pieces.push(i) }
  }

  pieces
}

// Narrows the pieces that may enter an area down to those that may enter a part of it.
pub fn narrowed(points: [Point], area: Area, nearby: [Int], part: Area) -> List<Int> {
  proved require has_all_in(points, area, nearby)
  proved require area.overlap(part) == part
  claim has_all_in(points, part, result)

  nearby.filter(piece => not part.is_missed_by(points[piece], points[piece + 1]))
}

pub spec fn has_all_in(points: [Point], area: Area, pieces: [Int]) -> Bool {
  (every piece in pieces { 0 <= piece < points.size - 1 })
    and (every j in 0..points.size - 1 {
      pieces.has(j) or area.is_missed_by(points[j], points[j + 1])
    })
}

// Tests a piece that's inside an area against just the pieces that may enter it.
pub fn is_clear_within(points: [Point], piece: Int, area: Area, nearby: [Int]) -> Bool {
  proved require 0 <= piece < points.size - 1
  proved require area.has(points[piece]) and area.has(points[piece + 1])
  proved require has_all_in(points, area, nearby)
  claim result == is_clear(points, piece)

  a = points[piece]
  b = points[piece + 1]
  if a == b { return false }
  if piece > 0 and doubles_back(points[piece - 1], a, b) { return false }
  if piece + 2 < points.size and doubles_back(a, b, points[piece + 2]) { return false }
  span = Area.spanning(a, b)
  nearby.all(other => {
    span.is_missed_by(points[other], points[other + 1])
      or piece - 1 <= other <= piece + 1
      or are_apart(a, b, points[other], points[other + 1])
  })
}

pub fn is_piece_clear(points: [Point], piece: Int) -> Bool {
  proved require 0 <= piece < points.size - 1
  claim result == is_clear(points, piece)

  span = Area.spanning(points[piece], points[piece + 1])
  is_clear_within(points, piece, span, pieces_in(points, span))
}

pub fn is_whole_line_clear(points: [Point]) -> Bool {
  claim result == is_uncrossed(points)

  are_pieces_clear(points, 0, points.size - 1)
}

// Pieces in a row lie near each other, so many of them can share one list of pieces to test.
pub fn are_pieces_clear(points: [Point], from: Int, to: Int) -> Bool {
  proved require 0 <= from and to < points.size
  claim result == every piece in from..to { is_clear(points, piece) }

  var area = Area.around(points.get(from) else return true, 0)
  var nearby = pieces_in(points, area)
  for piece in from..to {
    if not (area.has(points[piece]) and area.has(points[piece + 1])) {
      area = Area.spanning(points[piece], points[piece + 1]).grown(300)
      nearby = pieces_in(points, area)
    }

    if not is_clear_within(points, piece, area, nearby) { return false }
  }

  true
}
