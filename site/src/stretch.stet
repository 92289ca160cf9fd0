// The stretch of line that a press takes hold of. Distances along the line are measured in ink.
import ./geometry { Area, Point, ink_between, side, squared_distance }
import ./line { ink_along, length }
import ./pen { stride }
import ./vector { Vector }

// A press has to be this near to the line.
pub const grasp = 300

// The line bends for this far each way, or a little less if that lets it end exactly on the line.
const reach = 1000
const least_reach = 900

// A piece much shorter than this could be turned right round by rounding.
const shortest_piece = 15
const longest_piece = 60

// A place on the line, and the piece that it's on.
pub data Place { piece: Int, point: Point }

// Gives none if the line is out of grasp. A tie goes to the earlier place.
pub fn nearest_place(points: [Point], hand: Point) -> Place? {
  // A line that's only a dot can be taken hold of too.
  ends = if points is [dot] { [dot, dot].list() } else { points.list() }
  piece = try line.pieces_in(ends, Area.around(hand, grasp))
    .min_by(i => squared_gap(hand, ends[i], ends[i + 1]))
  (a, b) = (ends[piece], ends[piece + 1])
  if squared_gap(hand, a, b) > F64(grasp * grasp) { return none }
  Place { piece, point: Vector.of(hand).nearest_on(Vector.of(a), Vector.of(b)).point() }
}

// Only the division rounds, so gaps that are equal come out equal.
fn squared_gap(hand: Point, a: Point, b: Point) -> F64 {
  (to_a, to_b) = (squared_distance(hand, a), squared_distance(hand, b))
  is_past_an_end = (to_a - to_b).abs() >= squared_distance(a, b)
  if is_past_an_end { return F64(min(to_a, to_b)) }
  F64(side(a, b, hand) * side(a, b, hand)) / F64(squared_distance(a, b))
}

// A point of the stretch, with its share of the held place's motion, from 0 to 1.
pub data Knot { home: Point, share: F64 }

pub data Stretch {
  // The knots stand in for the line's points from `from` up to `to`. If the line goes on beyond the
  // first or the last, that one has no share.
  from: Int,
  to: Int,
  knots: List<Knot>,
  // This is the knot that the hand holds.
  held: Int,
}

// Whether the stretch has all the points within 10 cm of a place along the line, and no others.
pub spec fn Stretch.is_around(self, points: [Point], place: Place) -> Bool {
  next = place.piece + 1
  0 <= @from <= next <= @to <= points.size
    and length(points[@from..next] + [place.point]) <= 1000
    and length([place.point] + points[next..@to]) <= 1000
    and (@from == 0 or length(points[@from - 1..next] + [place.point]) > 1000)
    and (@to == points.size or length([place.point] + points[next..@to + 1]) > 1000)
}

pub fn Stretch.around(points: [Point], place: Place) -> Stretch {
  require 0 <= place.piece < points.size
  claim result.is_around(points, place)

  next = place.piece + 1
  (a, b) = (points[place.piece], points[min(next, points.size - 1)])
  held = [a, b].first_where(it => ink_between(it, place.point) < shortest_piece) else place.point
  back = Arm.along(points[..next].reversed(), place.point, b)
  ahead = Arm.along(points[next..], place.point, a)

  // The back arm was measured in reverse, as far as its last point and the one beyond.
  proof line.length_walked_back(points[..next], place.point, back.points.size)
  proof line.length_walked_back(points[..next], place.point, min(back.points.size + 1, next))

  knots_back = back.knots(held).reversed()
  Stretch {
    from: next - back.points.size,
    to: next + ahead.points.size,
    knots: knots_back + ahead.knots(held)[1..],
    held: knots_back.size - 1,
  }
}

// One half of a stretch, going outward. It has no anchor if the line ends within it.
data Arm { points: List<Point>, anchor: Point? }

// `place` is on the piece from `behind` to the first of `onward`.
fn Arm.along(onward: [Point], place: Point, behind: Point) -> Arm {
  spec count = result.points.size
  claim count <= onward.size and length([place] + onward[..count]) <= reach
  claim count == onward.size or length([place] + onward[..count + 1]) > reach

  var walked = 0, last = place
  for i, point in onward {
    invariant walked == length([place] + onward[..i]) and walked <= reach
    invariant last == if i == 0 { place } else { onward[i - 1] }

    further = walked + ink_between(last, point)
    if further > reach {
      anchor = cut(if i == 0 { behind } else { last }, point, walked, further)
      return Arm { points: onward[..i], anchor }
    }

    walked = further
    last = point
  }

  Arm { points: onward, anchor: none }
}

// Where to end the stretch on a piece, whose ends are `near` and `far` along the line. Any point
// that's off the piece would shift the rest of it, so this takes the one that's most exactly on it.
fn cut(inner: Point, outer: Point, near: Int, far: Int) -> Point {
  if near >= least_reach { return inner }
  way = Vector.of(inner) - Vector.of(outer)
  var choices = List<Point>()
  for at in reverse max(near + shortest_piece, least_reach)..=min(far - shortest_piece, reach) {
    choices.push((Vector.of(outer) + way * (F64(far - at) / way.length())).point())
  }

  choices.min_by(it => side(inner, outer, it).abs()) else panic("the piece is over 100 long")
}

fn Arm.knots(self, held: Point) -> List<Knot> {
  course = [held] + @points + (if @anchor is some(it) { [it].list() } else { [] })
  homes = evenly_spaced(thinned(course))
  span = if @anchor is none { max(ink_along(homes), reach) } else { ink_along(homes) }
  var knots = List<Knot>(), walked = 0
  for i, home in homes {
    if i > 0 { walked += ink_between(homes[i - 1], home) }
    knots.push(Knot { home, share: share_at(F64(walked) / F64(span)) })
  }

  knots
}

// A pull along the line bunches its points up. This leaves out those that make too short a piece.
fn thinned(course: [Point]) -> List<Point> {
  [first, .., last] = course else return course.list()
  var kept: List<Point> = [first]
  for point in course {
    if [kept[kept.size - 1], last].all(it => ink_between(it, point) >= shortest_piece) {
      kept.push(point)
    }
  }

  kept + [last]
}

// This falls from 1 to 0, and is level at both ends, so that a pull leaves no corner.
fn share_at(way_out: F64) -> F64 { (1.0 - way_out * way_out) * (1.0 - way_out * way_out) }

// The same course, with no point repeated, and with long pieces divided into ones like the pen's.
pub fn evenly_spaced(corners: [Point]) -> List<Point> {
  claim result.first() == corners.first() and result.last() == corners.last()

  var points = List<Point>()
  for corner in corners {
    if points.last() is some(last) {
      if last == corner { continue }
      points.extend(between(last, corner))
    }

    points.push(corner)
  }

  points
}

fn between(a: Point, b: Point) -> List<Point> {
  ink = ink_between(a, b)
  if ink <= longest_piece { return [] }
  parts = (F64(ink) / stride).ceil().to_int_clamped(2, ink)
  (start, way) = (Vector.of(a), Vector.of(b) - Vector.of(a))
  List.filled_by(parts - 1, i => (start + way * (F64(i + 1) / F64(parts))).point())
}
