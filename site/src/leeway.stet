// How far each knot of a stretch can go when it's pulled. They all go the same way, like cars in
// lanes, so the one rule is that nothing may catch up with what's ahead of it. This only proposes.
import ./geometry { Area, Point, ink_between, sheet_height, sheet_width }
import ./line
import ./pen { clearance }
import ./stretch { Stretch }
import ./vector { Vector }

// Parts that are close along the line can't help being close on the sheet. They keep this much
// apart for each piece between them, up to the clearance. A short piece counts for less, or a line
// that's been bunched up would already be too close to itself.
const room_per_piece = 5.0
const room_per_length = 1.0 / 6.0

// If the limits haven't settled by now, the thread's own check still has the last word.
const most_rounds = 100

// One place on the line can go only `slack` farther than another. A place is a knot's number, and
// may be between two. One that's outside the stretch has a number outside it too.
data Limit { behind: F64, ahead: F64, slack: F64 }

// Gives each knot's travel, when the held one is led by `offset`.
pub fn travels(points: [Point], stretch: Stretch, offset: Vector) -> List<F64> {
  // Among curls it's soon stopped, and looking at all that's between it and the hand would be slow.
  var look_ahead = 300.0
  loop {
    gone = travels_to(points, stretch, offset.limited_to(look_ahead))
    if look_ahead >= offset.length() or gone[stretch.held] < look_ahead - 1.0 { return gone }
    look_ahead *= 3.0
  }
}

fn travels_to(points: [Point], stretch: Stretch, offset: Vector) -> List<F64> {
  shares = stretch.knots.map(it => it.share)
  limits = limits_on(points, stretch, offset)

  // A knot travels by its share of its drive. That's the whole offset, unless it's held back.
  var drives = stretch.knots.map(it => drive_on_sheet(it.home, it.share, offset))
  for limit in limits {
    gain = value_at(shares, limit.behind) - value_at(shares, limit.ahead)
    if gain > 0.0 { hold_back(edit drives, limit.behind, limit.slack / gain) }
  }

  // What has been held back may now be in the way of more.
  own_limits = limits.filter(it => value_at(shares, it.ahead) > 0.0)
  var gone = List<F64>()
  for _ in 0..most_rounds {
    trail_off(edit drives, stretch.held)
    latest = List.filled_by(shares.size, i => shares[i] * drives[i])
    if latest == gone { break }
    gone = latest
    for limit in own_limits {
      (share, most) = (value_at(shares, limit.behind), limit.slack + value_at(gone, limit.ahead))
      if value_at(gone, limit.behind) > most + 0.5 {
        hold_back(edit drives, limit.behind, most / share)
      }
    }
  }

  gone
}

fn drive_on_sheet(home: Point, share: F64, offset: Vector) -> F64 {
  part = min(
    part_within(F64(home.x), share * offset.x, F64(sheet_width)),
    part_within(F64(home.y), share * offset.y, F64(sheet_height)),
  )

  part * offset.length()
}

// How much of a step stays between 0 and `size`.
fn part_within(start: F64, step: F64, size: F64) -> F64 {
  if start + step < 0.0 { return start / -step }
  if start + step > size { (size - start) / step } else { 1.0 }
}

fn value_at(values: [F64], place: F64) -> F64 {
  if not (0.0 <= place <= F64(values.size - 1)) { return 0.0 }
  (before, after) = knots_around(place, values.size)
  values[before] + (values[after] - values[before]) * (place - F64(before))
}

fn knots_around(place: F64, count: Int) -> (Int, Int) {
  (place.floor().to_int_clamped(0, count - 1), place.ceil().to_int_clamped(0, count - 1))
}

fn hold_back(edit drives: List<F64>, place: F64, most: F64) {
  (before, after) = knots_around(place, drives.size)
  for knot in [before, after] { drives[knot] = min(drives[knot], most) }
}

// Beyond a knot that's held back, the line is held back too, so it always bends less farther out.
fn trail_off(edit drives: List<F64>, held: Int) {
  for i in held + 1..drives.size { drives[i] = min(drives[i], drives[i - 1]) }
  for i in reverse 0..held { drives[i] = min(drives[i], drives[i + 1]) }
}

// Two pieces can only come to meet by the end of one reaching the other, so each limit is between a
// point and a piece, at least one of which moves.
fn limits_on(points: [Point], stretch: Stretch, offset: Vector) -> List<Limit> {
  whole = points[..stretch.from] + stretch.knots.map(it => it.home) + points[stretch.to..]
  way = offset / offset.length()
  rooms = rooms_along(stretch)
  spots = List.filled_by(stretch.knots.size, i => Spot.of(stretch.knots[i].home, i, rooms, way))
  var limits = List<Limit>()
  for piece in line.pieces_in(whole, area_swept(stretch, offset)) {
    a = Spot.of(whole[piece], piece - stretch.from, rooms, way)
    b = Spot.of(whole[piece + 1], a.number + 1, rooms, way)
    for spot in spots { keep_apart(spot, a, b, edit limits) }
    for end in [a, b] {
      if 0 <= end.number < spots.size { continue }
      for i in 1..spots.size { keep_apart(end, spots[i - 1], spots[i], edit limits) }
    }
  }

  limits
}

// The room for all the pieces between the first knot and each other.
fn rooms_along(stretch: Stretch) -> List<F64> {
  var rooms: List<F64> = [0.0]
  for i in 1..stretch.knots.size {
    length = F64(ink_between(stretch.knots[i - 1].home, stretch.knots[i].home))
    rooms.push(rooms[i - 1] + min(length * room_per_length, room_per_piece))
  }

  rooms
}

fn area_swept(stretch: Stretch, offset: Vector) -> Area {
  var area = Area.around(stretch.knots[stretch.held].home, 0)
  for knot in stretch.knots {
    area = area.including(knot.home).including((Vector.of(knot.home) + offset * knot.share).point())
  }

  area.grown(2 * clearance)
}

// A point of the line, turned so that x is its lane, and the pull is toward greater y. Two
// of them keep apart by the difference in their `room`.
data Spot { at: Vector, number: Int, room: F64 }

fn Spot.of(point: Point, number: Int, rooms: [F64], way: Vector) -> Spot {
  here = Vector.of(point)
  knot = number.clamp(0, rooms.size - 1)
  Spot {
    at: Vector { x: here.x * way.y - here.y * way.x, y: here.dot(way) },
    number,
    room: rooms[knot] + F64(number - knot) * room_per_piece,
  }
}

// Adds the limits between a spot and the piece from a to b. The piece is straight, so it's enough
// to have one at each end of the part that's in the spot's lane.
fn keep_apart(spot: Spot, a: Spot, b: Spot, edit limits: List<Limit>) {
  // No lane is wider than the clearance, so this rules out most pieces before any more is worked
  // out.
  if not is_in_lane(spot, a, b, F64(clearance)) { return }
  if a.number <= spot.number <= b.number { return }

  room = room_between(spot, a, b)
  half_width = half_width_of_lane(spot, a, b, room)
  if not is_in_lane(spot, a, b, half_width) { return }
  for edge in [-half_width, half_width] {
    limits.push(limit_between(spot, a, b, part_at_edge(spot, a, b, edge), room))
  }
}

// How far apart a spot and a piece have to stay.
fn room_between(spot: Spot, a: Spot, b: Spot) -> F64 {
  min(max(a.room - spot.room, spot.room - b.room), F64(clearance))
}

// A lane reaches as far to each side as the room. But a piece that's already closer than that would
// be in it even when it's beside the spot, and the two could neither part nor slide by. So the lane
// narrows with the distance. At 0.7, which is about the sine of 45 degrees, the piece's nearest
// place is in the lane only if it's more ahead or behind than beside.
const lane_per_distance = 0.7

fn half_width_of_lane(spot: Spot, a: Spot, b: Spot, room: F64) -> F64 {
  min(room, (spot.at - spot.at.nearest_on(a.at, b.at)).length() * lane_per_distance)
}

fn is_in_lane(spot: Spot, a: Spot, b: Spot, half_width: F64) -> Bool {
  min(a.at.x, b.at.x) - half_width <= spot.at.x <= max(a.at.x, b.at.x) + half_width
}

// How far along a piece, from 0 to 1, it comes nearest to one edge of a spot's lane. A piece that
// runs straight down the lane has one end for each edge.
fn part_at_edge(spot: Spot, a: Spot, b: Spot, edge: F64) -> F64 {
  across = b.at.x - a.at.x
  if across == 0.0 {
    return if edge < 0.0 { 0.0 } else { 1.0 }
  }

  ((spot.at.x + edge - a.at.x) / across).clamp(0.0, 1.0)
}

// Of a spot and the place that's `part` of the way along a piece, whichever is behind may close the
// gap between them, all but the room.
fn limit_between(spot: Spot, a: Spot, b: Spot, part: F64, room: F64) -> Limit {
  gap = a.at.y + (b.at.y - a.at.y) * part - spot.at.y
  (point, place) = (F64(spot.number), F64(a.number) + part)
  (behind, ahead) = if gap > 0.0 { (point, place) } else { (place, point) }
  Limit { behind, ahead, slack: max(gap.abs() - room, 0.0) }
}
