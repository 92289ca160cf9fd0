// Leads the tip of the thread toward the hand.
import ./geometry { Area, Point, are_apart, ink_between, squared_distance }
import ./line
import ./thread { Thread }
import ./vector { Vector }

// The pen draws in pieces of about this length.
pub const stride = 40.0

// A pen that stops does so this far from its line, so that the inks don't run together.
pub const clearance = 28

// If the way ahead is shut, the pen tries turning by each of these angles.
const swerves = [0.0, 0.5, -0.5, 1.0, -1.0]

pub type Progress = moved | slipped | arrived | blocked | dry

// What the pen does when its own line is in the way.
pub type Manner = slip_through | stop

// Takes one stride toward a point.
pub fn step(edit thread: Thread, goal: Point, manner: Manner) -> Progress {
  tip = thread.tip() else return if thread.extend(goal) { :moved } else { :dry }
  way = Vector.of(goal) - Vector.of(tip)
  if way.length() < stride * 0.75 { return :arrived }
  for swerve in swerves {
    next = (Vector.of(tip) + way.limited_to(stride).turned(swerve)).point()
    if ink_between(tip, next) > thread.spare() { return :dry }
    if manner is :stop and is_against_the_line(thread.points, next) { continue }
    if thread.extend(next) { return :moved }
    if manner is :slip_through and slip_to(edit thread, next) { return :slipped }
  }

  :blocked
}

// The last few pieces don't count, or a hairpin turn could send the pen back on the wrong side.
fn is_against_the_line(points: [Point], next: Point) -> Bool {
  line.pieces_in(points, Area.around(next, clearance)).any(i => {
    i < points.size - 5
      and squared_distance(next, nearest_on_piece(points, i, next)) < clearance * clearance
  })
}

// Gets to a point on the far side of the line, by rejoining each piece that's in the way.
fn slip_to(edit thread: Thread, next: Point) -> Bool {
  for _ in 0..4 {
    piece = first_in_the_way(thread.points, next) else return false
    if not thread.rejoin(piece) { return false }
    if thread.extend(next) { return true }
  }

  false
}

fn first_in_the_way(points: [Point], next: Point) -> Int? {
  tip = try points.last()
  line.pieces_in(points, Area.spanning(tip, next))
    .filter(i => i < points.size - 2 and not are_apart(tip, next, points[i], points[i + 1]))
    .min_by(i => squared_distance(tip, nearest_on_piece(points, i, tip)))
}

fn nearest_on_piece(points: [Point], piece: Int, to: Point) -> Point {
  Vector.of(to).nearest_on(Vector.of(points[piece]), Vector.of(points[piece + 1])).point()
}
