// One press of the pen, from when the hand comes down until the line has caught up with it.
import random { Rng }
import ./curl { Aim, Brush, Radius }
import ./geometry { Point, sheet_height, sheet_width, squared_distance }
import ./pen { Manner, Progress }
import ./thread { Thread }
import ./tones { Tones }
import ./vector { Vector }

// `rounds` is how much a nib curls the line in one tick.
pub table Nib | manner: Manner | aim: Aim     | radius: Radius | rounds: Int {
  guided      | :slip_through  | :follow_face | 400            | 3
  freehand    | :slip_through  | :crowd       | 250            | 2
  bare        | :stop          | :smooth      | 120            | 0
}

const strides_per_tick = 24
const strides_per_round = 4

const least_to_curl = 600
const arc_margin = 200

pub type Stroke {
  nib: Nib,
  // These are the places that the hand has been, and the pen has yet to reach.
  waypoints: Deque<Point>,
  pub readonly is_held: Bool = true,
  rng: Rng,
}

pub fn Stroke.new(thread: Thread, nib: Nib, start: Point) -> Stroke {
  var stroke = Stroke { nib, waypoints: Deque<Point>(), rng: random.new(thread.ink) }

  // A dot or a stub can't curl, so a nib that curls adds a small arc, clear of the sheet's edges.
  if thread.ink < least_to_curl and nib is not :bare {
    center = Vector {
      x: F64(start.x.clamp(arc_margin, sheet_width - arc_margin)),
      y: F64(start.y.clamp(arc_margin, sheet_height - arc_margin)),
    }

    for i in 0..5 {
      stroke.lead_to((center + Vector.at_angle(F64(i) * 0.9) * 120.0).point())
    }
  }

  stroke.lead_to(start)
  stroke
}

pub fn Stroke.lead_to(edit self, point: Point) {
  if @is_held { @waypoints.push_back(point) }
}

pub fn Stroke.release(edit self) { @is_held = false }

pub fn Stroke.is_over(self) -> Bool { not @is_held and @waypoints.is_empty() }

// Draws for one tick of 16 ms, and returns how the pen's last stride went. The line gets the
// same curling in a tick however far it runs, so the slower the hand, the darker the line.
pub fn Stroke.tick(edit self, edit thread: Thread, face: Tones) -> Progress {
  var progress = Progress.arrived, strides = 0, rounds = 0
  var junctions = List<Point>()
  while strides < strides_per_tick {
    goal = @waypoints.first() else break
    progress = pen.step(edit thread, goal, @nib.manner)
    if progress is :slipped { note_junction(edit junctions, thread) }
    if progress is :arrived | :blocked | :dry {
      _ = @waypoints.pop_front()
      continue
    }

    // A fast pen is followed up all along its way, so that it's never left lying against a strand.
    strides += 1
    if (strides - 1) % strides_per_round == 0 {
      @curl_at_tip(edit thread, face)
      rounds += 1
    }
  }

  for _ in rounds..@nib.rounds { @curl_at_tip(edit thread, face) }
  for center in junctions { @ease_apart(edit thread, center, face) }
  progress
}

// Junctions that are close together can be eased apart as one.
fn note_junction(edit junctions: List<Point>, thread: Thread) {
  tip = thread.tip() else return
  if junctions.all(other => squared_distance(other, tip) > 100 * 100) { junctions.push(tip) }
}

// Where the pen has slipped through, two corners are left almost touching, and look like a
// crossing.
fn Stroke.ease_apart(edit self, edit thread: Thread, center: Point, face: Tones) {
  for _ in 0..3 {
    curl.work(edit thread, Brush { center, radius: 160, aim: :smooth }, face, edit @rng)
  }
}

fn Stroke.curl_at_tip(edit self, edit thread: Thread, face: Tones) {
  center = thread.tip() else return
  curl.work(edit thread, Brush { center, radius: @nib.radius, aim: @nib.aim }, face, edit @rng)
}
