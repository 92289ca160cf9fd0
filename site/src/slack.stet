// Pushes slack from one area of the drawing into another. The curls in the first straighten out,
// and the thread that they give up buckles into curls in the second.
import random { Rng }
import ./curl { Brush, Radius }
import ./geometry { Point, ink_between, squared_distance }
import ./thread { Thread }
import ./tones { Tones }

pub const radius: Radius = 380

// One push moves about this much thread, if there's that much to give and room to take it.
const helping = 4000
const most_per_tick = 130
const most_ticks = 120
const rounds_per_tick = 4

// No more slack is drawn off while this much is waiting to be placed.
const most_in_hand = 150

pub type Push {
  pub readonly from: Point,
  // If this is none, the slack is wound back on the spool.
  pub readonly to: Point?,
  pub readonly ink_at_start: Int,
  across_at_start: Int,
  // Where the two brushes overlap, this counts the same thread again and again.
  drawn_off: Int = 0,
  ticks: Int = 0,
  idle_ticks: Int = 0,
  rng: Rng,
}

pub fn Push.new(thread: Thread, from: Point, to: Point?) -> Push {
  claim result.ink_at_start == thread.ink

  across_at_start = ink_across(thread, from, to)
  Push { from, to, ink_at_start: thread.ink, across_at_start, rng: random.new(thread.ink) }
}

// How much slack has got to where it was sent.
pub fn Push.delivered(self, thread: Thread) -> Int {
  ink_across(thread, @from, @to) - @across_at_start
}

// The ink that's nearer to the end of a push than to its start, or else that's on the spool.
fn ink_across(thread: Thread, from: Point, to: Point?) -> Int {
  goal = to else return thread.allowance - thread.ink
  var ink = 0
  for i in 1..thread.points.size {
    (a, b) = (thread.points[i - 1], thread.points[i])
    if squared_distance(a, goal) < squared_distance(a, from) { ink += ink_between(a, b) }
  }

  ink
}

pub fn Push.is_over(self) -> Bool {
  @drawn_off >= helping or @ticks >= most_ticks or @idle_ticks >= 12
}

// Works for one tick of 16 ms.
pub fn Push.tick(edit self, edit thread: Thread, face: Tones) {
  // A push never takes ink from the spool.
  claim thread.ink <= max(old thread.ink, @ink_at_start)
  claim @ink_at_start == old @ink_at_start
  claim thread.limit == thread.allowance and thread.allowance == old thread.allowance

  drawn_off_before = @drawn_off
  thread.lock_spool(@ink_at_start)
  for _ in 0..rounds_per_tick {
    if @wants_more(thread) {
      ink = thread.ink
      curl.work(edit thread, Brush { center: @from, radius, aim: :loosen }, face, edit @rng)
      @drawn_off += ink - thread.ink
    }

    if @to is some(to) {
      curl.work(edit thread, brush_to_fill(thread.points, to), face, edit @rng)
    }
  }

  thread.unlock_spool()
  @ticks += 1
  @idle_ticks = if @drawn_off - drawn_off_before < 4 { @idle_ticks + 1 } else { 0 }
}

fn Push.wants_more(self, thread: Thread) -> Bool {
  has_room = @to is none or @ink_at_start - thread.ink < most_in_hand
  has_room and @drawn_off < min(most_per_tick * (@ticks + 1), helping)
}

// Where the paper is bare, the nearest strand has to send out a loop before anything can curl.
fn brush_to_fill(points: [Point], to: Point) -> Brush {
  inner = if points.size > 2 { points[1..points.size - 1] } else { points }
  nearest = inner.min_by(point => squared_distance(point, to)) else to
  if squared_distance(nearest, to) < 120 * 120 { return Brush { center: to, radius, aim: :crowd } }
  Brush { center: nearest, radius: 150, aim: :reach(to) }
}
