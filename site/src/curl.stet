// Makes the thread behave like a springy wire. Its strands keep apart, and it buckles into curls
// where it's fed, or straightens where it's drawn off. This only proposes edits to the thread.
import random { Rng }
import ./geometry { Area, Point, squared_distance }
import ./strands { Strands, full_cover, gap_for, tightest_gap, widest_gap }
import ./thread { Move, Thread }
import ./tones { Tones }
import ./vector { Vector }

const longest_move = 11.0
const shortest_piece = 18
const longest_piece = 46

pub type Aim = follow_face | crowd | loosen | smooth | reach(Point)

pub type Radius = u16 where 1 <= it <= 1000
pub data Brush { center: Point, radius: Radius, aim: Aim }

// What the brush wants of one point. It curls where its hunger is positive, and straightens where
// that's negative.
data Urge { gap: F64 = tightest_gap, hunger: F64 = 0.0, pull: Vector = Vector {} }

// Moves each point under the brush a little. It takes some dozens of rounds to fill the brush.
pub fn work(edit thread: Thread, brush: Brush, face: Tones, edit rng: Rng) {
  claim thread.limit == old thread.limit and thread.allowance == old thread.allowance

  around = Strands.around(thread.points, brush.center, brush.radius + 160)
  var moves = List<Move>()
  for index in around.pieces {
    here = Vector.of(thread.points[index])
    depth = 1.0 - (here - Vector.of(brush.center)).length() / F64(brush.radius)
    if index == 0 or depth <= 0.0 { continue }
    urge = urge_at(here, brush.aim, around, face)
    force = urge.pull
      + around.repulsion(here, index, urge.gap)
      + buckling(thread.points, index, urge, edit rng)
    moves.push(Move {
      index,
      to: (here + force.limited_to(longest_move) * min(depth * 3.0, 1.0)).point(),
    })
  }

  thread.nudge(Area.around(brush.center, brush.radius + 80), moves)

  // Going backward leaves the earlier indexes as they were.
  for move in reverse moves { respace(edit thread, move.index) }
}

// The share of the paper to ink for a tone. The palest grays are left bare, for contrast.
pub fn cover_for(tone: F64) -> F64 { full_cover * ((tone - 0.08) / 0.8).clamp(0.0, 1.0) }

fn urge_at(here: Vector, aim: Aim, around: Strands, face: Tones) -> Urge {
  match aim {
    :follow_face => {
      wanted = cover_for(face.at(here.point()))
      gap = gap_for(wanted)
      lack = wanted - around.cover_near(here, min(gap * 1.5, widest_gap))
      hunger = (lack / max(wanted, 0.05) * 4.0).clamp(-0.5, 1.0)
      Urge { gap, hunger, pull: toward_darker(face, here) * 8.0 }
    }
    :crowd => {
      cover = around.cover_near(here, 160.0)
      Urge { gap: gap_for(cover * 1.3), hunger: ((full_cover - cover) * 10.0).clamp(0.0, 0.8) }
    }
    :loosen => Urge { hunger: -0.9 }
    :smooth => Urge {}
    :reach(goal) => Urge { gap: 70.0, pull: (Vector.of(goal) - here).limited_to(30.0) }
  }
}

fn toward_darker(face: Tones, here: Vector) -> Vector {
  (across, down) = (Vector { x: 40.0 }, Vector { y: 40.0 })
  Vector {
    x: face.at((here + across).point()) - face.at((here - across).point()),
    y: face.at((here + down).point()) - face.at((here - down).point()),
  }
}

// Kinks are always smoothed away, while hunger deepens any bend that's about as wide as the gap. A
// tremor gives a straight stretch its first bends.
fn buckling(points: [Point], index: Int, urge: Urge, edit rng: Rng) -> Vector {
  span = (urge.gap / 30.0 + 0.5).to_int_clamped(2, 6)
  tremor = Vector { x: rng.float() - 0.5, y: rng.float() - 0.5 } * (6.0 * max(urge.hunger, 0.0))
  bulge(points, index, span) * (urge.hunger * 0.9 / F64(span))
    - bulge(points, index, 1) * 0.55
    + tremor
}

// How far a point sticks out from between the points that are `span` before and after it.
fn bulge(points: [Point], index: Int, span: Int) -> Vector {
  reach = min(span, min(index, points.size - 1 - index))
  Vector.of(points[index])
    - (Vector.of(points[index - reach]) + Vector.of(points[index + reach])) / 2.0
}

// Keeps the pieces about even, as the thread stretches and shrinks.
fn respace(edit thread: Thread, index: Int) {
  (before, here, after) = (thread.points[index - 1], thread.points[index], thread.points[index + 1])
  if squared_distance(here, after) > longest_piece * longest_piece {
    thread.split(index, ((Vector.of(here) + Vector.of(after)) / 2.0).point())
  } else if squared_distance(before, after) < 4 * shortest_piece * shortest_piece {
    thread.skip(index)
  }
}
