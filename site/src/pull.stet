// One pull, from when the hand takes hold of the line until it lets go. The line is bent afresh
// from how it was at the press, so it depends only on where the hand is now.
import ./geometry { Point, ink_between, side }
import ./leeway
import ./line { ink_along }
import ./pen { Progress }
import ./stretch { Stretch, evenly_spaced }
import ./thread { Thread }
import ./vector { Vector }

// Rounding can tangle strands that all but touch, so a bend that's refused is tried smaller.
const fallbacks = [1.0, 0.98, 0.9, 0.75, 0.5, 0.25]

// A place that has come this near to where it was led has arrived.
const near_enough = 10

pub type Pull {
  pub readonly original: Thread,
  pub readonly stretch: Stretch,
  pressed: Point,
  // This is where each of the stretch's knots is now.
  pub readonly knots: List<Point>,
}

// Gives none if the line is out of grasp.
pub fn Pull.of(thread: Thread, hand: Point) -> Pull? {
  taken = Stretch.around(thread.points, try stretch.nearest_place(thread.points, hand))
  Pull { original: thread, stretch: taken, pressed: hand, knots: taken.knots.map(it => it.home) }
}

pub fn Pull.held(self) -> Point { @knots[@stretch.held] }

// Makes `thread` the original line, bent as far as it will go. The hand may be off the sheet.
pub fn Pull.lead_to(edit self, hand: Vector, edit thread: Thread) -> Progress {
  thread = copy @original
  @knots = @stretch.knots.map(it => it.home)
  home = Vector.of(@held())
  goal = (home + hand - Vector.of(@pressed)).point()
  if goal == @held() or @only_slides(goal) { return :moved }

  offset = Vector.of(goal) - home
  moves = leeway.travels(thread.points, @stretch, offset).map(it => offset * (it / offset.length()))
  affordable = @affordable_part(moves)
  for part in fallbacks {
    knots = @moved(moves, affordable * part)
    if knots == @knots { break }
    if thread.splice(@stretch.from, @stretch.to, evenly_spaced(knots)) {
      @knots = knots
      break
    }
  }

  if ink_between(@held(), goal) <= near_enough { return :moved }
  if affordable < 1.0 { :dry } else { :blocked }
}

// Where the knots are once each has made this part of its move.
fn Pull.moved(self, moves: [Vector], part: F64) -> List<Point> {
  List.filled_by(moves.size, i => (Vector.of(@stretch.knots[i].home) + moves[i] * part).point())
}

// A straight stretch whose ends are fixed stays the same line if it's pulled along itself.
fn Pull.only_slides(self, goal: Point) -> Bool {
  (first, last) = (@stretch.knots[0], @stretch.knots[@stretch.knots.size - 1])
  (first.share, last.share) == (0.0, 0.0)
    and (@knots + [goal]).all(it => side(first.home, last.home, it) == 0)
}

// How much of the moves the spool has ink for, from 0 to 1.
fn Pull.affordable_part(self, moves: [Vector]) -> F64 {
  if @has_ink_for(@moved(moves, 1.0)) { return 1.0 }
  var enough = 0.0, too_much = 1.0
  for _ in 0..14 {
    part = (enough + too_much) / 2.0
    if @has_ink_for(@moved(moves, part)) { enough = part } else { too_much = part }
  }

  enough
}

fn Pull.has_ink_for(self, knots: [Point]) -> Bool {
  (points, from, to) = (@original.points, @stretch.from, @stretch.to)
  (before, after) = (points[..from].last_items(1), points[to..].first_items(1))
  ink_along(before + evenly_spaced(knots) + after) - ink_along(before + points[from..to] + after)
    <= @original.spare()
}
