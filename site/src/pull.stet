// One pull, from when the hand takes hold of the line until it lets go. The line is bent afresh
// from how it was at the press, so it depends only on where the hand is now.
import ./geometry { Point, ink_between, side }
import ./leeway
import ./line { ink_along }
import ./pen { Progress }
import ./stretch { Stretch, evenly_spaced }
import ./thread { Thread }
import ./vector { Vector }

// Rounding can tangle strands that all but touch, so a bend that's refused is tried smaller.
const fallbacks = [1.0, 0.98, 0.9, 0.75, 0.5, 0.25]

// A place that has come this near to where it was led has arrived.
const near_enough = 10

pub type Pull {
  pub readonly original: Thread,
  pub readonly stretch: Stretch,
  pressed: Point,
  // This is where each of the stretch's knots is now.
  pub readonly knots: List<Point>,
}
  claim 0 <= @stretch.from <= @stretch.to <= @original.points.size

// Gives none if the line is out of grasp.
pub fn Pull.of(thread: Thread, hand: Point) -> Pull? {
  spec nearest = stretch.nearest_place(thread.points, hand)
  claim (result is none) == (nearest is none)
  claim if result is some(pull) and nearest is some(place) {
    pull.original == thread and pull.stretch.is_around(thread.points, place)
  }

  taken = Stretch.around(thread.points, try stretch.nearest_place(thread.points, hand))
  Pull { original: thread, stretch: taken, pressed: hand, knots: taken.knots.map(it => it.home) }
}

pub fn Pull.held(self) -> Point { @knots[@stretch.held] }

// Makes `thread` the original line, bent as far as it will go. The hand may be off the sheet.
pub fn Pull.lead_to(edit self, hand: Vector, edit thread: Thread) -> Progress {
  claim identical(self, Pull { ..old self, knots: @knots })
  claim thread.allowance == @original.allowance

  // Only the stretch moves. The rest of the line has the same points, in the same order.
  spec before = old @original.points[..@stretch.from]
  spec after = old @original.points[@stretch.to..]
  claim thread.points.size >= before.size + after.size
  claim thread.points.starts_with(before) and thread.points.ends_with(after)

  // If the line goes on beyond the stretch, the piece that joins them stays too.
  claim if thread.points != @original.points {
    (before.is_empty() or thread.points.get(before.size) == @stretch.knots.first()?.home)
      and (after.is_empty()
        or thread.points.get(thread.points.size - after.size - 1) == @stretch.knots.last()?.home)
  }

  thread = copy @original
  @knots = @stretch.knots.map(it => it.home)
  home = Vector.of(@held())
  goal = (home + hand - Vector.of(@pressed)).point()
  if goal == @held() or @only_slides(goal) { return :moved }

  offset = Vector.of(goal) - home
  moves = leeway.travels(thread.points, @stretch, offset).map(it => offset * (it / offset.length()))
  affordable = @affordable_part(moves)
  for part in fallbacks {
    knots = @moved(moves, affordable * part)
    if knots == @knots { break }
    if thread.splice(@stretch.from, @stretch.to, evenly_spaced(knots)) {
      @knots = knots
      break
    }
  }

  if ink_between(@held(), goal) <= near_enough { return :moved }
  if affordable < 1.0 { :dry } else { :blocked }
}

// Where the knots are once each has made this part of its move.
fn Pull.moved(self, moves: [Vector], part: F64) -> List<Point> {
  List.filled_by(@stretch.knots.size, i => {
    home = @stretch.knots[i].home
    if @is_anchor(i) { home } else { (Vector.of(home) + moves[i] * part).point() }
  })
}

// Whether the rest of the line is joined to this knot.
fn Pull.is_anchor(self, knot: Int) -> Bool {
  (knot == 0 and @stretch.from > 0)
    or (knot == @stretch.knots.size - 1 and @stretch.to < @original.points.size)
}

// A straight stretch whose ends are fixed stays the same line if it's pulled along itself.
fn Pull.only_slides(self, goal: Point) -> Bool {
  last = @knots.size - 1
  @is_anchor(0)
    and @is_anchor(last)
    and (@knots + [goal]).all(it => side(@knots[0], @knots[last], it) == 0)
}

// How much of the moves the spool has ink for, from 0 to 1.
fn Pull.affordable_part(self, moves: [Vector]) -> F64 {
  if @has_ink_for(@moved(moves, 1.0)) { return 1.0 }
  var enough = 0.0, too_much = 1.0
  for _ in 0..14 {
    part = (enough + too_much) / 2.0
    if @has_ink_for(@moved(moves, part)) { enough = part } else { too_much = part }
  }

  enough
}

fn Pull.has_ink_for(self, knots: [Point]) -> Bool {
  (points, from, to) = (@original.points, @stretch.from, @stretch.to)
  (before, after) = (points[..from].last_items(1), points[to..].first_items(1))
  ink_along(before + evenly_spaced(knots) + after) - ink_along(before + points[from..to] + after)
    <= @original.spare()
}
