import ./geometry { Area }
import ./helpers { at, flat_gray }
import ./line
import ./slack { Push }

// The ink that it takes to draw 2,000 units across a black face in so many ticks.
fn ink_to_cross(nib: Nib, ticks: Int) -> Int {
  var thread = Thread(100_000)
  var stroke = Stroke(thread, nib, at(2000, 3000))
  for tick in 1..=ticks {
    stroke.lead_to(at(2000 + 2000 * tick / ticks, 3000))
    _ = stroke.tick(edit thread, flat_gray(1.0))
  }

  stroke.release()
  while not stroke.is_over() { _ = stroke.tick(edit thread, flat_gray(1.0)) }
  tip = thread.tip() else panic("nothing was drawn")
  expect (tip.x - 4000).abs() < 40 and (tip.y - 3000).abs() < 40
  thread.ink
}

test "a slow hand crowds the line, and a quick one leaves it nearly straight" {
  nib = each(Nib.guided, Nib.freehand)
  expect ink_to_cross(nib, 4) < 3000
  expect ink_to_cross(nib, 200) > 10_000
}

test "the bare nib adds nothing to what the hand does" {
  expect 1970 <= ink_to_cross(:bare, 200) <= 2000
}

test "the bare nib can set off in any direction" {
  goal = (Vector { x: 3000.0, y: 3000.0 } + Vector.at_angle(F64(each(0..8)) * 0.8) * 500.0).point()
  var thread = Thread(100_000)
  var stroke = Stroke(thread, :bare, at(3000, 3000))
  stroke.lead_to(goal)
  expect stroke.tick(edit thread, flat_gray(1.0)) is :arrived
}

test "a press that doesn't move still starts a tangle" {
  var thread = Thread(100_000)
  var stroke = Stroke(thread, :guided, at(3000, 3000))
  for _ in 0..60 { _ = stroke.tick(edit thread, flat_gray(1.0)) }
  expect thread.ink > 5000 and not stroke.is_over()
}

fn linger(edit thread: Thread, nib: Nib, place: Point, tone: F64) {
  var stroke = Stroke(thread, nib, place)
  for _ in 0..90 { _ = stroke.tick(edit thread, flat_gray(tone)) }
}

test "the freehand nib curls where the guided one has left only a stub" {
  var thread = Thread(100_000)
  linger(edit thread, :guided, at(3000, 3000), 0.0)
  expect thread.ink < 150
  linger(edit thread, :freehand, at(3000, 3000), 0.0)
  expect thread.ink > 1000
}

type Step = Int where -100 <= it <= 100
type Steps = List<(Step, Step)> where it.size <= 4

test "lingering curls the line anywhere on the sheet, however little there is of it" (
  start: Point,
  steps: Steps,
  is_guided: Bool,
) {
  set_time_limit(2m)
  var thread = Thread(100_000), place = start
  for (right, down) in steps {
    thread.extend(place)
    place = (Vector.of(place) + Vector { x: F64(right), y: F64(down) }).point()
  }

  before = thread.ink
  linger(edit thread, if is_guided { :guided } else { :freehand }, place, 1.0)
  expect thread.ink > before + 500
}

test "once the hand lets go, it leads the pen no further" {
  var thread = Thread(100_000)
  var stroke = Stroke(thread, :bare, at(100, 100))
  stroke.release()
  stroke.lead_to(at(3000, 3000))
  _ = stroke.tick(edit thread, flat_gray(1.0))
  expect stroke.is_over() and thread.ink == 0
}

// Counts the points whose ink runs into that of some other stretch of the line.
fn count_blots(points: [Point]) -> Int {
  var blots = 0
  for i, point in points {
    here = Vector.of(point)
    touches = line.pieces_in(points, Area.around(point, 24)).any(piece => {
      gap = here - here.nearest_on(Vector.of(points[piece]), Vector.of(points[piece + 1]))
      (piece - i).abs() > 4 and gap.length() < 24.0
    })

    if touches { blots += 1 }
  }

  blots
}

test "even a wild scribble leaves paper between nearly all of its strands" {
  set_time_limit(2m)
  var thread = Thread(400_000)
  var stroke = Stroke(thread, each(Nib.guided, Nib.freehand, Nib.bare), at(3000, 3000))
  for i in 0..300 {
    t = F64(i)
    drift = Vector {
      x: 3000.0 + 1400.0 * (t * 0.042).sin(),
      y: 3500.0 + 2200.0 * (t * 0.027).cos(),
    }

    stroke.lead_to(
      (drift + Vector { x: 900.0 * (t * 0.54).cos(), y: 700.0 * (t * 0.62).sin() }).point()
    )
    _ = stroke.tick(edit thread, flat_gray(0.3))
  }

  expect count_blots(thread.points) * 100 < thread.points.size
}

type Deed = draw(nib: Nib, from: Point, to: Point) | push(from: Point, to: Point?)
type Spool = Int where 0 <= it <= 30_000

// The thread's rules are proved, so this is mostly a search for panics and gestures that never end.
test "any gestures come to an end, and leave a line that would be accepted afresh" (
  deeds: (Deed, Deed, Deed),
  spool: Spool,
) {
  set_time_limit(2m)
  face = flat_gray(0.8)
  var thread = Thread(spool)
  for deed in [deeds.0, deeds.1, deeds.2] {
    match deed {
      :draw(nib, from, to) => {
        var stroke = Stroke(thread, nib, from)
        stroke.lead_to(to)
        stroke.release()
        while not stroke.is_over() { _ = stroke.tick(edit thread, face) }
      }
      :push(from, to) => {
        var push = Push(thread, from, to)
        while not push.is_over() { push.tick(edit thread, face) }
      }
    }
  }

  expect Thread.of(thread.points, spool) == thread
}
