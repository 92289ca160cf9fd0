import math
import random
import ./drawings { points_of_a }
import ./geometry { X, Y }
import ./helpers { at, distance_from, example_line, level_line, through }
import ./thread { Allowance }

fn hold(thread: Thread, at: Point) -> Pull {
  Pull.of(thread, at) else panic("the test's own press missed")
}

fn drag(edit thread: Thread, from: Point, to: Point) -> Progress {
  var pull = hold(thread, from)
  pull.lead_to(Vector.of(to), edit thread)
}

test "the held place moves as the hand does, and the rest of the line stays" {
  var thread = through(points_of_a)
  expect drag(edit thread, at(3000, 2100), at(3300, 1600)) is :moved
  expect thread.points.has(at(3300, 1500))
  expect thread.points.starts_with([at(1000, 2000), at(2000, 2000)])
  expect thread.points.ends_with([at(4000, 2000)] + points_of_a[1..])
}

test "either end can be pulled, and so can a dot" {
  var thread = through(points_of_a)
  expect drag(edit thread, at(900, 2000), at(400, 1000)) is :moved
  expect drag(edit thread, at(5000, 4000), at(5900, 4000)) is :moved
  expect thread.points[0] == at(500, 1000) and thread.tip() == at(5900, 4000)

  var dot = through([at(100, 100)])
  expect drag(edit dot, at(200, 100), at(700, 900)) is :moved and dot.points == [at(600, 900)]
}

test "a hand that comes back to where it pressed leaves exactly the line that it had" {
  var thread = through(points_of_a)
  var pull = hold(thread, at(3000, 2100))
  _ = pull.lead_to(Vector { x: 2000.0, y: 6000.0 }, edit thread)
  expect thread.points != points_of_a
  _ = pull.lead_to(Vector { x: 3000.2, y: 2099.8 }, edit thread)
  expect thread == through(points_of_a)
}

test "so does one that slides a straight stretch along itself, or can't move it at all" {
  hairpin: List<Point> = [at(1000, 0), at(5000, 0), at(5000, 20), at(1000, 20)]
  var thread = through(hairpin)
  expect drag(edit thread, at(3000, 0), at(3400, 0)) is :moved and thread.points == hairpin
  expect drag(edit thread, at(3000, 0), at(3000, 400)) is :blocked and thread.points == hairpin
}

test "the place follows the sheet's edge while the hand is beyond it" {
  var thread = through(points_of_a)
  var pull = hold(thread, at(3000, 1800))
  expect pull.lead_to(Vector { x: 3400.0, y: -900.0 }, edit thread) is :moved
  expect pull.held() == at(3400, 0) and thread.points.has(at(3400, 0))
}

test "a pull stops with paper showing between it and the next strand" {
  var thread = through(points_of_a)
  expect drag(edit thread, at(3000, 2000), at(3000, 3500)) is :blocked
  expect thread.points.has(at(3000, 2972))
}

test "it can't hop over the line's end, though there's room beyond" {
  var thread = through([at(1000, 2000), at(5000, 2000), at(5000, 2500), at(2990, 2500)])
  expect drag(edit thread, at(3000, 2000), at(3000, 6000)) is :blocked
  expect thread.points.all(it => it.y <= 2500)
}

test "a pull goes as far as the ink does, and one that gives ink back needs none" {
  var thread = through(points_of_a, allowance: 14_500)
  var pull = hold(thread, at(3000, 2000))
  expect pull.lead_to(Vector { x: 3000.0, y: 0.0 }, edit thread) is :dry
  expect thread.spare() < 10 and 1300 < pull.held().y < 1350

  thread = through(thread.points, allowance: Allowance(thread.ink))
  expect drag(edit thread, pull.held(), at(3000, 1800)) is :moved and thread.spare() > 300
}

test "a few pulls lay a strand of 25 cm along the hairline, though the first is already there" {
  hairline = level_line(1000, 5000, 1500)
  var thread = through(hairline + [at(5000, 2200)] + level_line(1750, 4250, 2200).reversed())
  for x in [3000, 2300, 3700, 1750, 4300] {
    nearest = thread.points[hairline.size..].min_by(it => (it.x - x).abs()) else panic("no strand")
    expect drag(edit thread, nearest, at(nearest.x, 1000)) is :blocked
  }

  strand = thread.points[hairline.size..].filter(it => it.x <= 4250)
  expect strand.all(it => 1528 <= it.y < 1700) and thread.points.starts_with(hairline)
}

// How far along a line each of its points is, with no rounding.
fn marks_along(points: [Point]) -> List<F64> {
  var marks: List<F64> = [0.0]
  for i in 1..points.size {
    marks.push(marks[i - 1] + (Vector.of(points[i]) - Vector.of(points[i - 1])).length())
  }

  marks
}

type Shift = Int where -3000 <= it <= 3000
type Tugs = List<(u16, Shift, Shift)> where it.size <= 4

// Each pull starts from what the last one left, so this meets sharp and crowded bends too.
test "any pulls move only what was held, less the farther out, and leave a line that reopens" (
  is_portrait: Bool,
  tugs: Tugs,
) {
  set_time_limit(3m)
  var thread = through(if is_portrait { example_line()[3000..4500].list() } else { points_of_a })
  for (pick, right, down) in tugs {
    before = copy thread.points
    index = Int(pick) * 37 % before.size
    var pull = hold(thread, before[index])
    _ = pull.lead_to(Vector.of(before[index]) + Vector { x: F64(right), y: F64(down) }, edit thread)
    expect Thread.of(thread.points, thread.allowance) == thread

    // What's more than 10 cm away has the same points, and its pieces haven't shifted.
    marks = marks_along(before)
    first = marks.count(it => it < marks[index] - 1000.0)
    last = marks.count(it => it <= marks[index] + 1000.0)
    expect thread.points.starts_with(before[..first]) and thread.points.ends_with(before[last..])
    if first > 0 {
      expect distance_from(before[first - 1..=first], thread.points[first]) <= 0.5
    }

    if last < before.size {
      end = thread.points[thread.points.size - (before.size - last) - 1]
      expect distance_from(before[last - 1..=last], end) <= 0.5
    }

    gone = List.filled_by(pull.knots.size, i => {
      (Vector.of(pull.knots[i]) - Vector.of(pull.stretch.knots[i].home)).length()
    })

    for i in 1..gone.size {
      (inner, outer) = if i <= pull.stretch.held { (i, i - 1) } else { (i - 1, i) }
      expect gone[outer] <= gone[inner]
    }
  }
}

test "on a line that the page has drawn and pulled, the rest doesn't shift at all" {
  var thread = through(example_line())
  for i in 0..60 {
    before = copy thread.points
    place = before[100 + i / 3 * 450]
    var pull = hold(thread, place)
    _ = pull.lead_to(Vector.of(place) + Vector.at_angle(F64(i)) * 1500.0, edit thread)
    expect thread.points.starts_with(before[..=pull.stretch.from])
    expect thread.points.ends_with(before[pull.stretch.to - 1..])
  }
}

test "in the open, the place gets wherever it's led, unless that's straight along the line" {
  slope = each(0, 1, 700, 2300)
  points: List<Point> = [at(100, 2600), at(5900, Y(2600 + slope))]
  middle = at(3000, Y(2600 + slope / 2))
  heading = (F64(slope) / 5800.0).atan()
  for turn in 1..36 {
    for distance in [100.0, 500.0, 1200.0, 2500.0] {
      if turn == 18 and distance > 500.0 { continue }
      way = Vector.at_angle(heading + F64(turn) * math.pi / 18.0)
      goal = (Vector.of(middle) + way * distance).point()
      var thread = through(points)
      _ = drag(edit thread, middle, goal)
      expect (turn, distance, distance_from(thread.points, goal) < 2.0) is (_, _, true)
    }
  }
}

test "anywhere on drawing A, corners and ends too, a short pull in any direction gets there" {
  set_time_limit(2m)
  for place in evenly_spaced(points_of_a).chunks(5).map(it => it[0]) + points_of_a {
    for turn in 0..16 {
      goal = (Vector.of(place) + Vector.at_angle(F64(turn) * math.pi / 8.0) * 500.0).point()
      var thread = through(points_of_a)
      expect drag(edit thread, place, goal) is :moved and distance_from(thread.points, goal) < 2.0
    }
  }
}

test "an end that's pushed back along its own line stops before it would fold over" {
  var thread = through(points_of_a)
  expect drag(edit thread, at(5000, 4000), at(3500, 4000)) is :blocked
  expect thread.points.last_items(25).all(it => it.y == 4000 and it.x < 4300)
}

// Whether the only line within 1 cm of a way is the strand that it starts on, which has no fold
// there, and is at 20 degrees to it or more.
fn is_bare_paper(points: [Point], from: Point, to: Point) -> Bool {
  (start, end) = (Vector.of(from), Vector.of(to))
  spots = evenly_spaced(points)
  marks = marks_along(spots)
  held = spots.find(from) else return false
  for i, point in spots {
    spot = Vector.of(point)
    (aside, away) = ((spot - spot.nearest_on(start, end)).length(), (spot - start).length())
    is_folded = (marks[i] - marks[held]).abs() > 1.5 * away
    if aside < 100.0 and (is_folded or aside < away * 0.34) { return false }
  }

  true
}

fn nearest_point(thread: Thread, to: Vector) -> Point {
  evenly_spaced(thread.points).min_by(it => (Vector.of(it) - to).length()) else panic("no line")
}

// Pulls along a strand bunch it up, kink it and fold it. Each strand here gets from one to four.
test "however a strand has been pulled, a place on it follows the hand across bare paper" {
  set_time_limit(5m)
  var rng = random.new(1), tried = 0, stuck = 0
  middle = Vector { x: 3000.0, y: 3750.0 }
  for round in 0..1000 {
    along = Vector.at_angle(if round % 3 == 0 { 0.0 } else { rng.float() * math.pi })
    var thread = through([(middle - along * 2500.0).point(), (middle + along * 2500.0).point()])
    for _ in 0..=round % 4 {
      place = nearest_point(thread, middle + along * (rng.float() * 600.0 - 300.0))
      way = along.turned((rng.float() - 0.5) * 0.4) * (rng.float() * 2400.0 - 1200.0)
      _ = drag(edit thread, place, (Vector.of(place) + way).point())
    }

    for _ in 0..20 {
      place = nearest_point(thread, middle + along * (rng.float() * 2400.0 - 1200.0))
      var pull = hold(thread, place), pulled = copy thread
      way = Vector.at_angle(rng.float() * 2.0 * math.pi) * (100.0 + rng.float() * 1400.0)
      goal = (Vector.of(pull.held()) + way).point()
      if not is_bare_paper(thread.points, pull.held(), goal) { continue }
      tried += 1
      progress = pull.lead_to(Vector.of(place) + way, edit pulled)
      if progress is not :moved or distance_from(pulled.points, goal) > 10.0 { stuck += 1 }
    }
  }

  expect (stuck, tried) is (0, 14_000..=20_000)
}
