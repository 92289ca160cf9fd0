import ./drawings { points_of_a }
import ./geometry { X, Y }
import ./helpers { at, example_line }

test "a press takes hold of the nearest place, up to exactly 3 cm away" {
  expect nearest_place(points_of_a, at(3000, 2100)) == Place { piece: 0, point: at(3000, 2000) }
  expect nearest_place(points_of_a, at(3000, 2700)) == Place { piece: 2, point: at(3000, 3000) }
  expect nearest_place(points_of_a, at(3000, 2699)) is none
  expect nearest_place(points_of_a, at(5180, 4240)) == Place { piece: 4, point: at(5000, 4000) }
  expect nearest_place(points_of_a, at(5181, 4240)) is none
  expect nearest_place([], at(0, 0)) is none
  expect nearest_place([at(0, 0)], at(0, 300)) == Place { piece: 0, point: at(0, 0) }
  expect nearest_place([at(0, 0)], at(1, 300)) is none
}

test "a tie goes to the place that's earlier along the line" {
  expect nearest_place(points_of_a, at(4800, 2200))?.point == at(4800, 2000)
  expect nearest_place(points_of_a.reversed(), at(4800, 2200))?.point == at(5000, 2200)

  // These two strands are parallel, and of different lengths.
  slanted = [at(100, 100), at(800, 400), at(1500, 900), at(100, 300)]
  expect nearest_place(slanted, at(450, 350))?.piece == 0
  expect nearest_place(slanted.reversed(), at(450, 350))?.piece == 0
}

// The squared distance to a piece, as a numerator and a denominator.
fn exact_gap(hand: Point, a: Point, b: Point) -> (i128, i128) {
  (x, y) = (i128(hand.x - a.x), i128(hand.y - a.y))
  (right, down) = (i128(b.x - a.x), i128(b.y - a.y))
  (along, whole) = (x * right + y * down, right * right + down * down)
  if along <= 0 { return (x * x + y * y, 1) }
  if along >= whole {
    return ((x - right) * (x - right) + (y - down) * (y - down), 1)
  }

  ((x * x + y * y) * whole - along * along, whole)
}

// On a coarse grid there are many ties.
type Coarse = Int where 0 <= it <= 8

test "the piece that's taken is the one that exact fractions give" (
  corners: List<(Coarse, Coarse)>,
  press: (Coarse, Coarse),
) {
  points = corners.map(((x, y)) => at(x * 150, y * 150))
  hand = at(press.0 * 150, press.1 * 150)
  var best: Int? = none, least = (i128(300 * 300), i128(1))
  for i in reverse 0..points.size {
    if i == points.size - 1 and i > 0 { continue }
    gap = exact_gap(hand, points[i], points.get(i + 1) else points[i])
    if gap.0 * least.1 <= least.0 * gap.1 {
      best = i
      least = gap
    }
  }

  expect nearest_place(points, hand)?.piece == best
}

fn taken_at(points: [Point], hand: Point) -> Stretch {
  Stretch.around(points, nearest_place(points, hand) else panic("the test's own press missed"))
}

// Its first knot, the one that's held, and its last.
fn outline(stretch: Stretch) -> List<Point> {
  [0, stretch.held, stretch.knots.size - 1].map(i => stretch.knots[i].home)
}

test "the stretch runs for 10 cm each way along the line, round corners and up to its ends" {
  expect outline(taken_at(points_of_a, at(3000, 2100)))
    == [at(2000, 2000), at(3000, 2000), at(4000, 2000)]
  expect outline(taken_at(points_of_a, at(5000, 2300)))
    == [at(4300, 2000), at(5000, 2300), at(4700, 3000)]
  expect outline(taken_at(points_of_a, at(1400, 2000)))
    == [at(1000, 2000), at(1400, 2000), at(2400, 2000)]
  expect outline(taken_at(points_of_a, at(5100, 4000)))
    == [at(4000, 4000), at(5000, 4000), at(5000, 4000)]
  expect taken_at([at(9, 9)], at(0, 0)).knots == [Knot { home: at(9, 9), share: 1.0 }]
}

test "each knot's share is less than that of the one that's nearer to the held place" {
  points = example_line()
  stretch = taken_at(points, points[each(0, 5, 700, 3000, points.size - 9, points.size - 1)])
  shares = stretch.knots.map(it => it.share)
  expect shares[stretch.held] == 1.0
  for i in 1..shares.size { expect (shares[i - 1] < shares[i]) == (i <= stretch.held) }
  expect (shares[0] == 0.0) == (stretch.from > 0)
  expect (shares.last() == 0.0) == (stretch.to < points.size)
}

test "on a line that the pen drew, a stretch ends at the line's own points" {
  points = example_line()
  for i in 100..points.size - 100 by 97 {
    stretch = taken_at(points, points[i])
    expect outline(stretch) == [points[stretch.from], points[i], points[stretch.to - 1]]
    expect 900 <= ink_along(points[stretch.from..=i]) <= 1000
    expect 900 <= ink_along(points[i..stretch.to]) <= 1000
  }
}

test "on a long piece, it ends exactly on the piece if it can" {
  (a, b) = (at(100, 100), at(100 + 37 * 100, 100 + 61 * 100))
  ends = outline(taken_at([a, b], at(2000, 3210)))
  expect side(a, b, ends[0]) == 0 and side(a, b, ends[2]) == 0
}

test "on any piece, it ends between 9 and 10 cm away, and within 0.05 mm of the piece" (
  left: Y,
  right: Y,
) {
  (a, b) = (at(0, left), at(6000, right))
  ends = outline(taken_at([a, b], at(3000, Y((left + right) / 2))))
  for end in [ends[0], ends[2]] {
    expect 898 <= ink_between(ends[1], end) <= 1002
    expect 2 * side(a, b, end).abs() <= ink_between(a, b)
  }
}
