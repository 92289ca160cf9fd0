import ./drawings { points_of_a }
import ./helpers { at }
import ./stretch { nearest_place }

// How far each knot goes, to the nearest unit.
fn pull(points: [Point], from: Point, x: F64, y: F64) -> Map<Point, F64> {
  stretch = Stretch.around(points, nearest_place(points, from) else panic("the press missed"))
  var gone = Map<Point, F64>()
  for i, travel in travels(points, stretch, Vector { x, y }) {
    gone[stretch.knots[i].home] = travel.round()
  }

  gone
}

fn along_top(gone: Map<Point, F64>, xs: [geometry.X]) -> List<F64?> {
  xs.map(x => gone.get(at(x, 2000)))
}

test "with nothing in the way, each knot goes its share" {
  gone = pull(points_of_a, at(3000, 2000), 0.0, -500.0)
  expect along_top(gone, [2000, 2400, 3000, 3200, 4000]) == [0.0, 205.0, 500.0, 461.0, 0.0]
}

test "the held place stops short of a strand, however far beyond it the hand is" {
  gone = pull(points_of_a, at(3000, 2000), 0.0, each(980.0, 1500.0, 5000.0))
  expect gone.get(at(3000, 2000)) == 972.0
}

// The line comes back over itself, and ends in a peg that's 1 cm above it, at 34 cm.
const pegged: List<Point> = [at(1000, 2000), at(5000, 2000), at(5000, 1900), at(3400, 1900)]

test "a part that meets a strand stops, with all that's beyond it, and the held place goes on" {
  gone = pull(pegged, at(3000, 2000), 0.0, -800.0)
  expect along_top(gone, [2400, 3000, 3200]) == [328.0, 800.0, 737.0]
  expect along_top(gone, [3400, 3600]).all(it => 0.0 < (it else 0.0) <= 72.0)
}

test "so does a part that meets the sheet's edge" {
  gone = pull([at(2600, 100), at(3000, 100), at(3000, 2000)], at(3000, 500), 0.0, -300.0)
  expect gone.get(at(3000, 500)) == 300.0 and gone.get(at(3000, 100)) == 100.0
}

test "a strand that's up against another can be pulled away or along it, but no closer" {
  hairpin: List<Point> = [at(1000, 2000), at(5000, 2000), at(5000, 2020), at(1000, 2020)]
  expect pull(hairpin, at(3000, 2000), 400.0, -300.0).get(at(3000, 2000)) == 500.0
  expect pull(hairpin, at(3000, 2000), 300.0, 0.0).get(at(3000, 2000)) == 300.0
  expect pull(hairpin, at(3000, 2000), 0.0, 300.0).get(at(3000, 2000)) == 0.0
}

test "one arm of a hairpin can't overtake the other" {
  hairpin: List<Point> = [at(1000, 2000), at(3400, 2000), at(3400, 2200), at(1000, 2200)]
  gone = pull(hairpin, at(3000, 2000), 0.0, 1000.0)

  // The place that's opposite is at the stretch's very end, so it can't give way.
  expect gone.get(at(3000, 2000)) == 172.0
}
