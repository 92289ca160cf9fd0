// A slow, plain visitor. The claims about the verdict take the blurring and the evening out on
// trust, so this shares none of that code, and none of its constants.
import ./face { Face }
import ./geometry { Point }
import ./helpers { at, example_line }
import ./painter
import ./sitting { Company, Sitting }
import ./svg_path

// A picture is 80 squares by 100, and each is 75 units wide. A piece is cut into equal dabs of at
// most 25 units, and each dab's ink goes in the square that has the whole point nearest its middle.
fn ink_in_squares(points: [Point]) -> List<F64> {
  var ink = List.filled(8000, 0.0)
  for i in 1..points.size {
    (a, b) = (points[i - 1], points[i])
    (right, down) = (F64(b.x - a.x), F64(b.y - a.y))
    length = (right * right + down * down).sqrt()
    var dabs = 1
    while F64(dabs) * 25.0 < length { dabs += 1 }
    for dab in 0..dabs {
      along = (F64(dab) + 0.5) / F64(dabs)
      column = ((F64(a.x) + right * along).round() / 75.0).floor().to_int_clamped(0, 79)
      row = ((F64(a.y) + down * along).round() / 75.0).floor().to_int_clamped(0, 99)
      ink[row * 80 + column] += length / F64(dabs)
    }
  }

  ink
}

fn blurred(picture: [F64]) -> List<F64> {
  weights = [1.0, 4.0, 6.0, 4.0, 1.0]
  List.filled_by(8000, square => {
    var total = 0.0
    for down in -2..=2 {
      for right in -2..=2 {
        (column, row) = ((square % 80 + right).clamp(0, 79), (square / 80 + down).clamp(0, 99))
        total += weights[down + 2] * weights[right + 2] * picture[row * 80 + column]
      }
    }

    total / 256.0
  })
}

// Brings a picture's average to 0 and its standard deviation to 1.
fn evened(picture: [F64]) -> List<F64> {
  mean = picture.sum() / 8000.0
  deviation = (picture.sum(tone => tone * tone) / 8000.0 - mean * mean).sqrt()
  picture.map(tone => (tone - mean) / deviation)
}

fn rounded(shade: F64) -> Int {
  (100_000.0 * shade).round().to_int() else panic("it's blank")
}

fn plain_distances(points: [Point], lineup: [Face]) -> List<Int> {
  drawing = evened(blurred(ink_in_squares(points)))
  lineup.map(face => {
    picture = evened(blurred(painter.paint(face, 80).values))
    var total = 0
    for i in 0..8000 { total += (rounded(drawing[i]) - rounded(picture[i])).pow(2) }
    total
  })
}

fn expect_the_plain_verdict(points: [Point], sitting: Sitting) {
  verdict = sitting.verdict_on(points)
  distances = plain_distances(points, sitting.lineup)
  expect verdict.distances == distances
  expect distances.find(distances.min() else 0) == verdict.choice
}

test "a finished portrait gets just the verdict that the plain visitor gives" {
  expect_the_plain_verdict(example_line(), Sitting(each(0, 1), each(Company.all)))
}

test "so does a line along the edges of the sheet, or a single short stroke" {
  path = each("m0,0 6000,0 0,7500 -6000,0 0,-7499", "m3000,3000 1,0", "m0,7500 6000,-7500")
  expect_the_plain_verdict(svg_path.read(path) else [], Sitting(2, :neighbors))
}

// How well a line goes with each face, as a percentage. Nothing here is rounded.
fn correlations(points: [Point], lineup: [Face]) -> List<F64> {
  drawing = evened(blurred(ink_in_squares(points)))
  lineup.map(face => {
    picture = evened(blurred(painter.paint(face, 80).values))
    var total = 0.0
    for i in 0..8000 { total += drawing[i] * picture[i] }
    100.0 * total / 8000.0
  })
}

test "rounding moves no likeness, and so no verdict, by more than 0.002 of a point" (
  corners: (Point, Point, Point),
  seed: Int,
  company: Company,
) {
  set_time_limit(2m)

  // Going through the hair gives most lines some likeness.
  points = [at(1500, 2000), at(4500, 1500), corners.0, corners.1, corners.2]
  sitting = Sitting(seed, company)
  verdict = sitting.verdict_on(points)
  exact = correlations(points, sitting.lineup)
  for place, correlation in exact {
    expect verdict.likeness(place).is_near(max(correlation, 0.0), 0.002)
    expect exact[verdict.choice] >= correlation - 0.002
  }
}
