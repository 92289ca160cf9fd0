import ./helpers { at, level_line }

fn glimpse(tone_at: fn(F64, F64) -> F64) -> Glimpse {
  Glimpse.of(Tones.painted(blur.columns, place => tone_at(place.x, place.y)))
}

fn dark_left(tone: F64) -> Glimpse {
  glimpse((x, _) => if x < 3000.0 { tone } else { 0.0 })
}

fn dark_top() -> Glimpse {
  glimpse((_, y) => if y < 3750.0 { 1.0 } else { 0.0 })
}

test "a faint drawing is matched by where it's dark" {
  dark_right = glimpse((x, _) => if x > 3000.0 { 0.1 } else { 0.0 })
  verdict = choose(dark_left(0.1), [dark_right, dark_top(), dark_left(1.0)])
  expect verdict.choice == 2
  expect [0, 1, 2].map(i => verdict.likeness(i).to_fixed(1)) == ["0.0", "0.0", "100.0"]
}

test "likeness is the correlation" {
  // One quarter is dark in both, and another in only one. That's a correlation of 1 / √3.
  corner = glimpse((x, y) => if x < 3000.0 and y < 3750.0 { 1.0 } else { 0.0 })
  expect choose(corner, [dark_top()]).likeness(0).to_fixed(0) == "58"
}

test "of two faces that are just alike, the first is chosen" {
  expect choose(dark_top(), [dark_left(1.0), dark_top(), dark_top()]).choice == 1
}

test "even a blank sheet gets an answer" {
  expect choose(glimpse_of_line([]), [dark_top(), dark_left(1.0)]).choice == 0
}

test "blurring spreads a line's ink around it, and neither adds nor loses any" {
  points = each(level_line(1000, 5000, 2000), [at(1000, 2000), at(5000, 2000)])
  tones = blur.of_line(points)

  // 4,000 units of strands that are 42 apart would fill this many cells of 75 by 75.
  expect tones.values.sum().is_near(4000.0 * 42.0 / 5625.0, 0.001)
  expect tones.at(at(3000, 2000)) > tones.at(at(3000, 2080)) > 0.0
  expect tones.at(at(3000, 2400)) == 0.0 and tones.at(at(2000, 3000)) == 0.0
}
