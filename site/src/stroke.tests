import ./helpers { at, flat_gray }

// The ink that it takes to draw 2,000 units across a black face in so many ticks.
fn ink_to_cross(nib: Nib, ticks: Int) -> Int {
  var thread = Thread(100_000)
  var stroke = Stroke(thread, nib, at(2000, 3000))
  for tick in 1..=ticks {
    stroke.lead_to(at(2000 + 2000 * tick / ticks, 3000))
    _ = stroke.tick(edit thread, flat_gray(1.0))
  }

  stroke.release()
  while not stroke.is_over() { _ = stroke.tick(edit thread, flat_gray(1.0)) }
  tip = thread.tip() else panic("nothing was drawn")
  expect (tip.x - 4000).abs() < 40 and (tip.y - 3000).abs() < 40
  thread.ink
}

test "a slow hand crowds the line, and a quick one leaves it nearly straight" {
  nib = each(Nib.guided, Nib.freehand)
  expect ink_to_cross(nib, 4) < 3000
  expect ink_to_cross(nib, 200) > 10_000
}

test "the bare nib adds nothing to what the hand does" {
  expect 2000 < ink_to_cross(:bare, 200) < 2400
}

test "a press that doesn't move still starts a tangle" {
  var thread = Thread(100_000)
  var stroke = Stroke(thread, :guided, at(3000, 3000))
  for _ in 0..60 { _ = stroke.tick(edit thread, flat_gray(1.0)) }
  expect thread.ink > 5000 and not stroke.is_over()
}

test "once the hand lets go, it leads the pen no further" {
  var thread = Thread(100_000)
  var stroke = Stroke(thread, :bare, at(100, 100))
  stroke.release()
  stroke.lead_to(at(3000, 3000))
  _ = stroke.tick(edit thread, flat_gray(1.0))
  expect stroke.is_over() and thread.ink < 400
}
