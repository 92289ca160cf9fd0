import ./helpers { at }

fn through(points: [Point], allowance: Allowance = 100_000) -> Thread {
  Thread.of(points, allowance) else panic("the test's own line breaks a rule")
}

test "the pen can't cross, touch or retrace its line" {
  var thread = through([at(0, 0), at(100, 0), at(100, 100)])
  expect not thread.extend(at(50, 0))
  expect not thread.extend(at(100, 50))
  expect not thread.extend(at(100, 100))
  expect not thread.extend(at(0, 0))
  expect thread.extend(at(0, 1))
  expect thread.ink == 341
}

test "the last unit of ink can be used, and no more" {
  var thread = through([at(0, 0)], allowance: 50)
  expect not thread.extend(at(30, 41))
  expect thread.extend(at(30, 40))
  expect thread.spare() == 0 and not thread.extend(at(31, 40))
}

test "a locked spool gives no ink" {
  var thread = through([at(0, 0), at(10, 0)])
  thread.lock_spool()
  expect not thread.extend(at(11, 0))
  thread.unlock_spool()
  expect thread.extend(at(11, 0))
}

test "a line from outside has to keep the rules" {
  expect Thread.of([at(0, 0), at(9, 9), at(9, 0), at(0, 9)], 1000) is none
  expect Thread.of([at(0, 0), at(0, 9)], 8) is none
  expect Thread.of([], 0) is not none
}
