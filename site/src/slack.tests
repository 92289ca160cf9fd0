import ./helpers { at, flat_gray, ink_near, level_line }
import ./thread { Allowance }

const tangle = Point { x: 2000, y: 3000 }

// A straight line, with a tangle near its left end and nothing left on the spool.
fn tangled_line() -> Thread {
  var thread =
    Thread.of(level_line(1000, 5000, 3000), 100_000) else panic("a straight line is uncrossed")
  var rng = random.new(1)
  for _ in 0..120 {
    curl.work(
      edit thread,
      Brush { center: tangle, radius: 400, aim: :crowd },
      flat_gray(0.0),
      edit rng,
    )
  }

  Thread.of(thread.points, Allowance(thread.ink)) else panic("the line has just its own ink")
}

fn pushed(take thread: Thread, from: Point, to: Point?) -> Thread {
  var after = thread
  var push = Push(after, from, to)
  while not push.is_over() { push.tick(edit after, flat_gray(0.0)) }
  after
}

test "slack leaves one area and arrives in another, even with an empty spool" {
  before = tangled_line()
  goal = at(4000, 3000)
  after = pushed(before, tangle, goal)
  expect ink_near(before.points, tangle, 600) - ink_near(after.points, tangle, 600) > 3000
  expect ink_near(after.points, goal, 600) - ink_near(before.points, goal, 600) > 3000
  expect before.ink - 400 < after.ink <= before.ink
}

test "slack reaches bare paper" {
  goal = at(4000, 3900)
  expect ink_near(pushed(tangled_line(), tangle, goal).points, goal, 400) > 1500
}

test "slack that's sent nowhere goes back on the spool" {
  expect 4000 <= pushed(tangled_line(), tangle, none).spare() < 5000
}

test "a taut line has no slack to give" {
  before = tangled_line()
  after = pushed(before, at(4000, 3000), tangle)
  expect ink_near(after.points, tangle, 600) <= ink_near(before.points, tangle, 600) + 20
}

test "a push on an empty sheet ends, and does nothing" {
  expect pushed(Thread(100), tangle, at(0, 0)).points.is_empty()
}
