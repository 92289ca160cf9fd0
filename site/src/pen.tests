import ./geometry { Y }
import ./helpers { at, ink_near, level_line }

fn walk(edit thread: Thread, goal: Point, manner: Manner) -> Progress {
  for _ in 0..1000 {
    progress = step(edit thread, goal, manner)
    if progress is :arrived | :blocked | :dry { return progress }
  }

  panic("the pen never came to rest")
}

// A line from side to side of the sheet, whose tip has come back to a point above its middle.
fn fence() -> Thread {
  var thread =
    Thread.of(level_line(0, 6000, 3000), 100_000) else panic("a straight line is uncrossed")
  expect walk(edit thread, at(3010, 2000), :stop) is :arrived
  thread
}

test "the first step puts the pen down, and costs nothing" {
  var thread = Thread(0)
  expect step(edit thread, at(5, 5), :stop) is :moved
  expect thread.points == [at(5, 5)]
  expect step(edit thread, at(500, 5), :stop) is :dry
}

test "a pen that stops stays on its own side of the line" {
  var thread = fence()
  expect walk(edit thread, at(3010, 4000), :stop) is :blocked
  expect thread.points.all(point => point.y <= 3000)
  expect thread.tip() is some(tip) and 2900 < tip.y <= 2972
}

test "a pen that slips through gets to the far side, and leaves the old line where it was" {
  var thread = fence()
  expect walk(edit thread, at(3010, 4000), :slip_through) is :arrived
  expect level_line(0, 6000, 3000).all(point => thread.points.has(point))
  expect ink_near(thread.points, at(3010, 3500), 400) > 700
}

test "a pen that stops can turn a hairpin to either side" {
  var thread = Thread(100_000)
  _ = walk(edit thread, at(500, 3000), :stop)
  _ = walk(edit thread, at(5500, 3000), :stop)
  expect walk(edit thread, at(500, Y(3000 + each(-1000, -150, 150, 1000))), :stop) is :arrived
}
