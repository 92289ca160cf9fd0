import ./helpers { at, through }

test "the pen can't cross, touch or retrace its line" {
  var thread = through([at(0, 0), at(100, 0), at(100, 100)])
  expect not thread.extend(at(50, 0))
  expect not thread.extend(at(100, 50))
  expect not thread.extend(at(100, 100))
  expect not thread.extend(at(0, 0))
  expect thread.extend(at(0, 1))
  expect thread.ink == 341
}

test "the last unit of ink can be used, and no more" {
  var thread = through([at(0, 0)], allowance: 50)
  expect not thread.extend(at(30, 41))
  expect thread.extend(at(30, 40))
  expect thread.spare() == 0 and not thread.extend(at(31, 40))
}

test "a locked spool gives no ink" {
  var thread = through([at(0, 0), at(10, 0)])
  thread.lock_spool(thread.ink)
  expect not thread.extend(at(11, 0))
  thread.unlock_spool()
  expect thread.extend(at(11, 0))
}

test "a line from outside has to keep the rules" {
  expect Thread.of([at(0, 0), at(9, 9), at(9, 0), at(0, 9)], 1000) is none
  expect Thread.of([at(0, 0), at(0, 9)], 8) is none
  expect Thread.of([], 0) is not none
}

// The middle point of this line is at the bottom of a dip, and the line's last piece runs below it.
fn dip() -> List<Point> { [at(10, 10), at(20, 20), at(30, 10), at(40, 30), at(0, 30)] }

test "a split can bend a piece, but not across the line" {
  var thread = through(dip())
  expect not thread.split(0, at(15, 35))
  expect thread.points == dip()
  expect thread.split(0, at(10, 20))
  expect thread.points[..3] == [at(10, 10), at(10, 20), at(20, 20)] and thread.ink == 98
}

test "a corner can't be cut across the line" {
  var thread = through([at(0, 0), at(20, 30), at(40, 0), at(30, 0), at(20, 20)])
  expect not thread.skip(1)
  expect thread.skip(3)
}

test "a rejoin leaves the tip on the far side of what blocked it" {
  var thread = through([at(0, 50), at(40, 50), at(60, 50), at(100, 50), at(100, 0), at(50, 40)])
  expect not thread.extend(at(50, 60))
  expect thread.rejoin(1)
  expect thread.points == [at(0, 50), at(40, 50), at(50, 40), at(100, 0), at(100, 50), at(60, 50)]
  expect thread.extend(at(50, 60))
}

test "a splice changes a whole run, or else nothing" {
  var thread = through(dip(), allowance: 100)
  expect not thread.splice(1, 2, [at(15, 20), at(20, 30)])
  expect not thread.splice(1, 2, [at(10, 25), at(25, 25)])
  expect thread == through(dip(), allowance: 100)
  expect thread.splice(1, 2, [at(15, 10), at(25, 10)])
  expect thread.points == [at(10, 10), at(15, 10), at(25, 10)] + dip()[2..] and thread.ink == 83
}

test "a splice can move either end, but not so that its first or last piece crosses the line" {
  var thread = through(dip())
  expect not thread.splice(0, 1, [at(20, 40)]) and not thread.splice(4, 5, [at(10, 0)])
  expect thread.splice(0, 1, [at(0, 20)]) and thread.splice(4, 5, [at(40, 40)])
}

test "a nudge makes the moves that it can, and leaves out the rest" {
  var thread = through(dip())
  thread.nudge(Area.around(at(20, 20), 50), [
    Move { index: 1, to: at(20, 30) },
    Move { index: 2, to: at(30, 5) },
    Move { index: 3, to: at(90, 30) },
    Move { index: 0, to: at(5, 5) },
  ])
  expect thread.points == [at(10, 10), at(20, 20), at(30, 5), at(40, 30), at(0, 30)]
}

test "clearing gives back all of the ink, even from a locked spool" {
  var thread = through(dip(), allowance: 500)
  thread.lock_spool(thread.ink)
  thread.clear()
  expect thread == Thread(500)
}
