import ./helpers { at }

test "a path is one move, and then steps" {
  expect of([at(10, 20), at(15, 18), at(0, 0)]) == "m10,20 5,-2 -15,-18"
}

test "any points read back as they were written" (points: List<Point>) {
  expect read(of(points)) == points
}

test "a damaged path is refused" {
  path = each("m", "1,2", "m1", "m1,2 x,3", "m1,2 -2,0", "m0,7501", "m1,1 9223372036854775807,0")
  expect read(path) is none
}
