import ./helpers { at }

test "pieces that cross, touch or overlap aren't apart" {
  expect not are_apart(at(0, 0), at(10, 10), at(0, 10), at(10, 0))
  expect not are_apart(at(0, 0), at(10, 0), at(5, 0), at(5, 9))
  expect not are_apart(at(0, 0), at(10, 0), at(10, 0), at(12, 9))
  expect not are_apart(at(0, 0), at(10, 10), at(5, 5), at(20, 20))
}

test "pieces that only come close are apart" {
  expect are_apart(at(0, 0), at(10, 0), at(5, 1), at(5, 9))
  expect are_apart(at(0, 0), at(10, 10), at(11, 11), at(20, 20))
  expect are_apart(at(0, 0), at(6000, 7500), at(3000, 3751), at(0, 7500))
}

test "only a full reversal doubles back" {
  expect doubles_back(at(0, 0), at(10, 10), at(4, 4))
  expect not doubles_back(at(0, 0), at(10, 10), at(4, 5))
  expect not doubles_back(at(0, 0), at(10, 10), at(20, 20))
}

test "ink is the length, rounded up" {
  expect ink_between(at(0, 0), at(30, 40)) == 50
  expect ink_between(at(1, 1), at(0, 0)) == 2
  expect ink_between(at(7, 7), at(7, 7)) == 0
}

type Small = Int where 0 <= it <= 4

// On a grid this small, any crossing is a whole number of nths along each piece, for an n up to 32.
fn share_a_point(a: Point, b: Point, c: Point, d: Point) -> Bool {
  for n in 1..=32 {
    for s in 0..=n {
      for t in 0..=n {
        has_same_x = (n - s) * a.x + s * b.x == (n - t) * c.x + t * d.x
        if has_same_x and (n - s) * a.y + s * b.y == (n - t) * c.y + t * d.y { return true }
      }
    }
  }

  false
}

test "pieces are apart just when a search finds no shared point" (
  a: (Small, Small),
  b: (Small, Small),
  c: (Small, Small),
  d: (Small, Small),
) {
  (p, q, r, s) = (at(a.0, a.1), at(b.0, b.1), at(c.0, c.1), at(d.0, d.1))
  expect are_apart(p, q, r, s) == not share_a_point(p, q, r, s)
}
