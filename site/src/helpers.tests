import ./geometry { Area, Point, X, Y, ink_between }
import ./stroke { Stroke }
import ./svg_path
import ./thread { Allowance, Thread }
import ./tones { Tones }
import ./vector { Vector }

pub const example: Str = embed "../public/example.svg"

// The finished portrait on the first screen, which is about 28 meters long.
pub fn example_line() -> List<Point> {
  path = (example.cut_text(` d="`).1 else "").cut('"').0
  svg_path.read(path) else panic("the example can't be read")
}

pub fn at(x: X, y: Y) -> Point { Point { x, y } }

pub fn through(points: [Point], allowance: Allowance = 1_000_000) -> Thread {
  Thread.of(points, allowance) else panic("the test's own line breaks a rule")
}

pub fn flat_gray(tone: F64) -> Tones { Tones.painted(4, _ => tone) }

// A straight line from left to right, in pieces like the pen's.
pub fn level_line(from: X, to: X, y: Y) -> List<Point> {
  var points = List<Point>()
  for x in from..=to by 40 { points.push(at(x, y)) }
  points
}

// The length of the pieces that start within a square around a point.
pub fn ink_near(points: [Point], center: Point, reach: u16) -> Int {
  var ink = 0
  for i in 1..points.size {
    if Area.around(center, reach).has(points[i - 1]) {
      ink += ink_between(points[i - 1], points[i])
    }
  }

  ink
}

// Sweeps the guided nib slowly to and fro over the dark parts of a face.
pub fn swept_portrait(face: Tones, allowance: Allowance) -> Thread {
  var thread = Thread(allowance)
  var stroke = Stroke(thread, :guided, at(3000, 600))
  for row in 0..13 {
    for i in 0..200 {
      place = at(X(if row % 2 == 0 { i * 30 } else { 6000 - i * 30 }), Y(600 + row * 520))
      if face.at(place) < 0.1 { continue }
      stroke.lead_to(place)
      _ = stroke.tick(edit thread, face)
    }
  }

  thread
}

// How far a place is from the nearest part of a line.
pub fn distance_from(points: [Point], place: Point) -> F64 {
  here = Vector.of(place)
  var least = (here - Vector.of(points[0])).length()
  for i in 1..points.size {
    nearest = here.nearest_on(Vector.of(points[i - 1]), Vector.of(points[i]))
    least = min(least, (here - nearest).length())
  }

  least
}
