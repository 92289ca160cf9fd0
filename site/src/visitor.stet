// The visitor is shown a line and a lineup, and nothing else.
import ./blur
import ./face { Face }
import ./geometry { Point }
import ./painter
import ./tones { Tones }

const cells = blur.columns * blur.rows

// A picture's shades are measured from its own average, in small parts of its own contrast. So a
// faint drawing is judged by where it's darker, and not by how much ink it has. The parts have to
// be this small because all of the bare paper rounds the same way, and those errors add up.
const contrast = 100_000

// A picture with all of its ink in one cell has the darkest shade, at under 90 times its contrast.
const darkest = 100 * contrast
pub type Shade = Int where -darkest <= it <= darkest
pub type Glimpse { shades: List<Shade> } where shades.size == cells

fn Glimpse.of(tones: Tones) -> Glimpse {
  mean = tones.mean()
  spread = (tones.values.sum(tone => (tone - mean) * (tone - mean)) / F64(cells)).sqrt()
  scale = if spread > 0.0 { F64(contrast) / spread } else { 0.0 }
  Glimpse {
    shades: tones.values.map(
      tone => Shade(((tone - mean) * scale).round().to_int_clamped(-darkest, darkest))
    ),
  }
}

pub fn glimpse_of_line(points: [Point]) -> Glimpse { Glimpse.of(blur.of_line(points)) }

pub fn glimpse_of_face(face: Face) -> Glimpse {
  Glimpse.of(blur.softened(painter.paint(face, blur.columns)))
}

// The sum of the squared differences between the first `count` shades of two glimpses.
pub spec fn squared_error(a: Glimpse, b: Glimpse, count: Int) -> Int {
  require 0 <= count <= cells

  if count == 0 { return 0 }
  gap = a.shades[count - 1] - b.shades[count - 1]
  squared_error(a, b, count - 1) + gap * gap
}

pub spec fn unlikeness(points: [Point], face: Face) -> Int {
  squared_error(glimpse_of_line(points), glimpse_of_face(face), cells)
}

fn distance(a: Glimpse, b: Glimpse) -> Int {
  claim result == squared_error(a, b, cells)

  var total = 0
  for i in 0..cells {
    gap = a.shades[i] - b.shades[i]
    total += gap * gap
  }

  total
}

// Only this file can make or change one.
pub type Verdict { pub readonly choice: Int, pub readonly distances: List<Int> }

// Chooses the face that's closest to the drawing, or the first of them if there's a tie.
pub fn choose(drawing: Glimpse, lineup: [Glimpse]) -> Verdict {
  require lineup.size > 0
  claim 0 <= result.choice < lineup.size and result.distances.size == lineup.size
  claim every i in 0..lineup.size {
    result.distances[i] == squared_error(drawing, lineup[i], cells)
  }

  claim every i in 0..lineup.size { result.distances[result.choice] <= result.distances[i] }
  claim every i in 0..result.choice { result.distances[result.choice] < result.distances[i] }

  distances = lineup.map(face => distance(drawing, face))
  var choice = 0
  for i in 0..distances.size {
    if distances[i] < distances[choice] { choice = i }
  }

  Verdict { choice, distances }
}

// How well the drawing and a face go together, as a percentage. It's their correlation, which is
// 100 for a perfect match and 0 for no resemblance.
pub fn Verdict.likeness(self, face: Int) -> F64 {
  max(100.0 - 100.0 * F64(@distances[face]) / F64(2 * cells * contrast * contrast), 0.0)
}
