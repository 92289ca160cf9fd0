// What a point on the thread feels from the strands around it.
import math { pi }
import ./geometry { Area, Point }
import ./line
import ./vector { Vector }

pub const thread_width = 24.0

// Strands are packed no tighter than this, middle to middle, so that paper shows between them.
pub const tightest_gap = 42.0
pub const widest_gap = 220.0

// The share of the paper that's inked where the strands are tightest.
pub const full_cover: F64 = thread_width / tightest_gap

pub data Strand { piece: Int, a: Vector, b: Vector, middle: Vector, length: F64 }

pub fn within(points: [Point], area: Area) -> List<Strand> {
  line.pieces_in(points, area).map(piece => {
    (a, b) = (Vector.of(points[piece]), Vector.of(points[piece + 1]))
    Strand { piece, a, b, middle: (a + b) / 2.0, length: (b - a).length() }
  })
}

// How far apart strands have to be to ink this share of the paper.
pub fn gap_for(cover: F64) -> F64 {
  if cover * widest_gap <= thread_width {
    widest_gap
  } else {
    max(thread_width / cover, tightest_gap)
  }
}

// The share of the paper around a place that's inked. Nearer ink counts for more.
pub fn cover_near(here: Vector, strands: [Strand], radius: F64) -> F64 {
  squared_radius = radius * radius
  var ink = 0.0
  for strand in strands {
    (x, y) = (strand.middle.x - here.x, strand.middle.y - here.y)
    closeness = squared_radius - x * x - y * y
    if closeness > 0.0 { ink += closeness * strand.length }
  }

  ink * thread_width / (squared_radius * squared_radius * pi / 2.0)
}

// The push on the point at `index` from the strands that are less than `gap` away.
pub fn repulsion(here: Vector, index: Int, strands: [Strand], gap: F64) -> Vector {
  reach = gap + 25.0
  var push = Vector {}
  for strand in strands {
    if (strand.middle.x - here.x).abs() > reach or (strand.middle.y - here.y).abs() > reach {
      continue
    }

    if index - 2 <= strand.piece <= index + 1 { continue }

    // The point's own stretch of thread is bound to be close, so it needs less room.
    room = min(gap, F64((strand.piece - index).abs()) * 18.0)
    away = here - here.nearest_on(strand.a, strand.b)
    distance = max(away.length(), 1.0)
    if distance < room {
      push += away * ((1.0 / distance - 1.0 / room) * strand.length * 25.0 / room)
    }
  }

  push
}
