// What a point on the thread feels from the strands around it.
import math { pi }
import ./geometry { Area, Point }
import ./line
import ./vector { Vector }

pub const thread_width = 24.0

// Strands are packed no tighter than this, middle to middle, so that paper shows between them.
pub const tightest_gap = 42.0
pub const widest_gap = 220.0

// The share of the paper that's inked where the strands are tightest.
pub const full_cover: F64 = thread_width / tightest_gap

const cell_size = 70

data Strand { piece: Int, a: Vector, b: Vector, middle: Vector, length: F64 }

// The pieces of thread in a square area, sorted into cells by their middles.
pub type Strands {
  pub readonly pieces: List<Int>,
  area: Area,
  across: Int,
  cells: List<List<Strand>>,
}

pub fn Strands.around(points: [Point], center: Point, reach: u16) -> Strands {
  area = Area.around(center, reach)
  across = 2 * Int(reach) / cell_size + 1
  pieces = line.pieces_in(points, area)
  var strands = Strands {
    pieces,
    area,
    across,
    cells: List.filled_by(across * across, _ => List<Strand>()),
  }

  for piece in pieces {
    (a, b) = (Vector.of(points[piece]), Vector.of(points[piece + 1]))
    middle = (a + b) / 2.0
    cell = strands.row_of(middle.y) * across + strands.column_of(middle.x)
    strands.cells[cell].push(Strand { piece, a, b, middle, length: (b - a).length() })
  }

  strands
}

fn Strands.column_of(self, x: F64) -> Int {
  ((x - F64(@area.left)) / F64(cell_size)).to_int_clamped(0, @across - 1)
}

fn Strands.row_of(self, y: F64) -> Int {
  ((y - F64(@area.top)) / F64(cell_size)).to_int_clamped(0, @across - 1)
}

// Visits each strand whose middle is within `reach` of a place, along with its closeness, which
// falls from 1 to 0 over that distance.
fn Strands.visit_near(self, here: Vector, reach: F64, visit: fn(Strand, F64)) {
  (left, right) = (@column_of(here.x - reach), @column_of(here.x + reach))
  for row in @row_of(here.y - reach)..=@row_of(here.y + reach) {
    for column in left..=right {
      for strand in @cells[row * @across + column] {
        (x, y) = (strand.middle.x - here.x, strand.middle.y - here.y)
        closeness = 1.0 - (x * x + y * y) / (reach * reach)
        if closeness > 0.0 { visit(strand, closeness) }
      }
    }
  }
}

// How far apart strands have to be to ink this share of the paper.
pub fn gap_for(cover: F64) -> F64 {
  if cover * widest_gap <= thread_width {
    widest_gap
  } else {
    max(thread_width / cover, tightest_gap)
  }
}

// The share of the paper around a place that's inked. Nearer ink counts for more.
pub fn Strands.cover_near(self, here: Vector, radius: F64) -> F64 {
  var ink = 0.0
  @visit_near(here, radius, (strand, closeness) => { ink += closeness * strand.length })
  ink * thread_width / (radius * radius * pi / 2.0)
}

// The push on the point at `index` from the strands that are less than `gap` away.
pub fn Strands.repulsion(self, here: Vector, index: Int, gap: F64) -> Vector {
  var push = Vector {}
  @visit_near(here, gap + 15.0, (strand, _) => {
    if index - 2 <= strand.piece <= index + 1 { return }

    // The point's own stretch of thread is bound to be close, so it needs less room.
    room = min(gap, F64((strand.piece - index).abs()) * 18.0)
    away = here - here.nearest_on(strand.a, strand.b)
    distance = max(away.length(), 1.0)
    if distance < room {
      push += away * ((1.0 / distance - 1.0 / room) * strand.length * 25.0 / room)
    }
  })

  push
}
