// How things look from across the room.
import ./geometry { Point, sheet_width }
import ./strands { full_cover, thread_width }
import ./tones { Tones }
import ./vector { Vector }

pub const columns = 80
pub const rows = 100

// A line's ink, smeared into grays. The tightest curls come out at about 1.
pub fn of_line(points: [Point]) -> Tones {
  cell = F64(sheet_width) / F64(columns)
  var tones = Tones { columns, rows, values: List.filled(columns * rows, 0.0) }
  for i in 1..points.size {
    (a, b) = (Vector.of(points[i - 1]), Vector.of(points[i]))
    length = (b - a).length()
    parts = (length / 25.0).ceil().to_int_clamped(1, 1000)
    for part in 0..parts {
      place = a + (b - a) * ((F64(part) + 0.5) / F64(parts))
      at = tones.cell_of(place.point())
      tones.values[at] += length / F64(parts) * thread_width / (cell * cell * full_cover)
    }
  }

  softened(tones)
}

pub fn softened(tones: Tones) -> Tones { smeared(smeared(tones, 1, 0), 0, 1) }

// Mixes each cell with the two on either side of it, in one direction.
fn smeared(tones: Tones, right: Int, down: Int) -> Tones {
  var values = List<F64>()
  for row in 0..tones.rows {
    for column in 0..tones.columns {
      var total = 0.0
      for i, weight in [1.0, 4.0, 6.0, 4.0, 1.0] {
        x = (column + (i - 2) * right).clamp(0, tones.columns - 1)
        y = (row + (i - 2) * down).clamp(0, tones.rows - 1)
        total += weight * tones.values[y * tones.columns + x]
      }

      values.push(total / 16.0)
    }
  }

  Tones { columns: tones.columns, rows: tones.rows, values }
}
