import ./geometry { Point, sheet_height, sheet_width }
import ./vector { Vector }

// A gray picture of the whole sheet, row by row. A tone runs from 0, which is bare paper, to 1.
pub data Tones { columns: Int, rows: Int, values: List<F64> }

// Asks for the tone at the middle of each square cell, by its place on the sheet.
pub fn Tones.painted(columns: Int, tone_at: fn(Vector) -> F64) -> Tones {
  rows = columns * sheet_height / sheet_width
  cell = F64(sheet_width) / F64(columns)
  var values = List<F64>()
  for row in 0..rows {
    for column in 0..columns {
      values.push(tone_at(Vector { x: F64(column) + 0.5, y: F64(row) + 0.5 } * cell))
    }
  }

  Tones { columns, rows, values }
}

pub fn Tones.cell_of(self, point: Point) -> Int {
  column = min(point.x * @columns / sheet_width, @columns - 1)
  row = min(point.y * @rows / sheet_height, @rows - 1)
  row * @columns + column
}

pub fn Tones.at(self, point: Point) -> F64 { @values[@cell_of(point)] }

pub fn Tones.mean(self) -> F64 { @values.sum() / F64(@values.size) }
