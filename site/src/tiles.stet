// Finds the part of the sheet where a line has changed, since stroking the whole of a long line
// takes more than a frame. Each tile lists the pieces whose ink may reach it.
import ./geometry { Area, Point, sheet_height, sheet_width }

// No ink lies further than this from the middle of the line.
pub const ink_reach = 20

const tile_size = 250
const columns = sheet_width / tile_size
const rows = sheet_height / tile_size

pub type Tiles { pieces: List<List<Int>> }

pub fn Tiles.of(points: [Point]) -> Tiles {
  var pieces = List.filled_by(columns * rows, _ => List<Int>())
  for i in 1..points.size {
    area = Area.spanning(points[i - 1], points[i]).grown(ink_reach)
    piece = number_of(points[i - 1], points[i])
    for row in max(area.top, 0) / tile_size..=min(area.bottom / tile_size, rows - 1) {
      for column in max(area.left, 0) / tile_size..=min(area.right / tile_size, columns - 1) {
        pieces[row * columns + column].push(piece)
      }
    }
  }

  Tiles { pieces }
}

// A piece has the same number in either direction, since a rejoin reverses many that don't move.
fn number_of(a: Point, b: Point) -> Int {
  (one, other) = (a.x * 8192 + a.y, b.x * 8192 + b.y)
  min(one, other) * 8192 * 8192 + max(one, other)
}

pub proof fn no_two_pieces_share_a_number(a: Point, b: Point, c: Point, d: Point) {
  claim (number_of(a, b) == number_of(c, d)) == ((a == c and b == d) or (a == d and b == c))
}

pub fn Tiles.changed_from(self, earlier: Tiles) -> Area? {
  var changed: Area? = none
  for i, pieces in @pieces {
    // Only a rejoin changes their order, so most frames need no sorting.
    if pieces == earlier.pieces[i] or pieces.sorted() == earlier.pieces[i].sorted() { continue }
    near = Point { x: i % columns * tile_size, y: i / columns * tile_size }
    far = Point { x: near.x + tile_size, y: near.y + tile_size }
    changed = (changed else Area.spanning(near, far)).including(near).including(far)
  }

  changed
}
