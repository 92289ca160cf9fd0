// Finds the part of the sheet where a line has changed, since stroking the whole of a long line
// takes more than a frame. Each tile keeps a checksum of the pieces whose ink may reach it.
import ./geometry { Area, Point, sheet_height, sheet_width }

// No ink lies further than this from the middle of the line.
pub const ink_reach = 20

const tile_size = 250
const columns = sheet_width / tile_size
const rows = sheet_height / tile_size

pub type Tiles { sums: List<Int> }

pub fn Tiles.of(points: [Point]) -> Tiles {
  var sums = List.filled(columns * rows, 0)
  for i in 1..points.size {
    area = Area.spanning(points[i - 1], points[i]).grown(ink_reach)

    // A piece counts the same in either direction, since a rejoin reverses many that don't move.
    sum = scrambled(points[i - 1]) * scrambled(points[i])
    for row in max(area.top, 0) / tile_size..=min(area.bottom / tile_size, rows - 1) {
      for column in max(area.left, 0) / tile_size..=min(area.right / tile_size, columns - 1) {
        sums[row * columns + column] += sum
      }
    }
  }

  Tiles { sums }
}

// No two points within three tiles of each other get the same number.
fn scrambled(point: Point) -> Int { (point.x * 7919 + point.y * 104_729) % 2_097_143 + 1 }

pub fn Tiles.changed_from(self, earlier: Tiles) -> Area? {
  var changed: Area? = none
  for i, sum in @sums {
    if sum == earlier.sums[i] { continue }
    near = Point { x: i % columns * tile_size, y: i / columns * tile_size }
    far = Point { x: near.x + tile_size, y: near.y + tile_size }
    changed = (changed else Area.spanning(near, far)).including(near).including(far)
  }

  changed
}
