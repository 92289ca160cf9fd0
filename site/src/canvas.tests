// The sheet is repainted a part at a time. These tests look for a gap or a stale strand.
import test_tabs { BrowserTab, css, wait }
import ./geometry { Area, Point }
import ./helpers { at, example_line }
import ./line
import ./page_helpers { draw, open_with, saved_line }
import ./saved { Saved }
import ./svg_path
import ./vector { Vector }

with test_tabs

data Pixel { column: Int, row: Int }

// The canvas has 1,440 pixels across the sheet's 6,000 units, and a tile is 60 of them wide.
const pixel_size = 6000.0 / 1440.0
const tile_pixels = 60

fn Pixel.under(point: Point) -> Pixel {
  Pixel { column: min(point.x * 6 / 25, 1439), row: min(point.y * 6 / 25, 1799) }
}

fn Pixel.middle(self) -> Vector {
  Vector { x: F64(@column) + 0.5, y: F64(@row) + 0.5 } * pixel_size
}

// A repainting ends at the edge of a tile, so that's where it would cut a strand. These are the
// pixels that face the line's points from just across such an edge.
fn pixels_across_edges(points: [Point], within: Area) -> List<Pixel> {
  var pixels = List<Pixel>()
  for point in points.filter(it => within.has(it)) {
    pixel = Pixel.under(point)
    if across_edge(pixel.column) is some(column) { pixels.push(Pixel { ..pixel, column }) }
    if across_edge(pixel.row) is some(row) { pixels.push(Pixel { ..pixel, row }) }
  }

  pixels
}

fn across_edge(pixel: Int) -> Int? {
  if pixel % tile_pixels == 0 { return pixel - 1 }
  if pixel % tile_pixels == tile_pixels - 1 { pixel + 1 } else { none }
}

// The pixels under some of the points that only one of the two lines has.
fn pixels_changed(before: [Point], after: [Point]) -> List<Pixel> {
  (old_points, new_points) = (Set.of(before), Set.of(after))
  changed = before.filter(it => not new_points.has(it)) + after.filter(it => not old_points.has(it))
  expect changed.size >= 100
  List.filled_by(100, i => Pixel.under(changed[i * changed.size / 100]))
}

fn ink_in(tab: BrowserTab, pixels: [Pixel]) -> List<Int> {
  scale = tab.bounding_box(css(".line")).width / 6000.0
  pixels.map(pixel => {
    tab.color_at(css(".line"), pixel.middle().x * scale, pixel.middle().y * scale).a
  })
}

fn distance_to(points: [Point], place: Vector) -> F64 {
  line.pieces_in(points, Area.around(place.point(), 50))
      .map(i => (place - place.nearest_on(Vector.of(points[i]), Vector.of(points[i + 1]))).length())
      .min()
    else 50.0
}

type Deed = curl | push | undo | undo_and_redo

test "the sheet shows just the saved line, as it does when that's painted afresh" {
  set_time_limit(4m)
  deed = each(Deed.all)
  tab = open_with(Saved { seed: 11, company: :neighbors, line: svg_path.of(example_line()) })
  tab.click("Freehand")
  draw(tab, [(3000.0, 3000.0), (2000.0, 2200.0), (3200.0, 1500.0), (4000.0, 3000.0)], pause: 400ms)
  var before = example_line()
  if deed is not :curl {
    before = saved_line(tab)
    tab.click("Push slack")
    draw(tab, [(2000.0, 2200.0), (3000.0, 4000.0)])
    wait(2s)
  }

  if deed is :undo | :undo_and_redo {
    before = saved_line(tab)
    tab.click("Undo")
  }

  if deed is :undo_and_redo {
    before = saved_line(tab)
    tab.click("Redo")
  }

  after = saved_line(tab)
  worked_on = Area { left: 1000, top: 700, right: 5000, bottom: 5000 }
  pixels = pixels_across_edges(after, worked_on) + pixels_changed(before, after)
  shown = ink_in(tab, pixels)
  tab.reload()
  afresh = ink_in(tab, pixels)
  for i, pixel in pixels {
    // The ink reaches 12 units from the middle of the line, and a pixel 3 from its own middle.
    distance = distance_to(after, pixel.middle())
    if distance < 9.0 { expect shown[i] == 255 }
    if distance > 15.0 { expect shown[i] == 0 }

    // The browser smooths the ink's edge a little differently where a path is clipped.
    expect (shown[i] - afresh[i]).abs() < if 9.0 <= distance <= 15.0 { 128 } else { 1 }
  }
}

// This runs as near to each side of one tile as it can without counting in the next.
test "clearing leaves no ink along any side of the part that's repainted" {
  set_time_limit(2m)
  tab = open_with(Saved {
    seed: 1,
    company: :cousins,
    line: "m1020,1020 209,0 0,209 -209,0 0,-150",
  })

  outermost = [at(1125, 1012), at(1237, 1125), at(1125, 1237), at(1012, 1125)].map(Pixel.under)
  expect ink_in(tab, outermost).all(ink => ink > 128)
  tab.click("Clear")
  expect ink_in(tab, outermost) == [0, 0, 0, 0]
}
