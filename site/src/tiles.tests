import ./helpers { at, flat_gray, level_line }
import ./slack { Push }
import ./strands { thread_width }
import ./stroke { Nib, Stroke }
import ./thread { Thread }
import ./vector { Vector }

test "a line that's only reversed needs no repainting" {
  points = level_line(0, 6000, 7500)
  expect Tiles.of(points.reversed()).changed_from(Tiles.of(points)) is none
}

test "the area to repaint covers the ink of a moved point, before and after" {
  before = level_line(0, 6000, 990)
  var after = copy before
  after[10] = at(400, 970)
  expect Tiles.of(after).changed_from(Tiles.of(before))
    == Area { left: 250, top: 750, right: 500, bottom: 1250 }
}

test "an end that jumps within a tile is noticed" {
  (before, after) = ([at(125, 125), at(30, 220)], [at(125, 125), at(183, 27)])
  expect Tiles.of(after).changed_from(Tiles.of(before))
    == Area { left: 0, top: 0, right: 250, bottom: 250 }
}

test "a bend whose two arms move in opposite ways is noticed" {
  before = [at(100, 100), at(125, 150), at(150, 100)]
  after = [at(89, 100), at(125, 150), at(161, 100)]
  expect Tiles.of(after).changed_from(Tiles.of(before))
    == Area { left: 0, top: 0, right: 250, bottom: 250 }
}

fn pieces_of(points: [Point]) -> List<(Point, Point)> {
  List.filled_by(max(points.size - 1, 0), i => (points[i], points[i + 1]))
}

fn pieces_only_in(points: [Point], others: [Point]) -> List<(Point, Point)> {
  shared = Set.of(pieces_of(others) + pieces_of(others.reversed()))
  pieces_of(points).filter(piece => not shared.has(piece))
}

// Compares the two lines piece by piece, with no tiles or numbers. The ink of a piece that only
// one has must be repainted, along with the pixel that its edge falls in, which is 4.2 units wide.
fn expect_changes_to_be_repainted(before: [Point], after: [Point]) {
  area = Tiles.of(after).changed_from(Tiles.of(before))
  reach = u16((thread_width / 2.0 + 4.2).ceil().to_int_clamped(0, 1000))
  sheet = Area { left: 0, top: 0, right: sheet_width, bottom: sheet_height }
  for (a, b) in pieces_only_in(before, after) + pieces_only_in(after, before) {
    ink = Area.spanning(a, b).grown(reach).overlap(sheet)
    expect area?.overlap(ink) == ink
  }
}

test "whatever two lines differ in is repainted" (before: List<Point>, after: List<Point>) {
  expect_changes_to_be_repainted(before, after)
  expect_changes_to_be_repainted(before + after, before)
}

test "so is whatever any two bends in one small square differ in" {
  set_time_limit(2m)
  corners = [at(100, 100), at(140, 100), at(100, 140), at(140, 140)]
  bends = List.filled_by(64, i => [corners[i / 16], corners[i / 4 % 4], corners[i % 4]])
  for before in bends {
    for after in bends { expect_changes_to_be_repainted(before, after) }
  }
}

test "so is all that changes in each frame of a scribble and a push, and when they're undone" {
  set_time_limit(2m)
  face = flat_gray(0.8)
  center = Vector.of(each(at(2000, 3000), at(100, 100), at(5900, 7400)))
  var thread = Thread(100_000)
  var stroke = Stroke(thread, each(Nib.all), center.point())
  for frame in 0..100 {
    before = copy thread.points
    t = F64(frame)
    stroke.lead_to((center + Vector { x: (t * 0.21).sin(), y: (t * 0.13).sin() } * 500.0).point())
    _ = stroke.tick(edit thread, face)
    expect_changes_to_be_repainted(before, thread.points)
  }

  drawn = copy thread.points
  var push = Push(thread, center.point(), at(3000, 3750))
  while not push.is_over() {
    before = copy thread.points
    push.tick(edit thread, face)
    expect_changes_to_be_repainted(before, thread.points)
  }

  expect thread.points != drawn
  expect_changes_to_be_repainted(thread.points, drawn)
  expect_changes_to_be_repainted(drawn, [])
}
