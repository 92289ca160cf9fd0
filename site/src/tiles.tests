import ./helpers { at, level_line }

test "a line that's only reversed needs no repainting" {
  points = level_line(0, 6000, 7500)
  expect Tiles.of(points.reversed()).changed_from(Tiles.of(points)) is none
}

test "the area to repaint covers the ink of a moved point, before and after" {
  before = level_line(0, 6000, 990)
  var after = copy before
  after[10] = at(400, 970)
  expect Tiles.of(after).changed_from(Tiles.of(before))
    == Area { left: 250, top: 750, right: 500, bottom: 1250 }
}
