// Writes a line as an SVG path, which is how it's both saved in the browser and downloaded.
import ./geometry { Point, X, Y, sheet_height, sheet_width }
import ./strands { thread_width }

// The path moves to the first point, and each later pair of numbers is a step from the last.
pub fn of(points: [Point]) -> Text {
  var path = "", last = Point { x: 0, y: 0 }
  for i, point in points {
    path.add("{if i == 0 { "m" } else { " " }}{point.x - last.x},{point.y - last.y}")
    last = point
  }

  path
}

// Returns none if this isn't such a path, or if it leaves the sheet.
pub fn read(path: Str) -> List<Point>? {
  var points = List<Point>(), last = Point { x: 0, y: 0 }
  if path.is_empty() { return points }
  for step in (try path.strip_prefix("m")).split(' ') {
    (right, some(down)) = step.cut(',') else return none
    x = try X.of(try Int(last.x).checked_add(try right.to_int()))
    y = try Y.of(try Int(last.y).checked_add(try down.to_int()))
    last = Point { x, y }
    points.push(last)
  }

  points
}

// A picture at the sheet's real size, which a pen plotter can draw without lifting.
pub fn picture(points: [Point]) -> Text {
  """
    <svg xmlns="http://www.w3.org/2000/svg" width="{sheet_width / 10}mm" height="{sheet_height / 10}mm" viewBox="0 0 {sheet_width} {sheet_height}">
    <path fill="none" stroke="#17141c" stroke-width="{thread_width.to_fixed(0)}" stroke-linecap="round" stroke-linejoin="round" d="{of(points)}"/>
    </svg>

    """
}
