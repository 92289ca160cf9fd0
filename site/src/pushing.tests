// The Push slack tool on the page.
import test_tabs { BrowserTab, role, wait }
import ./geometry { Point }
import ./helpers { at, example_line, ink_near }
import ./line { ink_along }
import ./page_helpers { darkness, draw, meters_left, open_studio, open_with, point_at, saved_line }
import ./saved { Saved }
import ./svg_path
import ./vector { Vector }

with test_tabs

test "slack is pushed from a tangle to a plain stretch, without touching the spool" {
  set_time_limit(2m)
  tab = open_studio()
  tab.click("Freehand")
  draw(tab, [(2000.0, 3000.0)], pause: 1500ms)
  draw(tab, [(5500.0, 3000.0)], pause: 0ms)
  left = meters_left(tab)
  expect darkness(tab, "#from-afar", 2000.0, 3150.0) > 150
    and darkness(tab, "#from-afar", 4000.0, 3200.0) < 20

  tab.click("Push slack")
  draw(tab, [(2000.0, 3000.0), (4000.0, 3000.0)])
  wait(2s)
  expect darkness(tab, "#from-afar", 2000.0, 3150.0) < 100
    and darkness(tab, "#from-afar", 4000.0, 3200.0) > 50
  expect left <= meters_left(tab) < left + 0.06
  expect tab.has_text(role(:status), "cm of slack across.")
}

test "a tap winds back as much slack as the page says" {
  set_time_limit(2m)
  tab = open_studio()
  tab.click("Freehand")
  draw(tab, [(2000.0, 3000.0)], pause: 1500ms)
  left = meters_left(tab)
  tab.click("Push slack")
  draw(tab, [(2000.0, 3000.0)])
  wait(2s)
  said = tab.texts(role(:status))[0].words().list()[2].to_float() else panic("no length was given")
  expect said > 20.0 and (meters_left(tab) - left).is_near(said / 100.0, 0.011)
}

test "a push from bare paper says that nothing moved, and isn't a step to undo" {
  set_time_limit(2m)
  tab = open_studio()
  tab.click("Push slack")
  draw(tab, [(2000.0, 3000.0), (4000.0, 3000.0)])
  expect tab.has_text(role(:status), "Nothing moved.") and tab.is_disabled("Undo")
}

test "undoing in the middle of a push puts it all back, and frees the spool" {
  set_time_limit(2m)
  tab = open_studio()
  tab.click("Freehand")
  draw(tab, [(2000.0, 3000.0)], pause: 1500ms)
  left = meters_left(tab)
  tab.click("Push slack")
  draw(tab, [(2000.0, 3000.0)], pause: 0ms)
  expect meters_left(tab) > left
  tab.click("Undo")
  wait(1s)
  expect meters_left(tab) == left
  tab.click("Draw")
  draw(tab, [(5800.0, 3000.0)])
  expect meters_left(tab) < left - 0.25
}

test "Escape calls off a push that's being aimed" {
  set_time_limit(2m)
  tab = open_studio()
  tab.click("Freehand")
  draw(tab, [(2000.0, 3000.0)], pause: 600ms)
  left = meters_left(tab)
  tab.press("s")
  point_at(tab, 2000.0, 3000.0)
  tab.pointer_down()
  tab.press("escape")
  tab.pointer_up()
  wait(500ms)
  expect meters_left(tab) == left and tab.attribute("Push slack", "aria-pressed") == "true"
}

test "as much slack arrives in the saved line as the page says was pushed" {
  set_time_limit(2m)
  tab = open_studio()
  tab.click("Freehand")
  draw(tab, [(2000.0, 3000.0)], pause: 1500ms)
  draw(tab, [(5800.0, 3000.0)], pause: 0ms)
  before = ink_near(saved_line(tab), at(4000, 3000), 800)
  tab.click("Push slack")
  draw(tab, [(2000.0, 3000.0), (4000.0, 3000.0)])
  wait(2s)
  centimeters = (ink_near(saved_line(tab), at(4000, 3000), 800) - before) / 100
  expect centimeters > 20
    and tab.texts(role(:status)) == ["You pushed {centimeters} cm of slack across."]
}

test "a short push counts only the slack that got across" {
  set_time_limit(2m)
  tab = open_with(Saved { seed: 11, company: :neighbors, line: svg_path.of(example_line()) })
  before = ink_near(saved_line(tab), at(4000, 1500), 1000)
  tab.click("Push slack")
  draw(tab, [(2850.0, 1500.0), (3150.0, 1500.0)])
  wait(2s)
  arrived = ink_near(saved_line(tab), at(4000, 1500), 1000) - before
  expect arrived > 500 and (said_to_be_pushed(tab) - arrived).abs() < 200
}

test "all that the start of a push gives up is said to be pushed, or is back on the spool" {
  set_time_limit(4m)
  tab = open_with(Saved { seed: 11, company: :neighbors, line: svg_path.of(example_line()) })
  middle = Vector { x: 3000.0, y: 2000.0 }
  way = each(Vector { x: -1.0 }, Vector { x: 0.6, y: 0.8 })
  half = each(140.0, 250.0, 400.0, 1500.0)
  (from, to) = (middle - way * half, middle + way * half)
  (before, left) = (ink_behind(saved_line(tab), middle, way), meters_left(tab))
  tab.click("Push slack")
  draw(tab, [(from.x, from.y), (to.x, to.y)])
  wait(2s)
  given_up = F64(before - ink_behind(saved_line(tab), middle, way))
  wound_back = (meters_left(tab) - left) * 10_000.0

  // The page shows each of its two figures in whole centimeters.
  expect given_up > 500.0 and given_up.is_near(F64(said_to_be_pushed(tab)) + wound_back, 200.0)
}

// The ink that's behind someone who stands at a place and faces one way.
fn ink_behind(points: [Point], place: Vector, way: Vector) -> Int {
  var ink = 0
  for i in 1..points.size {
    (a, b) = (Vector.of(points[i - 1]), Vector.of(points[i]))
    if ((a + b) / 2.0 - place).dot(way) < 0.0 { ink += ink_along(points[i - 1..i + 1]) }
  }

  ink
}

fn said_to_be_pushed(tab: BrowserTab) -> Int {
  said = tab.texts(role(:status))[0].strip_prefix("You pushed ") else return 0
  (said.cut(' ').0.to_int() else panic("no length was given")) * 100
}
