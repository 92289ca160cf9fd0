// The pen, the spool, the face under the line and the download, on the page.
import test_tabs { css, open_blank_tab, role, wait }
import ./geometry
import ./helpers { at }
import ./page_helpers { darkness, draw, has_line_at, meters_left, open_studio, open_with, spool }
import ./saved { Saved }
import ./sitting { Sitting }
import ./svg_path
import ./thread { Thread }

with test_tabs

test "the line appears where the hand went, and its length comes off the spool" {
  set_time_limit(2m)
  tab = open_studio()
  full = meters_left(tab)
  tab.click("Bare")
  draw(tab, [(1000.0, 1000.0), (5000.0, 1000.0), (5000.0, 4000.0)])
  expect has_line_at(tab, 3000.0, 1000.0) and has_line_at(tab, 5000.0, 3000.0)
  expect not has_line_at(tab, 3000.0, 1100.0) and not has_line_at(tab, 1000.0, 3000.0)
  expect darkness(tab, "#from-afar", 3000.0, 1000.0) > 20
    and darkness(tab, "#from-afar", 3000.0, 2000.0) == 0

  // The two sides come to 70 cm, less what the pen cuts off at the corner and the end.
  expect 0.685 < full - meters_left(tab) < 0.715
}

test "a second press carries on from the end of the first" {
  set_time_limit(2m)
  tab = open_studio()
  tab.click("Bare")
  draw(tab, [(1000.0, 1000.0), (3000.0, 1000.0)])
  expect not has_line_at(tab, 4000.0, 1000.0)
  draw(tab, [(5000.0, 1000.0)])
  expect has_line_at(tab, 4000.0, 1000.0)
}

test "the bare nib stops at its own line, and the others get past it" {
  set_time_limit(2m)
  tab = open_studio()
  tab.click("Bare")
  draw(tab, [(200.0, 3000.0), (5800.0, 3000.0), (3000.0, 1000.0), (3000.0, 5000.0)])
  expect tab.has_text(role(:status), "Your own line is in the way.")
  expect darkness(tab, "#from-afar", 3000.0, 4000.0) == 0
  tab.click("Freehand")
  draw(tab, [(3000.0, 5000.0)])
  expect not tab.has_text(role(:status), "Your own line is in the way.")
  expect darkness(tab, "#from-afar", 3000.0, 4000.0) > 20
}

test "lingering on bare background darkens it freehand, but not when guided" {
  set_time_limit(2m)
  tab = open_studio()
  draw(tab, [(300.0, 300.0)], pause: 1500ms)
  expect darkness(tab, "#sitter", 300.0, 300.0) == 0
    and darkness(tab, "#from-afar", 400.0, 400.0) < 60
  tab.click("Freehand")
  draw(tab, [(5600.0, 400.0)], pause: 1500ms)
  expect darkness(tab, "#from-afar", 5600.0, 400.0) > 180
}

test "a second finger is ignored, and a canceled touch ends the stroke" {
  set_time_limit(2m)
  tab = open_blank_tab()
  tab.add_touch_screen()
  tab.visit("/")
  tab.click("Meet your sitter")
  tab.click("Freehand")
  tab.finger_down(css("#sheet"), 100.0, 100.0)
  tab.finger_down(css("#sheet"), 400.0, 100.0, finger: 2)
  tab.finger_move(css("#sheet"), 400.0, 300.0, finger: 2)
  wait(300ms)
  tab.cancel_touch()
  wait(300ms)
  left = meters_left(tab)
  wait(1s)
  expect meters_left(tab) == left
  expect darkness(tab, "#from-afar", 1040.0, 1040.0) > 20
    and darkness(tab, "#from-afar", 2600.0, 1040.0) == 0
}

test "the keyboard can draw, and the pen stops when the focus leaves the sheet" {
  set_time_limit(2m)
  tab = open_studio()
  tab.click("Freehand")
  tab.focus(css("#sheet"))
  tab.press("space")
  for _ in 0..5 { tab.press("shift+right") }
  wait(300ms)
  expect darkness(tab, "#from-afar", 4000.0, 3750.0) > 20
  tab.press("tab")
  wait(100ms)
  left = meters_left(tab)
  wait(1s)
  expect meters_left(tab) == left
  tab.press("ctrl+z")
  expect tab.is_disabled("Clear")
}

test "Space starts the pen again, even if no frame has come since it stopped it" {
  set_time_limit(2m)
  tab = open_studio()
  tab.click("Bare")
  tab.focus(css("#sheet"))
  for key in ["space", "shift+right", "space", "space", "shift+down", "shift+down"] {
    tab.press(key)
  }

  wait(300ms)
  expect has_line_at(tab, 3200.0, 3750.0) and has_line_at(tab, 3400.0, 4400.0)
}

test "the face under the line can be hidden" {
  set_time_limit(2m)
  tab = open_studio()
  expect darkness(tab, ".guide", 2200.0, 3000.0) == darkness(tab, "#sitter", 2200.0, 3000.0)
  tab.click("Show the face under the line")
  expect tab.count(css(".guide")) == 0
  tab.press("f")
  expect tab.count(css(".guide")) == 1
}

test "the pen stops when the spool is empty, and slack can refill it" {
  set_time_limit(2m)
  allowance = Sitting(1, :doubles).allowance(:doubles)

  // This goes to and fro until less than a meter is left.
  var thread = Thread(allowance), y = 100
  while thread.spare() > 8000 {
    thread.extend(at(if y % 120 == 100 { 500 } else { 5500 }, geometry.Y(y)))
    y += 60
  }

  tab = open_with(Saved { seed: 1, company: :doubles, line: svg_path.of(thread.points) })
  expect spool(tab) == "0.{thread.spare() / 100} m of {allowance / 10_000} m left"
  tab.click("Freehand")
  draw(tab, [(3000.0, 6500.0)], pause: 2s)
  draw(tab, [(200.0, 7300.0)])
  expect meters_left(tab) == 0.0 and tab.has_text(role(:status), "The spool is empty.")
  expect not has_line_at(tab, 200.0, 7300.0)
  tab.click("Push slack")
  draw(tab, [(3000.0, 6500.0)])
  wait(2s)
  expect meters_left(tab) > 0.1
}

test "the download is the drawing, as a single path" {
  set_time_limit(2m)
  tab = open_with(Saved { seed: 1, company: :cousins, line: "m100,200 3000,4000" })
  tab.click("Download")
  wait(1s)
  file = tab.downloads()[0]
  expect file.name == "a-face-from-far-away.svg"
  expect file.text().contains(` d="m100,200 3000,4000"/>`)
    and file.text().split_text("<path").list().size == 2
}
