import test_tabs { css, open_blank_tab, role, wait }
import ./page_helpers {
  darkness, draw, has_line_at, meters_left, open_studio, point_at, step_back_to_her_choice,
}

with test_tabs

test "the line appears where the hand went, and its length comes off the spool" {
  set_time_limit(2m)
  tab = open_studio()
  full = meters_left(tab)
  tab.click("Bare")
  draw(tab, [(1000.0, 1000.0), (5000.0, 1000.0), (5000.0, 4000.0)])
  expect has_line_at(tab, 3000.0, 1000.0) and has_line_at(tab, 5000.0, 3000.0)
  expect not has_line_at(tab, 3000.0, 1100.0) and not has_line_at(tab, 1000.0, 3000.0)
  expect darkness(tab, "#from-afar", 3000.0, 1000.0) > 20
    and darkness(tab, "#from-afar", 3000.0, 2000.0) == 0

  // The two sides come to 70 cm, less what the pen cuts off at the corner and the end.
  expect 0.685 < full - meters_left(tab) < 0.715
}

test "a second press carries on from the end of the first" {
  set_time_limit(2m)
  tab = open_studio()
  tab.click("Bare")
  draw(tab, [(1000.0, 1000.0), (3000.0, 1000.0)])
  expect not has_line_at(tab, 4000.0, 1000.0)
  draw(tab, [(5000.0, 1000.0)])
  expect has_line_at(tab, 4000.0, 1000.0)
}

test "the bare nib stops at its own line, and the others get past it" {
  set_time_limit(2m)
  tab = open_studio()
  tab.click("Bare")
  draw(tab, [(200.0, 3000.0), (5800.0, 3000.0), (3000.0, 1000.0), (3000.0, 5000.0)])
  expect tab.has_text(role(:status), "Your own line is in the way.")
  expect darkness(tab, "#from-afar", 3000.0, 4000.0) == 0
  tab.click("Freehand")
  draw(tab, [(3000.0, 5000.0)])
  expect not tab.has_text(role(:status), "Your own line is in the way.")
  expect darkness(tab, "#from-afar", 3000.0, 4000.0) > 20
}

test "lingering on bare background darkens it freehand, but not when guided" {
  set_time_limit(2m)
  tab = open_studio()
  draw(tab, [(300.0, 300.0)], pause: 1500ms)
  expect darkness(tab, "#sitter", 300.0, 300.0) == 0
    and darkness(tab, "#from-afar", 400.0, 400.0) < 60
  tab.click("Freehand")
  draw(tab, [(5600.0, 400.0)], pause: 1500ms)
  expect darkness(tab, "#from-afar", 5600.0, 400.0) > 180
}

test "a second finger is ignored, and a canceled touch ends the stroke" {
  set_time_limit(2m)
  tab = open_blank_tab()
  tab.add_touch_screen()
  tab.visit("/")
  tab.click("Meet your sitter")
  tab.click("Freehand")
  tab.finger_down(css("#sheet"), 100.0, 100.0)
  tab.finger_down(css("#sheet"), 400.0, 100.0, finger: 2)
  tab.finger_move(css("#sheet"), 400.0, 300.0, finger: 2)
  wait(300ms)
  tab.cancel_touch()
  wait(300ms)
  left = meters_left(tab)
  wait(1s)
  expect meters_left(tab) == left
  expect darkness(tab, "#from-afar", 1040.0, 1040.0) > 20
    and darkness(tab, "#from-afar", 2600.0, 1040.0) == 0
}

test "slack is pushed from a tangle to a plain stretch, without touching the spool" {
  set_time_limit(2m)
  tab = open_studio()
  tab.click("Freehand")
  draw(tab, [(2000.0, 3000.0)], pause: 1500ms)
  draw(tab, [(5500.0, 3000.0)], pause: 0ms)
  left = meters_left(tab)
  expect darkness(tab, "#from-afar", 2000.0, 3150.0) > 150
    and darkness(tab, "#from-afar", 4000.0, 3200.0) < 20

  tab.click("Push slack")
  draw(tab, [(2000.0, 3000.0), (4000.0, 3000.0)])
  wait(2s)
  expect darkness(tab, "#from-afar", 2000.0, 3150.0) < 100
    and darkness(tab, "#from-afar", 4000.0, 3200.0) > 50
  expect left <= meters_left(tab) < left + 0.06
  expect tab.has_text(role(:status), "cm of slack across.")
}

test "a tap winds back as much slack as the page says" {
  set_time_limit(2m)
  tab = open_studio()
  tab.click("Freehand")
  draw(tab, [(2000.0, 3000.0)], pause: 1500ms)
  left = meters_left(tab)
  tab.click("Push slack")
  draw(tab, [(2000.0, 3000.0)])
  wait(2s)
  said = tab.texts(role(:status))[0].words().list()[2].to_float() else panic("no length was given")
  expect said > 20.0 and (meters_left(tab) - left).is_near(said / 100.0, 0.011)
}

test "a push from bare paper says that nothing moved, and isn't a step to undo" {
  set_time_limit(2m)
  tab = open_studio()
  tab.click("Push slack")
  draw(tab, [(2000.0, 3000.0), (4000.0, 3000.0)])
  expect tab.has_text(role(:status), "Nothing moved.") and tab.is_disabled("Undo")
}

test "strokes and clearing can be undone and redone, ink and all" {
  set_time_limit(2m)
  tab = open_studio()
  full = meters_left(tab)
  tab.click("Bare")
  draw(tab, [(1000.0, 1000.0), (3000.0, 1000.0)])
  after_one = meters_left(tab)
  draw(tab, [(5000.0, 1000.0)])
  tab.click("Undo")
  expect has_line_at(tab, 2000.0, 1000.0) and not has_line_at(tab, 4000.0, 1000.0)
  expect meters_left(tab) == after_one
  tab.click("Redo")
  tab.click("Clear")
  expect meters_left(tab) == full and not has_line_at(tab, 2000.0, 1000.0)
  tab.click("Undo")
  expect has_line_at(tab, 2000.0, 1000.0) and has_line_at(tab, 4000.0, 1000.0)
}

test "undoing in the middle of a push puts it all back, and frees the spool" {
  set_time_limit(2m)
  tab = open_studio()
  tab.click("Freehand")
  draw(tab, [(2000.0, 3000.0)], pause: 1500ms)
  left = meters_left(tab)
  tab.click("Push slack")
  draw(tab, [(2000.0, 3000.0)], pause: 0ms)
  expect meters_left(tab) > left
  tab.click("Undo")
  wait(1s)
  expect meters_left(tab) == left
  tab.click("Draw")
  draw(tab, [(5800.0, 3000.0)])
  expect meters_left(tab) < left - 0.25
}

test "the keyboard can draw, and the pen stops when the focus leaves the sheet" {
  set_time_limit(2m)
  tab = open_studio()
  tab.click("Freehand")
  tab.focus(css("#sheet"))
  tab.press("space")
  for _ in 0..5 { tab.press("shift+right") }
  wait(300ms)
  expect darkness(tab, "#from-afar", 4000.0, 3750.0) > 20
  tab.press("tab")
  wait(100ms)
  left = meters_left(tab)
  wait(1s)
  expect meters_left(tab) == left
  tab.press("ctrl+z")
  expect tab.is_disabled("Clear")
}

test "Space starts the pen again, even if no frame has come since it stopped it" {
  set_time_limit(2m)
  tab = open_studio()
  tab.click("Bare")
  tab.focus(css("#sheet"))
  for key in ["space", "shift+right", "space", "space", "shift+down", "shift+down"] {
    tab.press(key)
  }

  wait(300ms)
  expect has_line_at(tab, 3200.0, 3750.0) and has_line_at(tab, 3400.0, 4400.0)
}

test "Escape calls off a push that's being aimed" {
  set_time_limit(2m)
  tab = open_studio()
  tab.click("Freehand")
  draw(tab, [(2000.0, 3000.0)], pause: 600ms)
  left = meters_left(tab)
  tab.press("s")
  point_at(tab, 2000.0, 3000.0)
  tab.pointer_down()
  tab.press("escape")
  tab.pointer_up()
  wait(500ms)
  expect meters_left(tab) == left and tab.attribute("Push slack", "aria-pressed") == "true"
}

test "the face under the line can be hidden" {
  set_time_limit(2m)
  tab = open_studio()
  expect darkness(tab, ".guide", 2200.0, 3000.0) == darkness(tab, "#sitter", 2200.0, 3000.0)
  tab.click("Show the face under the line")
  expect tab.count(css(".guide")) == 0
  tab.press("f")
  expect tab.count(css(".guide")) == 1
}

test "each screen fits a phone" {
  set_time_limit(2m)
  tab = open_blank_tab()
  tab.resize(360, 740)
  tab.visit("/")
  expect not tab.overflows_horizontally(css("html"))
  tab.click("Meet your sitter")
  expect not tab.overflows_horizontally(css("html"))
    and tab.bounding_box(css("#sheet")).width > 320.0
  draw(tab, [(500.0, 500.0), (5500.0, 500.0), (5500.0, 7000.0)])
  step_back_to_her_choice(tab)
  expect not tab.overflows_horizontally(css("html"))
}
