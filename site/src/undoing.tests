// Undo, Redo and Clear. A Clear can be undone for as long as the sheet stays blank.
import json
import test_tabs { BrowserTab, css, open_tab, role }
import ./drawings { a, crossed_line, points_of_a, too_long_for_a }
import ./geometry { Point }
import ./helpers { at, distance_from }
import ./page_helpers {
  draw, has_line_at, meters_left, open_studio, open_with, saved_drawing, saved_line, saved_text,
  spool, store_text,
}

with test_tabs

const clear_note = "The sheet is clear. Undo brings your line back."

fn open_and_clear() -> BrowserTab {
  tab = open_with(a)
  tab.click("Clear")
  tab
}

fn expect_cleared(tab: BrowserTab) {
  expect spool(tab) == "49.00 m of 49 m left"
  expect not has_line_at(tab, 3000.0, 3000.0) and tab.texts(role(:status)) == [clear_note]
}

fn expect_a(tab: BrowserTab) {
  expect spool(tab) == "47.60 m of 49 m left" and saved_line(tab) == points_of_a
  expect has_line_at(tab, 3000.0, 3000.0) and not tab.is_visible(clear_note)
}

fn expect_nothing_to_undo(tab: BrowserTab) {
  expect tab.is_disabled("Undo") and tab.is_disabled("Clear")
  expect tab.texts(role(:status)) == ["Press on the face and wander. Go slowly where it’s dark."]
}

test "strokes and clearing can be undone and redone, ink and all" {
  set_time_limit(2m)
  tab = open_studio()
  full = meters_left(tab)
  tab.click("Bare")
  draw(tab, [(1000.0, 1000.0), (3000.0, 1000.0)])
  after_one = meters_left(tab)
  draw(tab, [(5000.0, 1000.0)])
  tab.click("Undo")
  expect has_line_at(tab, 2000.0, 1000.0) and not has_line_at(tab, 4000.0, 1000.0)
  expect meters_left(tab) == after_one
  tab.click("Redo")
  tab.click("Clear")
  expect meters_left(tab) == full and not has_line_at(tab, 2000.0, 1000.0)
  tab.click("Undo")
  expect has_line_at(tab, 2000.0, 1000.0) and has_line_at(tab, 4000.0, 1000.0)
}

test "Undo brings a cleared line back after a reload, and so it does after a Redo" {
  set_time_limit(2m)
  tab = open_and_clear()
  expect_cleared(tab)
  for _ in 0..2 {
    tab.reload()
    expect_cleared(tab)
    tab.click("Undo")
    expect_a(tab)
    tab.click("Redo")
    expect_cleared(tab)
  }
}

test "a line that's cleared in one tab can be brought back in another" {
  set_time_limit(2m)
  first = open_with(a)
  second = open_tab("/")
  first.click("Clear")
  expect_cleared(second)
  second.click("Undo")
  for tab in [first, second] { expect_a(tab) }
  expect first.is_disabled("Undo")
}

test "a new sitter leaves nothing to undo" {
  set_time_limit(2m)
  tab = open_and_clear()
  tab.click("New sitter")
  tab.click("Cousins")
  tab.reload()
  expect_nothing_to_undo(tab)
}

test "a stroke after a Clear is all that a reload brings back" {
  set_time_limit(2m)
  tab = open_and_clear()
  tab.click("Bare")
  draw(tab, [(1000.0, 6000.0), (3000.0, 6000.0)])
  expect not tab.is_visible(clear_note)
  tab.reload()
  expect has_line_at(tab, 2000.0, 6000.0) and saved_line(tab).all(it => it.y > 5900)
  expect tab.is_disabled("Undo")
}

type Meanwhile = reload | push | redo_nothing | undo_a_stroke

test "the cleared line outlasts whatever leaves the sheet blank" {
  set_time_limit(3m)
  tab = open_and_clear()
  match each(Meanwhile.all) {
    :reload => tab.reload()
    :push => {
      tab.click("Push slack")
      draw(tab, [(2000.0, 3000.0), (4000.0, 3000.0)])
    }
    :redo_nothing => tab.press_in(css("#sheet"), "ctrl+shift+z")
    :undo_a_stroke => {
      draw(tab, [(3000.0, 6000.0)])
      tab.click("Undo")
    }
  }

  expect_cleared(tab)
  tab.reload()
  tab.click("Undo")
  expect_a(tab)
}

test "a reload keeps the last Clear, and forgets the rest of Undo" {
  set_time_limit(2m)
  tab = open_and_clear()
  draw(tab, [(3000.0, 6000.0)])
  drawn = saved_line(tab)
  tab.click("Clear")
  tab.reload()
  tab.click("Undo")
  expect saved_line(tab) == drawn and tab.is_disabled("Undo")
}

test "a damaged cleared line gives a blank sheet, the same sitter and nothing to undo" {
  set_time_limit(3m)
  damaged = each(json.quote(crossed_line), json.quote(too_long_for_a), "[7]")
  tab = open_and_clear()
  text = saved_text(tab) else ""
  store_text(tab, text.replace(json.quote(a.line), damaged))
  expect_nothing_to_undo(tab)
  tab.reload()
  expect_nothing_to_undo(tab)
  expect spool(tab) == "49.00 m of 49 m left"
  draw(tab, [(3000.0, 6000.0)])
  expect saved_drawing(tab).seed == 1
}

test "Undo goes back 40 steps and no more, and Redo comes all the way forward" {
  set_time_limit(4m)
  tab = open_with(a)
  tab.set_frame_rate(10)
  tab.click("Pull")
  var lines = List<List<Point>>()
  for y in 4000..6250 by 50 {
    draw(tab, [(5000.0, F64(y)), (5000.0, F64(y + 50))], pause: 0ms)
    lines.push(saved_line(tab))
  }

  expect lines.size == 45
  for _ in 0..40 { tab.click("Undo") }
  expect saved_line(tab) == lines[4] and tab.is_disabled("Undo")
  expect distance_from(lines[4].last_items(1), at(5000, 4250)) <= 20.0
  for _ in 0..40 { tab.click("Redo") }
  expect saved_line(tab) == lines[44] and tab.is_disabled("Redo")
  expect distance_from(lines[44].last_items(1), at(5000, 6250)) <= 20.0
}
