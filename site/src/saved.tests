// What the browser keeps of the easel, through a reload and between tabs.
import json
import test_tabs { BrowserTab, css, open_tab, role, wait }
import ./blur
import ./drawings { a, crossed_line }
import ./geometry
import ./helpers { at }
import ./line { ink_along }
import ./page_helpers {
  darkness, draw, has_line_at, meters_left, open_studio, open_with, point_at, saved_line,
  saved_text, store_drawing, store_text,
}
import ./wording { meters }

with test_tabs

fn draw_a_line(tab: BrowserTab) {
  tab.click("Bare")
  draw(tab, [(1000.0, 1000.0), (5000.0, 1000.0)])
}

fn sitter_tones(tab: BrowserTab) -> List<Int> {
  [1200.0, 2500.0, 3500.0, 4700.0, 6000.0].map(y => darkness(tab, "#sitter", 2000.0, y))
}

test "a reload brings back the same sitter, line and ink" {
  set_time_limit(2m)
  tab = open_studio()
  draw_a_line(tab)
  (left, tones) = (meters_left(tab), sitter_tones(tab))
  tab.reload()
  expect meters_left(tab) == left
    and sitter_tones(tab) == tones
    and has_line_at(tab, 3000.0, 1000.0)
}

test "a first stroke is kept if the page is reloaded before the pen is lifted" {
  set_time_limit(2m)
  tab = open_studio()
  tab.click("Bare")
  point_at(tab, 1000.0, 1000.0)
  tab.pointer_down()
  point_at(tab, 5000.0, 1000.0)
  wait(300ms)
  tab.reload()
  expect tab.count(css("#sheet")) == 1 and has_line_at(tab, 3000.0, 1000.0)
}

test "a saved line that crosses itself, or can't be read, gives a blank sheet" {
  set_time_limit(2m)
  line = each(crossed_line, "nonsense")
  tab = open_with(Saved { seed: 1, company: :cousins, line })
  expect tab.is_disabled("Clear") and not has_line_at(tab, 1000.0, 1000.0)
}

fn is_kept(tab: BrowserTab, text: Str) -> Bool {
  tab.stored_keys(:unsent).any(key => tab.stored(:unsent, key) == text)
}

test "a drawing that can't be opened isn't overwritten by the next stroke" {
  set_time_limit(2m)
  crossed = Saved { seed: 1, company: :cousins, line: crossed_line }
  tab = open_with(crossed)
  draw_a_line(tab)
  expect is_kept(tab, json.encode(crossed))
}

test "whatever can't be opened is kept, and the page says so" {
  set_time_limit(3m)
  too_long = "m0,0" + " 6000,0 0,50 -6000,0 0,50".repeat(70)
  text = each(
    `{"seed":1,"company":"cousins","line":"m0,0 9000,0"}`,
    `{"seed":1,"company":"cousins","line":"` + too_long + `"}`,
    `{"seed":1,"company":"triplets","line":"m0,0 100,0"}`,
  )

  tab = open_with(Saved { seed: 2, company: :doubles })
  store_text(tab, text)
  if each(false, true) { tab.reload() }
  expect tab.has_text(role(:status), "Your saved drawing couldn’t be opened.")
  draw_a_line(tab)
  expect is_kept(tab, text) and not tab.has_text(role(:status), "couldn’t be opened")
  tab.reload()
  expect has_line_at(tab, 3000.0, 1000.0)
}

test "a second tab follows the first, and can't undo over its work" {
  set_time_limit(2m)
  tab = open_studio()
  draw_a_line(tab)
  store_drawing(tab, Saved { seed: 1, company: :doubles, line: "m0,3000 6000,0" })
  expect has_line_at(tab, 3000.0, 3000.0) and not has_line_at(tab, 3000.0, 1000.0)
  expect tab.is_disabled("Undo") and tab.has_text(css(".step-back"), "six doubles")
}

test "another tab's drawing ends a stroke or a push, and gets nothing from it" {
  set_time_limit(2m)
  tab = open_studio()
  tab.click("Freehand")
  draw(tab, [(2000.0, 3000.0)], pause: 1s)
  is_pushing = each(false, true)
  if is_pushing { tab.click("Push slack") }
  left = meters_left(tab)
  point_at(tab, 2000.0, 3000.0)
  tab.pointer_down()
  if is_pushing { tab.pointer_up() }
  wait(150ms)
  expect meters_left(tab) != left

  theirs = json.encode(Saved { seed: 1, company: :doubles, line: "m0,3000 2000,10 4000,-10" })
  store_text(tab, theirs)
  left_to_them = meters_left(tab)
  point_at(tab, 2000.0, 5000.0)
  wait(300ms)
  if not is_pushing { tab.pointer_up() }
  wait(2s)
  expect saved_text(tab) == theirs
  expect meters_left(tab) == left_to_them and tab.is_disabled("Undo")

  // The pen then carries on from the end of their line.
  tab.click("Bare")
  draw(tab, [(5900.0, 5000.0)])
  expect saved_line(tab)[..3] == [at(0, 3000), at(2000, 3010), at(6000, 3000)]
  expect saved_line(tab).size > 3
}

test "two tabs take turns at one line" {
  set_time_limit(2m)
  first = open_studio()
  draw_a_line(first)
  second = open_tab("/")
  second.click("Bare")
  draw(second, [(5000.0, 4000.0)])
  draw(first, [(1000.0, 4000.0)])
  for tab in [first, second] {
    expect has_line_at(tab, 3000.0, 1000.0) and has_line_at(tab, 5000.0, 3000.0)
    expect has_line_at(tab, 3000.0, 4000.0)
  }

  expect meters_left(first) == meters_left(second) and sitter_tones(first) == sitter_tones(second)
}

test "a new sitter replaces the drawing only once a lineup is chosen" {
  set_time_limit(2m)
  tab = open_studio()
  draw_a_line(tab)
  tones = sitter_tones(tab)
  tab.click("New sitter")
  expect tab.has_text(role(:dialog), "This replaces your drawing for good.")
  tab.click("Cancel")
  expect has_line_at(tab, 3000.0, 1000.0)

  tab.click("New sitter")
  tab.click("Siblings")
  expect tab.is_disabled("Undo") and not has_line_at(tab, 3000.0, 1000.0)
  tab.reload()
  expect sitter_tones(tab) != tones and tab.has_text(css(".step-back"), "six siblings")
}

test "what was undone stays undone after a reload" {
  set_time_limit(2m)
  tab = open_studio()
  draw_a_line(tab)
  tab.click("Undo")
  tab.reload()
  expect tab.is_disabled("Clear") and not has_line_at(tab, 3000.0, 1000.0)
}

// Returns the saved line, once the spool and the picture from afar have been seen to agree with it.
fn line_on_show(tab: BrowserTab) -> List<geometry.Point> {
  wait(300ms)
  points = saved_line(tab)
  allowance = Sitting(1, :cousins).allowance(:cousins)
  expect tab.texts(css("#ink-left")) == [meters(allowance - ink_along(points))]
  from_afar = blur.of_line(points)
  for x in 1535..4500 by 150 {
    expect darkness(tab, "#from-afar", F64(x), 3035.0)
      == (from_afar.at(at(geometry.X(x), 3035)) * 255.0).to_int_clamped(0, 255)
  }

  points
}

test "each step is saved, and the spool and the picture from afar keep up with it" {
  set_time_limit(2m)
  tab = open_with(Saved { seed: 1, company: :cousins, line: "m0,3000 40,0" })
  tab.click("Freehand")
  draw(tab, [(2000.0, 3000.0)], pause: 1s)
  draw(tab, [(5500.0, 3000.0)], pause: 0ms)
  drawn = line_on_show(tab)
  tab.click("Push slack")
  draw(tab, [(2000.0, 3000.0), (4000.0, 3000.0)])
  wait(2s)
  pushed = line_on_show(tab)
  expect pushed != drawn

  tab.click("Undo")
  expect line_on_show(tab) == drawn
  tab.click("Redo")
  expect line_on_show(tab) == pushed
  tab.click("Clear")
  expect line_on_show(tab).is_empty()
  tab.click("Undo")
  expect line_on_show(tab) == pushed
}

test "nothing that's in the cleared line's place can change how a drawing opens" {
  cleared = each(`"nonsense"`, `"m0,0 9000,0"`, `""`, `"\ud800"`, "7", "null", `{"line":"m0,0"}`)
  line = each("", a.line)
  text = `{"seed":1,"company":"cousins","line":"` + line + `","cleared":` + cleared + "}"
  drawing = Saved.from_text(text) else panic("the drawing didn't open")
  expect (drawing.seed, drawing.company, drawing.line) == (1, :cousins, line)
  expect drawing.cleared_thread() is none
}
