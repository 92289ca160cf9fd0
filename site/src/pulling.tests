// The Pull tool on the page.
import test_tabs { BrowserTab, css, open_tab, role, wait }
import ./drawings { a, points_of_a }
import ./geometry { Point }
import ./helpers { at, distance_from }
import ./page_helpers {
  darkness, draw, expect_pulled_up, has_line_at, meters_left, open_with, point_at, saved_line,
}
import ./saved { Saved }
import ./svg_path
import ./vector { Vector }
import ./wall_helpers { call_sitter, cards }

with test_tabs

fn open_to_pull(drawing: Saved = a) -> BrowserTab {
  tab = open_with(drawing)
  tab.click("Pull")
  tab
}

// Drags without letting go.
fn hold(tab: BrowserTab, from: (F64, F64), to: (F64, F64)) {
  point_at(tab, from.0, from.1)
  tab.pointer_down()
  point_at(tab, to.0, to.1)
  wait(300ms)
}

fn expect_untouched(tab: BrowserTab) {
  expect saved_line(tab) == points_of_a and meters_left(tab) == 47.6 and tab.is_disabled("Undo")
  expect has_line_at(tab, 3000.0, 2000.0) and has_line_at(tab, 3000.0, 4000.0)
  expect tab.count(css(".stretch")) == 0
}

fn path_of(tab: BrowserTab, target: Str) -> List<Point> {
  svg_path.read(tab.attribute(css(target), "d") else "") else panic("the path can't be read")
}

fn red_dot(tab: BrowserTab) -> List<Text?> {
  ["cx", "cy"].map(it => tab.attribute(css(".tip"), it))
}

test "a pull bends the strand, is one step to undo, and is saved and hung" {
  set_time_limit(2m)
  tab = open_to_pull()
  draw(tab, [(3000.0, 2100.0), (3100.0, 1900.0), (3000.0, 1600.0)])
  expect_pulled_up(tab)
  pulled = saved_line(tab)

  tab.click("Undo")
  expect_untouched(tab)
  tab.click("Redo")
  expect saved_line(tab) == pulled
  tab.reload()
  expect_pulled_up(tab)

  call_sitter(tab)
  tab.click("Your wall")
  expect cards(tab)[0].ends_with("1.43 m of ink") and path_of(tab, ".portrait path") == pulled
}

test "while it's held, the stretch is marked, and the spool and the view from afar keep up" {
  set_time_limit(2m)
  tab = open_to_pull()
  expect darkness(tab, "#from-afar", 3000.0, 1000.0) == 0
  hold(tab, (3000.0, 2100.0), (3000.0, 2100.0))
  expect path_of(tab, ".stretch") == helpers.level_line(2000, 4000, 2000)

  point_at(tab, 3000.0, 1100.0)
  wait(300ms)
  marked = path_of(tab, ".stretch")
  expect marked[0] == at(2000, 2000) and marked.last() == at(4000, 2000)
  expect marked.has(at(3000, 1000)) and has_line_at(tab, 3000.0, 1000.0)
  expect darkness(tab, "#from-afar", 3000.0, 1000.0) > 20 and meters_left(tab) == 47.5
  expect darkness(tab, "#from-afar", 3000.0, 2000.0) == 0
}

test "a press that's too far away says so, and one that moves nothing leaves nothing to undo" {
  set_time_limit(2m)
  tab = open_to_pull()
  draw(tab, [(3000.0, 2500.0), (3000.0, 1500.0)])
  expect tab.texts(role(:status)) == ["Nothing was near enough. Press within 3 cm of the line."]
  expect_untouched(tab)
  draw(tab, [(3000.0, 2000.0)])
  expect tab.texts(role(:status)) == ["Take hold of a strand, and drag it aside."]
  expect_untouched(tab)
  draw(tab, [(3000.0, 2000.0), (3000.0, 1000.0), (3000.0, 2000.0)])
  expect_untouched(tab)
}

test "on a cleared sheet, the note says why, and still that Undo brings the line back" {
  set_time_limit(2m)
  tab = open_to_pull()
  tab.click("Clear")
  draw(tab, [(3000.0, 2000.0), (3000.0, 1500.0)])
  expect tab.texts(role(:status))
    == ["Nothing was near enough. The sheet is clear. Undo brings your line back."]
  tab.click("Undo")
  expect_untouched(tab)
}

test "Escape puts the line back, even once the pull has been saved" {
  set_time_limit(2m)
  tab = open_to_pull()
  hold(tab, (3000.0, 4000.0), (3000.0, 5000.0))
  expect has_line_at(tab, 3000.0, 5000.0)
  if each(false, true) {
    wait(2s)
    expect saved_line(tab).has(at(3000, 5000))
  }

  tab.press("escape")
  point_at(tab, 3500.0, 5500.0)
  tab.pointer_up()
  wait(300ms)
  expect_untouched(tab)
  expect not has_line_at(tab, 3000.0, 5000.0)
}

test "a pull that's called off keeps the step to redo, and Undo during one takes back just that" {
  set_time_limit(2m)
  tab = open_to_pull()
  draw(tab, [(3000.0, 2100.0), (3000.0, 1600.0)])
  tab.click("Undo")
  hold(tab, (3000.0, 4000.0), (3000.0, 5000.0))
  tab.press("escape")
  tab.pointer_up()
  tab.click("Redo")
  expect_pulled_up(tab)

  hold(tab, (3000.0, 4000.0), (3000.0, 5000.0))
  tab.press("ctrl+z")
  point_at(tab, 3000.0, 5500.0)
  tab.pointer_up()
  expect_pulled_up(tab)
}

test "the keyboard pulls the line's end, with its red dot, and the pen carries on from there" {
  set_time_limit(2m)
  tab = open_with(a)
  for _ in 0..3 { tab.press("tab") }
  expect tab.is_focused(css("#sheet"))
  for key in ["p", "space", "down", "down", "down", "down", "down", "space"] { tab.press(key) }
  pulled = saved_line(tab)
  expect red_dot(tab) == [some("5000"), some("4500")] and pulled.last() == at(5000, 4500)
  expect pulled.starts_with(points_of_a[..5] + [at(4000, 4000)])

  tab.click("Draw")
  tab.click("Bare")
  draw(tab, [(5000.0, 5700.0)])
  expect saved_line(tab).starts_with(pulled[..pulled.size - 10])
  expect has_line_at(tab, 5000.0, 4600.0) and has_line_at(tab, 5000.0, 5600.0)
  expect not has_line_at(tab, 5000.0, 4200.0)
}

// The hand reaches the edge before the line does, if it took hold from above.
test "a place that's led off the sheet stops at its edge" {
  set_time_limit(2m)
  tab = open_to_pull(Saved { ..a, line: "m1000,300 4000,0 0,7000" })

  // This leaves room in the window above the sheet.
  tab.resize(390, 844)
  draw(tab, [(3000.0, each(300.0, 100.0)), (3000.0, -500.0)])
  expect saved_line(tab).has(at(3000, 0))
}

test "the note says what has stopped a pull, until it's free again" {
  set_time_limit(2m)
  tab = open_to_pull()
  hold(tab, (3000.0, 2000.0), (3000.0, 3500.0))
  expect tab.texts(role(:status)) == ["Your own line is in the way, so it goes no farther."]
  point_at(tab, 3000.0, 2500.0)
  expect tab.texts(role(:status)) == ["Take hold of a strand, and drag it aside."]
}

test "a pull stops when the spool is empty" {
  set_time_limit(2m)

  // This takes all but 9 cm of the sitter's 49 m.
  rows = " 5400,0 0,50 -5400,0 0,50".repeat(44)
  tab = open_to_pull(Saved { ..a, line: "m300,2000{rows} 5400,0 0,50 -4050,0" })
  expect meters_left(tab) == 0.09
  draw(tab, [(3000.0, 1900.0), (3000.0, 100.0)])
  expect meters_left(tab) == 0.0 and tab.has_text(role(:status), "The spool is empty.")
  expect saved_line(tab).any(it => it.x == 3000 and 950 < it.y < 1100)
}

type CutShort = by_tab_key | by_tool | by_reload | by_hiding

test "a pull that's cut short stays as it was then" {
  set_time_limit(3m)
  tab = open_to_pull()
  hold(tab, (3000.0, 2100.0), (3000.0, 1600.0))
  match each(CutShort.all) {
    :by_tab_key => tab.press("tab")
    :by_tool => tab.press("d")
    :by_reload => tab.reload()
    :by_hiding => {
      tab.hide()
      tab.show()
    }
  }

  point_at(tab, 3000.0, 600.0)
  tab.pointer_up()
  wait(300ms)
  expect_pulled_up(tab)
}

test "another tab's save ends a pull, and Escape then doesn't undo that tab's work" {
  set_time_limit(2m)
  tab = open_to_pull()
  other = open_tab("/")
  tab.press_in(css("#sheet"), "space")
  tab.press("down")
  other.click("Pull")
  draw(other, [(3000.0, 2100.0), (3000.0, 1600.0)])
  tab.press("down")
  tab.press("escape")
  expect_pulled_up(tab)
  expect red_dot(tab) == [some("5000"), some("4000")]
}

test "a strand that's been pulled along itself follows the hand when it's pulled again" {
  set_time_limit(2m)
  tab = open_to_pull()
  draw(tab, [(3000.0, 4000.0), (3600.0, 4050.0)])
  first = saved_line(tab)
  (hand, place) = each((3300.0, at(3310, 5030)), (3500.0, at(3510, 5030)))
  draw(tab, [(3800.0, 4000.0), (hand, 5000.0)])
  expect distance_from(saved_line(tab), place) < 20.0
  expect tab.texts(role(:status)) == ["Take hold of a strand, and drag it aside."]
  tab.click("Undo")
  expect saved_line(tab) == first
}

test "a fresh strand that's pulled at another still stops short of it, and says why" {
  set_time_limit(2m)
  tab = open_to_pull()
  draw(tab, [(3000.0, 3000.0), (3000.0, 1500.0)])
  expect distance_from(saved_line(tab), at(3000, 2028)) < 2.0
  expect tab.texts(role(:status)) == ["Your own line is in the way, so it goes no farther."]
}

fn distance_from_grip(tab: BrowserTab, place: Point) -> F64 {
  grip = ["cx", "cy"].map(it => tab.attribute(css(".grip"), it)?.to_float() else panic("no grip"))
  (Vector { x: grip[0], y: grip[1] } - Vector.of(place)).length()
}

test "a held place springs back if it's stopped sooner on its new way" {
  set_time_limit(2m)
  tab = open_to_pull()
  hold(tab, (3000.0, 4000.0), (4400.0, 4200.0))
  expect distance_from_grip(tab, at(4400, 4200)) <= 20.0
  point_at(tab, 4600.0, 4200.0)
  expect distance_from_grip(tab, at(3700, 4090)) <= 20.0
  expect tab.texts(role(:status)) == ["Your own line is in the way, so it goes no farther."]
  tab.pointer_up()
  by_the_long_way = saved_line(tab)
  expect distance_from(by_the_long_way, at(3660, 4090)) <= 20.0

  tab.click("Undo")
  expect_untouched(tab)
  draw(tab, [(3000.0, 4000.0), (4600.0, 4200.0)])
  expect saved_line(tab) == by_the_long_way
}
