import json
import test_tabs { BrowserTab, css, open_tab, wait }
import ./drawings { points_of_a }
import ./geometry { Point }
import ./helpers { at, distance_from }
import ./saved { Saved }
import ./svg_path

pub fn open_studio() -> BrowserTab {
  tab = open_tab("/")
  tab.click("Meet your sitter")
  tab
}

pub fn open_with(drawing: Saved) -> BrowserTab {
  tab = open_tab("/")
  tab.store(:unsent, "drawing", json.encode(drawing))
  tab.reload()
  tab
}

pub fn saved_line(tab: BrowserTab) -> List<Point> {
  saved = json.decode<Saved>(tab.stored(:unsent, "drawing") else "")
  svg_path.read(saved.line) else panic("the saved line can't be read")
}

// Places here are in the sheet's own units, whatever its size on the screen.
pub fn point_at(tab: BrowserTab, x: F64, y: F64) {
  scale = tab.bounding_box(css("#sheet")).width / 6000.0
  tab.point_at(css("#sheet"), x * scale, y * scale)
}

pub fn draw(tab: BrowserTab, places: [(F64, F64)], pause: Duration = 150ms) {
  for i, (x, y) in places {
    point_at(tab, x, y)
    if i == 0 { tab.pointer_down() }
    wait(pause)
  }

  tab.pointer_up()
  wait(300ms)
}

// How much of one of the page's canvases is covered at a place, from 0 to 255.
pub fn darkness(tab: BrowserTab, canvas: Str, x: F64, y: F64) -> Int {
  scale = tab.bounding_box(css(canvas)).width / 6000.0
  tab.color_at(css(canvas), x * scale, y * scale).a
}

pub fn meters_left(tab: BrowserTab) -> F64 {
  (tab.texts(css("#ink-left"))[0].strip_suffix(" m") else "").to_float()
    else panic("no ink is shown")
}

// The pen comes to rest within 30 units of the hand, so this looks that far along a diagonal.
pub fn has_line_at(tab: BrowserTab, x: F64, y: F64) -> Bool {
  [0.0, -15.0, 15.0, -30.0, 30.0].any(off => darkness(tab, ".line", x + off, y + off) == 255)
}

// Drawing A's top strand has been pulled up by 5 cm in the middle, and nothing else has moved.
pub fn expect_pulled_up(tab: BrowserTab) {
  line = saved_line(tab)
  expect distance_from(line, at(3000, 1500)) < 2.0 and has_line_at(tab, 3000.0, 1500.0)
  expect line.starts_with([at(1000, 2000), at(2000, 2000)])
  expect line.ends_with([at(4000, 2000)] + points_of_a[1..])
  expect 47.5 <= meters_left(tab) <= 47.57
}
