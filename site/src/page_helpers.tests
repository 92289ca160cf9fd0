// Steps that many page tests take in the studio, and ways to read what it shows and has saved.
import json
import test_tabs { BrowserTab, css, open_blank_tab, open_tab, wait }
import ./drawings { points_of_a }
import ./geometry { Point }
import ./helpers { at, distance_from }
import ./saved { Saved }
import ./svg_path

pub fn open_studio() -> BrowserTab {
  tab = open_tab("/")
  tab.click("Meet your sitter")
  tab
}

pub fn open_with(drawing: Saved) -> BrowserTab {
  tab = open_tab("/")
  reopen_with(tab, drawing)
  tab
}

// This leaves the wall as it is.
pub fn reopen_with(tab: BrowserTab, drawing: Saved) {
  store_drawing(tab, drawing)
  tab.reload()
}

// The page's first version saved its drawing in another area.
pub fn open_with_first_version_text(text: Str) -> BrowserTab {
  tab = open_blank_tab()
  tab.store(:local, "drawing", text)
  tab.visit("/")
  tab
}

// To the page, each of these two is a save by another tab.
pub fn store_drawing(tab: BrowserTab, drawing: Saved) { store_text(tab, json.encode(drawing)) }

pub fn store_text(tab: BrowserTab, text: Str?, is_heard: Bool = true) {
  tab.store(:unsent, "drawing", text, is_heard: is_heard)
}

pub fn saved_text(tab: BrowserTab) -> Text? { tab.stored(:unsent, "drawing") }

pub fn saved_drawing(tab: BrowserTab) -> Saved { json.decode<Saved>(saved_text(tab) else "") }

pub fn saved_line(tab: BrowserTab) -> List<Point> {
  svg_path.read(saved_drawing(tab).line) else panic("the saved line can't be read")
}

pub fn step_back_to_her_choice(tab: BrowserTab) {
  tab.click("Step back")
  tab.click("Skip to her choice")
}

// Places here are in the sheet's own units, whatever its size on the screen.
pub fn point_at(tab: BrowserTab, x: F64, y: F64) {
  scale = tab.bounding_box(css("#sheet")).width / 6000.0
  tab.point_at(css("#sheet"), x * scale, y * scale)
}

pub fn draw(tab: BrowserTab, places: [(F64, F64)], pause: Duration = 150ms) {
  for i, (x, y) in places {
    point_at(tab, x, y)
    if i == 0 { tab.pointer_down() }
    wait(pause)
  }

  tab.pointer_up()
  wait(300ms)
}

// How much of one of the page's canvases is covered at a place, from 0 to 255.
pub fn darkness(tab: BrowserTab, canvas: Str, x: F64, y: F64) -> Int {
  scale = tab.bounding_box(css(canvas)).width / 6000.0
  tab.color_at(css(canvas), x * scale, y * scale).a
}

pub fn spool(tab: BrowserTab) -> Text {
  [words] = tab.texts(css(".spool p")) else panic("the studio has one spool")
  words
}

pub fn meters_left(tab: BrowserTab) -> F64 {
  (tab.texts(css("#ink-left"))[0].strip_suffix(" m") else "").to_float()
    else panic("no ink is shown")
}

// The pen comes to rest within 30 units of the hand, so this looks that far along a diagonal.
pub fn has_line_at(tab: BrowserTab, x: F64, y: F64) -> Bool {
  [0.0, -15.0, 15.0, -30.0, 30.0].any(off => darkness(tab, ".line", x + off, y + off) == 255)
}

// Drawing A's top strand has been pulled up by 5 cm in the middle, and nothing else has moved.
pub fn expect_pulled_up(tab: BrowserTab) {
  line = saved_line(tab)
  expect distance_from(line, at(3000, 1500)) < 2.0 and has_line_at(tab, 3000.0, 1500.0)
  expect line.starts_with([at(1000, 2000), at(2000, 2000)])
  expect line.ends_with([at(4000, 2000)] + points_of_a[1..])
  expect 47.5 <= meters_left(tab) <= 47.57
}
