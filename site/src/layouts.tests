// What the person needs is in view in a small window, and Tab follows the tools in any.
import json
import test_tabs { BoundingBox, BrowserTab, becomes_true, css, open_blank_tab, role, wait }
import ./drawings { a, b }
import ./page_helpers {
  draw, expect_pulled_up, has_line_at, open_with, reopen_with, step_back_to_her_choice,
  store_drawing,
}
import ./saved { Saved }
import ./wall_helpers { call_sitter, choose }

with test_tabs

data WindowSize { width: Int, height: Int }

// These are phones. The last two are what's left of the first two under a browser's bars.
const sideways = [
  WindowSize { width: 844, height: 390 },
  WindowSize { width: 667, height: 375 },
  WindowSize { width: 750, height: 340 },
  WindowSize { width: 667, height: 320 },
]

const upright = WindowSize { width: 390, height: 844 }

fn WindowSize.open_touch_screen(self, drawing: Saved?) -> BrowserTab {
  tab = open_blank_tab()
  tab.resize(@width, @height)
  tab.add_touch_screen()
  tab.visit("/")
  if drawing is some(it) { reopen_with(tab, it) }
  tab
}

// Everything that matches these is wholly in the window, and none covers another.
fn WindowSize.expect_in_view(self, tab: BrowserTab, targets: [Text]) {
  var seen = List<(Text, BoundingBox)>()
  for target in targets {
    for box in tab.bounding_boxes(target) {
      is_inside = 0.0 <= box.x < box.x + box.width <= F64(@width)
        and 0.0 <= box.y < box.y + box.height <= F64(@height)
      expect (target, box, is_inside) is (_, _, true)
      expect seen.filter(((_, other)) => box.overlaps(other)) == []
      seen.push((target, box))
    }
  }
}

fn WindowSize.expect_studio_in_view(self, tab: BrowserTab) {
  @expect_in_view(tab, [
    css("#sheet"), role(:status), css(".spool"), "Draw", "Push slack", "Pull", "Undo", "Step back",
    css("#from-afar"), "How it works", "Your wall",
  ])
  expect tab.bounding_box(css("#sheet")).height > F64(@height) * 0.9
}

test "sideways, the sheet and the main tools are in view together" {
  set_time_limit(3m)
  window = each(sideways)
  tab = window.open_touch_screen(a)
  window.expect_studio_in_view(tab)

  // This gives the longest note and the longest hint.
  tab.click("Clear")
  window.expect_studio_in_view(tab)
  tab.click("Undo")
  tab.click("Push slack")
  draw(tab, [(500.0, 6500.0), (5000.0, 6500.0)])
  expect tab.has_text(role(:status), "Nothing moved.")
  window.expect_studio_in_view(tab)
}

test "sideways, the studio is in view after scrolling the welcome, and the other tools work" {
  set_time_limit(2m)
  window = each(sideways[0], sideways[1])
  tab = window.open_touch_screen(none)
  tab.click("Meet your sitter")
  window.expect_studio_in_view(tab)
  tab.click("Bare")
  draw(tab, [(1000.0, 7300.0), (5000.0, 7300.0)])
  expect has_line_at(tab, 3000.0, 7300.0)
  tab.click("New sitter")
  tab.click("Doubles")
  expect tab.has_text(css(".step-back"), "six doubles")
  window.expect_in_view(tab, [css("#sheet"), role(:status)])
}

test "sideways, the whole gallery is in view as soon as she has chosen" {
  set_time_limit(3m)
  window = each(sideways)

  // She's wrong about the first of these, which takes the most words, and right about the second.
  (seed, words) = each((1, "Not quite."), (20, "She’s right."))
  tab = window.open_touch_screen(Saved { ..a, seed })
  step_back_to_her_choice(tab)
  expect tab.texts(css(".speech strong")) == [words]
  window.expect_gallery_in_view(tab)
  tab.click("Keep drawing")
  window.expect_studio_in_view(tab)
}

test "sideways, so is a hung portrait's, however far the wall was scrolled" {
  set_time_limit(3m)
  window = each(sideways)
  tab = window.open_touch_screen(a)
  tab.click("New sitter")
  window.expect_in_view(tab, [css(".sitters p", showing: "will hang on your wall")])
  tab.click("Cancel")
  call_sitter(tab)
  draw(tab, [(3000.0, 3000.0)])
  tab.click("Your wall")
  tab.scroll_by(css(".record"), 0.0, 200.0)
  expect not tab.overflows_horizontally(css("html"))
  window.expect_in_view(tab, ["Back to the studio"])
  choose(tab, 1)
  window.expect_gallery_in_view(tab)
  window.expect_in_view(tab, [css(".lineup figcaption"), css("#fate"), css(".exits button")])
  tab.click("Work on it again")
  expect becomes_true(5s, () => tab.is_visible("Step back"))
  window.expect_studio_in_view(tab)
}

// The note is as wide as the gallery, so this holds whichever face she stands at.
test "the note about working on a portrait again is in view, and clear of the visitor" {
  set_time_limit(2m)
  tab = sideways[1].open_touch_screen(a)
  call_sitter(tab)
  reopen_with(tab, b)
  tab.click("Your wall")
  choose(tab, 1)
  expect tab.has_text(css("#fate"), "Working on it again hangs the drawing")
  for window in sideways.list() + [upright, WindowSize { width: 1366, height: 650 }] {
    tab.resize(window.width, window.height)
    window.expect_in_view(tab, [css(".visitor"), css("#fate")])
  }
}

test "in a short window, so is the note that it drops a cleared line, with all five buttons" {
  set_time_limit(2m)
  tab = open_with(a)
  call_sitter(tab)
  reopen_with(tab, b)
  tab.click("Clear")
  tab.click("Your wall")
  choose(tab, 1)
  expect tab.has_text(css("#fate"), "drops the short or cleared line")
  for (width, height) in [(1093, 500), (1280, 540), (998, 448), (568, 320)] {
    window = WindowSize { width, height }
    tab.resize(width, height)
    window.expect_in_view(tab, [css(".visitor"), css("#fate")])
    window.expect_in_view(tab, [css("#fate"), css(".exits button")])
  }
}

test "a large phone that's held sideways has the studio and the gallery in view too" {
  set_time_limit(3m)
  (width, height) = each((960, 432), (998, 448), (998, 368), (1096, 411))
  window = WindowSize { width, height }
  tab = window.open_touch_screen(a)
  window.expect_studio_in_view(tab)
  step_back_to_her_choice(tab)
  window.expect_gallery_in_view(tab)
}

fn WindowSize.expect_gallery_in_view(self, tab: BrowserTab) {
  expect tab.count(css(".likeness")) == 6 and tab.count(css(".exits button")) == 5
  @expect_in_view(tab, [
    css(".speech > *"), css(".lineup .frame"), css(".lineup figcaption"), css(".rosette"),
    css(".exits button"),
  ])
  @expect_in_view(tab, [css(".likeness")])
}

fn expect_pictures_in_view(tab: BrowserTab) {
  upright.expect_in_view(tab, [
    css("#sheet"), role(:status), css(".pictures figure"), css(".spool"), "Draw", "Push slack",
    "Pull", "Undo", "Step back",
  ])
  expect tab.bounding_box(css("#sheet")).width >= 361.0
  expect tab.bounding_box(css("#from-afar")).width > 80.0
}

test "upright, the line from afar, Undo and Step back are in view with the whole sheet" {
  set_time_limit(2m)
  tab = upright.open_touch_screen(a)
  expect_pictures_in_view(tab)
  step_back_to_her_choice(tab)
  tab.click("Keep drawing")
  expect_pictures_in_view(tab)
}

test "upright, they're in view after scrolling down the wall" {
  set_time_limit(2m)
  tab = upright.open_touch_screen(none)
  store_drawing(tab, Saved { seed: 1, company: :cousins })
  for number in 1..=8 {
    tab.store_file("wall/{number}/{number}", json.encode(a).bytes)
  }

  tab.reload()
  tab.click("Your wall")
  choose(tab, 8)
  expect not tab.overflows_horizontally(css("html"))
  upright.expect_in_view(tab, [css(".speech > *"), css(".lineup .frame"), css(".exits button")])
  tab.click("Back to the wall")
  upright.expect_in_view(tab, ["Back to the studio", css("li:nth-child(8) > .portrait")])
  expect not tab.overflows_horizontally(css("html"))
  tab.click("Back to the studio")
  expect_pictures_in_view(tab)
}

test "upright, they're in view on a first visit" {
  set_time_limit(2m)
  tab = upright.open_touch_screen(none)
  tab.click("Meet your sitter")
  expect_pictures_in_view(tab)
}

fn WindowSize.expect_pull_in_view(self, tab: BrowserTab) {
  if self == upright { expect_pictures_in_view(tab) } else { @expect_studio_in_view(tab) }
  expect not tab.overflows_horizontally(css(".tool-row"))
}

test "Pull is in view with all the rest, and works by touch" {
  set_time_limit(3m)
  window = each(sideways.list() + [upright])
  tab = window.open_touch_screen(a)
  tab.tap("Pull")
  cm = tab.bounding_box(css("#sheet")).width / 60.0
  tab.finger_down(css("#sheet"), 30.0 * cm, 21.0 * cm)
  for y in [19.0, 16.0] { tab.finger_move(css("#sheet"), 30.0 * cm, y * cm) }
  tab.finger_up()
  wait(300ms)
  expect_pulled_up(tab)
  window.expect_pull_in_view(tab)

  // This gives the longest note.
  tab.tap("Clear")
  tab.tap(css("#sheet"))
  expect tab.has_text(role(:status), "Nothing was near enough. The sheet is clear.")
  window.expect_pull_in_view(tab)
}

test "the three tools fit the narrowest phones" {
  set_time_limit(2m)
  (width, height) = each((320, 568), (544, 320), (640, 360))
  tab = WindowSize { width, height }.open_touch_screen(a)
  expect not tab.overflows_horizontally(css(".tool-row"))
}

// Where each of the tools is, in the order that Tab reaches them. None of them may be disabled.
fn tab_through_tools(tab: BrowserTab) -> List<BoundingBox> {
  var boxes = List<BoundingBox>()
  tab.focus(css("#sheet"))
  for _ in 0..tab.count(css(".tools :is(button, input)")) {
    tab.press("tab")
    box = tab.bounding_box(css(".tools :focus"))

    // Tab scrolls, so each is measured from the spool.
    boxes.push(BoundingBox { ..box, y: box.y - tab.bounding_box(css(".spool")).y })
  }

  boxes
}

test "Tab reaches the tools in the order that they're shown, as the window changes size" {
  set_time_limit(3m)
  tab = upright.open_touch_screen(a)
  tab.click("Bare")
  for y in [5000.0, 6000.0] { draw(tab, [(5000.0, y)]) }
  tab.click("Undo")
  for (width, height) in [
    (390, 844), (1366, 800), (667, 375), (820, 1180), (520, 320), (998, 448),
  ] {
    tab.resize(width, height)
    boxes = tab_through_tools(tab)
    expect boxes.size == 13
    for i in 1..boxes.size {
      (last, next) = (boxes[i - 1], boxes[i])
      is_next = next.y >= last.y + last.height or (next.y == last.y and next.x > last.x)
      expect (width, i, is_next) is (_, _, true)
    }
  }
}

test "each screen fits a phone" {
  set_time_limit(2m)
  tab = open_blank_tab()
  tab.resize(360, 740)
  tab.visit("/")
  expect not tab.overflows_horizontally(css("html"))
  tab.click("Meet your sitter")
  expect not tab.overflows_horizontally(css("html"))
    and tab.bounding_box(css("#sheet")).width > 320.0
  draw(tab, [(500.0, 500.0), (5500.0, 500.0), (5500.0, 7000.0)])
  step_back_to_her_choice(tab)
  expect not tab.overflows_horizontally(css("html"))
}

const phone_order: List<Text> = [
  "Undo", "Redo", "Clear", "Step back", "Guided", "Freehand", "Bare", "New sitter", "Download",
]

const desk_order: List<Text> = [
  "Guided", "Freehand", "Bare", "Undo", "Redo", "Clear", "New sitter", "Download", "Step back",
]

// Only the sideways layout has the note beside the sheet.
test "Tab's order changes at the same pixel as the layout does, and skips a disabled button" {
  set_time_limit(3m)
  tab = open_with(a)
  for (width, height, is_sideways) in [
    (1100, 550, true), (1101, 550, false), (959, 479, true), (1100, 551, false), (544, 479, true),
    (959, 480, false), (1100, 320, true), (543, 479, false),
  ] {
    tab.resize(width, height)
    (sheet, note) = (tab.bounding_box(css("#sheet")), tab.bounding_box(role(:status)))
    expect (width, height, note.x > sheet.x + sheet.width) == (width, height, is_sideways)
    order = if is_sideways { phone_order } else { desk_order }
    expect tab.texts(css(".tools button"))[3..] == order

    var reached = List<Text>()
    tab.focus("Pull")
    for _ in 0..8 {
      tab.press("tab")
      reached.extend(tab.texts(css("button:focus")))
    }

    expect reached == order.filter(it => it != "Undo" and it != "Redo")
  }
}
