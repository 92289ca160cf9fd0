// Whatever happens to what's saved of the easel, the wall stays as it was.
import json
import test_tabs { BrowserTab, css, open_blank_tab, role }
import ./page_helpers { draw, open_studio }
import ./wall_helpers { a, call_sitter, card_a, cards, choose, spool, wall_of }

with test_tabs

// Draws over a meter for whoever is sitting, and hangs it.
fn draw_and_hang(tab: BrowserTab, y: F64) {
  tab.click("Bare")
  draw(tab, [(200.0, y), (5800.0, y), (5800.0, 7000.0), (3000.0, 7000.0)], pause: 300ms)
  call_sitter(tab)
}

// This is how the first version saved a drawing.
fn open_first_version() -> BrowserTab {
  tab = open_blank_tab()
  tab.store(:local, "drawing", json.encode(a))
  tab.visit("/")
  expect spool(tab) == "47.60 m of 49 m left"
  tab
}

fn take_down_first(tab: BrowserTab) {
  tab.click("Your wall")
  choose(tab, 1)
  tab.click("Take it down")
  tab.click(css("dialog button", text: "Take it down"))
  _ = cards(tab)
  tab.click("Back to the studio")
}

// The drawing goes last, so that the page finds nothing left when it hears of that.
fn wipe(tab: BrowserTab) {
  for key in tab.stored_keys(:unsent).reversed() { tab.store(:unsent, key, none) }
}

fn expect_blank_sheet_and(tab: BrowserTab, wall: List<Text>) {
  expect tab.is_disabled("Clear") and wall_of(tab) == wall
  call_sitter(tab)
  tab.reload()
  expect tab.is_disabled("Clear") and wall_of(tab) == wall
}

test "wiping the easel during a first visit leaves both portraits on the wall" {
  set_time_limit(2m)
  tab = open_studio()
  for y in [1000.0, 2000.0] { draw_and_hang(tab, y) }
  wall = wall_of(tab)
  expect wall.size == 2
  wipe(tab)
  expect_blank_sheet_and(tab, wall)
}

test "damage to the easel doesn't bring back the first version's drawing" {
  set_time_limit(2m)
  tab = open_first_version()
  call_sitter(tab)
  is_taken_down = each(false, true)
  if is_taken_down { take_down_first(tab) }
  tab.store(:unsent, "drawing", "nonsense")
  tab.reload()
  expect tab.has_text(role(:status), "Your saved drawing couldn’t be opened.")
  expect_blank_sheet_and(tab, if is_taken_down { [] } else { [card_a] })
}
