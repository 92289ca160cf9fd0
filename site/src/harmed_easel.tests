// Whatever happens to what's saved of the easel, the wall stays as it was.
import json
import test_tabs { BrowserTab, css, role }
import ./drawings { a }
import ./page_helpers {
  draw, open_studio, open_with, open_with_first_version_text, saved_text, spool, store_text,
}
import ./wall_helpers { call_sitter, card_a, cards, choose, wall_of, work_on }

with test_tabs

// Draws over a meter for whoever is sitting, and hangs it.
fn draw_and_hang(tab: BrowserTab, y: F64) {
  tab.click("Bare")
  draw(tab, [(200.0, y), (5800.0, y), (5800.0, 7000.0), (3000.0, 7000.0)], pause: 300ms)
  call_sitter(tab)
}

fn open_first_version() -> BrowserTab {
  tab = open_with_first_version_text(json.encode(a))
  expect spool(tab) == "47.60 m of 49 m left"
  tab
}

fn take_down_first(tab: BrowserTab) {
  tab.click("Your wall")
  choose(tab, 1)
  tab.click("Take it down")
  tab.click(css("dialog button", text: "Take it down"))
  _ = cards(tab)
  tab.click("Back to the studio")
}

// The drawing goes last, so that the page finds nothing left when it hears of that.
fn wipe(tab: BrowserTab) {
  for key in tab.stored_keys(:unsent).reversed() { tab.store(:unsent, key, none) }
}

fn expect_blank_sheet_and(tab: BrowserTab, wall: List<Text>) {
  expect tab.is_disabled("Clear") and wall_of(tab) == wall
  call_sitter(tab)
  tab.reload()
  expect tab.is_disabled("Clear") and wall_of(tab) == wall
}

test "wiping the easel during a first visit leaves both portraits on the wall" {
  set_time_limit(2m)
  tab = open_studio()
  for y in [1000.0, 2000.0] { draw_and_hang(tab, y) }
  wall = wall_of(tab)
  expect wall.size == 2
  wipe(tab)
  expect_blank_sheet_and(tab, wall)
}

test "damage to the easel doesn't bring back the first version's drawing" {
  set_time_limit(2m)
  tab = open_first_version()
  call_sitter(tab)
  is_taken_down = each(false, true)
  if is_taken_down { take_down_first(tab) }
  store_text(tab, "nonsense")
  tab.reload()
  expect tab.has_text(role(:status), "Your saved drawing couldn’t be opened.")
  expect_blank_sheet_and(tab, if is_taken_down { [] } else { [card_a] })
}

// An earlier version that's still open saves its new sitter with no id.
type Harm = removed | wiped | cut_short | replaced_by_an_earlier_version

fn do_harm(tab: BrowserTab, harm: Harm) {
  match harm {
    :removed => store_text(tab, none)
    :wiped => wipe(tab)
    :cut_short => store_text(tab, (saved_text(tab) else "")[..30])
    :replaced_by_an_earlier_version => store_text(tab, `{"seed":7,"company":"doubles"}`)
  }
}

// Tries each harm, both as the open page hears of it and after a reload.
fn expect_any_harm_to_leave(tab: BrowserTab, wall: List<Text>) {
  harm = each(Harm.all)
  is_kept_until_a_reload = harm is :cut_short and tab.is_enabled("Clear")
  do_harm(tab, harm)
  if is_kept_until_a_reload or each(false, true) {
    tab.reload()
    if tab.is_visible("Meet your sitter") { tab.click("Meet your sitter") }
  }

  expect_blank_sheet_and(tab, wall)
}

test "any harm leaves a first visit's portrait on the wall" {
  set_time_limit(5m)
  tab = open_studio()
  draw_and_hang(tab, 1000.0)
  wall = wall_of(tab)
  expect wall.size == 1
  expect_any_harm_to_leave(tab, wall)
}

test "any harm leaves the first version's drawing on the wall, once" {
  set_time_limit(5m)
  tab = open_first_version()
  call_sitter(tab)
  expect_any_harm_to_leave(tab, [card_a])
}

test "any harm leaves the first version's drawing gone, once it's been taken down" {
  set_time_limit(5m)
  tab = open_first_version()
  call_sitter(tab)
  take_down_first(tab)
  expect_any_harm_to_leave(tab, [])
}

fn open_with_a_brought_back() -> BrowserTab {
  tab = open_with(a)
  call_sitter(tab)
  work_on(tab, 1)
  tab
}

test "any harm puts a portrait that was being worked on back on the wall" {
  set_time_limit(5m)
  expect_any_harm_to_leave(open_with_a_brought_back(), [card_a])
}

test "an open page keeps it on the easel if its text is damaged, or is saved with no id" {
  set_time_limit(2m)
  tab = open_with_a_brought_back()
  store_text(tab, each("nonsense", json.encode(a)))
  expect spool(tab) == "47.60 m of 49 m left" and wall_of(tab).is_empty()
  call_sitter(tab)
  expect wall_of(tab) == [card_a]
}

test "a portrait that's damaged on the easel is back on the wall as it last hung" {
  set_time_limit(2m)
  tab = open_with(a)
  call_sitter(tab)
  work_on(tab, 1)
  store_text(tab, "nonsense")
  tab.reload()
  call_sitter(tab)
  expect wall_of(tab) == [card_a]
}
