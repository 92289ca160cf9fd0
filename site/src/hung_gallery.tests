import json
import test_tabs { BrowserTab, css, open_tab, wait }
import ./drawings { a, b, c, crossed_line }
import ./page_helpers { has_line_at, open_with, reopen_with, saved_drawing, spool }
import ./saved { Saved }
import ./wall_helpers { call_sitter, card_a, card_b, card_c, cards, choose, hang, record }

with test_tabs

const empty_frame = "This portrait can’t be opened Take it down"

fn answer(tab: BrowserTab, words: Str) { tab.click(css("dialog button", text: words)) }

test "a hung portrait has its own lineup, thread and download, and looking changes nothing" {
  set_time_limit(2m)
  tab = open_tab("/")
  hang(tab, [a])
  reopen_with(tab, b)
  tab.click("Clear")
  tab.click("Your wall")
  choose(tab, 1)
  expect tab.texts(css(".speech h1")) == ["“It’s number 6.”"]
  expect tab.texts(css(".candidate:has(.rosette) :is(b, .likeness)")) == ["2", "9.7% alike"]
  tab.click("Download")
  wait(1s)
  expect tab.downloads()[0].text().contains(` d="` + a.line + `"/>`)
  tab.click("Follow the thread")
  wait(300ms)
  expect tab.is_visible("1.40 m of 1.40 m, without a break")
  tab.click("Close")

  tab.click("Back to the wall")
  tab.click("Back to the studio")
  expect spool(tab) == "26.00 m of 26 m left" and not has_line_at(tab, 3000.0, 1500.0)
  tab.click("Undo")
  expect spool(tab) == "25.00 m of 26 m left" and saved_drawing(tab).line == b.line
}

test "taking a portrait down asks first, and then every tab goes back to the wall" {
  set_time_limit(3m)
  first = open_tab("/")
  hang(first, [a, b])
  second = open_tab("/")
  for tab in [first, second] {
    tab.click("Your wall")
    choose(tab, 2)
  }

  first.click("Take it down")
  answer(first, "Cancel")
  for tab in [first, second] { expect tab.is_visible("“It’s number 6.”") }
  expect first.stored_file("wall/1/cousins-1") is not none

  // The second tab's question goes with its portrait.
  second.click("Take it down")
  expect second.count(css("dialog")) == 1
  first.click("Take it down")
  answer(first, "Take it down")
  for tab in [first, second] {
    expect cards(tab) == [card_b] and record(tab) == ["Cousins: 1 of 1 recognized"]
    expect tab.count(css("dialog")) == 0
  }

  first.reload()
  first.click("Your wall")
  expect cards(first) == [card_b] and record(first) == ["Cousins: 1 of 1 recognized"]
}

test "a damaged portrait is an empty frame until it's taken down, and harms no other" {
  set_time_limit(3m)
  tab = open_tab("/")
  hang(tab, [a, b])
  crossed = json.encode(Saved { ..a, line: crossed_line })
  tab.store_file("wall/1/cousins-1", if each(true, false) { crossed.bytes } else { [255, 0] })
  tab.click("Your wall")
  expect cards(tab) == [card_b, empty_frame] and record(tab) == ["Cousins: 1 of 1 recognized"]
  hang(tab, [c])
  tab.reload()
  tab.click("Your wall")
  expect cards(tab) == [card_c, card_b, empty_frame]
  tab.click("Take it down")
  answer(tab, "Take it down")
  expect cards(tab) == [card_c, card_b]
}

test "a hung portrait stays on show while another tab draws and hangs" {
  set_time_limit(2m)
  first = open_with(a)
  call_sitter(first)
  second = open_tab("/")
  second.click("Your wall")
  choose(second, 1)
  hang(first, [b])
  expect second.is_visible("“It’s number 6.”")
  second.click("Back to the wall")
  expect cards(second) == [card_b, card_a]
}

test "the keyboard goes to the wall, to a portrait and back, and keeps its place" {
  set_time_limit(2m)
  tab = open_tab("/")
  hang(tab, [a, b])
  tab.press_in("Your wall", "enter")
  expect cards(tab).size == 2 and tab.is_focused("Back to the studio")
  for key in ["tab", "tab", "enter"] { tab.press(key) }
  expect tab.is_visible("“It’s number 6.”") and tab.is_focused("Back to the wall")
  tab.press("enter")
  expect tab.is_focused(css("li:nth-child(2) > .portrait"))
  for key in ["shift+tab", "shift+tab", "enter"] { tab.press(key) }
  expect tab.is_focused("Your wall")
}
