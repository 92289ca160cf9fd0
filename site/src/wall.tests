import json
import test_tabs { css, open_tab }
import ./drawings { a, b, c }
import ./helpers { at }
import ./page_helpers { darkness, draw, open_with, reopen_with, saved_line, saved_text }
import ./painter
import ./saved { Saved }
import ./sitting { Sitting }
import ./wall_helpers { call_sitter, card_a, card_b, card_c, cards, hang, record }

with test_tabs

test "the wall has each portrait, the last first, with her verdict and the record" {
  set_time_limit(2m)
  tab = open_tab("/")
  hang(tab, [a, b, c])
  tab.reload()
  tab.click("Your wall")
  expect cards(tab) == [card_c, card_b, card_a]
  expect record(tab) == ["Cousins: 1 of 2 recognized", "Doubles: 0 of 1 recognized"]
  places = [at(3050, 1550), at(1250, 3050), at(2250, 3550), at(3050, 5150)]
  for i, drawing in [c, b, a] {
    space = ".portraits > li:nth-child({i + 1})"
    expect tab.attribute(css("{space} path"), "d") == drawing.line
    face = painter.paint(Sitting(drawing.seed, drawing.company).face(), 60)
    expect places.map(it => darkness(tab, "{space} canvas", F64(it.x), F64(it.y)))
      == places.map(it => (face.at(it) * 255.0).to_int_clamped(0, 255))
  }
}

test "shorter and cleared lines leave the wall empty, and it says how to fill it" {
  set_time_limit(2m)
  tab = open_tab("/")
  hang(tab, [Saved { ..b, line: b.line.replace(" 0,3500", " 0,3499") }])
  reopen_with(tab, a)
  tab.click("Clear")
  call_sitter(tab)
  tab.click("Your wall")
  expect cards(tab).is_empty() and record(tab).is_empty()
  expect tab.has_text(css(".record"), "Draw at least a meter of line and call a new sitter")
}

test "two drawings that are just alike both hang" {
  set_time_limit(2m)
  tab = open_tab("/")
  hang(tab, [b, b])
  tab.click("Your wall")
  expect cards(tab) == [card_b, card_b]
}

test "the gallery leads to the wall, and the studio is then as it was" {
  set_time_limit(2m)
  tab = open_with(a)
  tab.click("Bare")
  for y in [5000.0, 6000.0] { draw(tab, [(5000.0, y)]) }
  longest = saved_line(tab)
  tab.click("Undo")
  tab.click("Push slack")
  before = (tab.screen(), saved_text(tab))
  tab.click("Step back")
  expect tab.count("Your wall") == 0
  tab.click("Skip to her choice")
  tab.click("Your wall")
  expect cards(tab).is_empty()
  tab.press("ctrl+z")
  tab.click("Back to the studio")
  expect (tab.screen(), saved_text(tab)) == before
  tab.click("Redo")
  expect saved_line(tab) == longest
}

test "a tab that shows the wall sees what another hangs" {
  set_time_limit(2m)
  first = open_with(a)
  second = open_tab("/")
  second.click("Your wall")
  expect cards(second).is_empty()
  call_sitter(first)
  expect cards(second) == [card_a]
}

test "the wall judges the line that's stored now" {
  set_time_limit(2m)
  tab = open_with(a)
  call_sitter(tab)
  tab.click("Your wall")
  expect cards(tab) == [card_a]
  tab.store_file("wall/1/cousins-1", json.encode(b).bytes)
  expect cards(tab) == [card_b]
}
