import json
import test_tabs { BrowserTab, open_tab, role, wait }
import ./page_helpers { draw, open_with }
import ./saved { Saved }
import ./wall_helpers { a, b, call_sitter, on_easel, open, spool }

with test_tabs

const promise = "Your drawing will hang on your wall."

fn stored_line(tab: BrowserTab, name: Str) -> Text? {
  json.decode<Saved>((try tab.stored_file(name)).text()).line
}

test "a new sitter stores a line of just a meter, as the dialog said" {
  set_time_limit(2m)
  tab = open_with(b)
  tab.click("New sitter")
  expect tab.has_text(role(:dialog), promise)
  tab.click("Cancel")
  expect tab.stored_file("wall/1/cousins-2") is none
  call_sitter(tab)
  expect stored_line(tab, "wall/1/cousins-2") == b.line
  expect on_easel(tab).line == "" and on_easel(tab).company is :siblings
}

test "a shorter or cleared line is dropped, as the dialog said" {
  set_time_limit(2m)
  tab = open_with(Saved { ..b, line: b.line.replace(" 0,3500", " 0,3499") })
  tab.click("New sitter")
  expect tab.has_text(role(:dialog), "It’s under a meter, so it isn’t kept.")
  expect not tab.has_text(role(:dialog), promise)
  tab.click("Cancel")
  call_sitter(tab)
  expect tab.stored_file("wall/1/cousins-2") is none

  open(tab, Saved { ..a, id: "a" })
  tab.click("Clear")
  tab.click("New sitter")
  expect tab.has_text(role(:dialog), "The line that you cleared will be gone for good.")
  expect not tab.has_text(role(:dialog), promise)
  tab.click("Cancel")
  call_sitter(tab)
  expect tab.stored_file("wall/1/a") is none and tab.is_disabled("Undo")
}

test "a portrait that can't be stored stays on the easel, and can be downloaded" {
  set_time_limit(2m)
  tab = open_with(each(b, Saved { ..b, id: "b" }))
  tab.set_storage_full(true)
  call_sitter(tab)
  expect tab.is_visible("Nothing has moved")
  tab.click("Download your drawing")
  wait(1s)
  expect tab.downloads()[0].text().contains(` d="` + b.line + `"/>`)
  tab.click("Close")
  expect spool(tab) == "25.00 m of 26 m left" and on_easel(tab).line == b.line

  tab.set_storage_full(false)
  call_sitter(tab)
  expect on_easel(tab).line == "" and not tab.is_visible("Nothing has moved")
}

test "a new sitter still comes to a blank sheet when nothing can be stored" {
  set_time_limit(2m)
  tab = open_tab("/")
  tab.set_storage_full(true)
  tab.click("Meet your sitter")
  call_sitter(tab)
  expect tab.is_visible(
    "A visitor will try to pick your sitter from six siblings. First, draw at least a meter."
  )
}

test "a tab that has missed another's new sitter can't draw over it or hang over it" {
  set_time_limit(2m)
  tab = open_with(Saved { ..a, id: "a" })
  theirs = Saved { ..b, id: "b" }
  tab.store(:unsent, "drawing", json.encode(theirs), is_heard: false)
  if each(false, true) { call_sitter(tab) } else { draw(tab, [(5000.0, 5000.0)]) }
  expect on_easel(tab) == theirs and spool(tab) == "25.00 m of 26 m left"
  expect tab.stored_file("wall/1/a") is none and not tab.is_visible("Nothing has moved")
}
