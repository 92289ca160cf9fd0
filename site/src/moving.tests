import json
import test_tabs { BrowserTab, becomes_true, css, open_tab, role, wait }
import ./drawings { a, b, c }
import ./line { ink_along }
import ./page_helpers {
  draw, open_with, reopen_with, saved_drawing, saved_line, spool, step_back_to_her_choice,
  store_text,
}
import ./saved { Saved }
import ./sitting { Sitting }
import ./wall_helpers {
  call_sitter, card_a, card_b, card_c, cards, choose, hang, record, wall_of, work_on,
}
import ./wording { meters }

with test_tabs

const promise = "Your drawing will hang on your wall."

fn stored_line(tab: BrowserTab, name: Str) -> Text? {
  json.decode<Saved>((try tab.stored_file(name)).text()).line
}

test "a new sitter stores a line of just a meter, as the dialog said" {
  set_time_limit(2m)
  tab = open_with(b)
  tab.click("New sitter")
  expect tab.has_text(role(:dialog), promise)
  tab.click("Cancel")
  expect tab.stored_file("wall/1/cousins-2") is none
  call_sitter(tab)
  expect stored_line(tab, "wall/1/cousins-2") == b.line
  expect saved_drawing(tab).line == "" and saved_drawing(tab).company is :siblings
}

test "a shorter or cleared line is dropped, as the dialog said" {
  set_time_limit(2m)
  tab = open_with(Saved { ..b, line: b.line.replace(" 0,3500", " 0,3499") })
  tab.click("New sitter")
  expect tab.has_text(role(:dialog), "It’s under a meter, so it isn’t kept.")
  expect not tab.has_text(role(:dialog), promise)
  tab.click("Cancel")
  call_sitter(tab)
  expect tab.stored_file("wall/1/cousins-2") is none

  reopen_with(tab, Saved { ..a, id: "a" })
  tab.click("Clear")
  tab.click("New sitter")
  expect tab.has_text(role(:dialog), "The line that you cleared will be gone for good.")
  expect not tab.has_text(role(:dialog), promise)
  tab.click("Cancel")
  call_sitter(tab)
  expect tab.stored_file("wall/1/a") is none and tab.is_disabled("Undo")
}

test "an undone line is dropped without a word, and can't be redone for the new sitter" {
  set_time_limit(2m)
  tab = open_tab("/")
  hang(tab, [a])
  tab.click("Bare")
  draw(tab, [(200.0, 1000.0), (5800.0, 1000.0), (5800.0, 7000.0)], pause: 300ms)
  expect ink_along(saved_line(tab)) > 10_000
  tab.click("Undo")
  tab.click("New sitter")
  expect tab.texts(css("dialog p")) == ["Who should stand with them in the lineup?"]
  tab.click("Doubles")
  expect becomes_true(5s, () => tab.has_text(css(".step-back"), "six doubles"))
  expect tab.is_disabled("Undo") and tab.is_disabled("Redo") and wall_of(tab) == [card_a]
}

test "a portrait that can't be stored stays on the easel, and can be downloaded" {
  set_time_limit(2m)
  tab = open_with(each(b, Saved { ..b, id: "b" }))
  tab.set_storage_full(true)
  call_sitter(tab)
  expect tab.is_visible("Nothing has moved")
  tab.click("Download your drawing")
  wait(1s)
  expect tab.downloads()[0].text().contains(` d="` + b.line + `"/>`)
  tab.click("Close")
  expect spool(tab) == "25.00 m of 26 m left" and saved_drawing(tab).line == b.line

  tab.set_storage_full(false)
  call_sitter(tab)
  expect saved_drawing(tab).line == "" and not tab.is_visible("Nothing has moved")
}

test "a new sitter still comes to a blank sheet when nothing can be stored" {
  set_time_limit(2m)
  tab = open_tab("/")
  tab.set_storage_full(true)
  tab.click("Meet your sitter")
  call_sitter(tab)
  expect tab.is_visible(
    "A visitor will try to pick your sitter from six siblings. First, draw at least a meter."
  )
}

test "a tab that has missed another's new sitter can't draw over it or hang over it" {
  set_time_limit(2m)
  tab = open_with(Saved { ..a, id: "a" })
  theirs = Saved { ..b, id: "b" }
  store_text(tab, json.encode(theirs), is_heard: false)
  if each(false, true) { call_sitter(tab) } else { draw(tab, [(5000.0, 5000.0)]) }
  expect saved_drawing(tab) == theirs and spool(tab) == "25.00 m of 26 m left"
  expect tab.stored_file("wall/1/a") is none and not tab.is_visible("Nothing has moved")
}

test "a portrait that's worked on again changes places with the easel's, and is judged afresh" {
  set_time_limit(3m)
  tab = open_tab("/")
  hang(tab, [a, b])
  reopen_with(tab, c)
  work_on(tab, 2)
  expect saved_drawing(tab).line == a.line and spool(tab) == "47.60 m of 49 m left"
  expect tab.is_disabled("Undo") and tab.is_disabled("Redo")
  tab.click("Your wall")
  expect cards(tab) == [card_c, card_b]
  expect record(tab) == ["Cousins: 1 of 1 recognized", "Doubles: 0 of 1 recognized"]
  tab.click("Back to the studio")

  step_back_to_her_choice(tab)
  for words in ["Keep drawing", "Freehand"] { tab.click(words) }
  draw(tab, [(5000.0, 5000.0), (5000.0, 6500.0), (1000.0, 6500.0)], pause: 600ms)
  longer = saved_line(tab)
  call_sitter(tab)
  verdict = Sitting(1, :cousins).verdict_on(longer)
  said = if verdict.choice == 1 { "Recognized" } else { "Not recognized" }
  likeness = verdict.likeness(1).to_fixed(1)
  expect likeness != "9.7" and ink_along(longer) > 20_000
  expect wall_of(tab)
    == ["{said} {likeness}% alike Cousins {meters(ink_along(longer))} of ink", card_c, card_b]
  expect tab.stored_file("wall/1/cousins-1") is none
}

test "a portrait that's brought back and cleared is gone once it's replaced" {
  set_time_limit(3m)
  tab = open_tab("/")
  hang(tab, [a, b])
  work_on(tab, 2)
  tab.click("Clear")
  is_for_a_sitter = each(false, true)
  if is_for_a_sitter { call_sitter(tab) } else { work_on(tab, 1) }
  expect tab.is_disabled("Undo") and wall_of(tab).size == if is_for_a_sitter { 1 } else { 0 }
  expect tab.stored_file("wall/1/cousins-1") is none
}

test "nothing moves if either drawing can't be stored" {
  set_time_limit(3m)
  tab = open_tab("/")
  hang(tab, [a])

  // With a blank sheet, it's only the easel's save that's refused.
  if each(false, true) { reopen_with(tab, Saved { ..b, id: "b" }) }
  before = (spool(tab), saved_drawing(tab))
  tab.set_storage_full(true)
  work_on(tab, 1)
  expect tab.is_visible("Nothing has moved")
  for words in ["Close", "Back to the wall", "Back to the studio"] { tab.click(words) }
  expect (spool(tab), saved_drawing(tab)) == before and wall_of(tab) == [card_a]
  tab.set_storage_full(false)
  tab.reload()
  expect (spool(tab), saved_drawing(tab)) == before and wall_of(tab) == [card_a]
}

test "a tab that shows a portrait goes back to the wall when another works on it" {
  set_time_limit(2m)
  first = open_tab("/")
  hang(first, [a])
  reopen_with(first, b)
  second = open_tab("/")
  second.click("Your wall")
  choose(second, 1)
  expect second.is_visible("Working on it again hangs the drawing that’s on your easel.")
  work_on(first, 1)
  expect cards(second) == [card_b]
  second.click("Back to the studio")
  expect spool(second) == "47.60 m of 49 m left"
}

// A crash can leave the files as they are after a move, and the easel as it was before.
test "each drawing is in one place if the easel's last save is lost" {
  set_time_limit(2m)
  tab = open_tab("/")
  hang(tab, [a])
  reopen_with(tab, b)
  before = ["drawing", "drawing.id"].map(name => (name, tab.stored(:unsent, name)))
  work_on(tab, 1)
  for (name, text) in before { tab.store(:unsent, name, text) }
  tab.reload()
  expect spool(tab) == "25.00 m of 26 m left" and wall_of(tab) == [card_a]
  call_sitter(tab)
  expect wall_of(tab) == [card_b, card_a]
}
