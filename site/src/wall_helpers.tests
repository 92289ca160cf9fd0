// Steps that move drawings to and from the wall, and read what it shows.
import test_tabs { BrowserTab, becomes_true, css, role, wait }
import ./page_helpers { reopen_with }
import ./saved { Saved }

pub fn call_sitter(tab: BrowserTab) {
  tab.click("New sitter")
  tab.click("Siblings")
  expect becomes_true(5s, () => tab.count(role(:dialog, "A new sitter")) == 0)
}

pub fn hang(tab: BrowserTab, drawings: [Saved]) {
  for drawing in drawings {
    reopen_with(tab, drawing)
    call_sitter(tab)
  }
}

pub const card_a = "Not recognized 9.7% alike Cousins 1.40 m of ink"
pub const card_b = "Recognized 30.9% alike Cousins 1.00 m of ink"
pub const card_c = "Not recognized 31.2% alike Doubles 1.00 m of ink"

// Each portrait's words, once the wall has filled in.
pub fn cards(tab: BrowserTab) -> List<Text> {
  wait(100ms)
  expect becomes_true(10s, () => tab.count(css(".record[aria-busy=false]")) == 1)
  tab.texts(css(".portraits > li"))
}

pub fn record(tab: BrowserTab) -> List<Text> { tab.texts(css(".record li")) }

// Chooses a portrait on the wall, by its number there. The newest is 1.
pub fn choose(tab: BrowserTab, number: Int) {
  _ = cards(tab)
  tab.click(css(".portraits > li:nth-child({number}) button"))
}

pub fn work_on(tab: BrowserTab, number: Int) {
  tab.click("Your wall")
  choose(tab, number)
  tab.click("Work on it again")
  expect becomes_true(5s, () => tab.count(css("#sheet, dialog")) == 1)
}

pub fn wall_of(tab: BrowserTab) -> List<Text> {
  tab.click("Your wall")
  shown = cards(tab)
  tab.click("Back to the studio")
  shown
}
