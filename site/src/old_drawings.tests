// A saved drawing keeps only a seed, and its faces and allowance are made again from that. These
// tests record what the first version of the page made of each seed.
//
// If one fails, people's drawings would open over another sitter, or not at all. So don't
// update the record. Give Saved a field that says which version drew it, and keep the old way for
// the old drawings.
import codec
import json
import sha256
import test_tabs { BrowserTab, css, open_tab }
import ./drawings { a, b }
import ./face { Face, Feature }
import ./page_helpers {
  darkness, has_line_at, open_with, open_with_first_version_text, reopen_with, saved_drawing, spool,
  step_back_to_her_choice, store_text,
}
import ./painter
import ./saved { Saved }
import ./sitting { Company, Sitting }
import ./wall_helpers { call_sitter, card_a, card_b, wall_of }

// The seeds are spread over all those that the page gives out.
fn fingerprint(count: Int, describe: fn(Int, Company) -> Text) -> Text {
  var record = ""
  for i in 0..count {
    for company in Company.all {
      record.add(describe(i * (999_999_999 / count), company) + "\n")
    }
  }

  codec.hex(sha256.sha256(record)).first_bytes(16)
}

fn particulars(face: Face) -> Text {
  pose = [face.pose.turn, face.pose.tilt, face.pose.light].map(it => it.to_fixed(6))
  features = Feature.all.map(it => "{it.name}={face.measure(it, 0.0, 1.0).to_fixed(6)}")
  "{face.hair.name} {face.whiskers.name} {face.has_glasses} {(pose + features).join(" ")}"
}

test "each seed still gives the same lineup, and the same sitter" {
  lineups = fingerprint(200, (seed, company) => {
    sitting = Sitting(seed, company)
    "{sitting.sitter} of {sitting.lineup.map(particulars).join(", ")}"
  })

  expect lineups == "5525f39b7b5ada3a"
}

test "each sitter is still painted the same" {
  set_time_limit(2m)
  pictures = fingerprint(25, (seed, company) => {
    painter.paint(Sitting(seed, company).face(), 60).values.map(it => it.to_fixed(2)).join(" ")
  })

  expect pictures == "c784ab040e92a8cb"
}

test "each drawing still opens with the same allowance" {
  set_time_limit(2m)
  allowances = fingerprint(100, (seed, company) => {
    thread = Saved { seed, company }.thread() else panic("a blank drawing didn't open")
    "{thread.allowance}"
  })

  expect allowances == "467f2fa0896911cf"
}

// This is how the first version saved a drawing. Its line takes all 28 meters of its allowance.
fn open_full_drawing(and_then: Str) -> BrowserTab {
  line = "m250,1000" + " 5500,0 0,100 -5500,0 0,100".repeat(25) + and_then
  open_with_first_version_text(`{"seed":123456789,"company":"doubles","line":"` + line + `"}`)
}

test "an old drawing that used all of its ink opens whole, over the same sitter" with test_tabs {
  set_time_limit(2m)
  tab = open_full_drawing("")
  expect spool(tab) == "0.00 m of 28 m left"
  expect has_line_at(tab, 3000.0, 1000.0) and has_line_at(tab, 3000.0, 5900.0)
  places = [(3010.0, 1510.0), (1210.0, 3010.0), (2210.0, 3560.0), (3010.0, 5110.0)]
  expect places.map(((x, y)) => darkness(tab, ".guide", x, y)) == [213, 179, 219, 34]
  step_back_to_her_choice(tab)
  expect tab.texts(css(".candidate:has(.rosette) b")) == ["2"]
}

test "once an old drawing is changed, it's the new one that opens" with test_tabs {
  set_time_limit(2m)
  tab = open_full_drawing("")
  old_text = tab.stored(:local, "drawing")
  tab.click("Clear")
  tab.reload()
  expect spool(tab) == "28.00 m of 28 m left"

  // An earlier version of the page still finds what it saved.
  expect tab.stored(:local, "drawing") == old_text
}

test "one that's a single unit over its allowance isn't let in" with test_tabs {
  set_time_limit(2m)
  tab = open_full_drawing(" 0,1")
  expect tab.has_text(css(".advice"), "couldn’t be opened") and tab.is_disabled("Clear")
}

// A page that's open in another tab may be of a version that saves no id.
test "a drawing with no id gets the one that it always has" with test_tabs {
  set_time_limit(2m)
  tab = open_with(a)
  tab.click("Clear")
  expect saved_drawing(tab).id == "cousins-1"
  for (drawing, id) in [(a, "cousins-1"), (b, "cousins-1+cousins-2"), (b, "cousins-1+cousins-2")] {
    reopen_with(tab, drawing)
    tab.click("Clear")
    expect saved_drawing(tab).id == id
  }

  // The first version with ids didn't note whose they were.
  tab.store(:unsent, "drawing.sitter", none)
  reopen_with(tab, a)
  tab.click("Clear")
  expect saved_drawing(tab).id == "cousins-1+cousins-2"
}

// This is what the page stored in January 2027, on hanging A and B, bringing A back and clearing
// it.
test "a stored wall opens as it did, with a portrait that was cleared on the easel" with test_tabs {
  set_time_limit(2m)
  tab = open_tab("/")
  (text_a, text_b) = (json.quote(a.line), json.quote(b.line))
  tab.store_file(
    "wall/1/x",
    (`{"seed":1,"company":"cousins","line":` + text_a + `,"id":"x"}`).bytes,
  )
  tab.store_file(
    "wall/2/y",
    (`{"seed":2,"company":"cousins","line":` + text_b + `,"id":"y"}`).bytes,
  )
  store_text(tab, `{"seed":1,"company":"cousins","line":"","cleared":` + text_a + `,"id":"x"}`)
  tab.store(:unsent, "drawing.id", "x")
  tab.store(:unsent, "drawing.sitter", "cousins-1")
  tab.reload()
  expect spool(tab) == "49.00 m of 49 m left" and tab.is_disabled("Clear")
  expect wall_of(tab) == [card_b]
  tab.click("Undo")
  expect spool(tab) == "47.60 m of 49 m left" and saved_drawing(tab).line == a.line
  call_sitter(tab)
  expect wall_of(tab) == [card_a, card_b]
}
