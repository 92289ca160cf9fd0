// A saved drawing keeps only a seed, and its faces and allowance are made again from that. These
// tests record what the first version of the page made of each seed.
//
// If one fails, people's drawings would open over another sitter, or not at all. So don't
// update the record. Give Saved a field that says which version drew it, and keep the old way for
// the old drawings.
import codec
import sha256
import test_tabs { BrowserTab, css }
import ./face { Face, Feature }
import ./page_helpers {
  darkness, has_line_at, open_with_first_version_text, spool, step_back_to_her_choice,
}
import ./portrait
import ./saved { Saved }
import ./sitting { Company, Sitting }

// The seeds are spread over all those that the page gives out.
fn fingerprint(count: Int, describe: fn(Int, Company) -> Text) -> Text {
  var record = ""
  for i in 0..count {
    for company in Company.all {
      record.add(describe(i * (999_999_999 / count), company) + "\n")
    }
  }

  codec.hex(sha256.sha256(record)).first_bytes(16)
}

fn particulars(face: Face) -> Text {
  pose = [face.pose.turn, face.pose.tilt, face.pose.light].map(it => it.to_fixed(6))
  features = Feature.all.map(it => "{it.name}={face.measure(it, 0.0, 1.0).to_fixed(6)}")
  "{face.hair.name} {face.whiskers.name} {face.has_glasses} {(pose + features).join(" ")}"
}

test "each seed still gives the same lineup, and the same sitter" {
  lineups = fingerprint(200, (seed, company) => {
    sitting = Sitting(seed, company)
    "{sitting.sitter} of {sitting.lineup.map(particulars).join(", ")}"
  })

  expect lineups == "5525f39b7b5ada3a"
}

test "each sitter is still painted the same" {
  set_time_limit(2m)
  pictures = fingerprint(25, (seed, company) => {
    portrait.paint(Sitting(seed, company).face(), 60).values.map(it => it.to_fixed(2)).join(" ")
  })

  expect pictures == "c784ab040e92a8cb"
}

test "each drawing still opens with the same allowance" {
  set_time_limit(2m)
  allowances = fingerprint(100, (seed, company) => {
    thread = Saved { seed, company }.thread() else panic("a blank drawing didn't open")
    "{thread.allowance}"
  })

  expect allowances == "467f2fa0896911cf"
}

// This is how the first version saved a drawing. Its line takes all 28 meters of its allowance.
fn open_full_drawing(and_then: Str) -> BrowserTab {
  line = "m250,1000" + " 5500,0 0,100 -5500,0 0,100".repeat(25) + and_then
  open_with_first_version_text(`{"seed":123456789,"company":"doubles","line":"` + line + `"}`)
}

test "an old drawing that used all of its ink opens whole, over the same sitter" with test_tabs {
  set_time_limit(2m)
  tab = open_full_drawing("")
  expect spool(tab) == "0.00 m of 28 m left"
  expect has_line_at(tab, 3000.0, 1000.0) and has_line_at(tab, 3000.0, 5900.0)
  places = [(3010.0, 1510.0), (1210.0, 3010.0), (2210.0, 3560.0), (3010.0, 5110.0)]
  expect places.map(((x, y)) => darkness(tab, ".guide", x, y)) == [213, 179, 219, 34]
  step_back_to_her_choice(tab)
  expect tab.texts(css(".candidate:has(.rosette) b")) == ["2"]
}

test "once an old drawing is changed, it's the new one that opens" with test_tabs {
  set_time_limit(2m)
  tab = open_full_drawing("")
  old_text = tab.stored(:local, "drawing")
  tab.click("Clear")
  tab.reload()
  expect spool(tab) == "28.00 m of 28 m left"

  // An earlier version of the page still finds what it saved.
  expect tab.stored(:local, "drawing") == old_text
}

test "one that's a single unit over its allowance isn't let in" with test_tabs {
  set_time_limit(2m)
  tab = open_full_drawing(" 0,1")
  expect tab.has_text(css(".advice"), "couldn’t be opened") and tab.is_disabled("Clear")
}
