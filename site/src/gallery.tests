import test_tabs { BrowserTab, css, role, wait }
import ./drawings { a, like_no_face }
import ./helpers { at, level_line, swept_portrait }
import ./page_helpers {
  darkness, draw, has_line_at, meters_left, open_studio, open_with, saved_line,
  step_back_to_her_choice, store_drawing,
}
import ./saved { Saved }
import ./sitting { Sitting }
import ./svg_path
import ./wall_helpers { call_sitter, cards, choose, record }

with test_tabs

fn scribble(tab: BrowserTab) {
  tab.click("Bare")
  draw(tab, [(500.0, 1000.0), (5500.0, 1000.0), (500.0, 2000.0), (5500.0, 2000.0)])
}

test "there's no stepping back until a meter has been drawn" {
  set_time_limit(2m)
  tab = open_studio()
  tab.click("Bare")
  draw(tab, [(500.0, 500.0), (5500.0, 500.0)])
  expect tab.is_disabled("Step back")
  draw(tab, [(5500.0, 6000.0)])
  expect not tab.is_disabled("Step back")
}

test "the visitor looks at each face, and nothing gives the sitter away until she has chosen" {
  set_time_limit(2m)
  tab = open_studio()
  tab.set_frame_rate(10)
  scribble(tab)
  tab.click("Step back")
  wait(3300ms)
  for number in 1..=6 {
    expect tab.texts(css(".noticed b")) == ["{number}"]
    expect tab.count(css(".rosette")) == 0 and tab.count(css(".likeness")) == 0
    wait(750ms)
  }

  expect tab.count(css(".rosette")) == 1 and tab.count(css(".likeness")) == 6
}

test "the face that's marked as the sitter is the one that was on the sheet" {
  set_time_limit(2m)
  tab = open_studio()
  places = [
    (3000.0, 1500.0), (1200.0, 3000.0), (1000.0, 5000.0), (3000.0, 6000.0), (4500.0, 6800.0),
  ]
  tones = places.map(((x, y)) => darkness(tab, "#sitter", x, y))
  scribble(tab)
  step_back_to_her_choice(tab)
  wait(4s)
  differences = [1, 2, 3, 4, 5, 6].map(number => {
    var total = 0
    for i, (x, y) in places {
      total += (darkness(tab, "[aria-label='Face {number}']", x, y) - tones[i]).abs()
    }

    total
  })

  closest = differences.find(differences.min() else 0) else panic("the lineup is empty")
  expect tab.texts(css(".candidate:has(.rosette) b")) == ["{closest + 1}"]
}

test "each face on the wall is the one that the visitor judges in that place" {
  set_time_limit(2m)
  tab = open_with(Saved { seed: 11, company: :neighbors, line: arch })
  tab.set_reduced_motion(true)
  tab.click("Step back")
  places = [at(3020, 1520), at(1220, 3020), at(2220, 3580), at(3020, 5120), at(4520, 6820)]
  pictures = Sitting(11, :neighbors).lineup.map(face => {
    tones = painter.paint(face, 160)
    places.map(place => (tones.at(place) * 255.0).to_int_clamped(0, 255))
  })

  expect Set.of(pictures).size == 6
  for i, picture in pictures {
    canvas = "[aria-label='Face {i + 1}']"
    expect places.map(place => darkness(tab, canvas, F64(place.x), F64(place.y))) == picture
  }
}

test "the drawing is as it was after a visit, and the next visit starts from the beginning" {
  set_time_limit(2m)
  tab = open_studio()
  scribble(tab)
  left = meters_left(tab)
  step_back_to_her_choice(tab)
  wait(4s)
  expect tab.count(css(".rosette")) == 1
  tab.click("Keep drawing")
  expect meters_left(tab) == left and has_line_at(tab, 3000.0, 1000.0)
  tab.click("Step back")
  expect tab.is_visible("Skip to her choice") and tab.count(css(".rosette")) == 0
}

// Steps back from a careful portrait of one face in a lineup whose sitter is the first.
fn show_portrait_of(position: Int) -> BrowserTab {
  sitting = Sitting(11, :cousins)
  expect sitting.sitter == 0
  thread = swept_portrait(painter.paint(sitting.lineup[position], 120), sitting.allowance(:cousins))
  tab = open_with(Saved { seed: 11, company: :cousins, line: svg_path.of(thread.points) })
  step_back_to_her_choice(tab)
  verdict = sitting.verdict_on(thread.points)
  expect tab.texts(css(".likeness"))
    == [0, 1, 2, 3, 4, 5].map(i => "{verdict.likeness(i).to_fixed(1)}% alike")
  expect tab.texts(css(".drawing span")) == ["One line, {meters(thread.ink)}"]
  tab
}

test "a good likeness is recognized, and a closer lineup is suggested next" {
  set_time_limit(3m)
  tab = show_portrait_of(0)
  expect tab.has_text(role(:status), "It’s number 1.")
    and tab.has_text(role(:status), "She’s right.")
  tab.click("Next sitter")
  expect tab.is_focused("Siblings")
  tab.click("Siblings")
  expect tab.is_disabled("Step back")
}

test "a portrait of someone else in the lineup is taken for them" {
  set_time_limit(3m)
  tab = show_portrait_of(4)
  expect tab.has_text(role(:status), "It’s number 5.") and tab.texts(css(".noticed b")) == ["5"]
  expect tab.has_text(role(:status), "Your sitter is number 1.")
  tab.click("Next sitter")
  expect tab.is_focused("Cousins")
}

// An outline of the hair, which fits most doubles about equally well.
const arch =
  "m1000,5000 0,-3500 2000,-800 2000,800 0,3500 -200,0 0,-3300 -1800,-700 -1800,700 0,3300"

test "the closest of calls goes to the closest face, whether or not that's the sitter" {
  set_time_limit(2m)

  // The sitter loses to an earlier face, loses to a later one, and wins.
  (seed, sitter, chosen) = each((345, 6, 5), (268, 4, 6), (79, 2, 2))
  verdict = Sitting(seed, :doubles).verdict_on(svg_path.read(arch) else [])
  likenesses = [0, 1, 2, 3, 4, 5].map(i => verdict.likeness(i))
  (runner_up, best) = (likenesses.sorted()[4], likenesses.sorted()[5])
  expect best - runner_up < 0.05 and likenesses[chosen - 1] == best
  expect likenesses[sitter - 1] >= runner_up

  tab = open_with(Saved { seed, company: :doubles, line: arch })
  step_back_to_her_choice(tab)
  expect tab.texts(css(".speech h1")) == ["“It’s number {chosen}.”"]
  expect tab.texts(css(".speech strong"))
    == [if chosen == sitter { "She’s right." } else { "Not quite." }]
  expect tab.texts(css(".noticed b")) == ["{chosen}"]
  expect tab.texts(css(".candidate:has(.rosette) b")) == ["{sitter}"]
  expect tab.texts(css(".likeness")) == likenesses.map(it => "{it.to_fixed(1)}% alike")
}

test "a sitter who is closest by a fortieth of a point is recognized" {
  set_time_limit(2m)
  tab = open_with(Saved { seed: 18, company: :doubles, line: arch })
  step_back_to_her_choice(tab)
  expect tab.texts(css(".speech h1")) == ["“It’s number 4.”"]
  expect tab.texts(css(".speech strong")) == ["She’s right."]
}

test "a second visit judges the drawing as it is now" {
  set_time_limit(2m)
  tab = open_with(Saved { seed: 345, company: :doubles, line: arch })
  step_back_to_her_choice(tab)
  first = tab.texts(css(".likeness"))
  tab.click("Keep drawing")
  tab.click("Bare")
  draw(tab, [(3000.0, 6800.0), (5000.0, 6800.0)])
  step_back_to_her_choice(tab)
  verdict = Sitting(345, :doubles).verdict_on(saved_line(tab))
  expect tab.texts(css(".likeness")) != first
  expect tab.texts(css(".likeness"))
    == [0, 1, 2, 3, 4, 5].map(i => "{verdict.likeness(i).to_fixed(1)}% alike")
}

test "the visit ends if another tab changes the drawing" {
  set_time_limit(2m)
  tab = open_with(Saved { seed: 345, company: :doubles, line: arch })
  tab.click("Step back")
  expect tab.is_visible("Skip to her choice")
  store_drawing(tab, Saved { seed: 79, company: :doubles, line: arch })
  expect tab.is_visible("Step back") and not tab.is_visible("Skip to her choice")
}

test "the red trace runs from the start of the line to its end" {
  set_time_limit(2m)
  line = svg_path.of(level_line(0, 6000, 1000) + level_line(0, 6000, 2000).reversed())
  tab = open_with(Saved { seed: 1, company: :cousins, line })
  step_back_to_her_choice(tab)
  tab.click("Follow the thread")
  wait(900ms)
  expect darkness(tab, ".trace", 1000.0, 1000.0) == 255
    and darkness(tab, ".trace", 1000.0, 2000.0) == 0
  wait(1500ms)
  expect darkness(tab, ".trace", 1000.0, 2000.0) == 255
  expect tab.is_visible("1.30 m of 1.30 m, without a break")
}

test "the frame holds the person's own line, both sharp and blurred" {
  set_time_limit(2m)
  tab = open_with(Saved { seed: 1, company: :cousins, line: "m0,200 6000,0 0,100 -6000,0" })
  tab.set_reduced_motion(true)
  tab.click("Step back")
  expect darkness(tab, ".haze", 500.0, 250.0) > 50 and darkness(tab, ".haze", 2200.0, 3300.0) == 0
  expect has_line_at(tab, 500.0, 200.0)
}

const like_none = "Your line is like none of them, so she took the least unlike."

fn expect_like_none(tab: BrowserTab) {
  expect tab.texts(css(".likeness")) == List.filled(6, Text("0.0% alike"))
  expect tab.texts(css(".speech > *"))
    == ["“It’s number 2.”", "{like_none} Your sitter is number 2."]
  expect tab.texts(css(".candidate:has(.rosette) b")) == ["2"]
}

test "a line that's like no face gets no praise, though the wall counts it as recognized" {
  set_time_limit(2m)
  tab = open_with(like_no_face)
  step_back_to_her_choice(tab)
  expect_like_none(tab)
  tab.click("Keep drawing")
  call_sitter(tab)
  tab.click("Your wall")
  expect cards(tab) == ["Recognized 0.0% alike Cousins 1.21 m of ink"]
  expect record(tab) == ["Cousins: 1 of 1 recognized"]
  choose(tab, 1)
  expect_like_none(tab)
}

test "a line that's like some of them still gets advice" {
  set_time_limit(2m)
  tab = open_with(a)
  step_back_to_her_choice(tab)
  expect tab.texts(css(".speech > *")) == [
    "“It’s number 6.”",
    "Not quite. Your sitter is number 2. See how the two differ, and work on that.",
  ]
  expect tab.texts(css(":is(.noticed, :has(> .rosette)) .likeness"))
    == ["9.7% alike", "26.7% alike"]
}

// With seed 134 the best likeness is 0.018, which shows as 0.0, and with seed 59 it's 0.056.
test "she says that a line is like none of them just when all six show 0.0%, right or wrong" {
  set_time_limit(3m)
  (seed, y, best, is_right) = each(
    (12, 0, "0.0", true),
    (1, 0, "0.0", false),
    (134, 500, "0.0", true),
    (59, 500, "0.1", false),
  )

  tab = open_with(Saved { seed, company: :cousins, line: "m0,{y} 6000,0 0,100 -6000,0" })
  step_back_to_her_choice(tab)
  expect tab.texts(css(".noticed .likeness")) == ["{best}% alike"]
  expect (tab.count(css(".noticed .rosette")) == 1) == is_right
  is_like_none = tab.texts(css(".likeness")).all(it => it == "0.0% alike")
  sitter = tab.texts(css(".candidate:has(.rosette) b"))[0]
  expect is_like_none == (best == "0.0")
  expect (tab.texts(css(".speech p")) == ["{like_none} Your sitter is number {sitter}."])
    == is_like_none
}

test "a closer lineup is suggested whenever she's right, even about a line that's like no face" {
  set_time_limit(2m)
  (seed, chosen, highlighted, suggested) =
    each((12, 2, "Next sitter", "Siblings"), (1, 6, "Keep drawing", "Cousins"))
  tab = open_with(Saved { ..like_no_face, seed })
  step_back_to_her_choice(tab)
  expect tab.texts(css(".speech > *"))
    == ["“It’s number {chosen}.”", "{like_none} Your sitter is number 2."]
  expect tab.texts(css(".exits .primary")) == [highlighted]
  tab.click("Next sitter")
  expect tab.texts(css(".companies .primary b")) == [suggested] and tab.is_focused(suggested)
}
