import ./helpers { at, flat_gray }
import ./stroke { Nib, Stroke }
import ./thread { Thread }

// These are the times between frames on a screen that shows 30 a second or more, steadily or not.
type Gap = Int where 1 <= it <= 34
type Gaps = List<Gap> where 1 <= it.size <= 6

type Pause = Int where 0 <= it <= 120
type Moves = List<(Pause, Point)> where it.size <= 8

const press_time = 1000

// A hand that pauses before each of its moves, and lifts a tenth of a second after the last.
fn hand_of(moves: [(Pause, Point)]) -> List<Motion> {
  var hand = List<Motion>(), time = press_time
  for (pause, place) in moves {
    time += pause
    hand.push(Motion { time, deed: :move(place) })
  }

  hand.push(Motion { time: time + 100, deed: :lift })
  hand
}

// What the pen is told until the hand lifts, on a screen whose frames are these gaps apart.
fn on_screen(hand: [Motion], gaps: [Int]) -> List<Deed> {
  var pace = Pace(press_time), deeds = List<Deed>(), now = press_time
  loop {
    for gap in gaps {
      for motion in hand.filter(it => now <= it.time < now + gap) {
        if motion.deed is :move(to) { pace.move(to, motion.time) } else { pace.lift(motion.time) }
      }

      now += gap
      for deed in pace.frame(now) {
        deeds.push(deed)
        if deed is :lift { return deeds }
      }
    }
  }
}

// The same with no screen at all, a millisecond at a time.
fn with_no_screen(hand: [Motion]) -> List<Deed> {
  var deeds = List<Deed>()
  for time in press_time..=hand[hand.size - 1].time {
    if time > press_time and (time - press_time) % 16 == 0 { deeds.push(:tick) }
    for motion in hand.filter(it => it.time == time) { deeds.push(motion.deed) }
  }

  deeds
}

test "from 30 frames a second up, the screen has no say in what the pen is told" (
  moves: Moves,
  gaps: Gaps,
) {
  expect on_screen(hand_of(moves), gaps) == with_no_screen(hand_of(moves))
}

test "on any screen, the pen is told of each of the hand's motions, in order" (
  moves: Moves,
  gap: u16,
) {
  expect on_screen(hand_of(moves), [Int(gap) + 1]).filter(it => it is not :tick)
    == hand_of(moves).map(it => it.deed)
}

fn line_left(nib: Nib, deeds: [Deed]) -> Thread {
  var thread = Thread(100_000)
  var stroke = Stroke(thread, nib, at(1000, 2000))
  for deed in deeds {
    match deed {
      :tick => _ = stroke.tick(edit thread, flat_gray(0.6))
      :move(to) => stroke.lead_to(to)
      :lift => stroke.release()
    }
  }

  thread
}

// At about a centimeter in 100 ms, a tick or two decides whether the freehand nib's curls catch.
test "a steady hand leaves the very same line at 30, 45, 60 and 120 frames a second" {
  set_time_limit(2m)
  (nib, pause) = (each(Nib.freehand, Nib.guided), each(40, 100, 120))
  hand = hand_of(List.filled_by(12, i => (Pause(pause), at(geometry.X(1100 + 100 * i), 2000))))
  at_sixty = line_left(nib, on_screen(hand, [17, 16, 17]))
  expect at_sixty.ink > 1200
  for gaps in [[33, 34, 33], [22, 22, 23], [8, 9, 8]] {
    expect line_left(nib, on_screen(hand, gaps)) == at_sixty
  }
}
