// Keeps time for a gesture. Its ticks are counted from when it began, and each of the hand's
// motions takes its place among them by when it happened. So frames only decide when the work is
// done. Curls feed on each other, and a tick more or less between two motions can decide if they
// catch.
//
// Times are in milliseconds, on the clock that the browser stamps its events and frames with.
import ./geometry { Point }

const tick_ms = 16

// At 30 frames a second, a frame has two ticks and sometimes three.
const most_ticks = 3

pub type Deed = tick | move(Point) | lift
pub data Motion { time: Int, deed: Deed }

pub type Pace {
  last_tick: Int,
  // This is what the hand has done since the last frame.
  motions: List<Motion> = [],
}
  claim every motion in @motions { motion.deed is not :tick }

pub fn Pace.new(start: Int) -> Pace { Pace { last_tick: start } }

pub fn Pace.move(edit self, to: Point, time: Int) {
  @motions.push(Motion { time, deed: :move(to) })
}

pub fn Pace.lift(edit self, time: Int) { @motions.push(Motion { time, deed: :lift }) }

pub fn Pace.is_lifting(self) -> Bool { @motions.any(it => it.deed is :lift) }

// Gives up what the hand has done, without waiting for a frame.
pub fn Pace.take_motions(edit self) -> List<Motion> { replace(edit @motions, []) }

// What to do in a frame, in order.
pub fn Pace.frame(edit self, now: Int) -> List<Deed> {
  spec ticks = result.count(it => it is :tick)
  spec waited = now - old @last_tick

  // However late a frame is, it does a bounded amount of work, and leaves none owing.
  claim ticks <= 3 and now - 16 < @last_tick <= now

  // So if the next frame comes within a thirtieth of a second, no time is lost.
  claim if 0 <= waited < 16 + 34 {
    ticks == waited / 16 and @last_tick == old @last_tick + 16 * ticks
  }

  // Nothing that the hand did is dropped, put out of order or kept waiting.
  claim result.filter(it => it is not :tick) == (old @motions).map(it => it.deed)
  claim @motions.is_empty()

  // A press can be stamped later than the frame that follows it.
  @last_tick = min(@last_tick, now)

  // On a device that has fallen further behind than this, catching up would slow it down more.
  if (now - @last_tick) / tick_ms > most_ticks { @last_tick = now - tick_ms }

  spec start = @last_tick
  var deeds = List<Deed>()
  motions = @take_motions()
  for i, motion in motions {
    invariant @last_tick == start + 16 * deeds.count(it => it is :tick) and @last_tick <= now
    invariant deeds.filter(it => it is not :tick) == motions[..i].map(it => it.deed)

    @tick_until(min(motion.time, now), edit deeds)
    deeds.push(motion.deed)
  }

  @tick_until(now, edit deeds)
  deeds
}

fn Pace.tick_until(edit self, time: Int, edit deeds: List<Deed>) {
  while @last_tick + tick_ms <= time {
    invariant @last_tick - old @last_tick
      == 16 * (deeds.count(it => it is :tick) - (old deeds).count(it => it is :tick))
    invariant deeds.filter(it => it is not :tick) == (old deeds).filter(it => it is not :tick)

    @last_tick += tick_ms
    deeds.push(:tick)
  }
}
