// Keeps time for a gesture, which goes forward in ticks. Times are in milliseconds, on the clock
// that the browser stamps its events and frames with.
import ./geometry { Point }

const tick_ms = 16

pub type Deed = tick | move(Point) | lift
pub data Beat { time: Int, deed: Deed }

pub type Pace {
  last_frame: Int? = none,
  owed: Int = 0,
  // This is what the hand has done since the last frame.
  motions: List<Beat> = [],
}

pub fn Pace.new(_start: Int) -> Pace { Pace {} }

pub fn Pace.move(edit self, to: Point, time: Int) { @motions.push(Beat { time, deed: :move(to) }) }

pub fn Pace.lift(edit self, time: Int) { @motions.push(Beat { time, deed: :lift }) }

pub fn Pace.is_lifting(self) -> Bool { @motions.any(it => it.deed is :lift) }

// Gives up what the hand has done, without waiting for a frame.
pub fn Pace.take_motions(edit self) -> List<Beat> { replace(edit @motions, []) }

// What to do in a frame, in order. It has at most one tick.
pub fn Pace.frame(edit self, now: Int) -> List<Beat> {
  var beats = @take_motions()
  @owed = min(@owed + now - (@last_frame else now), 2 * tick_ms)
  @last_frame = now
  if @owed >= tick_ms {
    beats.push(Beat { time: now, deed: :tick })
    @owed -= tick_ms
  }

  beats
}
