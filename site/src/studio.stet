// The state of the studio: who's sitting, the drawing so far, and what the hand is doing to it.
import ./geometry { Point }
import ./pen { Progress }
import ./portrait
import ./sitting { Company, Sitting }
import ./stroke { Nib, Stroke }
import ./thread { Thread }

const tick_ms = 16.0

pub type Gesture = resting | drawing(Stroke)

// What the page last had to tell the person about their drawing.
pub type Notice = quiet | blocked | dry

pub var company = Company.neighbors
pub var seed = Random.below(1_000_000_000)
pub live sitting = Sitting(@seed, @company)
pub live face = portrait.paint(@sitting.face(), 240)

pub var thread = Thread(@sitting.allowance(@company))
pub var nib = Nib.guided
pub var gesture = Gesture.resting
pub var notice = Notice.quiet

// Where the pointer is, while it's over the sheet.
pub var hand: Point? = none

pub fn choose_nib(choice: Nib) {
  finish_gesture()
  @nib = choice
  @notice = :quiet
}

pub fn press(point: Point) {
  finish_gesture()
  @hand = point
  @notice = :quiet
  @gesture = :drawing(Stroke(@thread, @nib, point))
}

pub fn move_hand(point: Point) {
  @hand = point
  if edit @gesture is :drawing(stroke) { stroke.lead_to(point) }
}

pub fn withdraw_hand() { @hand = none }

pub fn release() {
  if edit @gesture is :drawing(stroke) { stroke.release() }
}

// Lets the pen catch up at once, so that something else can be done to the drawing.
fn finish_gesture() {
  release()
  while @gesture is :drawing(_) { tick() }
}

fn tick() {
  if edit @gesture is :drawing(stroke) {
    progress = stroke.tick(edit @thread, @face)
    is_over = stroke.is_over()
    report(progress)
    if is_over { @gesture = :resting }
  }
}

fn report(progress: Progress) {
  match progress {
    :blocked => @notice = :blocked
    :dry => @notice = :dry
    :moved => @notice = :quiet
    :arrived => {}
  }
}

// The line grows at the same pace on any screen, unless the device can't keep up.
task keep_time {
  run while @gesture is not :resting

  var last_frame = await Window.next_frame(), owed = 0.0
  loop {
    now = await Window.next_frame()
    owed = min(owed + now - last_frame, 2.0 * tick_ms)
    last_frame = now
    if owed >= tick_ms {
      tick()
      owed -= tick_ms
    }
  }
}
