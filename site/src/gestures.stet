// What the hand is doing to the line, with which tool, and what the page has to say about it.
import ./geometry { Point, squared_distance, units_per_centimeter }
import ./pace { Deed, Pace }
import ./pen { Progress }
import ./pull { Pull }
import ./slack { Push }
import ./stroke { Nib, Stroke }
import ./studio
import ./vector { Vector }

pub type Tool = pen | slack | pull
pub type Gesture = resting | drawing(Stroke) | aiming(from: Point) | pushing(Push) | pulling(Pull)

// What the page last had to tell the person about their drawing.
pub type Notice = quiet | blocked | dry | pushed(ink: Int) | wound_back(ink: Int) | stuck | missed

pub var tool = Tool.pen
pub var nib = Nib.guided
pub var gesture = Gesture.resting
var pace = Pace(0)
pub var notice = Notice.quiet

// Where the pointer is, while it's over the sheet.
pub var hand: Point? = none

// Nothing else adds to the line while slack is being pushed.
tested claim if @gesture is :pushing(_) and studio.draft.before_step is some(before) {
  studio.draft.thread.ink <= before.ink
}

// Undo and Escape both go back to the line that a pull is bent from.
tested claim if @gesture is :pulling(pull) { studio.draft.before_step == pull.original }

pub fn choose_tool(choice: Tool) {
  finish()
  @tool = choice
}

pub fn choose_nib(choice: Nib) {
  choose_tool(:pen)
  @nib = choice
}

// Each `time` is the stamp on the event.
pub fn press(point: Point, time: F64) {
  finish()
  @hand = point
  match @tool {
    :pen => begin(:drawing(Stroke(studio.draft.thread, @nib, point)), time)
    :slack => @gesture = :aiming(point)
    :pull => if Pull.of(studio.draft.thread, point) is some(pull) {
      begin(:pulling(pull), time)
    } else {
      @notice = :missed
    }
  }
}

// The hand may be off the sheet. Only a pull follows it there, since what it holds may lag behind.
pub fn move_hand(place: Vector, time: F64) {
  @hand = place.point()
  if @gesture is :drawing(_) { @pace.move(place.point(), whole_ms(time)) }
  if edit @gesture is :pulling(pull) {
    report(studio.change_line(it => pull.lead_to(place, edit it)))
  }
}

pub live is_pressing = match @gesture {
  :drawing(stroke) => stroke.is_held and not @pace.is_lifting()
  :aiming(_) | :pulling(_) => true
  :resting | :pushing(_) => false
}

pub fn withdraw_hand() { @hand = none }

// Where slack would go if the hand let go now. It's none while the hand is still near the start.
pub live destination = if @gesture is :aiming(from)
    and @hand is some(hand)
    and squared_distance(from, hand) > 250 * 250 {
  some(hand)
} else {
  none
}

pub fn release(time: F64) {
  if @gesture is :drawing(_) { @pace.lift(whole_ms(time)) }
  if @gesture is :aiming(from) {
    begin(:pushing(Push(studio.draft.thread, from, @destination)), time)
  }

  if @gesture is :pulling(_) { end() }
}

// What has been drawn or pulled stays, but a push that's only being aimed is called off.
pub fn interrupt() {
  for motion in @pace.take_motions() { play(motion.deed) }
  play(:lift)
  if @gesture is :aiming(_) { @gesture = :resting }
  if @gesture is :pulling(_) { end() }
}

// This puts back a line that's being pulled. Any other gesture just stops.
pub fn call_off() {
  if @gesture is :pulling(pull) { studio.change_line(it => it = copy pull.original) }
  finish()
}

// Lets the pen catch up at once, or cuts a push short, so that something else can be done.
pub fn finish() {
  interrupt()
  while @gesture is :drawing(_) { tick() }
  end()
  @notice = :quiet
}

// The drawing has been replaced, so nothing of a gesture that's under way may reach it.
pub fn abandon() {
  @gesture = :resting
  @tool = :pen
  @notice = :quiet
}

fn begin(take gesture: Gesture, time: F64) {
  studio.begin_step()
  @gesture = gesture
  @pace = Pace(whole_ms(time))
}

fn whole_ms(time: F64) -> Int {
  time.round().to_int() else panic("the browser's times are finite")
}

fn end() {
  @gesture = :resting
  studio.end_step()
}

fn play(deed: Deed) {
  match deed {
    :tick => tick()
    :move(point) => if edit @gesture is :drawing(stroke) { stroke.lead_to(point) }
    :lift => if edit @gesture is :drawing(stroke) { stroke.release() }
  }
}

fn tick() {
  face = studio.face
  var is_over = false
  match edit @gesture {
    :drawing(stroke) => {
      report(studio.change_line(it => stroke.tick(edit it, face)))
      is_over = stroke.is_over()
    }
    :pushing(push) => {
      studio.change_line(it => push.tick(edit it, face))
      is_over = push.is_over()
      if is_over { @notice = outcome_of(push) }
    }
    :resting | :aiming(_) | :pulling(_) => {}
  }

  if is_over { end() }
}

fn outcome_of(push: Push) -> Notice {
  ink = push.delivered(studio.draft.thread)
  if ink < units_per_centimeter { return :stuck }
  if push.to is none { :wound_back(ink) } else { :pushed(ink) }
}

fn report(progress: Progress) {
  match progress {
    :blocked => @notice = :blocked
    :dry => @notice = :dry
    :moved | :slipped => @notice = :quiet
    :arrived => {}
  }
}

live is_ticking = @gesture is :drawing(_) | :pushing(_)
live is_changing = @is_ticking or @gesture is :pulling(_)

// One stroke can be the whole portrait.
task save_as_it_goes {
  run while @is_changing

  loop {
    await sleep(2s)
    studio.save()
  }
}

// A hidden page gets no frames to finish a gesture in, and may never be shown again.
task finish_on_leaving {
  run while @is_changing

  await Window.wait_for(["visibilitychange", "pagehide"])
  finish()
}

task keep_time {
  run while @is_ticking

  loop {
    now = await Window.next_frame()
    for deed in @pace.frame(whole_ms(now)) { play(deed) }
  }
}
