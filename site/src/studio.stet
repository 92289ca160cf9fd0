// The state of the studio: who's sitting, the drawing so far, and what the hand is doing to it.
import json
import page
import extra/undo
import ./easel_store { Saving }
import ./geometry { Point, squared_distance }
import ./pace { Deed, Pace }
import ./pen { Progress }
import ./portrait
import ./pull { Pull }
import ./saved { Saved }
import ./sitting { Company, Sitting }
import ./slack { Push }
import ./stroke { Nib, Stroke }
import ./svg_path
import ./thread { Thread }
import ./vector { Vector }
import ./visit

pub type Tool = pen | slack | pull
pub type Gesture = resting | drawing(Stroke) | aiming(from: Point) | pushing(Push) | pulling(Pull)

// What the page last had to tell the person about their drawing.
pub type Notice = quiet | blocked | dry | pushed(ink: Int) | wound_back(ink: Int) | stuck | missed

const most_seeds = 1_000_000_000

live store = easel_store.connect(on.outside_change: follow_another_tab())
pub live has_saved_work = @store.has_any_work
pub live is_unreadable = @store.is_unreadable

var first_opened = drawing_to_open()
pub var id = id_of(@first_opened)
pub var company = @first_opened.company
var seed = @first_opened.seed
pub live sitting = Sitting(@seed, @company)
pub live face = portrait.paint(@sitting.face(), 240)

pub var thread = thread_of(@first_opened)
pub var tool = Tool.pen
pub var nib = Nib.guided
pub var gesture = Gesture.resting
var pace = Pace(0)
pub var notice = Notice.quiet

// Undo, a new sitter and another tab all replace the thread, and it has to be this sitter's.
live allowance = @sitting.allowance(@company)
tested claim @thread.allowance == @allowance and @thread.limit == @allowance

// Nothing else adds to the line while slack is being pushed.
tested claim if @gesture is :pushing(_) and @before_gesture is some(before) {
  @thread.ink <= before.ink
}

// Undo and Escape both go back to the line that a pull is bent from.
tested claim if @gesture is :pulling(pull) { @before_gesture == pull.original }

// Where the pointer is, while it's over the sheet.
pub var hand: Point? = none

// Each gesture that changes the line is one step to undo.
var history = history_of(@first_opened)
var before_gesture: Thread? = none
pub live can_undo = @history.can_undo() or @before_gesture is not none
pub live can_redo = @history.can_redo()

// Only Clear leads from a line to a blank sheet, so the step before a blank sheet is what it took.
live is_blank = @thread.points.is_empty()
pub live cleared = if @is_blank { after_undo(copy @history, copy @thread) } else { none }

pub fn choose_tool(choice: Tool) {
  finish_gesture()
  @tool = choice
}

pub fn choose_nib(choice: Nib) {
  choose_tool(:pen)
  @nib = choice
}

pub fn go_back() {
  finish_gesture()
  @history.undo(edit @thread)
  save()
}

pub fn go_forward() {
  finish_gesture()
  @history.redo(edit @thread)
  save()
}

pub fn clear_sheet() {
  finish_gesture()
  @history.change(edit @thread, it => it.clear())
  save()
}

pub fn new_sitter(company: Company) -> Saved {
  Saved { seed: Random.below(most_seeds), company, id: page.uuid() }
}

// This works even if nothing can be saved, so it's only for a drawing that's to be dropped.
pub fn start_afresh(company: Company) {
  open(new_sitter(company))
  save()
}

// Puts another drawing on the easel, but only if that can be saved.
pub fn swap_for(next: Saved) -> Saving {
  saving = @store.write(next)
  if saving is :done { open(next) }

  // A slot holds on to what it failed to save, so it's given back what's still on the easel.
  if saving is :refused { save() }
  saving
}

pub fn on_easel() -> Saved {
  Saved {
    seed: @seed,
    company: @company,
    line: svg_path.of(@thread.points),
    cleared: @cleared.map(it => json.encode_raw(svg_path.of(it.points))),
    id: @id,
  }
}

pub fn save() -> ignorable Saving { @store.write(on_easel()) }

// Until the easel is next saved, the browser has a spare copy of a drawing that was wiped from it,
// which a reload may bring back.
pub fn give_up_lost_drawing() {
  if not @store.has_drawing { save() }
}

// Every tab shows the same drawing, so that one that was left open can't overwrite newer work.
fn follow_another_tab() {
  visit.leave()
  open(drawing_to_open())
}

fn drawing_to_open() -> Saved { @store.read().drawing_to_open() else new_sitter(:neighbors) }

fn id_of(drawing: Saved) -> Text {
  drawing.id else panic("a drawing is given its id before it opens")
}

fn open(drawing: Saved) {
  @id = id_of(drawing)
  @seed = drawing.seed
  @company = drawing.company
  @thread = thread_of(drawing)
  @gesture = :resting
  @before_gesture = none
  @history = history_of(drawing)
  @tool = :pen
  @notice = :quiet
}

fn thread_of(drawing: Saved) -> Thread {
  drawing.thread() else panic("a drawing is either blank or has come through Saved.from_text")
}

// Of all the steps to undo, only a Clear is saved.
fn history_of(drawing: Saved) -> undo.History<Thread> {
  var steps = undo.History<Thread>.new(max_steps: 40)
  if drawing.cleared_thread() is some(line) { steps.record(line) }
  steps
}

// What Undo would leave on the sheet, if there's a step to undo.
fn after_undo(take history: undo.History<Thread>, take thread: Thread) -> Thread? {
  if history.undo(edit thread) { thread } else { none }
}

// Each `time` is the stamp on the event.
pub fn press(point: Point, time: F64) {
  finish_gesture()
  @hand = point
  match @tool {
    :pen => begin(:drawing(Stroke(@thread, @nib, point)), time)
    :slack => @gesture = :aiming(point)
    :pull => if Pull.of(@thread, point) is some(pull) {
      begin(:pulling(pull), time)
    } else {
      @notice = :missed
    }
  }
}

// The hand may be off the sheet. Only a pull follows it there, since what it holds may lag behind.
pub fn move_hand(place: Vector, time: F64) {
  @hand = place.point()
  if @gesture is :drawing(_) { @pace.move(place.point(), whole_ms(time)) }
  if edit @gesture is :pulling(pull) { report(pull.lead_to(place, edit @thread)) }
}

pub live is_pressing = match @gesture {
  :drawing(stroke) => stroke.is_held and not @pace.is_lifting()
  :aiming(_) | :pulling(_) => true
  :resting | :pushing(_) => false
}

pub fn withdraw_hand() { @hand = none }

// Where slack would go if the hand let go now. It's none while the hand is still near the start.
pub live destination = if @gesture is :aiming(from)
    and @hand is some(hand)
    and squared_distance(from, hand) > 250 * 250 {
  some(hand)
} else {
  none
}

pub fn release(time: F64) {
  if @gesture is :drawing(_) { @pace.lift(whole_ms(time)) }
  if @gesture is :aiming(from) { begin(:pushing(Push(@thread, from, @destination)), time) }
  if @gesture is :pulling(_) { end_gesture() }
}

// What has been drawn or pulled stays, but a push that's only being aimed is called off.
pub fn interrupt() {
  for motion in @pace.take_motions() { play(motion.deed) }
  play(:lift)
  if @gesture is :aiming(_) { @gesture = :resting }
  if @gesture is :pulling(_) { end_gesture() }
}

// This puts back a line that's being pulled. Any other gesture just stops.
pub fn call_off() {
  if @gesture is :pulling(pull) { @thread = pull.original }
  finish_gesture()
}

// Lets the pen catch up at once, or cuts a push short, so that something else can be done.
pub fn finish_gesture() {
  interrupt()
  while @gesture is :drawing(_) { tick() }
  end_gesture()
  @notice = :quiet
}

fn begin(take gesture: Gesture, time: F64) {
  @before_gesture = @thread
  @gesture = gesture
  @pace = Pace(whole_ms(time))
}

fn whole_ms(time: F64) -> Int {
  time.round().to_int() else panic("the browser's times are finite")
}

fn end_gesture() {
  @gesture = :resting
  before = @before_gesture.take() else return
  if before != @thread { @history.record(before) }
  save()
}

fn play(deed: Deed) {
  match deed {
    :tick => tick()
    :move(point) => if edit @gesture is :drawing(stroke) { stroke.lead_to(point) }
    :lift => if edit @gesture is :drawing(stroke) { stroke.release() }
  }
}

fn tick() {
  var is_over = false
  match edit @gesture {
    :drawing(stroke) => {
      report(stroke.tick(edit @thread, @face))
      is_over = stroke.is_over()
    }
    :pushing(push) => {
      push.tick(edit @thread, @face)
      is_over = push.is_over()
      if is_over { @notice = outcome_of(push) }
    }
    :resting | :aiming(_) | :pulling(_) => {}
  }

  if is_over { end_gesture() }
}

fn outcome_of(push: Push) -> Notice {
  ink = push.delivered(@thread)
  if ink < 100 { return :stuck }
  if push.to is none { :wound_back(ink) } else { :pushed(ink) }
}

fn report(progress: Progress) {
  match progress {
    :blocked => @notice = :blocked
    :dry => @notice = :dry
    :moved | :slipped => @notice = :quiet
    :arrived => {}
  }
}

live is_ticking = @gesture is :drawing(_) | :pushing(_)
live is_changing = @is_ticking or @gesture is :pulling(_)

// One stroke can be the whole portrait.
task save_as_it_goes {
  run while @is_changing

  loop {
    await sleep(2s)
    save()
  }
}

// A hidden page gets no frames to finish a gesture in, and may never be shown again.
task finish_on_leaving {
  run while @is_changing

  await Window.wait_for(["visibilitychange", "pagehide"])
  finish_gesture()
}

task keep_time {
  run while @is_ticking

  loop {
    now = await Window.next_frame()
    for deed in @pace.frame(whole_ms(now)) { play(deed) }
  }
}
