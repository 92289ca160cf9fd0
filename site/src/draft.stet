// The drawing that's on the easel, with its steps to undo.
import json
import extra/undo
import ./saved { Saved }
import ./sitting { Company }
import ./svg_path
import ./thread { Thread }

const most_steps = 40

pub type Draft {
  pub readonly id: Text,
  pub readonly seed: Int,
  pub readonly company: Company,
  pub thread: Thread,
  history: undo.History<Thread>,
  // While a step is under way, this is the line as it was before.
  pub readonly before_step: Thread? = none,
}

// Of all the steps to undo, only a Clear is saved.
pub fn Draft.of(drawing: Saved) -> Draft {
  id = drawing.id else panic("a drawing is given its id before it's opened")
  thread =
    drawing.thread() else panic("a drawing is either blank or has come through Saved.from_text")
  var history = undo.History<Thread>.new(max_steps: most_steps)
  if drawing.cleared_thread() is some(line) { history.record(line) }
  Draft { id, seed: drawing.seed, company: drawing.company, thread, history }
}

pub fn Draft.to_saved(self) -> Saved {
  Saved {
    seed: @seed,
    company: @company,
    line: svg_path.of(@thread.points),
    cleared: @cleared().map(it => json.encode_raw(svg_path.of(it.points))),
    id: @id,
  }
}

// Only Clear leads from a line to a blank sheet, so the step before a blank sheet is what it took.
pub fn Draft.cleared(self) -> Thread? {
  if not @thread.points.is_empty() { return none }
  var history = copy @history, thread = copy @thread
  if history.undo(edit thread) { thread } else { none }
}

pub fn Draft.can_undo(self) -> Bool { @history.can_undo() or @before_step is not none }

pub fn Draft.can_redo(self) -> Bool { @history.can_redo() }

pub fn Draft.undo(edit self) { @history.undo(edit @thread) }

pub fn Draft.redo(edit self) { @history.redo(edit @thread) }

pub fn Draft.clear(edit self) { @history.change(edit @thread, it => it.clear()) }

// All that's done to the thread between these two is one step to undo, unless it changes nothing.
pub fn Draft.begin_step(edit self) { @before_step = @thread }

pub fn Draft.end_step(edit self) {
  before = @before_step.take() else return
  if before != @thread { @history.record(before) }
}
