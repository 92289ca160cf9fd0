// The state of the studio: who's sitting, and the drawing so far. Each step is saved as it ends.
import page
import ./draft { Draft }
import ./easel_store { Saving }
import ./gestures
import ./painter
import ./saved { Saved }
import ./sitting { Company, Sitting }
import ./thread { Thread }
import ./visit

const most_seeds = 1_000_000_000

live store = easel_store.connect(on.outside_change: follow_another_tab())
pub live has_saved_work = @store.has_any_work
pub live is_unreadable = @store.is_unreadable

// The thread has no live value of its own, since that would compare the whole line at every move.
pub var draft = Draft.of(drawing_to_open())
pub live id = @draft.id
pub live cleared = @draft.cleared()
pub live can_undo = @draft.can_undo()
pub live can_redo = @draft.can_redo()

// The sitting doesn't read the draft itself, or the face would be painted again at every stroke.
live seed = @draft.seed
pub live company = @draft.company
pub live sitting = Sitting(@seed, @company)
pub live face = painter.paint(@sitting.face(), 240)

// Undo, a new sitter and another tab all replace the thread, and it has to be this sitter's.
live allowance = @sitting.allowance(@company)
tested claim @draft.thread.allowance == @allowance and @draft.thread.limit == @allowance

// A gesture changes the line between these two, and that's one step to undo.
pub fn begin_step() { @draft.begin_step() }

pub fn change_line<R>(change: fn(edit Thread) -> R) -> R { change(edit @draft.thread) }

pub fn end_step() {
  if @draft.before_step is none { return }
  @draft.end_step()
  save()
}

pub fn go_back() {
  gestures.finish()
  @draft.undo()
  save()
}

pub fn go_forward() {
  gestures.finish()
  @draft.redo()
  save()
}

pub fn clear_sheet() {
  gestures.finish()
  @draft.clear()
  save()
}

pub fn on_easel() -> Saved { @draft.to_saved() }

pub fn save() -> ignorable Saving { @store.write(on_easel()) }

pub fn save_if_missing() {
  if not @store.has_drawing { save() }
}

pub fn new_sitter(company: Company) -> Saved {
  Saved { seed: Random.below(most_seeds), company, id: page.uuid() }
}

// This works even if nothing can be saved, so it's only for a drawing that's to be dropped.
pub fn start_afresh(company: Company) {
  open(new_sitter(company))
  save()
}

// Puts another drawing on the easel, but only if that can be saved.
pub fn swap_for(next: Saved) -> Saving {
  saving = @store.write(next)
  if saving is :done { open(next) }

  // A slot holds on to what it failed to save, so it's given back what's still on the easel.
  if saving is :refused { save() }
  saving
}

// Every tab shows the same drawing, so that one that was left open can't overwrite newer work.
fn follow_another_tab() {
  visit.leave()
  open(drawing_to_open())
}

fn drawing_to_open() -> Saved { @store.read().drawing_to_open() else new_sitter(:neighbors) }

fn open(drawing: Saved) {
  @draft = Draft.of(drawing)
  gestures.abandon()
}
