// Moves drawings between the easel and the wall. The wall leaves out whatever is on the easel, so
// nothing that's done to a drawing's stored copies shows until the one save that replaces it there.
// A crash or another tab can cut in at any step, and each drawing is still in one place.
import ./hooks
import ./rack
import ./refusal
import ./sitting { Company, least_ink }
import ./studio
import ./visit

// What becomes of the drawing on the easel when another takes its place.
pub type Fate = hung | dropped | blank

pub live fate: Fate = if studio.thread.ink >= least_ink {
  :hung
} else if studio.thread.points.is_empty() and studio.cleared is none {
  :blank
} else {
  :dropped
}

pub fn call_new_sitter(company: Company) {
  if not await put_away() { return }
  if @fate is :hung {
    if not studio.swap_for(studio.new_sitter(company)) { return refuse_unless_overtaken() }
  } else {
    studio.start_afresh(company)
  }

  visit.leave()
}

// Stores the easel's drawing if it's to be hung, and removes its older copies. Gives true if the
// same drawing is still on the easel, and can now be replaced.
fn put_away() -> Bool {
  studio.finish_gesture()
  (drawing, id) = (studio.on_easel(), copy studio.id)
  listed = await rack.list()
  if studio.on_easel() != drawing { return false }
  copies = (listed else []).filter(it => it.id == id)
  if @fate is not :hung and copies.is_empty() { return true }

  // This finds out if another tab has changed the easel, or has hung a later line.
  if not studio.save() {
    refuse_unless_overtaken()
    return false
  }

  is_stored = if @fate is :hung {
    listed is some(stored) and await rack.put(hooks.next_hook(stored, id), drawing)
  } else {
    true
  }

  if not (is_stored and await rack.remove(copies)) {
    refusal.tell(:storing)
    return false
  }

  studio.on_easel() == drawing
}

fn refuse_unless_overtaken() {
  if studio.has_failed_to_save { refusal.tell(:storing) }
}
