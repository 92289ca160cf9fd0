// Moves drawings between the easel and the wall. The wall leaves out whatever is on the easel, so
// nothing that's done to a drawing's stored copies shows until the one save that replaces it there.
// A crash or another tab can cut in at any step, and each drawing is still in one place.
import ./easel_store
import ./gestures
import ./hooks { Hook }
import ./rack
import ./refusal
import ./saved { Saved }
import ./sitting { Company, least_ink }
import ./studio
import ./visit

// What becomes of the drawing on the easel when another takes its place.
pub type Fate = hung | dropped | blank

pub live fate: Fate = if studio.draft.thread.ink >= least_ink {
  :hung
} else if studio.draft.thread.points.is_empty() and studio.cleared is none {
  :blank
} else {
  :dropped
}

pub fn call_new_sitter(company: Company) {
  if not await make_way_for(none) { return }
  if @fate is not :hung {
    studio.start_afresh(company)
  } else if not went_through(studio.swap_for(studio.new_sitter(company))) {
    return
  }

  visit.leave()
}

// Its stored copy stays behind, out of sight, until it's hung again or dropped.
pub fn work_on_again(hook: Hook, portrait: Saved) -> Bool {
  if not await make_way_for(hook) { return false }
  went_through(studio.swap_for(Saved { ..portrait, cleared: none, id: hook.id }))
}

// Gives true if the easel's drawing can now be replaced, by a new sitter or by the portrait that's
// wanted from the wall. It can't if either has been changed or moved in the meantime.
fn make_way_for(wanted: Hook?) -> Bool {
  gestures.finish()
  await put_away(studio.on_easel(), copy studio.id, @fate is :hung, wanted)
}

fn put_away(drawing: Saved, id: Text, is_hung: Bool, wanted: Hook?) -> Bool {
  claim if result and is_hung {
    any rack.replace_copies(_, stored_as, portrait) returned true {
      stored_as == id and portrait == drawing
    }
  }

  listed = await rack.list()
  if studio.on_easel() != drawing { return false }
  if listed is none and (is_hung or wanted is not none) { return refuse() }
  stored = listed else []
  if wanted is some(hook) and not hooks.on_the_wall(stored, id).has(hook) { return false }
  if not is_hung and not stored.any(it => it.id == id) { return true }

  // This finds out if another tab has changed the easel without being heard.
  if not went_through(studio.save()) { return false }
  if not await rack.replace_copies(stored, id, if is_hung { drawing } else { none }) {
    return refuse()
  }

  studio.on_easel() == drawing
}

fn went_through(saving: easel_store.Saving) -> Bool {
  if saving is :refused { refuse() } else { saving is :done }
}

fn refuse() -> Bool {
  refusal.tell(:storing)
  false
}
