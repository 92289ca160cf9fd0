// Moves drawings between the easel and the wall. The wall leaves out whatever is on the easel, so
// nothing that's done to a drawing's stored copies shows until the one save that replaces it there.
// A crash or another tab can cut in at any step, and each drawing is still in one place.
import ./easel_store { Saving }
import ./gestures
import ./hooks { Hook }
import ./rack
import ./refusal
import ./saved { Saved }
import ./sitting { Company, least_ink }
import ./studio
import ./visit

// What becomes of the drawing on the easel when another takes its place.
pub type Fate = hung | dropped | blank

pub live fate: Fate = if studio.draft.thread.ink >= least_ink {
  :hung
} else if studio.draft.thread.points.is_empty() and studio.cleared is none {
  :blank
} else {
  :dropped
}

// How a move, or a step of one, ended. The person is told only of the browser's refusal. If another
// tab has saved first, or a drawing has changed or moved meanwhile, the page already shows that.
pub type Outcome = done | refused | overtaken | changed_meanwhile

table outcome_of(saving: Saving) -> Outcome {
  :done      => :done
  :refused   => :refused
  :overtaken => :overtaken
}

pub fn call_new_sitter(company: Company) {
  var outcome = await make_way_for(none)
  if outcome is :done { outcome = seat_new_sitter(company) }
  if outcome is :done { visit.leave() }
  if outcome is :refused { refusal.tell(:storing) }
}

fn seat_new_sitter(company: Company) -> Outcome {
  if @fate is :hung {
    return outcome_of(studio.swap_for(studio.new_sitter(company)))
  }

  studio.start_afresh(company)
  :done
}

// The portrait's stored copy stays behind, out of sight, until it's hung again or dropped.
pub fn work_on_again(hook: Hook, portrait: Saved) -> Outcome {
  var outcome = await make_way_for(hook)
  if outcome is :done {
    outcome = outcome_of(studio.swap_for(Saved { ..portrait, cleared: none, id: hook.id }))
  }

  if outcome is :refused { refusal.tell(:storing) }
  outcome
}

// The easel's drawing, as it was when a move began.
data Outgoing { id: Text, drawing: Saved, is_to_hang: Bool }

// Once this is done, the easel's drawing can be replaced, by a new sitter or by the portrait that's
// wanted from the wall.
fn make_way_for(wanted: Hook?) -> Outcome {
  gestures.finish()
  outgoing = Outgoing { id: studio.id, drawing: studio.on_easel(), is_to_hang: @fate is :hung }
  listed = await rack.list()
  if studio.on_easel() != outgoing.drawing { return :changed_meanwhile }

  // A new sitter can take the place of a drawing that's dropped, even if the wall can't be seen.
  if listed is none and (outgoing.is_to_hang or wanted is not none) { return :refused }
  stored = listed else []
  if wanted is some(hook) and not hooks.on_the_wall(stored, outgoing.id).has(hook) {
    return :changed_meanwhile
  }

  await put_away(outgoing, stored)
}

// Stores the drawing if it's to hang, and removes its older copies either way.
fn put_away(outgoing: Outgoing, stored: [Hook]) -> Outcome {
  claim if result is :done and outgoing.is_to_hang {
    any rack.replace_copies(_, stored_as, portrait) returned true {
      stored_as == outgoing.id and portrait == outgoing.drawing
    }
  }

  portrait = if outgoing.is_to_hang { some(outgoing.drawing) } else { none }
  if portrait is none and not stored.any(it => it.id == outgoing.id) { return :done }

  // This finds out if another tab has changed the easel without being heard.
  saving = studio.save()
  if saving is not :done { return outcome_of(saving) }
  if not await rack.replace_copies(stored, outgoing.id, portrait) { return :refused }
  if studio.on_easel() == outgoing.drawing { :done } else { :changed_meanwhile }
}

pub fn take_down(hook: Hook) {
  // After a wipe, the browser has a spare copy of the easel's last drawing, which may be this
  // portrait. A reload could bring that back, unless the easel has been saved since.
  studio.save_if_missing()
  if not await rack.take_down(hook) { refusal.tell(:taking_down) }
}
