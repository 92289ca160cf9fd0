// The state of a visit to the gallery. The verdict is reached at once, and then acted out.
import ./exhibit { Exhibit }
import ./gestures
import ./sitting { least_ink, lineup_size }
import ./studio

pub type Moment = stepping_back | looking_at(position: Int) | decided

// This is none while the person is in the studio.
pub var exhibit: Exhibit? = none
pub var moment = Moment.stepping_back

// What hangs in the gallery is the studio's own drawing and lineup.
tested claim if @exhibit is some(exhibit) {
  exhibit.thread == studio.draft.thread and exhibit.sitting == studio.sitting
}

pub live can_begin = studio.draft.thread.ink >= least_ink

pub fn begin() {
  gestures.finish()
  gestures.withdraw_hand()
  if not @can_begin { return }
  @exhibit = Exhibit(studio.sitting, studio.draft.thread)
  @moment = :stepping_back
}

pub fn skip_to_the_verdict() { @moment = :decided }

pub fn leave() { @exhibit = none }

task act_out {
  run while @exhibit is not none and @moment is not :decided

  await sleep(3200ms)
  for position in 0..lineup_size {
    @moment = :looking_at(position)
    await sleep(750ms)
  }

  @moment = :decided
}
