// What the gallery shows: a drawing, a lineup, and the visitor's verdict on just those.
import ./sitting { Sitting }
import ./thread { Thread }
import ./visitor { Verdict }

// No other file can make or change one of these, so no handler can hang a verdict of its own.
pub type Exhibit {
  pub readonly sitting: Sitting,
  pub readonly thread: Thread,
  pub readonly verdict: Verdict,
}
  claim @verdict == @sitting.verdict_on(@thread.points)

pub fn Exhibit.new(sitting: Sitting, thread: Thread) -> Exhibit {
  claim identical(result.sitting, sitting) and identical(result.thread, thread)

  Exhibit { sitting, thread, verdict: sitting.verdict_on(thread.points) }
}

pub fn Exhibit.is_recognized(self) -> Bool { @verdict.choice == @sitting.sitter }

// However they came to be hung, the same drawing and lineup have the same verdict, whoever sat.
pub proof fn every_exhibit_ignores_the_sitter(a: Exhibit, b: Exhibit) {
  require identical(a.sitting.lineup, b.sitting.lineup) and a.thread.points == b.thread.points
  claim a.verdict == b.verdict
}
