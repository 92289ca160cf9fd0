// What's kept in the browser between visits. The faces and the allowance follow from the seed, so
// changing how they're made would harm saved drawings. old_drawings.tests fails if that happens.
import json { Json }
import ./line { is_uncrossed, length }
import ./sitting { Company, Sitting }
import ./svg_path
import ./thread { Thread }

pub data Saved { seed: Int, company: Company, line: Text = "" }
Saved is Json

// A line that can't be read, or that breaks the rules, gives a blank sheet.
pub fn Saved.thread(self) -> Thread {
  claim result.allowance == Sitting(@seed, @company).allowance(@company)

  // No part of a saved line is ever dropped.
  claim svg_path.read(@line) == result.points
  spec read = svg_path.read(@line) else []
  claim result.points
    == if is_uncrossed(read) and length(read) <= result.allowance { read } else { [] }

  allowance = Sitting(@seed, @company).allowance(@company)
  Thread.of(svg_path.read(@line) else [], allowance) else Thread(allowance)
}
