// What's kept in the browser between visits. The faces and the allowance follow from the seed, so
// changing how they're made would harm saved drawings. old_drawings.tests fails if that happens.
import json { Json }
import ./sitting { Company, Sitting }
import ./svg_path
import ./thread { Thread }

pub data Saved { seed: Int, company: Company, line: Text = "" }
Saved is Json

// A line that can't be read, or that breaks the rules, gives a blank sheet.
pub fn Saved.thread(self) -> Thread {
  allowance = Sitting(@seed, @company).allowance(@company)
  Thread.of(svg_path.read(@line) else [], allowance) else Thread(allowance)
}
