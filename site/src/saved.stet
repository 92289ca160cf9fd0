// What's kept in the browser between visits. The faces and the allowance follow from the seed, so
// changing how they're made would harm saved drawings. old_drawings.tests fails if that happens.
import json { Json }
import ./line { is_uncrossed, length }
import ./sitting { Company, Sitting }
import ./svg_path
import ./thread { Thread }

pub data Saved { seed: Int, company: Company, line: Text = "" }
Saved is Json

// Gives none if the line can't be read, or breaks a rule.
pub fn Saved.thread(self) -> Thread? {
  spec allowed = Sitting(@seed, @company).allowance(@company)
  spec read = svg_path.read(@line)
  claim (result is not none)
    == (read is some(points) and is_uncrossed(points) and length(points) <= allowed)

  // No part of a saved line is ever dropped.
  claim if result is some(thread) { read == thread.points and thread.allowance == allowed }

  Thread.of(try svg_path.read(@line), Sitting(@seed, @company).allowance(@company))
}

// A drawing that won't open counts as unreadable, so that its slot keeps a copy of the text.
pub fn Saved.from_text(text: Str) -> Saved? {
  spec decoded = json.try_decode<Saved>(text)
  claim result == if decoded is some(it) and it.thread() is not none { decoded } else { none }

  drawing = try json.try_decode<Saved>(text)
  if drawing.thread() is none { return none }
  drawing
}
