// What's kept in the browser between visits. The faces and the allowance follow from the seed, so
// changing how they're made would harm saved drawings. old_drawings.tests fails if that happens.
import json { Json }
import ./line { is_uncrossed, length }
import ./sitting { Company, Sitting }
import ./svg_path
import ./thread { Thread }

pub data Saved {
  seed: Int,
  company: Company,
  line: Text = "",
  // The line that Clear took, while the sheet stays blank. It's read apart from the rest, so that
  // no damage to it can stop the drawing from opening.
  cleared: json.RawJson? = none,
  // This tells the drawing from every other, on the easel or the wall. Earlier versions saved none.
  id: Text? = none,
}

Saved is Json

// Gives none if the line can't be read, or breaks a rule.
pub fn Saved.thread(self) -> Thread? {
  spec allowed = Sitting(@seed, @company).allowance(@company)
  spec read = svg_path.read(@line)
  claim (result is not none)
    == (read is some(points) and is_uncrossed(points) and length(points) <= allowed)

  // No part of a saved line is ever dropped.
  claim if result is some(thread) { read == thread.points and thread.allowance == allowed }

  Thread.of(try svg_path.read(@line), Sitting(@seed, @company).allowance(@company))
}

// What Undo brings back to a blank sheet. It's none if nothing was cleared, or the line is damaged.
pub fn Saved.cleared_thread(self) -> Thread? {
  spec allowed = Sitting(@seed, @company).allowance(@company)
  spec read = if @cleared_line() is some(line) { svg_path.read(line) } else { none }
  claim (result is not none)
    == (@line.is_empty()
      and read is some(points)
      and not points.is_empty()
      and is_uncrossed(points)
      and length(points) <= allowed)
  claim if result is some(thread) { read == thread.points and thread.allowance == allowed }

  if not @line.is_empty() { return none }
  thread = try Saved { ..self, line: try @cleared_line() }.thread()
  if thread.points.is_empty() { none } else { thread }
}

fn Saved.cleared_line(self) -> Text? { json.try_decode<Text>((try @cleared).text()) }

// A drawing that won't open counts as unreadable, so that its slot keeps a copy of the text.
pub fn Saved.from_text(text: Str) -> Saved? {
  spec decoded = json.try_decode<Saved>(text)
  claim result == if decoded is some(it) and it.thread() is not none { decoded } else { none }

  drawing = try json.try_decode<Saved>(text)
  if drawing.thread() is none { return none }
  drawing
}
