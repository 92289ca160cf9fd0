// Which drawing opens on the easel, and under which id, given what the browser has stored.
// The wall leaves out the portrait that has the easel's id, and hanging the easel's drawing
// replaces that portrait. So a drawing has to keep its own id, and must never be given another's.
import ./saved { Saved }

// easel_store.stet reads each of these from a key of its own.
pub data Stored {
  // This is none if the easel's text is missing or damaged.
  drawing: Saved? = none,
  is_damaged: Bool = false,
  // The id and the sitter of the last drawing that was saved with an id.
  last_id: Text? = none,
  last_sitter: Text? = none,
  // What the page's first version saved, and whether a newer drawing has been seen beside it.
  first_version: Saved? = none,
  is_first_version_retired: Bool = false,
}

// The drawing always comes with an id. If there's none to open, it's time for a new sitter.
pub fn Stored.drawing_to_open(self) -> Saved? {
  drawing = @drawing else try @first_version_to_open()
  Saved { ..drawing, id: drawing.id else @id_for(drawing) }
}

// Once there's any sign of a newer drawing, this one may be on the wall, or have been taken down.
fn Stored.first_version_to_open(self) -> Saved? {
  if @is_damaged or @last_id is not none or @is_first_version_retired { return none }
  @first_version
}

// Earlier versions of the page save no id, and one may still be open in another tab. Every tab has
// to come to the same id for what it saves, and so does a page after a crash, so this isn't random.
fn Stored.id_for(self, drawing: Saved) -> Text {
  sitter = sitter_of(drawing)

  // With no earlier id to go by, it's named for its sitter.
  last = @last_id else return sitter

  // It's the same drawing, saved again without its id. The first version with ids noted no sitter.
  if @last_sitter is none or @last_sitter == sitter { return last }

  // It's another drawing. `last` may be the id of a portrait that was being worked on, and `sitter`
  // that of an earlier portrait of this sitter, but the two together are new.
  "{last}+{sitter}"
}

pub fn sitter_of(drawing: Saved) -> Text { "{drawing.company.name}-{drawing.seed}" }
