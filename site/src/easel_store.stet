// Reads and writes what the browser keeps of the easel. opening.stet says what each part is for.
import storage
import ./opening { Stored, sitter_of }
import ./saved { Saved }

// A tab that hadn't heard of another's save is overtaken. It saves nothing, and follows that tab.
pub type Saving = done | overtaken | refused

// A slot has to have a default, but only a drawing that it has found is ever opened.
const nothing_saved = Saved { seed: 0, company: :neighbors }

// These two are beside the easel's drawing.
const id_key = "drawing.id"
const sitter_key = "drawing.sitter"

// This is beside the first version's drawing, so that it outlasts a wipe of the easel's area.
const retired_key = "drawing.retired"

pub helper connect(on.outside_change) {
  // The page's first version saved in the :local area.
  live first_version = storage.slot("drawing", nothing_saved, from_text: Saved.from_text)

  // The easel is now in :unsent, which is the one area that outlasts a crash of the browser.
  live current = storage.slot(
    "drawing",
    @first_version.value,
    from_text: Saved.from_text,
    area: :unsent,
    on.outside_change: on.outside_change(),
  )

  pub live has_drawing = @current.found is not none

  pub live is_unreadable =
    @current.is_unreadable or (not @has_drawing and @first_version.is_unreadable)

  pub live has_any_work = @has_drawing or @first_version.found is not none or @is_unreadable

  pub fn read() -> Stored {
    Stored {
      drawing: @current.found,
      is_damaged: @current.is_unreadable,
      last_id: Storage.get(:unsent, id_key),
      last_sitter: Storage.get(:unsent, sitter_key),
      first_version: @first_version.found,
      is_first_version_retired: Storage.get(:local, retired_key) is not none,
    }
  }

  pub fn write(next: Saved) -> Saving {
    known = copy @current.value
    was_known = @current.change(it => {
      if it != known { return false }
      it = copy next
      true
    })

    if not was_known { return :overtaken }
    if @current.has_failed { return :refused }
    for (key, text) in [(id_key, next.id), (sitter_key, some(sitter_of(next)))] {
      if Storage.get(:unsent, key) != text { _ = Storage.set(:unsent, key, text) }
    }

    :done
  }

  task retire_the_first_version {
    run while @first_version.found is not none and (@has_drawing or @current.is_unreadable)

    _ = Storage.set(:local, retired_key, "true")
  }
}
