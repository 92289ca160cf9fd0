// Says that the browser wouldn't store a portrait, or remove one.
import widgets/dialog
import ./download
import ./studio

pub type Refused = storing | taking_down

pub var refused: Refused? = none

pub fn tell(what: Refused) { @refused = what }

pub view RefusalDialog() {
  <dialog.AlertDialog
    class="refusal light"
    aria-label="Nothing has moved"
    on.close={@refused = none}
  >
    <h2>"Nothing has moved"</h2>
    if @refused == :storing {
      <p>
        "This browser wouldn’t store the portrait. Your drawing stays on the easel with its sitter, and the wall is as it was."
      </p>
    } else {
      <p>"This browser wouldn’t take the portrait down, so it’s still on the wall."</p>
    }
    <footer>
      <button on.click={@refused = none}>"Close"</button>
      if @refused == :storing and studio.draft.thread.ink > 0 {
        <button class="primary" on.click={download.as_svg(studio.draft.thread)}>
          "Download your drawing"
        </button>
      }
    </footer>
  </dialog.AlertDialog>
}
