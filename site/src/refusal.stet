// Says that the browser wouldn't store a drawing that was to be moved.
import widgets/dialog
import ./moving
import ./studio

pub view RefusalDialog() {
  <dialog.AlertDialog
    class="refusal light"
    aria-label="Nothing has moved"
    on.close={moving.dismiss_refusal()}
  >
    <h2>"Nothing has moved"</h2>
    <p>
      "This browser wouldn’t store the portrait. Your drawing stays on the easel with its sitter, and the wall is as it was."
    </p>
    <footer>
      <button on.click={moving.dismiss_refusal()}>"Close"</button>
      if studio.thread.ink > 0 {
        <button class="primary" on.click={studio.download()}>"Download your drawing"</button>
      }
    </footer>
  </dialog.AlertDialog>
}
