// Asks how alike the next lineup should be, before the present drawing is put away.
import widgets/dialog
import ./download
import ./moving
import ./sitting { Company }
import ./studio
import ./wording

pub view SitterDialog(suggested: Company, on.close) {
  fn begin(company: Company) {
    await moving.call_new_sitter(company)
    on.close()
  }

  <dialog.Dialog class="sitters light" aria-label="A new sitter" on.close={on.close()}>
    <h2>"A new sitter"</h2>
    match moving.fate {
      :hung => <p>
        "Your drawing will hang on your wall. "
        <button class="link" on.click={download.as_svg(studio.draft.thread)}>
          "Download it first"
        </button>
      </p>
      :dropped if studio.cleared is not none => <p>
        "The line that you cleared will be gone for good."
      </p>
      :dropped => <p>
        "This replaces your drawing for good. It’s under a meter, so it isn’t kept. "
        <button class="link" on.click={download.as_svg(studio.draft.thread)}>
          "Download it first"
        </button>
      </p>
      :blank => {}
    }
    <p>"Who should stand with them in the lineup?"</p>
    <div class="companies">
      for company in Company.all {
        <button
          class.primary={company == suggested}
          autofocus={company == suggested}
          aria-label={wording.company_name(company)}
          on.click={await begin(company)}
        >
          <b>{wording.company_name(company)}</b>
          <span>{wording.company_hint(company)}</span>
        </button>
      }
    </div>
    <footer><button on.click={on.close()}>"Cancel"</button></footer>
  </dialog.Dialog>
}
