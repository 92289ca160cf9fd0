// Asks how alike the next lineup should be, before the present drawing is put away.
import widgets/dialog
import ./sitting { Company }
import ./studio
import ./visit
import ./wording

pub view SitterDialog(suggested: Company, on.close) {
  fn begin(company: Company) {
    on.close()
    visit.leave()
    studio.call_new_sitter(company)
  }

  <dialog.Dialog class="sitters light" aria-label="A new sitter" on.close={on.close()}>
    <h2>"A new sitter"</h2>
    <p>"Who should stand with them in the lineup?"</p>
    <div class="companies">
      for company in Company.all {
        <button
          class.primary={company == suggested}
          autofocus={company == suggested}
          aria-label={wording.company_name(company)}
          on.click={begin(company)}
        >
          <b>{wording.company_name(company)}</b>
          <span>{wording.company_hint(company)}</span>
        </button>
      }
    </div>
    if not studio.thread.points.is_empty() {
      <p>
        "This replaces your drawing for good. "
        <button class="link" on.click={studio.download()}>"Download it first"</button>
      </p>
    }
    <footer><button on.click={on.close()}>"Cancel"</button></footer>
  </dialog.Dialog>
}
