// The controls beside the sheet.
import icons { Icon }
import ./download
import ./gestures
import ./sitter_dialog { SitterDialog }
import ./stroke { Nib }
import ./studio
import ./visit
import ./wording { meters, whole_meters }

pub view Spool() {
  live allowance = studio.draft.thread.allowance
  live left = @allowance - studio.draft.thread.ink

  <div class="spool">
    <p><strong id="ink-left">{meters(@left)}</strong> " of {whole_meters(@allowance)} left"</p>
    <progress aria-label="Ink left" max={@allowance} value={@left}></progress>
  </div>
}

pub view Nibs() {
  <div class="choice">
    <h2>"Nib"</h2>
    <div class="segmented" role="group" aria-label="Nib">
      for nib in Nib.all {
        <button aria-pressed={gestures.nib == nib} on.click={gestures.choose_nib(nib)}>
          {wording.nib_name(nib)}
        </button>
      }
    </div>
    <p class="hint">{wording.nib_hint(gestures.nib)}</p>
  </div>
}

pub view Tools() {
  <div class="tool-row" role="group" aria-label="Tool">
    <button aria-pressed={gestures.tool is :pen} on.click={gestures.choose_tool(:pen)}>
      <Icon name={icons.pencil}/>
      "Draw"
    </button>
    <button aria-pressed={gestures.tool is :slack} on.click={gestures.choose_tool(:slack)}>
      <Icon name={icons.hand_grab}/>
      "Push slack"
    </button>
    <button aria-pressed={gestures.tool is :pull} on.click={gestures.choose_tool(:pull)}>
      <Icon name={icons.spline}/>
      "Pull"
    </button>
  </div>
}

pub view SlackHint() {
  <div class="choice">
    <h2>"Slack"</h2>
    <p class="hint">
      "Drag to straighten the curls where you start, and pile that thread up where you let go. It costs no ink. Tap to wind slack back on the spool."
    </p>
  </div>
}

pub view PullHint() {
  <div class="choice">
    <h2>"Pulling"</h2>
    <p class="hint">
      "The line bends for 10 cm each way, and stops at other strands. To put it back, press Escape before you let go."
    </p>
  </div>
}

pub view Corrections() {
  <div class="corrections">
    <button class="ghost" disabled={not studio.can_undo} on.click={studio.go_back()}>
      <Icon name={icons.undo_2}/>"Undo"
    </button>
    <button class="ghost" disabled={not studio.can_redo} on.click={studio.go_forward()}>
      <Icon name={icons.redo_2}/>"Redo"
    </button>
    <button
      class="ghost"
      disabled={studio.draft.thread.points.is_empty()}
      on.click={studio.clear_sheet()}
    >
      <Icon name={icons.eraser}/>"Clear"
    </button>
  </div>
}

pub view Extras() {
  var is_asking = false

  <div class="corrections extras">
    <button class="ghost" on.click={@is_asking = true}>
      <Icon name={icons.user_round_plus}/>"New sitter"
    </button>
    <button
      class="ghost"
      disabled={studio.draft.thread.ink == 0}
      on.click={download.as_svg(studio.draft.thread)}
    >
      <Icon name={icons.download}/>"Download"
    </button>
  </div>
  if @is_asking {
    <SitterDialog suggested={studio.company} on.close={@is_asking = false}/>
  }
}

pub view StepBack() {
  <div class="step-back">
    <p class="hint">
      "A visitor will try to pick your sitter from six {studio.company.name}."
      if not visit.can_begin { " First, draw at least a meter." }
    </p>
    <button class="primary" disabled={not visit.can_begin} on.click={visit.begin()}>
      <Icon name={icons.footprints}/>
      "Step back"
    </button>
  </div>
}
