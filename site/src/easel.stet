// The studio's screen: the sheet, with the pictures to compare on one side and the tools on the
// other.
import ./blur
import ./canvas { TonesCanvas }
import ./geometry { Point }
import ./sheet { Sheet }
import ./stroke { Nib }
import ./studio
import ./wording { meters }

pub view Easel() {
  <main class="studio light">
    <header>
      <h1>"A Face From " <em>"Far Away"</em></h1>
    </header>
    <Pictures/>
    <div class="easel">
      <Sheet/>
      <p class="advice" role="status">{advice()}</p>
    </div>
    <div class="tools">
      <Spool/>
      <Nibs/>
    </div>
  </main>
}

fn advice() -> Str {
  match studio.notice {
    :blocked => "Your own line is in the way. Go around it."
    :dry => "The spool is empty."
    :quiet if studio.thread.points.is_empty() =>
      "Press on the face and wander. Go slowly where it’s dark."
    :quiet => "The pen never lifts: it carries on from the red dot."
  }
}

view Pictures() {
  var glimpsed: List<Point> = []
  live from_afar = blur.of_line(@glimpsed)

  // Blurring is too slow to do in every frame.
  task keep_up {
    loop {
      await until studio.thread.points != @glimpsed
      @glimpsed = studio.thread.points
      await sleep(120ms)
    }
  }

  <div class="pictures">
    <figure>
      <TonesCanvas id="sitter" tones={studio.face} role="img" aria-label="The sitter"/>
      <figcaption>"Your sitter"</figcaption>
    </figure>
    <figure>
      <TonesCanvas id="from-afar" tones={@from_afar} role="img" aria-label="Your drawing, blurred"/>
      <figcaption>"Your line, from afar"</figcaption>
    </figure>
  </div>
}

view Spool() {
  live allowance = studio.thread.allowance
  live left = @allowance - studio.thread.ink

  <div class="spool">
    <p><strong id="ink-left">{meters(@left)}</strong> " of {@allowance / 10_000} m left"</p>
    <progress aria-label="Ink left" max={@allowance} value={@left}></progress>
  </div>
}

view Nibs() {
  <div class="choice">
    <h2>"Nib"</h2>
    <div class="segmented" role="group" aria-label="Nib">
      for nib in Nib.all {
        <button aria-pressed={studio.nib == nib} on.click={studio.choose_nib(nib)}>
          {wording.nib_name(nib)}
        </button>
      }
    </div>
    <p class="hint">{wording.nib_hint(studio.nib)}</p>
  </div>
}
