// The studio's screen: the sheet, with the pictures to compare on one side and the tools on the
// other.
import ./blur
import ./canvas { TonesCanvas }
import ./geometry { Point }
import ./sheet { Sheet }
import ./studio
import ./toolbox { Corrections, Extras, Nibs, SlackHint, Spool, StepBack, Tools }

pub view Easel() {
  <main class="studio light">
    <header>
      <h1>"A Face From " <em>"Far Away"</em></h1>
    </header>
    <Pictures/>
    <div class="easel">
      <Sheet/>
      <p class="advice" role="status">{advice()}</p>
    </div>
    <div class="tools">
      <Spool/>
      <Tools/>
      if studio.tool is :pen { <Nibs/> } else { <SlackHint/> }
      <Corrections/>
      <Extras/>
      <StepBack/>
    </div>
  </main>
}

fn advice() -> Text {
  match studio.notice {
    :blocked => "Your own line is in the way. Go around it, or undo."
    :dry => "The spool is empty. Push slack to where it’s needed."
    :pushed(ink) => "You pushed {ink / 100} cm of slack across."
    :wound_back(ink) => "You wound {ink / 100} cm back on the spool."
    :stuck => "Nothing moved. Take slack from curls, and push it where there’s room."
    :quiet if studio.tool is :slack => "Drag from where it’s too dark to where it’s too light."
    :quiet if studio.thread.points.is_empty() =>
      "Press on the face and wander. Go slowly where it’s dark."
    :quiet => "The pen never lifts: it carries on from the red dot."
  }
}

view Pictures() {
  var glimpsed: List<Point> = []
  live from_afar = blur.of_line(@glimpsed)

  // Blurring is too slow to do in every frame.
  task keep_up {
    loop {
      await until studio.thread.points != @glimpsed
      @glimpsed = studio.thread.points
      await sleep(120ms)
    }
  }

  <div class="pictures">
    <figure>
      <TonesCanvas id="sitter" tones={studio.face} role="img" aria-label="The sitter"/>
      <figcaption>"Your sitter"</figcaption>
    </figure>
    <figure>
      <TonesCanvas id="from-afar" tones={@from_afar} role="img" aria-label="Your drawing, blurred"/>
      <figcaption>"Your line, from afar"</figcaption>
    </figure>
  </div>
}
