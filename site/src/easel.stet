// The studio's screen: the sheet, with the pictures to compare on one side and the tools on the
// other.
import browser
import widgets/dialog
import widgets/shortcuts
import ./blur
import ./canvas { TonesCanvas }
import ./geometry { Point }
import ./gestures
import ./sheet { Sheet }
import ./studio
import ./toolbox { Corrections, Extras, Nibs, PullHint, SlackHint, Spool, StepBack, Tools }
import ./wall
import ./wording { centimeters }

type Command = undo | redo | draw | push_slack | pull | toggle_face | call_off

// As a constant, this would stop the claims in app.stet from being proved.
live commands = [
  shortcuts.Command { id: Command.draw, label: "Draw", keys: "d" },
  shortcuts.Command { id: Command.push_slack, label: "Push slack", keys: "s" },
  shortcuts.Command { id: Command.pull, label: "Pull", keys: "p" },
  shortcuts.Command {
    id: Command.call_off,
    label: "Stop the pen, or call off a push or a pull",
    keys: "escape",
  },
  shortcuts.Command { id: Command.toggle_face, label: "Show or hide the face", keys: "f" },
  shortcuts.Command { id: Command.undo, label: "Undo", keys: "mod+z" },
  shortcuts.Command { id: Command.redo, label: "Redo", keys: "mod+shift+z" },
]

var shows_face = true

fn run(command: Command) {
  match command {
    :undo => studio.go_back()
    :redo => studio.go_forward()
    :draw => gestures.choose_tool(:pen)
    :push_slack => gestures.choose_tool(:slack)
    :pull => gestures.choose_tool(:pull)
    :toggle_face => @shows_face = not @shows_face
    :call_off => gestures.call_off()
  }
}

pub view Easel() {
  var listener = shortcuts.Listener()
  var shows_help = false

  <main
    class="studio light"
    on.keydown={if @listener.press(event, @commands) is some(command) { run(command) }}
  >
    <header>
      <h1>"A Face From " <em>"Far Away"</em></h1>
      <nav>
        <button class="link" on.click={@shows_help = true}>"How it works"</button>
        <button id="your-wall" class="link" on.click={wall.open()}>"Your wall"</button>
      </nav>
    </header>
    <Pictures/>
    <div class="easel">
      <Sheet shows_face={@shows_face}/>
      <p class="advice" role="status">{advice()}</p>
    </div>
    <Toolbox/>
    if @shows_help { <Help on.close={@shows_help = false}/> }
  </main>
}

// It's style.css that decides which layout a window gets.
fn has_phone_layout() -> Bool {
  style = window.get_computed_style(document.document_element)
  style.get_property_value("--tool-order").trim() == "phone"
}

// On a phone, what's needed most comes first. A style could move it there, but Tab wouldn't follow.
view Toolbox() {
  var is_phone = has_phone_layout()

  task follow_the_window {
    loop {
      await Window.wait_for(["resize"])
      @is_phone = has_phone_layout()
    }
  }

  <div class="tools">
    <Spool/>
    <Tools/>
    if @is_phone {
      <Corrections/>
      <StepBack/>
    }
    match gestures.tool {
      :pen => <Nibs/>
      :slack => <SlackHint/>
      :pull => <PullHint/>
    }
    <label>
      <input type="checkbox" role="switch" checked={edit @shows_face}/>
      "Show the face under the line"
    </label>
    if not @is_phone { <Corrections/> }
    <Extras/>
    if not @is_phone { <StepBack/> }
  </div>
}

view Help(on.close) {
  <dialog.Dialog class="help light" aria-label="How it works" on.close={on.close()}>
    <h2>"How it works"</h2>
    <p>
      <b>"It’s always one line."</b>
      " Where the pen would cross it, the two strands trade ends and bounce apart, so you can wander anywhere. Only the bare nib is stopped."
    </p>
    <p>
      <b>"The visitor only sees a blur."</b>
      " She picks the face whose lights and darks fall most like yours. The outline of the hair counts for a lot."
    </p>
    <p>
      <b>"Without a pointer,"</b>
      " tab to the sheet. The arrow keys move your hand, and Space presses or lets go."
    </p>
    <shortcuts.Sheet commands={@commands}/>
    <footer><button on.click={on.close()}>"Close"</button></footer>
  </dialog.Dialog>
}

fn advice() -> Text {
  if studio.cleared is not none {
    why = if gestures.notice is :missed { "Nothing was near enough. " } else { "" }
    return "{why}The sheet is clear. Undo brings your line back."
  }

  match gestures.notice {
    :blocked if gestures.tool is :pull => "Your own line is in the way, so it goes no farther."
    :blocked => "Your own line is in the way. Go around it, or undo."
    :dry => "The spool is empty. Push slack to where it’s needed."
    :pushed(ink) => "You pushed {centimeters(ink)} of slack across."
    :wound_back(ink) => "You wound {centimeters(ink)} back on the spool."
    :stuck => "Nothing moved. Take slack from curls, and push it where there’s room."
    :missed => "Nothing was near enough. Press within 3 cm of the line."
    :quiet if studio.is_unreadable =>
      "Your saved drawing couldn’t be opened. A copy stays in this browser."
    :quiet if gestures.tool is :slack => "Drag from where it’s too dark to where it’s too light."
    :quiet if gestures.tool is :pull => "Take hold of a strand, and drag it aside."
    :quiet if studio.draft.thread.points.is_empty() =>
      "Press on the face and wander. Go slowly where it’s dark."
    :quiet => "The pen never lifts: it carries on from the red dot."
  }
}

view Pictures() {
  var glimpsed: List<Point> = []
  live from_afar = blur.of_line(@glimpsed)

  // Blurring is too slow to do in every frame.
  task keep_up {
    loop {
      await until studio.draft.thread.points != @glimpsed
      @glimpsed = studio.draft.thread.points
      await sleep(120ms)
    }
  }

  <div class="pictures">
    <figure>
      <TonesCanvas id="sitter" tones={studio.face} role="img" aria-label="The sitter"/>
      <figcaption>"Your sitter"</figcaption>
    </figure>
    <figure>
      <TonesCanvas id="from-afar" tones={@from_afar} role="img" aria-label="Your drawing, blurred"/>
      <figcaption>"Your line, from afar"</figcaption>
    </figure>
  </div>
}
