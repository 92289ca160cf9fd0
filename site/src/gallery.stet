// The gallery's screen: the drawing on a wall between the faces of the lineup, and the visitor.
import icons { Icon }
import ./blur
import ./canvas { LineCanvas, TonesCanvas }
import ./close_up { CloseUp }
import ./face { Face }
import ./figure { Figure }
import ./portrait
import ./sitter_dialog { SitterDialog }
import ./studio
import ./visit
import ./visitor { Verdict }
import ./wording { meters }

// How far along the wall each face hangs, as a percentage. style.css has the same layout.
const hooks = [6.5, 19.0, 31.5, 68.5, 81.0, 93.5]

pub view Gallery(verdict: Verdict) {
  live attention = match visit.moment {
    :stepping_back => none
    :looking_at(place) => some(place)
    :decided => some(verdict.choice)
  }

  <main class="gallery dark" class.decided={visit.moment is :decided}>
    <div class="speech" role="status"><Speech verdict={verdict}/></div>
    <div class="room">
      <div class="wall">
        <Drawing/>
        for place, face in studio.sitting.lineup key place {
          <Candidate face={face} place={place} verdict={verdict} is_noticed={@attention == place}/>
        }
        <div
          class="visitor"
          style.left="{if @attention is some(place) { hooks[place] } else { 35.0 }}%"
        >
          <Figure/>
        </div>
      </div>
    </div>
    <Exits is_recognized={verdict.choice == studio.sitting.sitter}/>
  </main>
}

view Speech(verdict: Verdict) {
  live sitter = studio.sitting.sitter

  match visit.moment {
    :stepping_back => <h1>"You step back, and a visitor wanders in."</h1>
    :looking_at(_) => {
      <h1>"“Now, which of you is it?”"</h1>
      <p>"Nobody has told her who sat for it."</p>
    }
    :decided => {
      <h1>"“It’s number {verdict.choice + 1}.”"</h1>
      if verdict.choice == @sitter {
        <p><strong>"She’s right."</strong> " Your sitter was recognized from a single line."</p>
      } else {
        <p>
          <strong>"Not quite."</strong>
          " Your sitter is number {@sitter + 1}. See how the two differ, and work on that."
        </p>
      }
    }
  }
}

view Drawing() {
  live from_afar = blur.of_line(studio.thread.points)

  <figure class="drawing">
    <div class="frame">
      <LineCanvas class="line" points={studio.thread.points} role="img" aria-label="Your drawing"/>
      <TonesCanvas class="haze" tones={@from_afar}/>
    </div>
    <figcaption>
      <em>"Portrait of a Stranger"</em><span>"One line, {meters(studio.thread.ink)}"</span>
    </figcaption>
  </figure>
}

view Candidate(face: Face, place: Int, verdict: Verdict, is_noticed: Bool) {
  live picture = portrait.paint(face, 160)

  <figure class="candidate" class.noticed={is_noticed}>
    <div class="frame">
      <TonesCanvas tones={@picture} role="img" aria-label="Face {place + 1}"/>
    </div>
    <figcaption>
      <b>"{place + 1}"</b>
      if visit.moment is :decided {
        <span class="likeness">"{verdict.likeness(place).to_fixed(1)}% alike"</span>
      }
    </figcaption>
    if visit.moment is :decided and place == studio.sitting.sitter {
      <span class="rosette">"Your sitter"</span>
    }
  </figure>
}

view Exits(is_recognized: Bool) {
  var is_asking = false
  var is_close = false
  live suggested = if is_recognized { studio.company.harder() } else { studio.company }

  <div class="exits">
    if visit.moment is :decided {
      <button class.primary={not is_recognized} autofocus on.click={visit.leave()}>
        <Icon name={icons.arrow_left}/>"Keep drawing"
      </button>
      <button on.click={@is_close = true}><Icon name={icons.zoom_in}/>"Follow the thread"</button>
      <button on.click={studio.download()}><Icon name={icons.download}/>"Download"</button>
      <button class.primary={is_recognized} on.click={@is_asking = true}>
        "Next sitter"<Icon name={icons.arrow_right}/>
      </button>
    } else {
      <button class="ghost" autofocus on.click={visit.skip_to_the_verdict()}>
        "Skip to her choice"
      </button>
    }
  </div>
  if @is_close {
    <CloseUp thread={studio.thread} on.close={@is_close = false}/>
  }
  if @is_asking {
    <SitterDialog suggested={@suggested} on.close={@is_asking = false}/>
  }
}
