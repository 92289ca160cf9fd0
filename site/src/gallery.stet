// The gallery's screen: the drawing between the faces of the lineup, and the visitor.
import icons { Icon }
import ./blur
import ./canvas { LineCanvas, TonesCanvas }
import ./close_up { CloseUp }
import ./download
import ./exhibit { Exhibit }
import ./figure { Figure }
import ./painter
import ./sitter_dialog { SitterDialog }
import ./studio
import ./thread { Thread }
import ./visit { Moment }
import ./wall
import ./wording { alike, meters }

// How far across the lineup the middle of each face is, as a percentage. These follow from the
// columns of `.lineup` in style.css.
const face_centers = [6.5, 19.0, 31.5, 68.5, 81.0, 93.5]

pub view Gallery(exhibit: Exhibit, moment: Moment, children: view(), ...main) {
  live attention = match moment {
    :stepping_back => none
    :looking_at(position) => some(position)
    :decided => some(exhibit.verdict.choice)
  }

  <main class="gallery dark" class.decided={moment is :decided} ...>
    <div class="speech" role="status"><Speech exhibit={exhibit} moment={moment}/></div>
    <div class="room">
      <div class="lineup">
        <Drawing thread={exhibit.thread}/>
        for position in 0..exhibit.sitting.lineup.size {
          <Candidate
            exhibit={exhibit}
            moment={moment}
            position={position}
            is_noticed={@attention == position}
          />
        }
        <div
          class="visitor"
          style.left="{if @attention is some(position) { face_centers[position] } else { 35.0 }}%"
        >
          <Figure/>
        </div>
      </div>
    </div>
    children()
  </main>
}

view Speech(exhibit: Exhibit, moment: Moment) {
  match moment {
    :stepping_back => <h1>"You step back, and a visitor wanders in."</h1>
    :looking_at(_) => {
      <h1>"“Now, which of you is it?”"</h1>
      <p>"Nobody has told her who sat for it."</p>
    }
    :decided => {
      <h1>"“It’s number {exhibit.verdict.choice + 1}.”"</h1>
      if is_like_none(exhibit) {
        <p>
          "Your line is like none of them, so she took the least unlike. Your sitter is number {exhibit.sitting.sitter + 1}."
        </p>
      } else if exhibit.is_recognized() {
        <p><strong>"She’s right."</strong> " Your sitter was recognized from a single line."</p>
      } else {
        <p>
          <strong>"Not quite."</strong>
          " Your sitter is number {exhibit.sitting.sitter + 1}. See how the two differ, and work on that."
        </p>
      }
    }
  }
}

// This goes by the figure as it's shown. No face is more alike than the one that she chose.
fn is_like_none(exhibit: Exhibit) -> Bool {
  alike(exhibit.verdict.likeness(exhibit.verdict.choice)) == alike(0.0)
}

view Drawing(thread: Thread) {
  live from_afar = blur.of_line(thread.points)

  <figure class="drawing">
    <div class="frame">
      <LineCanvas class="line" points={thread.points} role="img" aria-label="Your drawing"/>
      <TonesCanvas class="haze" tones={@from_afar}/>
    </div>
    <figcaption>
      <em>"Portrait of a Stranger"</em><span>"One line, {meters(thread.ink)}"</span>
    </figcaption>
  </figure>
}

view Candidate(exhibit: Exhibit, moment: Moment, position: Int, is_noticed: Bool) {
  live face = exhibit.sitting.lineup[position]
  live picture = painter.paint(@face, 160)

  <figure class="candidate" class.noticed={is_noticed}>
    <div class="frame">
      <TonesCanvas tones={@picture} role="img" aria-label="Face {position + 1}"/>
    </div>
    <figcaption>
      <b>"{position + 1}"</b>
      if moment is :decided {
        <span class="likeness">{alike(exhibit.verdict.likeness(position))}</span>
      }
    </figcaption>
    if moment is :decided and position == exhibit.sitting.sitter {
      <span class="rosette">"Your sitter"</span>
    }
  </figure>
}

// The ways on, once she has chosen.
pub view Exits(thread: Thread, way_back: view(), children: view()) {
  var is_close = false

  <div class="exits">
    way_back()
    <button on.click={@is_close = true}><Icon name={icons.zoom_in}/>"Follow the thread"</button>
    <button on.click={download.as_svg(thread)}><Icon name={icons.download}/>"Download"</button>
    children()
  </div>
  if @is_close {
    <CloseUp thread={thread} on.close={@is_close = false}/>
  }
}

// The gallery that the person steps back into from the studio.
pub view VisitGallery(exhibit: Exhibit) {
  var is_asking = false
  live is_recognized = exhibit.is_recognized()
  live suggested = if @is_recognized { studio.company.harder() } else { studio.company }

  <Gallery exhibit={exhibit} moment={visit.moment}>
    if visit.moment is :decided {
      <Exits thread={exhibit.thread}>
        view way_back() {
          <button class.primary={not @is_recognized} autofocus on.click={visit.leave()}>
            <Icon name={icons.arrow_left}/>"Keep drawing"
          </button>
        }
        <button on.click={wall.open()}><Icon name={icons.images}/>"Your wall"</button>
        <button class.primary={@is_recognized} on.click={@is_asking = true}>
          "Next sitter"<Icon name={icons.arrow_right}/>
        </button>
      </Exits>
    } else {
      <div class="exits">
        <button class="ghost" autofocus on.click={visit.skip_to_the_verdict()}>
          "Skip to her choice"
        </button>
      </div>
    }
    if @is_asking {
      <SitterDialog suggested={@suggested} on.close={@is_asking = false}/>
    }
  </Gallery>
}
