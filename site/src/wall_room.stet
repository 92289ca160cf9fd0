// The wall's screen: a room of the gallery, with the record above the portraits.
import icons { Icon }
import ./canvas { TonesCanvas }
import ./card { Card }
import ./geometry { sheet_height, sheet_width }
import ./hooks { Hook }
import ./strands { thread_width }
import ./wall
import ./wording { alike, company_name, meters }

pub view WallRoom() {
  <main class="wall-room dark">
    <header>
      <h1>"Your wall"</h1>
      <button autofocus={wall.left_off_at is none} on.click={wall.leave()}>
        <Icon name={icons.arrow_left}/>"Back to the studio"
      </button>
    </header>
    <div class="record" aria-busy={wall.is_filling_in}><Record/></div>
    <ul class="portraits" aria-label="Your portraits" tabindex="-1">
      for hook in wall.hanging key hook.storage_key() {
        <li><Space hook={hook}/></li>
      }
    </ul>
  </main>
}

view Record() {
  match wall.listing {
    :loading => {}
    :refused => <p>"This browser won’t let the page see your wall just now."</p>
    :listed(shown) if shown.is_empty() => <p>
      "Nothing hangs here yet. Draw at least a meter of line and call a new sitter, and your portrait goes up."
    </p>
    :listed(shown) if wall.is_filling_in => <p>
      "The visitor has seen {wall.checked_count} of {shown.size}…"
    </p>
    :listed(_) => <ul aria-label="Your record">
      for score in wall.record {
        <li>"{company_name(score.company)}: {score.recognized} of {score.hanging} recognized"</li>
      }
    </ul>
  }
}

// One hook's share of the wall.
view Space(hook: Hook) {
  if wall.frames.get(hook) is some(frame) {
    if frame.card is some(found) {
      <Portrait hook={hook} card={found}/>
    } else {
      <div class="frame bare"><p>"This portrait can’t be opened"</p></div>
      <button on.click={wall.take_down(hook)}><Icon name={icons.trash_2}/>"Take it down"</button>
    }
  } else {
    <div class="frame bare" role="img" aria-label="A portrait that’s still to come"></div>
  }
}

view Portrait(hook: Hook, card: Card) {
  <button
    class="plain portrait"
    autofocus={wall.left_off_at == hook}
    on.click={wall.choose(hook, card)}
  >
    <span class="frame">
      <svg viewBox="0 0 {sheet_width} {sheet_height}" aria-hidden="true">
        <path d={card.drawing.line} stroke-width={thread_width}/>
      </svg>
    </span>
    <span class="plaque" class.recognized={card.is_recognized()}>
      <TonesCanvas tones={card.face} aria-hidden="true"/>
      <span>
        <b>
          if card.is_recognized() { "Recognized" } else { "Not recognized" }
        </b>
        <span>{alike(card.likeness())}</span>
        <span>{company_name(card.drawing.company)}</span>
        <span>"{meters(card.ink)} of ink"</span>
      </span>
    </span>
  </button>
}
