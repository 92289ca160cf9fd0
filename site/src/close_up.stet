// The drawing from close by, with a red trace that follows the thread from one end to the other.
import extra/zoomable { Zoomable }
import widgets/dialog
import ./canvas { LineCanvas }
import ./line
import ./thread { Thread }
import ./wording { meters }

// The trace covers this many pieces in a second, or more if it would otherwise take too long.
const least_pace = 150.0
const most_seconds = 20.0

pub view CloseUp(thread: Thread, on.close) {
  var traced_count = 0
  live traced = thread.points[..min(@traced_count, thread.points.size)]

  task follow {
    start = await Window.next_frame()
    pace = max(least_pace, F64(thread.points.size) / most_seconds)
    while @traced_count < thread.points.size {
      now = await Window.next_frame()
      @traced_count = ((now - start) / 1000.0 * pace).to_int_clamped(0, thread.points.size)
    }
  }

  <dialog.Dialog class="close-up light" aria-label="Your drawing, up close" on.close={on.close()}>
    <Zoomable label="Your drawing" most={3.0}>
      <div class="frame">
        <LineCanvas points={thread.points} role="img" aria-label="The whole line"/>
        <LineCanvas class="trace" points={@traced} color="#d5402f"/>
      </div>
    </Zoomable>
    <footer>
      <p>"{meters(line.ink_along(@traced))} of {meters(thread.ink)}, without a break"</p>
      <button on.click={on.close()}>"Close"</button>
    </footer>
  </dialog.Dialog>
}
