// Keeps the second half of a double click or tap from whatever the first half brought up. Stet does
// that for buttons, but not for the sheet, and only for presses that the browser counts as double.
import browser
import ./vector { Vector }

const longest_gap_ms = 500.0

// A second press that's within this many pixels of the first is on the same spot.
const mouse_slip = 10.0
const finger_slip = 24.0

// A press outside a dialog is on the dialog too, and closes it.
const controls = "button, label, dialog, #sheet"

// `offered` is every control that could have been pressed at the time.
data Press { spot: Vector, time: F64, offered: List<Element> }

// This is the last press that acted, if it was on a control.
var last: Press? = none

// If the present press is a second half, this is its first.
var first_half: Press? = none

task guard {
  window.on_pointerdown(event => begin(event), capture: true)
  window.on_pointerup(event => let_go(event), capture: true)
  window.on_click(event => finish(event), capture: true)
  await until false
}

fn begin(event: browser.PointerEvent) {
  spot = Vector { x: event.client_x, y: event.client_y }
  slip = if event.pointer_type == "mouse" { mouse_slip } else { finger_slip }
  is_second_half = @last is some(it)
    and event.time_stamp - it.time <= longest_gap_ms
    and (spot - it.spot).length() <= slip
  @first_half = if is_second_half { @last } else { none }

  if stop_if_unseen(event) { return }
  @last = control_of(event).map(_ => Press { spot, time: event.time_stamp, offered: on_offer() })
}

// A button acts when it's let go, so the time runs from then.
fn let_go(event: browser.PointerEvent) {
  if not stop_if_unseen(event) and edit @last is some(press) { press.time = event.time_stamp }
}

// A click from the keyboard has no detail.
fn finish(event: browser.PointerEvent) {
  if event.detail > 0 { _ = stop_if_unseen(event) }
  @first_half = none
}

// Gives true if it has stopped the event.
fn stop_if_unseen(event: browser.PointerEvent) -> Bool {
  first = @first_half else return false
  control = control_of(event) else return false
  if first.offered.any(it => it.is_same_node(control)) { return false }
  event.stop_immediate_propagation()
  event.prevent_default()
  true
}

fn control_of(event: browser.PointerEvent) -> Element? { event.target_element?.closest(controls) }

fn on_offer() -> List<Element> {
  all = document.query_selector_all(controls)
  front = document.query_selector_all("dialog[open]").last() else return all
  all.filter(it => front.contains(it))
}
