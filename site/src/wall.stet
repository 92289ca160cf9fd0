// The state of the wall. Nothing is read until it's opened, so its size never slows the studio.
import storage
import worker
import widgets/dialog
import ./card { Card }
import ./exhibit { Exhibit }
import ./gestures
import ./hooks { Hook }
import ./moving
import ./rack
import ./saved { Saved }
import ./studio
import ./visit

// On most devices, this leaves a core for scrolling.
const checks_at_once = 3

pub var is_open = false

pub type Listing = loading | refused | listed(List<Hook>)
pub var listing = Listing.loading
pub live hanging: List<Hook> = if @listing is :listed(shown) { shown } else { [] }

// A card is used again only while the stored text is the same. A damaged portrait has none.
pub data Frame { text: Text?, card: Card? }
pub var frames = Map<Hook, Frame>()

pub live checked_count = @hanging.count(hook => @frames.has(hook))
pub live is_filling_in = @listing is :loading or @checked_count < @hanging.size
pub live record = card.record_of(@hanging.filter_map(hook => @frames.get(hook)?.card))

// The portrait that's being shown in the gallery.
pub data Choice { hook: Hook, drawing: Saved, exhibit: Exhibit }
pub var chosen: Choice? = none

// Back on the wall, this one has the focus.
var last_chosen: Hook? = none
pub live left_off_at = @hanging.first_where(hook => hook == @last_chosen)

pub fn open() {
  gestures.finish()
  gestures.withdraw_hand()
  visit.leave()
  @listing = :loading
  @last_chosen = none
  @is_open = true
}

pub fn leave() {
  @chosen = none
  @is_open = false
  Window.focus("your-wall")
}

pub fn choose(hook: Hook, found: Card) {
  @chosen = Choice { hook, drawing: found.drawing, exhibit: found.exhibit() }
  @last_chosen = hook
}

pub fn go_back() { @chosen = none }

task follow_the_portrait {
  run while @chosen is some(choice) and not @frames.has(choice.hook)

  go_back()
}

// Each screen starts at its top, however far the last was scrolled.
task start_at_the_top {
  restart on @is_open, @chosen is none

  is_returning = @is_open and @chosen is none and @left_off_at is not none
  if not is_returning { Window.scroll("html", 0, 0) }
}

pub action take_down(hook: Hook) {
  skip if running for hook

  is_sure = await dialog.confirm(
    "Take this portrait down?",
    detail: "It will be gone for good.",
    accept: "Take it down",
    is_destructive: true,
  )

  if is_sure { await moving.take_down(hook) }
  fill_in.restart()
}

live other_tabs = storage.watch(hooks.prefix, on.outside_change: fill_in.restart())

task fill_in {
  run while @is_open
  restart on studio.id

  stored = await rack.list() else {
    @listing = :refused
    return
  }

  shown = hooks.on_the_wall(stored, studio.id)
  for hook in @hanging.filter(it => not shown.has(it)) { take_down.stop_for(hook) }
  @listing = :listed(shown)
  @frames.retain((hook, _) => shown.has(hook))
  for batch in shown.chunks(checks_at_once) { _ = await all_of(batch, hook => await check(hook)) }
}

fn check(hook: Hook) {
  text = await rack.text_on(hook)
  if @frames.get(hook) is some(frame) and frame.text == text { return }
  _ = @frames.swap_remove(hook)
  found = if text is some(it) { await card_of(it) } else { none }
  @frames[hook] = Frame { text, card: found }
}

// A long line takes many frames to check and judge, so a worker does it if there is one.
fn card_of(text: Text) -> Card? {
  await worker.run(() => Card.from_text(text)) else Card.from_text(text)
}
