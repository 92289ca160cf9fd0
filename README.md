# A Face From Far Away

This is a web page for people who think that they can't draw. It shows you a face in soft grays, and
you wander over it with one long line that never crosses itself. You crowd the line where the face
is dark, and from across the room it blurs into a portrait. Then you step back, and a visitor tries
to tell whose portrait it is.

It's written in Stet, whose pages are experimental, and it has only been tried in Chromium. There's
no server to keep your drawings, so they stay in your browser.

## Make a first portrait

With Stet and node 22.15 or later installed, run this in the project's folder:

    stet run --watch

Open http://127.0.0.1:8080, and press "Meet your sitter". You're now in the **studio**. The
**sitter** is the face that you're to draw, and it shows faintly on the **sheet** of paper. The
**spool** shows how much ink you have left.

1. **Draw.** Press on the gray face and wander. The slower you go, the more the line curls up. The
   pen never lifts, so each press carries on from the red dot.
2. **Push slack.** Drag from a place that's too dark to one that's too light, and the line's curls
   move there. A tap winds them back on the spool.
3. **Pull.** Take hold of a stray strand, and drag it aside.
4. **Step back,** once you've drawn a meter. In the **gallery**, a visitor tries to pick your sitter
   from a **lineup** of six faces. You can then keep drawing, follow the thread from end to end, or
   download it as an SVG.
5. **Call a new sitter.** Your portrait goes up on your **wall**, and you choose the next lineup's
   **company**, which is how alike its faces are. Neighbors are the easiest to tell apart, and then
   come cousins, siblings and doubles. A closer company also gives you less ink.

The drawing that you're working on is said to be on the **easel**. It's saved as you go.

### An example to follow

This draws an arch around the face by keyboard, so it comes out the same for any sitter. Start with a
blank sheet, and keep the pointer off it.

1. Choose the Bare nib, and press Shift+Tab until the sheet has the focus.
2. Hold Shift, and press ← 4 times and ↓ 3 times. That moves your hand to the cheek.
3. Press Space to start the line.
4. Hold Shift, and press ↑ 9 times, → 8 times and ↓ 9 times.
5. Press Space to stop, and then press "Step back".

The gallery labels your drawing "One line, 1.03 m", and the visitor names a face. An arch gives
her little to go on, so press "Keep drawing", choose the Guided nib, and linger on the dark parts.

## What's proved, and what's only tested

A proof holds for every input, and a test only for those that it tries. These commands check both:

    stet prove             # proves the claims
    stet test --scripts    # runs the tests, which need Chromium and Python
    stet build && SITE=site/tmp/site slow/full_wall.py    # times a wall of 60, in a few minutes

### Proved

- **The drawing is one unbroken line that never crosses, touches or retraces itself.** It's a list
  of points, each joined to the next, so it can't have a gap. Every edit is checked in exact
  arithmetic, and one that would tangle the line is refused. A saved or cleared line is checked in
  the same way, and opens whole or not at all. What's proved is that those checks miss nothing.
  (thread.stet, line.stet, saved.stet)
- **It stays within its whole-number allowance of ink.** Each straight piece costs its length,
  rounded up to a tenth of a millimeter, and the ink that's counted as used is exactly the sum of
  those. No edit changes the allowance, which is only set when a drawing is begun or opened, from its
  sitter and company. (thread.stet, saved.stet, app.stet)
- **Pushing slack takes nothing from the spool.** No moment of a push leaves the line longer than it
  was at the start. (slack.stet)
- **A pull moves only the stretch that was taken hold of.** The line's points that are over 10 cm
  along it from the held place stay where they were, in the same order. (stretch.stet, pull.stet)
- **From 30 frames a second up, a stroke or a push is planned to lose no time.** The work is done in
  ticks of 16 ms. The plan for each frame has the ticks that are due, which are never more than
  three, and the hand's motions in order. (pace.stet)
- **The visitor chooses the face that's closest to the blurred drawing.** Closest means the least
  sum of squared differences, once each picture has been blurred, brought to the same brightness
  and contrast, and rounded. A tie goes to the first. (sitting.stet, visitor.stet)
- **She's never told who sat.** With the same drawing and lineup, her verdict is the same whoever
  the sitter is. The gallery is given the drawing, the lineup and the verdict as one value, and no
  code on the page can put another verdict in it. (sitting.stet, exhibit.stet)
- **The wall gives each portrait the verdict that the visitor would.** A stored portrait is judged
  if, and only if, it passes a saved drawing's checks and has a meter of ink. Its ink and verdict are
  those of its own line, and the record counts the verdicts exactly. (card.stet)
- **Each stored portrait is on the wall once, unless it's on the easel.** The wall has the copy that
  was hung last, and the newest come first. (hooks.stet)
- **A drawing that's to be hung stays on the easel until the browser has said that it's stored,**
  and its older copies stay until then. Hanging or dropping a drawing picks only its own copies to
  remove, and "Take it down" does nothing without a yes. (moving.stet, rack.stet, app.stet)

The proofs are about calls that return, so they don't rule out a panic. Those about the verdict, a
saved drawing and a hung portrait assume that the painting, blurring and opening return.

### Only tested

Everything else is only tested, including the finer rules below. These are the main gaps.

- **It isn't proved that no portrait is lost or doubled.** The last two proofs go by each drawing's
  id. Giving a drawing one id for life, deciding whether it hangs, and listing, writing and removing
  the right files are tested. The tests damage and wipe the easel, kill the browser during a move,
  race two tabs, and have the browser refuse. (opening.tests, moving.tests, harmed_easel.tests,
  test/killed_move.py, test/racing_tabs.py, test/wiped_easel.py, test/refusing_browser.py)
- **No proof says what the page shows.** Tests read back the ink, the faces, the verdicts, each
  "% alike" and the record. They compare the sheet with the saved line pixel for pixel, also after
  the browser has wiped it, and look for the pictures in a high-contrast theme. (gallery.tests,
  wall.tests, canvas.tests, test/whole_sheet.py, test/high_contrast.py)
- **Four rules are checked after every event of a page test, but not in a release.** The studio's
  line has this sitter's allowance, nothing else draws during a push, Undo and Escape take a pull
  back to the same line, and the gallery gets the studio's own drawing and lineup. (studio.stet,
  gestures.stet, visit.stet)
- **The blurring is checked against a plain visitor,** who shares none of that code and has to get
  exactly the same distances. Rounding moves a likeness by at most 0.002 of a point in those tests.
  (plain_visitor.tests)
- **The lineup is tested for fairness.** The sitter is in each position, and is the most or least
  typical face, about equally often. A careful portrait is recognized among cousins. (sitting.tests)
- **A tool may stop short of what the proofs allow.** Tests show that the pen gets where it's led,
  that the line curls to the right darkness with paper between nearly all of its strands, and that
  as much slack moves as the page says. (stroke.tests, curl.tests, pushing.tests)
- **The rest of a pull is tested:** that it holds the nearest place, that a stretch which ends
  between two points ends on the line and within 10 cm, and that the place follows the hand.
  (stretch.tests, leeway.tests, pull.tests, pulling.tests)
- **Recording the hand's motions and carrying out each frame's plan are tested,** by comparing one
  hand's ink and a push's time at 30, 45, 60 and 120 frames a second. (pace.tests,
  test/frame_rates.py)
- **Saving and Undo are tested,** through reloads, other tabs and a crash, and so is the fact that
  each seed still gives the same faces and allowance. (saved.tests, undoing.tests, leaving.tests,
  old_drawings.tests, test/killed_browser.py)
- **The layouts are tested** in nearly 300 windows, and phones are only emulated. (layouts.tests,
  test/any_window.py)
- **Double presses are tested** at each change of screen. (test/double_press.py,
  test/double_press_tour.py)
- **Speed is measured.** On a portrait of 20,000 points, a pull costs less than twice what the bare
  nib does. With 60 of those on the wall, the studio is about as fast, and the wall appears within a
  second and can be scrolled and left while it fills in. (test/full_pull.py, slow/full_wall.py)

## The finer rules

### Drawing

The sheet is 60 by 75 cm. From 30 frames a second up, how dark the line gets depends on the hand and
not on the screen, and a push takes about as long on any.

The guided nib curls until the line matches the gray beneath it, and the freehand nib curls for as
long as you linger. With either, you can wander anywhere: where the pen would cross the line, the
two strands trade ends and bounce apart. The bare nib has no such help, and stops at its own line.

The keyboard works for every tool, and "How it works" lists the keys.

A second click or tap, on the same spot within half a second, doesn't draw on a sheet, press a button
or close a dialog that the first one brought up. The same spot is within 10 pixels for a mouse, and
24 for a finger or a pen. Any other press acts at once, so a double click on Undo undoes two steps.

### Pulling

A press within 3 cm of the line takes hold of the nearest place on it, which can be either end. A tie
goes to the earlier place. A press that's farther away does nothing, and the note under the sheet
says why. The stretch for 10 cm each way along the line is marked while it's held.

The place moves as the hand does, and stays on the sheet. The stretch bends with it, less the farther
it is from that place. A strand that's been pulled before follows the hand as a fresh one does.

The place goes straight toward where the hand would put it, so only where the hand is now counts. It
stops when the spool is empty, or about 3 mm short of another strand, and the note says which. So it
can spring back as the hand goes on, if it's stopped sooner on its new way. If another part of the
stretch meets a strand or the sheet's edge, that part stops, and the place goes on. Such a part can
come closer than 3 mm to a strand.

Letting go is one step to undo, unless nothing has moved. A straight stretch that's slid along itself
hasn't moved. Escape before you let go puts back exactly the line that was there, and anything else
that cuts a pull short counts as letting go.

### Undo and Clear

Undo goes back 40 steps, and is forgotten on a reload or when another tab saves.

Clear doesn't ask. While the sheet stays blank after it, Undo brings the line back exactly, even after
a reload and in any tab, and the note says so. Redoing a Clear counts as a Clear. After one new mark,
a reload loses the cleared line.

### The verdict

If all six faces show 0.0% alike, the visitor still takes the closest, and the wall counts her choice
like any other. In place of its praise or advice, the gallery then says that the line is like none of
them, and still shows who sat. "Next sitter" suggests a closer lineup whenever she's right, even about
a line like that.

### Your wall

Calling a new sitter hangs the drawing if it uses at least a meter of ink, whether or not you've
stepped back. A shorter or cleared line is dropped, and the dialog says which it will be. An undone
line is dropped without a warning. The wall has no limit of its own.

"Your wall" opens it from the studio, and from the gallery once she has chosen. Each portrait has its
line, sitter, company, ink, likeness and verdict. Above them is a record for each company, which waits
until she has seen them all. Looking changes nothing in the studio.

Choosing a portrait shows it in the gallery with its own lineup, where you can follow its thread or
download it.

- "Work on it again" moves it to the easel, with its own sitter and allowance and nothing to undo.
  It doesn't ask, but a note says whether the drawing that was there will be hung or dropped.
- "Take it down" asks first, and is final.

A drawing of a meter or more is on the easel or the wall, and never both, until you clear it, undo it
or take it down. That holds through a reload, a crash or a second tab. Every tab shows the same wall,
and one that's showing a portrait goes back to the wall if that portrait leaves it.

### Saving, and what can go wrong

The drawing is saved after each gesture, every two seconds during one, and when the page is hidden or
left, which ends the gesture. Every tab shows the same drawing.

If the easel's drawing is wiped or damaged, you get a blank sheet and a new sitter, and the wall stays
as it was. A drawing that had come from the wall is back there as it last hung, and none that you
took down comes back.

- If it's damaged, the page says so, and the next save leaves a copy under the key "drawing.unread".
  A tab that's already open keeps its drawing, and can save it again.
- If the whole local storage was wiped, a reload may bring the drawing back to the easel, unless
  you've since drawn, called a sitter, moved a portrait or taken one down.
- Text that still reads as a drawing is believed. So an old copy that's put back by hand can bring
  back a portrait that was taken down, or replace a newer one when it's hung.
- If only a cleared line is damaged, the sheet opens blank with the same sitter and nothing to undo.
- A drawing from the page's first version opens only until there's been a newer one. Its text stays
  under its own key.

A damaged portrait on the wall is an empty frame, which isn't in the record, and stays until it's
taken down. Less than a meter counts as damage, since no such line is ever hung. A portrait that
can't be read just then looks damaged until the wall is next opened.

If the browser won't store or remove a portrait, nothing moves, and the page says so. When it's
storing that fails, the page offers your drawing as a download. If the browser won't list the wall,
the wall says so and shows no portraits.

### Phones and small windows

A window has the layout for a sideways phone if it's 544 to 1100 pixels wide, and is either under 480
high or at least twice as wide as it's high. The sheet, its note, the spool, Draw, Push slack, Pull,
Undo and Step back are then all in view together, and so is the whole gallery once she has chosen.
The other tools scroll beside the sheet.

On an upright phone, "Your line, from afar" is in view under the sheet, and at 390 by 844 so are Pull,
Undo and Step back. At every size, Tab reaches the tools in the order that they're shown.

In any window of 568 by 320 or more, each of the gallery's buttons is in view or can be scrolled to.
Whenever "Work on it again" is in view, so is its whole note, clear of the visitor.

## Limits

- **"Never crosses" is about the middle of the line.** The ink is 2.4 mm wide, so two strands can look
  as if they touch. That's mostly at the sheet's edge, which the pen follows while the hand is off the
  sheet. In fast scribbles it was up to 9% of the line, all within 1.5 cm of the edge.
- **Below 30 frames a second, or on a device that can't keep up, the line may curl more slowly,**
  and a push may take longer. The page gives up the lost time, and never freezes to make it up.
- **At 10 to 12 cm a second, the freehand nib's curls may or may not catch,** on any screen, so two
  strokes that differ by a hair can come out dark and thin.
- **A pull doesn't shove other strands aside, or fold the line back along itself.** So among curls
  it moves only a few millimeters, and straight along the line it stops after about 7 cm. A strand,
  fold or sharp kink that's within about 9 mm of the place's way can stop it too.
- **A pull's stretch can end up to 1 cm early,** so that it ends exactly on the line. Points are on a
  grid of 0.1 mm, so a slanted piece of over 1 cm may have no point that's exactly on it. The rest of
  that one piece then shifts by up to 0.05 mm. The pen and a pull make pieces of about 4 mm, and
  a pull smooths out any wrinkle of under 1.5 mm in its stretch.
- **The wall is judged afresh after each reload.** On four cores, 60 full portraits took from 3 to 11
  seconds to fill in, and a portrait can't be chosen until its turn has come.
- **A step that's made in the instant before a crash can be lost.** If two tabs save within a few
  milliseconds, the later one's drawing is left on the easel.
- **If the browser refuses a tab's save, and another tab then saves,** the first can't save again
  until it's reloaded, and says so. That keeps it from overwriting the other's drawing.

## The code

The program and its tests are in site/src.

| Part | Files |
|-|-|
| The line and its rules | geometry, line, thread, their lemmas, and vector |
| What proposes edits to it | stroke, pen, curl, strands, slack, and pace, which times them; pull, stretch, leeway |
| Faces | face, painter, features, hair, shading, tones |
| The verdict | exhibit, sitting, visitor, blur |
| The easel's drawing, and saving it | draft, saved, svg_path, opening, easel_store, download |
| The wall's rules and storage | hooks, card, rack, moving |
| The page's state | studio, gestures, visit, wall, double_press |
| Its views | app, welcome, easel, sheet, toolbox, gallery, figure, close_up, sitter_dialog, wall_room, hung_gallery, refusal, canvas, tiles, wording |
| What the tests share | drawings, helpers, page_helpers, wall_helpers |

site/style.css has a section for each screen, and it alone decides which layout a window gets.
site/public/example.svg, on the first screen, was drawn by a scripted hand with the guided nib. The
scripts in test/ and slow/ try the built page. They share chromium.py, which drives the browser,
page.py, which has the page's steps, and drawings.py.

The easel is one saved text, and each hung portrait is a file in the browser, under "wall/NUMBER/ID".
Nothing can write both at once. So the wall leaves out the file whose id is on the easel, and a move
stores the file first and saves the easel last, which is the one moment at which anything moves.

A saved drawing keeps only a seed for its faces and allowance, so don't change what a seed gives.
old_drawings.tests says what to do instead. The spec functions, the numbers in claims and the tests'
plain models look like copies of the code, but they have to stay apart from it in order to check it.

The page uses Stet's look, icons, dialogs, shortcuts, undo and zoomable. It leaves out toasts and
tooltips, because a notice under the sheet never covers the drawing, and every button has its words
on it. The sheet isn't zoomable while you draw, since a drag there has to lead the pen. The wall isn't a
data table, since it's a room of pictures in one fixed order. It doesn't use `storage.records`, which
reads every record as the page opens, and shows a change before it's known to be stored.
