# A Face From Far Away

Scribble one line that never crosses itself, until it blurs into a portrait from across the room.

    stet run --watch       # serves the page at http://127.0.0.1:8080
    stet test --scripts    # runs the tests, which need Chromium and Python
    stet prove             # proves the claims
    stet build && SITE=site/tmp/site slow/full_wall.py    # times a wall of 60, in a few minutes

It's written in Stet, whose pages are experimental. It has only been tried in Chromium.

## How to use it

1. **Draw.** Press on the gray face and wander. The slower you go, the more the line curls up. The
   pen never lifts, so each press carries on from the red dot.
2. **Push slack.** Drag from a place that's too dark to one that's too light, or tap to wind slack
   back on the spool.
3. **Pull.** Take hold of a stray strand, and drag it aside.
4. **Step back.** A visitor tries to pick your sitter from six similar faces. You can then keep
   drawing, follow the thread from end to end, download it as an SVG, or try a closer lineup.

If all six faces show 0.0% alike, she still takes the closest, and the wall counts her choice like any
other. But the gallery says that the line is like none of them and that she took the least unlike, in
place of its praise or advice. It still shows who sat. "Next sitter" suggests a closer lineup whenever
she's right, even about a line like that.

The guided nib curls until the line matches the gray beneath it, and the freehand nib curls for as
long as you linger. With either, you can wander anywhere: where the pen would cross the line, the
two strands trade ends and bounce apart, which leaves one uncrossed line. The bare nib has no such
help, and stops at its own line.

From 30 frames a second up, how dark the line gets depends on the hand and not on the screen, and a
push takes about as long on any.

The keyboard works too, and "How it works" lists the keys.

A second click or tap, on the same spot within half a second, doesn't draw on a sheet, press a button
or close a dialog that the first one brought up. The same spot is within 10 pixels for a mouse, and
24 for a finger or a pen. Any other press acts at once, so a double click on Undo undoes two steps.

Undo goes back 40 steps. Clear doesn't ask. While the sheet stays blank after it, Undo brings the line
back exactly, even after a reload and in any tab, and the note under the sheet says so. Redoing a
Clear counts as a Clear. The rest of Undo is forgotten on a reload, or when another tab saves. So
after Clear and one new mark, a reload loses the cleared line.

On a phone that's held sideways, 544 to 1100 pixels wide, the sheet, its note, the ink that's left,
Draw, Push slack, Pull, Undo and Step back are all in view together, and so is the whole gallery once
she has chosen. The other tools scroll beside the sheet. That's the layout for any such window that's
under 480 high, or at least twice as wide as it's high. On an upright phone, "Your line, from afar" is
in view under the sheet, and at 390 by 844 so are Pull, Undo and Step back. At every size, Tab reaches
the tools in the order that they're shown.

In any window of 568 by 320 or more, each button of either gallery is in view or can be scrolled to.
Whenever "Work on it again" is in view, so is its whole note, clear of the visitor.

The drawing is saved in the browser after each gesture, every two seconds during one, and when the
page is hidden or left, which ends the gesture. A step made in the instant before a crash can be lost.
Every tab shows the same drawing. A cleared line is checked like any saved one, and if it's damaged,
the sheet opens blank with the same sitter and nothing to undo.

If the saved drawing is wiped or can't be opened, you get a blank sheet and a new sitter, and the
wall stays as it was. A drawing that had come from the wall is back there as it last hung.

- If it can't be opened, the page says so, and the next save leaves a copy under the key
  "drawing.unread". A tab that's already showing the drawing keeps it, and can save it again.
- If the whole local storage was wiped, a reload may bring the drawing back to the easel, unless
  you've since drawn, called a sitter, moved a portrait or taken one down.
- Saved text that still reads as a drawing is believed. So an old copy that's put back by hand can
  bring back a portrait that was taken down, or replace a newer one when it's hung.
- A drawing from the page's first version opens only until there's been a newer one. Its text stays
  under its own key.

## Pulling

**Taking hold.** A press within 3 cm of the line takes hold of the nearest place on it, and a tie
goes to the earlier. That can be either end. A press that's farther away does nothing, and the note
says why. The stretch for 10 cm each way, along the line as it was then, is marked while it's held.

**Dragging.** The place moves as the hand does, and stays on the sheet. The stretch bends with it,
less the farther it is from that place, and the rest of the line stays exactly where it was.

**As far as it can.** The place goes straight from where it was toward where the hand would put it,
so only where the hand is now counts, and not how it got there. It stops when the spool is empty, or
about 3 mm short of another strand, as the bare nib does, and the note says which. If another part
of the stretch meets a strand or the sheet's edge, that part stops, and the place goes on. A strand
that's been pulled before follows the hand as a fresh one does.

So a held place can spring back as the hand goes on, if it's stopped sooner on its new way.
And only the held place keeps 3 mm from other strands. The rest of the stretch can come closer, though
it never crosses one.

**Letting go** is one step to undo, unless nothing has moved. Escape before then puts back exactly
the line that was there. Anything else that cuts a pull short counts as letting go. A straight
stretch that's slid along itself hasn't moved.

## Your wall

**Hanging.** Calling a new sitter hangs the drawing on your wall if it uses at least a meter of ink,
whether or not you've stepped back. A shorter or cleared line is dropped, and the dialog says which
it will be. An undone line is dropped without a warning. If the browser won't store the portrait, it
stays on the easel with its sitter, and the page says so and offers the download. The wall has no
limit of its own.

**Looking.** "Your wall" opens it from the studio, and from the gallery once she has chosen. The last
portrait hung comes first. Each has its line, sitter, company, ink and likeness, and her verdict on
the line as it hangs. Above them is a record for each company, which waits until she has seen them
all. Looking changes nothing in the studio.

**Choosing a portrait** shows it in the gallery with its own lineup, where you can follow its thread
or download it.

- "Work on it again" moves it to the easel, with its own sitter and allowance and nothing to undo.
  The drawing that was there is hung or dropped, as for a new sitter, and a note says which. It
  doesn't ask. If either can't be stored, nothing moves.
- "Take it down" asks first, and is final.

**Keeping.** A drawing of a meter or more is in exactly one place, the easel or the wall, until you
clear it, undo it or take it down. No reload, crash or second tab loses or doubles it. Whatever
happens to the easel, no portrait on the wall is lost or doubled, and none that you took down comes
back. Every tab shows the same wall, and one that's showing a portrait goes back to the wall if that
portrait leaves it.

A hung portrait is checked like any saved drawing. One that's damaged is an empty frame, which isn't
in the record, and stays until it's taken down. Less than a meter counts as damage, since no such
line is ever hung, and the visitor doesn't judge one. A portrait that can't be read just then looks
damaged until the wall is next opened.

## Limits

- **"Never crosses" is about the middle of the line.** The pen follows the edge while the hand is
  off the sheet, since one that waited would cut across the face when the hand came back elsewhere.
  So strands can pile up there: in fast scribbles, up to 9% of the line looked as if it touched
  another part, all within 1.5 cm of the edge.
- **Below 30 frames a second, or on a device that can't keep up, the line may curl more slowly,**
  and a push may take longer. The page gives up the lost time, and never freezes to make it up.
- **At 10 to 12 cm a second, the freehand nib's curls may or may not catch,** on any screen, so two
  strokes that differ by a hair can come out dark and thin.
- **A pull doesn't shove other strands aside, or fold the line back along itself.** So among curls
  it moves only a few millimeters, and straight along the line it stops after about 7 cm. A strand,
  fold or sharp kink that's within about 9 mm of the place's way can stop it too.
- **A pull's stretch can end up to 1 cm early,** so that it ends exactly on the line. Points are on a
  grid of 0.1 mm, so a slanted piece of over 1 cm may have no point that's exactly on it. The rest of
  that one piece then shifts by up to 0.05 mm. The pen and a pull make pieces of about 4 mm, and
  a pull smooths out any wrinkle of under 1.5 mm in its stretch.
- **The wall is judged afresh after each reload.** It appears at once, but 60 full portraits took 11
  seconds to fill in on four cores, and a portrait can't be chosen until its turn has come.
- **If the browser refuses a tab's save, and another tab then saves,** the first can't save again
  until it's reloaded, and says so. That keeps it from overwriting the other's drawing.
- **A saved drawing keeps only a seed for its faces and allowance,** so don't change what a seed
  gives: old_drawings.tests says what to do instead.

## The rules that it keeps

### Proved

- **The drawing is one unbroken line that never crosses, touches or retraces itself.** It's a list
  of points, each joined to the next, so it can't have a gap. Every edit is checked in exact
  arithmetic, and one that would tangle the line is refused. A saved drawing or a cleared line is
  checked in the same way, and opens whole or not at all. What's proved is that those checks miss
  nothing. A tool may still stop short of what they'd allow. (thread.stet, line.stet, saved.stet)
- **It stays within its whole-number allowance of ink.** Each straight piece costs its length,
  rounded up to a tenth of a millimeter on a sheet of 60 by 75 cm, and the ink that's counted as
  used is exactly the sum of those. No edit changes the allowance, which is only set when a drawing
  is begun or opened, from its seed and its level of likeness. (thread.stet, saved.stet, app.stet)
- **No moment of a push leaves the line longer than it was at the start,** so pushing slack takes
  nothing from the spool. (slack.stet)
- **A pull moves only the stretch that was taken hold of.** What's proved is about the line's
  points: those over 10 cm along it from the held place stay where they were, in the same order. A
  stretch can also end between two points. It's only tested that such an end is on the line and
  within 10 cm, that the nearest place is held, and that it follows the hand. (stretch.stet,
  pull.stet)
- **From 30 frames a second up, a stroke or a push loses no time, and no frame has to make up
  much.** The work is done in ticks of 16 ms. What's proved is the plan for each frame: it has the
  ticks that are due, which are never more than three, and the hand's motions in order. Recording
  those motions, and carrying out the plan, are only tested. (pace.stet)
- **The visitor chooses the face that's closest to the blurred drawing.** Closest means the least
  sum of squared differences, once each picture has been blurred, brought to the same brightness
  and contrast, and rounded. A tie goes to the first. (sitting.stet, visitor.stet)
- **She's never told who sat.** With the same drawing and lineup, her verdict is the same whoever
  the sitter is. The gallery is given the drawing, the lineup and the verdict as one value, and no
  code on the page can put another verdict in it. (sitting.stet, exhibit.stet)
- **The wall gives each portrait the verdict that the visitor would.** A stored portrait is judged
  if, and only if, it passes a saved drawing's checks and has a meter of ink. Its ink and verdict are
  those of its own line, on the wall and in the gallery, and the record counts the verdicts exactly.
  The "% alike" and the sitter's picture beside it are only tested. (card.stet)
- **Each stored portrait is on the wall once, unless it's on the easel.** The wall has the copy that
  was hung last, and the newest come first. (hooks.stet)
- **A drawing that's to be hung stays on the easel until the browser has said that it's stored,**
  and its older copies stay until then. Hanging or dropping a drawing picks only its own copies to
  remove, and "Take it down" does nothing without a yes. (moving.stet, rack.stet, app.stet)

The last two rules go by each drawing's id. Giving a drawing one id for life, and listing, writing
and removing the right files, are only tested. So it isn't proved that no portrait is lost or
doubled.

The proofs are about calls that return, so they don't rule out a panic. Those about the verdict, a
saved drawing and a hung portrait assume that the painting, blurring and opening return.

### Where the proofs stop

All of this is only tested.

| The proof doesn't say | What tests it |
|-|-|
| That pictures really are blurred and evened out | A plain visitor, who shares none of that code, has to get exactly the same distances. (plain_visitor.tests) |
| That the rounding doesn't pick the face | Each likeness is within 0.002 of a point of what it is with no rounding, so only a closer call than that could go the other way. (plain_visitor.tests) |
| That the gallery shows the verdict and the faces that it was given | Page tests, including calls that the sitter wins or loses by under 0.05 of a point, and lines that are like none of the faces or barely like one. (gallery.tests) |
| That the gallery is given the studio's own drawing and lineup, that the studio's thread has this sitter's allowance, or that nothing else draws during a push | Each is checked after every event of every page test, but not in a release. (visit.stet, studio.stet, gestures.stet) |
| That a pull holds the nearest place, and that its stretch ends on the line | The place is compared with what exact fractions give, ties included. The ends are checked on the example portrait, and on long pieces of any slope. (stretch.tests, pull.tests) |
| That one Undo, or Escape, gives back exactly the line from before a pull | That both go back to the same line is checked after every event of every page test. Saved lines are compared, also once the pull itself has been saved, and on a full portrait. (gestures.stet, pulling.tests, test/full_pull.py) |
| That the lineup doesn't give the sitter away | The sitter is in each place, and is the most or least typical, about equally often. (sitting.tests) |
| That the sheet shows the line, with no gap or stale strand | After curling, pushing and undoing, it's compared with the saved line, and pixel for pixel with that line painted afresh, allowing for the browser's smoothing. (canvas.tests, tiles.tests, test/whole_sheet.py) |
| That the same hand leaves as dark a line on any screen | For generated hands and frames, motions fall between the same ticks as with no screen. In the built page, one hand's ink and a push's time are compared at 30, 45, 60 and 120 frames a second. (pace.tests, test/frame_rates.py) |
| That a drawing opens as it was saved, with the same sitter and allowance | Lines read back as written, and the lineups, pictures and allowances of a spread of seeds are on record. (svg_path.tests, saved.tests, old_drawings.tests) |
| That a meter is what gets hung, that the line that comes back is the one that went up, and that a move leaves each drawing in one place, through a crash or a race between tabs | Lines are compared before and after. The browser is killed at six moments of a move, and refuses the easel's save or the wall's. Two tabs make moves within 0 to 10 ms of each other. A browser has no lock on the easel, so if two tabs save within a few milliseconds, the later one's drawing is left there. (moving.tests, test/killed_move.py, test/racing_tabs.py) |
| That harm to the easel doesn't lose or double a portrait, or bring back one that was taken down | The saved drawing is removed, wiped, cut short or replaced, with and without a reload, after each of four pasts. Text that still reads as a drawing with an id is believed. (harmed_easel.tests, test/wiped_easel.py) |
| That the wall shows the verdicts and the record that it was given, for the text that's stored now, and that its buttons act on that portrait | Page tests read back each figure, line and sitter, in one tab and in two, and with damaged portraits. (wall.tests, hung_gallery.tests, moving.tests) |
| That paper shows between strands | Away from the sheet's edges, it does between nearly all. The proof is about the middle of the line, and the ink is 2.4 mm wide, so two strands can still look as if they touch. (stroke.tests) |

These are only tested too:

- The pen gets where it's led, the line curls to the right darkness, and as much slack moves as
  the page says.
- A pulled place gets where it's led, or stops for a strand or the spool, and the line bends less
  the farther it is from there. That's tried on strands that have been pulled up to four times
  before. (leeway.tests, pull.tests)
- On a portrait of 20,000 points, a pull costs the page less than twice what the bare nib does for
  each move of the hand. (test/full_pull.py)
- A careful portrait is recognized among cousins. Closer lineups are meant to be harder.
- The page shows the true ink. Undo, saving, downloading, touch and the keyboard work, and an
  interrupted gesture does no harm, even if it's another tab that interrupts it.
- It's the cleared line that's saved and that Undo brings back, after a reload and in another tab,
  and damage to it harms nothing else. (undoing.tests)
- A gesture that's under way outlasts a reload, a close or a switch of tabs, and what's been saved
  outlasts a crash of the browser. (leaving.tests, test/killed_browser.py)
- What's needed is in view on a phone, at eight sizes sideways and one upright, and none of it covers
  the rest. Tab follows the tools at six sizes. The rules for sideways phones, the galleries' buttons
  and the note are tried in nearly 300 more windows. (layouts.tests, test/any_window.py)
- A double click or tap doesn't carry through at any change of screen, and other presses act at once.
  (test/double_press.py, test/double_press_tour.py)
- With 60 full portraits, the studio is about as fast, and the wall appears within a second and can
  be scrolled and left while it fills in. (slow/full_wall.py, which `stet test` doesn't run)
- The pictures come back if the browser wipes them, as it does when it loses the GPU, and they can be
  seen in a high-contrast theme.

## The code

It's all in site/src, but for the scripts in test/ and slow/, which drive the built page in Chromium.

| Part | Files |
|-|-|
| The line and its rules | geometry, line, thread, and their lemmas |
| What proposes edits to it | stroke, pen, curl, strands, slack, and pace, which times them; pull, stretch, leeway |
| Faces | face, painter, features, hair, shading, tones |
| The verdict | exhibit, sitting, visitor, blur |
| The wall's rules and storage | hooks, card, rack, moving |
| The page's state | studio, visit, wall, saved, svg_path, double_press |
| Its views | app, welcome, easel, sheet, toolbox, gallery, figure, close_up, sitter_dialog, wall_room, hung_gallery, refusal, canvas, tiles |

The easel is one saved text, and each hung portrait is a file in the browser, under "wall/NUMBER/ID".
Nothing can write both at once. So the wall leaves out the file whose id is on the easel, and a move
stores the file first and saves the easel last, which is the one moment at which anything moves.

It uses Stet's look, icons, dialogs, shortcuts, undo and zoomable. It leaves out toasts and
tooltips, because a notice under the sheet never covers the drawing, and every button has its words
on it. The sheet isn't zoomable while you draw, since a drag there has to lead the pen. The wall isn't a
data table, since it's a room of pictures in one fixed order. It doesn't use `storage.records`, which
reads every record as the page opens, and shows a change before it's known to be stored.

site/public/example.svg, on the first screen, was drawn by a scripted hand with the guided nib.
