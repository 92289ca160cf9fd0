# A Face From Far Away

Scribble one line that never crosses itself, until it blurs into a portrait from across the room.

    stet run --watch    # serves the page at http://127.0.0.1:8080
    stet test           # runs the tests, which need Chromium
    stet prove          # proves the claims

It's written in Stet, whose pages are experimental. It has only been tried in Chromium.

## How to use it

1. **Draw.** Press on the gray face and wander. The slower you go, the more the line curls up. The
   pen never lifts, so each press carries on from the red dot.
2. **Push slack.** Drag from a place that's too dark to one that's too light, or tap to wind slack
   back on the spool.
3. **Step back.** A visitor tries to pick your sitter from six similar faces. You can then keep
   drawing, follow the thread from end to end, download it as an SVG, or try a closer lineup.

The guided nib curls until the line matches the gray beneath it, and the freehand nib curls for as
long as you linger. With either, you can wander anywhere: where the pen would cross the line, the
two strands trade ends and bounce apart, which leaves one uncrossed line. The bare nib has no such
help, and stops at its own line.

The keyboard works too, and "How it works" lists the keys. The drawing is saved in the browser
after each gesture, and every tab shows the same one. A new sitter replaces it.

## The rules that it keeps

These are proved:

- **The drawing is one unbroken line that never crosses, touches or retraces itself.** It's a list
  of points, each joined to the next, so it can't have a gap. Every edit is checked in exact
  arithmetic, and one that would tangle the line is refused. A saved drawing is checked in the same
  way. What's proved is that those checks miss nothing. (thread.stet, line.stet)
- **It stays within its whole-number allowance of ink.** Each straight piece costs its length,
  rounded up to a tenth of a millimeter on a sheet of 60 by 75 cm, and the ink that's counted as
  used is exactly the sum of those. (thread.stet)
- **No moment of a push leaves the line longer than it was at the start,** so pushing slack takes
  nothing from the spool. (slack.stet)
- **The visitor chooses the face that's closest to the blurred drawing.** Closest means the least
  sum of squared differences, once each picture has been blurred and brought to the same brightness
  and contrast. A tie goes to the first. The blurring and that evening out are only tested.
  (visitor.stet)
- **She's never told who sat.** With the same drawing and lineup, her verdict is the same whoever
  the sitter is. (sitting.stet)

These are only tested:

- The pen gets where it's led, the line curls to the right darkness, and slack really moves.
- Paper shows between nearly all strands. The proof is about the middle of the line, and the ink is
  2.4 mm wide, so two strands can still look as if they touch.
- The sitter is drawn by lot once the lineup has been made, and a careful portrait is recognized.
- The page shows the true line, ink and verdict. Undo, saving, downloading, touch and the keyboard
  work, and an interrupted gesture does no harm.

## The code

It's all in site/src.

| Part | Files |
|-|-|
| The line and its rules | geometry, line, thread, and their lemmas |
| What proposes edits to it | stroke, pen, curl, strands, slack |
| Faces | face, portrait, features, hair, shading, tones |
| The verdict | sitting, visitor, blur |
| The page's state | studio, visit, saved, svg_path |
| Its views | app, welcome, easel, sheet, toolbox, gallery, figure, close_up, sitter_dialog, canvas |

It uses Stet's look, icons, dialogs, shortcuts, undo and zoomable. It leaves out toasts and
tooltips, because a notice under the sheet never covers the drawing, and every button has its words
on it. The sheet isn't zoomable while you draw, since a drag there has to lead the pen.

site/public/example.svg, on the first screen, was drawn by a scripted hand with the guided nib.
