# Reviews

The five bugs below have since been fixed, and README.md has the owner's answers to the questions.

## 2027-01-08, of b681ce0

Two bugs, both seen in Chromium. Places are in centimeters from the sheet's top left corner.
Drawing A is seed 1 among cousins, with the line `m1000,2000 4000,0 0,1000 -4000,0 0,1000 4000,0`.

### Bugs

**1. A strand that has been pulled once can refuse to be pulled again, across bare paper.**

- **Input.** Open A and choose Pull. Press at (30, 40), drag to (36, 40.5), and let go. The strand
  is still almost straight. Now press at (38, 40), and drag to (33, 50).
- **Right answer.** The place follows the hand, to about (33.1, 50.3). README.md says that it stops
  only for the spool or another strand. There are 47.59 m on the spool, there's no line below this
  strand, and the drag leads away from it, and not along it. On a fresh A, the same drag gets there.
- **What it did.** The place stayed at (38.1, 40.3), and the note said "Your own line is in the way,
  so it goes no farther." With the hand at (36, 50) the place was pulled the whole 10 cm, and with
  the hand at (35, 50) it wasn't pulled at all.
- **How often.** After a first pull of 5 to 15 cm roughly along the strand, 116 of 10,908 second
  pulls into open paper went less than 3 cm of their 10 or more. It also happened on a slanted
  strand, and on one drawn with the guided nib. Moving a stray strand takes several pulls.

**2. A damaged easel brings back a drawing from an earlier version, even one that's already on the
wall or was taken down.**

- **Input.** Store A under "drawing" in the `:local` area, as the first version did, and open the
  page. Call a new sitter, which hangs A. Replace "drawing" in `:unsent` with `nonsense`, and reload.
- **Right answer.** A blank sheet, and A on the wall once. README.md says that the page "says so and
  starts afresh", and that a drawing "is in exactly one place, the easel or the wall".
- **What it did.** The note said that the drawing couldn't be opened, but A was on the easel, with
  47.60 m left, and on the wall too. Calling a new sitter left two of A on the wall. If A was taken
  down before the damage, which "is final", it came back to the easel and was hung again.

### For the owner to decide

- **Should a pull spring back while the hand goes on?** On A, press at (30, 40), and drag to
  (44, 42). The place follows. Carry on to (46, 42), and it jumps 7 cm back, to (37, 40.9), though
  the note says only that it "goes no farther". That follows from two rules in README.md: only where
  the hand is now counts, and a pull along the line stops after about 7 cm. An empty spool does the
  same: an end that had moved 3 cm went all the way home when the hand turned.
- **Should a pull keep 3 mm from every strand?** README.md promises that for the held place. In 1 of
  400 pulls on the example portrait, the stretch went from over 5 mm to 1.2 mm from a strand,
  middle to middle. The ink is 2.4 mm wide, so that's too close for paper to show, though they don't
  cross.
- **Should Undo stop at 40 steps?** After 45 small pulls, the first five couldn't be undone. Neither
  README.md nor the page gives that limit.
- **Should one tap after Clear cost the cleared portrait?** Bring a portrait off the wall, Clear it,
  tap the sheet once with Draw, and reload. There's nothing to undo, and it isn't on the wall.
  README.md allows that, since the sheet is no longer blank.
- **Should a tab whose save was refused be able to catch up?** Once another tab has saved, it can't
  save or hang its drawing, even when there's room again. It says so, as README.md does, but the
  only way to keep that work is to download it.

### Tried, and found right

- **Pulling.** About 10,000 random drags through the pull's code, on A, on strands from the guided
  and bare nibs, and on the example portrait, with no panic. By mouse, touch and keyboard in the
  built page: Escape after a save, a second finger or button, the sheet's edge, and an empty spool.
  A pull in the middle of a long slanted piece shifted the rest of it by under 0.001 mm.
- **The proved rules.** 130 mixed pulls, strokes and pushes on the example portrait. After each, a
  separate exact check found no crossing and the same ink as the spool. Undo, Redo and Escape gave
  back the exact line.
- **Size.** A pull of 87 cm past 16,700 points took under 50 ms for each move of the hand.
- **Saved work.** Two tabs during a pull, Back after another tab's save, full storage, an easel
  that's cut short, and a portrait taken off the wall, pulled, cleared, brought back and hung again.
- **Doing it twice.** Double clicks on a new sitter and on "Work on it again" moved each drawing
  once. At 13 window sizes, a second click on "Take it down" doesn't land on its yes.

Phones were only emulated. I didn't kill the browser, or race two tabs.

## 2027-01-08, of 4c34304

A second review of the same code, which looked where the first didn't. Its two bugs are still open.
Here are three more, all seen in Chromium. Drawing A is as above, and sizes are the window's.

### Bugs

**1. Wiping the easel's storage during a first visit deletes a portrait from the wall.**

- **Input.** In a fresh browser, meet your sitter, draw over a meter, and call a new sitter. Do that
  again, so that two portraits hang. Don't reload. In another tab on the same site, run
  `localStorage.clear()`, as another page that's served from that address might. Back in the first
  tab, look at the wall, call a new sitter, and reload.
- **Right answer.** A blank sheet, and both portraits on the wall. The wipe left both of their files
  alone, and README.md says that a portrait stays "until you clear it or take it down".
- **What it did.** The first sitter came back with a blank sheet, and the first portrait was missing
  from the wall. The dialog for a new sitter gave no warning, and then that portrait's file was
  deleted for good.
- **How often.** It's narrow. With one reload before the wipe, both portraits were kept.

**2. In a short window, the warning that "Work on it again" drops a line can't be seen.**

- **Input.** Hang A. Open the example portrait, and Clear it. At 1093 by 500, which is about what a
  1366 by 768 laptop leaves at 125%, choose A on the wall, and click "Work on it again".
- **Right answer.** The note "Working on it again drops the short or cleared line on your easel" is
  in view, or can at least be scrolled to. README.md says that "a note says which", and it's the
  only warning, since the button doesn't ask.
- **What it did.** The note was 13 pixels below the window, and the page wouldn't scroll. The buttons
  showed, and the click lost the cleared portrait for good.
- **Where else.** The note can't be reached either at 1280 by 540, and at 568 by 320, a small
  sideways phone, where "Take it down" is cut off too. It's whole at 1280 by 600.

**3. On a large phone that's held sideways, Step back is out of view.**

- **Input.** Open A at 998 by 448, 960 by 432 or 1096 by 411.
- **Right answer.** README.md says that on a sideways phone, Undo and Step back are in view with the
  sheet, "and so is the whole gallery once she has chosen". Step back is in view at 956 by 440.
- **What it did.** It used the layout for a desktop, with Step back over 80 pixels below the window.
  At 998 by 368, as under a browser's bars, Undo was out of view too. At 998 by 448 the gallery's
  buttons were cut off. Here the page does scroll.

### For the owner to decide

- **Should a portrait that's been undone go without a word?** Draw it in one stroke, and Undo. Redo
  would bring it back, but neither "New sitter" nor "Work on it again" warns of it, as both do for a
  cleared line. After a new sitter, it's gone.
- **Should "Work on it again" ask before it drops a cleared portrait?** At 844 by 390, with two
  portraits hung, the button appears where the second one's plaque was. Two taps there, 0.3 seconds
  apart, lost a cleared portrait. Two taps 0.2 seconds apart didn't.
- **Should a failed read look like damage?** While I made the browser's reads fail, two sound
  portraits each said "This portrait can't be opened", with only "Take it down" on offer. Both were
  back the next time that the wall was opened.

### Tried, and found right

- **The pen.** 1,920 random strokes with the guided and freehand nibs, half of them free to leave the
  sheet. Each ended, within 1 cm of the hand. Lingering for 29 seconds in a corner, on an edge or on
  the face levels off, and the pen gets out again.
- **Pushing slack.** 90 pushes on the example portrait, with no panic. I read the figures for 20, and
  what the long ones reported matched the ink that arrived.
- **The proved rules, in the built page.** Of 300 small saved lines, many of which touch or retrace
  themselves, it opened just the 115 that a separate exact check allows. For 16 lineups, a separate
  comparison of the pictures on show picked the same face, with each likeness within 0.4 of a point.
- **Crashes and races.** I killed the browser after taking down, clearing, dropping, hanging again
  and a refused save, and restarted it with two tabs. I also raced "Take it down" against "Work on it
  again". No portrait was lost or doubled. A step made in the instant before a kill could be lost.
- **Storage.** With all storage blocked, drawing works and the page says what it can't keep. The wall
  fills in without its worker. The download has the exact line.
- **Screens and keys.** The studio, the sitter's dialog, the close-up and both galleries at 37 sizes.
  Every button could be clicked, though the galleries' were partly cut off in some windows of 540
  pixels high or less. Escape closes dialogs, and the shortcuts work with nothing focused.

Phones were only emulated, and I tried no browser but Chromium.
