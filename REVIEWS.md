# Reviews

## 2027-01-08, of b681ce0

Two bugs, both seen in Chromium. Places are in centimeters from the sheet's top left corner.
Drawing A is seed 1 among cousins, with the line `m1000,2000 4000,0 0,1000 -4000,0 0,1000 4000,0`.

### Bugs

**1. A strand that has been pulled once can refuse to be pulled again, across bare paper.**

- **Input.** Open A and choose Pull. Press at (30, 40), drag to (36, 40.5), and let go. The strand
  is still almost straight. Now press at (38, 40), and drag to (33, 50).
- **Right answer.** The place follows the hand, to about (33.1, 50.3). README.md says that it stops
  only for the spool or another strand. There are 47.59 m on the spool, there's no line below this
  strand, and the drag leads away from it, and not along it. On a fresh A, the same drag gets there.
- **What it did.** The place stayed at (38.1, 40.3), and the note said "Your own line is in the way,
  so it goes no farther." With the hand at (36, 50) the place was pulled the whole 10 cm, and with
  the hand at (35, 50) it wasn't pulled at all.
- **How often.** After a first pull of 5 to 15 cm roughly along the strand, 116 of 10,908 second
  pulls into open paper went less than 3 cm of their 10 or more. It also happened on a slanted
  strand, and on one drawn with the guided nib. Moving a stray strand takes several pulls.

**2. A damaged easel brings back a drawing from an earlier version, even one that's already on the
wall or was taken down.**

- **Input.** Store A under "drawing" in the `:local` area, as the first version did, and open the
  page. Call a new sitter, which hangs A. Replace "drawing" in `:unsent` with `nonsense`, and reload.
- **Right answer.** A blank sheet, and A on the wall once. README.md says that the page "says so and
  starts afresh", and that a drawing "is in exactly one place, the easel or the wall".
- **What it did.** The note said that the drawing couldn't be opened, but A was on the easel, with
  47.60 m left, and on the wall too. Calling a new sitter left two of A on the wall. If A was taken
  down before the damage, which "is final", it came back to the easel and was hung again.

### For the owner to decide

- **Should a pull spring back while the hand goes on?** On A, press at (30, 40), and drag to
  (44, 42). The place follows. Carry on to (46, 42), and it jumps 7 cm back, to (37, 40.9), though
  the note says only that it "goes no farther". That follows from two rules in README.md: only where
  the hand is now counts, and a pull along the line stops after about 7 cm. An empty spool does the
  same: an end that had moved 3 cm went all the way home when the hand turned.
- **Should a pull keep 3 mm from every strand?** README.md promises that for the held place. In 1 of
  400 pulls on the example portrait, the stretch went from over 5 mm to 1.2 mm from a strand,
  middle to middle. The ink is 2.4 mm wide, so that's too close for paper to show, though they don't
  cross.
- **Should Undo stop at 40 steps?** After 45 small pulls, the first five couldn't be undone. Neither
  README.md nor the page gives that limit.
- **Should one tap after Clear cost the cleared portrait?** Bring a portrait off the wall, Clear it,
  tap the sheet once with Draw, and reload. There's nothing to undo, and it isn't on the wall.
  README.md allows that, since the sheet is no longer blank.
- **Should a tab whose save was refused be able to catch up?** Once another tab has saved, it can't
  save or hang its drawing, even when there's room again. It says so, as README.md does, but the
  only way to keep that work is to download it.

### Tried, and found right

- **Pulling.** About 10,000 random drags through the pull's code, on A, on strands from the guided
  and bare nibs, and on the example portrait, with no panic. By mouse, touch and keyboard in the
  built page: Escape after a save, a second finger or button, the sheet's edge, and an empty spool.
  A pull in the middle of a long slanted piece shifted the rest of it by under 0.001 mm.
- **The proved rules.** 130 mixed pulls, strokes and pushes on the example portrait. After each, a
  separate exact check found no crossing and the same ink as the spool. Undo, Redo and Escape gave
  back the exact line.
- **Size.** A pull of 87 cm past 16,700 points took under 50 ms for each move of the hand.
- **Saved work.** Two tabs during a pull, Back after another tab's save, full storage, an easel
  that's cut short, and a portrait taken off the wall, pulled, cleared, brought back and hung again.
- **Doing it twice.** Double clicks on a new sitter and on "Work on it again" moved each drawing
  once. At 13 window sizes, a second click on "Take it down" doesn't land on its yes.

Phones were only emulated. I didn't kill the browser, or race two tabs.
