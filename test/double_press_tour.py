#!/usr/bin/env python3
"""Presses twice at each change of screen, which has to give the screens that pressing once does."""
import time

from drawings import A
from page import fresh_page

# Each of these brings up a screen or a dialog, or closes one.
TOUR = [
    "How it works", "Close", "Step back", "Skip to her choice", "Follow the thread", "Close", "Next sitter", "Cancel",
    "Keep drawing", "New sitter", "Cancel", "New sitter", "Cousins", "Your wall", ".portrait", "Take it down", "Cancel",
    "Back to the wall", ".portrait", "Work on it again", "Your wall", "Back to the studio",
]
SETTLED = "!document.querySelector('[aria-busy=true]')"


def screen_of(tab):
    tab.wait_until(SETTLED)
    shows_face = tab.run("document.querySelector('input')?.checked")
    return tab.texts("h1, h2, button"), tab.texts("[aria-pressed=true]"), shows_face, tab.saved_line()


with fresh_page() as tab:
    tab.open_drawing(A)
    for hand in ["mouse", "finger"]:
        tab.use(hand)
        tab.wait_frames(2)
        screens = []
        for target in TOUR:
            tab.click(target)
            screens.append(screen_of(tab))

        for across, slip in [(0.1, 3), (0.9, -3)]:
            for target, screen in zip(TOUR, screens):
                spot = tab.spot_on(target, across)
                tab.press(spot)

                # The page's clock stands still meanwhile, so that a slow disk doesn't widen the gap.
                while not tab.run(SETTLED):
                    time.sleep(0.01)

                # The browser isn't told that this is a second click, and it's too late for a second tap.
                if hand == "finger":
                    tab.pass_real_time_too(380)
                else:
                    tab.pass_time(380)
                tab.press({**spot, "x": spot["x"] + slip})
                tab.pass_time(520)
                assert screen_of(tab) == screen, f"a second press by {hand} got through, after one on {target}"
