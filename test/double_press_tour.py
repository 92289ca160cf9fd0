#!/usr/bin/env python3
"""Presses twice at each change of screen, which has to give the screens that pressing once does."""
import time

from chromium import browser, site_and_profile
from hands import find, pass_time, press, set_up, spot_on, wait
from portraits import A

# Each of these brings up a screen or a dialog, or closes one.
TOUR = [
    "How it works", "Close", "Step back", "Skip to her choice", "Follow the thread", "Close", "Next sitter", "Cancel",
    "Keep drawing", "New sitter", "Cancel", "New sitter", "Cousins", "Your wall", ".portrait", "Take it down", "Cancel",
    "Back to the wall", ".portrait", "Work on it again", "Your wall", "Back to the studio",
]
SETTLED = "!document.querySelector('[aria-busy=true]')"


def screen_of(tab):
    tab.wait_until(SETTLED)
    shows_face = tab.run("document.querySelector('input')?.checked")
    return tab.texts("h1, h2, button"), tab.texts("[aria-pressed=true]"), shows_face, tab.saved_line()


with site_and_profile() as (address, profile), browser(profile) as tab:
    tab.open_drawing(address, A)
    for hand in ["mouse", "finger"]:
        set_up(tab, hand)
        tab.wait_frames(2)
        screens = []
        for target in TOUR:
            tab.run(f"{find(target)}.click()")
            screens.append(screen_of(tab))

        for across, slip in [(0.1, 3), (0.9, -3)]:
            for target, screen in zip(TOUR, screens):
                spot = spot_on(tab, target, across)
                press(tab, hand, spot)

                # The page's clock stands still meanwhile, so that a slow disk doesn't widen the gap.
                while not tab.run(SETTLED):
                    time.sleep(0.01)

                # The browser isn't told that this is a second click, and it's too late for a second tap.
                if hand == "finger":
                    wait(tab, 380)
                else:
                    pass_time(tab, 380)
                press(tab, hand, {**spot, "x": spot["x"] + slip})
                pass_time(tab, 520)
                assert screen_of(tab) == screen, f"a second press by {hand} got through, after one on {target}"
