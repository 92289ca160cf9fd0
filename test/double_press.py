#!/usr/bin/env python3
"""Clicks and taps twice. The second press mustn't reach what the first brought up."""
import time

from chromium import browser, site_and_profile
from portraits import A, B, C, choose, hang, open_wall, whereabouts


def set_up(tab, hand):
    width, height = (1280, 900) if hand == "mouse" else (844, 390)
    tab.call("Emulation.setDeviceMetricsOverride", width=width, height=height, deviceScaleFactor=1, mobile=hand == "finger")
    tab.call("Emulation.setTouchEmulationEnabled", enabled=hand == "finger")


def find(target):
    """The target is a selector, or else the first words on a button."""
    if target[0] in ".#":
        return f"document.querySelector('{target}')"
    buttons = "[...(document.querySelector('dialog[open]') ?? document).querySelectorAll('button')]"
    return f"{buttons}.find(it => it.innerText.trim().startsWith('{target}'))"


def spot_on(tab, target, across=0.5):
    box = tab.run(f"{find(target)}.scrollIntoView({{ block: 'nearest' }}); {find(target)}.getBoundingClientRect().toJSON()")
    return {"x": box["x"] + box["width"] * across, "y": box["y"] + box["height"] / 2}


def press(tab, hand, spot, count=1):
    if hand == "mouse":
        for kind in ["mousePressed", "mouseReleased"]:
            tab.call("Input.dispatchMouseEvent", type=kind, button="left", clickCount=count, **spot)
    else:
        tab.call("Input.dispatchTouchEvent", type="touchStart", touchPoints=[spot])
        tab.call("Input.dispatchTouchEvent", type="touchEnd", touchPoints=[])


def pass_time(tab, ms):
    tab.run(f"pass_time({ms})")


def wait(tab, ms):
    """The browser counts taps by the real clock, so that has to move as well as the page's."""
    end = time.monotonic() + ms / 1000
    pass_time(tab, ms)
    time.sleep(max(end - time.monotonic(), 0))


def press_twice(tab, hand, spot, gap_ms):
    press(tab, hand, spot)
    wait(tab, gap_ms)
    press(tab, hand, spot, count=2)
    wait(tab, 600)


def check_a_company(tab, address):
    set_up(tab, "mouse")
    for count, gap_ms in enumerate([30, 150, 300], 1):
        tab.open_drawing(address, A)
        tab.click("New sitter")
        spot = spot_on(tab, "Neighbors")
        press_twice(tab, "mouse", spot, gap_ms)
        tab.wait_until("!document.querySelector('dialog')")
        assert tab.saved_line() == "", f"a click after {gap_ms} ms drew"
        assert "Undo" in tab.texts("button:disabled") and whereabouts(tab) == ("", "A" * count)
        press(tab, "mouse", spot)
        wait(tab, 300)
        assert tab.saved_line() != ""


def check_undo(tab, address):
    for hand in ["mouse", "finger"]:
        set_up(tab, "mouse")
        tab.open_drawing(address, A)
        lines = [tab.drag((5000, y), rest_ms=480) or tab.saved_line() for y in [5000, 6000, 7000]]
        set_up(tab, hand)
        tab.wait_frames(2)
        press_twice(tab, hand, spot_on(tab, "Undo"), 150)
        assert tab.saved_line() == lines[0] != lines[1]


def check_a_plaque(tab, address):
    set_up(tab, "finger")
    for drawing in [A, B]:
        hang(tab, address, drawing)
    tab.open_drawing(address, C)
    for gap_ms in [200, 300, 450]:
        tab.click("Clear")
        choose(tab, 1)
        spot = spot_on(tab, "Work on it again", across=0.1)
        whereabouts(tab)
        open_wall(tab)
        assert tab.run("Boolean(document.elementFromPoint({x}, {y}).closest('li:nth-child(2) .plaque'))".format(**spot))
        press_twice(tab, "finger", spot, gap_ms)
        assert tab.texts(".speech h1") == ["“It’s number 6.”"], f"a tap after {gap_ms} ms left the gallery"
        assert whereabouts(tab) == ("", "BA")
        tab.click("Undo")
        assert tab.saved_line() == C["line"]


# Each of these brings up a screen or a dialog, or closes one.
TOUR = [
    "How it works", "Close", "Step back", "Skip to her choice", "Follow the thread", "Close", "Next sitter", "Cancel",
    "Keep drawing", "New sitter", "Cancel", "New sitter", "Cousins", "Your wall", ".portrait", "Take it down", "Cancel",
    "Back to the wall", ".portrait", "Work on it again", "Your wall", "Back to the studio",
]
SETTLED = "!document.querySelector('[aria-busy=true]')"


def screen_of(tab):
    tab.wait_until(SETTLED)
    return tab.texts("h1, h2, button"), tab.texts("[aria-pressed=true]"), tab.run("document.querySelector('input')?.checked"), tab.saved_line()


def check_the_tour(tab, address):
    """Pressing twice at each stop has to give the screens that pressing once does."""
    tab.open_drawing(address, A)
    for hand in ["mouse", "finger"]:
        set_up(tab, hand)
        tab.wait_frames(2)
        screens = []
        for target in TOUR:
            tab.run(f"{find(target)}.click()")
            screens.append(screen_of(tab))

        for across, slip in [(0.1, 3), (0.9, -3)]:
            for target, screen in zip(TOUR, screens):
                spot = spot_on(tab, target, across)
                press(tab, hand, spot)
                tab.wait_until(SETTLED)

                # The browser isn't told that this is a second click, and it's too late for a second tap.
                (wait if hand == "finger" else pass_time)(tab, 380)
                press(tab, hand, {**spot, "x": spot["x"] + slip})
                pass_time(tab, 520)
                assert screen_of(tab) == screen, f"a second press by {hand} got through, after one on {target}"


def check_other_presses(tab, address):
    """One that's elsewhere, or later, acts at once. So does a second on the sheet, and a key."""
    set_up(tab, "mouse")
    tab.visit(address)
    spot = spot_on(tab, "Meet your sitter", across=0.1)
    press_twice(tab, "mouse", spot, 150)
    assert "Undo" in tab.texts("button:disabled"), "a second click drew, after one on the welcome"

    for gap_ms, aside in [(30, 40), (520, 0)]:
        tab.open_drawing(address, A)
        tab.click("New sitter")
        spot = spot_on(tab, "Cancel")
        press(tab, "mouse", spot)
        wait(tab, gap_ms)
        press(tab, "mouse", {**spot, "x": spot["x"] - aside})
        wait(tab, 600)
        assert tab.saved_line() != A["line"], f"a click {aside} pixels away was dropped after {gap_ms} ms"

    tab.open_drawing(address, A)
    tab.click("Pull")
    press(tab, "mouse", spot_on(tab, "#sheet"))
    tab.drag((3000, 3750), (3000, 4750))
    assert tab.saved_line() != A["line"]

    press(tab, "mouse", spot_on(tab, "Step back"))
    tab.wait_frames(2)
    tab.call("Input.dispatchKeyEvent", type="keyDown", key="Enter", code="Enter", windowsVirtualKeyCode=13, text="\r")
    assert tab.texts(".speech h1") == ["“It’s number 6.”"]


for check in [check_a_company, check_undo, check_a_plaque, check_the_tour, check_other_presses]:
    with site_and_profile() as (address, profile), browser(profile) as tab:
        check(tab, address)
