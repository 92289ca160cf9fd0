#!/usr/bin/env python3
"""Clicks and taps twice. The second press mustn't reach what the first brought up."""
from chromium import browser, site_and_profile
from hands import press, press_twice, set_up, spot_on, wait
from portraits import A, B, C, choose, hang, open_wall, whereabouts


def check_a_company(tab, address):
    set_up(tab, "mouse")
    for count, gap_ms in enumerate([30, 150, 300], 1):
        tab.open_drawing(address, A)
        tab.click("New sitter")
        spot = spot_on(tab, "Neighbors")
        press_twice(tab, "mouse", spot, gap_ms)
        tab.wait_until("!document.querySelector('dialog')")
        assert tab.saved_line() == "", f"a click after {gap_ms} ms drew"
        assert "Undo" in tab.texts("button:disabled") and whereabouts(tab) == ("", "A" * count)
        press(tab, "mouse", spot)
        wait(tab, 300)
        assert tab.saved_line() != ""


def check_undo(tab, address):
    for hand in ["mouse", "finger"]:
        set_up(tab, "mouse")
        tab.open_drawing(address, A)
        lines = [tab.drag((5000, y), rest_ms=480) or tab.saved_line() for y in [5000, 6000, 7000]]
        set_up(tab, hand)
        tab.wait_frames(2)
        press_twice(tab, hand, spot_on(tab, "Undo"), 150)
        assert tab.saved_line() == lines[0] != lines[1]


def check_a_plaque(tab, address):
    set_up(tab, "finger")
    for drawing in [A, B]:
        hang(tab, address, drawing)
    tab.open_drawing(address, C)
    for gap_ms in [200, 300, 450]:
        tab.click("Clear")
        choose(tab, 1)
        spot = spot_on(tab, "Work on it again", across=0.1)
        whereabouts(tab)
        open_wall(tab)
        assert tab.run("Boolean(document.elementFromPoint({x}, {y}).closest('li:nth-child(2) .plaque'))".format(**spot))
        press_twice(tab, "finger", spot, gap_ms)
        assert tab.texts(".speech h1") == ["“It’s number 6.”"], f"a tap after {gap_ms} ms left the gallery"
        assert whereabouts(tab) == ("", "BA")
        tab.click("Undo")
        assert tab.saved_line() == C["line"]


def check_other_presses(tab, address):
    """One that's elsewhere, or later, acts at once. So does a second on the sheet, and a key."""
    set_up(tab, "mouse")
    tab.visit(address)

    # The button moves when the pictures under it arrive.
    tab.wait_until("[...document.images].every(it => it.complete)")
    spot = spot_on(tab, "Meet your sitter", across=0.1)
    press_twice(tab, "mouse", spot, 150)
    assert "Undo" in tab.texts("button:disabled"), "a second click drew, after one on the welcome"

    for gap_ms, aside in [(30, 40), (520, 0)]:
        tab.open_drawing(address, A)
        tab.click("New sitter")
        spot = spot_on(tab, "Cancel")
        press(tab, "mouse", spot)
        wait(tab, gap_ms)
        press(tab, "mouse", {**spot, "x": spot["x"] - aside})
        wait(tab, 600)
        assert tab.saved_line() != A["line"], f"a click {aside} pixels away was dropped after {gap_ms} ms"

    tab.open_drawing(address, A)
    tab.click("Pull")
    press(tab, "mouse", spot_on(tab, "#sheet"))
    tab.drag((3000, 3750), (3000, 4750))
    assert tab.saved_line() != A["line"]

    press(tab, "mouse", spot_on(tab, "Step back"))
    tab.wait_frames(2)
    tab.call("Input.dispatchKeyEvent", type="keyDown", key="Enter", code="Enter", windowsVirtualKeyCode=13, text="\r")
    assert tab.texts(".speech h1") == ["“It’s number 6.”"]


for check in [check_a_company, check_undo, check_a_plaque, check_other_presses]:
    with site_and_profile() as (address, profile), browser(profile) as tab:
        check(tab, address)
