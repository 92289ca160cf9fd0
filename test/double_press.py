#!/usr/bin/env python3
"""Clicks and taps twice. The second press mustn't reach what the first brought up."""
from drawings import A, B, C
from page import fresh_page


def press_twice(tab, spot, gap_ms):
    tab.press(spot)
    tab.pass_real_time_too(gap_ms)
    tab.press(spot, count=2)
    tab.pass_real_time_too(600)


def check_a_company(tab):
    tab.use("mouse")
    for count, gap_ms in enumerate([30, 150, 300], 1):
        tab.open_drawing(A)
        tab.click("New sitter")
        spot = tab.spot_on("Neighbors")
        press_twice(tab, spot, gap_ms)
        tab.wait_until("!document.querySelector('dialog')")
        assert tab.saved_line() == "", f"a click after {gap_ms} ms drew"
        assert "Undo" in tab.texts("button:disabled") and tab.whereabouts() == ("", "A" * count)
        tab.press(spot)
        tab.pass_real_time_too(300)
        assert tab.saved_line() != ""


def check_undo(tab):
    for hand in ["mouse", "finger"]:
        tab.use("mouse")
        tab.open_drawing(A)
        lines = [tab.drag((5000, y), rest_ms=480) or tab.saved_line() for y in [5000, 6000, 7000]]
        tab.use(hand)
        tab.wait_frames(2)
        press_twice(tab, tab.spot_on("Undo"), 150)
        assert tab.saved_line() == lines[0] != lines[1]


def check_a_plaque(tab):
    tab.use("finger")
    for drawing in [A, B]:
        tab.hang(drawing)
    tab.open_drawing(C)
    for gap_ms in [200, 300, 450]:
        tab.click("Clear")
        tab.choose(1)
        spot = tab.spot_on("Work on it again", across=0.1)
        tab.whereabouts()
        tab.open_wall()
        assert tab.run("Boolean(document.elementFromPoint({x}, {y}).closest('li:nth-child(2) .plaque'))".format(**spot))
        press_twice(tab, spot, gap_ms)
        assert tab.texts(".speech h1") == ["“It’s number 6.”"], f"a tap after {gap_ms} ms left the gallery"
        assert tab.whereabouts() == ("", "BA")
        tab.click("Undo")
        assert tab.saved_line() == C["line"]


def check_other_presses(tab):
    """One that's elsewhere, or later, acts at once. So does a second on the sheet, and a key."""
    tab.use("mouse")
    tab.load()

    # The button moves when the pictures under it arrive.
    tab.wait_until("[...document.images].every(it => it.complete)")
    spot = tab.spot_on("Meet your sitter", across=0.1)
    press_twice(tab, spot, 150)
    assert "Undo" in tab.texts("button:disabled"), "a second click drew, after one on the welcome"

    for gap_ms, aside in [(30, 40), (520, 0)]:
        tab.open_drawing(A)
        tab.click("New sitter")
        spot = tab.spot_on("Cancel")
        tab.press(spot)
        tab.pass_real_time_too(gap_ms)
        tab.press({**spot, "x": spot["x"] - aside})
        tab.pass_real_time_too(600)
        assert tab.saved_line() != A["line"], f"a click {aside} pixels away was dropped after {gap_ms} ms"

    tab.open_drawing(A)
    tab.click("Pull")
    tab.press(tab.spot_on("#sheet"))
    tab.drag((3000, 3750), (3000, 4750))
    assert tab.saved_line() != A["line"]

    tab.press(tab.spot_on("Step back"))
    tab.wait_frames(2)
    tab.call("Input.dispatchKeyEvent", type="keyDown", key="Enter", code="Enter", windowsVirtualKeyCode=13, text="\r")
    assert tab.texts(".speech h1") == ["“It’s number 6.”"]


for check in [check_a_company, check_undo, check_a_plaque, check_other_presses]:
    with fresh_page() as tab:
        check(tab)
