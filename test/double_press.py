#!/usr/bin/env python3
"""Clicks and taps twice. The second press mustn't reach what the first brought up."""
import time

from chromium import browser, site_and_profile
from portraits import A, B, C, choose, hang, open_wall, whereabouts


def set_up(tab, hand):
    width, height = (1280, 900) if hand == "mouse" else (844, 390)
    tab.call("Emulation.setDeviceMetricsOverride", width=width, height=height, deviceScaleFactor=1, mobile=hand == "finger")
    tab.call("Emulation.setTouchEmulationEnabled", enabled=hand == "finger")


def box_of(tab, target):
    """The target is a selector, or else the first words on a button."""
    return tab.run(f"""{{
        const within = document.querySelector('dialog[open]') ?? document
        const it = '.#'.includes('{target}'[0]) ? within.querySelector('{target}')
            : [...within.querySelectorAll('button')].find(it => it.innerText.trim().startsWith('{target}'))
        it.scrollIntoView({{ block: 'nearest' }})
        it.getBoundingClientRect().toJSON()
    }}""")


def spot_on(tab, target, across=0.5):
    box = box_of(tab, target)
    return {"x": box["x"] + box["width"] * across, "y": box["y"] + box["height"] / 2}


def press(tab, hand, spot, count=1):
    if hand == "mouse":
        for kind in ["mousePressed", "mouseReleased"]:
            tab.call("Input.dispatchMouseEvent", type=kind, button="left", clickCount=count, **spot)
    else:
        tab.call("Input.dispatchTouchEvent", type="touchStart", touchPoints=[spot])
        tab.call("Input.dispatchTouchEvent", type="touchEnd", touchPoints=[])


def wait(tab, ms):
    """The browser counts taps by the real clock, so that has to move as well as the page's."""
    end = time.monotonic() + ms / 1000
    tab.run(f"pass_time({ms})")
    time.sleep(max(end - time.monotonic(), 0))


def press_twice(tab, hand, spot, gap_ms):
    press(tab, hand, spot)
    wait(tab, gap_ms)
    press(tab, hand, spot, count=2)
    wait(tab, 600)


def check_a_company(tab, address):
    set_up(tab, "mouse")
    for count, gap_ms in enumerate([30, 150, 300], 1):
        tab.open_drawing(address, A)
        tab.click("New sitter")
        spot = spot_on(tab, "Neighbors")
        press_twice(tab, "mouse", spot, gap_ms)
        tab.wait_until("!document.querySelector('dialog')")
        assert tab.saved_line() == "", f"a click after {gap_ms} ms drew"
        assert "Undo" in tab.texts("button:disabled") and whereabouts(tab) == ("", "A" * count)
        press(tab, "mouse", spot)
        wait(tab, 300)
        assert tab.saved_line() != ""


def check_undo(tab, address):
    for hand in ["mouse", "finger"]:
        set_up(tab, "mouse")
        tab.open_drawing(address, A)
        lines = [tab.drag((5000, y), rest_ms=480) or tab.saved_line() for y in [5000, 6000, 7000]]
        set_up(tab, hand)
        tab.wait_frames(2)
        press_twice(tab, hand, spot_on(tab, "Undo"), 150)
        assert tab.saved_line() == lines[0] != lines[1]


def check_a_plaque(tab, address):
    set_up(tab, "finger")
    for drawing in [A, B]:
        hang(tab, address, drawing)
    tab.open_drawing(address, C)
    for gap_ms in [200, 300, 450]:
        tab.click("Clear")
        choose(tab, 1)
        spot = spot_on(tab, "Work on it again", across=0.1)
        whereabouts(tab)
        open_wall(tab)
        assert tab.run("Boolean(document.elementFromPoint({x}, {y}).closest('li:nth-child(2) .plaque'))".format(**spot))
        press_twice(tab, "finger", spot, gap_ms)
        assert tab.texts(".speech h1") == ["“It’s number 6.”"], f"a tap after {gap_ms} ms left the gallery"
        assert whereabouts(tab) == ("", "BA")
        tab.click("Undo")
        assert tab.saved_line() == C["line"]


for check in [check_a_company, check_undo, check_a_plaque]:
    with site_and_profile() as (address, profile), browser(profile) as tab:
        check(tab, address)
