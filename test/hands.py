"""Presses by a mouse in a desktop's window, or by a finger on a sideways phone."""
import time


def set_up(tab, hand):
    width, height = (1280, 900) if hand == "mouse" else (844, 390)
    tab.call("Emulation.setDeviceMetricsOverride", width=width, height=height, deviceScaleFactor=1, mobile=hand == "finger")
    tab.call("Emulation.setTouchEmulationEnabled", enabled=hand == "finger")


def find(target):
    """The target is a selector, or else the first words on a button."""
    if target[0] in ".#":
        return f"document.querySelector('{target}')"
    buttons = "[...(document.querySelector('dialog[open]') ?? document).querySelectorAll('button')]"
    return f"{buttons}.find(it => it.innerText.trim().startsWith('{target}'))"


def spot_on(tab, target, across=0.5):
    box = tab.run(f"{find(target)}.scrollIntoView({{ block: 'nearest' }}); {find(target)}.getBoundingClientRect().toJSON()")
    return {"x": box["x"] + box["width"] * across, "y": box["y"] + box["height"] / 2}


def press(tab, hand, spot, count=1):
    if hand == "mouse":
        for kind in ["mousePressed", "mouseReleased"]:
            tab.call("Input.dispatchMouseEvent", type=kind, button="left", clickCount=count, **spot)
    else:
        tab.call("Input.dispatchTouchEvent", type="touchStart", touchPoints=[spot])
        tab.call("Input.dispatchTouchEvent", type="touchEnd", touchPoints=[])


def pass_time(tab, ms):
    tab.run(f"pass_time({ms})")


def wait(tab, ms):
    """The browser counts taps by the real clock, so that has to move as well as the page's."""
    end = time.monotonic() + ms / 1000
    pass_time(tab, ms)
    time.sleep(max(end - time.monotonic(), 0))


def press_twice(tab, hand, spot, gap_ms):
    press(tab, hand, spot)
    wait(tab, gap_ms)
    press(tab, hand, spot, count=2)
    wait(tab, 600)
