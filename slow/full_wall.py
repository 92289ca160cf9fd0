#!/usr/bin/env python3
"""Hangs 60 portraits of over 20,000 points, and times the studio and the wall. It takes minutes.

    stet build && SITE=site/tmp/site slow/full_wall.py
"""
import pathlib
import signal
import sys
import time

sys.path.insert(0, str(pathlib.Path(__file__).parent.parent / "test"))
from chromium import browser, site_and_profile
from portraits import A, full_portrait, hang

# Opens the wall, and scrolls down it in every frame until it has filled in.
WATCH = """(async () => {
    const frame = async () => (await new Promise(requestAnimationFrame), performance.now())
    const start = performance.now()
    document.querySelector('#your-wall').click()
    while (document.querySelectorAll('.portraits > li').length < 60) await frame()
    let last = await frame(), longest = 0
    const appeared = last - start
    while (document.querySelector('.record[aria-busy=true]')) {
        scrollBy(0, 30)
        const now = await frame()
        longest = Math.max(longest, now - last)
        last = now
    }
    return [appeared, longest, last - start].map(Math.round)
})()"""

REACHED = """[...document.querySelectorAll('.portrait')].filter(it => {
    it.scrollIntoView({ block: 'center' })
    const box = it.getBoundingClientRect()
    return scrollX == 0 && box.left >= 0 && box.right <= innerWidth
        && it.contains(document.elementFromPoint(box.x + box.width / 2, box.y + box.height / 2))
}).length"""


def seconds(step):
    start = time.monotonic()
    step()
    return round(time.monotonic() - start, 2)


def time_studio(tab, address):
    """Gives the time to open it, and the time that the page's thread spends on a stroke."""
    def busy():
        return next(it["value"] for it in tab.call("Performance.getMetrics")["metrics"] if it["name"] == "TaskDuration")

    tab.open_drawing(address, A)
    opening = min(seconds(lambda: tab.visit(address)) for _ in range(5))
    tab.click("Freehand")
    tab.call("Performance.enable")
    tab.run("window.pass_time = ms => new Promise(resolve => setTimeout(resolve, ms))")
    before = busy()
    tab.drag((5000, 5000), (3000, 5000), (3000, 6000), pause_ms=700, rest_ms=300)
    return opening, round(busy() - before, 2)


with site_and_profile() as (address, profile), browser(profile, in_real_time=True) as tab:
    signal.alarm(900)
    with_none = time_studio(tab, address)
    for number in range(60):
        hang(tab, address, full_portrait(number))
    with_sixty = time_studio(tab, address)
    print(f"seconds to open the studio and to draw: {with_none} with none, and {with_sixty} with 60")
    assert all(now < then * 1.5 for then, now in zip(with_none, with_sixty))

    for width, height in [(1366, 800), (390, 844), (667, 375)]:
        tab.call("Emulation.setDeviceMetricsOverride", width=width, height=height, deviceScaleFactor=1, mobile=False)
        tab.visit(address)
        tab.click("Your wall")
        tab.wait_until("document.querySelector('.portrait')")
        leaving = seconds(lambda: (tab.click("Back to the studio"), tab.wait_until("document.querySelector('#sheet')")))
        tab.visit(address)
        appeared, longest, filled = tab.run(WATCH)
        print(f"{width} wide: appeared in {appeared} ms, filled in {filled}, longest frame {longest}, left in {leaving} s")
        assert appeared < 1000 and longest < 250 and leaving < 1
        assert tab.texts(".record li") == ["Neighbors: 60 of 60 recognized"] and tab.run(REACHED) == 60
        assert tab.run("document.documentElement.scrollWidth <= document.documentElement.clientWidth")

    def press(step, screen):
        return seconds(lambda: (step(), tab.wait_until(f"document.querySelector('{screen}')")))

    showing = press(lambda: tab.run("document.querySelector('.portrait').click()"), ".gallery")
    moving = press(lambda: tab.click("Work on it again"), "#sheet")
    print(f"a portrait was shown in {showing} s, and moved to the easel in {moving}")
    assert tab.texts(".spool p") == ["0.98 m of 63 m left"]
