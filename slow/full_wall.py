#!/usr/bin/env python3
"""Hangs 60 portraits of over 20,000 points, and times the studio and the wall. It takes minutes.

    stet build && SITE=site/tmp/site slow/full_wall.py
"""
import pathlib
import signal
import sys
import time

sys.path.insert(0, str(pathlib.Path(__file__).parent.parent / "test"))
from drawings import A, full_portrait
from page import fresh_page

# Opens the wall, and scrolls down it in every frame until it has filled in.
WATCH = """(async () => {
    const frame = async () => (await new Promise(requestAnimationFrame), performance.now())
    const start = performance.now()
    document.querySelector('#your-wall').click()
    while (document.querySelectorAll('.portraits > li').length < 60) await frame()
    let last = await frame(), longest = 0
    const appeared = last - start
    while (document.querySelector('.record[aria-busy=true]')) {
        scrollBy(0, 30)
        const now = await frame()
        longest = Math.max(longest, now - last)
        last = now
    }
    return [appeared, longest, last - start].map(Math.round)
})()"""

REACHED = """[...document.querySelectorAll('.portrait')].filter(it => {
    it.scrollIntoView({ block: 'center' })
    const box = it.getBoundingClientRect()
    return scrollX == 0 && box.left >= 0 && box.right <= innerWidth
        && it.contains(document.elementFromPoint(box.x + box.width / 2, box.y + box.height / 2))
}).length"""


def seconds(step):
    start = time.monotonic()
    step()
    return round(time.monotonic() - start, 2)


def time_studio(tab):
    """Gives the time to open it, and the time that the page's thread spends on a stroke."""
    tab.open_drawing(A)
    opening = min(seconds(tab.load) for _ in range(5))
    tab.click("Freehand")
    tab.run("window.pass_time = ms => new Promise(resolve => setTimeout(resolve, ms))")
    busy_ms = tab.busy_ms(lambda: tab.drag((5000, 5000), (3000, 5000), (3000, 6000), pause_ms=700, rest_ms=300), "timeTicks")
    return opening, round(busy_ms / 1000, 2)


with fresh_page(in_real_time=True) as tab:
    signal.alarm(900)
    with_none = time_studio(tab)
    for number in range(60):
        tab.hang(full_portrait(number))
    with_sixty = time_studio(tab)
    print(f"seconds to open the studio and to draw: {with_none} with none, and {with_sixty} with 60")
    assert all(now < then * 1.5 for then, now in zip(with_none, with_sixty))

    for width, height in [(1366, 800), (390, 844), (667, 375)]:
        tab.resize(width, height)
        tab.load()
        tab.click("Your wall")
        tab.wait_for(".portrait")
        leaving = seconds(lambda: (tab.click("Back to the studio"), tab.wait_for("#sheet")))
        tab.load()
        appeared, longest, filled = tab.run(WATCH)
        print(f"{width} wide: appeared in {appeared} ms, filled in {filled}, longest frame {longest}, left in {leaving} s")
        assert appeared < 1000 and longest < 250 and leaving < 1
        assert tab.texts(".record li") == ["Neighbors: 60 of 60 recognized"] and tab.run(REACHED) == 60
        assert tab.run("document.documentElement.scrollWidth <= document.documentElement.clientWidth")

    showing = seconds(lambda: (tab.click(".portrait"), tab.wait_for(".gallery")))
    moving = seconds(tab.work_on_it_again)
    print(f"a portrait was shown in {showing} s, and moved to the easel in {moving}")
    assert tab.spool() == "0.98 m of 63 m left"
