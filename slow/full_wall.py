#!/usr/bin/env python3
"""Hangs 60 portraits of over 20,000 points, and times the studio and the wall. It takes minutes.

    stet build && SITE=site/tmp/site slow/full_wall.py
"""
import pathlib
import signal
import statistics
import sys
import time

sys.path.insert(0, str(pathlib.Path(__file__).parent.parent / "test"))
from chromium import site_and_profile
from drawings import A, full_portrait
from page import page_in

ROUNDS = 9

# Opens the wall, and scrolls down it in every frame until it has filled in.
WATCH = """(async () => {
    const frame = async () => (await new Promise(requestAnimationFrame), performance.now())
    const start = performance.now()
    document.querySelector('#your-wall').click()
    while (document.querySelectorAll('.portraits > li').length < 60) await frame()
    let last = await frame(), longest = 0
    const appeared = last - start
    while (document.querySelector('.record[aria-busy=true]')) {
        scrollBy(0, 30)
        const now = await frame()
        longest = Math.max(longest, now - last)
        last = now
    }
    return [appeared, longest, last - start].map(Math.round)
})()"""

REACHED = """[...document.querySelectorAll('.portrait')].filter(it => {
    it.scrollIntoView({ block: 'center' })
    const box = it.getBoundingClientRect()
    return scrollX == 0 && box.left >= 0 && box.right <= innerWidth
        && it.contains(document.elementFromPoint(box.x + box.width / 2, box.y + box.height / 2))
}).length"""


def seconds(step):
    start = time.monotonic()
    step()
    return time.monotonic() - start


def time_studio(tab):
    """Gives the time to open it, and the time that the page's thread spends on a stroke."""
    tab.open_drawing(A)
    opening = min(seconds(tab.load) for _ in range(5))
    tab.click("Freehand")
    tab.run("window.pass_time = ms => new Promise(resolve => setTimeout(resolve, ms))")
    drawing = tab.busy_ms(lambda: tab.drag((5000, 5000), (3000, 5000), (3000, 6000), pause_ms=700, rest_ms=300), "timeTicks")

    # A page that stayed open could slow the other browser too, and so hide its own cost.
    tab.call("Page.navigate", url="about:blank")
    return {"open": opening, "draw": drawing}


def check_the_studio(with_none, with_sixty):
    """A machine's speed drifts, so each timing is compared only with one that's seconds from it. The two
    browsers take turns to go first, and the middle round counts, so that one hiccup decides nothing."""
    rounds = []
    for number in range(ROUNDS):
        order = [with_none, with_sixty] if number % 2 else [with_sixty, with_none]
        rounds.append({tab: time_studio(tab) for tab in order})
    for job in ["open", "draw"]:
        ratios = sorted(it[with_sixty][job] / it[with_none][job] for it in rounds)
        ratio = statistics.median(ratios)
        print(f"with 60, it takes {ratio:.2f} times as long to {job} as with none ({ratios[0]:.2f} to {ratios[-1]:.2f})")
        assert ratio < 1.5


def check_the_wall(tab, width, height):
    tab.resize(width, height)
    tab.load()
    tab.click("Your wall")
    tab.wait_for(".portrait")
    leaving = seconds(lambda: (tab.click("Back to the studio"), tab.wait_for("#sheet")))
    tab.load()
    appeared, longest, filled = tab.run(WATCH)
    print(f"{width} wide: appeared in {appeared} ms, filled in {filled}, longest frame {longest}, left in {leaving:.2f} s")
    assert appeared < 1000 and longest < 250 and leaving < 1
    assert tab.texts(".record li") == ["Neighbors: 60 of 60 recognized"] and tab.run(REACHED) == 60
    assert tab.run("document.documentElement.scrollWidth <= document.documentElement.clientWidth")


def check_a_move(tab):
    showing = seconds(lambda: (tab.click(".portrait"), tab.wait_for(".gallery")))
    moving = seconds(tab.work_on_it_again)
    print(f"a portrait was shown in {showing:.2f} s, and moved to the easel in {moving:.2f}")
    assert tab.spool() == "0.98 m of 63 m left"


with site_and_profile() as (address, folder), page_in(f"{folder}/sixty", address, in_real_time=True) as tab:
    signal.alarm(900)
    for number in range(60):
        tab.hang(full_portrait(number))
    with page_in(f"{folder}/none", address, in_real_time=True) as with_none:
        check_the_studio(with_none, tab)
    for width, height in [(1366, 800), (390, 844), (667, 375)]:
        check_the_wall(tab, width, height)
    check_a_move(tab)
