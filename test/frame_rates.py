#!/usr/bin/env python3
"""Leads the same hand over the sheet on screens of different speeds, and compares the ink it uses
and how long a push takes.

A page test adds frames of its own around every step, which a slow screen wouldn't have.
"""
from concurrent.futures import ProcessPoolExecutor

from drawings import points_of
from page import fresh_page

# This moves a centimeter at a time: 40 to the right, 10 down and 40 back.
WAY = [(x, 2000) for x in range(1000, 5000, 100)] + [(5000, y) for y in range(2000, 3000, 100)]
WAY += [(x, 3000) for x in range(5000, 999, -100)]


def meters_left(tab):
    return float(tab.spool().split()[0])


def meters_used(tab, nib, rate):
    tab.open_first_version({"seed": 100, "company": "neighbors"})
    tab.click(nib)
    tab.run(f"frame_ms = 1000 / {rate}")
    full = meters_left(tab)
    tab.drag(*WAY, pause_ms=100, rest_ms=200)

    # The line has been saved, and it ends where the hand let go.
    end = points_of(tab.saved_line())[-1]
    assert abs(end - complex(*WAY[-1])) < 40, f"{nib} ends at {end}, at {rate} frames a second"
    return round(full - meters_left(tab), 2)


def ms_to_push(tab):
    tab.click("Push slack")
    tab.drag((3000, 3000), (3000, 4000), pause_ms=0, rest_ms=0)
    ms = 0
    while not tab.run("/You pushed|Nothing moved/.test(document.querySelector('.advice').innerText)"):
        tab.pass_time(20)
        ms += 20
    return ms


def check(nib, expected):
    used, waited = {}, {}
    with fresh_page() as tab:
        for rate in [60, 30, 45, 120, 15]:
            used[rate] = meters_used(tab, nib, rate)
            waited[rate] = ms_to_push(tab)
    report = f"by frames a second, {nib} used {used} meters, and a push took {waited} ms"
    assert abs(used[60] / expected - 1) < 0.05, report
    for rate in [30, 45, 120]:
        assert abs(used[rate] / used[60] - 1) <= 0.15 and abs(waited[rate] / waited[60] - 1) <= 0.15, report
    assert 0.9 <= used[15] <= used[60] * 1.15, report


if __name__ == "__main__":
    with ProcessPoolExecutor(2) as pool:
        list(pool.map(check, ["Freehand", "Guided"], [8.67, 7.21]))
