#!/usr/bin/env python3
"""Pulls at a portrait of over 20,000 points in the built page, and times each move of the hand.

The times are those of the page's own thread, so other work on the machine hardly counts.
"""
import math

from drawings import full_portrait, points_of
from page import fresh_page

MOVES = 60


def with_open_space(drawing):
    """Squeezes the rows into the top half of the sheet, so that the last can be pulled far."""
    return {**drawing, "line": drawing["line"].replace(" 0,100", " 0,50")}


def ms_per_move(tab, tool, drawing, start, end):
    """Sweeps the hand out to `end`, with a move in each frame."""
    tab.open_drawing(drawing)
    tab.click(tool)
    tab.run("window.pass_time = ms => new Promise(ms ? requestAnimationFrame : it => it())")
    way = [start + (end - start) * i / MOVES + 300 * math.sin(i * math.pi / 10) for i in range(MOVES + 1)]
    places = [(it.real, it.imag) for it in way]
    return tab.busy_ms(lambda: tab.drag(*places, pause_ms=1, rest_ms=1), "threadTicks") / MOVES


def expect_only_a_stretch_moved(tab, drawing, start):
    """10 cm is 34 of this line's pieces."""
    was, now = points_of(drawing["line"]), points_of(tab.saved_line())
    held = min(range(len(was)), key=lambda i: abs(was[i] - start))
    before, after = was[: held - 34], was[held + 35 :]
    assert now != was and now[: len(before)] == before and now[-len(after) :] == after
    tab.click("Undo")
    assert tab.saved_line() == drawing["line"]


with fresh_page(in_real_time=True) as tab:
    full = full_portrait(0)
    roomy = with_open_space(full)
    nearly_dry = {**roomy, "line": roomy["line"] + " 0,3700 5800,0"}
    drawing_ms = ms_per_move(tab, "Bare", roomy, 100 + 3760j, 3500 + 7000j)
    for drawing, start, end, note in [
        (full, 1000 + 200j, 5900 + 7400j, "Your own line is in the way"),
        (roomy, 3000 + 3660j, 3500 + 7000j, "Take hold of a strand"),
        (nearly_dry, 3000 + 3660j, 3500 + 7000j, "The spool is empty"),
    ]:
        pulling_ms = ms_per_move(tab, "Pull", drawing, start, end)
        print(f"{note}: {pulling_ms:.1f} ms for each move, against {drawing_ms:.1f} for the bare nib")
        assert tab.texts(".advice")[0].startswith(note) and pulling_ms < 2 * drawing_ms
        expect_only_a_stretch_moved(tab, drawing, start)
