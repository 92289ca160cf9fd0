#!/usr/bin/env python3
"""Compares every pixel of the built page's sheet with the same line painted afresh.

A page test reads one pixel at a time, and can't wipe a canvas, so this drives Chromium itself.
"""
import collections
import itertools
import re

from chromium import SITE
from drawings import points_of
from page import fresh_page

WIDTH, HEIGHT = 1440, 1800

# These two are in the sheet's own units.
PIXEL = 6000 / WIDTH
HALF_THREAD = 12


def squares_along(a, b):
    return range(int(min(a, b) - 20) // 100, int(max(a, b) + 20) // 100 + 1)


def pieces_by_square(path):
    """The pieces of a saved line, under each square of 100 units that their ink may reach."""
    squares = collections.defaultdict(list)
    for a, b in itertools.pairwise(points_of(path)):
        for square in itertools.product(squares_along(a.real, b.real), squares_along(a.imag, b.imag)):
            squares[square].append((a, b))
    return squares


def distance(place, a, b):
    along = min(max(((place - a) / (b - a)).real, 0), 1)
    return abs(place - a - along * (b - a))


def expect_same_line(shown, afresh, path):
    """The browser's smoothing depends on the rest of the path. It may pale a pixel a little, or fill
    one that the ink's edge only grazes. So where the two differ, the line itself says who's right."""
    assert len(shown) == len(afresh) == WIDTH * HEIGHT
    squares = pieces_by_square(path)
    for i in [i for i in range(len(shown)) if shown[i] != afresh[i]]:
        row, column = divmod(i, WIDTH)
        middle = complex(column + 0.5, row + 0.5) * PIXEL
        pieces = squares[middle.real // 100, middle.imag // 100]
        from_edge = min((distance(middle, *piece) for piece in pieces), default=20) - HALF_THREAD
        covered = 255 * min(max(0.5 - from_edge / PIXEL, 0), 1)
        where = f"pixel {column}, {row} is {shown[i]}, but {afresh[i]} when painted afresh"
        assert from_edge < PIXEL, f"a stale strand: {where}"
        assert shown[i] > covered - 128, f"a gap: {where}"


def check(tab):
    line = re.search(r' d="([^"]*)"', (SITE / "example.svg").read_text())[1]
    tab.open_first_version({"seed": 11, "company": "neighbors", "line": line})
    at_first = tab.ink(".line")

    tab.click("Freehand")
    tab.drag((3000, 3000), (2000, 2200), (3200, 1500), (5990, 10), (4000, 3000))
    tab.click("Push slack")
    tab.drag((2000, 2200), (3000, 4000))
    tab.drag((3200, 1500), (1500, 5000))
    tab.click("Undo")
    tab.wait_frames(2)
    shown = tab.ink(".line")
    assert shown != at_first
    tab.load()
    expect_same_line(shown, tab.ink(".line"), tab.saved_line())

    # A browser wipes its canvases when it loses the GPU, and then sends each of them this event.
    for canvas in [".line", ".guide", "#sitter", "#from-afar"]:
        before = tab.ink(canvas)
        tab.run(f"document.querySelector('{canvas}').getContext('2d').reset()")
        tab.run(f"document.querySelector('{canvas}').dispatchEvent(new Event('contextrestored'))")
        tab.wait_frames(2)
        assert any(before) and tab.ink(canvas) == before, f"{canvas} wasn't painted again"


with fresh_page() as tab:
    check(tab)
