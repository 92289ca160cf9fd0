#!/usr/bin/env python3
"""Kills the browser a few seconds after some strokes, and looks for them when it's started again."""
import time

from chromium import browser, site_and_profile

INK_LEFT = "document.querySelector('#ink-left')?.innerText"

with site_and_profile() as (address, profile):
    with browser(profile) as tab:
        tab.visit(address)
        tab.click("Meet your sitter")
        tab.wait_until(INK_LEFT)

        # Chromium writes a page's first save to disk within five seconds, and then holds back.
        for x in [2000, 3000]:
            tab.drag((x, 1500), (x, 4000))
            time.sleep(6)
        left = tab.run(INK_LEFT)

    with browser(profile) as tab:
        tab.visit(address)
        deadline = time.monotonic() + 15
        while (now := tab.run(INK_LEFT)) != left:
            assert time.monotonic() < deadline, f"{left} of ink was left before the crash, and {now} after it"
            tab.run("document.querySelector('.welcome button')?.click()")
            tab.wait_frames(1)
