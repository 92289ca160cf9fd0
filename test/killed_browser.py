#!/usr/bin/env python3
"""Kills the browser a few seconds after some strokes, and looks for them when it's started again."""
import time

from chromium import site_and_profile
from page import page_in

with site_and_profile() as (address, profile):
    with page_in(profile, address) as tab:
        tab.load()
        tab.click("Meet your sitter")
        tab.wait_for("#sheet")

        # Chromium writes a page's first save to disk within five seconds, and then holds back.
        for x in [2000, 3000]:
            tab.drag((x, 1500), (x, 4000))
            time.sleep(6)
        left = tab.spool()

    with page_in(profile, address) as tab:
        tab.load()
        deadline = time.monotonic() + 15
        while (now := tab.spool()) != left:
            assert time.monotonic() < deadline, f"the spool said {left} before the crash, and {now} after it"
            tab.click_if_there("Meet your sitter")
            tab.wait_frames(1)
