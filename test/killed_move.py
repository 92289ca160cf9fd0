#!/usr/bin/env python3
"""Kills the browser while A comes off the wall and B goes up, and looks for each of them once."""
import shutil
import time

from chromium import site_and_profile
from drawings import A, B
from page import page_in

with site_and_profile() as (address, folder):
    with page_in(f"{folder}/start", address, in_real_time=True) as tab:
        tab.hang(A)
        tab.open_drawing(B)
        tab.quit()

    for ms in [0, 30, 60, 120, 250, 2000]:
        profile = shutil.copytree(f"{folder}/start", f"{folder}/{ms}", symlinks=True)
        with page_in(profile, address, in_real_time=True) as tab:
            tab.load()
            tab.choose(0)
            tab.click("Work on it again")
            if ms == 2000:
                tab.wait_for("#sheet")
            time.sleep(ms / 1000)

        with page_in(profile, address, in_real_time=True) as tab:
            tab.load()

            # What a crash took comes back from IndexedDB a moment after the page opens.
            tab.open_wall()
            time.sleep(1)
            found = tab.whereabouts()
            assert found == ("A", "B") or (found == ("B", "A") and ms < 2000), f"killed after {ms} ms: {found}"
