#!/usr/bin/env python3
"""Kills the browser while A comes off the wall and B goes up, and looks for each of them once."""
import shutil
import time

from chromium import browser, site_and_profile
from portraits import A, B, choose, hang, open_wall, whereabouts

with site_and_profile() as (address, folder):
    with browser(f"{folder}/start", in_real_time=True) as tab:
        hang(tab, address, A)
        tab.open_drawing(address, B)
        tab.quit()

    for ms in [0, 30, 60, 120, 250, 2000]:
        profile = shutil.copytree(f"{folder}/start", f"{folder}/{ms}", symlinks=True)
        with browser(profile, in_real_time=True) as tab:
            tab.visit(address)
            choose(tab, 0)
            tab.click("Work on it again")
            if ms == 2000:
                tab.wait_until("document.querySelector('#sheet')")
            time.sleep(ms / 1000)

        with browser(profile, in_real_time=True) as tab:
            tab.visit(address)

            # What a crash took comes back from IndexedDB a moment after the page opens.
            open_wall(tab)
            time.sleep(1)
            found = whereabouts(tab)
            assert found == ("A", "B") or (found == ("B", "A") and ms < 2000), f"killed after {ms} ms: {found}"
