#!/usr/bin/env python3
"""Has two tabs move drawings at the same moment, and has the browser refuse only the wall's files."""
import time

from chromium import Tab, browser, site_and_profile
from portraits import A, B, C, choose, hang, whereabouts

NEW_SITTER = "document.querySelector('.companies button')"
WORK_AGAIN = "document.querySelector('[aria-describedby=fate]')"


def get_ready(tab, wanted):
    """Gives the button that brings that portrait to the easel, or else a new sitter."""
    wall = whereabouts(tab)[1]
    if wanted is None:
        tab.click("New sitter")
        tab.wait_until(NEW_SITTER)
        return NEW_SITTER
    choose(tab, wanted % len(wall))
    return WORK_AGAIN


with site_and_profile() as (address, profile), browser(profile, in_real_time=True) as first:
    for drawing in [A, B]:
        hang(first, address, drawing)
    first.open_drawing(address, C)

    first.run("IDBObjectStore.prototype.put = () => { throw new DOMException('', 'QuotaExceededError') }")
    first.run(f"{get_ready(first, 0)}.click()")
    first.wait_until("document.querySelector('.refusal')")
    first.click("Close")
    assert whereabouts(first) == ("C", "BA")
    first.visit(address)
    assert whereabouts(first) == ("C", "BA")

    tabs = [first, Tab(first.chromium, in_real_time=True)]
    tabs[1].visit(address)
    for lag in [0, 3, 10]:
        for wishes in [(0, 1), (0, 0), (None, None), (1, None)]:
            if not whereabouts(first)[0]:
                first.run(f"{get_ready(first, 0)}.click()")
                first.wait_until("document.querySelector('#sheet')")
            buttons = [get_ready(tab, wanted) for tab, wanted in zip(tabs, wishes)]
            moment = time.time() * 1000 + 100
            for tab, button, at in zip(tabs, buttons, [moment, moment + lag]):
                tab.run(f"is_due = true; setTimeout(() => ({button}?.click(), is_due = false), {at} - Date.now())")
            for tab in tabs:
                tab.wait_until("!is_due && !document.querySelector('button[aria-busy=true]')")
            time.sleep(0.5)
            for tab in tabs:
                if "Cancel" in tab.texts("button"):
                    tab.click("Cancel")
            found = [whereabouts(tab) for tab in tabs]
            assert found[0] == found[1] and sorted("".join(found[0])) == ["A", "B", "C"], (lag, wishes, found)
