#!/usr/bin/env python3
"""Has two tabs move drawings at the same moment, and has the browser refuse only the wall's files."""
import time

from drawings import A, B, C
from page import Page, find, fresh_page


def get_ready(tab, wanted):
    """Gives the label of the button that brings that portrait to the easel, or else a new sitter."""
    wall = tab.whereabouts()[1]
    if wanted is None:
        tab.click("New sitter")
        tab.wait_for("Neighbors")
        return "Neighbors"
    tab.choose(wanted % len(wall))
    return "Work on it again"


with fresh_page(in_real_time=True) as first:
    for drawing in [A, B]:
        first.hang(drawing)
    first.open_drawing(C)

    first.run("IDBObjectStore.prototype.put = () => { throw new DOMException('', 'QuotaExceededError') }")
    first.click(get_ready(first, 0))
    first.wait_for(".refusal")
    first.click("Close")
    assert first.whereabouts() == ("C", "BA")
    first.load()
    assert first.whereabouts() == ("C", "BA")

    tabs = [first, Page(first.chromium, first.address, in_real_time=True)]
    tabs[1].load()
    for lag in [0, 3, 10]:
        for wishes in [(0, 1), (0, 0), (None, None), (1, None)]:
            if not first.whereabouts()[0]:
                first.click(get_ready(first, 0))
                first.wait_for("#sheet")
            buttons = [get_ready(tab, wanted) for tab, wanted in zip(tabs, wishes)]
            moment = time.time() * 1000 + 100
            for tab, button, at in zip(tabs, buttons, [moment, moment + lag]):
                tab.run(f"is_due = true; setTimeout(() => ({find(button)}?.click(), is_due = false), {at} - Date.now())")
            for tab in tabs:
                tab.wait_until("!is_due && !document.querySelector('button[aria-busy=true]')")
            time.sleep(0.5)
            for tab in tabs:
                tab.click_if_there("Cancel")
            found = [tab.whereabouts() for tab in tabs]
            assert found[0] == found[1] and sorted("".join(found[0])) == ["A", "B", "C"], (lag, wishes, found)
