#!/usr/bin/env python3
"""Has another page clear the local storage. A reload then brings back the easel's spare copy."""
import time

from chromium import Tab
from drawings import A, B
from page import fresh_page


def wipe_from(other):
    other.run("localStorage.clear()")
    time.sleep(1)


def reopen(tab):
    """The spare copy comes back from IndexedDB a moment after the page opens."""
    tab.load()
    time.sleep(1)
    tab.click_if_there("Meet your sitter")


def work_on_first(tab):
    tab.choose(0)
    tab.work_on_it_again()
    time.sleep(1)


def take_down_first(tab):
    tab.choose(0)
    tab.take_it_down()
    tab.wait_for_the_wall()
    time.sleep(1)


with fresh_page(in_real_time=True) as tab:
    other = Tab(tab.chromium, in_real_time=True)
    other.call("Page.navigate", url=tab.address + "example.svg")
    for drawing in [A, B]:
        tab.hang(drawing)

    work_on_first(tab)
    wipe_from(other)
    assert tab.whereabouts() == ("", "BA")
    reopen(tab)
    assert tab.whereabouts() == ("B", "A")

    wipe_from(other)
    take_down_first(tab)
    reopen(tab)
    assert (found := tab.whereabouts()) == ("", "A"), f"B was taken down, and the easel and the wall have {found}"
