#!/usr/bin/env python3
"""Has another page clear the local storage. A reload then brings back the easel's spare copy."""
import time

from chromium import Tab, browser, site_and_profile
from portraits import A, B, choose, hang, whereabouts


def wipe_from(other):
    other.run("localStorage.clear()")
    time.sleep(1)


def reopen(tab):
    """The spare copy comes back from IndexedDB a moment after the page opens."""
    tab.visit(address)
    time.sleep(1)
    tab.run("document.querySelector('.welcome button')?.click()")


def work_on_first(tab):
    choose(tab, 0)
    tab.click("Work on it again")
    tab.wait_until("document.querySelector('#sheet')")
    time.sleep(1)


def take_down_first(tab):
    choose(tab, 0)
    tab.click("Take it down")
    tab.wait_until("document.querySelector('dialog')")
    tab.run("[...document.querySelectorAll('dialog button')].find(it => it.innerText == 'Take it down').click()")
    tab.wait_until("document.querySelector('.record[aria-busy=false]')")
    time.sleep(1)


with site_and_profile() as (address, profile), browser(profile, in_real_time=True) as tab:
    other = Tab(tab.chromium, in_real_time=True)
    other.call("Page.navigate", url=address + "example.svg")
    for drawing in [A, B]:
        hang(tab, address, drawing)

    work_on_first(tab)
    wipe_from(other)
    assert whereabouts(tab) == ("", "BA")
    reopen(tab)
    assert whereabouts(tab) == ("B", "A")

    wipe_from(other)
    take_down_first(tab)
    reopen(tab)
    assert (found := whereabouts(tab)) == ("", "A"), f"B was taken down, and the easel and the wall have {found}"
