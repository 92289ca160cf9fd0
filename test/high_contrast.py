#!/usr/bin/env python3
"""Looks for dark ink on a dark ground, when the system forces its own dark colors on the page."""
from chromium import browser, site_and_profile

DARK_THEME = [{"name": "forced-colors", "value": "active"}, {"name": "prefers-color-scheme", "value": "dark"}]

# The pictures are ink on a clear ground, so they show whatever color is behind them.
GROUND = """picture => {
    for (let element = picture; element; element = element.parentElement) {
        const [red, green, blue, opacity = 1] = getComputedStyle(element).backgroundColor.match(/[\\d.]+/g).map(Number)
        if (opacity == 1) return Math.min(red, green, blue)
    }
    return 0
}"""


def expect_paper_behind(tab, pictures):
    grounds = tab.run(f"[...document.querySelectorAll('{pictures}')].map({GROUND})")
    assert grounds and min(grounds) > 200, f"the lightness behind each of '{pictures}' is {grounds}"


with site_and_profile() as (address, profile), browser(profile) as tab:
    tab.call("Emulation.setEmulatedMedia", features=DARK_THEME)
    tab.visit(address)
    tab.click("Meet your sitter")
    tab.wait_until("document.querySelector('#sheet')")
    expect_paper_behind(tab, ".line")
