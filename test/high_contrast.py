#!/usr/bin/env python3
"""Looks for dark ink on a dark ground, when the system forces its own dark colors on the page."""
from page import fresh_page

DARK_THEME = [{"name": "forced-colors", "value": "active"}, {"name": "prefers-color-scheme", "value": "dark"}]

# The pictures are ink on a clear ground, so they show whatever color is behind them.
GROUND = """picture => {
    for (let element = picture; element; element = element.parentElement) {
        const [red, green, blue, opacity = 1] = getComputedStyle(element).backgroundColor.match(/[\\d.]+/g).map(Number)
        if (opacity == 1) return Math.min(red, green, blue)
    }
    return 0
}"""


def expect_paper_behind_pictures(tab, screen):
    tab.wait_for(screen)
    grounds = tab.run(f"[...document.querySelectorAll('canvas, img, .frame svg')].map({GROUND})")
    assert grounds and min(grounds) > 200, f"the lightness behind the pictures in {screen} is {grounds}"


with fresh_page() as tab:
    tab.call("Emulation.setEmulatedMedia", features=DARK_THEME)
    tab.load()
    expect_paper_behind_pictures(tab, ".welcome")
    tab.click("Meet your sitter")
    expect_paper_behind_pictures(tab, ".studio")
    tab.drag((500, 500), (5500, 500), (5500, 7000))
    tab.click("Step back")
    expect_paper_behind_pictures(tab, ".gallery")
    tab.click("Skip to her choice")
    tab.wait_for(".decided")
    tab.click("Follow the thread")
    expect_paper_behind_pictures(tab, ".close-up")
    tab.click("Close")
    tab.click("Keep drawing")
    tab.call_sitter()
    tab.click("Your wall")
    expect_paper_behind_pictures(tab, ".portrait")
