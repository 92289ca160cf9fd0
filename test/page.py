"""The steps that the scripts take on the page."""
import contextlib
import json
import re

from chromium import Tab, browser, site_and_profile
from drawings import BY_LIKENESS, BY_SPOOL

# The browser's own key for the easel's drawing ends like this.
EASEL_KEY = "Object.keys(localStorage).find(it => it.endsWith(':unsent/drawing'))"


def find(target):
    """Gives a script for an element. The target is a selector that starts with . or #, or else the
    label of a button, which has to be in the dialog if one is open."""
    if target[0] in ".#":
        return f"document.querySelector('{target}')"
    buttons = "[...(document.querySelector('dialog[open]') ?? document).querySelectorAll('button')]"
    return f"{buttons}.find(it => (it.ariaLabel ?? it.innerText.trim()) == '{target}')"


class Page(Tab):
    """A tab for the page at an address. It's blank until it's loaded."""

    def __init__(self, chromium, address, in_real_time=False):
        super().__init__(chromium, in_real_time)
        self.address = address

    def load(self):
        self.run("window.is_old = true")
        self.call("Page.navigate", url=self.address)
        self.wait_until("!window.is_old && document.querySelector('main')")

    def has(self, target):
        return self.run(f"Boolean({find(target)})")

    def wait_for(self, target):
        self.wait_until(find(target))

    def click(self, target):
        self.run(f"{find(target)}.click()")

    def click_if_there(self, target):
        self.run(f"{find(target)}?.click()")

    def spot_on(self, target, across=0.5):
        """Scrolls to an element, and gives a spot on it to press."""
        box = self.run(f"{find(target)}.scrollIntoView({{ block: 'nearest' }}); {find(target)}.getBoundingClientRect().toJSON()")
        return {"x": box["x"] + box["width"] * across, "y": box["y"] + box["height"] / 2}

    # The studio

    def open_drawing(self, drawing):
        """Makes a drawing the saved one, as an earlier version of the page did, and opens it."""
        self.load()
        if self.has(".welcome"):
            self.click("Meet your sitter")
            self.wait_for("#sheet")
            self.call_sitter()
        self.run(f"localStorage[{EASEL_KEY}] = {json.dumps(json.dumps(drawing))}")
        self.load()

    def open_first_version(self, drawing):
        """Wipes the browser, leaves a drawing where the page's first version saved one, and opens it."""
        self.load()
        self.call("Storage.clearDataForOrigin", origin=self.address, storageTypes="all")
        self.run(f"localStorage.drawing = {json.dumps(json.dumps(drawing))}")
        self.load()

    def saved_line(self):
        return json.loads(self.run(f"localStorage[{EASEL_KEY}]"))["line"]

    def spool(self):
        """Gives its words, or None if the studio isn't showing."""
        return self.run(f"{find('.spool p')}?.textContent")

    def drag(self, *places, pause_ms=240, rest_ms=1920):
        """Drags through places on the sheet, in its own units, and rests for as long as a push can take."""
        box = self.run(f"{find('#sheet')}.getBoundingClientRect().toJSON()")
        events = [("Pressed", places[0]), *[("Moved", it) for it in places[1:]], ("Released", places[-1])]
        for kind, (x, y) in events:
            at = {"x": box["x"] + x / 6000 * box["width"], "y": box["y"] + y / 7500 * box["height"]}
            self.call("Input.dispatchMouseEvent", type="mouse" + kind, button="left", clickCount=1, **at)
            self.pass_time(pause_ms)
        self.pass_time(rest_ms)

    def step_back_to_her_choice(self):
        self.click("Step back")
        self.click("Skip to her choice")
        self.wait_for(".gallery.decided")

    def call_sitter(self):
        self.click("New sitter")
        self.wait_for("Neighbors")
        self.click("Neighbors")
        self.wait_until(f"!{find('.companies')}")

    # The wall

    def hang(self, drawing):
        self.open_drawing(drawing)
        self.call_sitter()

    def wait_for_the_wall(self):
        self.wait_for(".record[aria-busy=false]")

    def open_wall(self):
        self.click("Your wall")
        self.wait_for_the_wall()

    def choose(self, index):
        """Opens the wall, and shows one of its portraits in the gallery. The newest is 0."""
        self.open_wall()
        self.run(f"document.querySelectorAll('.portrait')[{index}].click()")
        self.wait_for(".gallery.decided")

    def work_on_it_again(self):
        self.click("Work on it again")
        self.wait_for("#sheet")

    def take_it_down(self):
        """Presses the button, and says yes."""
        self.click("Take it down")
        self.wait_until("document.querySelector('dialog[open]')")
        self.click("Take it down")

    def whereabouts(self):
        """Names what's on the easel, and what's on the wall, starting from any screen."""
        for label in ["Back to the wall", "Back to the studio"]:
            self.click_if_there(label)
        self.wait_for("#sheet")
        easel = BY_SPOOL.get(self.spool(), "")
        self.open_wall()
        wall = [BY_LIKENESS[re.search(r"([\d.]+)%", it)[1]] for it in self.texts(".portraits > li")]
        self.click("Back to the studio")
        return easel, "".join(wall)


@contextlib.contextmanager
def page_in(profile, address, in_real_time=False):
    """Gives a Page in a new browser, which is then killed with no warning."""
    with browser(profile) as chromium:
        yield Page(chromium, address, in_real_time)


@contextlib.contextmanager
def fresh_page(in_real_time=False):
    """The same, in a browser that has nothing stored."""
    with site_and_profile() as (address, profile), page_in(profile, address, in_real_time) as tab:
        yield tab
