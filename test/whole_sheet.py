#!/usr/bin/env python3
"""Compares every pixel of the built page's sheet with the same line painted afresh.

A page test reads one pixel at a time, and can't wipe a canvas, so this drives Chromium itself.
"""
import collections
import functools
import http.server
import itertools
import json
import os
import pathlib
import re
import shutil
import signal
import subprocess
import sys
import tempfile
import threading
import zlib

SITE = pathlib.Path(os.environ["SITE"])
WIDTH, HEIGHT = 1440, 1800

# These two are in the sheet's own units.
PIXEL = 6000 / WIDTH
HALF_THREAD = 12

# Frames only pass when the test says so, which gives the same drawing on any machine.
FRAMES = """{
    const waiting = new Map()
    let count = 0, now = 0
    window.requestAnimationFrame = callback => (waiting.set(++count, callback), count)
    window.cancelAnimationFrame = id => waiting.delete(id)
    window.pass_frames = async frames => {
        for (let i = 0; i < frames; i++) {
            now += 16
            for (const [id, callback] of [...waiting]) if (waiting.delete(id)) callback(now)
            await new Promise(resolve => setTimeout(resolve))
        }
    }
}"""


class Quiet(http.server.SimpleHTTPRequestHandler):
    def log_message(self, *_):
        pass


class Tab:
    """One tab, reached by the DevTools protocol over Chromium's descriptors 3 and 4."""

    def __init__(self, chromium):
        self.chromium, self.count, self.session = chromium, 0, {}
        target = self.call("Target.createTarget", url="about:blank")
        self.session = self.call("Target.attachToTarget", flatten=True, **target)
        self.call("Emulation.setFocusEmulationEnabled", enabled=True)
        self.call("Page.enable")
        self.call("Page.addScriptToEvaluateOnNewDocument", source=FRAMES)

    def call(self, method, **params):
        self.count += 1
        request = {"id": self.count, "method": method, "params": params, **self.session}
        self.chromium.stdin.write(json.dumps(request).encode() + b"\0")
        self.chromium.stdin.flush()
        while True:
            reply = json.loads(b"".join(iter(self.read_byte, b"\0")))
            if reply.get("id") == self.count:
                assert "error" not in reply, reply
                return reply["result"]

    def read_byte(self):
        return self.chromium.stdout.read(1) or sys.exit("Chromium has gone")

    def run(self, script):
        reply = self.call("Runtime.evaluate", expression=script, awaitPromise=True, returnByValue=True)
        assert "exceptionDetails" not in reply, reply
        return reply["result"].get("value")

    def wait_frames(self, count):
        self.run(f"window.pass_frames?.({count})")

    def wait_until(self, condition):
        while not self.run(f"Boolean({condition})"):
            self.wait_frames(1)
        self.wait_frames(2)

    def visit(self, address):
        self.run("window.is_old = true")
        self.call("Page.navigate", url=address)
        self.wait_until("!window.is_old && document.querySelector('main')")

    def click(self, label):
        self.run(f"[...document.querySelectorAll('button')].find(it => it.innerText.trim() == '{label}').click()")

    def drag(self, *places):
        """Drags through places on the sheet, in its own units, and waits for that to be saved."""
        self.run("window.saved_before = localStorage.drawing")
        box = self.run("document.querySelector('#sheet').getBoundingClientRect().toJSON()")
        events = [("Pressed", places[0]), *[("Moved", it) for it in places[1:]], ("Released", places[-1])]
        for kind, (x, y) in events:
            at = {"x": box["x"] + x / 6000 * box["width"], "y": box["y"] + y / 7500 * box["height"]}
            self.call("Input.dispatchMouseEvent", type="mouse" + kind, button="left", clickCount=1, **at)
            self.wait_frames(15)
        self.wait_until("localStorage.drawing != saved_before")

    def ink(self, canvas):
        """How much of each of a canvas's pixels is covered, from 0 to 255."""
        return zlib.decompress(bytes(self.run(f"""(async () => {{
            const canvas = document.querySelector('{canvas}')
            const pen = new OffscreenCanvas(canvas.width, canvas.height).getContext('2d')
            pen.drawImage(canvas, 0, 0)
            const ink = pen.getImageData(0, 0, canvas.width, canvas.height).data.filter((_, i) => i % 4 == 3)
            const packed = new Blob([ink]).stream().pipeThrough(new CompressionStream('deflate'))
            return [...new Uint8Array(await new Response(packed).arrayBuffer())]
        }})()""")))


def squares_along(a, b):
    return range(int(min(a, b) - 20) // 100, int(max(a, b) + 20) // 100 + 1)


def pieces_by_square(path):
    """The pieces of a saved line, under each square of 100 units that their ink may reach."""
    steps = [complex(*map(int, step.split(","))) for step in path[1:].split()]
    squares = collections.defaultdict(list)
    for a, b in itertools.pairwise(itertools.accumulate(steps)):
        for square in itertools.product(squares_along(a.real, b.real), squares_along(a.imag, b.imag)):
            squares[square].append((a, b))
    return squares


def distance(place, a, b):
    along = min(max(((place - a) / (b - a)).real, 0), 1)
    return abs(place - a - along * (b - a))


def expect_same_line(shown, afresh, path):
    """The browser's smoothing depends on the rest of the path. It may pale a pixel a little, or fill
    one that the ink's edge only grazes. So where the two differ, the line itself says who's right."""
    assert len(shown) == len(afresh) == WIDTH * HEIGHT
    squares = pieces_by_square(path)
    for i in [i for i in range(len(shown)) if shown[i] != afresh[i]]:
        row, column = divmod(i, WIDTH)
        middle = complex(column + 0.5, row + 0.5) * PIXEL
        pieces = squares[middle.real // 100, middle.imag // 100]
        from_edge = min((distance(middle, *piece) for piece in pieces), default=20) - HALF_THREAD
        covered = 255 * min(max(0.5 - from_edge / PIXEL, 0), 1)
        where = f"pixel {column}, {row} is {shown[i]}, but {afresh[i]} when painted afresh"
        assert from_edge < PIXEL, f"a stale strand: {where}"
        assert shown[i] > covered - 128, f"a gap: {where}"


def check(tab, address):
    line = re.search(r' d="([^"]*)"', (SITE / "example.svg").read_text())[1]
    tab.visit(address)
    drawing = json.dumps({"seed": 11, "company": "neighbors", "line": line})
    tab.run(f"localStorage.drawing = {json.dumps(drawing)}")
    tab.visit(address)
    at_first = tab.ink(".line")

    tab.click("Freehand")
    tab.drag((3000, 3000), (2000, 2200), (3200, 1500), (5990, 10), (4000, 3000))
    tab.click("Push slack")
    tab.drag((2000, 2200), (3000, 4000))
    tab.drag((3200, 1500), (1500, 5000))
    tab.click("Undo")
    tab.wait_frames(2)
    shown = tab.ink(".line")
    assert shown != at_first
    tab.visit(address)
    expect_same_line(shown, tab.ink(".line"), tab.run("JSON.parse(localStorage.drawing).line"))

    # A browser wipes its canvases when it loses the GPU, and then sends each of them this event.
    for canvas in [".line", ".guide", "#sitter", "#from-afar"]:
        before = tab.ink(canvas)
        tab.run(f"document.querySelector('{canvas}').getContext('2d').reset()")
        tab.run(f"document.querySelector('{canvas}').dispatchEvent(new Event('contextrestored'))")
        tab.wait_frames(2)
        assert any(before) and tab.ink(canvas) == before, f"{canvas} wasn't painted again"


def main():
    signal.signal(signal.SIGALRM, lambda *_: sys.exit("this took too long"))
    signal.alarm(300)
    server = http.server.ThreadingHTTPServer(("127.0.0.1", 0), functools.partial(Quiet, directory=SITE))
    threading.Thread(target=server.serve_forever, daemon=True).start()
    names = [os.environ.get("CHROME_PATH", ""), "chromium", "chromium-browser", "google-chrome"]
    program = next(filter(None, map(shutil.which, names)), None) or sys.exit("this needs Chromium")
    with tempfile.TemporaryDirectory(ignore_cleanup_errors=True) as profile:
        flags = ["--headless", "--remote-debugging-pipe", "--window-size=1280,900", f"--user-data-dir={profile}"]
        flags += ["--disable-background-networking"]
        if os.geteuid() == 0:
            flags += ["--no-sandbox"]  # Chromium has no sandbox for root, and won't start without this.
        command = ["sh", "-c", 'exec "$@" 3<&0 4>&1 >/dev/null 2>&1', "sh", program, *flags]
        with subprocess.Popen(command, stdin=subprocess.PIPE, stdout=subprocess.PIPE) as chromium:
            try:
                check(Tab(chromium), f"http://127.0.0.1:{server.server_port}/")
            finally:
                chromium.terminate()


main()
