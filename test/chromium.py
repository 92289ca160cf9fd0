"""Serves the built page, and drives Chromium, for the scripts beside this."""
import contextlib
import functools
import http.server
import json
import os
import pathlib
import shutil
import signal
import subprocess
import sys
import tempfile
import threading
import zlib

SITE = pathlib.Path(os.environ["SITE"])

# Time only passes when the test says so, which gives the same drawing on any machine.
FRAMES = """{
    const waiting = new Map()
    let count = 0, now = 0, last_frame = 0
    window.frame_ms = 16
    window.requestAnimationFrame = callback => (waiting.set(++count, callback), count)
    window.cancelAnimationFrame = id => waiting.delete(id)
    Object.defineProperty(Event.prototype, 'timeStamp', { get: () => now })
    window.pass_time = async ms => {
        const end = now + ms
        while (last_frame + frame_ms <= end) {
            now = last_frame += frame_ms
            for (const [id, callback] of [...waiting]) if (waiting.delete(id)) callback(now)
            await new Promise(resolve => setTimeout(resolve))
        }
        now = end
    }
}"""


class Quiet(http.server.SimpleHTTPRequestHandler):
    def log_message(self, *_):
        pass


class Tab:
    """One tab, reached by the DevTools protocol over Chromium's descriptors 3 and 4."""

    def __init__(self, chromium, in_real_time=False):
        self.chromium, self.count, self.session = chromium, 0, {}
        target = self.call("Target.createTarget", url="about:blank")
        self.session = self.call("Target.attachToTarget", flatten=True, **target)
        self.call("Emulation.setFocusEmulationEnabled", enabled=True)
        self.call("Page.enable")
        if not in_real_time:
            self.call("Page.addScriptToEvaluateOnNewDocument", source=FRAMES)

    def call(self, method, **params):
        self.count += 1
        request = {"id": self.count, "method": method, "params": params, **self.session}
        self.chromium.stdin.write(json.dumps(request).encode() + b"\0")
        self.chromium.stdin.flush()
        while True:
            reply = json.loads(b"".join(iter(self.read_byte, b"\0")))
            if reply.get("id") == self.count:
                assert "error" not in reply, reply
                return reply["result"]

    def read_byte(self):
        return self.chromium.stdout.read(1) or sys.exit("Chromium has gone")

    def run(self, script):
        reply = self.call("Runtime.evaluate", expression=script, awaitPromise=True, returnByValue=True)
        assert "exceptionDetails" not in reply, reply
        return reply["result"].get("value")

    def wait_frames(self, count):
        self.run(f"window.pass_time?.({count} * frame_ms)")

    def wait_until(self, condition):
        while not self.run(f"Boolean({condition})"):
            self.wait_frames(1)
        self.wait_frames(2)

    def visit(self, address):
        self.run("window.is_old = true")
        self.call("Page.navigate", url=address)
        self.wait_until("!window.is_old && document.querySelector('main')")

    def click(self, label):
        self.run(f"[...document.querySelectorAll('button')].find(it => it.innerText.trim() == '{label}').click()")

    def drag(self, *places, pause_ms=240, rest_ms=1920):
        """Drags through places on the sheet, in its own units, and rests for as long as a push can take."""
        box = self.run("document.querySelector('#sheet').getBoundingClientRect().toJSON()")
        events = [("Pressed", places[0]), *[("Moved", it) for it in places[1:]], ("Released", places[-1])]
        for kind, (x, y) in events:
            at = {"x": box["x"] + x / 6000 * box["width"], "y": box["y"] + y / 7500 * box["height"]}
            self.call("Input.dispatchMouseEvent", type="mouse" + kind, button="left", clickCount=1, **at)
            self.run(f"pass_time({pause_ms})")
        self.run(f"pass_time({rest_ms})")

    def saved_line(self):
        key = next(it for it in self.run("Object.keys(localStorage)") if it.endswith(":unsent/drawing"))
        return json.loads(self.run(f"localStorage['{key}']"))["line"]

    def open_drawing(self, address, drawing):
        """Makes a drawing the saved one, as an earlier version of the page did, and opens it."""
        self.visit(address)
        if self.run("Boolean(document.querySelector('.welcome'))"):
            self.click("Meet your sitter")
            self.wait_until("document.querySelector('#sheet')")
            self.call_sitter()
        key = next(it for it in self.run("Object.keys(localStorage)") if it.endswith(":unsent/drawing"))
        self.run(f"localStorage['{key}'] = {json.dumps(json.dumps(drawing))}")
        self.visit(address)

    def call_sitter(self):
        self.click("New sitter")
        self.wait_until("document.querySelector('.companies')")
        self.run("document.querySelector('.companies button').click()")
        self.wait_until("!document.querySelector('.companies')")

    def quit(self):
        """Closes the browser properly, which writes all that it holds to disk."""
        self.call("Browser.close")
        self.chromium.wait()

    def texts(self, selector):
        return self.run(f"[...document.querySelectorAll('{selector}')].map(it => it.textContent)")

    def ink(self, canvas):
        """How much of each of a canvas's pixels is covered, from 0 to 255."""
        return zlib.decompress(bytes(self.run(f"""(async () => {{
            const canvas = document.querySelector('{canvas}')
            const pen = new OffscreenCanvas(canvas.width, canvas.height).getContext('2d')
            pen.drawImage(canvas, 0, 0)
            const ink = pen.getImageData(0, 0, canvas.width, canvas.height).data.filter((_, i) => i % 4 == 3)
            const packed = new Blob([ink]).stream().pipeThrough(new CompressionStream('deflate'))
            return [...new Uint8Array(await new Response(packed).arrayBuffer())]
        }})()""")))


@contextlib.contextmanager
def site_and_profile():
    """Gives the page's address, and a folder for the browser to keep its data in."""
    signal.signal(signal.SIGALRM, lambda *_: sys.exit("this took too long"))
    signal.alarm(300)
    server = http.server.ThreadingHTTPServer(("127.0.0.1", 0), functools.partial(Quiet, directory=SITE))
    threading.Thread(target=server.serve_forever, daemon=True).start()
    with tempfile.TemporaryDirectory(ignore_cleanup_errors=True) as profile:
        yield f"http://127.0.0.1:{server.server_port}/", profile


@contextlib.contextmanager
def browser(profile, in_real_time=False):
    """Gives a tab in a new browser, which is then killed with no warning."""
    names = [os.environ.get("CHROME_PATH", ""), "chromium", "chromium-browser", "google-chrome"]
    program = next(filter(None, map(shutil.which, names)), None) or sys.exit("this needs Chromium")
    flags = ["--headless", "--remote-debugging-pipe", "--window-size=1280,900", f"--user-data-dir={profile}"]
    flags += ["--disable-background-networking"]
    if os.geteuid() == 0:
        flags += ["--no-sandbox"]  # Chromium has no sandbox for root, and won't start without this.
    command = ["sh", "-c", 'exec "$@" 3<&0 4>&1 >/dev/null 2>&1', "sh", program, *flags]
    with subprocess.Popen(command, stdin=subprocess.PIPE, stdout=subprocess.PIPE, start_new_session=True) as chromium:
        try:
            yield Tab(chromium, in_real_time)
        finally:
            with contextlib.suppress(ProcessLookupError):
                os.killpg(chromium.pid, signal.SIGKILL)
