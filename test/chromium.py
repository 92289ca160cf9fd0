"""Serves the built site, and drives Chromium. What's particular to this page is in page.py."""
import contextlib
import functools
import http.server
import json
import os
import pathlib
import shutil
import signal
import subprocess
import sys
import tempfile
import threading
import time
import zlib

SITE = pathlib.Path(os.environ["SITE"])

# Time only passes when the test says so, which gives the same drawing on any machine.
FRAMES = """{
    const waiting = new Map()
    let count = 0, now = 0, last_frame = 0
    window.frame_ms = 16
    window.requestAnimationFrame = callback => (waiting.set(++count, callback), count)
    window.cancelAnimationFrame = id => waiting.delete(id)
    Object.defineProperty(Event.prototype, 'timeStamp', { get: () => now })
    window.pass_time = async ms => {
        const end = now + ms
        while (last_frame + frame_ms <= end) {
            now = last_frame += frame_ms
            for (const [id, callback] of [...waiting]) if (waiting.delete(id)) callback(now)
            await new Promise(resolve => setTimeout(resolve))
        }
        now = end
    }
}"""


class Quiet(http.server.SimpleHTTPRequestHandler):
    def log_message(self, *_):
        pass


class Tab:
    """One tab, reached by the DevTools protocol over Chromium's descriptors 3 and 4."""

    def __init__(self, chromium, in_real_time=False):
        self.chromium, self.count, self.session, self.hand = chromium, 0, {}, "mouse"
        target = self.call("Target.createTarget", url="about:blank")
        self.session = self.call("Target.attachToTarget", flatten=True, **target)
        self.call("Emulation.setFocusEmulationEnabled", enabled=True)
        self.call("Page.enable")
        if not in_real_time:
            self.call("Page.addScriptToEvaluateOnNewDocument", source=FRAMES)

    def call(self, method, **params):
        self.count += 1
        request = {"id": self.count, "method": method, "params": params, **self.session}
        self.chromium.stdin.write(json.dumps(request).encode() + b"\0")
        self.chromium.stdin.flush()
        while True:
            reply = json.loads(b"".join(iter(self.read_byte, b"\0")))
            if reply.get("id") == self.count:
                assert "error" not in reply, reply
                return reply["result"]

    def read_byte(self):
        return self.chromium.stdout.read(1) or sys.exit("Chromium has gone")

    def run(self, script):
        reply = self.call("Runtime.evaluate", expression=script, awaitPromise=True, returnByValue=True)
        assert "exceptionDetails" not in reply, reply
        return reply["result"].get("value")

    def texts(self, selector):
        return self.run(f"[...document.querySelectorAll('{selector}')].map(it => it.textContent)")

    def ink(self, canvas):
        """How much of each of a canvas's pixels is covered, from 0 to 255."""
        return zlib.decompress(bytes(self.run(f"""(async () => {{
            const canvas = document.querySelector('{canvas}')
            const pen = new OffscreenCanvas(canvas.width, canvas.height).getContext('2d')
            pen.drawImage(canvas, 0, 0)
            const ink = pen.getImageData(0, 0, canvas.width, canvas.height).data.filter((_, i) => i % 4 == 3)
            const packed = new Blob([ink]).stream().pipeThrough(new CompressionStream('deflate'))
            return [...new Uint8Array(await new Response(packed).arrayBuffer())]
        }})()""")))

    def pass_time(self, ms):
        """Moves the page's clock, which a tab that's in real time doesn't have."""
        self.run(f"pass_time({ms})")

    def pass_real_time_too(self, ms):
        """The browser counts taps by the real clock, so that has to move as well as the page's."""
        end = time.monotonic() + ms / 1000
        self.pass_time(ms)
        time.sleep(max(end - time.monotonic(), 0))

    def wait_frames(self, count):
        self.run(f"window.pass_time?.({count} * frame_ms)")

    def wait_until(self, condition):
        while not self.run(f"Boolean({condition})"):
            self.wait_frames(1)
        self.wait_frames(2)

    def busy_ms(self, step, clock):
        """How long the page's thread works during a step. The clock "timeTicks" is the real one, and
        "threadTicks" only runs while that thread does."""
        def so_far():
            return next(it["value"] for it in self.call("Performance.getMetrics")["metrics"] if it["name"] == "TaskDuration")

        self.call("Performance.enable", timeDomain=clock)
        before = so_far()
        step()
        spent = so_far() - before
        self.call("Performance.disable")
        return 1000 * spent

    def resize(self, width, height, is_phone=False):
        self.call("Emulation.setDeviceMetricsOverride", width=width, height=height, deviceScaleFactor=1, mobile=is_phone)

    def use(self, hand):
        """From now on, presses are by a "mouse" in a desktop's window, or by a "finger" on a sideways phone."""
        self.hand = hand
        width, height = (1280, 900) if hand == "mouse" else (844, 390)
        self.resize(width, height, is_phone=hand == "finger")
        self.call("Emulation.setTouchEmulationEnabled", enabled=hand == "finger")

    def press(self, spot, count=1):
        if self.hand == "mouse":
            for kind in ["mousePressed", "mouseReleased"]:
                self.call("Input.dispatchMouseEvent", type=kind, button="left", clickCount=count, **spot)
        else:
            self.call("Input.dispatchTouchEvent", type="touchStart", touchPoints=[spot])
            self.call("Input.dispatchTouchEvent", type="touchEnd", touchPoints=[])

    def quit(self):
        """Closes the browser properly, which writes all that it holds to disk."""
        self.call("Browser.close")
        self.chromium.wait()


@contextlib.contextmanager
def site_and_profile():
    """Gives the page's address, and a folder for the browser to keep its data in."""
    signal.signal(signal.SIGALRM, lambda *_: sys.exit("this took too long"))
    signal.alarm(300)
    server = http.server.ThreadingHTTPServer(("127.0.0.1", 0), functools.partial(Quiet, directory=SITE))
    threading.Thread(target=server.serve_forever, daemon=True).start()
    with tempfile.TemporaryDirectory(ignore_cleanup_errors=True) as profile:
        yield f"http://127.0.0.1:{server.server_port}/", profile


@contextlib.contextmanager
def browser(profile):
    """Gives a new browser, which is then killed with no warning."""
    names = [os.environ.get("CHROME_PATH", ""), "chromium", "chromium-browser", "google-chrome"]
    program = next(filter(None, map(shutil.which, names)), None) or sys.exit("this needs Chromium")
    flags = ["--headless", "--remote-debugging-pipe", "--window-size=1280,900", f"--user-data-dir={profile}"]
    flags += ["--disable-background-networking"]
    if os.geteuid() == 0:
        flags += ["--no-sandbox"]  # Chromium has no sandbox for root, and won't start without this.
    command = ["sh", "-c", 'exec "$@" 3<&0 4>&1 >/dev/null 2>&1', "sh", program, *flags]
    with subprocess.Popen(command, stdin=subprocess.PIPE, stdout=subprocess.PIPE, start_new_session=True) as chromium:
        try:
            yield chromium
        finally:
            with contextlib.suppress(ProcessLookupError):
                os.killpg(chromium.pid, signal.SIGKILL)
