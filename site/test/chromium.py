"""Opens the built page in Chromium, for what a page test can't set or read."""
import base64
import functools
import http.server
import json
import os
import select
import shutil
import struct
import subprocess
import tempfile
import threading
import time
import zlib

PATIENCE_SECONDS = 60


class Site(http.server.SimpleHTTPRequestHandler):
    def log_message(self, *_):
        pass


class Page:
    """Use it in a `with`, which ends the browser and the server."""

    def __enter__(self):
        site = functools.partial(Site, directory=os.environ["SITE"])
        self.server = http.server.ThreadingHTTPServer(("127.0.0.1", 0), site)
        threading.Thread(target=self.server.serve_forever, daemon=True).start()
        self.profile = tempfile.mkdtemp()
        program = os.environ.get("CHROME_PATH") or os.environ.get("CHROME") or "chromium"

        # Chromium reads commands from descriptor 3, and answers on 4.
        self.browser = subprocess.Popen(
            ["sh", "-c", 'exec "$@" 3<&0 4>&1 >/dev/null 2>&1', "sh", program, "--headless",
             "--no-sandbox", "--mute-audio", "--disable-background-networking",
             "--remote-debugging-pipe", f"--user-data-dir={self.profile}"],
            stdin=subprocess.PIPE, stdout=subprocess.PIPE, bufsize=0)
        self.context, self.session, self.last_id, self.unread = None, {}, 0, b""
        return self

    def __exit__(self, *_):
        self.browser.stdin.close()
        self.browser.wait()
        self.server.shutdown()
        shutil.rmtree(self.profile, ignore_errors=True)

    def call(self, method, **params):
        self.last_id += 1
        command = {"id": self.last_id, "method": method, "params": params, **self.session}
        self.browser.stdin.write(json.dumps(command).encode() + b"\0")
        while True:
            while b"\0" not in self.unread:
                assert select.select([self.browser.stdout], [], [], PATIENCE_SECONDS)[0], f"no answer to {method}"
                more = self.browser.stdout.read(1 << 16)
                assert more, "Chromium has ended"
                self.unread += more
            message, self.unread = self.unread.split(b"\0", 1)
            reply = json.loads(message)
            if reply.get("id") == self.last_id:
                assert "error" not in reply, reply
                return reply["result"]

    def run(self, script):
        reply = self.call("Runtime.evaluate", expression=script, returnByValue=True, awaitPromise=True)
        assert "exceptionDetails" not in reply, reply
        return reply["result"].get("value")

    def wait_for(self, condition):
        deadline = time.monotonic() + PATIENCE_SECONDS
        while not self.run(f"Boolean({condition})"):
            assert time.monotonic() < deadline, f"never true: {condition}"
            time.sleep(0.1)

    def open(self, puzzle):
        """Opens it in a new window, with no saved work."""
        self.session = {}
        if self.context:
            self.call("Target.disposeBrowserContext", **self.context)
        self.context = self.call("Target.createBrowserContext")
        address = f"http://127.0.0.1:{self.server.server_port}/?puzzle={puzzle}"
        tab = self.call("Target.createTarget", url=address, **self.context)
        self.session = self.call("Target.attachToTarget", flatten=True, **tab)
        self.call("Emulation.setDeviceMetricsOverride", width=1280, height=900, deviceScaleFactor=1, mobile=False)
        self.call("Emulation.setFocusEmulationEnabled", enabled=True)
        self.wait_for("document.querySelector('.note')")

    def box(self, selector):
        return self.run(f"document.querySelector({json.dumps(selector)}).getBoundingClientRect().toJSON()")

    def mouse(self, action, selector):
        box = self.box(selector)
        x, y = box["x"] + box["width"] / 2, box["y"] + box["height"] / 2
        self.call("Input.dispatchMouseEvent", type=action, x=x, y=y, button="left", clickCount=1)

    def drag(self, start, end):
        self.mouse("mousePressed", start)
        self.mouse("mouseMoved", end)
        self.mouse("mouseReleased", end)

    def click(self, selector):
        self.drag(selector, selector)

    def press(self, key):
        for action in ["keyDown", "keyUp"]:
            self.call("Input.dispatchKeyEvent", type=action, key=key)

    def picture(self, box):
        """The box's pixels, row after row, each as its red, green and blue."""
        clip = {side: round(box[side]) for side in ["x", "y", "width", "height"]}
        shot = self.call("Page.captureScreenshot", clip={**clip, "scale": 1}, optimizeForSpeed=True)
        return pixels_of(base64.b64decode(shot["data"]))


def note(name):
    """The selector for a note that's written as in "E5@1"."""
    return f".note[aria-label='{name.replace('@', ' on beat ')}']"


def pixels_of(png):
    width, height, _, color_type = struct.unpack(">IIBB", png[16:26])
    step = {2: 3, 6: 4}[color_type]
    packed, at = b"", 8
    while at < len(png):
        size, kind = struct.unpack(">I4s", png[at:at + 8])
        if kind == b"IDAT":
            packed += png[at + 8:at + 8 + size]
        at += size + 12

    data, length = zlib.decompress(packed), width * step
    pixels, above = [], bytes(length)
    for start in range(0, height * (length + 1), length + 1):
        row = data[start + 1:start + 1 + length]

        # A picture that's made for speed gives each row as it is, or as a change from the one above.
        assert data[start] in (0, 2)
        if data[start] == 2:
            row = bytes((a + b) & 255 for a, b in zip(row, above))
        pixels += [tuple(row[i:i + 3]) for i in range(0, length, step)]
        above = row
    return pixels
