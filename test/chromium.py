"""Drives the built site in Chromium, for the checks that page tests can't make: they can measure
where things are, but can't see what's painted."""
import base64
import contextlib
import functools
import http.server
import json
import os
import shutil
import signal
import struct
import subprocess
import sys
import tempfile
import threading
import time
import zlib


class Tab:
    def __init__(self, commands, replies, origin):
        self.commands, self.replies, self.origin = commands, replies, origin
        self.unread, self.last_id, self.session = b"", 0, {}
        target = self.call("Target.createTarget", url="about:blank")
        self.session = self.call("Target.attachToTarget", flatten=True, **target)
        self.wait_for("body")

    def call(self, method, **params):
        self.last_id += 1
        command = {"id": self.last_id, "method": method, "params": params, **self.session}
        self.commands.write(json.dumps(command).encode() + b"\0")
        self.commands.flush()
        while True:
            while b"\0" not in self.unread:
                more = self.replies.read1()
                assert more, "Chromium has stopped"
                self.unread += more
            message, self.unread = self.unread.split(b"\0", 1)
            reply = json.loads(message)
            if reply.get("id") == self.last_id:
                assert "result" in reply, reply
                return reply["result"]

    def run(self, script):
        reply = self.call("Runtime.evaluate", expression=script, returnByValue=True, awaitPromise=True)
        assert "exceptionDetails" not in reply, reply
        return reply["result"].get("value")

    def wait_for(self, selector):
        while not self.run(f"!!document.querySelector({json.dumps(selector)})"):
            time.sleep(0.02)

    def visit(self, address, selector):
        self.run("document.body.className = 'leaving'")
        self.call("Page.navigate", url=self.origin + address)
        self.wait_for(f"body:not(.leaving) {selector}")

    def click(self, selector):
        self.run(f"document.querySelector({json.dumps(selector)}).click()")

    def emulate(self, features):
        self.call("Emulation.setEmulatedMedia",
                  features=[{"name": name, "value": value} for name, value in features.items()])

    def resize(self, width, height):
        self.call("Emulation.setDeviceMetricsOverride", width=width, height=height,
                  deviceScaleFactor=1, mobile=False)

    def boxes(self, selector):
        """Each match's left, top, right and bottom, in the window."""
        return self.run(f"""[...document.querySelectorAll({json.dumps(selector)})]
            .map(it => it.getBoundingClientRect()).map(it => [it.left, it.top, it.right, it.bottom])""")

    def picture(self):
        return Picture(base64.b64decode(
            self.call("Page.captureScreenshot", optimizeForSpeed=True)["data"]))


class Picture:
    """A screenshot. A quick one is a PNG whose rows are plain, or differences from the row above."""

    def __init__(self, png):
        self.png = png
        self.width, self.height, depth, kind = struct.unpack(">IIBB", png[16:26])
        assert (depth, kind) == (8, 2), "the screenshot isn't 8-bit RGB"
        packed, at = b"", 8
        while at < len(png):
            size, name = struct.unpack(">I4s", png[at:at + 8])
            packed += png[at + 8:at + 8 + size] if name == b"IDAT" else b""
            at += size + 12

        data, step = zlib.decompress(packed), 3 * self.width + 1
        self.rows = []
        for at in range(0, len(data), step):
            method, row = data[at], data[at + 1:at + step]
            assert method in (0, 2), f"a row has the PNG filter {method}"
            if method == 2 and self.rows:
                above = self.rows[-1]
                row = bytes((a + b) & 255 for a, b in zip(row, above)) if any(row) else above
            self.rows.append(row)

    def at(self, x, y):
        return tuple(self.rows[int(y)][3 * int(x):3 * int(x) + 3])

    def blocks(self, size=8):
        """The mean color of each small square, which a blurred edge hardly changes."""
        return {(x, y): [sum(sum(row[3 * x + channel:3 * (x + size):3])
                             for row in self.rows[y:y + size]) / size ** 2 for channel in range(3)]
                for y in range(0, self.height, size) for x in range(0, self.width, size)}


def differ(one, other):
    """Whether two colors are plainly not the same."""
    return max(abs(a - b) for a, b in zip(one, other)) > 40


class QuietFiles(http.server.SimpleHTTPRequestHandler):
    def log_message(self, *_):
        pass


def give_up(*_):
    raise TimeoutError("the script took over five minutes")


@contextlib.contextmanager
def open_tab():
    names = [os.environ.get("CHROME"), os.environ.get("CHROME_PATH"), "chromium", "google-chrome"]
    program = next((name for name in names if name and shutil.which(name)), None)
    if program is None:
        with open(os.environ["SKIP_FILE"], "w") as reason:
            reason.write("Chromium isn't installed")
        sys.exit(0)

    signal.signal(signal.SIGALRM, give_up)
    signal.alarm(300)
    files = functools.partial(QuietFiles, directory=os.environ["SITE"])
    server = http.server.ThreadingHTTPServer(("127.0.0.1", 0), files)
    threading.Thread(target=server.serve_forever, daemon=True).start()

    with tempfile.TemporaryDirectory(ignore_cleanup_errors=True) as profile:
        flags = ["--headless", "--remote-debugging-pipe", f"--user-data-dir={profile}",
                 "--hide-scrollbars", "--disable-background-networking"]
        if os.getuid() == 0:
            flags.append("--no-sandbox")  # Chromium has none for root.

        # It takes commands on descriptor 3, and replies on 4.
        browser = subprocess.Popen(["sh", "-c", 'exec "$@" 3<&0 4>&1 >&2', "sh", program, *flags],
                                   stdin=subprocess.PIPE, stdout=subprocess.PIPE,
                                   stderr=subprocess.DEVNULL)
        try:
            yield Tab(browser.stdin, browser.stdout, f"http://127.0.0.1:{server.server_port}")
        finally:
            browser.terminate()
            browser.wait()
