"""Drives the built site in Chromium, for the checks that page tests can't make: they can measure
where things are, but can't see what's painted."""
import base64
import contextlib
import functools
import http.server
import itertools
import json
import os
import shutil
import signal
import struct
import subprocess
import sys
import tempfile
import threading
import time
import zlib


class Browser:
    def __init__(self, commands, replies):
        self.commands, self.replies = commands, replies
        self.unread, self.last_id, self.loaded = b"", 0, set()

    def receive(self):
        while b"\0" not in self.unread:
            more = self.replies.read1()
            assert more, "Chromium has stopped"
            self.unread += more
        text, self.unread = self.unread.split(b"\0", 1)
        message = json.loads(text)
        if message.get("method") == "Page.lifecycleEvent" and message["params"]["name"] == "load":
            self.loaded.add(message["params"]["loaderId"])
        return message

    def call(self, method, params, **session):
        self.last_id += 1
        command = {"id": self.last_id, "method": method, "params": params, **session}
        self.commands.write(json.dumps(command).encode() + b"\0")
        self.commands.flush()
        while (reply := self.receive()).get("id") != self.last_id:
            pass
        assert "result" in reply, reply
        return reply["result"]


class Tab:
    def __init__(self, browser, origin):
        self.browser, self.origin = browser, origin
        self.target = browser.call("Target.createTarget", {"url": "about:blank"})
        self.session = browser.call("Target.attachToTarget", {"flatten": True, **self.target})
        self.call("Page.enable")
        self.call("Page.setLifecycleEventsEnabled", enabled=True)

    def call(self, method, **params):
        return self.browser.call(method, params, **self.session)

    def run(self, script):
        reply = self.call("Runtime.evaluate", expression=script, returnByValue=True, awaitPromise=True)
        assert "exceptionDetails" not in reply, reply
        return reply["result"].get("value")

    def wait_for(self, selector):
        while not self.run(f"!!document.querySelector({json.dumps(selector)})"):
            time.sleep(0.02)

    def visit(self, address, selector):
        loader = self.call("Page.navigate", url=self.origin + address)["loaderId"]
        while loader not in self.browser.loaded:
            self.browser.receive()
        self.wait_for(selector)

    def click(self, selector):
        self.run(f"document.querySelector({json.dumps(selector)}).click()")

    def emulate(self, features, media=""):
        self.call("Emulation.setEmulatedMedia", media=media,
                  features=[{"name": name, "value": value} for name, value in features.items()])

    def resize(self, width, height):
        self.call("Emulation.setDeviceMetricsOverride", width=width, height=height,
                  deviceScaleFactor=1, mobile=False)

    def boxes(self, selector):
        """Each match's left, top, right and bottom, in the window."""
        return self.run(f"""[...document.querySelectorAll({json.dumps(selector)})]
            .map(it => it.getBoundingClientRect()).map(it => [it.left, it.top, it.right, it.bottom])""")

    def picture(self):
        return Picture(base64.b64decode(
            self.call("Page.captureScreenshot", optimizeForSpeed=True)["data"]))

    def printout(self):
        """Prints on one sheet of the window's size, with background graphics off, and gives a
        picture of that PDF from Chromium's viewer."""
        width, height = self.run("[innerWidth, innerHeight]")

        # This is painted last, so it shows where the sheet is, and that the viewer has finished.
        self.run("""document.body.appendChild(document.createElement('div')).style.cssText =
            'position: absolute; inset: 0 auto auto 0; border: 4px solid #00f; z-index: 9'""")
        pdf = self.call("Page.printToPDF", printBackground=False, paperWidth=width / 96,
                        paperHeight=height / 96, marginTop=0, marginBottom=0, marginLeft=0,
                        marginRight=0)["data"]
        self.run("document.body.lastChild.remove()")

        viewer = Tab(self.browser, "file://")
        viewer.resize(width + 40, height + 40)
        with tempfile.NamedTemporaryFile(suffix=".pdf") as file:
            file.write(base64.b64decode(pdf))
            file.flush()
            viewer.visit(f"{file.name}#toolbar=0&zoom=100", "body")
            while not (sheet := viewer.picture()).crop_to((0, 0, 255)):
                time.sleep(0.1)

        self.browser.call("Target.closeTarget", viewer.target)
        return sheet


class Picture:
    """A screenshot. A quick one is a PNG whose rows are plain, or differences from the row above."""

    def __init__(self, png):
        self.png = png
        self.width, self.height, depth, kind = struct.unpack(">IIBB", png[16:26])
        assert (depth, kind) == (8, 2), "the screenshot isn't 8-bit RGB"
        packed, at = b"", 8
        while at < len(png):
            size, name = struct.unpack(">I4s", png[at:at + 8])
            packed += png[at + 8:at + 8 + size] if name == b"IDAT" else b""
            at += size + 12

        data, step = zlib.decompress(packed), 3 * self.width + 1
        self.rows = []
        for at in range(0, len(data), step):
            method, row = data[at], data[at + 1:at + step]
            assert method in (0, 2), f"a row has the PNG filter {method}"
            if method == 2 and self.rows:
                above = self.rows[-1]
                row = bytes((a + b) & 255 for a, b in zip(row, above)) if any(row) else above
            self.rows.append(row)

    def at(self, x, y):
        return tuple(self.rows[int(y)][3 * int(x):3 * int(x) + 3])

    def crop_to(self, color):
        """Moves the origin to the first patch of this color, if one is near the top left corner."""
        for y, x in itertools.product(range(40), range(40)):
            if self.at(x, y) == self.at(x + 4, y + 4) == color:
                self.rows = [row[3 * x:] for row in self.rows[y:]]
                self.width, self.height = self.width - x, self.height - y
                return True
        return False

    def blocks(self, size=8):
        """The mean color of each small square, which a blurred edge hardly changes."""
        return {(x, y): [sum(sum(row[3 * x + channel:3 * (x + size):3])
                             for row in self.rows[y:y + size]) / size ** 2 for channel in range(3)]
                for y in range(0, self.height, size) for x in range(0, self.width, size)}


def differ(one, other, by=40):
    """Whether two colors are plainly not the same."""
    return max(abs(a - b) for a, b in zip(one, other)) > by


class QuietFiles(http.server.SimpleHTTPRequestHandler):
    def log_message(self, *_):
        pass


def give_up(*_):
    raise TimeoutError("the script took over five minutes")


@contextlib.contextmanager
def open_tab():
    names = [os.environ.get("CHROME"), os.environ.get("CHROME_PATH"), "chromium", "google-chrome"]
    program = next((name for name in names if name and shutil.which(name)), None)
    if program is None:
        with open(os.environ["SKIP_FILE"], "w") as reason:
            reason.write("Chromium isn't installed")
        sys.exit(0)

    signal.signal(signal.SIGALRM, give_up)
    signal.alarm(300)
    files = functools.partial(QuietFiles, directory=os.environ["SITE"])
    server = http.server.ThreadingHTTPServer(("127.0.0.1", 0), files)
    threading.Thread(target=server.serve_forever, daemon=True).start()

    with tempfile.TemporaryDirectory(ignore_cleanup_errors=True) as profile:
        flags = ["--headless", "--remote-debugging-pipe", f"--user-data-dir={profile}",
                 "--hide-scrollbars", "--disable-background-networking"]
        if os.getuid() == 0:
            flags.append("--no-sandbox")  # Chromium has none for root.

        # It takes commands on descriptor 3, and replies on 4.
        process = subprocess.Popen(["sh", "-c", 'exec "$@" 3<&0 4>&1 >&2', "sh", program, *flags],
                                   stdin=subprocess.PIPE, stdout=subprocess.PIPE,
                                   stderr=subprocess.DEVNULL)
        try:
            yield Tab(Browser(process.stdin, process.stdout),
                      f"http://127.0.0.1:{server.server_port}")
        finally:
            process.terminate()
            process.wait()
