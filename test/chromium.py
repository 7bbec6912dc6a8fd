"""Drives the built page in Chromium, for the little that a test in Stet can't do.

That's holding two mouse buttons at once, pressing several keys between two frames, and seeing
whether the browser has magnified the page.
"""
import contextlib
import functools
import http.server
import json
import os
import shutil
import subprocess
import tempfile
import threading
import time

BUTTONS = {"left": 1, "right": 2, "middle": 4}

# Drawing in software is slow, and these tests only read the page's words.
NO_DRAWING = """
  for (const name of ["draw", "drawIndexed", "drawIndirect", "drawIndexedIndirect"]) {
    GPURenderPassEncoder.prototype[name] = () => {}
  }
"""


class QuietHandler(http.server.SimpleHTTPRequestHandler):
    def log_message(self, *_):
        pass


@contextlib.contextmanager
def open_field(width, height, is_phone=False):
    """The opening field, paused."""
    handler = functools.partial(QuietHandler, directory=os.environ["SITE"])
    server = http.server.ThreadingHTTPServer(("127.0.0.1", 0), handler)
    threading.Thread(target=server.serve_forever, daemon=True).start()
    with server, tempfile.TemporaryDirectory(ignore_cleanup_errors=True) as profile:
        browser = start_chromium(profile)
        try:
            tab = Tab(browser, width, height, is_phone)
            tab.send("Page.navigate", url=f"http://127.0.0.1:{server.server_port}/")
            tab.wait_until("document.querySelector('.hub') && !document.querySelector('.notice')")
            tab.press("p")
            yield tab
        finally:
            browser.terminate()
            browser.wait()
            server.shutdown()


def start_chromium(profile):
    program = os.environ.get("CHROME_PATH") or shutil.which("chromium") or "google-chrome"
    flags = [
        "--headless",
        "--remote-debugging-pipe",
        f"--user-data-dir={profile}",
        "--disable-background-networking",
        "--enable-unsafe-webgpu",
        "--enable-features=Vulkan",
        "--use-webgpu-adapter=swiftshader",
        "--use-vulkan=swiftshader",
        "--use-angle=swiftshader",
    ]

    # Stet's own page tests go by this too.
    if os.environ.get("STET_NO_BROWSER_SANDBOX") == "1":
        flags.append("--no-sandbox")

    # It reads commands from file 3, and answers on file 4.
    return subprocess.Popen(
        ["sh", "-c", 'exec "$@" 3<&0 4>&1 >/dev/null 2>&1', "sh", program, *flags],
        stdin=subprocess.PIPE,
        stdout=subprocess.PIPE,
    )


class Tab:
    """Points are (x, y), in pixels from the window's top left."""

    def __init__(self, browser, width, height, is_phone):
        self.browser, self.unread, self.last_id, self.session = browser, b"", 0, {}
        target = self.send("Target.createTarget", url="about:blank")
        self.session = self.send("Target.attachToTarget", flatten=True, **target)
        self.send("Page.enable")
        self.send("Page.addScriptToEvaluateOnNewDocument", source=NO_DRAWING)
        self.send("Emulation.setTouchEmulationEnabled", enabled=is_phone, maxTouchPoints=5)
        self.send(
            "Emulation.setDeviceMetricsOverride",
            width=width, height=height, deviceScaleFactor=1, mobile=is_phone,
        )

    def send(self, method, **params):
        self.last_id += 1
        command = {"id": self.last_id, "method": method, "params": params, **self.session}
        self.browser.stdin.write(json.dumps(command).encode() + b"\0")
        self.browser.stdin.flush()
        while True:
            while b"\0" not in self.unread:
                more = self.browser.stdout.read1()
                assert more, "Chromium has stopped"
                self.unread += more
            text, self.unread = self.unread.split(b"\0", 1)
            reply = json.loads(text)
            if reply.get("id") == self.last_id:
                assert "error" not in reply, reply
                return reply["result"]

    def evaluate(self, code):
        reply = self.send(
            "Runtime.evaluate", expression=code, awaitPromise=True, returnByValue=True
        )
        assert "exceptionDetails" not in reply, reply
        return reply["result"].get("value")

    def wait_until(self, condition):
        deadline = time.monotonic() + 120
        while not self.evaluate(f"Boolean({condition})"):
            assert time.monotonic() < deadline, f"never true: {condition}"
            time.sleep(0.05)

    def settle(self):
        """Waits until the page has shown what came of the steps so far."""
        self.evaluate(
            "new Promise(done => requestAnimationFrame(() => requestAnimationFrame(done)))"
        )

    def rest(self, seconds):
        """Lets this much of the field's time go by, which counts 250 ms at most for a frame."""
        while seconds > 0:
            start = time.monotonic()
            self.settle()
            seconds -= min(time.monotonic() - start, 0.25)

    def read(self, selector, member="textContent"):
        self.settle()
        return self.evaluate(f"document.querySelector({selector!r})?.{member}")

    def point_in(self, selector, across=0.5, down=0.5):
        box = self.read(selector, "getBoundingClientRect().toJSON()")
        return (box["x"] + box["width"] * across, box["y"] + box["height"] * down)

    def press(self, *keys):
        for key in keys:
            for kind in ["keyDown", "keyUp"]:
                self.send("Input.dispatchKeyEvent", type=kind, key=key)

    def touch(self, *paths, steps=4):
        """Each path is a finger's (from, to). They land together, slide and lift."""
        for step in range(steps + 1):
            share = step / steps
            points = [
                {"id": finger, "x": x + (to_x - x) * share, "y": y + (to_y - y) * share}
                for finger, ((x, y), (to_x, to_y)) in enumerate(paths)
            ]
            kind = "touchMove" if step else "touchStart"
            self.send("Input.dispatchTouchEvent", type=kind, touchPoints=points)
        self.send("Input.dispatchTouchEvent", type="touchEnd", touchPoints=[])

    def tap(self, point):
        self.touch((point, point), steps=1)


class Mouse:
    def __init__(self, tab, point):
        self.tab, self.held = tab, []
        self.move_to(point)

    def send(self, kind, button, **more):
        x, y = self.point
        buttons = sum(BUTTONS[name] for name in self.held)
        self.tab.send(
            "Input.dispatchMouseEvent", type=kind, x=x, y=y, button=button, buttons=buttons, **more
        )

    def move_to(self, point):
        self.point = point
        self.send("mouseMoved", self.held[0] if self.held else "none")

    def down(self, button):
        self.held.append(button)
        self.send("mousePressed", button, clickCount=1)

    def up(self, button):
        self.held.remove(button)
        self.send("mouseReleased", button, clickCount=1)

    def drag_to(self, point, button="left"):
        self.down(button)
        self.move_to(point)
        self.up(button)


def expect(found, wanted, what):
    assert found == wanted, f"{what}: found {found!r}, and wanted {wanted!r}"
