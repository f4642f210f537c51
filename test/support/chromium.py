"""Drives the built page in Chromium, for what a Stet page test can't do to a browser."""
import base64
import functools
import http.server
import json
import os
import shutil
import subprocess
import sys
import tempfile
import threading
import time

TOAST = "/?lunch=toast&seed=9"
PICKLED = "/?lunch=pickled&seed=14"
MAIN_BUTTON = ".controls .primary"
ANSWER_BUTTON = ".controls > button:not(.primary)"


def expect_equal(actual, expected, what):
    assert actual == expected, f"{what}: expected {expected!r}, but got {actual!r}"


def run(*tests, flags=()):
    """Gives each test a Browser, and exits with 1 if any of them fails."""
    failures = 0
    for test in tests:
        with Browser(flags) as browser:
            try:
                test(browser)
                print(f"passed: {test.__name__}", flush=True)
            except AssertionError as failure:
                failures += 1
                print(f"FAILED: {test.__name__}: {failure}", flush=True)
    sys.exit(1 if failures else 0)


class QuietHandler(http.server.SimpleHTTPRequestHandler):
    def log_message(self, *_):
        pass


class Browser:
    """Serves $SITE on the loopback address, and talks to Chromium over DevTools' pipe."""

    def __init__(self, flags=()):
        handler = functools.partial(QuietHandler, directory=os.environ["SITE"])
        self.server = http.server.ThreadingHTTPServer(("127.0.0.1", 0), handler)
        threading.Thread(target=self.server.serve_forever, daemon=True).start()

        self.profile = tempfile.TemporaryDirectory(ignore_cleanup_errors=True)
        program = os.environ.get("CHROME_PATH") or shutil.which("chromium") or "google-chrome"
        command = [program, "--headless", "--remote-debugging-pipe", *flags]
        command.append(f"--user-data-dir={self.profile.name}")
        if os.geteuid() == 0:
            command.append("--no-sandbox")  # Chromium won't start as root otherwise.

        # Chromium reads from descriptor 3, and writes to 4.
        self.process = subprocess.Popen(
            ["sh", "-c", 'exec "$@" 3<&0 4>&1 </dev/null >/dev/null 2>&1', "sh", *command],
            stdin=subprocess.PIPE,
            stdout=subprocess.PIPE,
        )
        self.unread = b""
        self.calls = 0
        self.errors = []

    def __enter__(self):
        return self

    def __exit__(self, *_):
        self.process.stdin.close()
        try:
            self.process.wait(10)
        except subprocess.TimeoutExpired:
            self.process.kill()
        self.server.shutdown()
        self.profile.cleanup()
        expect_equal(self.errors, [], "the page's errors")

    def receive(self):
        while b"\0" not in self.unread:
            more = self.process.stdout.read1()
            if not more:
                raise EOFError("Chromium has gone")
            self.unread += more
        text, self.unread = self.unread.split(b"\0", 1)
        return json.loads(text)

    def call(self, method, session=None, **params):
        self.calls += 1
        message = {"id": self.calls, "method": method, "params": params}
        if session:
            message["sessionId"] = session
        self.process.stdin.write(json.dumps(message).encode() + b"\0")
        self.process.stdin.flush()
        while (reply := self.receive()).get("id") != self.calls:
            details = reply.get("params", {})
            if reply.get("method") == "Runtime.exceptionThrown" or details.get("type") == "error":
                self.errors.append(details)
        if "error" in reply:
            raise RuntimeError(f"{method}: {reply['error']}")
        return reply["result"]


class Tab:
    """The page at a link, with nothing saved. `media` is as in {"forced-colors": "active"}."""

    def __init__(self, browser, link, size=(1280, 800), media={}):
        self.browser = browser
        self.context = browser.call("Target.createBrowserContext")
        target = browser.call("Target.createTarget", url="about:blank", **self.context)
        self.session = browser.call("Target.attachToTarget", flatten=True, **target)["sessionId"]
        self.call("Runtime.enable")
        features = [{"name": name, "value": value} for name, value in media.items()]
        self.call("Emulation.setEmulatedMedia", features=features)
        self.resize(*size)
        self.call("Page.navigate", url=f"http://127.0.0.1:{browser.server.server_port}{link}")
        self.wait_until(lambda: self.texts(MAIN_BUTTON), "the page loads")

    def __enter__(self):
        return self

    def __exit__(self, *_):
        self.browser.call("Target.disposeBrowserContext", **self.context)

    def call(self, method, **params):
        return self.browser.call(method, self.session, **params)

    def resize(self, width, height):
        metrics = {"width": width, "height": height, "deviceScaleFactor": 1}
        self.call("Emulation.setDeviceMetricsOverride", mobile=False, **metrics)

    def evaluate(self, script):
        reply = self.call(
            "Runtime.evaluate", expression=script, awaitPromise=True, returnByValue=True
        )
        if "exceptionDetails" in reply:
            raise RuntimeError(reply["result"].get("description"))
        return reply["result"].get("value")

    def each(self, selector, script):
        """What `script` gives for each match, which it calls `it`."""
        return self.evaluate(f"[...document.querySelectorAll({selector!r})].map(it => ({script}))")

    def texts(self, selector):
        return self.each(selector, "it.textContent")

    def boxes(self, selector):
        return self.each(selector, "it.getBoundingClientRect().toJSON()")

    def box(self, selector):
        [box] = self.boxes(selector)
        return box

    def next_frames(self):
        self.evaluate("new Promise(done => requestAnimationFrame(() => requestAnimationFrame(done)))")

    def wait_until(self, condition, what):
        deadline = time.monotonic() + 30
        while not condition():
            assert time.monotonic() < deadline, f"gave up waiting until {what}"
            time.sleep(0.05)

    def picture(self, selector):
        """A PNG of what the window shows where the element is."""
        self.next_frames()
        box = self.box(selector)
        left, top = self.evaluate("[scrollX, scrollY]")
        clip = {"x": box["x"] + left, "y": box["y"] + top, "scale": 1}
        clip.update(width=box["width"], height=box["height"])
        return base64.b64decode(self.call("Page.captureScreenshot", clip=clip)["data"])

    def middle_of(self, selector):
        box = self.box(selector)
        return (box["x"] + box["width"] / 2, box["y"] + box["height"] / 2)

    def click_at(self, spot, count=1):
        details = {"x": spot[0], "y": spot[1], "button": "left", "clickCount": count}
        for kind in ["mousePressed", "mouseReleased"]:
            self.call("Input.dispatchMouseEvent", type=kind, **details)

    def click(self, selector):
        self.click_at(self.middle_of(selector))

    def press(self, key):
        self.call("Input.dispatchKeyEvent", type="keyDown", key=key, text=key)
        self.call("Input.dispatchKeyEvent", type="keyUp", key=key)

    def wait_to_aim(self):
        """Waits for the roller to pass."""
        script = "it.getAttribute('aria-disabled') != 'true'"
        self.wait_until(lambda: self.each(MAIN_BUTTON, script) == [True], "a cut can be made")

    def set_slider(self, setting):
        script = f"it.value = {setting}, it.dispatchEvent(new Event('input', {{bubbles: true}}))"
        self.each(".slider input", script)
        self.next_frames()

    def cut_at(self, setting):
        self.set_slider(setting)
        self.press("c")
        self.next_frames()

    def scores(self):
        return self.texts(".tries b")
