"""Drives the built site in Chromium, for what a page test can't do, such as kill the browser."""
import contextlib
import fcntl
import functools
import http.server
import json
import os
import shutil
import signal
import subprocess
import sys
import tempfile
import threading
import time

PROGRAM = os.environ.get("CHROME_PATH") or shutil.which("chromium")


class Site(http.server.SimpleHTTPRequestHandler):
    def log_message(self, *_):
        pass


@functools.cache
def address(site):
    """Each number gives a copy of the site, which has storage of its own."""
    handler = functools.partial(Site, directory=os.environ["SITE"])
    server = http.server.ThreadingHTTPServer(("127.0.0.1", 0), handler)
    threading.Thread(target=server.serve_forever, daemon=True).start()
    return f"http://127.0.0.1:{server.server_port}"


class Browser:
    """One person's browser, whose profile outlasts `kill`."""

    def __init__(self, profile):
        self.profile = profile
        self.calls = 0
        self.start()

    def start(self):
        # Chromium reads its commands from descriptor 3, and answers on 4.
        shell = ["sh", "-c", 'exec "$@" 3<&0 4>&1 </dev/null >/dev/null 2>&1', "sh"]
        flags = ["--headless", "--no-sandbox", "--remote-debugging-pipe"]
        self.process = subprocess.Popen(
            [*shell, PROGRAM, *flags, f"--user-data-dir={self.profile}", "about:blank"],
            stdin=subprocess.PIPE,
            stdout=subprocess.PIPE,
            start_new_session=True,
        )
        self.unread = b""

    def kill(self):
        os.killpg(self.process.pid, signal.SIGKILL)
        self.process.wait()

    def close(self):
        """Quits in the ordinary way, which writes everything to disk."""
        self.call("Browser.close")
        self.process.wait()

    def call(self, method, session=None, **params):
        self.calls += 1
        request = {"id": self.calls, "method": method, "params": params}
        if session:
            request["sessionId"] = session
        self.process.stdin.write(json.dumps(request).encode() + b"\0")
        self.process.stdin.flush()
        while (reply := self.receive()).get("id") != self.calls:
            pass
        if "error" in reply:
            raise RuntimeError(f"{method}: {reply['error']}")
        return reply["result"]

    def receive(self):
        while b"\0" not in self.unread:
            piece = self.process.stdout.read1()
            if not piece:
                raise RuntimeError("Chromium has gone")
            self.unread += piece
        message, self.unread = self.unread.split(b"\0", 1)
        return json.loads(message)


class Tab:
    """Opens the page. `stored` is put in the browser's localStorage first."""

    def __init__(self, browser, stored=None, site=0):
        self.browser = browser
        self.address = address(site)
        target = browser.call("Target.createTarget", url="about:blank")["targetId"]
        self.session = browser.call("Target.attachToTarget", targetId=target, flatten=True)["sessionId"]
        self.resize(1280, 900)
        if stored:
            self.visit("/icon.svg", "svg")
            self.run(f"void Object.assign(localStorage, {json.dumps(stored)})")
        self.reload()

    def call(self, method, **params):
        return self.browser.call(method, self.session, **params)

    def run(self, script):
        reply = self.call("Runtime.evaluate", expression=script, awaitPromise=True, returnByValue=True)
        if "exceptionDetails" in reply:
            raise RuntimeError(f"{script}: {reply['exceptionDetails']}")
        return reply["result"].get("value")

    def resize(self, width, height):
        screen = {"width": width, "height": height, "deviceScaleFactor": 1, "mobile": False}
        self.call("Emulation.setDeviceMetricsOverride", **screen)

    def visit(self, path, awaited):
        self.run("window.isOld = true")
        self.call("Page.navigate", url=self.address + path)
        expect(lambda: self.run(f"!window.isOld && !!document.querySelector('{awaited}')"), True)

    def reload(self):
        self.visit("/", ".sheet")
        self.draw()

    def draw(self):
        self.call("Page.bringToFront")  # A tab that's behind another gets no frames.
        self.run("new Promise(done => requestAnimationFrame(() => setTimeout(done)))")

    def texts(self, selector):
        matches = f"[...document.querySelectorAll({json.dumps(selector)})]"
        return self.run(f"{matches}.map(it => it.innerText?.trim())")

    def button(self, label):
        """A script for the button that has this text or label, or for a cell such as "B2"."""
        return f"""[...document.querySelectorAll("button")].find(it =>
            `${{(it.ariaLabel ?? it.textContent).trim()}},`.startsWith({json.dumps(label + ",")}))"""

    def press(self, *labels):
        for label in labels:
            self.click(self.button(label))

    def press_first(self, selector):
        self.click(f"document.querySelector({json.dumps(selector)})")

    def click(self, script):
        self.run(f"{script}.click()")
        self.draw()

    def mark_a_blank(self):
        self.press(name := self.texts("[data-ink=blank]")[0])
        return name

    def messages(self):
        """What the page says of a damaged save, and what Stet says of one that failed."""
        return [text for text in self.texts("[role=alert]") if text]


def expect(read, expected, when="in the end"):
    """Gives the page a moment to show what's expected."""
    deadline = time.monotonic() + 10
    while (found := read()) != expected:
        assert time.monotonic() < deadline, f"{when}, expected {expected!r}, and found {found!r}"
        time.sleep(0.05)


@contextlib.contextmanager
def new_browser():
    with tempfile.TemporaryDirectory(ignore_cleanup_errors=True) as profile:
        browser = Browser(profile)
        try:
            yield browser
        finally:
            with contextlib.suppress(ProcessLookupError):
                browser.kill()


def take_turn(alone=False):
    """Scripts run side by side, but one that times the page needs the machine to itself."""
    if not PROGRAM:
        with open(os.environ["SKIP_FILE"], "w") as reason:
            reason.write("Chromium wasn't found")
        sys.exit()
    fcntl.flock(os.open(__file__, os.O_RDONLY), fcntl.LOCK_EX if alone else fcntl.LOCK_SH)


def check(*tests):
    """Runs each test in a browser of its own."""
    take_turn()
    failures = []
    for test in tests:
        with new_browser() as browser:
            try:
                test(browser)
            except AssertionError as failure:
                failures.append(f"{test.__name__}: {failure}")
    sys.exit("\n".join(failures) or None)
