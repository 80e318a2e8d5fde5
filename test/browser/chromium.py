"""Plays the built page in Chromium, for what a page test can't do, such as turn on forced colors."""
import base64
import contextlib
import functools
import http.server
import json
import os
import pathlib
import shutil
import signal
import subprocess
import sys
import tempfile
import threading
import time


class Tab:
    """Speaks the DevTools protocol, whose messages are JSON with a zero byte after each."""

    def __init__(self, browser, address):
        self.browser, self.address = browser, address
        self.unread, self.last_id, self.session = b"", 0, {}
        target = self.call("Target.createTarget", url="about:blank")
        self.session = self.call("Target.attachToTarget", flatten=True, **target)
        self.call("Page.enable")
        self.resize(1280, 800)

    def call(self, method, **params):
        self.last_id += 1
        request = {"id": self.last_id, "method": method, "params": params, **self.session}
        self.browser.stdin.write(json.dumps(request).encode() + b"\0")
        self.browser.stdin.flush()
        while True:
            while b"\0" not in self.unread:
                self.unread += self.browser.stdout.read1(1 << 20) or sys.exit("Chromium has quit.")
            message, self.unread = self.unread.split(b"\0", 1)
            reply = json.loads(message)
            if reply.get("id") == self.last_id:
                assert "error" not in reply, reply
                return reply["result"]

    def run(self, function, *arguments):
        """Calls a JavaScript function in the page, and waits for its result."""
        expression = f"({function})(...{json.dumps(arguments)})"
        reply = self.call(
            "Runtime.evaluate", expression=expression, awaitPromise=True, returnByValue=True
        )
        assert "exceptionDetails" not in reply, reply
        return reply["result"].get("value")

    def run_before_page(self, source):
        """Has this JavaScript run on each visit, ahead of the page's own."""
        self.call("Page.addScriptToEvaluateOnNewDocument", source=source)

    def wait_for(self, selector):
        deadline = time.monotonic() + 60
        while not self.run("selector => !!document.querySelector(selector)", selector):
            assert time.monotonic() < deadline, f"nothing matches {selector}"
            time.sleep(0.02)

    def resize(self, width, height):
        size = {"width": width, "height": height, "deviceScaleFactor": 1, "mobile": False}
        self.call("Emulation.setDeviceMetricsOverride", **size)

    def visit(self, query=""):
        self.call("Page.navigate", url=self.address + query)
        self.wait_for(".lobby")

    def middle_of(self, label):
        """Finds a button by its name, or by the word on it in the playbill."""
        return self.run(
            """label => {
              const button = [...document.querySelectorAll("button")].find(it =>
                (it.ariaLabel ?? (it.querySelector("b") ?? it).textContent).trim() === label);
              button.scrollIntoView({ block: "nearest" });
              const box = button.getBoundingClientRect();
              return { x: box.x + box.width / 2, y: box.y + box.height / 2 };
            }""",
            label,
        )

    def texts(self, selector):
        find = "selector => [...document.querySelectorAll(selector)].map(it => it.textContent)"
        return self.run(find, selector)

    def mouse(self, kind, point):
        self.call("Input.dispatchMouseEvent", type=kind, button="left", clickCount=1, **point)

    def click(self, *labels):
        for label in labels:
            point = self.middle_of(label)
            self.mouse("mousePressed", point)
            self.mouse("mouseReleased", point)

    def press(self, *keys):
        for key in keys:
            text = {"Enter": "\r", "Tab": "\t"}.get(key, key)
            event = {"key": key, "text": text, "windowsVirtualKeyCode": ord(text.upper())}
            self.call("Input.dispatchKeyEvent", type="keyDown", **event)
            self.call("Input.dispatchKeyEvent", type="keyUp", **event)

    def hover_nothing(self):
        self.call("Input.dispatchMouseEvent", type="mouseMoved", x=0, y=0)

    def screenshot(self):
        return base64.b64decode(self.call("Page.captureScreenshot", optimizeForSpeed=True)["data"])


def page_script(name):
    """The JavaScript in a file of this folder."""
    return pathlib.Path(__file__).with_name(name).read_text()


class QuietHandler(http.server.SimpleHTTPRequestHandler):
    def log_message(self, *_):
        pass


@contextlib.contextmanager
def blank_tab():
    """A new browser with nothing saved. The script is skipped if there's no Chromium."""
    chromium = os.environ.get("CHROME_PATH") or shutil.which("chromium")
    if not chromium:
        pathlib.Path(os.environ["SKIP_FILE"]).write_text("Chromium isn't installed.")
        sys.exit()

    handler = functools.partial(QuietHandler, directory=os.environ["SITE"])
    server = http.server.ThreadingHTTPServer(("127.0.0.1", 0), handler)
    threading.Thread(target=server.serve_forever, daemon=True).start()
    with server, tempfile.TemporaryDirectory(ignore_cleanup_errors=True) as profile:
        flags = ["--headless", "--disable-dev-shm-usage", f"--user-data-dir={profile}"]
        if os.geteuid() == 0:
            flags.append("--no-sandbox")  # Chromium has no sandbox for root, here or in page tests.

        # Chromium reads requests from descriptor 3, and replies on 4.
        piped = ["sh", "-c", 'exec "$@" --remote-debugging-pipe 3<&0 4>&1 >/dev/null 2>&1', "sh"]
        browser = subprocess.Popen(
            [*piped, chromium, *flags],
            stdin=subprocess.PIPE,
            stdout=subprocess.PIPE,
            start_new_session=True,
        )
        try:
            yield Tab(browser, f"http://127.0.0.1:{server.server_port}/")
        finally:
            os.killpg(browser.pid, signal.SIGKILL)
            browser.wait()
            server.shutdown()
