"""Opens the built site in Chromium, on a clock that moves only when a test waits."""
import array
import base64
import contextlib
import functools
import http.server
import json
import os
import pathlib
import shutil
import subprocess
import tempfile
import threading
import unittest

SAMPLE_RATE = 48_000
RECORDER = (
    f"const SAMPLE_RATE = {SAMPLE_RATE}, LONGEST_RECORDING = 20 * SAMPLE_RATE;"
    + pathlib.Path(__file__).with_name("recorder.js").read_text()
)


class QuietHandler(http.server.SimpleHTTPRequestHandler):
    def log_message(self, *_):
        pass


@contextlib.contextmanager
def serve(folder):
    handler = functools.partial(QuietHandler, directory=folder)
    with http.server.ThreadingHTTPServer(("127.0.0.1", 0), handler) as server:
        threading.Thread(target=server.serve_forever, daemon=True).start()
        try:
            yield "http://%s:%d/" % server.server_address
        finally:
            server.shutdown()


def find_program():
    names = [os.environ.get("CHROME_PATH"), "chromium", "chromium-browser", "google-chrome"]
    for name in filter(None, names):
        if program := shutil.which(name):
            return program
    raise RuntimeError("Chromium isn't on the PATH")


@contextlib.contextmanager
def launch():
    with tempfile.TemporaryDirectory(ignore_cleanup_errors=True) as profile:
        flags = ["--headless", "--remote-debugging-pipe", f"--user-data-dir={profile}"]
        flags.append("--autoplay-policy=document-user-activation-required")  # As on a desktop.
        flags.append("--disable-background-timer-throttling")  # As for a tab that's making a sound.
        if os.geteuid() == 0:
            flags.append("--no-sandbox")  # Chromium has no sandbox for root.

        # Chromium takes commands on file 3, and answers on file 4.
        command = ["sh", "-c", 'exec "$@" 3<&0 4>&1 >/dev/null 2>&1', "sh", find_program(), *flags]
        with subprocess.Popen(command, stdin=subprocess.PIPE, stdout=subprocess.PIPE) as process:
            yield Browser(process)  # It quits when its pipes are closed.


class Browser:
    def __init__(self, process):
        self.process = process
        self.unread = bytearray()
        self.events = []

    def receive(self):
        while 0 not in self.unread:
            chunk = self.process.stdout.read1(1 << 20)
            if not chunk:
                raise RuntimeError("Chromium has quit")
            self.unread += chunk
        text, _, self.unread = self.unread.partition(b"\0")
        message = json.loads(text)
        if "error" in message or message.get("method") == "Runtime.exceptionThrown":
            raise RuntimeError(message)
        if "method" in message:
            self.events.append((message.get("sessionId"), message["method"]))
        return message

    def send(self, method, session=None, **params):
        message = {"id": 1, "method": method, "params": params}
        if session:
            message["sessionId"] = session
        self.process.stdin.write(json.dumps(message).encode() + b"\0")
        self.process.stdin.flush()
        while "id" not in (reply := self.receive()):
            pass
        return reply["result"]

    def wait_for(self, session, event):
        while (session, event) not in self.events:
            self.receive()
        self.events.clear()


class Tab:
    """A visit to `address`, which is a first one unless it's `beside` another tab.

    `prelude` runs before the page's own script.
    """

    def __init__(self, browser, address, prelude=RECORDER, beside=None):
        self.browser = browser
        self.context = beside.context if beside else browser.send("Target.createBrowserContext")
        target = browser.send("Target.createTarget", url="about:blank", **self.context)
        self.session = browser.send("Target.attachToTarget", flatten=True, **target)["sessionId"]
        self.send = functools.partial(browser.send, session=self.session)
        self.send("Page.enable")
        self.send("Runtime.enable")
        self.send("Page.addScriptToEvaluateOnNewDocument", source=prelude)
        still = {"name": "prefers-reduced-motion", "value": "reduce"}
        self.send("Emulation.setEmulatedMedia", features=[still])
        self.send("Page.navigate", url=address)
        browser.wait_for(self.session, "Page.loadEventFired")
        self.wait(0.2)

    def close(self):
        self.browser.send("Target.disposeBrowserContext", **self.context)

    def run(self, script):
        reply = self.send("Runtime.evaluate", expression=script, awaitPromise=True, returnByValue=True)
        if "exceptionDetails" in reply:
            raise RuntimeError(f"{script}: {reply['result'].get('description')}")
        return reply["result"].get("value")

    def click(self, *labels):
        for label in labels:
            self.run(
                "[...document.querySelectorAll('button')]"
                f".find(it => (it.ariaLabel ?? it.textContent) == {json.dumps(label)}).click()"
            )

    def press(self, key):
        """Unlike `click`, this counts with the browser as a person's doing."""
        for kind in ["keyDown", "keyUp"]:
            self.send("Input.dispatchKeyEvent", type=kind, key=key)

    def wait(self, seconds):
        self.send("Emulation.setVirtualTimePolicy", policy="advance", budget=1000 * seconds)
        self.browser.wait_for(self.session, "Emulation.virtualTimeBudgetExpired")

    def seconds_recorded(self):
        return self.run("recorders[0].currentTime")

    def recording(self):
        """The left and right channels, since the page switched its sound on. This ends the visit."""
        lengths = self.run("recorders.map(it => it.currentTime)")
        assert len(lengths) == 1, f"the page made {len(lengths)} audio contexts"

        # Chromium renders nothing while its clock is stopped.
        self.send("Emulation.setVirtualTimePolicy", policy="advance")
        channels = self.run(f"recorders[0].render({lengths[0]})")
        self.send("Emulation.setVirtualTimePolicy", policy="pause")
        return [array.array("f", base64.b64decode(channel)) for channel in channels]


class PageTest(unittest.TestCase):
    @classmethod
    def setUpClass(cls):
        cls.site = cls.enterClassContext(serve(os.environ["SITE"]))
        cls.browser = cls.enterClassContext(launch())

    def open(self, fragment, **options):
        tab = Tab(self.browser, self.site + fragment, **options)
        self.addCleanup(tab.close)
        return tab
