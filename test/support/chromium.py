"""Opens the built site in Chromium, and works it over the DevTools pipe."""
import contextlib
import functools
import http.server
import json
import os
import pathlib
import shutil
import subprocess
import sys
import tempfile
import threading

PAGE_SCRIPTS = sorted(pathlib.Path(__file__).parent.glob("*.js"))


class Site(http.server.SimpleHTTPRequestHandler):
    def log_message(self, *_):
        pass


class Browser:
    def __init__(self, process, address):
        self.process, self.address = process, address
        self.sent, self.unread = 0, b""

    def send(self, method, session=None, **params):
        self.sent += 1
        message = {"id": self.sent, "method": method, "params": params}
        if session:
            message["sessionId"] = session
        self.process.stdin.write(json.dumps(message).encode() + b"\0")
        self.process.stdin.flush()
        while (reply := self.receive()).get("id") != self.sent:
            pass
        assert "error" not in reply, reply
        return reply["result"]

    def receive(self):
        while b"\0" not in self.unread:
            more = self.process.stdout.read1()
            assert more, "Chromium has stopped"
            self.unread += more
        message, self.unread = self.unread.split(b"\0", 1)
        return json.loads(message)


class Tab:
    """A tab with storage of its own, in which the functions of this folder's .js files can be called."""

    def __init__(self, browser):
        context = browser.send("Target.createBrowserContext")
        target = browser.send("Target.createTarget", url="about:blank", **context)
        session = browser.send("Target.attachToTarget", flatten=True, **target)["sessionId"]
        self.send = functools.partial(browser.send, session=session)
        self.send("Page.enable")
        self.send("Emulation.setFocusEmulationEnabled", enabled=True)
        self.resize(1280)
        for script in PAGE_SCRIPTS:
            self.send("Page.addScriptToEvaluateOnNewDocument", source=script.read_text("utf-8"))
        self.send("Page.navigate", url=browser.address)
        self.call("control", "New month")

    def call(self, function, *arguments):
        expression = f"{function}(...{json.dumps(arguments)})"
        reply = self.send("Runtime.evaluate", expression=expression, awaitPromise=True, returnByValue=True)
        assert "exceptionDetails" not in reply, reply["exceptionDetails"]
        return reply["result"].get("value")

    def click(self, label):
        self.call("click", label)

    def type(self, label, text):
        self.call("type", label, text)

    def resize(self, width):
        self.send("Emulation.setDeviceMetricsOverride", width=width, height=900, deviceScaleFactor=1, mobile=False)

    def take_picture(self):
        """Returns a PNG of the whole page, in base 64."""
        metrics = self.send("Page.getLayoutMetrics")
        width, height = metrics["cssLayoutViewport"]["clientWidth"], metrics["cssContentSize"]["height"]
        clip = {"x": 0, "y": 0, "width": width, "height": height, "scale": 1}
        return self.send("Page.captureScreenshot", captureBeyondViewport=True, clip=clip)["data"]


@contextlib.contextmanager
def open_browser():
    program = os.environ.get("CHROME_PATH") or os.environ.get("CHROME") or shutil.which("chromium")
    if not program:
        sys.exit("Chromium wasn't found on PATH, or by CHROME_PATH or CHROME.")
    server = http.server.ThreadingHTTPServer(("127.0.0.1", 0), functools.partial(Site, directory=os.environ["SITE"]))
    threading.Thread(target=server.serve_forever, daemon=True).start()
    with tempfile.TemporaryDirectory(ignore_cleanup_errors=True) as profile:
        flags = ["--headless", "--disable-gpu", "--remote-debugging-pipe", f"--user-data-dir={profile}"]

        # Chromium won't start its sandbox as root.
        if os.geteuid() == 0 or os.environ.get("STET_NO_BROWSER_SANDBOX") == "1":
            flags.append("--no-sandbox")

        # Chromium reads its pipe as file 3, and writes it as file 4.
        command = ["sh", "-c", 'exec "$@" 3<&0 4>&1 </dev/null >/dev/null 2>&1', "sh", program, *flags]
        with subprocess.Popen(command, stdin=subprocess.PIPE, stdout=subprocess.PIPE) as process:
            try:
                yield Browser(process, f"http://127.0.0.1:{server.server_port}/")
            finally:
                process.terminate()


def run_tests(names):
    """Calls each function whose name begins with test_, and exits with 1 if any fails."""
    failures = 0
    with open_browser() as browser:
        for name, test in names.items():
            if name.startswith("test_"):
                try:
                    test(browser)
                except AssertionError as failure:
                    failures += 1
                    print(f"{name} failed: {failure}")
    sys.exit(1 if failures else 0)
