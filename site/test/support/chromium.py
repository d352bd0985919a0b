"""Opens the built site in Chromium, and runs JavaScript in it. It needs only Python itself."""
import contextlib
import functools
import http.server
import json
import os
import shutil
import subprocess
import tempfile
import threading


class QuietFiles(http.server.SimpleHTTPRequestHandler):
    def log_message(self, *_):
        pass


class Tab:
    """Speaks the DevTools protocol, whose messages each end with a zero byte."""

    def __init__(self, requests, replies):
        self.requests, self.replies = requests, replies
        self.unread, self.last_id, self.session = b"", 0, {}
        target = self.call("Target.createTarget", url="about:blank")
        self.session = self.call("Target.attachToTarget", **target, flatten=True)
        self.call("Page.enable")

    def receive(self):
        while b"\0" not in self.unread:
            more = self.replies.read(65536)
            if not more:
                raise RuntimeError("Chromium has gone")
            self.unread += more
        message, self.unread = self.unread.split(b"\0", 1)
        return json.loads(message)

    def send(self, method, **params):
        self.last_id += 1
        request = {"id": self.last_id, "method": method, "params": params, **self.session}
        self.requests.write(json.dumps(request).encode() + b"\0")

    def call(self, method, **params):
        self.send(method, **params)
        while (reply := self.receive()).get("id") != self.last_id:
            pass
        if "error" in reply:
            raise RuntimeError(f"{method}: {reply['error']}")
        return reply["result"]

    def visit(self, url):
        self.send("Page.navigate", url=url)
        while self.receive().get("method") != "Page.domContentEventFired":
            pass

    def run(self, code):
        reply = self.call("Runtime.evaluate", expression=code, awaitPromise=True, returnByValue=True)
        if "exceptionDetails" in reply:
            raise RuntimeError(f"{code}: {reply['exceptionDetails']['exception']['description']}")
        return reply["result"].get("value")


def find_chromium():
    names = [os.environ.get("CHROME_PATH"), "chromium", "chromium-browser", "google-chrome"]
    for name in filter(None, names):
        if path := shutil.which(name):
            return path
    raise RuntimeError("Chromium isn't on the PATH")


@contextlib.contextmanager
def open_site(first_script, width, height):
    """Gives a tab on a new profile. `first_script` runs before any of the page's own."""
    files = functools.partial(QuietFiles, directory=os.environ["SITE"])
    with (
        http.server.ThreadingHTTPServer(("127.0.0.1", 0), files) as server,
        tempfile.TemporaryDirectory(ignore_cleanup_errors=True) as profile,
    ):
        threading.Thread(target=server.serve_forever, daemon=True).start()
        flags = ["--headless", "--remote-debugging-pipe", f"--user-data-dir={profile}"]
        flags += ["--disable-background-networking", "--disable-dev-shm-usage"]
        if os.getuid() == 0:
            flags.append("--no-sandbox")  # Root can't have Chromium's sandbox.

        # Chromium reads its requests from descriptor 3, and replies on 4.
        command = ["sh", "-c", 'exec "$@" 3<&0 4>&1 >/dev/null 2>&1', "sh", find_chromium(), *flags]
        browser = subprocess.Popen(command, stdin=subprocess.PIPE, stdout=subprocess.PIPE, bufsize=0)
        watchdog = threading.Timer(240, browser.kill)
        watchdog.start()
        try:
            tab = Tab(browser.stdin, browser.stdout)
            screen = dict(width=width, height=height, deviceScaleFactor=1, mobile=False)
            tab.call("Emulation.setDeviceMetricsOverride", **screen)
            tab.call("Page.addScriptToEvaluateOnNewDocument", source=first_script)
            tab.visit(f"http://127.0.0.1:{server.server_port}/")
            yield tab
        finally:
            browser.terminate()
            browser.wait()
            watchdog.cancel()
            server.shutdown()
