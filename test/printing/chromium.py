"""Opens the built site in Chromium, which is driven through its DevTools pipe."""
import contextlib
import functools
import http.server
import itertools
import json
import os
import shutil
import subprocess
import tempfile
import threading


def find():
    named = os.environ.get("CHROME") or os.environ.get("CHROME_PATH")
    return named or shutil.which("chromium") or shutil.which("google-chrome")


class Tab:
    def __init__(self, browser, address):
        self.browser, self.address, self.ids, self.session = browser, address, itertools.count(1), {}
        self.unread = b""
        target = self.call("Target.createTarget", url="about:blank")
        self.session = self.call("Target.attachToTarget", flatten=True, **target)
        self.call("Page.enable")

    def receive(self):
        while b"\0" not in self.unread:
            more = self.browser.stdout.read1()
            assert more, "Chromium has stopped"
            self.unread += more
        message, self.unread = self.unread.split(b"\0", 1)
        return json.loads(message)

    def call(self, method, **params):
        request = {"id": next(self.ids), "method": method, "params": params, **self.session}
        self.browser.stdin.write(json.dumps(request).encode() + b"\0")
        self.browser.stdin.flush()
        while (reply := self.receive()).get("id") != request["id"]:
            pass
        assert "result" in reply, reply
        return reply["result"]

    def run(self, script):
        """Gives a script's value, once the page has drawn what the script did."""
        drawn = "new Promise(done => requestAnimationFrame(() => setTimeout(done)))"
        reply = self.call(
            "Runtime.evaluate",
            expression=f"(async value => (await {drawn}, value))({script})",
            awaitPromise=True,
            returnByValue=True,
        )
        assert "exceptionDetails" not in reply, (script, reply)
        return reply["result"].get("value")

    def load(self):
        self.call("Page.navigate", url=self.address)
        while self.receive().get("method") != "Page.loadEventFired":
            pass
        self.run("null")


class QuietFiles(http.server.SimpleHTTPRequestHandler):
    def log_message(self, *_):
        pass


@contextlib.contextmanager
def open_tab(site):
    server = http.server.ThreadingHTTPServer(
        ("127.0.0.1", 0), functools.partial(QuietFiles, directory=site)
    )
    threading.Thread(target=server.serve_forever, daemon=True).start()
    with tempfile.TemporaryDirectory(ignore_cleanup_errors=True) as profile:
        flags = ["--headless", "--remote-debugging-pipe", f"--user-data-dir={profile}"]
        if os.geteuid() == 0:
            flags.append("--no-sandbox")  # Chromium won't start as root with it.

        # Chromium reads from descriptor 3 and writes to 4, and stops when they're closed.
        shell = ["sh", "-c", 'exec "$@" 3<&0 4>&1 </dev/null >/dev/null 2>&1', "sh"]
        pipe = subprocess.PIPE
        with subprocess.Popen([*shell, find(), *flags], stdin=pipe, stdout=pipe) as browser:
            tab = Tab(browser, f"http://127.0.0.1:{server.server_port}/")
            tab.load()
            yield tab
