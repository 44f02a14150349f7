"""Drives the built site in Chromium, for what a page test can't see."""
import contextlib
import functools
import http.server
import json
import os
import shutil
import subprocess
import tempfile
import threading
import time


class Site(http.server.SimpleHTTPRequestHandler):
    def log_message(self, *_):
        pass


class Tab:
    def __init__(self, browser, address):
        self.browser, self.address, self.session, self.unread = browser, address, {}, b""
        target = self.send("Target.createTarget", url="about:blank", width=1400, height=900,
                           newWindow=True)
        self.session = self.send("Target.attachToTarget", flatten=True, **target)

    def send(self, method, **params):
        message = {"id": 1, "method": method, "params": params, **self.session}
        self.browser.stdin.write(json.dumps(message).encode() + b"\0")
        self.browser.stdin.flush()
        while True:
            while b"\0" not in self.unread:
                received = self.browser.stdout.read1()
                assert received, "Chromium has closed"
                self.unread += received
            reply, self.unread = self.unread.split(b"\0", 1)
            reply = json.loads(reply)
            if "id" in reply:
                assert "error" not in reply, reply
                return reply["result"]

    def run(self, function, *arguments):
        """Calls a function in the page, which is given as JavaScript, and returns its result."""
        call = f"({function})(...{json.dumps(arguments)})"
        reply = self.send("Runtime.evaluate", expression=call, awaitPromise=True,
                          returnByValue=True, userGesture=True)
        assert "exceptionDetails" not in reply, (call[:300], reply["result"])
        return reply["result"].get("value")

    def wait_for(self, selector):
        deadline = time.monotonic() + 60
        while not self.run("selector => !!document.querySelector(selector)", selector):
            assert time.monotonic() < deadline, f"nothing matches {selector}"
            time.sleep(0.01)
        self.wait_for_drawing()

    def wait_for_drawing(self):
        self.run("() => new Promise(done => requestAnimationFrame(() => setTimeout(done)))")

    def load(self):
        self.send("Page.navigate", url=self.address)
        self.wait_for(".figures")

    def start_afresh(self):
        self.send("Storage.clearDataForOrigin", origin=self.address, storageTypes="local_storage")
        self.load()

    def click(self, selector, text=""):
        """Clicks the first match that has this text in it."""
        self.wait_for(selector)
        self.run("""(selector, text) => [...document.querySelectorAll(selector)]
            .find(element => element.textContent.includes(text)).click()""", selector, text)
        self.wait_for_drawing()

    def type(self, selector, text):
        self.wait_for(selector)
        self.run("""(selector, text) => {
            const field = document.querySelector(selector)
            field.value = text
            field.dispatchEvent(new InputEvent("input", { bubbles: true }))
        }""", selector, text)
        self.wait_for_drawing()

    def paste(self, references):
        self.click("button", "Paste your own")
        self.type("textarea", references)
        self.click("button", "Show the grid")


@contextlib.contextmanager
def open_tab():
    """Serves the folder that SITE names, and gives a tab to open it in."""
    program = os.environ.get("CHROME_PATH") or os.environ.get("CHROME") or shutil.which("chromium")
    assert program, "put Chromium on PATH, or set CHROME_PATH"
    site = functools.partial(Site, directory=os.environ["SITE"])
    server = http.server.ThreadingHTTPServer(("127.0.0.1", 0), site)
    threading.Thread(target=server.serve_forever, daemon=True).start()
    with tempfile.TemporaryDirectory(ignore_cleanup_errors=True) as profile:
        # Chromium takes commands on file 3, answers on file 4, and ends when those are closed.
        command = ["sh", "-c", 'exec "$@" 3<&0 4>&1 >/dev/null 2>&1', "sh", program, "--headless",
                   "--no-sandbox", "--remote-debugging-pipe", f"--user-data-dir={profile}"]
        with subprocess.Popen(command, stdin=subprocess.PIPE, stdout=subprocess.PIPE) as browser:
            yield Tab(browser, f"http://127.0.0.1:{server.server_port}")
