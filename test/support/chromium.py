"""Opens a built site in headless Chromium, and drives it by the DevTools protocol over a pipe."""

import contextlib
import functools
import http.server
import json
import os
import shutil
import signal
import subprocess
import tempfile
import threading
import time
from pathlib import Path


def wait_until(what, condition):
    """The limit only ends a run that has gone wrong, so it's generous enough for any machine."""
    deadline = time.monotonic() + 60
    while not (answer := condition()):
        assert time.monotonic() < deadline, f"gave up waiting until {what}"
        time.sleep(0.05)
    return answer


class Tab:
    def __init__(self, browser, downloads):
        self.browser, self.downloads = browser, downloads
        self.last_id, self.unread, self.session = 0, b"", {}
        self.send("Browser.setDownloadBehavior", behavior="allow", downloadPath=str(downloads))
        target = self.send("Target.createTarget", url="about:blank")
        self.session = self.send("Target.attachToTarget", flatten=True, **target)

    def send(self, method, **params):
        self.last_id += 1
        request = {"id": self.last_id, "method": method, "params": params, **self.session}
        self.browser.stdin.write(json.dumps(request).encode() + b"\0")
        self.browser.stdin.flush()
        while (reply := self.receive()).get("id") != self.last_id:
            pass
        assert "result" in reply, reply
        return reply["result"]

    def receive(self):
        while b"\0" not in self.unread:
            more = self.browser.stdout.read1()
            assert more, "Chromium has gone"
            self.unread += more
        message, self.unread = self.unread.split(b"\0", 1)
        return json.loads(message)

    def run(self, script):
        answer = self.send(
            "Runtime.evaluate",
            expression=script,
            awaitPromise=True,
            returnByValue=True,
            userGesture=True,
        )
        assert "exceptionDetails" not in answer, answer
        return answer["result"].get("value")

    def click(self, label):
        buttons = "[...document.querySelectorAll('button')]"
        name = "(it.ariaLabel ?? it.textContent.trim())"
        self.run(f"{buttons}.find(it => {name} === {json.dumps(label)}).click()")

    def resize(self, width, height, is_phone=False):
        size = {"width": width, "height": height, "deviceScaleFactor": 1}
        self.send("Emulation.setDeviceMetricsOverride", mobile=is_phone, **size)
        self.send("Emulation.setTouchEmulationEnabled", enabled=is_phone)

    def hold_still(self, high_contrast=None):
        """Stops colors from fading, so that they can be read. High contrast is "dark" or "light"."""
        features = {"prefers-reduced-motion": "reduce"}
        if high_contrast:
            features |= {"forced-colors": "active", "prefers-color-scheme": high_contrast}
        listed = [{"name": name, "value": value} for name, value in features.items()]
        self.send("Emulation.setEmulatedMedia", features=listed)

    def time_clicks(self, *labels, until_drawn=False):
        """The milliseconds that the page takes over these clicks."""
        began = self.run("performance.now()")
        for label in labels:
            self.click(label)
        if until_drawn:
            self.run("new Promise(done => requestAnimationFrame(() => setTimeout(done)))")
        return self.run("performance.now()") - began

    def download(self, label, name):
        self.click(label)
        file = self.downloads / name
        wait_until(f"{name} is saved", lambda: file.exists() and file.stat().st_size > 0)
        body = file.read_bytes()
        file.unlink()
        return body


class QuietHandler(http.server.SimpleHTTPRequestHandler):
    def log_message(self, *_):
        pass


def start_chromium(profile):
    names = [os.getenv("CHROME"), os.getenv("CHROME_PATH"), "chromium", "chromium-browser"]
    program = next((name for name in names if name and shutil.which(name)), None)
    assert program, "Chromium isn't on PATH, or named by CHROME or CHROME_PATH"
    flags = ["--headless", "--remote-debugging-pipe", "--disable-background-networking"]

    # This is the setting by which Stet's own page tests are told to do without the sandbox.
    if os.getenv("STET_NO_BROWSER_SANDBOX") == "1":
        flags.append("--no-sandbox")

    # Chromium reads requests from file 3, and answers on file 4.
    with_pipes = ["sh", "-c", 'exec "$@" 3<&0 4>&1 >/dev/null 2>&1', "sh"]
    command = [*with_pipes, program, *flags, f"--user-data-dir={profile}"]
    return subprocess.Popen(
        command, stdin=subprocess.PIPE, stdout=subprocess.PIPE, start_new_session=True
    )


@contextlib.contextmanager
def serve(folder):
    """Gives a function that starts a browser at the site, with the same profile each time."""
    handler = functools.partial(QuietHandler, directory=folder)
    with (
        http.server.ThreadingHTTPServer(("127.0.0.1", 0), handler) as server,
        tempfile.TemporaryDirectory(ignore_cleanup_errors=True) as scratch,
    ):
        threading.Thread(target=server.serve_forever, daemon=True).start()
        yield lambda: open_browser(f"http://127.0.0.1:{server.server_port}/", Path(scratch))


@contextlib.contextmanager
def open_browser(address, scratch):
    """Afterward the browser is killed with all its processes, as in a crash."""
    with start_chromium(scratch / "profile") as browser:
        try:
            tab = Tab(browser, scratch)
            tab.send("Page.setBypassCSP", enabled=True)  # This lets a test add its own scripts.
            tab.send("Page.navigate", url=address)
            wait_until("the page is drawn", lambda: tab.run("!!document.querySelector('button')"))
            yield tab
        finally:
            os.killpg(browser.pid, signal.SIGKILL)
