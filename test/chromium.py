"""Drives the built site in Chromium, for the scripts beside this."""
import contextlib
import functools
import http.server
import json
import os
import shutil
import signal
import subprocess
import sys
import tempfile
import threading
import time


class Browser:
    """One Chromium tab, driven by the DevTools protocol on file descriptors 3 and 4."""

    def __init__(self, program, profile):
        # Chromium keeps its sandbox unless you've turned that off for Stet's own tests.
        sandbox = ["--no-sandbox"] if os.environ.get("STET_NO_BROWSER_SANDBOX") == "1" else []
        self.process = subprocess.Popen(
            ["sh", "-c", 'exec "$@" 3<&0 4>&1 </dev/null >/dev/null 2>&1', "sh", program,
             "--headless", *sandbox, "--remote-debugging-pipe", "--window-size=1280,1200",
             "--disable-background-networking", f"--user-data-dir={profile}"],
            stdin=subprocess.PIPE, stdout=subprocess.PIPE, start_new_session=True)
        self.calls = 0
        self.session = {}

    def open(self, address):
        target = self.call("Target.createTarget", url="about:blank")
        self.session = self.call("Target.attachToTarget", **target, flatten=True)
        self.call("Page.navigate", url=address)

    def close(self):
        os.killpg(self.process.pid, signal.SIGKILL)
        self.process.wait()

    def call(self, method, **params):
        self.calls += 1
        request = {"id": self.calls, "method": method, "params": params, **self.session}
        self.process.stdin.write(json.dumps(request).encode() + b"\0")
        self.process.stdin.flush()
        while True:
            reply = json.loads(b"".join(iter(self.read_byte, b"\0")))
            if reply.get("id") == self.calls:
                return reply.get("result") or {}

    def read_byte(self):
        return self.process.stdout.read(1) or sys.exit("Chromium has gone")

    def value_of(self, code):
        reply = self.call("Runtime.evaluate", expression=code, returnByValue=True, awaitPromise=True)
        return reply.get("result", {}).get("value")

    def screen(self):
        return self.value_of("""new Promise(done => requestAnimationFrame(
            () => requestAnimationFrame(() => done(document.body.innerText))))""")

    def click(self, selector, count=1):
        """Clicks as the `count`th click in a row, and returns whether the screen changed."""
        while not (point := self.value_of(f"""(control => {{
            control.scrollIntoView({{ block: "center", behavior: "instant" }})
            const box = control.getBoundingClientRect()
            return {{ x: box.x + box.width / 2, y: box.y + box.height / 2 }}
        }})(document.querySelector({json.dumps(selector)}))""")):
            time.sleep(0.05)

        before = self.screen()
        for kind in ["mousePressed", "mouseReleased"]:
            self.call("Input.dispatchMouseEvent", type=kind, button="left", clickCount=count, **point)
        return self.screen() != before


class Site(http.server.SimpleHTTPRequestHandler):
    def log_message(self, *_):
        pass


@contextlib.contextmanager
def open_site():
    names = [os.environ.get("CHROME"), os.environ.get("CHROME_PATH"), "chromium", "google-chrome"]
    program = next((name for name in names if name and shutil.which(name)), None)
    if not program:
        sys.exit("this needs Chromium, as the page tests do")

    signal.signal(signal.SIGALRM, lambda *_: sys.exit("timed out waiting for the page"))
    signal.alarm(120)
    handler = functools.partial(Site, directory=os.environ["SITE"])
    server = http.server.ThreadingHTTPServer(("127.0.0.1", 0), handler)
    threading.Thread(target=server.serve_forever, daemon=True).start()
    with tempfile.TemporaryDirectory(ignore_cleanup_errors=True) as profile:
        browser = Browser(program, profile)
        try:
            browser.open(f"http://127.0.0.1:{server.server_port}/")
            yield browser
        finally:
            browser.close()
