"""Opens the built site in Chromium, for what Stet's own page tests can't set up."""
import base64
import contextlib
import functools
import http.server
import json
import os
import shutil
import subprocess
import tempfile
import threading
import time

# The page tests' day, March 1, 2027. Only the date is moved, so timers run in real time.
SET_DATE = """{
  const shift = Date.UTC(2027, 2, 1, 9) - Date.now(), Real = Date
  Date = class extends Real {
    constructor(...parts) { parts.length ? super(...parts) : super(Real.now() + shift) }
    static now() { return Real.now() + shift }
  }
}"""


class QuietHandler(http.server.SimpleHTTPRequestHandler):
    def log_message(self, *_):
        pass


class Tab:
    def __init__(self, process, origin):
        self.process, self.origin = process, origin
        self.count, self.unread, self.session = 0, b"", {}
        target = self.call("Target.createTarget", url="about:blank")
        self.session = self.call("Target.attachToTarget", flatten=True, **target)
        self.call("Page.enable")
        self.call("Page.addScriptToEvaluateOnNewDocument", source=SET_DATE)
        self.call("Emulation.setTimezoneOverride", timezoneId="UTC")
        self.resize(1440, 900)

    def call(self, method, **params):
        self.count += 1
        message = {"id": self.count, "method": method, "params": params, **self.session}
        self.process.stdin.write(json.dumps(message).encode() + b"\0")
        self.process.stdin.flush()
        while True:
            while b"\0" not in self.unread:
                more = self.process.stdout.read1()
                assert more, "Chromium has stopped"
                self.unread += more
            text, self.unread = self.unread.split(b"\0", 1)
            reply = json.loads(text)
            if reply.get("id") == self.count:
                assert "error" not in reply, reply
                return reply["result"]

    def run(self, script):
        reply = self.call("Runtime.evaluate", expression=script, returnByValue=True, awaitPromise=True)
        assert "exceptionDetails" not in reply, reply
        return reply["result"].get("value")

    def resize(self, width, height, scale=1):
        self.call("Emulation.setDeviceMetricsOverride",
                  width=width, height=height, deviceScaleFactor=scale, mobile=False)

    def visit(self, address):
        self.call("Page.navigate", url=self.origin + address)
        self.wait_for("tbody tr")

    def wait_for(self, selector):
        deadline = time.monotonic() + 60
        while not self.run(f"document.querySelector({json.dumps(selector)}) != null"):
            assert time.monotonic() < deadline, f"there's no {selector}"
            time.sleep(0.05)
        self.settle()

    def settle(self):
        self.run("""new Promise(done => requestAnimationFrame(() => requestAnimationFrame(done)))
          .then(() => Promise.allSettled(document.getAnimations().map(it => it.finished)))""")

    def text(self, selector):
        return self.run(f"document.querySelector({json.dumps(selector)}).textContent")

    def box(self, selector):
        return self.run(f"document.querySelector({json.dumps(selector)}).getBoundingClientRect().toJSON()")

    def middle(self, selector):
        box = self.box(selector)
        return box["x"] + box["width"] / 2, box["y"] + box["height"] / 2

    def hover(self, point):
        self.call("Input.dispatchMouseEvent", type="mouseMoved", x=point[0], y=point[1])

    def click(self, point, count=1):
        self.hover(point)
        for kind in ["mousePressed", "mouseReleased"]:
            self.call("Input.dispatchMouseEvent", type=kind, x=point[0], y=point[1], button="left", clickCount=count)
        self.settle()

    def screenshot(self):
        return base64.b64decode(self.call("Page.captureScreenshot", optimizeForSpeed=True)["data"])


@contextlib.contextmanager
def open_tab():
    program = os.environ.get("CHROME_PATH") or shutil.which("chromium") or shutil.which("google-chrome")
    assert program, "this test needs Chromium, on PATH or in CHROME_PATH"
    handler = functools.partial(QuietHandler, directory=os.environ["SITE"])
    with http.server.ThreadingHTTPServer(("127.0.0.1", 0), handler) as server, \
            tempfile.TemporaryDirectory(ignore_cleanup_errors=True) as profile:
        threading.Thread(target=server.serve_forever, daemon=True).start()

        # Chromium takes orders on descriptor 3, and answers on 4. As root, it can't use its sandbox.
        command = ["sh", "-c", 'exec "$@" 3<&0 4>&1 </dev/null >/dev/null 2>&1', "sh", program,
                   "--headless", "--remote-debugging-pipe", "--lang=en-US", f"--user-data-dir={profile}",
                   "--disable-background-networking", "--disable-lcd-text"]
        command += ["--no-sandbox"] if os.geteuid() == 0 else []
        with subprocess.Popen(command, stdin=subprocess.PIPE, stdout=subprocess.PIPE) as process:
            try:
                yield Tab(process, f"http://127.0.0.1:{server.server_port}")
            finally:
                process.terminate()
                server.shutdown()
