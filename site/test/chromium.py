"""Serves the built site and drives Chromium, for the scripts in this folder."""
import contextlib
import functools
import http.server
import json
import os
import shutil
import signal
import subprocess
import sys
import tempfile
import threading
import time

READ_PIXELS = """async (png, points) => {
  const bytes = Uint8Array.from(atob(png), letter => letter.charCodeAt(0))
  const picture = await createImageBitmap(new Blob([bytes]))
  const pen = new OffscreenCanvas(picture.width, picture.height).getContext("2d")
  pen.drawImage(picture, 0, 0)
  return points.map(([x, y]) => [...pen.getImageData(x, y, 1, 1).data.slice(0, 3)])
}"""

FIND_BOXES = """selector =>
  [...document.querySelectorAll(selector)].map(it => it.getBoundingClientRect().toJSON())"""

SETTLE = """async () => {
  for (const _ of [1, 2]) await new Promise(requestAnimationFrame)
  await Promise.allSettled(document.getAnimations().map(it => it.finished))
}"""


class Tab:
    """A tab of a Chromium that speaks the DevTools protocol on its standard input and output."""

    def __init__(self, process):
        self.process, self.calls, self.session = process, 0, {}
        target = self.send("Target.createTarget", url="about:blank")
        self.session = self.send("Target.attachToTarget", flatten=True, **target)

    def send(self, method, **params):
        self.calls += 1
        request = {"id": self.calls, "method": method, "params": params, **self.session}
        self.process.stdin.write(json.dumps(request).encode() + b"\0")
        self.process.stdin.flush()
        while (reply := self.receive()).get("id") != self.calls:
            pass
        if "error" in reply or "exceptionDetails" in reply["result"]:
            sys.exit(f"{method} failed: {reply}")
        return reply["result"]

    def receive(self):
        message = bytearray()
        while (byte := self.process.stdout.read(1)) != b"\0":
            message += byte or sys.exit("Chromium has stopped.")
        return json.loads(message)

    def call(self, function, *arguments):
        code = f"({function})(...{json.dumps(arguments)})"
        reply = self.send("Runtime.evaluate", expression=code, awaitPromise=True, returnByValue=True)
        return reply["result"].get("value")

    def visit(self, address):
        self.send("Page.navigate", url=address)
        while not self.call("() => document.querySelector('.board') !== null"):
            time.sleep(0.1)

    def click(self, selector):
        self.call("selector => document.querySelector(selector).click()", selector)

    def picture(self, media):
        features = [{"name": name, "value": value} for name, value in media.items()]
        self.send("Emulation.setEmulatedMedia", features=features)
        self.call(SETTLE)
        return self.send("Page.captureScreenshot")["data"]


@contextlib.contextmanager
def open_tab(profile):
    """Starts Chromium, and afterwards kills all of its processes, as a crash would."""
    names = [os.environ.get("CHROME"), os.environ.get("CHROME_PATH")]
    names += ["chrome-headless-shell", "chromium", "chromium-browser", "google-chrome"]
    program = next((name for name in names if name and shutil.which(name)), None)
    if program is None:
        sys.exit("This needs Chromium, on the PATH or named by CHROME_PATH.")

    flags = ["--headless", "--remote-debugging-pipe", "--disable-background-networking"]
    flags += ["--force-color-profile=srgb", f"--user-data-dir={profile}"]
    if os.environ.get("STET_NO_BROWSER_SANDBOX") == "1":
        flags.append("--no-sandbox")

    # Chromium takes its pipes as descriptors 3 and 4.
    command = ["sh", "-c", 'exec "$@" 3<&0 4>&1 </dev/null >/dev/null 2>&1', "sh", program]
    pipes = {"stdin": subprocess.PIPE, "stdout": subprocess.PIPE}
    with subprocess.Popen(command + flags, **pipes, start_new_session=True) as process:
        try:
            yield Tab(process)
        finally:
            os.killpg(process.pid, signal.SIGKILL)


class QuietHandler(http.server.SimpleHTTPRequestHandler):
    def log_message(self, *_):
        pass


def serve(folder):
    handler = functools.partial(QuietHandler, directory=folder)
    server = http.server.ThreadingHTTPServer(("127.0.0.1", 0), handler)
    threading.Thread(target=server.serve_forever, daemon=True).start()
    return f"http://127.0.0.1:{server.server_port}/"


@contextlib.contextmanager
def site_and_profile():
    """Starts the script's time limit, and gives the site's address and an empty browser profile."""
    signal.signal(signal.SIGALRM, lambda *_: sys.exit("The page wasn't drawn in time."))
    signal.alarm(180)
    with tempfile.TemporaryDirectory(ignore_cleanup_errors=True) as profile:
        yield serve(os.environ["SITE"]), profile


@contextlib.contextmanager
def open_page(width):
    """Gives a tab that shows the first screen, in a window that's tall enough for every track."""
    with site_and_profile() as (site, profile), open_tab(profile) as tab:
        size = {"width": width, "height": 1200, "deviceScaleFactor": 1, "mobile": False}
        tab.send("Emulation.setDeviceMetricsOverride", **size)
        tab.visit(site)
        yield tab
