"""Opens the built site in Chromium with its clock stopped, and reads the screen's pixels.

A page test skips every CSS animation and can't see a color, so the scripts use this instead.
Nothing here depends on how fast the machine is: an animation only moves when it's told to.
"""
import base64
import contextlib
import functools
import http.server
import json
import os
import shutil
import struct
import subprocess
import tempfile
import threading
import zlib

# The page's long timers end the fade and the drawing, so they never fire.
HOLD_TIMERS = """
  const setTimer = window.setTimeout
  window.setTimeout = (run, ms, ...rest) => ms >= 500 ? 0 : setTimer(run, ms, ...rest)
"""

# The floor's grain speckles the lines, so that no two pixels of one would be the same color.
HIDE_GRAIN = """
  const sheet = new CSSStyleSheet()
  sheet.replaceSync('.floor::after { display: none }')
  document.adoptedStyleSheets.push(sheet)
"""


class Tab:
    def __init__(self, commands, replies, origin):
        self.commands, self.replies, self.origin = commands, replies, origin
        self.unread, self.last_id, self.session = b"", 0, {}
        self.profile = None

    def receive(self):
        while b"\0" not in self.unread:
            more = self.replies.read1()
            if not more:
                raise RuntimeError("Chromium has gone")
            self.unread += more
        message, self.unread = self.unread.split(b"\0", 1)
        return json.loads(message)

    def call(self, method, **params):
        self.last_id += 1
        command = {"id": self.last_id, "method": method, "params": params, **self.session}
        self.commands.write(json.dumps(command).encode() + b"\0")
        self.commands.flush()
        while (reply := self.receive()).get("id") != self.last_id:
            pass
        if "error" in reply:
            raise RuntimeError(f"{method}: {reply['error']}")
        return reply["result"]

    def run(self, code):
        """Runs the body of a JavaScript function, and lets the page draw what that changed."""
        reply = self.call("Runtime.evaluate", awaitPromise=True, returnByValue=True, expression=f"""
          (async () => {{
            const result = (() => {{ {code} }})()
            for (const _ of [1, 2]) await new Promise(requestAnimationFrame)
            return result
          }})()""")
        if "exceptionDetails" in reply:
            raise RuntimeError(f"{code}: {reply['result'].get('description')}")
        return reply["result"].get("value")

    def open_lesson(self, lesson, pattern=1):
        """Opens a lesson's pattern, in a new profile that has nothing saved."""
        self.session = {}
        if self.profile:
            self.call("Target.disposeBrowserContext", **self.profile)
        self.profile = self.call("Target.createBrowserContext")
        target = self.call("Target.createTarget", url="about:blank", **self.profile)
        self.session = self.call("Target.attachToTarget", flatten=True, **target)

        self.call("Page.enable")
        self.call("Page.addScriptToEvaluateOnNewDocument", source=HOLD_TIMERS)
        self.resize(1280, 800)
        self.call("Emulation.setEmulatedMedia",
                  features=[{"name": "prefers-reduced-motion", "value": "no-preference"}])
        self.call("Page.navigate", url=f"{self.origin}/?lesson={lesson}&pattern={pattern}")
        while not self.run("return !!document.querySelector('.board .gap')"):
            pass
        self.run(HIDE_GRAIN)
        self.call("Animation.setPlaybackRate", playbackRate=0)

    def resize(self, width, height, is_phone=False):
        self.call("Emulation.setDeviceMetricsOverride",
                  width=width, height=height, deviceScaleFactor=1, mobile=is_phone)

    def release_timers(self):
        """Lets the timers that are set from now on fire, however long they are."""
        self.run("window.setTimeout = setTimer")

    def force_colors(self, scheme):
        """Turns on a high-contrast theme, which is "light" or "dark"."""
        self.call("Emulation.setEmulatedMedia", features=[
            {"name": "forced-colors", "value": "active"},
            {"name": "prefers-color-scheme", "value": scheme}])
        self.run("")

    def click(self, label):
        self.run(f"""[...document.querySelectorAll('button')]
          .find(it => it.id == {label!r} || it.textContent.trim() == {label!r}).click()""")

    def seek(self, ms):
        """Shows each animation as it is this long after it began."""
        self.run(f"for (const it of document.getAnimations()) it.currentTime = {ms}")

    def colors_at(self, points):
        """The red, green and blue on the screen at each of these points of the board's grid."""
        places = self.run(f"""
          const toScreen = document.querySelector('.board > svg').getScreenCTM()
          return {json.dumps(points)}
            .map(([x, y]) => new DOMPoint(10 * x, 10 * y).matrixTransform(toScreen))
            .map(it => [Math.floor(it.x + scrollX), Math.floor(it.y + scrollY)])""")
        return [self.pixel(x, y) for x, y in places]

    def pixel(self, x, y):
        clip = {"x": x, "y": y, "width": 1, "height": 1, "scale": 1}
        png = base64.b64decode(self.call("Page.captureScreenshot", clip=clip)["data"])
        packed, at = b"", 8
        while at < len(png):
            size, kind = struct.unpack_from(">I4s", png, at)
            if kind == b"IDAT":
                packed += png[at + 8:at + 8 + size]
            at += size + 12

        # PNG's filters leave a lone pixel as it is, so it follows the byte that names the filter.
        return tuple(zlib.decompress(packed)[1:4])


class QuietHandler(http.server.SimpleHTTPRequestHandler):
    def log_message(self, *_):
        pass


@contextlib.contextmanager
def open_tab():
    """Serves the built site, whose folder `stet test --scripts` names in SITE."""
    program = (os.environ.get("CHROME_PATH") or os.environ.get("CHROME")
               or shutil.which("chromium") or shutil.which("google-chrome"))
    if not program:
        raise RuntimeError("This needs Chromium, on the PATH or in CHROME_PATH.")

    # Root can't have Chromium's sandbox, and everyone else keeps it.
    flags = ["--no-sandbox"] if os.geteuid() == 0 else []
    handler = functools.partial(QuietHandler, directory=os.environ["SITE"])
    with http.server.ThreadingHTTPServer(("127.0.0.1", 0), handler) as server, \
            tempfile.TemporaryDirectory(ignore_cleanup_errors=True) as profile:
        threading.Thread(target=server.serve_forever, daemon=True).start()

        # Chromium takes its commands on descriptor 3, and answers on 4.
        browser = subprocess.Popen(
            ["sh", "-c", 'exec "$@" 3<&0 4>&1 </dev/null >/dev/null', "sh", program, "--headless",
             "--disable-background-networking", "--remote-debugging-pipe",
             f"--user-data-dir={profile}", *flags],
            stdin=subprocess.PIPE, stdout=subprocess.PIPE, stderr=subprocess.DEVNULL)
        watchdog = threading.Timer(600, browser.kill)
        watchdog.start()
        try:
            yield Tab(browser.stdin, browser.stdout, f"http://127.0.0.1:{server.server_port}")
        finally:
            watchdog.cancel()
            browser.terminate()
            browser.wait()
            server.shutdown()
