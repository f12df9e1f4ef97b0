"""Opens the built site in Chromium, for what Stet's page tests can't ask of a browser."""
import base64
import functools
import http.server
import json
import os
import shutil
import subprocess
import tempfile
import threading

# The page gets frames only while a test lets time pass, so a slow machine plays the same hunt.
CLOCK = """
let waiting = [], now = 0;
window.requestAnimationFrame = callback => waiting.push(callback);
window.passFrames = async (count, ms) => {
  for (let i = 0; i < count; i++) {
    now += ms;
    for (const callback of waiting.splice(0)) callback(now);
    await new Promise(resolve => setTimeout(resolve));
  }
};
"""

READ_PIXELS = """async png => {
  const image = await createImageBitmap(new Blob([Uint8Array.from(atob(png), c => c.charCodeAt())]));
  const pen = new OffscreenCanvas(image.width, image.height).getContext("2d", {willReadFrequently: true});
  pen.drawImage(image, 0, 0);
  return btoa(Array.from(pen.getImageData(0, 0, image.width, image.height).data, n => String.fromCharCode(n)).join(""));
}"""


class QuietHandler(http.server.SimpleHTTPRequestHandler):
    def log_message(self, *_):
        pass


class Chromium:
    """One tab, which is driven by the DevTools protocol. Use it in a `with`."""

    def __init__(self, *flags):
        self.flags = flags
        self.session = None
        self.count = 0

    def __enter__(self):
        handler = functools.partial(QuietHandler, directory=os.environ["SITE"])
        self.server = http.server.ThreadingHTTPServer(("127.0.0.1", 0), handler)
        threading.Thread(target=self.server.serve_forever, daemon=True).start()
        self.profile = tempfile.TemporaryDirectory(ignore_cleanup_errors=True)
        program = os.environ.get("CHROME_PATH") or shutil.which("chromium") or "google-chrome"

        # Chromium reads commands from descriptor 3 and answers on 4. As root, it can't have a sandbox.
        self.process = subprocess.Popen(
            ["sh", "-c", 'exec "$@" 3<&0 4>&1 </dev/null >/dev/null 2>&1', "sh", program, "--headless",
             "--remote-debugging-pipe", f"--user-data-dir={self.profile.name}", "--mute-audio",
             "--disable-background-networking", *(["--no-sandbox"] if os.geteuid() == 0 else []), *self.flags],
            stdin=subprocess.PIPE, stdout=subprocess.PIPE)
        self.unread = b""
        target = self.ask_browser("Target.createTarget", url="about:blank")["targetId"]
        self.session = self.ask_browser("Target.attachToTarget", targetId=target, flatten=True)["sessionId"]
        self.ask("Page.enable")
        return self

    def __exit__(self, *_):
        self.process.stdin.close()
        try:
            self.process.wait(20)
        finally:
            self.process.kill()
            self.server.shutdown()
            self.profile.cleanup()

    def ask(self, method, **params):
        return self.send({"method": method, "params": params, "sessionId": self.session})

    def ask_browser(self, method, **params):
        return self.send({"method": method, "params": params})

    def send(self, message):
        self.count += 1
        self.process.stdin.write(json.dumps({"id": self.count, **message}).encode() + b"\0")
        self.process.stdin.flush()
        while True:
            while b"\0" not in self.unread:
                more = self.process.stdout.read1(1 << 20)
                assert more, "Chromium has quit"
                self.unread += more
            line, self.unread = self.unread.split(b"\0", 1)
            reply = json.loads(line)
            if reply.get("id") == self.count:
                assert "error" not in reply, reply
                return reply["result"]

    def run(self, script):
        reply = self.ask("Runtime.evaluate", expression=script, awaitPromise=True, returnByValue=True)
        assert "exceptionDetails" not in reply, reply
        return reply["result"].get("value")

    def before_load(self, script):
        self.ask("Page.addScriptToEvaluateOnNewDocument", source="{" + script + "}")

    def open(self, width, height):
        self.width = width
        self.before_load(CLOCK)
        self.ask("Emulation.setDeviceMetricsOverride", width=width, height=height, deviceScaleFactor=1, mobile=False)
        self.ask("Page.navigate", url=f"http://127.0.0.1:{self.server.server_port}/")
        self.until("document.querySelector('canvas')")

    def until(self, condition):
        assert self.run(f"""(async () => {{
          const end = Date.now() + 60000;
          while (Date.now() < end && !({condition})) await new Promise(resolve => setTimeout(resolve, 20));
          return Boolean({condition});
        }})()"""), f"this never came true: {condition}"

    def wait(self, seconds):
        self.run(f"passFrames({round(seconds * 10)}, 100)")

    def press(self, key):
        for kind in ["keyDown", "keyUp"]:
            self.ask("Input.dispatchKeyEvent", type=kind, key=key)

    def click(self, selector):
        self.run(f"document.querySelector({json.dumps(selector)}).click()")

    def text(self, selector):
        return self.run(f"document.querySelector({json.dumps(selector)}).textContent")

    def boxes(self, selector):
        matches = f"[...document.querySelectorAll({json.dumps(selector)})]"
        return self.run(f"{matches}.map(element => element.getBoundingClientRect().toJSON())")

    def pixels(self):
        """The rows of the screen, with each pixel as its red, green and blue."""
        png = self.ask("Page.captureScreenshot")["data"]
        values = base64.b64decode(self.run(f"({READ_PIXELS})({json.dumps(png)})"))
        colors = list(zip(values[0::4], values[1::4], values[2::4]))
        return [colors[i:i + self.width] for i in range(0, len(colors), self.width)]


def distance(color, other):
    return max(abs(a - b) for a, b in zip(color, other))
