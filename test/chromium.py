"""Drives the built site in Chromium by its DevTools protocol, for what a page test can't do."""
import base64
import contextlib
import fcntl
import functools
import http.server
import json
import os
import select
import shutil
import signal
import subprocess
import sys
import tempfile
import threading
import time

# Only a hang takes this many seconds.
PATIENCE = 120

DECODE_PNG = """async png => {
  const picture = await createImageBitmap(new Blob([Uint8Array.from(atob(png), it => it.charCodeAt())]));
  const pen = new OffscreenCanvas(picture.width, picture.height).getContext("2d", { willReadFrequently: true });
  pen.drawImage(picture, 0, 0);
  const bytes = pen.getImageData(0, 0, picture.width, picture.height).data;
  return btoa(Array.from(bytes, it => String.fromCharCode(it)).join(""));
}"""


class QuietHandler(http.server.SimpleHTTPRequestHandler):
    def log_message(self, *args):
        pass


class Tab:
    def __init__(self, commands, answers):
        self.commands, self.answers = commands, answers
        self.unread, self.last_id = b"", 0
        target = self.tell_browser("Target.createTarget", url="about:blank")["targetId"]
        self.session = self.tell_browser("Target.attachToTarget", targetId=target, flatten=True)

    def post(self, method, params, session={}):
        self.last_id += 1
        command = {"id": self.last_id, "method": method, "params": params, **session}
        os.write(self.commands, json.dumps(command).encode() + b"\0")

    def answer(self):
        while True:
            while b"\0" not in self.unread:
                assert select.select([self.answers], [], [], PATIENCE)[0], "Chromium hangs"
                more = os.read(self.answers, 1 << 20)
                assert more, "Chromium has quit"
                self.unread += more
            text, self.unread = self.unread.split(b"\0", 1)
            message = json.loads(text)
            if message.get("id") == self.last_id:
                assert "error" not in message, message
                return message["result"]

    def tell_browser(self, method, **params):
        self.post(method, params)
        return self.answer()

    def tell(self, method, **params):
        self.post(method, params, self.session)
        return self.answer()

    def run(self, script):
        answer = self.tell("Runtime.evaluate", expression=script, awaitPromise=True, returnByValue=True)
        assert "exceptionDetails" not in answer, answer
        return answer["result"].get("value")

    def wait_until(self, condition):
        deadline = time.monotonic() + PATIENCE
        while not self.run(f"Boolean({condition})"):
            assert time.monotonic() < deadline, f"this never came true: {condition}"
            time.sleep(0.02)

    def wait_for_frames(self, count=3):
        for _ in range(count):
            self.run("new Promise(requestAnimationFrame)")

    def resize(self, width, height):
        self.tell("Emulation.setDeviceMetricsOverride", width=width, height=height, deviceScaleFactor=1, mobile=False)

    def set_media(self, features):
        self.tell("Emulation.setEmulatedMedia", features=[{"name": k, "value": v} for k, v in features.items()])

    def texts(self, selector):
        return self.run(f"[...document.querySelectorAll({selector!r})].map(it => it.textContent)")

    def boxes(self, selector):
        return self.run(f"[...document.querySelectorAll({selector!r})].map(it => it.getBoundingClientRect().toJSON())")

    def pixels(self, box, scale=1):
        """The red, green and blue of each pixel that the screen shows in a box, in reading order."""
        clip = {side: round(box[side]) for side in ("x", "y", "width", "height")} | {"scale": scale}
        png = self.tell("Page.captureScreenshot", clip=clip)["data"]
        raw = base64.b64decode(self.run(f"({DECODE_PNG})({png!r})"))
        return list(zip(raw[0::4], raw[1::4], raw[2::4]))

    def click(self, label):
        self.run(f"[...document.querySelectorAll('button')].find(it => it.textContent == {label!r}).click()")
        self.wait_for_frames()

    def start_order(self, title):
        self.click("Orders")
        self.click(title)

    def find_circle(self, units):
        box = self.boxes(".units li")[self.texts(".units li").index(str(units))]
        return box["x"] + box["width"] / 2, box["y"] + box["height"] / 2

    def mouse(self, action, x, y):
        self.tell("Input.dispatchMouseEvent", type=f"mouse{action}", x=x, y=y, button="left", clickCount=1)

    def tap(self, units):
        x, y = self.find_circle(units)
        # This doesn't wait for an answer, so that the press is a tap on a busy machine too.
        press = dict(type="mousePressed", x=x, y=y, button="left", clickCount=1)
        self.post("Input.dispatchMouseEvent", press, self.session)
        self.mouse("Released", x, y)
        self.wait_for_frames()


@contextlib.contextmanager
def open_page(*flags):
    """Yields a tab that shows the site at 1280 by 800, with still broth in its bowl."""
    chromium = os.environ.get("CHROME_PATH") or shutil.which("chromium")
    if not chromium:
        with open(os.environ["SKIP_FILE"], "w") as reason:
            reason.write("Chromium isn't on the PATH")
        sys.exit()

    handler = functools.partial(QuietHandler, directory=os.environ["SITE"])
    (its_commands, commands), (answers, its_answers) = os.pipe(), os.pipe()

    # Chromium reads its commands from descriptor 3, and answers on 4.
    def connect_pipes():
        for number, end in enumerate([fcntl.fcntl(end, fcntl.F_DUPFD, 5) for end in (its_commands, its_answers)], 3):
            os.dup2(end, number)

    with tempfile.TemporaryDirectory(ignore_cleanup_errors=True) as profile:
        # Chromium's own sandbox doesn't start as root.
        sandbox = ["--no-sandbox"] if os.geteuid() == 0 else []
        browser = subprocess.Popen(
            [chromium, "--headless", "--remote-debugging-pipe", f"--user-data-dir={profile}", *sandbox, *flags],
            stderr=subprocess.DEVNULL,
            start_new_session=True,
            preexec_fn=connect_pipes,
            close_fds=False,
        )
        os.close(its_commands)
        os.close(its_answers)
        server = http.server.ThreadingHTTPServer(("127.0.0.1", 0), handler)
        threading.Thread(target=server.serve_forever, daemon=True).start()
        try:
            tab = Tab(commands, answers)
            tab.resize(1280, 800)
            tab.set_media({"prefers-reduced-motion": "reduce"})
            tab.tell("Page.navigate", url=f"http://127.0.0.1:{server.server_port}/")
            tab.wait_until("document.querySelector('canvas')")
            tab.wait_for_frames()
            yield tab
        finally:
            os.killpg(browser.pid, signal.SIGKILL)
            browser.wait()
            server.shutdown()
