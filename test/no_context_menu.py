#!/usr/bin/env python3
"""The bowl opens no context menu, and the rest of the page still does.

A page test can't see whether an event was canceled, so this asks the built site in Chromium.
"""
import http.server
import os
import queue
import shutil
import signal
import subprocess
import sys
import tempfile
import threading

PROBE = b"""<!doctype html><iframe src="/"></iframe><script>
const timer = setInterval(() => {
  const page = frames[0].document;
  if (!page.querySelector("canvas")) return;
  clearInterval(timer);
  const opensMenu = selector => page.querySelector(selector).dispatchEvent(
    new frames[0].PointerEvent("contextmenu", { bubbles: true, cancelable: true }));
  fetch(`/answer?bowl=${opensMenu("canvas")}&title=${opensMenu("h1")}`);
}, 100);
</script>"""

answers = queue.Queue()


class Handler(http.server.SimpleHTTPRequestHandler):
    def __init__(self, *args):
        super().__init__(*args, directory=os.environ["SITE"])

    def do_GET(self):
        if self.path == "/probe":
            self.send_response(200)
            self.send_header("Content-Type", "text/html")
            self.end_headers()
            self.wfile.write(PROBE)
        elif self.path.startswith("/answer?"):
            answers.put(self.path.removeprefix("/answer?"))
        else:
            super().do_GET()

    def log_message(self, *args):
        pass


chromium = os.environ.get("CHROME_PATH") or shutil.which("chromium")
if not chromium:
    with open(os.environ["SKIP_FILE"], "w") as reason:
        reason.write("Chromium isn't on the PATH")
    sys.exit()

server = http.server.ThreadingHTTPServer(("127.0.0.1", 0), Handler)
threading.Thread(target=server.serve_forever, daemon=True).start()
with tempfile.TemporaryDirectory(ignore_cleanup_errors=True) as profile:
    # Chromium's own sandbox doesn't start as root.
    flags = ["--no-sandbox"] if os.geteuid() == 0 else []
    browser = subprocess.Popen(
        [chromium, "--headless", "--remote-debugging-port=0", f"--user-data-dir={profile}", *flags,
         f"http://127.0.0.1:{server.server_port}/probe"],
        stderr=subprocess.DEVNULL,
        start_new_session=True,
    )
    try:
        answer = answers.get(timeout=120)
    finally:
        os.killpg(browser.pid, signal.SIGKILL)
        browser.wait()

assert answer == "bowl=false&title=true", f"which of them open a menu: {answer}"
