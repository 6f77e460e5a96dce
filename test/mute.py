#!/usr/bin/env python3
"""Runs sound/mute.js inside the built page, in Chromium, since Stet's page tests can't hear."""
import http.server
import os
import pathlib
import queue
import shutil
import signal
import subprocess
import sys
import tempfile
import threading

SITE = pathlib.Path(os.environ["SITE"])
SCRIPTS = ["ear.js", "mute.js"]
verdicts = queue.Queue()


class Handler(http.server.SimpleHTTPRequestHandler):
    def __init__(self, *args):
        super().__init__(*args, directory=SITE)

    def do_GET(self):
        name = self.path[1:]
        if name == "":
            tags = "".join(f'<script src="/{script}"></script>' for script in SCRIPTS)
            self.reply("text/html", (SITE / "index.html").read_text().replace("<head>", "<head>" + tags))
        elif name in SCRIPTS:
            self.reply("text/javascript", (pathlib.Path(__file__).parent / "sound" / name).read_text())
        else:
            super().do_GET()

    def do_POST(self):
        verdict = self.rfile.read(int(self.headers["Content-Length"])).decode()
        self.reply("text/plain", "")
        verdicts.put(verdict)

    def reply(self, kind, text):
        self.send_response(200)
        self.send_header("Content-Type", f"{kind}; charset=utf-8")
        self.end_headers()
        self.wfile.write(text.encode())

    def log_message(self, *args):
        pass


names = [os.environ.get("CHROME"), os.environ.get("CHROME_PATH"), "chromium", "google-chrome"]
chromium = next((name for name in names if name and shutil.which(name)), None)
if chromium is None:
    sys.exit("This needs Chromium, on PATH or in CHROME_PATH.")

server = http.server.ThreadingHTTPServer(("127.0.0.1", 0), Handler)
threading.Thread(target=server.serve_forever, daemon=True).start()
with tempfile.TemporaryDirectory(ignore_cleanup_errors=True) as profile:
    flags = ["--headless", "--no-sandbox", "--disable-background-networking", "--disable-gpu"]
    browser = subprocess.Popen(
        [chromium, *flags, f"--user-data-dir={profile}", f"http://127.0.0.1:{server.server_port}"],
        stdout=subprocess.DEVNULL,
        stderr=subprocess.DEVNULL,
        start_new_session=True,
    )
    try:
        verdict = verdicts.get(timeout=240)
    except queue.Empty:
        verdict = "The page never reported back."
    finally:
        os.killpg(browser.pid, signal.SIGKILL)
        browser.wait()

sys.exit(0 if verdict == "passed" else verdict)
