#!/usr/bin/env python3
"""Prints the example month's statements to PDF, and checks that each starts a new sheet.

A page test can turn on the print styles, but only a real print is split into sheets.
"""
import base64
import contextlib
import functools
import http.server
import json
import os
import re
import shutil
import signal
import subprocess
import sys
import tempfile
import threading
import time

# In inches. Several statements would fit on the last, so there they can't be parted by luck.
PAPERS = {"A4": (8.27, 11.69), "Letter": (8.5, 11), "a long roll": (8.5, 40)}


class QuietHandler(http.server.SimpleHTTPRequestHandler):
    def log_message(self, *_):
        pass


def serve_site():
    handler = functools.partial(QuietHandler, directory=os.environ["SITE"])
    server = http.server.ThreadingHTTPServer(("127.0.0.1", 0), handler)
    threading.Thread(target=server.serve_forever, daemon=True).start()
    return f"http://127.0.0.1:{server.server_port}"


class Tab:
    """Speaks the DevTools protocol, where each message is JSON that ends with a zero byte."""

    def __init__(self, chromium, address):
        self.chromium, self.unread, self.session = chromium, b"", {}
        target = self.call("Target.createTarget", url="about:blank")
        self.session = self.call("Target.attachToTarget", flatten=True, **target)
        self.call("Page.navigate", url=address)

    def call(self, method, **params):
        request = {"id": 1, "method": method, "params": params, **self.session}
        self.chromium.stdin.write(json.dumps(request).encode() + b"\0")
        self.chromium.stdin.flush()
        while "id" not in (reply := self.receive()):
            pass
        assert "result" in reply, reply
        return reply["result"]

    def receive(self):
        while b"\0" not in self.unread:
            self.unread += self.chromium.stdout.read1() or sys.exit("Chromium has stopped.")
        message, self.unread = self.unread.split(b"\0", 1)
        return json.loads(message)

    def evaluate(self, code):
        answer = self.call("Runtime.evaluate", expression=code, returnByValue=True)
        assert "exceptionDetails" not in answer, answer
        return answer["result"].get("value")

    def wait_for(self, code):
        while not self.evaluate(f"Boolean({code})"):
            time.sleep(0.1)


@contextlib.contextmanager
def open_tab(address):
    names = [os.environ.get("CHROME"), os.environ.get("CHROME_PATH")]
    names += ["chrome-headless-shell", "chromium", "chromium-browser", "google-chrome"]
    program = next((name for name in names if name and shutil.which(name)), None)
    if program is None:
        sys.exit("This needs Chromium, on PATH or named by CHROME_PATH.")

    with tempfile.TemporaryDirectory(ignore_cleanup_errors=True) as profile:
        flags = ["--headless", "--no-sandbox", "--disable-background-networking"]
        flags += ["--remote-debugging-pipe", f"--user-data-dir={profile}"]

        # Chromium reads the protocol from file 3, and writes it to file 4.
        command = ["sh", "-c", 'exec "$@" 3<&0 4>&1 </dev/null >/dev/null 2>&1', "sh", program]
        chromium = subprocess.Popen(command + flags, stdin=subprocess.PIPE, stdout=subprocess.PIPE)
        try:
            yield Tab(chromium, address)
        finally:
            chromium.terminate()
            chromium.wait()


def headings_in(pdf):
    """Each heading in the PDF's outline, with the sheet that it's on and its height there."""
    entries = re.findall(rb"/Title \((.*)\)\s*/Dest \[(\d+) 0 R /XYZ \S+ (\S+)", pdf)
    return [(title.decode(), int(sheet), float(height)) for title, sheet, height in entries]


def main():
    signal.signal(signal.SIGALRM, lambda *_: sys.exit("The statements didn't print in time."))
    signal.alarm(180)

    with open_tab(f"{serve_site()}/?stage=statements") as tab:
        buttons = "[...document.querySelectorAll('button')]"
        button = f"{buttons}.find(it => it.textContent == 'Open all to print')"
        tab.wait_for(button)
        tab.evaluate(f"{button}.click()")
        tab.wait_for("document.querySelector('.papers[open] .paper')")
        farms = tab.evaluate("[...document.querySelectorAll('.paper h2')].map(it => it.textContent)")
        assert len(farms) == 12, farms

        for paper, (width, height) in PAPERS.items():
            printed = tab.call(
                "Page.printToPDF",
                paperWidth=width,
                paperHeight=height,
                generateTaggedPDF=True,
                generateDocumentOutline=True,
            )
            titles, sheets, heights = zip(*headings_in(base64.b64decode(printed["data"])))
            assert sorted(titles) == sorted(farms), f"On {paper}, the headings are {titles}."
            assert len(set(sheets)) == 12, f"On {paper}, two farms start on the same sheet."

            # A height is in points from the foot of the sheet, and there are 72 to an inch.
            assert min(heights) > (height - 1) * 72, f"On {paper}, a farm starts partway down."


if __name__ == "__main__":
    main()
