#!/usr/bin/env python3
"""Prints statements to PDF, and checks that each starts a new sheet, and every sheet is headed.

A page test can turn on the print styles, but only a real print is split into sheets.
"""
import base64
import contextlib
import functools
import http.server
import json
import os
import re
import shutil
import signal
import subprocess
import sys
import tempfile
import threading
import time
import zlib

# In inches. Several statements would fit on the last, so there they can't be parted by luck.
PAPERS = {"A4": (8.27, 11.69), "Letter": (8.5, 11), "a long roll": (8.5, 40)}


class QuietHandler(http.server.SimpleHTTPRequestHandler):
    def log_message(self, *_):
        pass


def serve_site():
    handler = functools.partial(QuietHandler, directory=os.environ["SITE"])
    server = http.server.ThreadingHTTPServer(("127.0.0.1", 0), handler)
    threading.Thread(target=server.serve_forever, daemon=True).start()
    return f"http://127.0.0.1:{server.server_port}"


class Tab:
    """Speaks the DevTools protocol, where each message is JSON that ends with a zero byte."""

    def __init__(self, chromium, address):
        self.chromium, self.unread, self.session = chromium, b"", {}
        target = self.call("Target.createTarget", url="about:blank")
        self.session = self.call("Target.attachToTarget", flatten=True, **target)
        self.call("Page.navigate", url=address)

    def call(self, method, **params):
        request = {"id": 1, "method": method, "params": params, **self.session}
        self.chromium.stdin.write(json.dumps(request).encode() + b"\0")
        self.chromium.stdin.flush()
        while "id" not in (reply := self.receive()):
            pass
        assert "result" in reply, reply
        return reply["result"]

    def receive(self):
        while b"\0" not in self.unread:
            self.unread += self.chromium.stdout.read1() or sys.exit("Chromium has stopped.")
        message, self.unread = self.unread.split(b"\0", 1)
        return json.loads(message)

    def evaluate(self, code):
        answer = self.call("Runtime.evaluate", expression=code, returnByValue=True)
        assert "exceptionDetails" not in answer, answer
        return answer["result"].get("value")

    def wait_for(self, code):
        while not self.evaluate(f"Boolean({code})"):
            time.sleep(0.1)

    def reload(self):
        self.evaluate("window.isOld = true")
        self.call("Page.reload")
        self.wait_for("!window.isOld")


@contextlib.contextmanager
def open_tab(address):
    names = [os.environ.get("CHROME"), os.environ.get("CHROME_PATH")]
    names += ["chrome-headless-shell", "chromium", "chromium-browser", "google-chrome"]
    program = next((name for name in names if name and shutil.which(name)), None)
    if program is None:
        sys.exit("This needs Chromium, on PATH or named by CHROME_PATH.")

    with tempfile.TemporaryDirectory(ignore_cleanup_errors=True) as profile:
        flags = ["--headless", "--no-sandbox", "--disable-background-networking"]
        flags += ["--remote-debugging-pipe", f"--user-data-dir={profile}"]

        # Chromium reads the protocol from file 3, and writes it to file 4.
        command = ["sh", "-c", 'exec "$@" 3<&0 4>&1 </dev/null >/dev/null 2>&1', "sh", program]
        chromium = subprocess.Popen(command + flags, stdin=subprocess.PIPE, stdout=subprocess.PIPE)
        try:
            yield Tab(chromium, address)
        finally:
            chromium.terminate()
            chromium.wait()


def headings_in(pdf):
    """Each heading in the PDF's outline, with the sheet that it's on and its height there."""
    entries = re.findall(rb"/Title \((.*)\)\s*/Dest \[(\d+) 0 R /XYZ \S+ (\S+)", pdf)
    return [(title.decode(), int(sheet), float(height)) for title, sheet, height in entries]


def sheets_in(pdf):
    """The text of each sheet, without its spaces. This only reads a PDF as Chromium writes one."""
    objects = dict(re.findall(rb"(\d+) 0 obj\n(.*?)\nendobj", pdf, re.DOTALL))

    def stream(owner, key):
        body = objects[re.search(rb"/%b (\d+) 0 R" % key, owner)[1]]
        return zlib.decompressobj().decompress(body.split(b"stream\n", 1)[1]).decode()

    @functools.cache
    def letters_of(font):
        table, letters = stream(objects[font], b"ToUnicode").split("endcodespacerange")[1], {}
        for first, last, text in re.findall(r"<(\w+)> (?:<(\w+)> )?<(\w+)>", table):
            for step in range(int(last or first, 16) - int(first, 16) + 1):
                code = (int(text, 16) + step).to_bytes(len(text) // 2, "big")
                letters[f"{int(first, 16) + step:0{len(first)}X}"] = code.decode("utf-16-be")
        return letters

    def text_of(sheet):
        fonts, text = dict(re.findall(rb"/(F\d+) (\d+) 0 R", sheet)), ""
        for font, glyphs in re.findall(r"/(F\d+) \S+ Tf|<(\w+)> Tj", stream(sheet, b"Contents")):
            if font:
                letters = letters_of(fonts[font.encode()])
            for glyph in re.findall("." * len(next(iter(letters))), glyphs):
                text += letters.get(glyph, "?")
        return "".join(text.split())

    return [text_of(body) for body in objects.values() if re.search(rb"/Type /Page\b", body)]


def open_statements(tab, label="Open all to print"):
    buttons = "[...document.querySelectorAll('button')]"
    button = f"{buttons}.find(it => it.textContent == '{label}')"
    tab.wait_for(button)
    tab.evaluate(f"{button}.click()")
    tab.wait_for("document.querySelector('.papers[open] .paper')")
    tab.wait_for("document.getAnimations().every(it => it.playState != 'running')")
    return tab.evaluate("[...document.querySelectorAll('.paper h2')].map(it => it.textContent)")


def print_on(tab, paper):
    width, height = PAPERS[paper]
    printed = tab.call(
        "Page.printToPDF",
        paperWidth=width,
        paperHeight=height,
        generateTaggedPDF=True,
        generateDocumentOutline=True,
    )
    return base64.b64decode(printed["data"])


def check_example(tab):
    farms = open_statements(tab)
    assert len(farms) == 12, farms

    for paper, (_, height) in PAPERS.items():
        pdf = print_on(tab, paper)
        titles, sheets, heights = zip(*headings_in(pdf))
        assert sorted(titles) == sorted(farms), f"On {paper}, the headings are {titles}."
        assert len(set(sheets)) == 12, f"On {paper}, two farms start on the same sheet."
        assert len(sheets_in(pdf)) == 12, f"On {paper}, a farm with one tank needs two sheets."

        # A height is in points from the foot of the sheet, and there are 72 to an inch.
        assert min(heights) > (height - 1) * 72, f"On {paper}, a farm starts partway down."


def check_one_farm(tab):
    tab.reload()
    assert open_statements(tab, "Ballyroe") == ["Ballyroe"]
    sheets = sheets_in(print_on(tab, "A4"))
    assert len(sheets) == 1, f"One short statement takes {len(sheets)} sheets."
    assert "Ashgrove" not in sheets[0], "The page behind the statement is in the print."


def check_long_statements(tab):
    # Ash and Birch have two tanks every day. The others have every length up to that, so that some
    # sheet has nothing but the end of the small print.
    counts = {"Ash": 62, "Birch": 62} | {f"Farm{count}x": count for count in range(31, 62)}
    counts["Willow"] = 124
    dockets, samples = [], []
    for farm, count in counts.items():
        for index in range(count):
            day, tank = f"2027-03-{index % 31 + 1:02}", index // 31
            bottle = f"{list(counts).index(farm) + 1}"
            dockets.append(f"{day} 06:{tank}0,N,{farm},{1000 + int(bottle)}.25,{bottle}")
            samples += [f"{day} 14:00,{bottle},4.00,3.40,"] if tank == 0 else []

    saved = json.dumps({"dockets": "\n".join(dockets), "samples": "\n".join(samples)})
    tab.evaluate(f"localStorage.setItem('dockets.sheets', {json.dumps(saved)})")
    tab.reload()
    assert open_statements(tab) == list(counts)

    for paper in ["A4", "Letter"]:
        own_sheets = {farm: [] for farm in counts}
        for number, text in enumerate(sheets_in(print_on(tab, paper)), 1):
            named = [farm for farm in counts if farm in text]
            assert len(named) == 1, f"On {paper}, sheet {number} names {named}."
            assert "March2027" in text, f"On {paper}, sheet {number} doesn't name its month."
            own_sheets[named[0]].append(text)

        assert len(own_sheets["Ash"]) == 2 and len(own_sheets["Willow"]) > 2
        for bottle, (farm, count) in enumerate(counts.items(), 1):
            text = "".join(own_sheets[farm])
            lines = text.count(f"1,{bottle:03}.254.00%")
            assert lines == count, f"On {paper}, {farm}'s sheets have {lines} of its lines."
            assert text.count("weightedbyliters") == 1, f"On {paper}, {farm} has no small print."


def main():
    signal.signal(signal.SIGALRM, lambda *_: sys.exit("The statements didn't print in time."))
    signal.alarm(180)

    with open_tab(f"{serve_site()}/?stage=statements") as tab:
        check_example(tab)
        check_one_farm(tab)
        check_long_statements(tab)


if __name__ == "__main__":
    main()
