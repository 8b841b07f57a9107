#!/usr/bin/env python3
"""Prints templates from the built site to PDF, and measures what's on each page.

A page test can turn the print styles on, but only a real printout is split into pages, or shrunk
to fit them.
"""
import base64
import functools
import http.server
import json
import os
import re
import shutil
import signal
import subprocess
import sys
import tempfile
import threading
import time
import zlib

# A2 has room for two sheets, so there only a page break keeps them apart.
PAPERS = {"A4": (210, 297), "Letter": (215.9, 279.4), "A2": (420, 594)}
SHEETS_BY_BASE_RADIUS = {22: 1, 80: 2, 150: 4}
# The first of four cams has this base radius, and the others take one sheet each.
SHEETS_FOR_FOUR_CAMS = {22: 4, 120: 7}
MARGIN = 12
MILLIMETERS_A_POINT = 25.4 / 72


class Chromium:
    """One tab, driven through the DevTools protocol on a pair of pipes."""

    def __init__(self, program, profile):
        flags = ["--headless", "--remote-debugging-pipe", f"--user-data-dir={profile}"]
        if os.geteuid() == 0:
            flags.append("--no-sandbox")  # It doesn't start as root without this.

        # Chromium reads from descriptor 3, and writes to 4.
        self.process = subprocess.Popen(
            ["sh", "-c", 'exec "$@" 3<&0 4>&1 </dev/null >/dev/null 2>&1', "sh", program, *flags],
            stdin=subprocess.PIPE,
            stdout=subprocess.PIPE,
            start_new_session=True,
        )
        self.unread, self.last_id, self.session = b"", 0, {}

    def open_tab(self):
        target = self.call("Target.createTarget", url="about:blank")
        self.session = self.call("Target.attachToTarget", flatten=True, **target)

    def call(self, method, **params):
        self.last_id += 1
        request = {"id": self.last_id, "method": method, "params": params, **self.session}
        self.process.stdin.write(json.dumps(request).encode() + b"\0")
        self.process.stdin.flush()
        while (reply := self.receive()).get("id") != self.last_id:
            pass
        if "error" in reply:
            sys.exit(f"{method} failed: {reply['error']}")
        return reply["result"]

    def receive(self):
        while b"\0" not in self.unread:
            self.unread += self.process.stdout.read1() or sys.exit("Chromium has gone")
        message, self.unread = self.unread.split(b"\0", 1)
        return json.loads(message)

    def wait_for(self, expression):
        while not self.call("Runtime.evaluate", expression=expression)["result"].get("value"):
            time.sleep(0.05)

    def close(self):
        self.process.stdin.close()  # It quits when its pipe does.
        try:
            self.process.wait(10)
        except subprocess.TimeoutExpired:
            os.killpg(self.process.pid, signal.SIGKILL)


class QuietHandler(http.server.SimpleHTTPRequestHandler):
    def log_message(self, *_):
        pass


def link_to_four_cams():
    """Returns the part of a link that follows its #."""
    points = [{"angle": 0, "height": 0.0}, {"angle": 120, "height": 12.0}]
    cams = [
        {"toy": "bird", "motion": {"points": points}, "roller": 12, "base": 22, "delay": delay}
        for delay in (0, 90, 180, 270)
    ]
    design = {"stet_version": 2, "cams": cams, "common": {}}
    return base64.urlsafe_b64encode(json.dumps(design).encode()).decode()


def open_template(browser, base):
    """Opens the template with the first cam at this base radius, in a page that has no dialog open."""
    browser.wait_for("!!document.querySelector('[aria-label=\"Base radius\"]')")
    browser.wait_for(f"""{{
        const field = document.querySelector('[aria-label="Base radius"]');
        field.value = {base};
        for (const kind of ['input', 'change']) field.dispatchEvent(new Event(kind, {{bubbles: true}}));
        true
    }}""")
    press(browser, "Cutting template")
    browser.wait_for(f"document.querySelector('.details')?.textContent.includes('radius {base} mm')")

    # While the dialog fades in, a PDF would have it in a layer, which `stroked_boxes` can't read.
    browser.wait_for("document.getAnimations().every(it => it.playState != 'running')")


def press(browser, label):
    browser.wait_for(f"""{{
        const button = [...document.querySelectorAll('button')].find(b => b.textContent == '{label}');
        button?.click();
        !!button
    }}""")


def print_pages(browser, width, height):
    """Returns what's drawn on each page, in the PDF's own operators."""
    reply = browser.call("Page.printToPDF", paperWidth=width / 25.4, paperHeight=height / 25.4)
    pdf = base64.b64decode(reply["data"])
    pages = []
    for number in re.findall(rb"/Type /Page\b.*?/Contents (\d+) 0 R", pdf, re.S):
        stream = re.search(rb"\n" + number + rb" 0 obj\b.*?stream\n", pdf, re.S)
        pages.append(zlib.decompressobj().decompress(pdf[stream.end():]).decode("latin-1"))
    return pages


def stroked_boxes(page):
    """Returns the (left, bottom, width, height) of each line that's drawn, in millimeters."""
    boxes, points, saved, numbers = [], [], [], []
    a, b, c, d, e, f = (MILLIMETERS_A_POINT, 0, 0, MILLIMETERS_A_POINT, 0, 0)

    def add(x, y):
        points.append((a * x + c * y + e, b * x + d * y + f))

    for word in page.split():
        if re.fullmatch(r"-?[\d.]+", word):
            numbers.append(float(word))
            continue
        if word == "q":
            saved.append((a, b, c, d, e, f))
        elif word == "Q":
            a, b, c, d, e, f = saved.pop()
        elif word == "cm":
            p, q, r, s, x, y = numbers
            e, f = a * x + c * y + e, b * x + d * y + f
            a, b, c, d = a * p + c * q, b * p + d * q, a * r + c * s, b * r + d * s
        elif word in ("m", "l", "c"):
            add(*numbers[-2:])
        elif word == "re":
            x, y, width, height = numbers
            add(x, y)
            add(x + width, y + height)
        elif word in ("S", "f", "f*", "n"):
            if word == "S":
                xs, ys = zip(*points)
                boxes.append((min(xs), min(ys), max(xs) - min(xs), max(ys) - min(ys)))
            points.clear()
        numbers.clear()
    return boxes


def faults_of(pages, sheet_count, paper_width, paper_height):
    if len(pages) != sheet_count:
        yield f"there are {len(pages)} pages, and should be {sheet_count}"
    for number, page in enumerate(pages, 1):
        boxes = stroked_boxes(page)
        for name, width, height in [("frame", 180, 190), ("ruler", 100, 0)]:
            found = [box for box in boxes if abs(box[2] - width) + abs(box[3] - height) < 0.1]
            if len(found) != 1:
                yield f"page {number} has {len(found)} {name}s of the true size"
            for left, bottom, *_ in found:
                spare = min(left, bottom, paper_width - left - width, paper_height - bottom - height)
                if spare < MARGIN:
                    yield f"page {number} has its {name} {spare:.1f} mm from the paper's edge"


def faults_at_each_size(browser, design, sheets_by_base_radius):
    for base, sheet_count in sheets_by_base_radius.items():
        open_template(browser, base)
        for paper, size in PAPERS.items():
            for fault in faults_of(print_pages(browser, *size), sheet_count, *size):
                yield f"With {design} and a base radius of {base} mm on {paper}, {fault}."
        press(browser, "Close")
        browser.wait_for("!document.querySelector('.sheet')")


def main():
    names = [os.environ.get("CHROME"), os.environ.get("CHROME_PATH"), "chromium", "google-chrome"]
    program = next(filter(None, map(shutil.which, filter(None, names))), None)
    if not program:
        sys.exit("Chromium wasn't found. Put it on PATH, or set CHROME_PATH.")

    signal.signal(signal.SIGALRM, lambda *_: sys.exit("it took over two minutes"))
    signal.alarm(120)
    handler = functools.partial(QuietHandler, directory=os.environ["SITE"])
    server = http.server.ThreadingHTTPServer(("127.0.0.1", 0), handler)
    threading.Thread(target=server.serve_forever, daemon=True).start()

    faults = []
    with tempfile.TemporaryDirectory(ignore_cleanup_errors=True) as profile:
        browser = Chromium(program, profile)
        try:
            browser.open_tab()
            address = f"http://127.0.0.1:{server.server_port}/"
            browser.call("Page.navigate", url=address)
            faults += faults_at_each_size(browser, "one cam", SHEETS_BY_BASE_RADIUS)
            browser.call("Page.navigate", url=f"{address}#{link_to_four_cams()}")
            press(browser, "Open it")
            browser.wait_for("!location.hash")
            faults += faults_at_each_size(browser, "four cams", SHEETS_FOR_FOUR_CAMS)
        finally:
            browser.close()

    sys.exit("\n".join(faults) or None)


main()
