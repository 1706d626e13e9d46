#!/usr/bin/env python3
"""Opens the built program's pictures in Chromium, and measures what a player would see."""
import base64, json, os, pathlib, shutil, signal, struct, subprocess, sys, zlib
from types import SimpleNamespace


class Browser:
    """A headless Chromium with one tab, driven by its DevTools protocol over two pipes."""

    def __init__(self, chromium):
        flags = "--headless --no-sandbox --remote-debugging-pipe --user-data-dir=profile"
        self.process = subprocess.Popen(
            ["sh", "-c", f'exec "$0" {flags} 3<&0 4>&1 </dev/null >chromium.log 2>&1', chromium],
            stdin=subprocess.PIPE,
            stdout=subprocess.PIPE,
        )
        self.session = {}
        self.events = []

    def __enter__(self):
        tab = self.call("Target.createTarget", url="about:blank")
        self.session = self.call("Target.attachToTarget", flatten=True, **tab)
        self.call("Page.enable")
        return self

    def __exit__(self, *_):
        self.process.stdin.close()  # Chromium quits when its pipe closes.
        self.process.wait()

    def receive(self):
        text = bytearray()
        while (byte := self.process.stdout.read(1)) != b"\0":
            assert byte, "Chromium has stopped"
            text += byte
        message = json.loads(text)
        self.events.append(message.get("method"))
        return message

    def call(self, method, **params):
        request = {"id": 1, "method": method, "params": params, **self.session}
        self.process.stdin.write(json.dumps(request).encode() + b"\0")
        self.process.stdin.flush()
        while "id" not in (reply := self.receive()):
            pass
        assert "error" not in reply, reply
        return reply["result"]

    def evaluate(self, script):
        reply = self.call("Runtime.evaluate", expression=script, returnByValue=True)
        assert "exceptionDetails" not in reply, reply
        return reply["result"].get("value")

    def resize(self, width, height):
        size = {"width": width, "height": height, "deviceScaleFactor": 1, "mobile": False}
        # Painting it small saves time, and doesn't change the layout.
        self.call("Emulation.setDeviceMetricsOverride", scale=0.1, dontSetVisibleSize=True, **size)

    def open(self, picture):
        self.events.clear()
        self.call("Page.navigate", url=pathlib.Path(picture).resolve().as_uri())
        while "Page.loadEventFired" not in self.events:
            self.receive()

    def century_heights(self):
        return self.evaluate("""
            [...document.querySelectorAll('[id^=century]')]
              .map(panel => panel.height.baseVal.value * panel.getScreenCTM().d)
        """)

    def view(self):
        """The picture's edges, and the size of the window without its scroll bars."""
        return SimpleNamespace(**self.evaluate("""{
            const picture = document.querySelector(':root > rect').getBoundingClientRect();
            const {left, top, right, bottom} = picture;
            ({left, top, right, bottom, width: visualViewport.width, height: visualViewport.height})
        }"""))

    def title_edges(self):
        """The left and right edges of each line of the title."""
        return self.evaluate("""
            [...document.querySelectorAll('[aria-label="Too Polite to Move"], [aria-label*="so far"]')]
              .map(line => line.getBoundingClientRect()).flatMap(box => [box.left, box.right])
        """)

    def scroll_to_end(self):
        # A script can scroll what a player can't, so check that nothing forbids it.
        overflow = self.evaluate("getComputedStyle(document.documentElement).overflow")
        assert "hidden" not in overflow and "clip" not in overflow, overflow
        self.evaluate("scrollTo(1e6, 1e6)")

    def colour_at(self, x, y):
        clip = {"x": x, "y": y, "width": 1, "height": 1, "scale": 1}
        png = base64.b64decode(self.call("Page.captureScreenshot", clip=clip)["data"])
        at, packed = 8, b""
        while at < len(png):
            size, kind = struct.unpack_from(">I4s", png, at)
            if kind == b"IDAT":
                packed += png[at + 8 : at + 8 + size]
            at += 12 + size
        return tuple(zlib.decompress(packed)[1:4])


def polite(*args):
    command = [os.environ["PROGRAM"], *args]
    return subprocess.run(command, check=True, capture_output=True, text=True).stdout


def pictures():
    """Draws the book, the shortest line, and the longest line with every length of street."""
    for number in range(1, len(polite("list").splitlines()) + 1):
        polite("play", f"{number}", "-o", f"book{number}.svg")
        yield f"book{number}.svg"

    names = [row.split()[0] for row in polite("cast").splitlines()[1:]]
    drafts = {"stop": "line: 21 to 21\npassengers: dot"}
    for count in range(5, len(names)):
        people = f"shopkeepers: {' '.join(names[:count])}\npassengers: {names[count]}"
        drafts[f"lots{count}"] = f"line: 11 to 23\n{people}"

    for name, fields in drafts.items():
        pathlib.Path(name).write_text(f"title: {'W' * 40}\n{fields}\n")
        polite("play", name, "-o", f"{name}.svg")
        yield f"{name}.svg"


def faults(browser, window_width):
    """Says what's wrong with the open picture. Edges may be a pixel out."""
    view = browser.view()
    century = min(browser.century_heights())
    if abs(view.left) > 1 or view.right < view.width - 1:
        yield "it doesn't fill the window's width"
    if abs(view.top) > 1:
        yield "it doesn't begin at the top"
    title = browser.title_edges()
    if min(title) < 0 or (window_width >= 1280 and max(title) > view.width):
        yield "its title is out of sight"
    if window_width >= 1280 and century < 300:
        yield "a century is under 300 pixels tall"

    # How tall a century would be if the street just fitted this window, or one of 1280 pixels.
    room = view.width + max(1280 - window_width, 0)
    if view.right > view.width + 1 and century * room / (view.right - view.left) > 301:
        yield "it scrolls sideways, though the street isn't too long"

    if view.bottom < view.height - 1 and max(browser.colour_at(0, view.height - 1)) > 40:
        yield "the margin isn't dark"

    browser.scroll_to_end()
    view = browser.view()
    if view.right > view.width + 1 or view.bottom > view.height + 1:
        yield "scrolling doesn't reach all of it"
    browser.evaluate("scrollTo(0, 0)")


chromium = shutil.which("chromium")
if not chromium:
    pathlib.Path(os.environ["SKIP_FILE"]).write_text("Chromium isn't installed")
    sys.exit()

signal.alarm(300)  # A browser that hangs fails the test.
with Browser(chromium) as browser:
    polite("play", "9", *polite("solve", "9").splitlines()[-1].split())
    browser.resize(1920, 1080)
    browser.open("street.svg")
    assert min(browser.century_heights()) >= 300, browser.century_heights()

    windows = [(1280, 720), (1366, 768), (1920, 1080), (3840, 1080), (1280, 2400), (800, 600)]
    found = []
    for picture in pictures():
        browser.open(picture)
        for width, height in windows:
            browser.resize(width, height)
            found += [f"{picture} at {width}x{height}: {each}" for each in faults(browser, width)]

    assert not found, "\n".join(found)
