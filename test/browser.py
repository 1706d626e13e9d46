#!/usr/bin/env python3
"""Opens the built program's pictures in Chromium, and measures what a player would see."""
import json, os, pathlib, shutil, signal, subprocess, sys


class Browser:
    """A headless Chromium with one tab, driven by its DevTools protocol over two pipes."""

    def __init__(self, chromium):
        flags = "--headless --no-sandbox --remote-debugging-pipe --user-data-dir=profile"
        self.process = subprocess.Popen(
            ["sh", "-c", f'exec "$0" {flags} 3<&0 4>&1 </dev/null >chromium.log 2>&1', chromium],
            stdin=subprocess.PIPE,
            stdout=subprocess.PIPE,
        )
        self.session = {}
        self.events = []

    def __enter__(self):
        tab = self.call("Target.createTarget", url="about:blank")
        self.session = self.call("Target.attachToTarget", flatten=True, **tab)
        self.call("Page.enable")
        return self

    def __exit__(self, *_):
        self.process.stdin.close()  # Chromium quits when its pipe closes.
        self.process.wait()

    def receive(self):
        text = bytearray()
        while (byte := self.process.stdout.read(1)) != b"\0":
            assert byte, "Chromium has stopped"
            text += byte
        message = json.loads(text)
        self.events.append(message.get("method"))
        return message

    def call(self, method, **params):
        request = {"id": 1, "method": method, "params": params, **self.session}
        self.process.stdin.write(json.dumps(request).encode() + b"\0")
        self.process.stdin.flush()
        while "id" not in (reply := self.receive()):
            pass
        assert "error" not in reply, reply
        return reply["result"]

    def evaluate(self, script):
        reply = self.call("Runtime.evaluate", expression=script, returnByValue=True)
        assert "exceptionDetails" not in reply, reply
        return reply["result"].get("value")

    def open(self, picture, width, height):
        size = {"width": width, "height": height, "deviceScaleFactor": 1, "mobile": False}
        self.call("Emulation.setDeviceMetricsOverride", **size)
        self.events.clear()
        self.call("Page.navigate", url=pathlib.Path(picture).resolve().as_uri())
        while "Page.loadEventFired" not in self.events:
            self.receive()

    def century_heights(self):
        return self.evaluate("""
            [...document.querySelectorAll('[id^=century]')]
              .map(panel => panel.height.baseVal.value * panel.getScreenCTM().d)
        """)


def polite(*args):
    command = [os.environ["PROGRAM"], *args]
    return subprocess.run(command, check=True, capture_output=True, text=True).stdout


chromium = shutil.which("chromium")
if not chromium:
    pathlib.Path(os.environ["SKIP_FILE"]).write_text("Chromium isn't installed")
    sys.exit()

signal.alarm(300)  # A browser that hangs fails the test.
with Browser(chromium) as browser:
    polite("play", "9", *polite("solve", "9").splitlines()[-1].split())
    browser.open("street.svg", 1920, 1080)
    assert min(browser.century_heights()) >= 300, browser.century_heights()
