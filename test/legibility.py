#!/usr/bin/env python3
"""Checks that the timetable can be read in high-contrast themes, and a notice wherever it shows.

A page test can't force colors, so this drives Chromium itself. It takes a picture with and without
each thing, and measures how far that thing stands out from whatever is behind it.
"""
import functools
import http.server
import json
import os
import shutil
import subprocess
import sys
import tempfile
import threading
import time

# WCAG's least contrast for words, and for a shape that means something.
WORDS, SHAPE = 4.5, 3.0
SCALE = 3

COURTIERS = "duke captain maid page cook dowager chaplain count".split()
KNOWS_EVERYONE = {
    "rooms": ["courtyard", "kitchen", "laundry"],
    "sightings": [[courtier, turn] for courtier in COURTIERS for turn in range(31)],
}
PIAS_ERRAND = [{"walk": "kitchen"}, {"send": ["maid", "laundry"]}]

# For each box, the greatest contrast between the two pictures, and the first one's color there.
COMPARE = """async (pictures, boxes) => {
  const pens = await Promise.all(pictures.map(async text => {
    const bytes = Uint8Array.from(atob(text), c => c.charCodeAt(0))
    const bitmap = await createImageBitmap(new Blob([bytes]))
    const pen = new OffscreenCanvas(bitmap.width, bitmap.height).getContext("2d")
    pen.drawImage(bitmap, 0, 0)
    return pen
  }))
  const linear = v => (v /= 255) <= 0.04045 ? v / 12.92 : ((v + 0.055) / 1.055) ** 2.4
  const light = (p, i) => 0.05 + 0.2126 * linear(p[i]) + 0.7152 * linear(p[i + 1]) + 0.0722 * linear(p[i + 2])
  return boxes.map(box => {
    const [shown, hidden] = pens.map(pen => pen.getImageData(...box).data)
    let best = [1, null]
    for (let i = 0; i < shown.length; i += 4) {
      const ratio = light(shown, i) / light(hidden, i), contrast = Math.max(ratio, 1 / ratio)
      if (contrast > best[0]) best = [contrast, [...shown.slice(i, i + 3)]]
    }
    return best
  })
}"""

# A line's box has no thickness, so each gets a pixel all round.
BOXES = """(selector, scale, widest) => [...document.querySelectorAll(selector)].map(element => {
  const box = element.getBoundingClientRect()
  return [box.x - 1, box.y - 1, Math.min(box.width + 2, widest), box.height + 2].map(n => Math.round(n * scale))
})"""

# Each run of words gets an element of its own, so that it can be hidden without its background.
MARK_WORDS = """selector => {
  for (const parent of document.querySelectorAll(`${selector} :not(option)`)) {
    for (const node of [...parent.childNodes]) {
      if (node.nodeType != Node.TEXT_NODE || !node.data.trim()) continue
      const words = document.createElementNS(parent.namespaceURI, parent instanceof SVGElement ? "tspan" : "span")
      words.toggleAttribute("data-words")
      node.replaceWith(words)
      words.append(node)
    }
  }
}"""

PICK_A_SPOT = """() => document.querySelectorAll("#lane-page .spot")[5].dispatchEvent(new MouseEvent("click"))"""

FAIL_TO_SAVE = """label => {
  Storage.prototype.setItem = () => { throw new DOMException("full", "QuotaExceededError") }
  Array.from(document.querySelectorAll("button")).find(button => button.textContent.trim() == label).click()
}"""

SET_VISIBILITY = """(selector, visibility) => {
  for (const element of document.querySelectorAll(selector)) element.style.visibility = visibility
}"""


class Tab:
    """Chromium's one tab, which is driven over a pipe."""

    def __init__(self, chromium, profile):
        flags = ["--headless", "--no-sandbox", "--remote-debugging-pipe", f"--user-data-dir={profile}"]
        self.process = subprocess.Popen(
            ["sh", "-c", 'exec "$@" 3<&0 4>&1 >/dev/null 2>&1', "sh", chromium, *flags],
            stdin=subprocess.PIPE,
            stdout=subprocess.PIPE,
        )
        self.unread, self.session = b"", {}
        target = self.call("Target.createTarget", url="about:blank")
        self.session = self.call("Target.attachToTarget", flatten=True, **target)

    def call(self, method, **params):
        request = {"id": 1, "method": method, "params": params, **self.session}
        self.process.stdin.write(json.dumps(request).encode() + b"\0")
        self.process.stdin.flush()
        while True:
            while b"\0" not in self.unread:
                self.unread += self.process.stdout.read1() or sys.exit("Chromium stopped")
            line, self.unread = self.unread.split(b"\0", 1)
            reply = json.loads(line)
            if "id" in reply:
                return reply["result"] if "result" in reply else sys.exit(f"{method}: {reply}")

    def run(self, function, *arguments):
        source = f"({function})(...{json.dumps(arguments)})"
        reply = self.call("Runtime.evaluate", expression=source, returnByValue=True, awaitPromise=True)
        assert "exceptionDetails" not in reply, reply
        return reply["result"].get("value")

    def wait_for(self, selector):
        deadline = time.monotonic() + 60
        while not self.run("selector => !!document.querySelector(selector)", selector):
            assert time.monotonic() < deadline, f"nothing matches {selector}"
            time.sleep(0.05)

    def set_theme(self, scheme, forced_colors):
        media = {"forced-colors": forced_colors, "prefers-color-scheme": scheme, "prefers-reduced-motion": "reduce"}
        self.call("Emulation.setEmulatedMedia", features=[{"name": k, "value": v} for k, v in media.items()])

    def visit(self, address):
        self.call("Page.navigate", url=address)
        self.wait_for(".timetable")

    def load(self, address, notebook, moves):
        remembered = {"facts": [], "leads": [], "rooms": [], "sightings": [], **notebook}
        save = json.dumps({"bells": 1, "remembered": remembered, "moves": moves})
        self.run("save => localStorage.setItem('how-did-you-know-that', save)", save)
        self.visit(address)

    def measure(self, selector, widest=10_000):
        """The contrast and the color of each match, or of its first `widest` pixels."""
        self.wait_for(selector)
        pictures = []
        for next_visibility in ["hidden", ""]:
            pictures.append(self.call("Page.captureScreenshot", optimizeForSpeed=True)["data"])
            self.run(SET_VISIBILITY, selector, next_visibility)
        return self.run(COMPARE, pictures, self.run(BOXES, selector, SCALE, widest))

    def close(self):
        self.session = {}
        self.call("Browser.close")
        self.process.wait()


def faint(tab, least, selector):
    texts = tab.run("selector => [...document.querySelectorAll(selector)].map(it => it.textContent)", selector)
    for text, (contrast, _) in zip(texts, tab.measure(selector)):
        if contrast < least:
            yield f"{text or selector} has a contrast of {contrast:.1f}, and needs {least}"


def faint_words(tab, within):
    tab.run(MARK_WORDS, within)
    yield from faint(tab, WORDS, f"{within} [data-words]")


def timetable_faults(tab, address):
    tab.load(address, {}, [])
    yield from faint_words(tab, ".timetable")

    # Some of the hour is past, Pia is away, and gossip is being traced.
    tab.load(address, KNOWS_EVERYONE, PIAS_ERRAND + ["wait"] * 2)
    tab.run(PICK_A_SPOT)
    tab.wait_for(".rumor circle")
    yield from faint_words(tab, ".timetable")
    for shape in [".stay rect:not(.spot)", ".away", ".rumor > *", ".cursor", "select", "input"]:
        yield from faint(tab, SHAPE, f".timetable {shape}")

    (_, in_lane), (_, in_key) = tab.measure(".timetable .away")[-1], tab.measure(".away-key", widest=12)[0]
    if in_key is None or any(abs(a - b) > 8 for a, b in zip(in_lane, in_key)):
        yield f"a turn away is marked {in_lane}, but the key has {in_key}"


# A notice is drawn inside any dialog that's open, where the dialog's styles reach it.
def notice_faults(tab, address):
    for label, notice in [("Wait", "#notices"), ("Wait for the bell", "dialog #notices")]:
        tab.visit(address)
        tab.run(FAIL_TO_SAVE, label)
        tab.wait_for(f"{notice} button")
        for fault in faint_words(tab, notice):
            yield f'In the notice after "{label}", {fault}.'


def faults(tab, address):
    tab.call("Emulation.setDeviceMetricsOverride", width=1280, height=800, deviceScaleFactor=SCALE, mobile=False)
    tab.set_theme("light", forced_colors="none")
    yield from notice_faults(tab, address)
    tab.visit(address)
    for scheme in ["light", "dark"]:
        tab.set_theme(scheme, forced_colors="active")
        for fault in dict.fromkeys(timetable_faults(tab, address)):
            yield f"In a {scheme} high-contrast theme, {fault}."


class QuietFiles(http.server.SimpleHTTPRequestHandler):
    def log_message(self, *_):
        pass


def main():
    names = [os.environ.get("CHROME"), os.environ.get("CHROME_PATH"), "chromium", "google-chrome"]
    chromium = next((name for name in names if name and shutil.which(name)), None) or sys.exit("no Chromium")
    files = functools.partial(QuietFiles, directory=os.environ["SITE"])
    server = http.server.ThreadingHTTPServer(("127.0.0.1", 0), files)
    threading.Thread(target=server.serve_forever, daemon=True).start()
    with tempfile.TemporaryDirectory(ignore_cleanup_errors=True) as profile:
        tab = Tab(chromium, profile)
        try:
            found = list(faults(tab, f"http://127.0.0.1:{server.server_port}/"))
        finally:
            tab.close()
    sys.exit("\n".join(found) or None)


main()
