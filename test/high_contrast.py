#!/usr/bin/env python3
"""Looks at the built page in high contrast, which a page test can't turn on.

To run it alone: stet build --dev && SITE=site/tmp/site test/high_contrast.py
"""
import functools
import http.server
import json
import os
import subprocess
import tempfile
import threading
import time

SCHEMES = ["light", "dark"]


class Files(http.server.SimpleHTTPRequestHandler):
    def log_message(self, *_):
        pass


class Tab:
    """A tab in Chromium, which takes commands on descriptor 3 and answers on 4."""

    def __init__(self, chromium, address):
        self.chromium, self.address, self.unread, self.session = chromium, address, b"", {}
        target = self.call("Target.createTarget", url="about:blank")["targetId"]
        self.session = self.call("Target.attachToTarget", targetId=target, flatten=True)
        self.call("Emulation.setDeviceMetricsOverride",
                  width=1280, height=1000, deviceScaleFactor=1, mobile=False)

    def call(self, method, **params):
        command = {"id": 1, "method": method, "params": params, **self.session}
        self.chromium.stdin.write(json.dumps(command).encode() + b"\0")
        self.chromium.stdin.flush()
        while True:
            while b"\0" not in self.unread:
                more = self.chromium.stdout.read1()
                assert more, "Chromium has quit"
                self.unread += more
            message, self.unread = self.unread.split(b"\0", 1)
            reply = json.loads(message)
            if "id" in reply:
                assert "result" in reply, reply
                return reply["result"]

    def run(self, script):
        reply = self.call("Runtime.evaluate", expression=script, returnByValue=True, awaitPromise=True)
        assert "exceptionDetails" not in reply, reply
        return reply["result"].get("value")

    def wait_for(self, selector):
        deadline = time.monotonic() + 60
        while not self.run(f"document.querySelector({selector!r}) != null"):
            assert time.monotonic() < deadline, f"{selector} never showed"
            time.sleep(0.05)

    def open(self, party):
        self.run("document.body.replaceChildren()")
        self.call("Page.navigate", url=f"{self.address}/?party={party}")
        self.wait_for(".photo")

    def set_contrast(self, scheme):
        """The scheme is "light" or "dark", or None for the page's own colors."""
        features = {"prefers-reduced-motion": "reduce"}
        if scheme:
            features |= {"forced-colors": "active", "prefers-color-scheme": scheme}
        self.call("Emulation.setEmulatedMedia",
                  features=[{"name": name, "value": value} for name, value in features.items()])

    def look(self, selector, question):
        """Asks a question, in JavaScript, of each match and its box. It can call pixel(x, y)."""
        self.run("Promise.allSettled(document.getAnimations().map(fade => fade.finished))")
        picture = self.call("Page.captureScreenshot")["data"]
        return self.run(f"""(async () => {{
          const bytes = Uint8Array.from(atob("{picture}"), c => c.charCodeAt(0))
          const picture = await createImageBitmap(new Blob([bytes]))
          const canvas = new OffscreenCanvas(picture.width, picture.height).getContext("2d")
          canvas.drawImage(picture, 0, 0)
          const pixel = (x, y) => [...canvas.getImageData(x, y, 1, 1).data.slice(0, 3)]
          const rgb = color => color.match(/[\\d.]+/g).slice(0, 3).map(Number)
          return [...document.querySelectorAll({selector!r})]
            .map(element => ({question})(element, element.getBoundingClientRect()))
        }})()""")


def luminance(color):
    red, green, blue = (c / 255 / 12.92 if c <= 10 else ((c / 255 + 0.055) / 1.055) ** 2.4 for c in color)
    return 0.2126 * red + 0.7152 * green + 0.0722 * blue


def contrast(one, other):
    darker, lighter = sorted([luminance(one), luminance(other)])
    return (lighter + 0.05) / (darker + 0.05)


def dark_edges(tab):
    """The caption of each photo that's much darker down one side than the other, and that side."""
    sides = tab.look(".photo > div", """(photo, box) => [
      photo.nextElementSibling.textContent,
      pixel(box.left + 3, box.top + 10),
      pixel(box.right - 4, box.top + 10),
    ]""")
    return [(caption, "left" if luminance(left) < luminance(right) else "right")
            for caption, left, right in sides if contrast(left, right) >= 4.5]


def test_party_7_has_its_edge_and_plain_labels(tab, scheme):
    tab.set_contrast(scheme)
    tab.open(7)
    edges = dark_edges(tab)
    assert edges == [("First seen 9:22", "left")], (scheme, edges)

    [line] = tab.look(".chart figcaption", "line => getComputedStyle(line).color")
    labels = tab.look(".chart :is(.lane, .hour) + text", "label => getComputedStyle(label).fill")
    assert labels == [line] * 10, (scheme, labels, line)


def test_edges_are_where_they_are_in_the_usual_colors(tab):
    """Everyone is solved, so that both photos of each visit show."""
    guests = {7: [5, 5, 4, 3], 29: [6, 6, 5, 1, 5], 41: [6, 5, 4, 3]}
    pages = {f"{party}/{name}": {"order": list(range(visits)), "is_settled": True}
             for party in guests
             for name, visits in zip(["mabel", "otto", "pip", "ida", "zed"], guests[party])}
    tab.run(f"localStorage.album = {json.dumps({'pages': pages})!r}")
    sides = set()
    for party in guests:
        tab.open(party)
        for guest in range(1, len(guests[party]) + 1):
            chosen = f"[role=tab]:nth-child({guest})"
            tab.run(f"document.querySelector({chosen!r}).click()")
            tab.wait_for(f"{chosen}[aria-selected=true]")
            tab.set_contrast(None)
            usual = dark_edges(tab)
            sides |= {side for _, side in usual}
            for scheme in SCHEMES:
                tab.set_contrast(scheme)
                assert dark_edges(tab) == usual, (party, guest, scheme, usual)

    assert sides == {"left", "right"}
    tab.run("localStorage.clear()")


def test_what_keeps_its_own_color_stands_out(tab, scheme):
    """The browser recolors ordinary text, but not what's drawn. The house has its own background."""
    tab.set_contrast(scheme)
    tab.open(21)
    tab.run("document.querySelector('[role=tab]:nth-child(4)').click()")
    expect_to_stand_out(tab, scheme, "[aria-selected=true] .tick", "color")
    tab.open(7)
    expect_to_stand_out(tab, scheme, ".chart text", "fill")
    expect_to_stand_out(tab, scheme, ".sortable-handle", "color")

    # A dark edge would be lost against a black page, without a frame.
    for frame, edge in tab.look(".partial > div", """(photo, box) =>
      [pixel(box.left - 1, box.top + 10), pixel(box.left + 3, box.top + 10)]"""):
        assert scheme == "light" or contrast(frame, edge) >= 4.5, (scheme, frame, edge)

    tab.run("document.querySelector('.masthead button:last-child').click()")
    expect_to_stand_out(tab, scheme, "dialog svg text", "fill")
    expect_to_stand_out(tab, scheme, ".aging > path", "stroke")


def expect_to_stand_out(tab, scheme, selector, paint):
    """Compares each match's color with what's behind its middle."""
    tab.wait_for(selector)
    each = f"for (const element of document.querySelectorAll({selector!r})) element.style"
    tab.run(f"{each}.visibility = 'hidden'")
    for color, behind in tab.look(selector, f"""(element, box) => [
      rgb(getComputedStyle(element).{paint}),
      pixel(box.left + box.width / 2, box.top + box.height / 2),
    ]"""):
        assert contrast(color, behind) >= 4.5, (scheme, selector, color, behind)

    tab.run(f"{each}.visibility = ''")


def main():
    files = functools.partial(Files, directory=os.environ["SITE"])
    server = http.server.ThreadingHTTPServer(("127.0.0.1", 0), files)
    threading.Thread(target=server.serve_forever, daemon=True).start()
    with tempfile.TemporaryDirectory(ignore_cleanup_errors=True) as profile:
        program = os.environ.get("CHROME_PATH") or "chromium"
        flags = ["--headless", "--remote-debugging-pipe", f"--user-data-dir={profile}"]
        if os.environ.get("STET_NO_BROWSER_SANDBOX") == "1":
            flags.append("--no-sandbox")

        # Chromium quits when its pipe is closed.
        command = ["sh", "-c", 'exec "$@" 3<&0 4>&1 >/dev/null 2>&1', "sh", program, *flags]
        with subprocess.Popen(command, stdin=subprocess.PIPE, stdout=subprocess.PIPE) as chromium:
            tab = Tab(chromium, f"http://127.0.0.1:{server.server_port}")
            for scheme in SCHEMES:
                test_party_7_has_its_edge_and_plain_labels(tab, scheme)
                test_what_keeps_its_own_color_stands_out(tab, scheme)
            test_edges_are_where_they_are_in_the_usual_colors(tab)


main()
