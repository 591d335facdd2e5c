#!/usr/bin/env python3
"""Tries the built page with the browser's text enlarged, which a page test has no step for."""
import functools, http.server, itertools, json, os, shutil, subprocess, tempfile, threading, time


class Files(http.server.SimpleHTTPRequestHandler):
    def log_message(self, *_):
        pass


class Tab:
    """A tab of Chromium's, driven through its DevTools pipe."""

    def __init__(self, chromium, address):
        self.chromium, self.address = chromium, address
        self.calls, self.unread, self.session = 0, b"", {}
        target = self.call("Target.createTarget", url="about:blank")
        self.session = self.call("Target.attachToTarget", flatten=True, **target)
        calm = {"name": "prefers-reduced-motion", "value": "reduce"}
        self.call("Emulation.setEmulatedMedia", features=[calm])

    def call(self, method, **params):
        self.calls += 1
        request = {"id": self.calls, "method": method, "params": params, **self.session}
        self.chromium.stdin.write(json.dumps(request).encode() + b"\0")
        while True:
            while b"\0" not in self.unread:
                more = self.chromium.stdout.read(65536)
                assert more, "Chromium has gone"
                self.unread += more
            text, self.unread = self.unread.split(b"\0", 1)
            reply = json.loads(text)
            if reply.get("id") == self.calls:
                assert "result" in reply and "exceptionDetails" not in reply["result"], reply
                return reply["result"]

    def ask(self, selector, question):
        """The value of some JavaScript for each element `it` that matches."""
        code = f"[...document.querySelectorAll({json.dumps(selector)})].map(it => {question})"
        return self.call("Runtime.evaluate", expression=code, returnByValue=True)["result"]["value"]

    def boxes(self, selector):
        return self.ask(selector, "it.getBoundingClientRect().toJSON()")

    def wait_for(self, selector):
        deadline = time.monotonic() + 240
        while not self.boxes(selector):
            assert time.monotonic() < deadline, f"{selector} never came"
            time.sleep(0.01)

    def open(self, has_touch):
        self.call("Emulation.setTouchEmulationEnabled", enabled=has_touch)
        self.call("Page.navigate", url=self.address)
        self.wait_for(".plumb")

    def resize(self, width, height, text):
        self.width, self.height, self.window = width, height, f"{width} by {height}, {text} px"
        self.call("Page.setFontSizes", fontSizes={"standard": text})
        self.call("Emulation.setDeviceMetricsOverride",
                  width=width, height=height, deviceScaleFactor=1, mobile=False)
        assert self.ask("html", "getComputedStyle(it).fontSize") == [f"{text}px"]

    def choose(self, name):
        self.ask(".chooser", "it.click()")
        self.wait_for(".dish")
        self.ask(".dish strong", f"it.textContent == {json.dumps(name)} && it.click()")
        self.wait_for("main:not(:has(dialog))")
        assert self.ask(".chooser", "it.textContent") == [name]

    def tap(self, selector):
        [box] = self.boxes(selector)
        middle = {"x": box["x"] + box["width"] / 2, "y": box["y"] + box["height"] / 2}
        self.call("Input.dispatchTouchEvent", type="touchStart", touchPoints=[middle])
        self.call("Input.dispatchTouchEvent", type="touchEnd", touchPoints=[])


def expect_on_screen(tab, selector):
    boxes = tab.boxes(selector)
    assert boxes, f"there's no {selector}"
    for box in boxes:
        assert (0 <= box["left"] < box["right"] <= tab.width
                and 0 <= box["top"] < box["bottom"] <= tab.height), \
            f"{selector} is off the screen at {tab.window}"


def the_help_can_be_opened_on_a_phone(tab):
    for width, height in [(360, 640), (320, 568)]:
        for name in ["Little Gem", "Lollo Rosso", "Daily salad"]:
            tab.open(has_touch=True)
            tab.resize(width, height, text=24)
            tab.choose(name)
            expect_on_screen(tab, "header button")
            tab.tap("button[aria-label='How to play']")
            tab.wait_for("dialog[aria-label='How to play']")


# The widths of these limits in site/layout.css, in ems. They have to move when those do.
LIMITS = {"narrow dashboard": 16.25, "stacked stars": 18, "narrow toolbar": 22.5}


def each_window(tab):
    """Phones, the corners of what's supported, and the widths at which the styles change."""
    for text in [16, 18, 20, 24]:
        limits = [round(ems * text) for ems in LIMITS.values() if ems * text > 320]
        tall = [(width, 548) for width in [320, 360, 549] + limits]
        for width, height in tall + [(390, 800), (640, 360), (700, 600), (1280, 800)]:
            tab.resize(width, height, text)
            yield


def expect_apart(tab, selector):
    for a, b in itertools.combinations(tab.boxes(selector), 2):
        assert (a["right"] <= b["left"] or b["right"] <= a["left"]
                or a["bottom"] <= b["top"] or b["bottom"] <= a["top"]), \
            f"two of {selector} overlap at {tab.window}"


def both_bars_fit_with_any_text(tab):
    for has_touch in [False, True]:
        tab.open(has_touch)

        # These have the longest names, and the tally.
        for name in ["Butterhead", "Lollo Rosso", "Daily salad", "Banquet"]:
            tab.choose(name)
            for _ in each_window(tab):
                expect_on_screen(tab, "h1, header button, .advice, footer span")
                expect_apart(tab, "h1, header button, footer span")


def the_tallest_card_can_be_read_with_any_text(tab):
    tab.open(has_touch=True)
    tab.choose("Butterhead")

    # The page itself presses, as a busy machine might let the stripes go by.
    tab.ask("main", """new MutationObserver(() => {
        if (it.querySelector(".plumb.shaky")) it.querySelector("#drop").click()
    }).observe(it, { subtree: true, attributeFilter: ["class"] })""")
    tab.wait_for(".result")
    assert tab.ask("#verdict", "it.textContent") == ["One bite too many"]
    for _ in each_window(tab):
        expect_on_screen(tab, ".result")
        expect_apart(tab, ".result, header button")
        assert tab.ask(".result", "it.scrollWidth <= it.clientWidth") == [True], \
            f"the card is cut off at the side at {tab.window}"


def run(*tests):
    files = functools.partial(Files, directory=os.environ["SITE"])
    server = http.server.ThreadingHTTPServer(("127.0.0.1", 0), files)
    threading.Thread(target=server.serve_forever, daemon=True).start()

    names = ["chromium", "chromium-browser", "google-chrome", "chrome-headless-shell"]
    program = os.environ.get("CHROME_PATH") or next(filter(shutil.which, names), None)
    assert program, "Chromium isn't on the PATH"
    with tempfile.TemporaryDirectory(ignore_cleanup_errors=True) as profile:
        command = [program, "--headless", "--remote-debugging-pipe", f"--user-data-dir={profile}"]
        if os.geteuid() == 0:
            command.append("--no-sandbox")  # Chromium has none for root.

        # Its pipe has to be on descriptors 3 and 4.
        with subprocess.Popen(["sh", "-c", 'exec "$@" 3<&0 4>&1 >/dev/null 2>&1', "sh", *command],
                              stdin=subprocess.PIPE, stdout=subprocess.PIPE, bufsize=0) as chromium:
            try:
                tab = Tab(chromium, f"http://127.0.0.1:{server.server_port}/")
                for test in tests:
                    test(tab)
            finally:
                chromium.terminate()


run(
    the_help_can_be_opened_on_a_phone,
    both_bars_fit_with_any_text,
    the_tallest_card_can_be_read_with_any_text,
)
