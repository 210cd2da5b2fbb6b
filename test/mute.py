#!/usr/bin/env python3
"""Records the built page's sound in Chromium, and checks what muting does to it.

A page test can't hear anything, so this drives the browser itself. studio.js does the recording.
"""
import array
import base64
import contextlib
import functools
import http.server
import json
import os
import pathlib
import shutil
import signal
import subprocess
import sys
import tempfile
import threading

RATE = 16000
FRAME = 0.016
STUDIO = (pathlib.Path(__file__).parent / "mute" / "studio.js").read_text()


class QuietHandler(http.server.SimpleHTTPRequestHandler):
    def log_message(self, *_):
        pass


class Tab:
    """Speaks the DevTools protocol to Chromium, over its standard input and output."""

    def __init__(self, browser, url):
        self.browser, self.url = browser, url
        self.unread, self.last_id, self.session = b"", 0, {}
        target = self.call("Target.createTarget", url="about:blank")
        self.session = self.call("Target.attachToTarget", flatten=True, **target)
        self.call("Page.enable")
        source = f"const rate = {RATE}, frame = {FRAME};{STUDIO}"
        self.call("Page.addScriptToEvaluateOnNewDocument", source=source)

    def send(self, method, **params):
        self.last_id += 1
        message = {"id": self.last_id, "method": method, "params": params, **self.session}
        self.browser.stdin.write(json.dumps(message).encode() + b"\0")
        self.browser.stdin.flush()

    def wait_for(self, key, value):
        while True:
            while b"\0" not in self.unread:
                self.unread += self.browser.stdout.read1() or sys.exit("Chromium has gone.")
            text, self.unread = self.unread.split(b"\0", 1)
            if (message := json.loads(text)).get(key) == value:
                return message

    def call(self, method, **params):
        self.send(method, **params)
        return self.wait_for("id", self.last_id)["result"]

    def record(self, *steps):
        """Lights JAZZ, and takes each (time, step) as its solo plays."""
        self.send("Page.navigate", url=self.url)
        self.wait_for("method", "Page.loadEventFired")
        expression = f"record({json.dumps(steps)})"
        reply = self.call(
            "Runtime.evaluate", expression=expression, awaitPromise=True, returnByValue=True
        )
        assert "exceptionDetails" not in reply, reply
        take = reply["result"]["value"]
        return {**take, "sound": array.array("f", base64.b64decode(take["sound"]))}


@contextlib.contextmanager
def open_tab():
    names = [os.environ.get("CHROME"), os.environ.get("CHROME_PATH"), "chromium", "google-chrome"]
    chromium = next((name for name in names if name and shutil.which(name)), None)
    assert chromium, "This needs Chromium, on PATH or at CHROME_PATH."
    handler = functools.partial(QuietHandler, directory=os.environ["SITE"])
    server = http.server.ThreadingHTTPServer(("127.0.0.1", 0), handler)
    threading.Thread(target=server.serve_forever, daemon=True).start()
    with tempfile.TemporaryDirectory(ignore_cleanup_errors=True) as profile:
        # Chromium wants its pipe on descriptors 3 and 4. It only ever loads this page.
        flags = ["--headless", "--no-sandbox", "--remote-debugging-pipe", f"--user-data-dir={profile}"]
        command = ["sh", "-c", 'exec "$@" 3<&0 4>&1 >/dev/null 2>&1', "sh", chromium, *flags]
        with subprocess.Popen(command, stdin=subprocess.PIPE, stdout=subprocess.PIPE) as browser:
            try:
                yield Tab(browser, f"http://127.0.0.1:{server.server_port}/")
            finally:
                browser.terminate()


def between(take, start, end=None):
    return take["sound"][round(start * RATE) : end and round(end * RATE)]


def peak(samples):
    return max(map(abs, samples), default=0)


def check_last_note(tab, whole):
    off = whole["notes"][-1] + 0.16
    assert peak(between(whole, off + 0.1)) > 0.05, "The last note doesn't ring on when left alone."
    for steps in [[(off, "off")], [(off, "off"), (off + FRAME, "on")]]:
        take = tab.record(*steps)
        assert peak(between(take, off + 0.1)) == 0, f"{steps}: the last note rings on."
        assert take["litAt"] == whole["litAt"], f"{steps}: the sign didn't light on time."


def check_any_moment(tab, whole, off, how, pause):
    """A muted solo is the whole one, faded out and then left out up to the first note after `on`."""
    on = off + pause
    take = tab.record((off, how), (on, "on"))
    case = f"{how} at {off:.3f} s, on at {on:.3f} s"
    resumes = next((note for note in whole["notes"] if note > on - FRAME / 2), None)

    def is_as_whole(start, end=None):
        pairs = zip(between(take, start, end), between(whole, start, end))
        return peak(heard - full for heard, full in pairs) < 1e-4

    assert is_as_whole(0, off), f"{case}: the sound changed before it was turned off."
    assert peak(between(take, off + 0.1, resumes)) == 0, f"{case}: it isn't silent."
    assert take["litAt"] == whole["litAt"], f"{case}: the sign didn't light on time."
    if resumes:
        # The note before it would have taken 0.1 s to die away.
        assert is_as_whole(resumes + 0.1), f"{case}: it doesn't resume with the next note."

    # A click is a jump in the volume, so no millisecond may take a fifth of it.
    ringing = tab.record((off, "drop later notes"))
    fading = (off - FRAME, min(off + 0.1, resumes or off + 0.1))
    pairs = enumerate(zip(between(take, *fading), between(ringing, *fading)))
    volumes = [(at, heard / full) for at, (heard, full) in pairs if abs(full) > 0.005]
    for (at, volume), (next_at, next_volume) in zip(volumes, volumes[1:]):
        assert abs(next_volume - volume) < 0.2 * (next_at - at) * 1000 / RATE, f"{case}: a click."


signal.signal(signal.SIGALRM, lambda *_: sys.exit("Timed out."))
signal.alarm(300)
with open_tab() as tab:
    whole = tab.record()
    assert whole["litAt"], "The sign never lit."
    check_last_note(tab, whole)

    # These fall in attacks, in held notes, in the rest between tubes and in the last note.
    for number, frames in enumerate(range(2, 370, 9)):
        how = ["off", "off in another tab"][number % 2]
        check_any_moment(tab, whole, frames * FRAME, how, pause=[0, 1, 40][number % 3] * FRAME)
