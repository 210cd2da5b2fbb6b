#!/usr/bin/env python3
"""Records the built page's sound in Chromium, and checks what muting does to it.

A page test can't hear anything, so this drives the browser itself. studio.js does the recording.
"""
import array
import base64
import json
import pathlib
import signal
import sys

from driver.chromium import open_tab

RATE = 16000
FRAME = 0.016
STUDIO = (pathlib.Path(__file__).parent / "mute" / "studio.js").read_text()


def record(tab, *steps):
    """Lights JAZZ, and takes each (time, step) as its solo plays."""
    tab.visit()
    take = tab.evaluate(f"record({json.dumps(steps)})")
    return {**take, "sound": array.array("f", base64.b64decode(take["sound"]))}


def between(take, start, end=None):
    return take["sound"][round(start * RATE) : end and round(end * RATE)]


def peak(samples):
    return max(map(abs, samples), default=0)


def check_last_note(tab, whole):
    off = whole["notes"][-1] + 0.16
    assert peak(between(whole, off + 0.1)) > 0.05, "The last note doesn't ring on when left alone."
    for steps in [[(off, "off")], [(off, "off"), (off + FRAME, "on")]]:
        take = record(tab, *steps)
        assert peak(between(take, off + 0.1)) == 0, f"{steps}: the last note rings on."
        assert take["litAt"] == whole["litAt"], f"{steps}: the sign didn't light on time."


def check_any_moment(tab, whole, off, how, pause):
    """A muted solo is the whole one, faded out and then left out up to the first note after `on`."""
    on = off + pause
    take = record(tab, (off, how), (on, "on"))
    case = f"{how} at {off:.3f} s, on at {on:.3f} s"
    resumes = next((note for note in whole["notes"] if note > on - FRAME / 2), None)

    def is_as_whole(start, end=None):
        pairs = zip(between(take, start, end), between(whole, start, end))
        return peak(heard - full for heard, full in pairs) < 1e-4

    assert is_as_whole(0, off), f"{case}: the sound changed before it was turned off."
    assert peak(between(take, off + 0.1, resumes)) == 0, f"{case}: it isn't silent."
    assert take["litAt"] == whole["litAt"], f"{case}: the sign didn't light on time."
    if resumes:
        # The note before it would have taken 0.1 s to die away.
        assert is_as_whole(resumes + 0.1), f"{case}: it doesn't resume with the next note."

    # A click is a jump in the volume, so no millisecond may take a fifth of it.
    ringing = record(tab, (off, "drop later notes"))
    fading = (off - FRAME, min(off + 0.1, resumes or off + 0.1))
    pairs = enumerate(zip(between(take, *fading), between(ringing, *fading)))
    volumes = [(at, heard / full) for at, (heard, full) in pairs if abs(full) > 0.005]
    for (at, volume), (next_at, next_volume) in zip(volumes, volumes[1:]):
        assert abs(next_volume - volume) < 0.2 * (next_at - at) * 1000 / RATE, f"{case}: a click."


signal.signal(signal.SIGALRM, lambda *_: sys.exit("Timed out."))
signal.alarm(300)
with open_tab() as tab:
    source = f"const rate = {RATE}, frame = {FRAME};{STUDIO}"
    tab.call("Page.addScriptToEvaluateOnNewDocument", source=source)
    whole = record(tab)
    assert whole["litAt"], "The sign never lit."
    check_last_note(tab, whole)

    # These fall in attacks, in held notes, in the rest between tubes and in the last note.
    for number, frames in enumerate(range(2, 370, 9)):
        how = ["off", "off in another tab"][number % 2]
        check_any_moment(tab, whole, frames * FRAME, how, pause=[0, 1, 40][number % 3] * FRAME)
