#!/usr/bin/env python3
"""Fills Chromium's storage, and checks that a save that fails costs nothing that was saved.

A page test's full storage refuses every write. A real one still takes a write that deletes.
"""
import functools
import json
import signal
import sys

from driver.chromium import open_tab
from driver.player import Player

IN_TWO, IN_THREE = [0, 2, 1, -1], [-1, 1, 0, 0]


def fill_storage(player, room=0):
    player.read("""{
      let fits = 0;
      for (let more = 2 ** 22; more >= 1; more /= 2) {
        try { localStorage.filler = "x".repeat(fits + more); fits += more; } catch {}
      }
      localStorage.filler = "x".repeat(fits - %d);
    }""" % room)


def has_warned(player):
    return any("couldn't be saved" in text for text in player.texts("[role=alert]"))


def check_light_it(player):
    player.begin_afresh()
    player.hang("JAZZ", IN_TWO)
    fill_storage(player)
    player.press("Light it")
    assert has_warned(player)
    player.reopen("JAZZ")
    assert player.heights() == IN_TWO, "Light it lost the sign."


def check_play_again_with_room(player):
    player.begin_afresh("?night=1&word=JAZZ&hang=0,2,1,-1")
    fill_storage(player)
    player.press("Light it")
    assert has_warned(player)
    player.press("Dismiss")
    player.read('localStorage.removeItem("filler")')
    player.press("Play again")
    assert not any("be saved" in text for text in player.texts("body")), "It warned again."
    player.visit("?night=1")
    assert player.heights() == IN_TWO and player.texts(".open"), "Play again didn't save the sign."
    assert player.texts(".caption") == ["JAZZ Night 1 · 2 tubes"]


def check_last_run(player):
    player.begin_afresh()
    player.hang("JAZZ", IN_TWO)
    player.bend_until("1 run bare")
    fill_storage(player)
    player.make_a_move()
    assert has_warned(player) and player.texts(".caption .by-hand") == ["by hand"]
    player.reopen("JAZZ")
    assert player.heights() == IN_TWO, "The last run lost the sign."
    player.press("Bend it")
    assert player.texts(".progress small") == ["1 run bare"], "The last run lost the bending."


def saved(player):
    return player.read('JSON.stringify({ ...localStorage, filler: undefined })')


def restore(player, texts):
    player.read(f"{{ localStorage.clear(); Object.assign(localStorage, {texts}); }}")


@functools.cache
def found_in(player, texts):
    """The gallery, and JAZZ's heights and bending, on a visit to a browser that has saved this."""
    restore(player, texts)
    player.reopen("JAZZ")
    found = [player.texts(".caption"), player.heights()]
    player.press("Bend it")
    return found + player.texts(".progress small") + player.texts(".prompt")


def bent(player, heights, bare):
    player.hang("JAZZ", heights)
    player.bend_until(bare)


def lit(player, heights):
    player.hang("JAZZ", heights)
    player.press("Light it")


def pasts(player):
    """Yields each past as what the page loads with, and what's saved by the time that it acts."""

    def play(*steps):
        player.begin_afresh()
        for step, *arguments in steps:
            step(player, *arguments)
        return saved(player)

    nearly_done = play((bent, IN_TWO, "1 run bare"))
    for texts in [
        nearly_done,
        play((Player.hang, "JAZZ", IN_TWO)),
        play((lit, IN_THREE), (bent, IN_TWO, "3 runs bare")),
        play((bent, IN_TWO, "3 runs bare"), (Player.press, "Leave", "Light it")),
    ]:
        yield texts, texts
    yield nearly_done, play((bent, IN_THREE, "3 runs bare"))


# Lowering the J makes its height's text longer, and so does the link.
PLAYS = [
    ["light", "card", "away and back"],
    ["lower", "away and back"],
    ["move", "card"],
    ["link"],
]


def take(player, step):
    if step != "move" and player.texts(".progress"):
        player.press("Leave")
    match step:
        case "light":
            player.read('document.getElementById("light").click()')
        case "card":
            player.read('document.querySelector(".keepsake")?.click()')
        case "lower":
            player.press("Lower letter 1")
        case "move":
            player.make_a_move()
        case "link":
            player.visit("?night=1&word=JAZZ&hang=-1,1,0,-2")
        case "away and back":
            for arrow in ["after", "before"]:
                player.read(f"""document.querySelector('[aria-label="The night {arrow}"]').click()""")
    if player.texts("dialog"):
        player.press("Replace it")


def history(player, past, steps, room):
    """What's saved before these steps, and after each of them."""
    loaded, newest = past
    restore(player, loaded)
    player.reopen("JAZZ")
    player.press("Bend it")
    restore(player, newest)
    if room is not None:
        fill_storage(player, room)
    texts = [saved(player)]
    for step in steps:
        take(player, step)
        texts.append(saved(player))
    return texts


def check_any_step(player):
    """With little or no room, each step is saved as it is with plenty, or else costs nothing."""
    for number, past in enumerate(list(pasts(player))):
        for steps in PLAYS:
            wanted = [found_in(player, it) for it in history(player, past, steps, room=None)]
            for room in [0, 60]:
                found = [found_in(player, it) for it in history(player, past, steps, room)]
                for done, step in enumerate(steps, 1):
                    allowed = [found[done - 1], wanted[done]]
                    # If a card's sign isn't saved in the gallery, it's hung as unfinished work.
                    if step == "card":
                        allowed.append(found[done - 1][:1] + wanted[done][1:])
                    case = f"Past {number}, with room for {room}, after {steps[:done]}"
                    assert found[done] in allowed, f"{case}: {found[done]}"


signal.signal(signal.SIGALRM, lambda *_: sys.exit("Timed out."))
signal.alarm(300)
with open_tab() as tab:
    check_light_it(Player(tab))
    check_play_again_with_room(Player(tab))
    check_last_run(Player(tab))
    check_any_step(Player(tab))
