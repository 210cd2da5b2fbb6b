#!/usr/bin/env python3
"""Fills Chromium's storage, and checks that a save that fails costs nothing that was saved.

A page test's full storage refuses every write. A real one still takes a write that deletes.
"""
import signal
import sys

from driver.chromium import open_tab
from driver.player import Player

IN_TWO = [0, 2, 1, -1]


def fill_storage(player, room=0):
    player.read("""{
      let fits = 0;
      for (let more = 2 ** 22; more >= 1; more /= 2) {
        try { localStorage.filler = "x".repeat(fits + more); fits += more; } catch {}
      }
      localStorage.filler = "x".repeat(fits - %d);
    }""" % room)


def has_warned(player):
    return any("couldn't be saved" in text for text in player.texts("[role=alert]"))


def check_light_it(player):
    player.begin_afresh()
    player.hang("JAZZ", IN_TWO)
    fill_storage(player)
    player.press("Light it")
    assert has_warned(player)
    player.reopen("JAZZ")
    assert player.heights() == IN_TWO, "Light it lost the sign."


def check_last_run(player):
    player.begin_afresh()
    player.hang("JAZZ", IN_TWO)
    player.bend_until("1 run bare")
    fill_storage(player)
    player.make_a_move()
    assert has_warned(player) and player.texts(".caption .by-hand") == ["by hand"]
    player.reopen("JAZZ")
    assert player.heights() == IN_TWO, "The last run lost the sign."
    player.press("Bend it")
    assert player.texts(".progress small") == ["1 run bare"], "The last run lost the bending."


signal.signal(signal.SIGALRM, lambda *_: sys.exit("Timed out."))
signal.alarm(300)
with open_tab() as tab:
    check_light_it(Player(tab))
    check_last_run(Player(tab))
