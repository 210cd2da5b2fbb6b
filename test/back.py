#!/usr/bin/env python3
"""Checks that a page that Back brings up loses none of the work that was saved since.

A page test loads the page afresh on Back, where a browser restores it as it was left.
"""
import signal
import sys

from driver.chromium import open_tab
from driver.player import Player

IN_TWO, IN_THREE = [0, 2, 1, -1], [-1, 1, 0, 0]


def check_light_it(player):
    player.begin_afresh("?night=1&word=JAZZ&hang=-1,1,0,0")
    player.visit("?night=1&word=JAZZ&hang=0,2,1,-1")
    player.go_back()
    assert player.heights() == IN_THREE
    player.press("Light it")
    player.reopen("JAZZ")
    assert player.heights() == IN_TWO, "Light it lost the better sign."


def check_play_again(player):
    player.begin_afresh()
    player.hang("JAZZ", IN_THREE)
    player.press("Light it")
    player.wait_until('!!document.querySelector(".open")')
    player.visit("?night=1&word=MURMUR&hang=2,-2,2,2,-2,2")
    player.hang("JAZZ", IN_TWO)
    player.go_back()
    player.press("JAZZ Night 1", "Keep my work", "Play again")
    player.reopen("JAZZ")
    assert player.heights() == IN_TWO, "Play again lost the work that was kept."


signal.signal(signal.SIGALRM, lambda *_: sys.exit("Timed out."))
signal.alarm(300)
with open_tab() as tab:
    check_light_it(Player(tab))
    check_play_again(Player(tab))
