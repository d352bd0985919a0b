#!/usr/bin/env python3
"""Wins one tale and loses another on the built page, and reads the colors of their lines in the book.

A page test can see which line is marked as lost, but not what the styles make of that.
"""
import re
import sys

sys.dont_write_bytecode = True
from support.game import element, open_game, open_tale, play_to_homecoming, press


def progress(tab, tale):
    line = element(f".tale-{tale} .progress")
    red, green, _ = map(int, re.findall(r"\d+", tab.run(f"getComputedStyle({line}).color")))
    return tab.run(f"{line}.textContent"), "red" if red > green else "green"


with open_game(1366, 768) as tab:
    for x, y, spell in [(730, 300, "soak"), (260, 560, "soak"), (150, 210, "shower")]:
        play_to_homecoming(tab, x, y, spell)
        press(tab, "Carry on")
    open_tale(tab, "Bread and Iron")
    play_to_homecoming(tab, 440, 410, "shower")
    press(tab, "Tales")
    lines = [progress(tab, "ballystill"), progress(tab, "bread_and_iron")]
    assert lines == [("Won with 3 rainbows", "green"), ("Lost, by a broken promise", "red")], lines
