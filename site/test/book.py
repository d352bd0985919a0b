#!/usr/bin/env python3
"""Wins one tale and loses another on the built page, and reads the colors of their lines in the book.

A page test can see which line is marked as lost, but not what the styles make of that.
"""
import re
import sys

sys.dont_write_bytecode = True
from support.game import open_game, open_tale, play, take


def progress(tab, tale):
    line = f"document.querySelector('.tale-{tale} .progress')"
    red, green, _ = map(int, re.findall(r"\d+", tab.run(f"getComputedStyle({line}).color")))
    return tab.run(f"{line}.textContent"), "red" if red > green else "green"


with open_game(1366, 768) as tab:
    for x, y, spell in [(730, 300, "soak"), (260, 560, "soak"), (150, 210, "shower")]:
        play(tab, x, y, spell)
        take(tab, "Carry on")
    open_tale(tab, "Bread and Iron")
    play(tab, 440, 410, "shower")
    take(tab, "Tales")
    lines = [progress(tab, "ballystill"), progress(tab, "bread_and_iron")]
    assert lines == [("Won with 3 rainbows", "green"), ("Lost, by a broken promise", "red")], lines
