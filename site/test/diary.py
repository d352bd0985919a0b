#!/usr/bin/env python3
"""Watches chases on the built page, in windows of many sizes, and times what the diary keeps in view.

Each day has to begin with its heading. That, every talent's headline and a broken promise's mark
have to stay in view for a second.
"""
import random
import sys

sys.dont_write_bytecode = True
from support.chromium import open_site
from support.game import STOPPED_CLOCK, WATCH_DIARY, click

NEWS = ".day :is(h3, .golden strong, .breach)"
WINDOWS = [(320, 568), (390, 844), (568, 320), (844, 390), (800, 600), (1366, 768)]

# The first has five talents on one day, and the second breaks its promise on a day of seven cards.
CROWDED_GAMES = [
    ("Ballystill", [(691, 402, "shower"), (296, 354, "deluge"), (328, 636, "soak")]),
    ("The Wedding", [(196, 520, "deluge"), (246, 470, "shower"), (605, 521, "deluge")]),
]


# In a small window, a player has to scroll to what they press.
def press(tab, selector, *place):
    element = f"document.querySelector({selector!r})"
    tab.run(f"{element}.scrollIntoView({{block: 'center'}})")
    click(tab, element, *place)


def next_step(tab):
    return tab.run("document.querySelector('#next:enabled')?.textContent")


def watch(tab, story):
    sightings = tab.run(f"watchTheDiary({NEWS!r})")
    assert next_step(tab) == "Welcome them home", f"{story}: the chase never reached its last day"
    for seen in sightings:
        is_heading = seen["text"].startswith(("Setting out", "Day "))
        if seen["longest"] < 1000 or is_heading and not seen["atOnce"]:
            sys.exit(f"{story}: {seen['text']!r} was in view for {seen['longest']} ms: {seen}")
    return [seen["text"] for seen in sightings]


def play(tab, window, tale, rainbows):
    for selector in [".open-tale button", f'[aria-label="Open {tale}"]']:
        tab.run(f"document.querySelector({selector!r}).click()")
        tab.run("settle()")
    news = []
    for x, y, spell in rainbows:
        press(tab, "#scene", x / 1000, y / 660)
        press(tab, f'[aria-label^="A {spell}"]')
        if next_step(tab) != "Let it shine":
            continue
        press(tab, "#next")
        news += watch(tab, f"{window}, in {tale}, at ({x}, {y}) of {rainbows}")
        press(tab, "#next")
        press(tab, "#next")
        if next_step(tab) in ["Play again", "Try again"]:
            break
    return news


for seed, window in enumerate(WINDOWS):
    rng = random.Random(seed)
    drawn = [(rng.randint(200, 800), rng.randint(250, 600), "soak") for _ in range(3)]
    with open_site(STOPPED_CLOCK + WATCH_DIARY, *window) as tab:
        tab.run("settle()")
        talents, breach = (play(tab, window, *game) for game in CROWDED_GAMES)
        assert sum(text.endswith("finds a talent!") for text in talents) >= 5, talents
        assert any(text.startswith("Your promise is broken") for text in breach), breach
        play(tab, window, "Topsy-turvy", drawn)
