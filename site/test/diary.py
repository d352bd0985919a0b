#!/usr/bin/env python3
"""Watches chases on the built page, in windows of many sizes, and times what the diary keeps in view.

Each day has to begin with its heading. That, every talent's headline and a broken promise's mark
have to stay in view for a second.
"""
import random
import sys

sys.dont_write_bytecode = True
from support.game import choose_spell, next_step, open_game, open_tale, park, press

NEWS = ".day :is(h3, .golden strong, .breach)"
WINDOWS = [(320, 568), (390, 844), (568, 320), (844, 390), (800, 600), (1366, 768)]

# The first has five talents on one day, and the second breaks its promise on a day of seven cards.
CROWDED_GAMES = [
    ("Ballystill", [(691, 402, "shower"), (296, 354, "deluge"), (328, 636, "soak")]),
    ("The Wedding", [(196, 520, "deluge"), (246, 470, "shower"), (605, 521, "deluge")]),
]


def watch_chase(tab, story):
    sightings = tab.run(f"watchTheDiary({NEWS!r})")
    assert next_step(tab) == "Welcome them home", f"{story}: the chase never reached its last day"
    for seen in sightings:
        is_heading = seen["text"].startswith(("Setting out", "Day "))
        if seen["longest"] < 1000 or is_heading and not seen["atOnce"]:
            sys.exit(f"{story}: {seen['text']!r} was in view for {seen['longest']} ms: {seen}")
    return [seen["text"] for seen in sightings]


def watch_tale(tab, window, tale, rainbows):
    open_tale(tab, tale)
    news = []
    for x, y, spell in rainbows:
        park(tab, x, y)
        choose_spell(tab, spell)
        if next_step(tab) != "Let it shine":
            continue
        press(tab, "Let it shine")
        news += watch_chase(tab, f"{window}, in {tale}, at ({x}, {y}) of {rainbows}")
        press(tab, "Welcome them home", "Carry on")
        if next_step(tab) in ["Play again", "Try again"]:
            break
    return news


for seed, window in enumerate(WINDOWS):
    rng = random.Random(seed)
    drawn = [(rng.randint(200, 800), rng.randint(250, 600), "soak") for _ in range(3)]
    with open_game(*window, has_motion=True) as tab:
        talents, breach = (watch_tale(tab, window, *game) for game in CROWDED_GAMES)
        assert sum(text.endswith("finds a talent!") for text in talents) >= 5, talents
        assert any(text.startswith("Your promise is broken") for text in breach), breach
        watch_tale(tab, window, "Topsy-turvy", drawn)
