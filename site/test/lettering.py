#!/usr/bin/env python3
"""Plays random rainbows on the built page, and checks that every word and face on the map can be seen.

The notebook and the row of villagers say how many name tags and speech bubbles there should be.
"""
import itertools
import math
import random
import sys

sys.dont_write_bytecode = True
from support.canvas import BUBBLE, WHOLE_MAP, check_nothing_is_covered, holds, look_at_the_map, overlap
from support.game import SPELL_DAYS, choose_spell, open_game, open_tale, play_to_homecoming, take, texts

TAG_INK = "#fdf8e9"


def count_speakers(tab):
    if texts(tab, ".next") == ["Carry on"]:
        return len(set(texts(tab, "q .sr-only")))
    news = [line.split(" ", 1) for line in texts(tab, ".day:last-child strong") if " " in line]
    speakers = {who for who, what in news if what in ["steps in", "finds a talent!"]}
    has_a_leader = texts(tab, ".day h3") == ["Setting out"]
    return len(speakers) + has_a_leader


def check_lettering(tab):
    frame = look_at_the_map(tab)
    written = frame["words"]
    check_nothing_is_covered(written)
    check_faces(frame)
    for words in written:
        assert holds(WHOLE_MAP, words["plate"]["outline"]), f"off the map: {words}"

    badges = dict(zip(texts(tab, ".villagers strong"), texts(tab, ".villagers small"), strict=True))
    idle = [name for name, badge in badges.items() if badge in ["idle", "pining"]]
    tags = [words["text"] for words in written if words["ink"] == TAG_INK and words["text"] in badges]
    assert tags == idle, f"{tags} have name tags, but {idle} are idle"
    bubbles = [words["text"] for words in written if words["plate"]["color"] == BUBBLE]
    assert len(bubbles) == count_speakers(tab), f"the wrong number of speech bubbles: {bubbles}"
    if texts(tab, ".next") == ["Carry on"]:
        check_topics(tab, bubbles, list(badges))


def is_in_triangle(x, y, corners):
    sides = zip(corners, corners[1:] + corners[:1])
    return len({(bx - ax) * (y - ay) > (by - ay) * (x - ax) for (ax, ay), (bx, by) in sides}) == 1


def speech(frame):
    bubbles = [words for words in frame["words"] if words["plate"]["color"] == BUBBLE]
    return zip(bubbles, frame["tails"], strict=True)


# There's room in all of these games, so no bubble or tail is on a face. Each tail ends just over one.
def check_faces(frame):
    assert len(frame["faces"]) == 10, f"{len(frame['faces'])} faces were seen"
    for bubble, tail in speech(frame):
        for face in frame["faces"]:
            assert not overlap(bubble["plate"]["outline"], face), f"{bubble['text']!r} hides a face"
            left, top, right, bottom = map(round, face)
            points = itertools.product(range(left + 1, right, 2), range(top + 1, bottom, 2))
            assert not any(is_in_triangle(*point, tail) for point in points), f"{tail} hides a face"
        crowns = [((left + right) / 2, top) for left, top, right, _ in frame["faces"]]
        assert any(math.dist(tail[2], crown) < 9 for crown in crowns), f"{tail} points at nobody"


# Each speaker's bubble begins with the duty of their first reunion, or on a phone with its emblem.
def check_topics(tab, bubbles, villagers):
    topics = {}
    for number, duty in enumerate(texts(tab, ".reunion > small"), 1):
        for speaker in texts(tab, f".reunion:nth-of-type({number}) .sr-only"):
            topics.setdefault(speaker.rstrip(": "), duty)
    is_phone = tab.run("innerWidth") < 540
    for bubble, duty in zip(bubbles, [topics[who] for who in villagers if who in topics], strict=True):
        start = f"{duty.split()[0]} " if is_phone else f"{duty}? "
        assert bubble.startswith(start), f"{bubble!r} should be about {duty}"


def check_a_rainbow(tab, rng, story):
    while True:
        step = f"park {rng.randint(20, 980)} {rng.randint(150, 645)}"
        take(tab, step)
        if texts(tab, ".watching"):
            break
    spell = rng.choice(list(SPELL_DAYS))
    choose_spell(tab, spell)
    days = [f"Day {n + 1}" for n in range(SPELL_DAYS[spell])]
    story.append(f"{step} for {len(days)} days")
    for step in ["Let it shine", *days, "Welcome them home", "Carry on"]:
        take(tab, step)
        try:
            check_lettering(tab)
        except AssertionError as error:
            sys.exit(f"{tab.run('innerWidth')} pixels wide, at {step!r} of {story}: {error}")


GAMES = [(1280, "Ballystill"), (390, "Ballystill"), (320, "Ballystill"), (390, "The Wedding")]

for seed, (width, tale) in enumerate(GAMES):
    rng, story = random.Random(seed), []
    with open_game(width) as tab:
        open_tale(tab, tale)
        while len(story) < 6 and texts(tab, ".next") == ["Let it shine"]:
            check_a_rainbow(tab, rng, story)

# Tom comes home idle, to his haunt at (236, 296), and Oona's face is level with his bubble.
with open_game(1366, 768) as tab:
    play_to_homecoming(tab, 500, 380, "deluge")
    check_lettering(tab)
    tips = {bubble["text"]: tail[2] for bubble, tail in speech(look_at_the_map(tab))}
    assert math.dist(tips["🕊️ Peacemaker? I don't miss it."], (236, 239)) < 1, tips
