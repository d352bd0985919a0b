#!/usr/bin/env python3
"""Plays a whole game on the built page, and reads every sign on the map at every step.

A page test can only read a canvas's pixels, so this script watches what the page writes on it.
"""
import sys

sys.dont_write_bytecode = True
from support.canvas import BUBBLE, WHOLE_MAP, check_nothing_is_covered, holds, look_at_the_map
from support.game import open_game, take

# Each duty's emblem, and where on the map it's done.
DUTIES = {
    "Baker": ("🍞", 255, 405),
    "Peacemaker": ("🕊️", 495, 405),
    "Family tyrant": ("👑", 600, 220),
    "Publican": ("🍺", 735, 405),
    "Shepherd": ("🐑", 105, 230),
    "Teacher": ("📚", 860, 240),
    "Bell-ringer": ("🔔", 345, 220),
    "Fiddler": ("🎻", 630, 580),
    "Postie": ("✉️", 375, 580),
    "Smith": ("🔨", 105, 560),
}

# The colors of a plate and of its letters.
PLAIN, GOLD, RED = ("#fdf8e9", "#33291f"), ("#ffd75e", "#33291f"), ("#b3362b", "#ffffff")

# Each step, and then the signs in the order above, worked out by hand from the README's rules.
# A star is a gold sign, and a dash is a neglected duty.
WINNING_GAME = """
park 730 300      | Bridie Tom     Gran   Declan  Oona   Quill   Mossie Tadhg  Mossie Fergal
Let it shine      | Bridie Tom     Nuala  Mossie  Oona   Quill   Mossie Tadhg  Mossie Fergal
Day 1             | Bridie Tom     Nuala  Mossie  Oona   Quill   Mossie Tadhg  Mossie Fergal
Day 2             | Bridie Tom     Nuala* Mossie* Oona   Quill   Tadhg  Tadhg  Oona   Fergal
Day 3             | Bridie Tom     Nuala* Mossie* Oona   Quill   Tadhg  Tadhg  Oona   Fergal
Day 4             | Bridie Tom     Nuala* Mossie* Fergal Quill   Tadhg* Quill  Oona*  Fergal
Welcome them home | Bridie Tom     Nuala* Mossie* Fergal Quill   Tadhg* Quill  Oona*  Fergal
Carry on          | Bridie Tom     Nuala* Mossie* Fergal Quill   Tadhg* Quill  Oona*  Fergal
park 260 560      | Bridie Tom     Nuala* Mossie* Fergal Quill   Tadhg* Quill  Oona*  Fergal
Let it shine      | Tom    Tom     Nuala* Mossie* Gran   Quill   Tadhg* Quill  Oona*  Declan
Day 1             | Tom    Tom     Nuala* Mossie* Gran   Quill   Tadhg* Quill  Oona*  Declan
Day 2             | Tom*   Declan  Nuala* Mossie* Gran*  -       Tadhg* Quill* Oona*  Declan
Skip ahead        | Tom*   Declan* Nuala* Mossie* Gran*  -       Tadhg* Quill* Oona*  -
Welcome them home | Tom*   Declan* Nuala* Mossie* Gran*  Fergal  Tadhg* Quill* Oona*  Bridie
Carry on          | Tom*   Declan* Nuala* Mossie* Gran*  Fergal  Tadhg* Quill* Oona*  Bridie
park 150 210      | Tom*   Declan* Nuala* Mossie* Gran*  Fergal  Tadhg* Quill* Oona*  Bridie
Let it shine      | Tom*   Declan* Nuala* Mossie* Fergal Fergal  Tadhg* Quill* Oona*  Bridie
Skip ahead        | Tom*   Declan* Nuala* Mossie* -      Fergal* Tadhg* Quill* Oona*  Bridie*
Welcome them home | Tom*   Declan* Nuala* Mossie* Gran*  Fergal* Tadhg* Quill* Oona*  Bridie*
Carry on          | Tom*   Declan* Nuala* Mossie* Gran*  Fergal* Tadhg* Quill* Oona*  Bridie*
Undo              | Tom*   Declan* Nuala* Mossie* Gran*  Fergal  Tadhg* Quill* Oona*  Bridie
"""

# Quill comes home idle, and on a phone the school's sign is just above his head.
CROWDED_HOMECOMING = """
park 728 334      | Bridie Tom     Gran   Declan  Oona   Quill   Mossie Tadhg  Mossie Fergal
Let it shine      | Bridie Mossie  Nuala  Declan  Oona   Fergal  Mossie Tadhg  Mossie Fergal
Skip ahead        | Bridie Mossie  Nuala* Declan  Oona   Fergal* Mossie Tadhg  Mossie -
Welcome them home | Bridie Mossie  Nuala* Declan  Oona   Fergal* Mossie Tadhg  Mossie -
"""


def check_signs(written, holders, is_phone):
    written = [words for words in written if words["plate"]["color"] != BUBBLE]
    for (title, (emblem, x, y)), holder in zip(DUTIES.items(), holders, strict=True):
        signs = [words for words in written if words["text"].startswith(emblem)]
        assert len(signs) == 1, f"{title} has {len(signs)} signs"
        sign, plate = signs[0], signs[0]["plate"]

        name = "neglected" if holder == "-" else holder.rstrip("*")
        text = f"{emblem} {name}" if is_phone else f"{emblem} {title} · {name}"
        assert sign["text"] == text, f"a sign says {sign['text']!r}, and not {text!r}"
        colors = RED if holder == "-" else GOLD if holder.endswith("*") else PLAIN
        assert (plate["color"], sign["ink"]) == colors, f"the wrong colors: {sign}"

        left, top, right, _ = plate["outline"]
        assert left < x < right and y < top < y + 50, f"not below its workplace: {sign}"
        assert holds(plate["outline"], sign["bounds"]), f"off its plate: {sign}"
        assert holds(WHOLE_MAP, plate["outline"]), f"off the map: {sign}"


def check_game(game, width, is_phone):
    with open_game(width) as tab:
        for number, line in enumerate(game.strip().splitlines(), 1):
            step, holders = (part.strip() for part in line.split("|"))
            take(tab, step)
            written = look_at_the_map(tab)["words"]
            try:
                check_signs(written, holders.split(), is_phone)
                check_nothing_is_covered(written)
                if step.startswith("Day"):
                    assert step in [words["text"] for words in written], "it's another day"
            except AssertionError as error:
                sys.exit(f"{width} pixels wide, after step {number} ({step}): {error}")


for game in [WINNING_GAME, CROWDED_HOMECOMING]:
    check_game(game, 1280, is_phone=False)
    check_game(game, 390, is_phone=True)
