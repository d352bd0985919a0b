#!/usr/bin/env python3
"""Loads the built page in windows of many sizes and zooms, and checks that the whole map is drawn.

Places are measured on the screen, as shares of the map's box, and not in the canvas's own pixels.
"""
import random
import sys

sys.dont_write_bytecode = True
from support.canvas import WHOLE_MAP, holds, look_at_the_map
from support.game import box_of, element, open_game, park, reload, texts

# The canvas has no fewer than 300 pixels across, and no more than 2,400.
WINDOWS = [(332, 700, 1), (331, 700, 1), (320, 568, 1), (960, 470, 0.667), (1920, 1080, 2)]
rng = random.Random(0)
WINDOWS += [(rng.randint(240, 1400), rng.randint(240, 900), rng.choice([0.25, 0.5, 1, 1.5])) for _ in range(10)]


def look(tab):
    frame = look_at_the_map(tab)
    box = box_of(tab, element("#scene"))
    assert abs(box["height"] - box["width"] * 0.66) < 1, f"the map is out of proportion: {box}"
    assert 0 <= box["left"] and box["right"] <= tab.run("innerWidth"), f"the map is too wide: {box}"

    signs = [words["plate"]["outline"] for words in frame["words"] if not words["text"].isalpha()]
    for name, boxes in [("signs", signs), ("faces", frame["faces"])]:
        shown = sum(holds(WHOLE_MAP, each) for each in boxes)
        assert shown == 10, f"{shown} {name} show"
    return frame["faces"]


def check(tab, usual_faces):
    for face, usual in zip(look(tab), usual_faces, strict=True):
        assert max(abs(a - b) for a, b in zip(face, usual)) < 3, f"a face is at {face}, and not {usual}"

    park(tab, 200, 600)
    x, y = look_at_the_map(tab)["pot"]
    assert abs(x - 200) < 6 and abs(y - 600) < 6, f"the pot of gold is at ({x}, {y})"
    assert texts(tab, ".notebook h2") == ["Fergal can see it"]


with open_game(1366, 768) as tab:
    usual_faces = look(tab)
    for width, height, ratio in WINDOWS:
        screen = dict(width=width, height=height, deviceScaleFactor=ratio, mobile=False)
        tab.call("Emulation.setDeviceMetricsOverride", **screen)
        reload(tab)
        try:
            check(tab, usual_faces)
        except AssertionError as error:
            sys.exit(f"{width} by {height}, at a pixel ratio of {ratio}: {error}")
