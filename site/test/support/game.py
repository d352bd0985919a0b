"""Plays the built game, and reads what's written on its map."""
import contextlib
import itertools
import pathlib

from .chromium import open_site

WATCH_CANVAS, STOPPED_CLOCK, WATCH_DIARY = (
    (pathlib.Path(__file__).parent / name).read_text()
    for name in ["watch_canvas.js", "stopped_clock.js", "watch_diary.js"]
)

# The color of a speech bubble's plate.
BUBBLE = "#ffffff"


@contextlib.contextmanager
def open_game(width, height=900):
    with open_site(STOPPED_CLOCK + WATCH_CANVAS, width, height) as tab:
        # Everyone is then drawn where they belong, and not wherever they've walked to so far.
        stillness = {"name": "prefers-reduced-motion", "value": "reduce"}
        tab.call("Emulation.setEmulatedMedia", features=[stillness])
        tab.run("settle()")
        yield tab


def click(tab, element, across=0.5, down=0.5):
    box = tab.run(f"{element}.getBoundingClientRect().toJSON()")
    place = dict(x=box["x"] + box["width"] * across, y=box["y"] + box["height"] * down)
    for kind in ["mousePressed", "mouseReleased"]:
        tab.call("Input.dispatchMouseEvent", type=kind, button="left", clickCount=1, **place)
    tab.run("settle()")


def end_the_day(tab):
    days_shown = "document.querySelectorAll('.day').length"
    today = tab.run(days_shown)
    while tab.run(days_shown) == today:
        assert tab.run("untilNextTimer() < Infinity"), "the day never ends"
        tab.run("passTime(untilNextTimer())")


def take(tab, step):
    match step.split():
        case ["park", x, y]:
            click(tab, "document.querySelector('#scene')", int(x) / 1000, int(y) / 660)
        case ["Day", _]:
            end_the_day(tab)
        case _:
            buttons = "[...document.querySelectorAll('button')]"
            click(tab, f"{buttons}.find(button => button.textContent == {step!r})")


def open_tale(tab, title):
    take(tab, "Tales")
    tab.run(f"document.querySelector('[aria-label=\"Open {title}\"]').click()")
    tab.run("settle()")


# Plays one rainbow as far as the homecoming.
def play(tab, x, y, spell):
    take(tab, f"park {x} {y}")
    click(tab, f"document.querySelector('[aria-label^=\"A {spell}\"]')")
    for step in ["Let it shine", "Skip ahead", "Welcome them home"]:
        take(tab, step)


# A box is its left, top, right and bottom, in the map's units.
def holds(outer, inner):
    return all(outer[i] <= inner[i] and inner[i + 2] <= outer[i + 2] for i in (0, 1))


def overlap(a, b):
    return all(a[i] < b[i + 2] and b[i] < a[i + 2] for i in (0, 1))


def check_nothing_is_covered(written):
    for earlier, later in itertools.combinations(written, 2):
        is_covered = overlap(later["plate"]["outline"], earlier["bounds"])
        assert not is_covered, f"{later['text']!r} covers {earlier['text']!r}"
