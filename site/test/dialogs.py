#!/usr/bin/env python3
"""Closes every dialog in every way by a double click and a double tap, on the built page.

The second half has to leave the page just as the first did. A second later, the map takes a press
in the same place.
"""
import sys

sys.dont_write_bytecode = True
from support.game import box_of, button, click, element, open_game, pass_time, press, reach, reload, settle, texts

SAVE = """localStorage.ballystill = '{"plans":[{"end":{"x":714,"y":192},"spell":"shower"}]}';"""

# The buttons that open each dialog, and those that close it.
DIALOGS = [
    (["Quill, teacher"], ["Close"]),
    (["Quill, teacher", "Read the tea leaves for a hint"], ["Show me"]),
    (["How it works"], ["Close"]),
    (["Tales"], ["Close", "Open Before the Fair", "Open The Wedding", "Open Ballystill"]),
    (["Start over"], ["Cancel", "Wipe it"]),
]

# A press outside a dialog closes it too, with any of these beneath.
BENEATH = "#scene, h1, .tools button, .villagers li:first-child, [role=tab], .spells button, #next"

ALL_THAT_SHOWS = """({
  words: document.body.innerText,
  chosen: [...document.querySelectorAll('[aria-pressed=true], [aria-selected=true]')].map(each => each.textContent),
  focus: document.activeElement.cloneNode().outerHTML,
  selection: String(getSelection()),
  scrolled: scrollY,
  saved: {...localStorage},
})"""


def is_dialog_open(tab):
    return tab.run("!!document.querySelector('dialog[open]')")


def open_dialog(tab, openers):
    pass_time(tab, 1000)
    press(tab, *openers)

    # Every dialog is tried over the top of the page, and well after the presses that opened it.
    tab.run("scrollTo(0, 0)")
    pass_time(tab, 1000)
    assert is_dialog_open(tab), openers


# A finger doesn't come down twice in just the same place. The browser counts taps by their times.
def tap(tab, x, y, count):
    when = tab.run("(performance.timeOrigin + performance.now()) / 1000")
    finger = dict(x=x, y=y + 20 * (count - 1))

    # On a slow machine, waiting for the first reply could make a long press of it.
    tab.send("Input.dispatchTouchEvent", type="touchStart", touchPoints=[finger], timestamp=when)
    tab.call("Input.dispatchTouchEvent", type="touchEnd", touchPoints=[], timestamp=when)
    settle(tab)


def close_twice(tab, gesture, x, y, story):
    gesture(tab, x, y, 1)
    assert not is_dialog_open(tab), f"{story} didn't close it"
    pass_time(tab, 250)
    after_one = tab.run(ALL_THAT_SHOWS)
    gesture(tab, x, y, 2)
    changed = [part for part, now in tab.run(ALL_THAT_SHOWS).items() if now != after_one[part]]
    if changed:
        sys.exit(f"{story}: the second {gesture.__name__} changed the page's {' and '.join(changed)}")


def places_outside(tab):
    boxes = f"[...document.querySelectorAll({BENEATH!r})].map(each => each.getBoundingClientRect().toJSON())"
    dialog = box_of(tab, element("dialog[open]"))
    places = [(box["left"] + 10, box["top"] + box["height"] / 2) for box in tab.run(boxes)]
    height = tab.run("innerHeight")
    return [
        (x, y)
        for x, y in places
        if 0 < y < height - 20
        and not (dialog["left"] - 20 < x < dialog["right"] + 20 and dialog["top"] - 20 < y < dialog["bottom"] + 20)
    ]


def check_dialogs(tab, gesture):
    # Start over needs an answer, so it can't be closed from outside.
    for openers, _ in DIALOGS[:-1]:
        open_dialog(tab, openers)
        for number, (x, y) in enumerate(places_outside(tab)):
            if number > 0:
                open_dialog(tab, openers)
            close_twice(tab, gesture, x, y, f"{openers}, then outside at ({x:.0f}, {y:.0f})")
        if is_dialog_open(tab):
            press(tab, "Close")

    for openers, closers in DIALOGS:
        for name in closers:
            open_dialog(tab, openers)
            x, y = reach(tab, button(name))
            close_twice(tab, gesture, x, y, f"{openers}, then {name}")


def check_later_press(tab, gesture):
    tab.run("scrollTo(0, 0)")
    box = box_of(tab, element("#scene"))
    x, y = box["x"] + box["width"] * 0.02, box["y"] + box["height"] * 0.3
    open_dialog(tab, ["How it works"])
    close_twice(tab, gesture, x, y, "the help, then outside by the sheep")
    pass_time(tab, 750)
    gesture(tab, x, y, 1)
    assert texts(tab, ".notebook h2") == ["Oona can see it"]


for width, height, gesture in [(1366, 768, click), (390, 844, click), (390, 844, tap), (1024, 768, tap)]:
    with open_game(width, height, has_motion=True) as tab:
        tab.call("Emulation.setTouchEmulationEnabled", enabled=gesture is tap)
        tab.run(SAVE)
        reload(tab)
        check_dialogs(tab, gesture)
        check_later_press(tab, gesture)
