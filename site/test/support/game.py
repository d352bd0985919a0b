"""Plays the built game. Each step waits for the page to answer, and time passes only when asked to."""
import contextlib
import pathlib

from .chromium import open_site

FIRST_SCRIPT = "".join(
    (pathlib.Path(__file__).parent / name).read_text()
    for name in ["stopped_clock.js", "watch_canvas.js", "watch_diary.js"]
)

SPELL_DAYS = {"shower": 2, "soak": 4, "deluge": 6}


@contextlib.contextmanager
def open_game(width, height=900, has_motion=False):
    """Without motion, everyone is drawn where they belong, and not wherever they've walked to so far."""
    with open_site(FIRST_SCRIPT, width, height) as tab:
        motion = {"name": "prefers-reduced-motion", "value": "no-preference" if has_motion else "reduce"}
        tab.call("Emulation.setEmulatedMedia", features=[motion])
        settle(tab)
        yield tab


def reload(tab):
    tab.visit(tab.run("location.href"))
    settle(tab)


def settle(tab):
    tab.run("settle()")


def pass_time(tab, milliseconds):
    tab.run(f"passTime({milliseconds})")


def texts(tab, selector):
    return tab.run(f"[...document.querySelectorAll({selector!r})].map(each => each.textContent)")


# These two give JavaScript for an element. A dialog's buttons come after those that it covers.
def element(selector):
    return f"document.querySelector({selector!r})"


def button(name):
    is_it = f"[each.ariaLabel, each.textContent.trim()].includes({name!r})"
    return f"[...document.querySelectorAll('button')].findLast(each => {is_it})"


def box_of(tab, target):
    return tab.run(f"{target}.getBoundingClientRect().toJSON()")


def reach(tab, target, across=0.5, down=0.5):
    """Scrolls to an element, as a player in a small window has to, and gives a place on it."""
    tab.run(f"{target}.scrollIntoView({{block: 'center'}})")
    box = box_of(tab, target)
    return box["x"] + box["width"] * across, box["y"] + box["height"] * down


def click(tab, x, y, count=1):
    for kind in ["mousePressed", "mouseReleased"]:
        tab.call("Input.dispatchMouseEvent", type=kind, button="left", clickCount=count, x=x, y=y)
    settle(tab)


def press(tab, *names):
    for name in names:
        click(tab, *reach(tab, button(name)))


def park(tab, x, y):
    click(tab, *reach(tab, element("#scene"), x / 1000, y / 660))


def choose_spell(tab, spell):
    press(tab, f"A {spell}, {SPELL_DAYS[spell]} days")


def next_step(tab):
    """Gives the words on the notebook's main button, or None while it's disabled."""
    return tab.run(f"{element('#next:enabled')}?.textContent")


def open_tale(tab, title):
    press(tab, "Tales", f"Open {title}")

    # Any sooner, a press in the same place would be taken for the second half of a double click.
    pass_time(tab, 1000)


def end_the_day(tab):
    days_shown = texts(tab, ".day h3")
    while texts(tab, ".day h3") == days_shown:
        assert tab.run("untilNextTimer() < Infinity"), "the day never ends"
        tab.run("passTime(untilNextTimer())")


def play_to_homecoming(tab, x, y, spell):
    park(tab, x, y)
    choose_spell(tab, spell)
    press(tab, "Let it shine", "Skip ahead", "Welcome them home")


def take(tab, step):
    """Takes one step of a game that's written out: "park 730 300", "Day 2" or the name of a button."""
    match step.split():
        case ["park", x, y]:
            park(tab, int(x), int(y))
        case ["Day", _]:
            end_the_day(tab)
        case _:
            press(tab, step)
