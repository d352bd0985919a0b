"""Reads what's drawn on the map."""
import itertools

# The color of a speech bubble's plate.
BUBBLE = "#ffffff"

WHOLE_MAP = [0, 0, 1000, 660]


def look_at_the_map(tab):
    return tab.run("lookAtTheMap()")


# A box is its left, top, right and bottom, in the map's units.
def holds(outer, inner):
    return all(outer[i] <= inner[i] and inner[i + 2] <= outer[i + 2] for i in (0, 1))


def overlap(a, b):
    return all(a[i] < b[i + 2] and b[i] < a[i + 2] for i in (0, 1))


def check_nothing_is_covered(written):
    for earlier, later in itertools.combinations(written, 2):
        is_covered = overlap(later["plate"]["outline"], earlier["bounds"])
        assert not is_covered, f"{later['text']!r} covers {earlier['text']!r}"
