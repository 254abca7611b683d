#!/usr/bin/env python3
"""Sends a year in which a tree often shades every panel at once, and compares TRIM with what the
tree really cost."""
import math

from serving import ADDRESS, TOKEN, energies, figures, server
from client import Adviser
import house

# Places are in meters east, north and up from the middle of the lower row.
CROWN, RADIUS = (-12 / math.sqrt(2), -12 / math.sqrt(2), 6), 5
PLACES = [
    (1.1 * (column - 2.5), 1.8 * row * math.cos(house.TILT), 1.8 * row * math.sin(house.TILT))
    for row in range(2)
    for column in range(6)
]
TO_CROWN = [[crown - own for crown, own in zip(CROWN, place)] for place in PLACES]


def tree_at(panel, azimuth, height):
    around, up = math.radians(azimuth), math.radians(height)
    east, north, above = TO_CROWN[panel]
    ahead = east * math.sin(around) + north * math.cos(around)
    along = ahead * math.cos(up) + above * math.sin(up)
    is_shaded = along > 0 and east**2 + north**2 + above**2 - along**2 < RADIUS**2
    return "tree" if is_shaded else None


def send_house(adviser, roof, obstacle_at):
    """Sends a year of a house whose panels are all sound, and returns the true costs."""
    samples, costs = house.simulate(obstacle_at, latitude=40, dirty_panel=None, dead_panel=None)
    house.send_year(adviser, roof, samples)
    return costs


with server():
    adviser = Adviser(ADDRESS, TOKEN)
    truth = send_house(adviser, "shaded", tree_at)["tree"] * 1000
    report = adviser.report("shaded")

    days, *cuts = adviser.trim("shaded", 0, 360, 0.25, 800)
    print(f"the tree cost {truth / 1000:.0f}", *cuts, sep="\n")
    measured, likely = energies(cuts[-1])
    assert days == "days 365" and measured == figures(report[1])["shade"]
    assert measured < 0.6 * truth and abs(likely - truth) < 0.15 * truth
    worth = likely / 1e6 * 0.25
    assert cuts[-1].endswith(f" saves {worth:.2f} payback {800 / worth:.1f}")

    # The two halves of the tree add up to the whole.
    west = energies(adviser.trim("shaded", 225, 90, 0.25, 800)[-1])
    south = energies(adviser.trim("shaded", 90, 225, 0.25, 800)[-1])
    assert (west[0] + south[0], west[1] + south[1]) == (measured, likely)
    assert adviser.report("shaded") == report

    send_house(adviser, "open", lambda *_: None)
    assert adviser.trim("open", 0, 360, 0.25, 800) == ["days 365"]
