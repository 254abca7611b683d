#!/usr/bin/env python3
"""Sends a year with a fifth of its readings missing, and then sends those late. After a crash, the
roof's replies have to be those of one whose readings all came on time."""
import random

from serving import ADDRESS, TOKEN, energies, server
from client import Adviser
import house


def replies_about(adviser, roof):
    return adviser.report(roof), adviser.trim(roof, 0, 360, 0.25, 800)


def with_missing(samples, share):
    """The draws are always the same, so a smaller share only fills in what a larger one left out."""
    draw = random.Random(1).random
    return [
        (start, azimuth, height, ["-" if draw() < share else output for output in outputs])
        for start, azimuth, height, outputs in samples
    ]


year, _ = house.simulate()

with server(crash=True):
    adviser = Adviser(ADDRESS, TOKEN)
    house.send_year(adviser, "prompt", year)
    expected = replies_about(adviser, "prompt")

    house.send_year(adviser, "late", with_missing(year, 0.2))
    _, cuts = replies_about(adviser, "late")
    print("with a fifth missing:", cuts[-1], "\nwith none missing:", expected[1][-1])
    assert energies(cuts[-1]) < energies(expected[1][-1])

    house.send_year(adviser, "late", with_missing(year, 0.1))
    house.send_year(adviser, "late", year)

    # The largest roof's readings for one interval come one at a time.
    for known in range(129):
        outputs = [120_000] * known + ["-"] * (128 - known)
        house.send_year(adviser, "large", [(0, 180, 50, outputs)], layout="0" + " 0/0/1000" * 128)

with server():
    adviser = Adviser(ADDRESS, TOKEN)
    assert replies_about(adviser, "late") == expected
    assert adviser.report("large")[0] == "days 1 readings 128 compared 128"
