#!/usr/bin/env python3
"""Sends a year with a fifth of its readings missing, and then sends those late. After a crash, the
roof's replies have to be those of one whose readings all came on time."""
import random
import time

from serving import ADDRESS, TOKEN, energies, server
from client import Adviser, Gateway
import house


def replies_about(adviser, roof):
    return adviser.report(roof), adviser.trim(roof, 0, 360, 0.25, 800)


def with_missing(samples, share):
    """The draws are always the same, so a smaller share only fills in what a larger one left out."""
    draw = random.Random(1).random
    return [
        (start, azimuth, height, ["-" if draw() < share else output for output in outputs])
        for start, azimuth, height, outputs in samples
    ]


# The simulated year is always the same one, and is only dated so as to end today.
shift = (int(time.time()) // 86400 - 365) * 86400
year = [(start + shift, *rest) for start, *rest in house.simulate(0, 365)[0]]

with server(crash=True):
    adviser = Adviser(ADDRESS, TOKEN)
    Gateway(ADDRESS, "prompt", adviser.ask(f"ROOF prompt {house.LAYOUT}")).send(year)
    expected = replies_about(adviser, "prompt")

    key = adviser.ask(f"ROOF late {house.LAYOUT}")
    first, second, third = (Gateway(ADDRESS, "late", key) for _ in range(3))
    first.send(with_missing(year, 0.2))
    _, cuts = replies_about(adviser, "late")
    print("with a fifth missing:", cuts[-1], "\nwith none missing:", expected[1][-1])
    assert energies(cuts[-1]) < energies(expected[1][-1])

    second.send(with_missing(year, 0.1))
    third.send(year)

    # The largest roof's readings for one interval come one at a time.
    key = adviser.ask("ROOF large 0" + " 0/0/1000" * 128)
    for known in range(129):
        outputs = [120_000] * known + ["-"] * (128 - known)
        Gateway(ADDRESS, "large", key).send([(shift, 180, 50, outputs)])

with server():
    adviser = Adviser(ADDRESS, TOKEN)
    assert replies_about(adviser, "late") == expected
    assert adviser.report("large")[0] == "days 1 readings 128 compared 128"
