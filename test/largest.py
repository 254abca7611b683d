#!/usr/bin/env python3
"""Backfills the largest roof as far as it may go, with the sun up all day in every part of the sky.
Then checks its report and its cuts, and that another gateway is answered meanwhile."""
from concurrent.futures import ThreadPoolExecutor
import datetime
import itertools
import time

from serving import ADDRESS, TOKEN, energies, figures, lines_of, server
from client import Adviser, Gateway

PANELS, DAYS = 128, 729
BRIGHT, SHADED = 120_000, 20_000


def day_of_samples(day):
    samples = []
    for step in range(288):
        # Each half of the panels is shaded for half of the day.
        outputs = [BRIGHT] * 64 + [SHADED] * 64 if step < 144 else [SHADED] * 64 + [BRIGHT] * 64
        samples.append((day * 86400 + step * 300, step * 1.25, day % 18 * 5 + 2, outputs))
    return samples


with server(), ThreadPoolExecutor() as pool:
    adviser = Adviser(ADDRESS, TOKEN)
    today = int(time.time()) // 86400
    large = Gateway(ADDRESS, "large", adviser.ask("ROOF large 0" + " 0/0/1000" * PANELS))
    small = Gateway(ADDRESS, "small", adviser.ask("ROOF small 0 0/0/400"))

    began = time.monotonic()
    for day in range(today - DAYS, today):
        large.send(day_of_samples(day))
    print(f"saved {DAYS * 288} samples in {time.monotonic() - began:.1f} s")

    def while_sending(request):
        began, answered = time.monotonic(), 0
        pending = pool.submit(adviser.lines, request)
        while not pending.done():
            small.send([(next(starts), 180, 45, [1])])
            answered += 1
            time.sleep(0.01)
        print(f"{request} took {time.monotonic() - began:.1f} s, and meanwhile saved {answered}")
        assert answered > 5
        return pending.result()

    starts = itertools.count(today * 86400, -300)
    report = while_sending("REPORT large")
    # On the days when the sun stays 2 degrees high, every sensor is frozen.
    frozen, frozen_this_year = (
        sum(day % 18 == 0 for day in range(today - days, today)) for days in (DAYS, 366)
    )
    readings, compared = DAYS * 288 * PANELS, (DAYS - frozen) * 288 * PANELS
    assert report[0] == f"days {DAYS} readings {readings} compared {compared}", report[0]
    assert figures(report[1])["lost"] == compared // 2 * (BRIGHT - SHADED), report[1]
    sensors = lines_of("sensor", report)
    assert sensors == [f"sensor {panel + 1} days {frozen}" for panel in range(PANELS)], sensors
    assert len(lines_of("obstacle", report)) == 1

    # Two years can't be priced, but the second of them can.
    shade = figures(report[1])["shade"]
    days, *cuts = while_sending("TRIM large 0 360 1000000 1000000")
    assert days == f"days {DAYS - frozen}", days
    assert cuts[-1].endswith(" saves - payback -"), cuts[-1]
    measured, likely = energies(cuts[-1])
    assert likely >= measured == shade > 0, cuts[-1]

    first = datetime.date(1970, 1, 1) + datetime.timedelta(today - 366)
    days, *cuts = adviser.lines(f"TRIM large 0 360 1000000 1000000 {first} 9999-12-31")
    _, likely = energies(cuts[-1])
    assert days == f"days {366 - frozen_this_year}", days
    assert cuts[-1].endswith(f" saves {likely}.00 payback 0.0"), cuts[-1]
