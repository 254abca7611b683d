#!/usr/bin/env python3
"""Backfills the largest roof as far as it may go, with the sun up all day in every part of the sky.
Then checks its report, and that another gateway is answered while that's worked out."""
from concurrent.futures import ThreadPoolExecutor
import time

from serving import ADDRESS, TOKEN, figures, server
from client import Adviser, Gateway

PANELS, DAYS = 128, 729
BRIGHT, SHADED = 120_000, 20_000


def day_of_samples(day):
    samples = []
    for step in range(288):
        # Each half of the panels is shaded for half of the day.
        outputs = [BRIGHT] * 64 + [SHADED] * 64 if step < 144 else [SHADED] * 64 + [BRIGHT] * 64
        samples.append((day * 86400 + step * 300, step * 1.25, day % 18 * 5 + 2, outputs))
    return samples


with server(), ThreadPoolExecutor() as pool:
    adviser = Adviser(ADDRESS, TOKEN)
    today = int(time.time()) // 86400
    large = Gateway(ADDRESS, "large", adviser.ask("ROOF large 0" + " 0/0/1000" * PANELS))
    small = Gateway(ADDRESS, "small", adviser.ask("ROOF small 0 0/0/400"))

    began = time.monotonic()
    for day in range(today - DAYS, today):
        large.send(day_of_samples(day))
    print(f"saved {DAYS * 288} samples in {time.monotonic() - began:.1f} s")

    began, answered = time.monotonic(), 0
    pending = pool.submit(adviser.report, "large")
    while not pending.done():
        small.send([(today * 86400 - answered * 300, 180, 45, [1])])
        answered += 1
        time.sleep(0.01)
    print(f"reported in {time.monotonic() - began:.1f} s, and meanwhile saved {answered} more")
    assert answered > 5

    report = pending.result()
    # On the days when the sun stays 2 degrees high, every sensor is frozen.
    frozen = sum(day % 18 == 0 for day in range(today - DAYS, today))
    readings, compared = DAYS * 288 * PANELS, (DAYS - frozen) * 288 * PANELS
    assert report[0] == f"days {DAYS} readings {readings} compared {compared}", report[0]
    assert figures(report[1])["lost"] == compared // 2 * (BRIGHT - SHADED), report[1]
    sensors = [line for line in report if line.startswith("sensor")]
    assert sensors == [f"sensor {panel + 1} days {frozen}" for panel in range(PANELS)], sensors
    assert sum(line.startswith("obstacle") for line in report) == 1
