#!/usr/bin/env python3
"""house.py PORT: sends the last four months of a made-up house to a server, and prints its report.

The house has an oak to the south-west, a chimney to the south-east, a dirty panel and a dead one.
Its light model differs from the server's, as a real sky would.
"""
import math
import os
import random
import sys
import time
from collections import Counter

from client import Adviser, Gateway

LATITUDE = math.radians(38)
TILT = math.radians(30)
PANELS = 12
LAYOUT = "0" + " 180/30/400" * PANELS
DIRTY, DEAD = 9, 11


def sun_at(seconds):
    """Returns the sun's azimuth and height in degrees, on the Greenwich meridian."""
    declination = math.radians(-23.44) * math.cos(math.tau * (seconds / 86400 + 10) / 365.2422)
    hour = math.tau * (seconds % 86400 / 86400 - 0.5)
    across = math.cos(declination) * math.cos(hour)
    up = math.sin(LATITUDE) * math.sin(declination) + math.cos(LATITUDE) * across
    north = math.cos(LATITUDE) * math.sin(declination) - math.sin(LATITUDE) * across
    east = -math.cos(declination) * math.sin(hour)
    return math.degrees(math.atan2(east, north)) % 360, math.degrees(math.asin(up))


def obstacle_at(panel, azimuth, height):
    # Each panel sees the oak from a slightly different place.
    if panel < 5 and math.hypot((azimuth - 232 - 2 * panel) / 22, (height - 22) / 30) < 1:
        return "oak"
    if panel in (6, 7) and 130 <= azimuth < 148 and height < 62:
        return "chimney"
    return None


def clear_light(azimuth, height, haze=0.17, facing=180):
    """Returns the direct and the scattered light on the roof, in watts per square meter, and the
    cosine of the sun's angle to it."""
    up = math.radians(height)
    beam = 1100 * math.exp(-haze / max(math.sin(up), 0.02))
    toward = math.cos(math.radians(azimuth - facing))
    incidence = math.sin(up) * math.cos(TILT) + math.cos(up) * math.sin(TILT) * toward
    return beam * max(incidence, 0), 0.11 * beam, incidence


def simulate(
    first_day,
    days,
    seed=1,
    obstacle_at=obstacle_at,
    dirt_at=lambda incidence: 0.12,
    light_at=clear_light,
):
    """Returns the samples, and the watt-hours that each cause really cost."""
    rng = random.Random(seed)
    samples, costs = [], Counter()
    for day in range(first_day, first_day + days):
        cloudiness = rng.choice([0, 0, 0.1, 0.4, 1])
        for start in range(day * 86400, (day + 1) * 86400, 300):
            azimuth, height = sun_at(start + 150)
            if height < 0:
                continue
            direct, scattered, incidence = light_at(azimuth, height)
            is_cloudy = rng.random() < cloudiness
            passing = rng.uniform(0, 0.9) if is_cloudy and cloudiness < 1 else int(not is_cloudy)
            edge = rng.uniform(-0.6, 0.6) if is_cloudy else 0  # One end of the roof is darker.

            outputs = []
            for panel in range(PANELS):
                watt_hours_per_light = 0.4 * 0.88 / 12 * rng.uniform(0.99, 1.01)
                beam = direct * min(1, passing * (1 + edge * (panel / PANELS - 0.5)))
                light = beam + scattered * (1.5 if is_cloudy else 1)
                if panel == DEAD:
                    cause, lost = "fault", light
                elif panel == DIRTY:
                    cause, lost = "dirt", dirt_at(incidence) * light
                else:
                    cause = obstacle_at(panel, azimuth, height)
                    lost = beam if cause else 0
                if cause:
                    costs[cause] += lost * watt_hours_per_light
                outputs.append(round((light - lost) * watt_hours_per_light * 1000))
            samples.append((start, azimuth, height, outputs))
    return samples, costs


def main():
    address = ("127.0.0.1", int(sys.argv[1]))
    adviser = Adviser(address, os.environ["ADVISER_TOKEN"])
    today = int(time.time()) // 86400
    roof = f"house-{today}"
    samples, costs = simulate(today - 120, 120)
    Gateway(address, roof, adviser.ask(f"ROOF {roof} {LAYOUT}")).send(samples)
    print("\n".join(adviser.report(roof)))
    print("\nThe true costs:", ", ".join(f"{name} {cost:.0f}" for name, cost in costs.most_common()))


if __name__ == "__main__":
    main()
