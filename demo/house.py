#!/usr/bin/env python3
"""house.py PORT ROOF: adds a made-up house to a server, sends it a year of readings, and prints the
replies to a REPORT and a TRIM.

The house has an oak to the south-west, a chimney to the south-east, a dirty panel and a dead one.
Its light model differs from the server's, as a real sky would.
"""
import math
import os
import random
import sys
import time
from collections import Counter

from client import Adviser, Gateway

TILT = math.radians(30)
PANELS = 12
LAYOUT = "0" + " 180/30/400" * PANELS

# The simulated year is always the same one. It's only dated as it's sent, so as to end today.
DAYS = 365
FIRST_DAY = int(time.time()) // 86400 - DAYS


def sun_at(seconds, latitude=38):
    """Returns the sun's azimuth and height in degrees, on the Greenwich meridian."""
    latitude = math.radians(latitude)
    declination = math.radians(-23.44) * math.cos(math.tau * (seconds / 86400 + 10) / 365.2422)
    hour = math.tau * (seconds % 86400 / 86400 - 0.5)
    across = math.cos(declination) * math.cos(hour)
    up = math.sin(latitude) * math.sin(declination) + math.cos(latitude) * across
    north = math.cos(latitude) * math.sin(declination) - math.sin(latitude) * across
    east = -math.cos(declination) * math.sin(hour)
    return math.degrees(math.atan2(east, north)) % 360, math.degrees(math.asin(up))


def obstacle_at(panel, azimuth, height):
    # Each panel sees the oak from a slightly different place.
    if panel < 5 and math.hypot((azimuth - 232 - 2 * panel) / 22, (height - 22) / 30) < 1:
        return "oak"
    if panel in (6, 7) and 130 <= azimuth < 148 and height < 62:
        return "chimney"
    return None


def clear_light(azimuth, height, haze=0.17, facing=180):
    """Returns the direct and the scattered light on the roof, in watts per square meter, and the
    cosine of the sun's angle to it."""
    up = math.radians(height)
    beam = 1100 * math.exp(-haze / max(math.sin(up), 0.02))
    toward = math.cos(math.radians(azimuth - facing))
    incidence = math.sin(up) * math.cos(TILT) + math.cos(up) * math.sin(TILT) * toward
    return beam * max(incidence, 0), 0.11 * beam, incidence


def simulate(
    obstacle_at=obstacle_at,
    dirt_at=lambda incidence: 0.12,
    light_at=clear_light,
    latitude=38,
    dirty_panel=9,
    dead_panel=11,
):
    """Returns a year of samples, and the watt-hours that each cause really cost. Panels count from
    0, and times from the year's start."""
    rng = random.Random(1)
    samples, costs = [], Counter()
    for day in range(DAYS):
        cloudiness = rng.choice([0, 0, 0.1, 0.4, 1])
        for start in range(day * 86400, (day + 1) * 86400, 300):
            azimuth, height = sun_at(start + 150, latitude)
            if height < 0:
                continue
            direct, scattered, incidence = light_at(azimuth, height)
            is_cloudy = rng.random() < cloudiness
            passing = rng.uniform(0, 0.9) if is_cloudy and cloudiness < 1 else int(not is_cloudy)
            edge = rng.uniform(-0.6, 0.6) if is_cloudy else 0  # One end of the roof is darker.

            outputs = []
            for panel in range(PANELS):
                watt_hours_per_light = 0.4 * 0.88 / 12 * rng.uniform(0.99, 1.01)
                beam = direct * min(1, passing * (1 + edge * (panel / PANELS - 0.5)))
                light = beam + scattered * (1.5 if is_cloudy else 1)
                if panel == dead_panel:
                    cause, lost = "fault", light
                elif panel == dirty_panel:
                    cause, lost = "dirt", dirt_at(incidence) * light
                else:
                    cause = obstacle_at(panel, azimuth, height)
                    lost = beam if cause else 0
                if cause:
                    costs[cause] += lost * watt_hours_per_light
                outputs.append(round((light - lost) * watt_hours_per_light * 1000))
            samples.append((start, azimuth, height, outputs))
    return samples, costs


def send_year(adviser, roof, samples, layout=LAYOUT):
    """Adds the roof unless it's there, and sends it the samples, whose times count from the year's
    start. Each call has a gateway of its own, at the same address as the adviser's port."""
    gateway = Gateway(adviser.address, roof, adviser.ask(f"ROOF {roof} {layout}"))
    gateway.send([(FIRST_DAY * 86400 + start, *rest) for start, *rest in samples])


def connect(port):
    """Waits up to ten seconds for a server that has only just been started."""
    deadline = time.monotonic() + 10
    while True:
        try:
            return Adviser(("127.0.0.1", port), os.environ["ADVISER_TOKEN"])
        except ConnectionRefusedError:
            if time.monotonic() > deadline:
                raise
            time.sleep(0.1)


def main():
    _, port, roof = sys.argv
    adviser = connect(int(port))
    samples, costs = simulate()
    send_year(adviser, roof, samples)
    for request in f"REPORT {roof}", f"TRIM {roof} 180 270 0.25 800":
        print(f"> {request}", *adviser.lines(request), "", sep="\n")
    print("The true costs:", ", ".join(f"{name} {cost:.0f}" for name, cost in costs.most_common()))


if __name__ == "__main__":
    main()
