#!/usr/bin/env python3
"""Sends years in which panel 1's sensor is bad, and checks that it spoils nothing else."""
import datetime
import multiprocessing

from serving import ADDRESS, TOKEN, figures, lines_of, server
from client import Adviser
import house


def oak_at(panel, azimuth, height):
    return "oak" if house.obstacle_at(panel, azimuth, height) == "oak" else None


def healthy_year(obstacle_at):
    samples, _ = house.simulate(obstacle_at=obstacle_at, dirty_panel=None, dead_panel=None)
    return samples


def with_sensor(samples, sensor):
    """`sensor` is given a sample's start and panel 1's true output, and says what's sent for it."""
    return [
        (start, azimuth, height, [sensor(start, outputs[0]), *outputs[1:]])
        for start, azimuth, height, outputs in samples
    ]


def high(gain):
    return lambda _, output: round(output * gain)


def wavering(start, _):
    return 20_000 + start // 300 % 3


def frozen_from_nine():
    held = None

    def sensor(start, output):
        nonlocal held
        if start % 86400 <= 9 * 3600:
            held = output
        return held

    return sensor


def report_on(adviser, roof, samples):
    house.send_year(adviser, roof, samples)
    return adviser.report(roof)


def is_named_on(adviser, roof, day):
    date = datetime.date(1970, 1, 1) + datetime.timedelta(house.FIRST_DAY + day)
    return "sensor 1 days 1" in adviser.report(f"{roof} {date} {date}")


def check_like_silence(adviser, roof, samples):
    """The report is the one that panel 1 would get by sending nothing on the days that it's named."""
    report = report_on(adviser, roof, samples)
    days = {day for day in range(house.DAYS) if is_named_on(adviser, roof, day)}
    assert lines_of("sensor", report) == [f"sensor 1 days {len(days)}"], (roof, report)

    silent = with_sensor(samples, lambda start, output: "-" if start // 86400 in days else output)
    others = [line for line in report if not line.startswith("sensor")]
    assert others == report_on(adviser, f"{roof}-silent", silent), roof
    return report


SENSORS = {
    "high": high(1.6),
    "double": high(2),
    "tenfold": high(10),
    "wavering": wavering,
    "frozen": frozen_from_nine(),
}
UNSHADED, SHADED = healthy_year(lambda *_: None), healthy_year(oak_at)


def check(name, noise):
    adviser = Adviser(ADDRESS, TOKEN)
    report = report_on(adviser, f"open-{name}", with_sensor(UNSHADED, SENSORS[name]))
    roof = figures(report[1])
    assert roof["lost"] <= noise and roof["fault"] == roof["dirt"] == 0, (name, report[1])
    assert lines_of("obstacle", report) == [], (name, report)

    report = check_like_silence(adviser, f"oak-{name}", with_sensor(SHADED, SENSORS[name]))
    assert [line.split()[-1] for line in lines_of("obstacle", report)] == ["2,3,4,5"], report


with server(), multiprocessing.get_context("fork").Pool(len(SENSORS)) as pool:
    noise = figures(report_on(Adviser(ADDRESS, TOKEN), "open", UNSHADED)[1])["lost"]
    pool.starmap(check, [(name, noise) for name in SENSORS])
