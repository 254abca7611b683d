#!/usr/bin/env python3
"""Sends a year of the demo's house, and compares the report with what each cause really cost."""
import functools

from serving import ADDRESS, TOKEN, figures, lines_of, server
from client import Adviser
import house


def report_on(adviser, roof, samples):
    house.send_year(adviser, roof, samples)
    return adviser.report(roof)


def obstacles_in(report):
    return [line.split() for line in lines_of("obstacle", report)]


def assert_close(watt_hours, truth, share=0.05):
    assert abs(watt_hours - truth) < share * truth, (watt_hours, truth)


with server():
    adviser = Adviser(ADDRESS, TOKEN)
    samples, costs = house.simulate()
    report = report_on(adviser, "shaded", samples)

    oak, chimney = obstacles_in(report)
    assert oak[6:] == "azimuth 210-265 height 5-55 panels 1,2,3,4,5".split(), oak
    assert chimney[6:] == "azimuth 130-150 height 10-65 panels 7,8".split(), chimney
    assert_close(float(oak[3]), costs["oak"])
    assert_close(float(chimney[3]), costs["chimney"])

    roof = figures(report[1])
    assert_close(roof["dirt"] / 1000, costs["dirt"])
    assert_close(roof["fault"] / 1000, costs["fault"])
    assert roof["lost"] == sum(roof[cause] for cause in "shade cloud dirt fault unexplained".split())
    assert roof["shade"] == sum(int(obstacle[3].replace(".", "")) for obstacle in (oak, chimney))

    samples, _ = house.simulate(obstacle_at=lambda *_: None)
    assert obstacles_in(report_on(adviser, "open", samples)) == []

    # Dirt that costs more in slanting light adds nothing to the map.
    samples, _ = house.simulate(dirt_at=lambda incidence: 0.15 / max(incidence, 0.2))
    dusty = obstacles_in(report_on(adviser, "dusty", samples))
    assert [obstacle[6:] for obstacle in dusty] == [oak[6:], chimney[6:]], dusty

    # Neither clean air nor a roof that faces a little off its description hides a tree.
    def hedge_at(panel, azimuth, _):
        return "hedge" if panel < 5 and azimuth > 235 else None

    # On the second, the evening sun is thought to graze the roof, so more is unexplained.
    for roof, changes, share in ("clean", {"haze": 0.09}, 0.05), ("askew", {"facing": 188}, 0.1):
        light = functools.partial(house.clear_light, **changes)
        samples, costs = house.simulate(obstacle_at=hedge_at, light_at=light)
        [hedge] = obstacles_in(report_on(adviser, roof, samples))
        assert_close(float(hedge[3]), costs["hedge"], share)

with server():
    assert Adviser(ADDRESS, TOKEN).report("shaded") == report
