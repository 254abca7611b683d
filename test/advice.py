#!/usr/bin/env python3
"""Sends cloudless years that once got a homeowner the wrong advice. src/advice.tests has the
shorter cases."""
from serving import ADDRESS, TOKEN, figures, server
from client import Adviser
import house

NEW_YEAR = 20454 * 86400  # 2026-01-01


def send(adviser, roof, panels, haze, output, days=365):
    """`output` is given the day, the panel's number, the sun's azimuth and the light. The sun is
    always that of 2026."""
    samples = []
    for start in range(0, days * 86400, 300):
        azimuth, height = house.sun_at(NEW_YEAR + start + 150)
        if height >= 0:
            light = house.clear_light(azimuth, height, haze)
            outputs = [output(start // 86400, i + 1, azimuth, *light) for i in range(panels)]
            samples.append((start, azimuth, height, outputs))
    house.send_year(adviser, roof, samples, layout="0" + " 180/30/400" * panels)


def first_is_washed(_day, panel, _azimuth, direct, scattered, cosine):
    dirt = 0 if panel == 1 else 0.12 / max(cosine, 0.2)
    return round((direct + scattered) * 352 / 12 * (1 - dirt))


def silent_after_a_month(day, panel, azimuth, direct, scattered, _cosine):
    is_shaded = panel <= 2 and 160 <= azimuth < 200
    return round(((0 if is_shaded else direct) + scattered) * 352 / 12) if day < 30 else "-"


with server():
    adviser = Adviser(ADDRESS, TOKEN)
    send(adviser, "washed", 12, 0.25, first_is_washed)
    report = adviser.report("washed")
    assert figures(report[1])["shade"] == 0 and report[2].startswith("panel 1 "), report[:4]
    assert adviser.trim("washed", 0, 360, 0.25, 800) == ["days 365"]

    send(adviser, "silent", 6, 0.17, silent_after_a_month)
    send(adviser, "month", 6, 0.17, silent_after_a_month, days=30)
    days, *cuts = adviser.trim("silent", 0, 360, 0.25, 800)
    assert days == "days 30" and cuts, (days, cuts)
    assert all(cut.endswith(" saves - payback -") for cut in cuts), cuts
    assert [days, *cuts] == adviser.trim("month", 0, 360, 0.25, 800)
    assert adviser.report("silent")[0] == "days 365 readings 315390 compared 20898"
