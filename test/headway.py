#!/usr/bin/env python3
"""Reads both boats back from the SVG, and judges them at each second by the course file's weather.

A vector is a complex number, whose real part is north and whose phase is its compass bearing.
"""
import cmath
import json
import math
import os
import subprocess
import xml.etree.ElementTree as xml
from pathlib import Path

PLAY_SECONDS, LOOP_SECONDS = 40, 44
KNOT = 1852 / 3600


def flow(stations, bearing, place, second):
    """Blends the stations' readings into meters a second, along their bearings."""
    total = weights = 0
    for station in stations:
        readings = [
            (reading["minute"] * 60, cmath.rect(reading["knots"] * KNOT, math.radians(reading[bearing])))
            for reading in station["readings"]
        ]
        velocity = readings[0 if second < readings[0][0] else -1][1]
        for (start, first), (end, last) in zip(readings, readings[1:]):
            if start <= second < end:
                velocity = first + (last - first) * (second - start) / (end - start)
        east, north = station.get("at", (0, 0))
        weight = (abs(place - complex(north, east)) ** 2 + 1e-4) ** -2
        total, weights = total + velocity * weight, weights + weight
    return total / weights if stations else 0


def judge(course):
    """Races the course, checks the picture, and returns the routed and the direct boat's times."""
    Path("course.json").write_text(json.dumps(course))
    printed = subprocess.check_output([os.environ["PROGRAM"], "course.json", "race.svg"], text=True)
    clocks = next(line for line in printed.splitlines() if line.startswith("Finish")).split()[1:]
    finishes = [int(clock[:-3]) * 60 + int(clock[-2:]) for clock in clocks]
    svg = xml.parse("race.svg").getroot()
    pixels_per_meter = float(svg.find("*/{*}svg").get("width")) / course["width"]
    closest = course["boat"]["speeds"][0]["angle"]

    def keys(animation):
        pairs = list(zip(animation.get("keyTimes").split(";"), animation.get("values").split(";")))
        scale = max(finishes) * LOOP_SECONDS / PLAY_SECONDS
        return [(float(time) * scale, value) for time, value in pairs[1:-1]]

    def meters(pixel):
        x, y = (float(part) / pixels_per_meter for part in pixel.split(","))
        return complex(course["height"] - y, x)

    for name, finish in zip(["routed", "direct"], finishes):
        racer = svg.find(f".//*[@id='{name}']")
        boat = racer.find("*[@class='boat']")
        track = [(round(time), meters(pixel)) for time, pixel in keys(boat.find("*[@type='translate']"))]
        rings = [round(keys(group[1])[1][0]) for group in racer.findall("*/*[@class='turn']/..")]
        assert track[-1][0] == finish

        # It starts with the wind on the side away from its boom. Only a ring changes that.
        side = -math.copysign(1, float(keys(boat.find(".//*[@class='boom']/*"))[0][1]))
        for (start, a), (end, b) in zip(track, track[1:]):
            if start in rings:
                assert end - start == course["boat"]["turn_seconds"]
                side = -side
                continue
            over_ground = (b - a) / (end - start)
            for second in range(start, end + 1) if a != b else []:
                place = a + over_ground * (second - start)
                way = over_ground - flow(course.get("current", []), "toward", place, second)
                wind_from = flow(course["wind"], "from", place, second)
                angle = side * math.degrees(cmath.phase(way / wind_from)) % 360
                assert closest - 2 <= angle <= 182, f"{name} is at {angle:.2f} degrees at second {second}"
    return finishes


example = json.loads((Path(__file__).resolve().parent.parent / "examples/gull-harbor.json").read_text())
judge(example)


def swinging(first, second, knots=10, size=2000):
    """Returns a race of 1,000 m to the north, in a wind that swings between two bearings each minute."""
    readings = [{"minute": m, "from": (first, second)[m % 2], "knots": knots} for m in range(60)]
    return {
        "width": size, "height": size, "start": [1000, 400], "finish": [[900, 1400], [1100, 1400]],
        "wind": [{"readings": readings}], "boat": example["boat"],
    }


routed, direct = judge(swinging(25, 335))
assert routed < direct
judge(swinging(140, 220))

# Short, slow moves on a large chart are a small fraction of a pixel.
judge(swinging(25, 335, knots=4, size=20_000))
