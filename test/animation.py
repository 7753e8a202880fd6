#!/usr/bin/env python3
"""Races the example with the built program, and judges the SVG that a viewer would get.

It knows only the course file, the printed results and the picture, so it also covers the drawing.
"""
import json
import math
import os
import subprocess
import xml.etree.ElementTree as xml
from pathlib import Path

PLAY_SECONDS, LOOP_SECONDS = 40, 44
course_path = Path(__file__).resolve().parent.parent / "examples" / "gull-harbor.json"
course = json.loads(course_path.read_text())
printed = subprocess.check_output([os.environ["PROGRAM"], course_path, "race.svg"], text=True)
results = {line[:22].strip(): line[22:].split() for line in printed.splitlines()}
assert printed in (course_path.parent.parent / "README.md").read_text(), "README.md is out of date"

svg = xml.parse("race.svg").getroot()
chart = svg.find("*/{*}svg")
pixels_per_meter = float(chart.get("width")) / course["width"]


def seconds(clock):
    minutes, rest = clock.split(":")
    return int(minutes) * 60 + int(rest)


race_seconds = max(map(seconds, results["Finish"]))


def keys(animation):
    """Returns each key's second of the race and its value, without the padding at both ends."""
    pairs = list(zip(animation.get("keyTimes").split(";"), animation.get("values").split(";")))
    scale = race_seconds * LOOP_SECONDS / PLAY_SECONDS
    return [(round(float(time) * scale, 1), value) for time, value in pairs[1:-1]]


def meters(pixel):
    x, y = (float(part) / pixels_per_meter for part in pixel.split(","))
    return complex(x, course["height"] - y)


def cross(a, b):
    return a.real * b.imag - a.imag * b.real


def distance_across(a, b, c, d):
    """Returns how far the segments ab and cd poke through each other, or 0 if they don't."""
    ends = [cross(b - a, p - a) / abs(b - a) for p in (c, d)]
    ends += [cross(d - c, p - c) / abs(d - c) for p in (a, b)]
    return min(map(abs, ends)) if ends[0] * ends[1] < 0 and ends[2] * ends[3] < 0 else 0


for animation in svg.findall(".//*[@keyTimes]"):
    times = [float(time) for time in animation.get("keyTimes").split(";")]
    assert times == sorted(times) and times[0] == 0 and times[-1] == 1
    assert len(times) == len(animation.get("values").split(";"))

for column, name in enumerate(["routed", "direct"]):
    racer = svg.find(f".//*[@id='{name}']")
    boat = racer.find("*[@class='boat']")
    track = [(time, meters(pixel)) for time, pixel in keys(boat.find("*[@type='translate']"))]
    times = [time for time, _ in track]
    assert times[-1] == seconds(results["Finish"][column])

    # It stays off the land, to within the hundredth of a pixel that places are written to.
    for (_, a), (_, b) in zip(track, track[1:]):
        for corners in course["land"] if a != b else []:
            for c, d in zip(corners, corners[1:] + corners[:1]):
                assert distance_across(a, b, complex(*c), complex(*d)) < 0.01 / pixels_per_meter

    # Over the legs on both sides of a buoy, it sweeps at least half a circle the required way.
    marks = [buoy["name"] for buoy in course["buoys"]] + ["Finish"]
    splits = [0] + [seconds(results[mark][column]) for mark in marks]
    assert splits == sorted(splits)
    for index, buoy in enumerate(course["buoys"]):
        span = splits[index], splits[index + 2]
        seen = [at - complex(*buoy["at"]) for time, at in track if span[0] <= time <= span[1]]
        swept = sum(math.atan2((b / a).imag, (b / a).real) for a, b in zip(seen, seen[1:]))
        assert (swept if buoy["side"] == "port" else -swept) >= math.pi

    # The boom changes sides once for each reported turn, while the boat waits out the penalty.
    boom = keys(boat.find(".//*[@class='boom']/*"))
    swings = [(a[0], b[0]) for a, b in zip(boom, boom[1:]) if float(a[1]) * float(b[1]) < 0]
    rings = [keys(group[1])[1][0] for group in racer.findall("*/*[@class='turn']/..")]
    counter = svg.findall(f".//*[@id='{name}-score']//*[@class='turns']")
    reported = int(results["Turns through the wind"][column])
    assert len(swings) == len(rings) == int(counter[-1].text.split()[0]) == reported > 0
    for (start, end), ring in zip(swings, rings):
        resumed = times[times.index(ring) + 1]
        assert start <= ring and resumed - ring == course["boat"]["turn_seconds"] and resumed <= end
