#!/usr/bin/env python3
"""Races two laps of the example, with a shoreline of some 5,000 points."""
import json
import math
import os
import subprocess
from pathlib import Path

PIECES = 50
course = json.loads((Path(__file__).resolve().parent.parent / "examples/gull-harbor.json").read_text())


def roughened(corners):
    return [
        [ax + (bx - ax) * i / PIECES + math.sin(i), ay + (by - ay) * i / PIECES + math.cos(i)]
        for (ax, ay), (bx, by) in zip(corners, corners[1:] + corners[:1])
        for i in range(PIECES)
    ]


course["land"] = [roughened(corners) for corners in course["land"]]
course["buoys"] *= 2
Path("large.json").write_text(json.dumps(course))
printed = subprocess.check_output([os.environ["PROGRAM"], "large.json", "race.svg"], text=True)
assert printed.splitlines()[-1].startswith("The routed boat wins by"), printed
assert Path("race.svg").stat().st_size < 5_000_000
