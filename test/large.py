#!/usr/bin/env python3
"""Races two laps of the example, with a shoreline of some 5,000 points."""
import math
from pathlib import Path

from readback import EXAMPLE
from umpire import judge

PIECES = 50


def roughened(corners):
    return [
        [ax + (bx - ax) * i / PIECES + math.sin(i), ay + (by - ay) * i / PIECES + math.cos(i)]
        for (ax, ay), (bx, by) in zip(corners, corners[1:] + corners[:1])
        for i in range(PIECES)
    ]


race = judge({**EXAMPLE, "land": [roughened(corners) for corners in EXAMPLE["land"]], "buoys": EXAMPLE["buoys"] * 2})
assert race.printed.splitlines()[-1].startswith("The routed boat wins by"), race.printed
assert Path("race.svg").stat().st_size < 5_000_000
