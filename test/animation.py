#!/usr/bin/env python3
"""Races the example with the built program, and judges the SVG that a viewer would get."""
from pathlib import Path

from readback import EXAMPLE
from umpire import judge, swept_on_legs

race = judge(EXAMPLE)
readme = Path(__file__).resolve().parent.parent / "README.md"
assert race.printed in readme.read_text(), "README.md is out of date"

# Here the tracks go half a circle around each buoy by themselves, with no string to the other marks.
for boat in [race.routed, race.direct]:
    assert boat.finish is not None and boat.turns > 0
    for index in range(len(EXAMPLE["buoys"])):
        assert swept_on_legs(race, boat, index) >= 180
