#!/usr/bin/env python3
"""Judges races in winds that swing all the time, where a heading is soon foul."""
from readback import EXAMPLE
from umpire import judge


def swinging(first, second, knots=10, size=2000):
    """Races 1,000 m to the north, in a wind that swings between two bearings each minute."""
    readings = [{"minute": m, "from": (first, second)[m % 2], "knots": knots} for m in range(60)]
    race = judge({
        "width": size, "height": size, "start": [1000, 400], "finish": [[900, 1400], [1100, 1400]],
        "wind": [{"readings": readings}], "boat": EXAMPLE["boat"],
    })
    assert race.direct.finish is not None
    return race


beat = swinging(25, 335)
assert beat.routed.finish < beat.direct.finish
swinging(140, 220)

# Short, slow moves on a large chart are a small fraction of a pixel.
swinging(25, 335, knots=4, size=20_000)
