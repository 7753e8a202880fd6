#!/usr/bin/env python3
"""Judges races around a buoy that lies behind land."""
from readback import EXAMPLE
from umpire import judge

# The buoy is in a cove on the near side of a peninsula, and the finish is on the far side.
for side in ["starboard", "port"]:
    race = judge({
        "width": 1000, "height": 800, "start": [150, 100], "finish": [[800, 100], [900, 100]],
        "land": [[[350, -10], [350, 150], [500, 150], [500, 250], [350, 250], [350, 650], [650, 650], [650, -10]]],
        "buoys": [{"name": "Cove", "at": [450, 200], "side": side}],
        "wind": [{"readings": [{"minute": 0, "from": 0, "knots": 10}]}], "boat": EXAMPLE["boat"],
    })
    assert race.direct.finish is not None

# The buoy is behind the example's breakwater.
race = judge({
    **EXAMPLE, "start": [620, 200], "finish": [[300, 1100], [500, 1100]],
    "buoys": [{"name": "Inner", "at": [560, 560], "side": "port"}],
})
assert race.direct.finish is not None
