#!/usr/bin/env python3
"""Judges races in which it would be quicker to circle a rock than the buoy."""
from umpire import judge

KEELBOAT = {"turn_seconds": 15, "wind_knots": [6, 12], "speeds": [
    {"angle": 45, "knots": [3.2, 5.1]}, {"angle": 100, "knots": [4.3, 6.8]}, {"angle": 180, "knots": [2.1, 4.3]},
]}
DINGHY = {"turn_seconds": 0, "wind_knots": [10], "speeds": [{"angle": 45, "knots": [6]}, {"angle": 180, "knots": [6]}]}


def rectangle(west, south, east, north):
    return [[west, south], [east, south], [east, north], [west, north]]


def station(bearing, knots, **more):
    return {"readings": [{"minute": 0, "from": bearing, "knots": knots}], **more}


# The buoy takes a loop, and there's more wind at the rock.
race = judge({
    "width": 1200, "height": 1600, "start": [600, 100], "finish": [[620, 1500], [820, 1500]],
    "buoys": [{"name": "Mid", "at": [600, 800], "side": "port"}], "land": [rectangle(290, 790, 310, 810)],
    "wind": [station(0, 12, at=[200, 800]), station(0, 5, at=[700, 800])], "boat": KEELBOAT,
})
assert 19 * 60 < race.routed.finish < 20 * 60

# The plan's point leads it around a rock behind the buoy.
beat = {
    "width": 1200, "height": 1200, "start": [600, 100], "finish": [[500, 100], [700, 100]],
    "buoys": [{"name": "Top", "at": [600, 800], "side": "port"}], "land": [rectangle(500, 880, 540, 920)],
    "wind": [station(0, 10)], "boat": KEELBOAT,
}
race = judge({**beat, "plans": [{"name": "Left", "points": [{"leg": 1, "at": [420, 960]}]}]})
assert 18 * 60 < race.plans[0].finish < 19 * 60

# This plan rounds inside the rock, goes back around outside it, and puts that right out there.
points = [{"leg": 1, "at": at} for at in [[650, 850], [500, 850], [500, 1000], [700, 1000], [500, 1000]]]
race = judge({**beat, "land": [rectangle(560, 880, 640, 920)], "plans": [{"name": "Back", "points": points}]})
assert dict(race.plans[0].track)[race.plans[0].splits[0]].real > 92_000

# The buoy takes a wide loop. There's one rock, two rocks, and a rock with a pier or an island across the first leg.
for side, west, land in [
    ("port", 320, [rectangle(198, 498, 202, 502)]),
    ("starboard", 180, [rectangle(398, 498, 402, 502), rectangle(500, 480, 540, 520)]),
    ("port", 320, [rectangle(198, 498, 202, 502), rectangle(-10, 250, 320, 260)]),
    ("port", 320, [rectangle(198, 498, 202, 502), rectangle(270, 250, 320, 260)]),
]:
    race = judge({
        "width": 600, "height": 1000, "start": [300, 100], "finish": [[west, 900], [west + 100, 900]],
        "buoys": [{"name": "Mid", "at": [300, 500], "side": side}], "buoy_room": 60, "land": land,
        "wind": [station(90, 10)], "boat": DINGHY,
    })
    assert all(6 * 60 < boat.finish < 7.5 * 60 for boat in race.boats)
