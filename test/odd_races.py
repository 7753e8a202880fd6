#!/usr/bin/env python3
"""Judges races that the example doesn't cover. Each also checks that its odd thing really happened."""
from readback import EXAMPLE, place
from umpire import judge, swept_on_legs


def station(bearing, *readings):
    return [{"readings": [{"minute": minute, bearing: degrees, "knots": knots} for minute, degrees, knots in readings]}]


def race(turn_seconds=15, **changes):
    """By default it's a beat around a rock to a buoy that's left to port, and a run back."""
    return judge({
        "width": 900, "height": 700, "start": [450, 100], "finish": [[350, 80], [550, 80]],
        "land": [[[400, 300], [520, 280], [540, 390], [420, 400]]],
        "buoys": [{"name": "Top", "at": [450, 600], "side": "port"}],
        "wind": station("from", (0, 350, 10), (6, 20, 12)),
        "current": station("toward", (0, 90, 0.5)),
        "boat": {**EXAMPLE["boat"], "turn_seconds": turn_seconds},
        **changes,
    })


# Turns that are free, that take a second, and that take longer than any other move.
for penalty in [0, 1, 90]:
    result = race(penalty)
    assert result.routed.turns > 0 and result.direct.turns > 0 and result.direct.finish is not None

# The first buoy takes a loop, and both have more room than usual.
result = race(buoy_room=40, buoys=[
    {"name": "Loop", "at": [200, 450], "side": "port"},
    {"name": "Top", "at": [600, 600], "side": "starboard"},
])
assert result.direct.finish is not None

# Both boats anchor until a foul tide slackens, and the direct boat anchors in a calm.
result = race(current=station("toward", (4, 180, 9), (5, 180, 0)))
assert result.routed.seconds_at_anchor() >= 180 and result.direct.seconds_at_anchor() >= 180
result = race(wind=station("from", (2, 0, 10), (3, 0, 0), (5, 0, 0), (6, 200, 10)), current=station("toward", (0, 180, 1)))
assert result.direct.seconds_at_anchor() >= 60 and result.direct.finish is not None

# The wind dies and fills in from somewhere else, again and again.
puffs = [(minute, minute * 130 % 360, 0 if minute % 3 == 0 else 12) for minute in range(60)]
result = race(wind=station("from", *puffs))
assert result.direct.finish is not None

# The time limit stops the direct boat after the buoy.
result = race(time_limit_minutes=9)
assert result.direct.finish is None and result.direct.splits[0] is not None
assert result.printed.endswith("Only the routed boat finishes.\n")

# In a tie, both boats sail one track.
result = race(land=[], buoys=[], current=[], start=[450, 600], wind=station("from", (0, 90, 10)))
assert result.routed.track == result.direct.track

# The buoy is close to a long line, so only the string to where the boat crosses catches on it.
result = race(
    width=400, height=400, land=[], current=[], start=[30, 280], finish=[[396, 355], [2, 227]],
    buoys=[{"name": "Near", "at": [84, 274], "side": "starboard"}],
)
assert swept_on_legs(result, result.routed, 0, [place([30, 280])], [place([199, 291])]) < 180
