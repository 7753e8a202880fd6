#!/usr/bin/env python3
"""Judges races with the coach's plans. Each also checks that its odd thing really happened."""
import random

from readback import EXAMPLE
from umpire import judge


def plan(name, *points, **more):
    return {"name": name, "points": [{"leg": leg, "at": at, "within": within} for leg, at, within in points], **more}


def race(*plans, **changes):
    """By default it's a beat around a rock to a buoy that's left to port, and a run back."""
    return judge({
        "width": 900, "height": 700, "start": [450, 100], "finish": [[350, 80], [550, 80]],
        "land": [[[400, 300], [520, 280], [540, 390], [420, 400]]],
        "buoys": [{"name": "Top", "at": [450, 600], "side": "port"}],
        "wind": [{"readings": [{"minute": 0, "from": 350, "knots": 10}, {"minute": 6, "from": 20, "knots": 12}]}],
        "current": [{"readings": [{"minute": 0, "toward": 90, "knots": 0.5}]}],
        "boat": EXAMPLE["boat"], "plans": plans, **changes,
    })


# Four plans, which finish after the direct boat or with it. Their names are only ever text.
result = race(
    plan("routed", (1, [300, 650], 20), (1, [600, 650], 5)),
    plan("<g id='direct'>&", (1, [470, 430], 1), (2, [700, 640], 20)),
    plan("A name that is far too long for its place on the scoreboard", (2, [450, 30], 10)),
    plan("Rhumb"),
)
assert all(boat.finish > result.direct.finish for boat in result.plans[:3])
assert result.plans[3].track == result.direct.track

# One plan runs out of time, and one finds no way into the buoy's room.
result = race(plan("Tour", *[(1, at, 20) for at in [[50, 650], [850, 50]] * 3]), plan("Ram", (1, [450, 600], 5)), time_limit_minutes=15)
assert result.closing_lines[1:] == ["Tour doesn't finish.", "Ram doesn't finish."]
assert result.direct.finish < 890 < result.seconds

# Only a plan gets through the wall, so the routed boat takes its track.
result = race(
    plan("The slit", (1, [300, 301], 20)),
    land=[[[-10, 200], [299.8, 200], [299.8, 240], [-10, 240]], [[300.2, 200], [610, 200], [610, 240], [300.2, 240]]],
    width=600, height=600, start=[300, 100], buoys=[], current=[], finish=[[160, 500], [240, 500]], time_limit_minutes=5,
    wind=[{"readings": [{"minute": 0, "from": 93, "knots": 10}]}],
)
assert result.direct.finish is None and result.routed.track == result.plans[0].track

# Four long tours.
draw = random.Random(1).randrange
tours = [plan(name, *[(1, [draw(901), 450 + draw(251)], 40) for _ in range(200)]) for name in "ABCD"]
result = race(*tours, time_limit_minutes=2000)
assert all(boat.finish is not None for boat in result.plans)

# Late boats drift in a tide that turns and differs from place to place, while the wind goes all the way around.
result = race(
    *[plan(f"{late} late", late_seconds=late) for late in [1, 45, 333, 3600]],
    wind=[{"readings": [{"minute": minute, "from": minute * 70 % 360, "knots": 10} for minute in range(6)]}],
    current=[
        {"at": at, "readings": [{"minute": 0, "toward": toward, "knots": 1.5}, {"minute": 9, "toward": 90, "knots": 1}]}
        for at, toward in [([400, 100], 300), ([300, 200], 0)]
    ],
)
assert all(boat.finish > boat.late_seconds for boat in result.plans)
assert all(move.a != move.b for move in result.plans[2].moves if move.start < 333)
assert result.plans[3].seconds_at_anchor() > 600

# Only a boat that drifts gets through the wall, so the routed boat takes its track.
result = race(
    plan("Adrift", (1, [300.3, 220], 1), late_seconds=3600),
    land=[[[-10, 200], [300.2, 200], [300.2, 240], [-10, 240]], [[300.4, 200], [610, 200], [610, 240], [300.4, 240]]],
    width=600, height=600, start=[300.3, 100], buoys=[], finish=[[280, 300], [500, 300]], time_limit_minutes=10,
    current=[{"readings": [{"minute": 0, "toward": 0, "knots": 2}]}],
)
assert result.direct.finish is None and result.routed.finish == result.plans[0].finish == 195
