"""Races a course with the built program, and reads back what a viewer would get.

A vector is a complex number, whose real part is north and whose phase is its compass bearing.
Places are in whole centimeters, as the program's are.
"""
import bisect
import json
import os
import subprocess
import xml.etree.ElementTree as xml
from collections import namedtuple
from pathlib import Path

PLAY_SECONDS, LOOP_SECONDS = 40, 44
EXAMPLE = json.loads((Path(__file__).resolve().parent.parent / "examples/gull-harbor.json").read_text())

# `side` is 1 if the wind is on the port side as the move begins, and -1 if it's to starboard.
Move = namedtuple("Move", "start end a b side is_turn")


def place(meters):
    east, north = meters
    return complex(round(north * 100), round(east * 100))


def seconds(clock):
    minutes, _, rest = clock.partition(":")
    return None if clock == "-" else int(minutes) * 60 + int(rest)


def value_at(keys, second):
    """Plays an animation. Where it jumps, this is the value just after."""
    after = bisect.bisect_right([time for time, _ in keys], second)
    if after in (0, len(keys)):
        return keys[max(after - 1, 0)][1]
    (start, first), (end, last) = keys[after - 1 : after + 1]
    return first + (last - first) * (second - start) / (end - start)


class Race:
    def __init__(self, course):
        self.course = course
        Path("course.json").write_text(json.dumps(course))
        self.printed = subprocess.check_output([os.environ["PROGRAM"], "course.json", "race.svg"], text=True)
        self.svg = xml.parse("race.svg").getroot()

        # The chart's other side is rounded.
        chart = self.svg.find("*/{*}svg")
        side = "width" if chart.get("width") == "1160" else "height"
        self.pixels_per_meter = float(chart.get(side)) / course[side]

        # The direct boat may have no time, so the routed boat's sets the clock.
        plans = course.get("plans", [])
        table, closing = self.printed.split("\n\n")
        rows = [line.split()[-2 - len(plans) :] for line in table.splitlines()[1:]]
        self.closing_lines = closing.splitlines()
        glide = self.svg.find(".//*[@id='routed']/*[@class='boat']/*[@type='translate']")
        last_key = float(glide.get("keyTimes").split(";")[-2])
        self.seconds = round(seconds(rows[-4][0]) / last_key * PLAY_SECONDS / LOOP_SECONDS)
        self.routed = Boat(self, "routed", [row[0] for row in rows])
        self.direct = Boat(self, "direct", [row[1] for row in rows])
        self.plans = [Boat(self, f"plan{i + 1}", [row[i + 2] for row in rows]) for i in range(len(plans))]
        self.boats = [self.routed, self.direct, *self.plans]

        # The routed boat is late too if it has taken a late plan's track.
        for boat, plan in zip(self.plans, plans):
            boat.late_seconds = plan.get("late_seconds", 0)
        self.direct.late_seconds = 0
        self.routed.late_seconds = next((boat.late_seconds for boat in self.boats[1:] if boat.track == self.routed.track), 0)

    def keys(self, animation, read=float):
        """Returns each key's second of the race and its value, without the padding at both ends."""
        pairs = list(zip(animation.get("keyTimes").split(";"), animation.get("values").split(";")))
        scale = self.seconds * LOOP_SECONDS / PLAY_SECONDS
        return [(round(float(time) * scale, 2), read(value)) for time, value in pairs[1:-1]]

    def shown_from(self, group):
        return self.keys(group[1])[1][0]

    def place(self, pixel):
        x, y = (float(part) / self.pixels_per_meter for part in pixel.split(","))
        return place((x, self.course["height"] - y))


class Boat:
    def __init__(self, race, name, column):
        self.name = name
        self.splits = [seconds(clock) for clock in column[:-3]]
        self.finish = self.splits[-1]
        self.turns, self.turning_seconds, self.meters = int(column[-3]), seconds(column[-2]), int(column[-1])

        racer = race.svg.find(f".//*[@id='{name}']")
        self.drawn_order = list(race.svg.iter()).index(racer)
        self.wake_width = float(racer.find("*[@class='wake']").get("stroke-width"))
        self.rim_width = float(racer.find(".//*[@class='rim']").get("stroke-width"))
        self.ring_radii = [float(ring.get("r")) for ring in racer.findall("*/*[@class='turn']")]
        self.score = race.svg.find(f".//*[@id='{name}-score']")
        self.track = race.keys(racer.find("*[@class='boat']/*[@type='translate']"), race.place)
        self.hull = race.keys(racer.find(".//*[@class='hull']/../*[@type='rotate']"))
        self.boom = race.keys(racer.find(".//*[@class='boom']/*"))
        self.rings = [
            (race.shown_from(group), race.place(f"{group[0].get('cx')},{group[0].get('cy')}"))
            for group in racer.findall("*/*[@class='turn']/..")
        ]

        # It starts with the wind on the side away from its boom. Only a ring changes that.
        self.moves = []
        side, due = (1 if self.boom[0][1] < 0 else -1), [second for second, _ in self.rings]
        for (start, a), (end, b) in zip(self.track, self.track[1:]):
            assert start == round(start) and end == round(end)
            is_turn = due[:1] == [start]
            self.moves.append(Move(round(start), round(end), a, b, side, is_turn))
            if is_turn:
                side, due = -side, due[1:]
        assert not due, f"{name} has a ring where no move begins"

    def moves_under_sail(self):
        return [move for move in self.moves if move.start >= self.late_seconds and not move.is_turn and move.a != move.b]

    def seconds_at_anchor(self):
        return sum(move.end - move.start for move in self.moves if move.a == move.b and not move.is_turn)
