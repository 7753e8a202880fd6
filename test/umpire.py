"""Judges a race from only the course file, the printed results and the picture."""
import cmath
import itertools
import math
import re

from readback import Race, place, value_at

KNOT = 185_200 / 3600


def judge(course):
    """Races the course, checks every rule for each boat, and returns the race."""
    race = Race(course)
    check_picture(race)
    check_layers(race.boats)
    check_ending(race)
    for boat, plan in zip(race.plans, course.get("plans", []), strict=True):
        check_points(race, boat, plan)
    for boat in race.boats:
        for check in [check_water, check_roundings, check_turns, check_lateness, check_headway, check_speed, check_scores]:
            check(race, boat)
    return race


def cross(a, b):
    """Returns a number above 0 if b is counterclockwise from a. It's exact for whole numbers."""
    return int(a.imag) * int(b.real) - int(a.real) * int(b.imag)


def touches(a, b, c, d):
    for part in (lambda p: p.real, lambda p: p.imag):
        if max(part(a), part(b)) < min(part(c), part(d)) or max(part(c), part(d)) < min(part(a), part(b)):
            return False
    return cross(b - a, c - a) * cross(b - a, d - a) <= 0 and cross(d - c, a - c) * cross(d - c, b - c) <= 0


def swept(center, places):
    """Returns how many degrees counterclockwise a string through these places goes around."""
    return -sum(math.degrees(cmath.phase((b - center) / (a - center))) for a, b in zip(places, places[1:]))


def flow(stations, bearing, at, second):
    """Blends the stations' readings into centimeters a second, along their bearings."""
    total = weights = 0
    for station in stations:
        readings = [
            (reading["minute"] * 60, cmath.rect(reading["knots"] * KNOT, math.radians(reading[bearing])))
            for reading in station["readings"]
        ]
        weight = (abs(at - place(station.get("at", (0, 0)))) ** 2 + 1) ** -2
        total, weights = total + value_at(readings, second) * weight, weights + weight
    return total / weights if stations else 0


def check_picture(race):
    """The animations are well formed, and the land and the buoys are drawn where the file has them."""
    for animation in race.svg.findall(".//*[@keyTimes]"):
        times = [float(time) for time in animation.get("keyTimes").split(";")]
        assert times == sorted(times) and times[0] == 0 and times[-1] == 1
        assert len(times) == len(animation.get("values").split(";"))

    style = race.svg.find("{*}style").text
    assert len({re.search(rf"\.{boat.name} {{ color: (#\w+)", style)[1] for boat in race.boats}) == len(race.boats)
    frontiers = [group.get("class") for group in race.svg.iter() if "frontier" in group.get("class", "")]
    assert frontiers == ["direct frontier", "routed frontier"]

    for minute, group in enumerate(race.svg.findall("*/*[@class='clock']/..")):
        assert group[0].text == f"Minute {minute}" and race.shown_from(group) == minute * 60

    for path, corners in zip(race.svg.findall(".//*[@class='land']"), race.course.get("land", []), strict=True):
        for pixel, corner in zip(path.get("d").strip("MZ").split(), corners, strict=True):
            assert is_drawn_at(race, race.place(pixel), place(corner))

    marks = [group for group in race.svg.iter() if group.get("class", "").startswith("buoy ")]
    for mark, buoy in zip(marks, race.course.get("buoys", []), strict=True):
        pixel, mirror = mark.get("transform").removeprefix("translate(").split(") ")
        assert is_drawn_at(race, race.place(pixel), place(buoy["at"]))
        assert mirror == {"port": "scale(-1,1)", "starboard": "scale(1,1)"}[buoy["side"]]


def check_ending(race):
    """The routed boat never loses. The play lasts until the last boat is done, and ends with the printed lines."""
    assert all(boat.finish is None or race.routed.finish <= boat.finish for boat in race.boats)
    assert race.seconds == max(boat.track[-1][0] for boat in race.boats)

    ending = race.svg.find(".//*[@class='verdict']/..")
    assert [text.text for text in ending[:-1]] == race.closing_lines
    assert race.keys(ending[-1]) == [(0, 0), (race.seconds, 1)]


def check_points(race, boat, plan):
    """Its points are drawn. If it finishes, it came near each in order, after the buoys before its leg."""
    assert boat.score.find("*[@class='name']").text == plan["name"]
    pins, circles = (race.svg.findall(f".//*[@class='{boat.name} {kind}']") for kind in ["point", "within"])
    for point, pin, circle in zip(plan["points"], pins, circles, strict=True):
        assert abs(float(circle.get("r")) - point.get("within", 20) * race.pixels_per_meter) <= 0.01
        for drawn in [pin, circle]:
            assert is_drawn_at(race, race.place(drawn.get("transform")[len("translate(") : -1]), place(point["at"]))

    if boat.finish is None:
        return

    # The places are a hundredth of a move apart. A buoy is rounded during the move that ends at its time.
    path = [(move.end, move.a + (move.b - move.a) * i / 100, abs(move.b - move.a) / 200) for move in boat.moves for i in range(101)]
    index = 0
    for point in plan["points"]:
        earliest = ([0] + boat.splits)[point["leg"] - 1]
        center, radius = place(point["at"]), point.get("within", 20) * 100
        while path[index][0] < earliest or abs(path[index][1] - center) > radius + path[index][2]:
            index += 1
            assert index < len(path), f"{plan['name']} finished without reaching {point}"


def check_layers(boats):
    """Were any two on one track, the wake, hull and rings that are drawn first would show around the others."""
    for under, over in itertools.combinations(sorted(boats, key=lambda boat: boat.drawn_order), 2):
        assert under.wake_width >= over.wake_width + 2 and under.rim_width >= over.rim_width + 4
        assert all(big >= small + 2 for big in under.ring_radii for small in over.ring_radii)


def is_drawn_at(race, drawn, at):
    """What doesn't move is written to a hundredth of a pixel."""
    return abs(drawn - at) <= 1 / race.pixels_per_meter + 1


def check_water(race, boat):
    """It leaves from the start, and keeps off the land, on the chart and out of each buoy's room."""
    course = race.course
    assert boat.track[0] == (0, place(course["start"]))
    for corners in course.get("land", []):
        shore = [place(corner) for corner in corners + corners[:1]]
        assert abs(swept(boat.track[0][1], shore)) < 180
        for move in boat.moves:
            assert not any(touches(move.a, move.b, c, d) for c, d in zip(shore, shore[1:])), move

    for move in boat.moves:
        assert 0 <= move.b.imag <= course["width"] * 100 and 0 <= move.b.real <= course["height"] * 100
        for buoy in course.get("buoys", []):
            gap, path = place(buoy["at"]) - move.a, move.b - move.a
            share = min(max((gap / path).real, 0), 1) if path else 0
            assert abs(gap - path * share) >= course.get("buoy_room", 15) * 100 - 1e-6, move


def places_on_legs(boat, index):
    """Returns its places on the legs to a buoy and from it."""
    first, _, last = ([0] + boat.splits)[index : index + 3]
    return [at for second, at in boat.track if first <= second <= last]


def swept_on_legs(race, boat, index, before=(), after=()):
    """Returns the degrees that it goes the required way around a buoy, on the legs to it and from it."""
    buoy = race.course["buoys"][index]
    return swept(place(buoy["at"]), [*before, *places_on_legs(boat, index), *after]) * (1 if buoy["side"] == "port" else -1)


def pulled_tight(places, pegs):
    """Carries a tight string's end through the places. Returns the pegs that hold it, with 1 for clockwise."""
    held, heading = [(places[0], 0, 0)], 0
    for a, b in zip(places, places[1:]):
        while a != b:
            last, last_way, arriving = held[-1]
            ahead = cmath.rect(1, heading)
            swing = cmath.phase((b - last) / ahead)
            way, side = 1 if swing > 0 else -1, ((last - a) / (b - a)).imag
            turns = [(way * cmath.phase((peg - last) / ahead), peg) for peg in pegs if peg != last and ((peg - a) / (b - a)).imag * side > 0]
            turns = [turn for turn in turns if turn[0] > 1e-13] + [(abs(swing), "end")]
            if last_way == -way:
                turns.append((abs(heading - arriving), "off"))
            radians, peg = min(turns, key=lambda turn: turn[0])
            heading += way * radians
            if peg == "end":
                break
            held = held[:-1] if peg == "off" else held + [(peg, way, heading)]
    return [(peg, way) for peg, way, _ in held[1:]]


def sides_of(corners):
    return list(zip(corners, corners[1:] + corners[:1]))


def shortest_ways(race, mark, buoy):
    """Returns each way by water that ties for shortest, short of the buoy. It has each place, and the land that it touches there."""
    land = [[place(corner) for corner in corners] for corners in race.course.get("land", [])]
    edges = [edge for corners in land for edge in sides_of(corners)]

    def is_all_water(a, b):
        return not any(touches(a, b, *edge) for edge in edges)

    if is_all_water(mark, buoy):
        return [[(mark, None)]]

    # A way turns 3 cm off the tip of a corner.
    stops = {}
    for corners in land:
        for (before, corner), (_, after) in sides_of(sides_of(corners)):
            tip = sum(cmath.rect(1, cmath.phase(corner - other)) for other in (before, after))
            tip = corner + cmath.rect(3, cmath.phase(tip))
            if 0 <= tip.imag <= race.course["width"] * 100 and 0 <= tip.real <= race.course["height"] * 100:
                stops[complex(round(tip.real), round(tip.imag))] = corners

    reached, found = {mark: (0, [(mark, None)])}, []
    while reached:
        here = min(reached, key=lambda stop: reached[stop][0])
        length, way = reached.pop(here)
        stops.pop(here, None)
        if is_all_water(here, buoy):
            found.append((length + abs(buoy - here), way))
        for stop, corners in stops.items():
            if length + abs(stop - here) < reached.get(stop, [math.inf])[0] and is_all_water(here, stop):
                reached[stop] = (length + abs(stop - here), way + [(stop, corners)])
    return [way for length, way in found if length < min(length for length, _ in found) + 10] or [[(mark, None)]]


def goes_around(race, string, buoy):
    """Whether a string from mark to mark goes as far around the buoy as the shortest way that rounds it does."""
    at, sign = place(buoy["at"]), 1 if buoy["side"] == "port" else -1
    for way_in, way_out in itertools.product(shortest_ways(race, string[0], at), shortest_ways(race, string[-1], at)):
        coming, going = [stop for stop, _ in way_in], [stop for stop, _ in reversed(way_out)]

        # At the buoy, the way goes half a circle or more around it. A shore that it grazes can take a hair off that.
        degrees = (sign * swept(at, [coming[-1], going[0]]) - 179.9) % 360 + 179.9
        behind = cmath.rect(1e9, cmath.phase(coming[-1] - at) - sign * math.radians(degrees / 2))
        extra = sign * (swept(at, string) - swept(at, coming) - swept(at, going)) - degrees

        # The one excuse is that it went the other side of land that the way touches, and that reaches behind the buoy.
        excused = [
            sign * (swept(corners[0], string) - swept(corners[0], [*coming, at, *going]))
            for _, corners in way_in[1:] + way_out[1:]
            if any(abs(swept(at, [at + behind, a])) < 45 or touches(at, at + behind, a, b) for a, b in sides_of(corners))
        ]
        if extra > min([0, *excused]) - 180:
            return True
    return False


def check_roundings(race, boat):
    """It passes each buoy with only water between them and goes around it. Pulled tight, its track catches on the buoy."""
    course = race.course
    splits = [split for split in boat.splits if split is not None]
    assert splits == sorted(splits) == boat.splits[: len(splits)]

    line = [place(end) for end in course["finish"]]
    marks = [place(course["start"]), *(place(buoy["at"]) for buoy in course.get("buoys", [])), sum(line) / 2]
    ends = [[mark] for mark in marks]
    if boat.finish is not None:
        last = boat.moves[-1]
        assert last.end == boat.finish and touches(last.a, last.b, *line)
        assert cross(line[1] - line[0], last.a - line[0]) * cross(line[1] - line[0], marks[-2] - line[0]) > 0

        # At the finish, the string may also end where the boat crosses.
        share = cross(line[1] - line[0], line[0] - last.a) / cross(line[1] - line[0], last.b - last.a)
        ends[-1].append(last.a + (last.b - last.a) * share)

    land = [[place(corner) for corner in corners] for corners in course.get("land", [])]
    edges = [edge for corners in land for edge in sides_of(corners)]
    has_island = any(all(0 <= x <= course["width"] and 0 <= y <= course["height"] for x, y in corners) for corners in course.get("land", []))

    def is_all_water(a, b):
        return not any(touches(a, b, *edge) for edge in edges)

    for index in range(len(splits) - 1):
        at, way = marks[index + 1], 1 if course["buoys"][index]["side"] == "starboard" else -1
        move = next(move for move in boat.moves if move.end == splits[index])
        assert way * cross(move.b - move.a, at - move.a) < 0, f"{boat.name} has buoy {index + 1} on the wrong side"

        # It may complete its rounding behind a rock, if it has passed between the two on that leg.
        passes = [it for it in boat.moves if ([0] + splits)[index] < it.end <= move.end and way * cross(it.b - it.a, at - it.a) < 0]
        spots = [(it, it.a + (it.b - it.a) * i / 10) for it in reversed(passes) for i in range(11)]
        behind = (spot for it, spot in spots if it == move or abs(swept(at, [move.b, spot])) < 60)
        assert any(is_all_water(at, spot) for spot in behind), f"{boat.name} is behind land"

        # The buoy has a hair's width, so that a straight string touches it. No peg is in line with two other places.
        buoy = at + cmath.rect(0.01, cmath.phase(move.b - at)) + cmath.rect(1e-4, 1)
        pegs = [buoy] + [corner + cmath.rect(1e-4, 2.4 * i + 2) for i, (corner, _) in enumerate(edges)]
        slack = [[marks[index], *places_on_legs(boat, index), end] for end in ends[index + 2]]
        assert any(goes_around(race, string, course["buoys"][index]) for string in slack), f"{boat.name} didn't go around buoy {index + 1}"

        # An island can hold the string off a buoy that the boat did go around.
        strings = [pulled_tight(string, pegs) for string in slack]
        is_held = any(peg != buoy for string in strings for peg, _ in string)
        land_has_a_say = is_held or not (is_all_water(marks[index], at) and is_all_water(at, marks[index + 2]))
        assert any((buoy, way) in string for string in strings) or has_island and land_has_a_say, f"{boat.name} missed buoy {index + 1}"


def check_turns(race, boat):
    """The boom changes sides once for each reported turn, while the boat waits out the penalty."""
    course = race.course
    penalty = course["boat"]["turn_seconds"]
    turns = [move for move in boat.moves if move.is_turn]
    swings = [(a[0], b[0]) for a, b in zip(boat.boom, boat.boom[1:]) if a[1] * b[1] < 0]
    assert len(turns) == boat.turns and boat.turning_seconds == boat.turns * penalty
    for turn, (start, end), (_, ring) in zip(turns, swings, boat.rings, strict=True):
        assert start <= turn.start and turn.end - turn.start == penalty and turn.end <= end
        assert is_drawn_at(race, ring, turn.a)
        drift = flow(course.get("current", []), "toward", turn.a, turn.start) * penalty
        assert turn.a == turn.b or is_within(turn.b - turn.a - drift, 0.5), turn


def is_within(error, centimeters):
    return max(abs(error.real), abs(error.imag)) <= centimeters + 1e-6


def check_lateness(race, boat):
    """Until its seconds are up, it goes only with the current, taken afresh every ten seconds, or holds its place."""
    for move in boat.moves:
        if move.start < boat.late_seconds:
            assert not move.is_turn and move.end <= min(boat.late_seconds, move.start + 10), move
            drift = flow(race.course.get("current", []), "toward", move.a, move.start) * (move.end - move.start)
            assert move.a == move.b or is_within(move.b - move.a - drift, 0.5), move


def check_headway(race, boat):
    """At each second, the wind there allows both its way through the water and the way that it points."""
    course = race.course
    closest = course["boat"]["speeds"][0]["angle"]
    for move in boat.moves_under_sail():
        duration = move.end - move.start
        drift = flow(course.get("current", []), "toward", move.a, move.start) * duration
        only_drifts = is_within(move.b - move.a - drift, 0.5)
        for second in range(move.start, move.end + 1):
            at = move.a + (move.b - move.a) * (second - move.start) / duration
            way = move.b - move.a - flow(course.get("current", []), "toward", at, second) * duration
            wind_from = flow(course["wind"], "from", at, second)
            if abs(wind_from) < 1e-9 or is_within(way, 0.5):
                continue

            # The hull may flip at the second where two moves meet.
            hull = cmath.rect(1, math.radians(value_at(boat.hull, min(second, move.end - 0.001))))
            for name, direction in [("way", way)] if only_drifts else [("way", way), ("hull", hull)]:
                angle = move.side * math.degrees(cmath.phase(direction / wind_from)) % 360
                assert closest - 2 <= angle <= 182, f"{boat.name}'s {name} is at {angle:.2f} at second {second}"


def table_speed(table, angle, wind):
    """Returns centimeters a second, for a wind in knots."""
    by_angle = [
        (row["angle"], value_at([(0, 0), *zip(table["wind_knots"], row["knots"])], wind))
        for row in table["speeds"]
    ]
    return value_at(by_angle, angle) * KNOT if angle >= by_angle[0][0] else 0


def check_speed(race, boat):
    """It goes the way that its hull points, at the table's speed in the weather where the move begins."""
    course = race.course
    for move in boat.moves_under_sail():
        duration = move.end - move.start
        wind_from = flow(course["wind"], "from", move.a, move.start)
        wind_bearing = math.degrees(cmath.phase(wind_from))
        off_the_wind = move.side * (value_at(boat.hull, move.start + duration / 2) - wind_bearing) % 360
        angle = round(off_the_wind)
        assert abs(wind_from) < 1e-9 or abs(off_the_wind - angle) < 0.01 and angle <= 180, move

        speed = table_speed(course["boat"], angle, abs(wind_from) / KNOT)
        headway = cmath.rect(speed, math.radians(wind_bearing + move.side * angle))
        drift = flow(course.get("current", []), "toward", move.a, move.start)
        assert is_within(move.b - move.a - (headway + drift) * duration, 1), move


def check_scores(race, boat):
    """The scoreboard counts each turn as it begins, and ends on the printed results."""
    counters = [(race.shown_from(group), group[0].text) for group in boat.score.findall("*/*[@class='turns']/..")]
    starts = [0] + [second for second, _ in boat.rings]
    assert [(second, int(text.split()[0])) for second, text in counters] == list(zip(starts, range(len(starts))))

    clock = "No finish" if boat.finish is None else f"{boat.finish // 60}:{boat.finish % 60:02}"
    assert boat.score.find("*/*[@class='time']").text == clock
    assert abs(sum(abs(move.b - move.a) for move in boat.moves) / 100 - boat.meters) <= 0.5 + 1e-6
