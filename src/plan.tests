import random
import ./course { Course }
import ./direct
import ./referee { degrees_around, expect_fair, expect_late, points_reached }
import ./rounding { Side }
import ./samples {
  Harbor, Sample, Squall, buoy_at, drawn_harbor, drawn_rocks, harbor, plan_of, point_on, rectangle,
  rock_behind_the_top, steady_current, steady_wind, tide,
}
import ./track { Track }

fn course_with(sample: Sample, points: [Text]) -> Course {
  Sample { ..sample, plans: [plan_of("Plan", points)] }.course()
}

// Sails the course's first plan, and has the referee judge it.
fn sailed(course: Course, late_seconds: Lateness = 0) -> Track {
  points = course.plans[0].points
  track = direct.sail(course, points, late_seconds).track
  expect_fair(track)
  expect_late(track, late_seconds)
  if track.finish_second() is not none { expect points_reached(track, points) == points.size }
  track
}

// Returns the finishing time and the number of turns.
fn result_of(sample: Sample, points: [Text]) -> (Int, Int)? {
  course = course_with(sample, points)
  track = sailed(course)
  (try track.finish_second(), track.turns().size)
}

// It's 1,500 m due north at 6 knots, which takes 486 seconds.
fn reach() -> Sample { Sample { wind: steady_wind(90, 10) } }

// Out and back across the wind, to a buoy whose gate runs due north.
fn out_and_back() -> Sample {
  Sample {
    ..reach(),
    buoys: `[{"name": "A", "at": [1000, 900], "side": "port"}]`,
    finish: "[[900, 200], [1100, 200]]",
  }
}

test "it heads on from the first whole second after it reaches a point" {
  // The point's circle is 480 m away, which takes 155.5 seconds.
  course = course_with(reach(), [point_on(1, 700, 600)])
  track = sailed(course)
  last_westward = try track.moves.last_where(move => move.to.at.x < move.from.at.x)
  expect last_westward.to.second == 156
}

test "it starts on the tack for its first aim, past any point that it's already near" {
  (x, tack) = each((1500, boat.Tack.port), (500, boat.Tack.starboard))
  course = course_with(Sample {}, [point_on(1, 2000 - x, 300, 600), point_on(1, x, 600)])
  expect sailed(course).moves[0].from.tack == tack and sailed(course).moves[0].order is :sail(_, _)
}

test "a point that's listed twice is reached once, however small" {
  point = point_on(1, 700, each(600..610), 1)
  expect result_of(reach(), [point, point]) is some(result)
    and result == result_of(reach(), [point])
}

test "it goes around land to a point, and doesn't finish if there's no way" {
  wall = "[[[300, 900], [2100, 900], [2100, 901], [300, 901]]]"
  expect result_of(Sample { ..reach(), land: wall }, [point_on(1, 1000, 1000)]) is not none

  // The corner is walled off, but a wide enough point reaches across the wall.
  corner = Sample { ..reach(), land: "[[[-1, 300], [300, -1], [301, -1], [-1, 301]]]" }
  expect result_of(corner, [point_on(1, 100, 100, 70)]) is none
  expect result_of(corner, [point_on(1, 100, 100, 72)]) is not none
}

test "a point on a buoy can be reached if it's wider than the buoy's room" {
  leg = each(1, 2)
  expect result_of(out_and_back(), [point_on(leg, 1000, 900, each(16, 20))]) is not none
  expect result_of(out_and_back(), [point_on(leg, 1000, 900, 14)]) is none
}

test "a buoy that's rounded on the way to a point counts" {
  course = course_with(out_and_back(), [point_on(1, 1100, 1000), point_on(1, 700, 1000)])
  track = sailed(course)

  // It's 262, 123 and 296 seconds from place to place, and one gybe.
  expect track.finish_second() == 701
  expect track.at_gates()[0].at.y > 97_000
}

test "it unwinds each time that its points led it around a buoy the wrong way" {
  laps = each(1..=3)
  circle = [point_on(1, 900, 1000), point_on(1, 1100, 1000), point_on(1, 1000, 700)]
  course = course_with(out_and_back(), List.filled(laps, circle).flat_map(points => points))
  track = sailed(course)
  expect track.finish_second() is not none
  expect track.moves.map(move => move.to.progress.to_unwind()).max() == laps
}

test "it still has to round the buoy when its point leads it around a rock behind it" {
  course = rock_behind_the_top().course()
  track = sailed(course)
  expect track.moves.any(move => move.to.at.y > 80_000 and move.to.at.x > 60_000)
  expect track.finish_second() is some(1080..=1140)
}

test "a point that's hidden behind a rock takes no loop on the next leg" {
  sample = rock_behind_the_top()
  points = [point_on(2, 530, 1000)]
  (open_water, _) = try result_of(Sample { ..sample, land: "[]" }, points)
  expect result_of(sample, points) is some((seconds, _)) and seconds < open_water + 90
  expect degrees_around(sailed(course_with(sample, points)), 0) is some(degrees) and degrees < 180.0
}

test "it rounds a buoy again from behind a rock, if its points led it back around out there" {
  sample = Sample { ..rock_behind_the_top(), land: "[{rectangle(560, 880, 640, 920)}]" }
  places = [(650, 850), (500, 850), (500, 1000), (700, 1000), (500, 1000)]
  course = course_with(sample, places.map(((x, y)) => point_on(1, x, y)))
  track = sailed(course)
  expect track.finish_second() is not none and track.at_gates()[0].at.y > 92_000
}

test "a rock that lies past the next buoy neither spares a loop around it nor adds one" {
  sample = Sample {
    ..reach(),
    buoys: "[{buoy_at(1000, 900, :port)}, {buoy_at(1000, 950, each(Side.all))}]",
    finish: "[[930, 1700], [1030, 1700]]",
  }

  points = [point_on(1, 1200, 1000), point_on(1, 1100, 1050)]
  rocky = Sample { ..sample, land: "[{rectangle(1300, 1150, 1310, 1160)}]" }
  expect result_of(rocky, points) == result_of(sample, points)
}

test "it rounds a buoy again if its points led it back around" {
  points = [point_on(1, 1100, 1000), point_on(1, 900, 1000), point_on(1, 1100, 1000)]
  course = course_with(out_and_back(), points)
  track = sailed(course)
  expect track.finish_second() is not none
  expect track.moves.count(move => move.to.progress.passed < move.from.progress.passed) == 1
}

test "it keeps its rounding on the way to a later leg's point that's back behind the buoy" {
  course = course_with(out_and_back(), [point_on(2, 1200, 1000)])
  track = sailed(course)
  expect track.finish_second() is not none
  expect track.moves.all(move => move.to.progress.passed >= move.from.progress.passed)
}

test "it goes around the end of the finish line to a point beyond it" {
  current = each("[]", steady_current(0, 2))
  course = course_with(Sample { wind: steady_wind(each(0, 90, 180), 10), current }, [
    point_on(1, 1000, 1800),
  ])
  track = sailed(course)
  expect track.finish_second() is not none
  expect track.moves.any(move => (move.to.at.x - 100_000).abs() > 5_000)

  // There's no way around a line from shore to shore.
  expect result_of(Sample { ..reach(), finish: "[[0, 1700], [2000, 1700]]" }, [
    point_on(1, 1000, 1800),
  ]) is none
}

test "a point that's on the line, or reaches across it, is no detour" {
  point = each(point_on(1, 1000, 1700, 1), point_on(1, 1000, 1715))
  expect result_of(reach(), [point]) is some((486..=487, 0))
}

test "it turns again in the same place when its plan comes back there" {
  there_and_back = [point_on(1, 1000, 600), point_on(1, 1000, 300)]
  expect result_of(Sample {}, List.filled(4, there_and_back).flat_map(points => points)) is not none
}

test "points that it's always near don't change the direct boat's track" (generated: Harbor) {
  set_time_limit(240s)
  everywhere = [point_on(1, 0, 0, 9_000), point_on(1, 2000, 0, 9_000)]
  course = course_with(generated.sample(), everywhere)
  expect sailed(course).moves.map(move => move.to) == direct.race(course).moves.map(move => move.to)
}

// The places are clear of a harbor's islands, but some are on its buoys or its finish line.
fn points_in_harbor(drawn: [(u8, u8, u8, u8)]) -> List<Text> {
  drawn.sorted_by(((leg, _, _, _)) => leg % 3).map(((leg, x, y, size)) => {
    within = [1, 5, 20, 20, 60, 300][size % 6]
    point_on(1 + leg % 3, 10 + Int(x) % 5 * 400 + Int(x) / 5, Int(y) % 20 * 100, within)
  })
}

test "it sails fairly to any points in any harbor" (
  generated: Harbor,
  drawn: [(u8, u8, u8, u8); 3],
) {
  set_time_limit(240s)
  course = course_with(generated.sample(), points_in_harbor(drawn))
  _ = sailed(course)
}

test "a move may end exactly in line with the start, the buoy and a corner behind it" {
  in_line = harbor([(2, :starboard), (0, :port)], [0, 0, 2], (2, 1), 2, 2)
  expect result_of(in_line.sample(), [point_on(2, 10, 0, 1)]) is not none
}

test "it finishes each of 100 drawn plans" {
  set_time_limit(240s)
  var rng = random.new(1), failures = List<Int>()
  for index in 0..100 {
    drawn = drawn_harbor(edit rng)
    points = List.filled_by(
      3,
      _ => (u8(rng.below(256)), u8(rng.below(256)), u8(rng.below(256)), u8(rng.below(256))),
    )
    if result_of(drawn.sample(), points_in_harbor(points)) is none { failures.push(index) }
  }

  expect failures == []
}

test "among drawn rocks, it finishes fairly in each of 100 plans that stray all over the chart" {
  set_time_limit(240s)
  var rng = random.new(1), failures = List<Int>()
  for index in 0..100 {
    sample = drawn_rocks(edit rng)

    // These places are between the squares that the land is in.
    points = [1, 1, 2, 3].map(leg => point_on(leg, 100 + 200 * rng.below(6), 50 + rng.below(1100)))
    if result_of(sample, points) is none { failures.push(index) }
  }

  expect failures == []
}

test "it finishes where it once went back for a point forever, or was trapped against the line" {
  (tricky, points) = each(
    (
      harbor([(9, :port), (13, :port)], [4, 5, 13], (128, -55), 108, 4),
      [point_on(1, 59, 1500, 5), point_on(1, 1250, 1200), point_on(2, 33, 700, 300)],
    ),
    (
      harbor([(5, :starboard), (15, :starboard)], [2, 7, 15], (4, 85), 137, 32),
      [point_on(1, 1657, 300, 1), point_on(2, 1616, 600), point_on(2, 54, 1000, 1)],
    ),
    (
      harbor([(15, :port), (7, :port)], [12, 12, 9], (77, 107), 170, 70),
      [point_on(1, 1216, 0, 300), point_on(3, 1216, 200, 60), point_on(3, 429, 200, 300)],
    ),
  )

  expect result_of(tricky.sample(), points) is not none
}

test "it doesn't circle by a buoy when the finish line hides its next point" {
  sample = Sample {
    meters_square: 1000,
    height: 800,
    start: "[670, 140]",
    buoys: "[{buoy_at(840, 170, :starboard)}]",
    finish: "[[677, 174], [663, 106]]",
    wind: steady_wind(275, 14),
    current: tide(130, 1.5),
    turn_seconds: 15,
    polar: """
      "wind_knots": [12, 18], "speeds": [
        \{"angle": 35, "knots": [3.8, 4.1]}, \{"angle": 45, "knots": [5.1, 5.5]},
        \{"angle": 60, "knots": [5.8, 6.3]}, \{"angle": 90, "knots": [6.7, 7.8]},
        \{"angle": 120, "knots": [6.9, 8.8]}, \{"angle": 145, "knots": [6.1, 8.2]},
        \{"angle": 180, "knots": [4.3, 6.0]}
      ]
      """,
  }

  course = course_with(sample, [point_on(2, 270, 230)])
  expect sailed(course, each(9..=11)).finish_second() is some(780..=840)
}

// Returns where a late boat is when its seconds are up, in whole meters.
fn setting_off(track: Track, late_seconds: Int) -> (Int, Int)? {
  move = try track.moves.first_where(move => move.from.second == late_seconds)
  (move.from.at.x / 100, move.from.at.y / 100)
}

test "in slack water and a steady wind, a late start costs just its seconds" (
  generated: Harbor,
  late_seconds: Lateness,
) {
  set_time_limit(240s)
  sample = Harbor { ..generated, wind_shift: 0 }.sample()
  course = course_with(Sample { ..sample, current: "[]", time_limit_minutes: 600 }, [])
  on_time = sailed(course)

  // Only a boat that's on time pays for a turn before it has sailed.
  if on_time.moves.first()?.order == :turn { return }
  under_way = sailed(course, late_seconds).moves.filter(move => move.from.second >= late_seconds)
  expect under_way.map(move => boat.Boat { ..move.to, second: move.to.second - late_seconds })
    == on_time.moves.map(move => move.to)
}

test "in open water, a late boat goes with the current wherever it is" (squall: Squall, late: u8) {
  set_time_limit(120s)
  course = course_with(Sample { ..squall.sample(), finish: "[[950, 1990], [1050, 1990]]" }, [])
  adrift = sailed(course, late).moves.filter(move => move.from.second < late)
  expect adrift.all(move => move.order is :drift(_))
  expect (adrift.last()?.to.second else 0) == late
}

test "it sets off on the tack for its first aim from where it has drifted to" {
  // The current takes it 103 m east, from one side of the point to the other.
  sample = Sample { current: steady_current(90, 1) }
  course = course_with(sample, [point_on(1, 1050, 600)])
  expect sailed(course).moves[0].from.tack == :port
  first = try sailed(course, 200).moves.first_where(move => move.from.second == 200)
  expect first.from.tack == :starboard and first.order is :sail(_, _)
}

test "getting under way is free when the current or the chart's edge calls for the other tack" {
  sample = each(
    // The finish is to leeward on starboard tack, but it has to steer well left of it.
    Sample { wind: steady_wind(175, 10), current: steady_current(90, 2) },
    // It's against the west edge, and the finish is to windward on starboard tack.
    Sample { start: "[10, 200]", wind: steady_wind(40, 10), current: steady_current(270, 1) },
  )

  course = course_with(sample, [])
  first = try sailed(course, 30).moves.first_where(move => move.from.second == 30)
  expect first.order is :sail(_, _) and first.from.tack == :port
}

test "a late boat is carried up to a shore, a buoy's room or the chart's edge, and sails on" {
  // The current takes it 1.03 m west each second.
  sample = Sample { current: steady_current(270, 2), wind: steady_wind(each(0, 90, 180), 10) }
  (blocked, x) = each(
    (Sample { ..sample, land: "[[[900, 100], [955, 100], [955, 300], [900, 300]]]" }, 955),
    (Sample { ..sample, buoys: `[{"name": "A", "at": [940, 200], "side": "starboard"}]` }, 955),
    (Sample { ..sample, start: "[45, 200]" }, 0),
  )

  course = course_with(blocked, [])
  track = sailed(course, 125)
  expect setting_off(track, 125) == (x, 200) and track.finish_second() is not none
}

test "a late boat drifts off a shore when the tide turns" {
  tide = `[{"readings": [{"minute": 1, "toward": 180, "knots": 2}, {"minute": 2, "toward": 0, "knots": 2}]}]`
  course = course_with(Sample { ..reach(), start: "[1000, 10]", current: tide }, [])

  // It gains 10 m as the tide builds, and 62 m in the minute after.
  expect setting_off(sailed(course, 180), 180) == (1000, 72)
}

test "a late boat can drift across the finish, but not with a point left" {
  sample = Sample { ..reach(), start: "[1000, 1655]", current: steady_current(0, 2) }
  over = course_with(sample, [point_on(1, 1000, 1698, 1)])
  expect sailed(over, 100).finish_second() == 44

  aside = course_with(sample, [point_on(1, 1200, 1600)])
  track = sailed(aside, 100)
  expect setting_off(track, 100) == (1000, 1699) and track.finish_second() is not none
}

const buoy_to_port = `[{"name": "A", "at": [1000, 900], "side": "port"}]`

test "a buoy counts from the second that a late boat drifts past it" {
  // The buoy is on the straight line to the finish, and its gate is 65 m north of the start.
  sample = Sample {
    start: "[1030, 855]",
    buoys: buoy_to_port,
    finish: "[[650, 1350], [750, 1350]]",
    current: steady_current(0, 2),
  }

  course = course_with(sample, [])
  expect sailed(course, 100).at_gates().map(boat => boat.second) is [64, _]
}

test "a late boat that drifts the wrong way around a buoy unwinds it" {
  // The buoy takes a loop, and its gate runs due south.
  sample = Sample {
    start: "[1045, 950]",
    buoys: buoy_to_port,
    finish: "[[505, 1350], [595, 1450]]",
    current: steady_current(205, 2),
  }

  course = course_with(sample, [])
  track = sailed(course, 150)
  expect track.moves.any(move => move.order is :drift(_) and move.to.progress.to_unwind() == 1)
  expect track.finish_second() is not none
}

test "a boat that's later than the time limit drifts until then" {
  sample = Sample { current: steady_current(90, 1), time_limit_minutes: each(0, 3) }
  course = course_with(sample, [point_on(1, 1002, 200, 1)])
  expect sailed(course, 3600).boat.second == course.time_limit_seconds
}

test "a late boat sails fairly to any points in any harbor" (
  generated: Harbor,
  drawn: [(u8, u8, u8, u8); 2],
  late_seconds: Lateness,
) {
  set_time_limit(240s)
  course = course_with(generated.sample(), points_in_harbor(drawn))
  track = sailed(course, late_seconds)
  expect track.boat.second >= late_seconds or track.finish_second() is not none
}

test "a late boat finishes in each of 100 drawn harbors" {
  set_time_limit(240s)
  var rng = random.new(2), failures = List<Int>()
  for index in 0..100 {
    course = course_with(drawn_harbor(edit rng).sample(), [])
    if sailed(course, rng.below(3601)).finish_second() is none { failures.push(index) }
  }

  expect failures == []
}
