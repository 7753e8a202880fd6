import random
import ./race as contest
import ./report
import ./referee { expect_fair, most_turns_in_a_calm }
import ./samples {
  Harbor, Sample, along_the_edge, drawn_harbor, harbor, rectangle, steady_current, steady_wind,
  tide, triangle,
}

// Races, and returns the finishing time and the number of turns.
fn result_of(sample: Sample) -> (Int, Int)? {
  course = sample.course()
  track = race(course)
  expect_fair(track)
  (try track.finish_second(), track.turns().size)
}

test "on a reach, it sails straight there" {
  // 1,500 m at 6 knots takes 486 seconds.
  expect result_of(Sample { wind: steady_wind(each(90, 270), 10) }) is some((486..=488, 0))
}

test "it holds the straight line across a current" {
  course = Sample { wind: steady_wind(90, 10), current: steady_current(270, 2) }.course()
  track = race(course)
  expect track.finish_second() is not none
  expect track.moves.all(move => (move.to.at.x - course.start.x).abs() < 2_000)
}

test "it beats to a finish that's upwind" {
  // 1,500 m at 5 knots and 45 degrees takes 825 seconds, before any turns.
  expect result_of(Sample {}) is some((seconds, turns))
    and 1 <= turns <= 6
    and 825 <= seconds - 20 * turns <= 860
}

test "it goes around a wall, and gives up if there's no way around" {
  wall = "[[[300, 900], [2100, 900], [2100, 901], [300, 901]]]"
  expect result_of(Sample { land: wall, wind: steady_wind(each(0, 90, 180), 10) }) is not none
  expect result_of(Sample { land: wall.replace("300", "-1") }) is none
}

test "it anchors in a calm or a current that it can't stem" {
  sample = each(Sample { wind: steady_wind(0, 0) }, Sample { current: steady_current(180, 7) })
  course = sample.course()
  expect race(course).boat.at == course.start
}

// It has no foresight, so it can't be sure to finish: see the slalom below.
test "it sails fairly in any harbor" (generated: Harbor) {
  set_time_limit(120s)
  course = generated.sample().course()
  expect_fair(race(course))
}

test "it finishes in each of 200 harbors" {
  set_time_limit(240s)
  var rng = random.new(1)
  for _ in 0..200 {
    drawn = drawn_harbor(edit rng)
    expect result_of(drawn.sample()) is not none
  }
}

// The gap between the buoys is 20 m, and the current takes the boat 30 m in each turn.
test "a slalom that defeats it is still won by the routed boat" {
  set_time_limit(120s)
  course = each(
    harbor([(6, :starboard), (6, :port)], [7, 2, 15], (233, -7), 106, 60),
    harbor([(10, :starboard), (10, :port)], [11, 3, 2], (28, 0), 106, 59),
  )
    .sample()
    .course()

  outcome = contest.run(course, 1_500) else panic("no route")
  expect_fair(outcome.routed)
  expect_fair(outcome.direct)
  expect report.verdict(outcome) == "Only the routed boat finishes."
}

test "it finishes in harbors where it once went in circles, or was trapped against a shore" {
  tricky = each(
    harbor([(0, :port), (0, :starboard)], [0, 0, 0], (0, 0), 121, 19),
    harbor([(2, :port), (0, :starboard)], [0, 0, 0], (55, 0), 0, 1),
    harbor([(1, :starboard), (14, :starboard)], [8, 6, 7], (3, 107), 52, 87),
    harbor([(13, :port), (5, :starboard)], [14, 6, 7], (162, 49), 137, 59),
    harbor([(9, :port), (8, :starboard)], [1, 6, 2], (254, 86), 28, 70),
    harbor([(13, :port), (13, :port)], [0, 15, 7], (96, -128), 211, 28),
    harbor([(12, :port), (12, :port)], [5, 12, 4], (192, -72), 5, 86),
    harbor([(8, :port), (8, :port)], [2, 7, 3], (203, 8), 29, 53),
    harbor([(15, :port), (8, :starboard)], [4, 5, 15], (149, 127), 34, 83),
    harbor([(2, :port), (4, :port)], [10, 6, 4], (200, -15), 229, 78),
    harbor([(15, :starboard), (1, :port)], [7, 12, 8], (90, -50), 56, 54),
    harbor([(6, :starboard), (6, :port)], [7, 2, 15], (233, -7), 102, 60),
  )

  expect result_of(tricky.sample()) is not none
}

// Land that runs off the chart, from one northing to another and from one easting to another.
fn block(south: Int, north: Int, west: Int = -1, east: Int = 99_999) -> Text {
  "[[{west}, {south}], [{east}, {south}], [{east}, {north}], [{west}, {north}]]"
}

// It's 1,500 m at 6 knots, which takes 486 seconds.
fn reach() -> Sample { Sample { wind: steady_wind(90, 10) } }

test "it finishes just short of a quay, or of the chart's edge" {
  expect result_of(Sample { ..reach(), land: "[{block(1704, 2001)}]" }) is some((486..=488, 0))
  expect result_of(Sample {
    ..reach(),
    start: "[1000, 496]",
    finish: "[[950, 1996], [1050, 1996]]",
  }) is some((486..=488, 0))
}

test "it finds a finish line or a harbor mouth that's narrower than the chart's cells" {
  large = Sample { ..reach(), meters_square: 12_000 }
  expect result_of(Sample { ..large, finish: "[[990, 1700], [1005, 1700]]" })
    is some((486..=490, 0))

  moles = "[{block(400, 700, east: 985)}, {block(400, 700, west: 1005)}]"
  expect result_of(Sample { ..large, land: moles }) is some((486..=490, 0))
}

test "it rounds a buoy that's close to the shore" {
  // Out and back, it's 2,600 m and half of the buoy's circle, and a gybe.
  expect result_of(Sample {
    ..reach(),
    meters_square: 4000,
    land: "[{block(1525, 4001)}]",
    buoys: `[{"name": "A", "at": [1000, 1500], "side": "port"}]`,
    finish: "[[900, 200], [1100, 200]]",
  }) is some((877..=920, 1))
}

test "it finishes in the last seconds before the time limit" {
  // The turn leaves its moves out of step with the clock.
  sample = Sample { start: "[1000, 1298]", turn_seconds: 17 }
  (seconds, turns) = result_of(sample) else panic("no finish")
  expect result_of(Sample { ..sample, time_limit_minutes: seconds.ceil_div(60) })
    == (seconds, turns)
}

// A reach through a harbor mouth to a finish line that has a quay behind it. The chart is up to 15
// km on a side, and the mouth, the line and the water behind it are each drawn from wide to tight.
data Approach { size: u8, mouth: u8, mouth_west: u8, line: u8, line_west: u8, behind: u8 }

fn Approach.sample(self) -> Sample {
  size = 2000 + Int(@size) * 50
  (mouth_west, line_west) = (870 + Int(@mouth_west), 870 + Int(@line_west))
  mouth_east = mouth_west + size / 1000 + 4 + Int(@mouth) % 60
  line_east = line_west + 4 + Int(@line) % 60
  moles = "{block(600, 700, east: mouth_west)}, {block(600, 700, west: mouth_east)}"
  Sample {
    ..reach(),
    meters_square: size,
    land: "[{moles}, {block(1704 + Int(@behind) % 60, 99_999)}]",
    finish: "[[{line_west}, 1700], [{line_east}, 1700]]",
  }
}

test "on a reach, it finishes however tight the way in" (approach: Approach) {
  set_time_limit(120s)

  // The longest dogleg takes about 520 seconds. Lining up with a narrow mouth may take some turns.
  expect result_of(approach.sample()) is some((seconds, turns))
    and (turns > 0 or 486 <= seconds <= 540)
}

test "it doesn't miss a short finish line by aiming at its end" {
  approach = Approach { size: 1, mouth: 0, mouth_west: 0, line: 3, line_west: 0, behind: 0 }
  expect result_of(approach.sample()) is some((486..=520, 0))
}

// Returns the most seconds that it takes a finisher to round a buoy, from first being within 50 m.
fn slowest_rounding(sample: Sample, late_seconds: Lateness) -> Int? {
  course = sample.course()
  track = sail(course, [], late_seconds).track
  expect_fair(track)
  if track.finish_second() is none { return none }
  List
    .filled_by(course.buoys.size, i => {
      near = track.moves.first_where(move => move.to.at.distance_to(course.buoys[i].at) <= 5_000.0)
      track.at_gates()[i].second - (near?.from.second else panic("it never came near"))
    })
    .max()
}

test "in a tide, it rounds within four minutes of coming near the buoy, however late it starts" {
  set_time_limit(120s)
  sample =
    each(triangle(200, tide(270, 1.5)), triangle(250, tide(75, 1.5)), triangle(0, tide(165, 1.0)))

  expect slowest_rounding(sample, each(0, 5, 30, 40, 45, 50)) is some(0..=240)
}

test "in each of 150 drawn tides, it rounds within four minutes of coming near the buoy" {
  set_time_limit(240s)
  var rng = random.new(1), fumbles = List<Int>()
  for index in 0..150 {
    sample = triangle(rng.below(360), tide(rng.below(360), 1.5))
    if slowest_rounding(sample, rng.below(60)) is not some(0..=240) { fumbles.push(index) }
  }

  expect fumbles == []
}

// Returns how far apart boats finish that are 10, 20 and 30 seconds late.
fn spread_of_late_boats(sample: Sample) -> Int? {
  course = sample.course()
  var seconds = List<Int>()
  for late_seconds in [10, 20, 30] {
    track = sail(course, [], late_seconds).track
    expect_fair(track)
    seconds.push(try track.finish_second())
  }

  (try seconds.max()) - (try seconds.min())
}

test "it beats away from the chart's edge, though it loses sight of the finish" {
  expect spread_of_late_boats(along_the_edge()) is some(0..=120)
}

test "on each of 100 drawn beats past a rock, a few seconds' lateness costs no minutes" {
  set_time_limit(240s)
  var rng = random.new(1), failures = List<Int>()
  for index in 0..100 {
    (west, south) = (500 + rng.below(400), 550 + rng.below(130))
    sample = Sample {
      ..along_the_edge(),
      land: "[{rectangle(west, south, west + 60, south + 60)}]",
      wind: steady_wind(75 + rng.below(30), 6),
      current: steady_current(220 + rng.below(100), 1),
    }

    if spread_of_late_boats(sample) is not some(0..=180) { failures.push(index) }
  }

  expect failures == []
}

test "wherever a rock hides the finish, it aims at least as far as the rock" {
  var rng = random.new(1), short_aims = 0
  for _ in 0..100 {
    (x, y) = (100 + rng.below(400), 400 + rng.below(390))
    course = Sample { ..along_the_edge(), start: "[{x}, {y}]" }.course()
    voyage = Voyage(course, [], :port)
    var stage = Stage(voyage)
    aim = stage.next_aim(voyage) else panic("no way")
    if aim.at.x < 64_000 { short_aims += 1 }
  }

  expect short_aims == 0
}

test "in a tide, it doesn't zigzag just short of the finish line" {
  sample = Sample {
    ..along_the_edge(),
    height: 300,
    land: "[[[534, 175], [594, 175], [594, 235], [534, 235]]]",
    start: "[350, 250]",
    finish: "[[1750, 95], [1750, 195]]",
    wind: steady_wind(137, 6),
    current: steady_current(64, 1),
  }

  expect spread_of_late_boats(sample) is some(0..=120)
}

// The routed boat may be given its track.
test "it makes no turn in a flat calm, however the tide swings" {
  var rng = random.new(each(0..20))
  readings = List.filled_by(6, i => {
    "\{\"minute\": {3 * i}, \"toward\": {rng.below(360)}, \"knots\": 1}"
  })

  course = Sample {
    wind: steady_wind(0, 0),
    current: "[\{\"readings\": [{readings.join(", ")}]}]",
    time_limit_minutes: 15,
  }.course()

  expect most_turns_in_a_calm(race(course)) == 0
}
