import random
import ./referee { degrees_around, expect_fair, most_turns_in_a_calm }
import ./samples {
  Harbor, Sample, Squall, bay, behind_a_wall, breakwater, buoy_at, dinghy, club_course, cove,
  drawn_piers, harbor, late_plan, plan_of, point_on, rectangle, rock_in_the_breeze, steady_current,
  steady_wind, swinging_wind, tide, wide_loops,
}

// A coarser grid than the program's keeps these tests quick, and can only make the routes worse.
const cells = 6_000

// Returns the search's own finishing time and turns, with no help from the direct boat.
fn searched(sample: Sample, grid_cells: Int = cells) -> (Int, Int)? {
  course = sample.course()
  track = try searched_route(course, grid_cells)
  expect_fair(track)
  (track.boat.second, track.turns().size)
}

// The lower ends of these ranges are the best that's possible, worked out by hand.
test "in a steady wind, it's within 2% of the best possible" {
  // A reach of 1,500 m at 6 knots.
  expect searched(Sample { wind: steady_wind(90, 10) }) is some((486..=495, 0))

  // A beat at 5 knots and 45 degrees, which takes 825 seconds and one turn.
  expect searched(Sample {}) is some((845..=861, 1))
  expect searched(Sample { turn_seconds: 150 }) is some((975..=994, 1))
}

test "around a buoy and back, it's within 2.5% of the best possible" {
  // Out and back across the wind, it's 1,400 m and half of the buoy's circle at 6 knots, and a
  // gybe.
  (wind_from, side) = each((90, "port"), (270, "starboard"))
  expect searched(Sample {
    wind: steady_wind(wind_from, 10),
    buoys: "[\{\"name\": \"A\", \"at\": [1000, 900], \"side\": \"{side}\"}]",
    finish: "[[900, 200], [1100, 200]]",
  }) is some((488..=500, 1))
}

test "on a zigzag downwind, it's within 2% of the best possible" {
  // Three legs of 707 m at 6 knots, with a quarter of the circle and a gybe at each buoy.
  expect searched(Sample {
    wind: steady_wind(180, 10),
    buoys: `[{"name": "A", "at": [1500, 700], "side": "port"}, {"name": "B", "at": [1000, 1200], "side": "starboard"}]`,
    finish: "[[1450, 1750], [1550, 1650]]",
  }) is some((742..=757, 2))
}

test "in a shifting wind or a turning tide, it's within 2% of the best possible" {
  // On the lifted tack it's 25 degrees off north, which takes 643 seconds and one turn.
  shift = `[{"readings": [{"minute": 5, "from": 20, "knots": 10}, {"minute": 6, "from": 340, "knots": 10}]}]`
  expect searched(Sample { wind: shift }) is some((663..=676, 1))

  // The tide takes back what it gave, so it's best to hold north for 486 seconds and not fight it.
  tide = `[{"readings": [{"minute": 0, "toward": 90, "knots": 2}, {"minute": 7, "toward": 270, "knots": 2}]}]`
  expect searched(Sample { wind: steady_wind(90, 10), current: tide }) is some((486..=495, 0))
}

// Returns the search's own time as a percentage of the direct boat's, on the worst of twelve club
// courses, and on all of them together. `run` would hide a loss, by showing a tie. Last comes
// its total in seconds, which doesn't depend on how well the direct boat steers.
fn against_the_direct_boat(buoy_count: Int) -> (Int, Int, Int) {
  var worst = 0, total = 0, direct_total = 0
  for seed in 0..12 {
    course = club_course(seed + 100 * buoy_count, buoy_count)

    // These cells are 18 m wide, like the program's own on the example.
    track = searched_route(course, 3_000) else panic("no route")
    rival = direct.race(course)
    expect_fair(track)
    expect_fair(rival)
    seconds = rival.finish_second() else panic("the direct boat didn't finish")
    worst = max(worst, (track.boat.second * 100).ceil_div(seconds))
    total += track.boat.second
    direct_total += seconds
  }

  (worst, (total * 100).ceil_div(direct_total), total)
}

// These limits are what it does today, so lower them when it improves.
test "on club courses with no buoy or one, it keeps up with the direct boat" {
  set_time_limit(480s)
  expect against_the_direct_boat(0) is (0..=100, 0..=97, 0..=3072)
  expect against_the_direct_boat(1) is (0..=104, 0..=98, 0..=5646)
}

test "on club courses with two buoys or three, it keeps up with the direct boat" {
  set_time_limit(480s)
  expect against_the_direct_boat(2) is (0..=110, 0..=98, 0..=8297)
  expect against_the_direct_boat(3) is (0..=102, 0..=98, 0..=12_840)
}

test "a buoy that's close to a long line is rounded by finishing just beyond it" {
  expect searched(
    Sample {
      meters_square: 400,
      start: "[30, 280]",
      buoys: `[{"name": "A", "at": [84, 274], "side": "starboard"}]`,
      finish: "[[396, 355], [2, 227]]",
    },
    1_500,
  ) is not none
}

test "it keeps moving in a wind so light that a minute doesn't cross a cell" {
  // 1,500 m at 0.6 knots takes 4,860 seconds, or 4,855 with each move rounded up to 309 cm.
  expect searched(Sample { wind: steady_wind(90, 1) }, 1_500) is some((4855..=4957, 0))
}

test "it sails toward a wind shift that's coming" {
  shift = each(60, 300)
  course = Sample {
    wind: """
      [\{"readings": [
        \{"minute": 4, "from": 0, "knots": 10}, \{"minute": 5, "from": {shift}, "knots": 10}
      ]}]
      """,
  }.course()

  track = searched_route(course, cells) else panic("no route")
  fourth_minute = track.moves.first_where(move => move.to.second == 240) else panic("no such move")
  expect (fourth_minute.to.at.x > course.start.x) == (shift == 60)
}

test "it leaves the straight course to get out of a foul current" {
  course = Sample {
    wind: steady_wind(180, 10),
    current: """
      [\{"at": [1000, 1000], "readings": [\{"minute": 0, "toward": 180, "knots": 4}]},
       \{"at": [1500, 1000], "readings": [\{"minute": 0, "toward": 180, "knots": 0}]}]
      """,
  }.course()

  race = run(course, cells) else panic("no route")
  expect race.routed.boat.second * 3 < race.direct.boat.second * 2
  expect race.routed.moves.any(move => move.to.at.x > 125_000)
}

test "it waits out a calm, or a tide that's faster than the boat" {
  calm = `[{"readings": [{"minute": 20, "from": 90, "knots": 0}, {"minute": 21, "from": 90, "knots": 10}]}]`
  tide = `[{"readings": [{"minute": 20, "toward": 180, "knots": 9}, {"minute": 21, "toward": 0, "knots": 0}]}]`

  // It's 486 seconds' sailing. The minute in which the wind fills is worth 30 of them, and the one
  // in which the tide slackens is worth 20.
  expect searched(Sample { wind: calm }) is some((1716..=1780, _))
  expect searched(Sample { wind: steady_wind(90, 10), current: tide }) is some((1726..=1800, _))
}

test "it beats through a channel that's narrower than a minute's sailing" {
  banks = "[[[-1, 600], [960, 600], [960, 1000], [-1, 1000]], [[2001, 600], [1040, 600], [1040, 1000], [2001, 1000]]]"
  expect searched(Sample { land: banks }) is some((_, 5..=12))
}

test "there's no race if land, the tide or the time limit stops both boats" {
  course = each(
    Sample { land: "[[[-1, 900], [2001, 900], [2001, 900.01], [-1, 900.01]]]" },
    Sample { current: steady_current(180, 7) },
    Sample { time_limit_minutes: 14 },
    Sample { time_limit_minutes: 0 },
  ).course()

  expect run(course, 1_500) is none
}

// Cells of 100 m make this quick, but can miss the gap between two buoys. Then the program's own
// grid has to find it.
test "the search finishes fairly in any harbor" (generated: Harbor) {
  set_time_limit(120s)
  expect (searched(generated.sample(), 400) else searched(generated.sample(), usual_cells))
    is not none
}

test "the program's grid finds slaloms that a coarse one misses" {
  set_time_limit(480s)
  slalom = each(
    harbor([(3, :port), (3, :starboard)], [2, 15, 13], (145, 99), 16, 74),
    harbor([(3, :port), (3, :starboard)], [7, 10, 5], (204, 28), 220, 42),
    harbor([(8, :port), (8, :starboard)], [14, 11, 12], (10, -108), 71, 55),
    harbor([(12, :starboard), (12, :port)], [9, 12, 4], (81, -52), 199, 85),
    harbor([(0, :port), (0, :starboard)], [5, 1, 9], (4, 122), 29, 62),
  )

  expect searched(slalom.sample(), usual_cells) is not none
}

test "both boats sail fairly in any squall" (squall: Squall) {
  set_time_limit(120s)
  course = squall.sample().course()
  expect_fair(direct.race(course))
  if searched_route(course, 400) is some(track) { expect_fair(track) }
}

test "both boats still finish in a wind that heads them every other minute" {
  set_time_limit(120s)
  (first, second) = each((25, 335), (335, 25), (60, 300), (90, 270), (120, 240))
  sample = Sample { start: "[1000, 700]", wind: swinging_wind(first, second) }
  expect searched(sample, 1_500) is not none

  course = sample.course()
  track = direct.race(course)
  expect_fair(track)
  expect track.finish_second() is not none
}

test "the search turns as a shift arrives, and doesn't wait for the minute to end" {
  course = Sample { start: "[1000, 1200]", wind: swinging_wind(60, 300) }.course()
  route = searched_route(course, 1_500) else panic("no route")
  expect route.boat.second * 100 <= direct.race(course).boat.second * 101
  expect route.turns().any(turn => 10 < turn.from.second % 60 < 50)
}

test "a boat can't jump a patch of foul wind between two fair ones" {
  patch = """
    [\{"at": [1000, 1400], "readings": [\{"minute": 0, "from": 90, "knots": 10}]},
     \{"at": [1000, 1490], "readings": [\{"minute": 0, "from": 0, "knots": 10}]},
     \{"at": [1000, 1580], "readings": [\{"minute": 0, "from": 90, "knots": 10}]}]
    """

  // Straight there would take 98 seconds.
  expect searched(Sample { start: "[1000, 1400]", wind: patch }) is some((seconds, _))
    and seconds > 98
}

test "a wind that dies gives no lead to a boat that sails the same line" {
  dying = `[{"readings": [{"minute": 3, "from": 180, "knots": 10}, {"minute": 4, "from": 180, "knots": 1}]}]`
  course = Sample { start: "[1000, 1000]", wind: dying }.course()
  race = run(course, cells) else panic("no route")
  expect race.routed.boat.second == race.direct.boat.second
}

test "a boat can't jump a patch of tide that's faster than it is" {
  canal = "[[[-1, -1], [980, -1], [980, 2001], [-1, 2001]], [[2001, -1], [1020, -1], [1020, 2001], [2001, 2001]]]"
  patch = """
    [\{"at": [1000, 1400], "readings": [\{"minute": 0, "toward": 180, "knots": 0}]},
     \{"at": [1000, 1490], "readings": [\{"minute": 0, "toward": 180, "knots": 9}]},
     \{"at": [1000, 1580], "readings": [\{"minute": 0, "toward": 180, "knots": 0}]}]
    """

  sample = Sample { land: canal, start: "[1000, 1400]", wind: steady_wind(180, 10), current: patch }
  expect searched(sample) is none
}

// A dead run of 500 m, in a wind of up to 10 knots and a fair or foul tide of up to 3, which both
// change each minute. After that, the wind is steady and the water is slack.
data DeadRun { minutes: [(u8, u8); 6] }

fn DeadRun.knots(self, minute: Int) -> (Int, Int) {
  (wind, tide) = @minutes.get(minute) else return (10, 0)
  (Int(wind) % 11, Int(tide) % 7 - 3)
}

fn DeadRun.sample(self) -> Sample {
  var winds = List<Text>(), tides = List<Text>()
  for minute in 0..=6 {
    (wind, tide) = @knots(minute)
    toward = if tide < 0 { 180 } else { 0 }
    winds.push("\{\"minute\": {minute}, \"from\": 180, \"knots\": {wind}}")
    tides.push("\{\"minute\": {minute}, \"toward\": {toward}, \"knots\": {tide.abs()}}")
  }

  Sample {
    start: "[1000, 1200]",
    wind: "[\{\"readings\": [{winds.join(", ")}]}]",
    current: "[\{\"readings\": [{tides.join(", ")}]}]",
    turn_seconds: 10,
  }
}

// Goes due north second by second, and always in the best weather of the last ten.
fn DeadRun.most_centimeters(self, seconds: Int) -> F64 {
  var speeds = List<F64>(), total = 0.0
  for second in 0..seconds {
    (first, last) = (@knots(second / 60), @knots(second / 60 + 1))
    share = F64(second % 60) / 60.0
    wind = F64(first.0) + F64(last.0 - first.0) * share
    tide = F64(first.1) + F64(last.1 - first.1) * share
    speeds.push((0.6 * wind + tide) * 185_200.0 / 3600.0)

    var best = 0.0  // It may anchor.
    for speed in speeds.last_items(10) { best = max(best, speed) }
    total += best + 1.0  // A move is rounded by up to a centimeter.
  }

  total
}

test "no boat is ever farther on than the weather could have taken it" (drawn: DeadRun) {
  set_time_limit(120s)
  course = drawn.sample().course()
  route = searched_route(course, 400) else panic("no route")
  for move in route.moves + direct.race(course).moves {
    expect F64(move.to.at.y - course.start.y) <= drawn.most_centimeters(move.to.second)
  }
}

fn boats_along(track: Track) -> List<Boat> { track.moves.map(move => move.to) }

// A wall lies across the run. Its ends are far away, and only a boat that's aimed at one of its
// two slits gets through it. They're alike, and the way through either takes as long.
fn through_slits(take plans: List<Text>) -> Course {
  Sample {
    meters_square: 1200,
    start: "[600, 100]",
    finish: "[[500, 700], [700, 700]]",
    wind: steady_wind(180, 10),
    land: """
      [[[100, 400], [562.9, 400], [558.0, 440], [100, 440]],
       [[563.5, 400], [636.5, 400], [641.4, 440], [558.6, 440]],
       [[637.1, 400], [1100, 400], [1100, 440], [642.0, 440]]]
      """,
    turn_seconds: 0,
    plans,
  }.course()
}

test "the routed boat takes the track of the quickest plan, or the first of equals" {
  (first, second) = each((551, 649), (649, 551))
  plans = [
    plan_of("Slow", [point_on(1, 551, 500), point_on(1, 500, 550)]),
    plan_of("First", [point_on(1, first, 500)]),
    plan_of("Second", [point_on(1, second, 500)]),
  ]

  (course, unplanned) = (through_slits(plans), through_slits([]))
  race = run(course, 400) else panic("no route")
  before = run(unplanned, 400) else panic("no route")
  [slow, quick, equal] = race.plans.map(plan => plan.track.finish_second() else panic("no finish"))
    else panic("not three plans")
  expect quick == equal < slow < before.routed.boat.second
  expect boats_along(race.routed) == boats_along(race.plans[1].track)
  expect boats_along(race.direct) == boats_along(before.direct)
}

test "a plan that's no quicker changes no other boat" {
  sample = Sample { wind: steady_wind(each(0, 90), 10) }
  plans = [
    plan_of("Wide", [point_on(1, 1900, 900)]),
    plan_of("Rhumb", []),
    late_plan("Stalled", "45"),
  ]
  (course, unplanned) = (Sample { ..sample, plans }.course(), sample.course())
  race = run(course, 1_500) else panic("no route")
  before = run(unplanned, 1_500) else panic("no route")
  expect boats_along(race.routed) == boats_along(before.routed)
  expect boats_along(race.direct) == boats_along(before.direct)
  expect boats_along(race.plans[1].track) == boats_along(before.direct)
}

// Returns both boats' times, once each has finished fairly and been within 50 m of the buoy.
fn times_around_a_buoy(sample: Sample) -> (Int, Int)? {
  course = sample.course()
  race = try run(course, cells)
  for track in [race.routed, race.direct] {
    expect_fair(track)
    expect track.at_gates().first() is some(boat)
      and boat.at.distance_to(course.buoys[0].at) < 5_000.0
  }

  (race.routed.boat.second, try race.direct.finish_second())
}

test "both boats go around a buoy in a cove, on either side, in about 28 minutes" {
  set_time_limit(120s)
  expect times_around_a_buoy(cove(each(:starboard, :port))) is some((1620..=1740, 1620..=1770))
}

test "both boats go around a buoy behind a breakwater" {
  set_time_limit(120s)
  expect times_around_a_buoy(breakwater()) is some((420..=510, 420..=570))
}

test "one turn is enough for a buoy between two piers, whichever side of the straight line it's on" {
  set_time_limit(120s)
  expect times_around_a_buoy(bay(each(999, 1001))) is some((1280..=1330, 1280..=1330))
}

test "among drawn piers, both boats finish, and go around each buoy once and only once" {
  set_time_limit(240s)
  var rng = random.new(each(24..36))
  course = drawn_piers(edit rng).course()
  for track in [searched_route(course, 900) else panic("no route"), direct.race(course)] {
    expect_fair(track)
    expect track.finish_second() is not none
    for index in 0..course.buoys.size {
      expect degrees_around(track, index) is some(degrees) and degrees <= 360.0
    }
  }
}

test "both boats go into a lagoon, though there's a gap in the reef straight behind its buoy" {
  set_time_limit(120s)
  reef = [
    "[[300, 300], [300, 500], [399, 500], [399, 480], [320, 480], [320, 300]]",
    "[[500, 300], [500, 500], [401, 500], [401, 480], [480, 480], [480, 300]]",
  ]

  course = Sample {
    ..dinghy(),
    meters_square: 800,
    land: "[{reef.join(", ")}]",
    start: "[50, 420]",
    buoys: "[{buoy_at(400, 360, :starboard)}]",
    finish: "[[750, 370], [750, 470]]",
  }.course()

  race = run(course, cells) else panic("no route")
  for track in [race.routed, race.direct] {
    expect_fair(track)
    expect track.at_gates()[0].at.y < 48_000 and track.finish_second() is not none
  }
}

test "the routed boat goes around the buoy in nearly 20 minutes, and not around a rock in 16" {
  set_time_limit(120s)
  expect searched(rock_in_the_breeze()) is some((1140..=1230, _))
}

test "both boats take over 6 minutes to loop around a buoy, with rocks behind it or without" {
  set_time_limit(120s)
  course = each(wide_loops()).course()
  race = run(course, cells) else panic("no route")
  for track in [race.routed, race.direct] {
    expect_fair(track)
    expect track.finish_second() is some(361..=450)
  }
}

test "a rock behind a buoy costs no loop where the course goes on behind other land" {
  set_time_limit(120s)
  in_the_cove = cove(:port).land.replace("]]]", "]], {rectangle(940, 420, 950, 460)}]")

  // Behind the wall, it's 980 m at 6 knots and one gybe, which take 332 seconds.
  (sample, seconds) =
    each((Sample { ..cove(:port), land: in_the_cove }, 1770), (behind_a_wall(), 345))
  expect times_around_a_buoy(sample) is some((_, direct_seconds)) and direct_seconds <= seconds
}

test "there's no race if a shore or a rock leaves no water behind a buoy" {
  land = each(rectangle(-10, 310, 410, 410), rectangle(203, 308, 207, 312))
  sample = Sample {
    meters_square: 400,
    land: "[{land}]",
    start: "[200, 100]",
    finish: "[[150, 50], [250, 50]]",
    time_limit_minutes: 10,
  }

  blocked = Sample { ..sample, buoys: "[{buoy_at(200, 300, :port)}]" }.course()
  roomy = Sample { ..sample, buoys: "[{buoy_at(200, 280, :port)}]" }.course()
  expect run(blocked, 900) is none and run(roomy, 900) is not none
}

// Draws a race of 500 m in a tide. The wind is a flat calm for most of the first ten minutes.
fn drawn_lulls(edit rng: random.Rng) -> Sample {
  var readings = List<Text>()
  for minute in 0..=10 {
    knots = if minute == 10 or rng.below(5) == 0 { 10 } else { 0 }
    readings.push("\{\"minute\": {minute}, \"from\": {rng.below(360)}, \"knots\": {knots}}")
  }

  Sample {
    start: "[1000, 1200]",
    wind: "[\{\"readings\": [{readings.join(", ")}]}]",
    current: tide(rng.below(360), 0.972),
    turn_seconds: rng.below(40),
  }
}

test "in 30 drawn races, no boat turns more than once in any spell of flat calm" {
  set_time_limit(120s)
  var rng = random.new(1), failures = List<Int>()
  for index in 0..30 {
    course = drawn_lulls(edit rng).course()
    for track in [searched_route(course, 3_000) else panic("no route"), direct.race(course)] {
      expect_fair(track)
      if most_turns_in_a_calm(track) > 1 { failures.push(index) }
    }
  }

  expect failures == []
}
