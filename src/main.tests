// These tests run the real main on a simulated machine.
import server/scenarios { CommandResult, read_file, run_command }
import ./samples {
  Sample, along_the_edge, bay, breakwater, cove, late_plan, plan_of, point_on, rock_behind_the_top,
  rock_in_the_breeze, steady_wind, tide, triangle, wide_loops,
}

// Runs a test's commands on a machine that has this course in course.json.
fn with_course(sample: Sample, scene: fn()) {
  scenarios.run(main, autostart: false, files: [("course.json", sample.json())], scene)
}

// The finish is 300 m away, across the wind.
fn short_reach() -> Sample { Sample { wind: steady_wind(90, 10), start: "[1000, 1400]" } }

test "it prints the results" with scenarios {
  with_course(short_reach(), () => {
    expect run_command("course.json race.svg").stdout == """
                              Routed  Direct
      Finish                    1:38    1:38
      Turns through the wind       0       0
      Time spent turning        0:00    0:00
      Meters sailed              303     303

      No quicker route was found.

      """
  })
}

test "a course that can't be finished in time exits with 1" with scenarios {
  with_course(Sample { ..short_reach(), time_limit_minutes: 1 }, () => {
    expect run_command("course.json race.svg") == CommandResult {
      exit_code: 1,
      stderr: "windshift: no route was found that finishes within the time limit of 1 minute\n",
    }

    expect read_file("race.svg") is none
  })
}

test "a course that's missing or makes no sense exits with 2" with scenarios {
  with_course(Sample { start: "[-5, 0]" }, () => {
    expect run_command("course.json race.svg")
      == CommandResult { exit_code: 2, stderr: "windshift: the start is off the chart\n" }
    expect run_command("x race.svg")
      == CommandResult { exit_code: 2, stderr: "windshift: \"x\": no such file or folder\n" }
    expect run_command("--help").stdout.contains("usage")
  })
}

test "it saves the race, to play for as long as it's asked" with scenarios {
  with_course(short_reach(), () => {
    expect run_command("course.json race.svg --seconds 6").exit_code == 0
    expect read_file("race.svg") is some(svg)
      and svg.starts_with("<svg ")
      and svg.contains("dur='10s'")
    expect run_command("course.json race.svg --seconds 0").exit_code == 2
  })
}

test "it won't overwrite the course, and exits with 3 if it can't save" with scenarios {
  with_course(short_reach(), () => {
    expect run_command("course.json ./course.json") == CommandResult {
      exit_code: 2,
      stderr: "windshift: the picture would overwrite the course\n",
    }

    expect read_file("course.json") == short_reach().json()
    expect run_command("course.json nowhere/race.svg").exit_code == 3
  })
}

// Races to a finish that's 180 m due north, with a limit of one minute. The boat makes 6 knots at
// any angle from 45 degrees, so it only gets there by holding north all the way.
fn run_dash(wind: Str, expected: CommandResult) {
  source = """
    \{
      "width": 600, "height": 600, "start": [300, 200], "finish": [[200, 380], [400, 380]],
      "wind": {wind}, "time_limit_minutes": 1,
      "boat": \{
        "turn_seconds": 15, "wind_knots": [10],
        "speeds": [\{"angle": 45, "knots": [6]}, \{"angle": 180, "knots": [6]}]
      }
    }
    """

  scenarios.run(main, autostart: false, files: [("course.json", source)], () => {
    expect run_command("course.json race.svg") == expected
  })
}

fn one_shift(first: Int, last: Int) -> Text {
  """
    [\{"readings": [
      \{"minute": 0, "from": {first}, "knots": 20}, \{"minute": 1, "from": {last}, "knots": 20}
    ]}]
    """
}

test "no boat holds its course while the wind crosses its bow or its stern" with scenarios {
  bend = """
    [\{"at": [300, 200], "readings": [\{"minute": 0, "from": 45, "knots": 20}]},
     \{"at": [300, 380], "readings": [\{"minute": 0, "from": 315, "knots": 20}]}]
    """

  run_dash(each(one_shift(45, 315), one_shift(315, 45), bend, one_shift(120, 240)), CommandResult {
    exit_code: 1,
    stderr: "windshift: no route was found that finishes within the time limit of 1 minute\n",
  })
}

test "a boat holds its course close-hauled, dead downwind, or through a harmless shift"
    with scenarios {
  run_dash(each(steady_wind(45, 20), steady_wind(180, 20), one_shift(90, 110)), CommandResult {
    stdout: """
                              Routed  Direct
      Finish                    0:59    0:59
      Turns through the wind       0       0
      Time spent turning        0:00    0:00
      Meters sailed              182     182

      No quicker route was found.

      """,
  })
}

// Races plans on a chart of 600 by 600 m, in a boat that makes 6 knots at any angle from 45
// degrees.
fn run_plans(wind_from: Int, fields: Str, plans: [Text], expected: CommandResult) {
  run_plans_in(steady_wind(wind_from, 10), fields, plans, expected)
}

fn run_plans_in(wind: Str, fields: Str, plans: [Text], expected: CommandResult) {
  source = """
    \{
      "width": 600, "height": 600, {fields},
      "wind": {wind}, "plans": [{plans.join(", ")}],
      "boat": \{
        "turn_seconds": 15, "wind_knots": [10],
        "speeds": [\{"angle": 45, "knots": [6]}, \{"angle": 180, "knots": [6]}]
      }
    }
    """

  scenarios.run(main, autostart: false, files: [("course.json", source)], () => {
    expect run_command("course.json race.svg") == expected
  })
}

const northward = `"start": [300, 100], "finish": [[200, 500], [400, 500]]`

fn go_left() -> Text { plan_of("Go left", [point_on(1, 140, 280)]) }

test "each plan has a column and a closing line" with scenarios {
  zigzag = plan_of("Zigzag", [point_on(1, 250, 220, 5), point_on(1, 350, 400, 40)])
  run_plans(90, northward, [go_left(), zigzag, plan_of("Rhumb", [])], CommandResult {
    stdout: """
                              Routed  Direct  Go left  Zigzag  Rhumb
      Finish                    2:10    2:10     2:42    2:21   2:10
      Turns through the wind       0       0        0       0      0
      Time spent turning        0:00    0:00     0:00    0:00   0:00
      Meters sailed              401     401      500     435    401

      Direct is level with the routed boat.
      Go left is 0:32 behind the routed boat.
      Zigzag is 0:11 behind the routed boat.
      Rhumb is level with the routed boat.

      """,
  })
}

test "a plan pays for its turns" with scenarios {
  run_plans(180, northward, [go_left()], CommandResult {
    stdout: """
                              Routed  Direct  Go left
      Finish                    2:10    2:10     2:57
      Turns through the wind       0       0        1
      Time spent turning        0:00    0:00     0:15
      Meters sailed              401     401      500

      Direct is level with the routed boat.
      Go left is 0:47 behind the routed boat.

      """,
  })
}

test "a plan doesn't finish with a point left" with scenarios {
  fields = `"start": [300, 200], "finish": [[200, 380], [400, 380]], "time_limit_minutes": 1`
  plans = [
    plan_of("Too far", [point_on(1, 50, 50)]),
    plan_of("Past the line", [point_on(1, 300, 420, 5)]),
  ]
  run_plans(90, fields, plans, CommandResult {
    stdout: """
                              Routed  Direct  Too far  Past the line
      Finish                    0:59    0:59        -              -
      Turns through the wind       0       0        0              0
      Time spent turning        0:00    0:00     0:00           0:00
      Meters sailed              182     182      185            185

      Direct is level with the routed boat.
      Too far doesn't finish.
      Past the line doesn't finish.

      """,
  })
}

test "a point that's already near is reached at once" with scenarios {
  set_time_limit(120s)
  fields = """
    "start": [300, 100], "finish": [[250, 100], [350, 100]],
    "buoys": [\{"name": "Top", "at": [300, 400], "side": "port"}]
    """

  plan = plan_of("Already there", [point_on(1, 310, 100), point_on(2, 300, 400, 100)])
  run_plans(0, fields, [plan], CommandResult {
    stdout: """
                              Routed  Direct  Already there
      Top                       2:49    2:49           2:49
      Finish                    4:36    4:51           4:51
      Turns through the wind       1       2              2
      Time spent turning        0:15    0:30           0:30
      Meters sailed              806     806            806

      Direct is 0:15 behind the routed boat.
      Already there is 0:15 behind the routed boat.

      """,
  })
}

test "there's a race when only a plan finds the way" with scenarios {
  fields = """
    "start": [300, 100], "finish": [[160, 500], [240, 500]], "time_limit_minutes": 5,
    "land": [
      [[-10, 200], [299.8, 200], [299.8, 240], [-10, 240]],
      [[300.2, 200], [610, 200], [610, 240], [300.2, 240]]
    ]
    """

  run_plans(93, fields, [plan_of("The slit", [point_on(1, 300, 301)])], CommandResult {
    stdout: """
                              Routed  Direct  The slit
      Finish                    2:17       -      2:17
      Turns through the wind       0       0         0
      Time spent turning        0:00    0:00      0:00
      Meters sailed              423       0       423

      Direct doesn't finish.
      The slit is level with the routed boat.

      """,
  })
}

test "plans that make no sense exit with 2, and are all named" with scenarios {
  island = northward + `, "land": [[[50, 250], [150, 250], [150, 350], [50, 350]]]`
  run_plans(90, island, [go_left(), plan_of("Inshore", [point_on(1, 100, 300)])], CommandResult {
    exit_code: 2,
    stderr: "windshift: plan Go left: point 1 is on land; plan Inshore: point 1 is on land\n",
  })

  run_plans(90, northward, [plan_of("Late", [point_on(2, 200, 300)])], CommandResult {
    exit_code: 2,
    stderr: "windshift: plan Late: point 1 is on leg 2, which the course doesn't have\n",
  })

  twins = [plan_of("Twin", []), plan_of("Twin", [point_on(1, 200, 300)])]
  run_plans(90, northward, twins, CommandResult {
    exit_code: 2,
    stderr: "windshift: plan Twin: another boat has that name\n",
  })
}

test "a late plan's times count from the gun" with scenarios {
  plans = [
    late_plan("On time", "0"),
    late_plan("Stalled", "37"),
    late_plan("Late and left", "45", [point_on(1, 140, 280)]),
  ]

  run_plans(90, northward, plans, CommandResult {
    stdout: """
                              Routed  Direct  On time  Stalled  Late and left
      Finish                    2:10    2:10     2:10     2:47           3:27
      Turns through the wind       0       0        0        0              0
      Time spent turning        0:00    0:00     0:00     0:00           0:00
      Meters sailed              401     401      401      401            500

      Direct is level with the routed boat.
      On time is level with the routed boat.
      Stalled is 0:37 behind the routed boat.
      Late and left is 1:17 behind the routed boat.

      """,
  })
}

// The current is half a meter a second.
fn northward_in_a_current(toward: Int) -> Text {
  "{northward}, \"current\": [\{\"readings\": [\{\"minute\": 0, \"toward\": {toward}, \"knots\": 0.972}]}]"
}

test "a foul current makes a late start cost more than its seconds" with scenarios {
  run_plans(90, northward_in_a_current(180), [late_plan("Swept back", "60")], CommandResult {
    stdout: """
                              Routed  Direct  Swept back
      Finish                    2:35    2:35        3:47
      Turns through the wind       0       0           0
      Time spent turning        0:00    0:00        0:00
      Meters sailed              401     401         462

      Direct is level with the routed boat.
      Swept back is 1:12 behind the routed boat.

      """,
  })
}

test "a late boat's drift counts in its meters, and can reach a point" with scenarios {
  plans = [late_plan("Carried", "60"), late_plan("Over a point", "60", [point_on(1, 300, 115, 5)])]
  run_plans(90, northward_in_a_current(0), plans, CommandResult {
    stdout: """
                              Routed  Direct  Carried  Over a point
      Finish                    1:52    1:52     2:44          2:44
      Turns through the wind       0       0        0             0
      Time spent turning        0:00    0:00     0:00          0:00
      Meters sailed              402     402      403           403

      Direct is level with the routed boat.
      Carried is 0:52 behind the routed boat.
      Over a point is 0:52 behind the routed boat.

      """,
  })
}

test "a late boat sets off in the wind as it is then, with no turn" with scenarios {
  wind = """
    [\{"readings": [
      \{"minute": 0, "from": 90, "knots": 10}, \{"minute": 1, "from": 180, "knots": 10},
      \{"minute": 2, "from": 270, "knots": 10}
    ]}]
    """

  run_plans_in(wind, northward, [late_plan("New breeze", "125")], CommandResult {
    stdout: """
                              Routed  Direct  New breeze
      Finish                    2:44    2:46        4:15
      Turns through the wind       1       1           0
      Time spent turning        0:15    0:15        0:00
      Meters sailed              403     403         401

      Direct is 0:02 behind the routed boat.
      New breeze is 1:31 behind the routed boat.

      """,
  })
}

test "a late plan's time limit counts from the gun" with scenarios {
  plans = [late_plan("Just in", "50"), late_plan("Just out", "60"), late_plan("Asleep", "3600")]
  run_plans(90, northward + `, "time_limit_minutes": 3`, plans, CommandResult {
    stdout: """
                              Routed  Direct  Just in  Just out  Asleep
      Finish                    2:10    2:10     3:00         -       -
      Turns through the wind       0       0        0         0       0
      Time spent turning        0:00    0:00     0:00      0:00    0:00
      Meters sailed              401     401      401       370       0

      Direct is level with the routed boat.
      Just in is 0:50 behind the routed boat.
      Just out doesn't finish.
      Asleep doesn't finish.

      """,
  })
}

test "late seconds that make no sense exit with 2" with scenarios {
  run_plans(90, northward, [late_plan("Odd", each("-1", "3601", "2.5"))], CommandResult {
    exit_code: 2,
    stderr: "windshift: plan Odd: late_seconds must be a whole number from 0 to 3600\n",
  })
}

test "land is no shortcut past a buoy, so these can't be finished in time" with scenarios {
  set_time_limit(120s)
  (sample, minutes) =
    each((cove(:starboard), 25), (breakwater(), 6), (cove(:port), 25), (bay(999), 19))
  with_course(Sample { ..sample, time_limit_minutes: minutes }, () => {
    expect run_command("course.json race.svg") == CommandResult {
      exit_code: 1,
      stderr: "windshift: no route was found that finishes within the time limit of {minutes} minutes\n",
    }
  })
}

test "a rock is no substitute for a buoy, so these can't be finished in time" with scenarios {
  set_time_limit(120s)
  (sample, minutes) =
    each((rock_in_the_breeze(), 16), (rock_behind_the_top(), 10), (each(wide_loops()), 6))
  with_course(Sample { ..sample, time_limit_minutes: minutes }, () => {
    expect run_command("course.json race.svg") == CommandResult {
      exit_code: 1,
      stderr: "windshift: no route was found that finishes within the time limit of {minutes} minutes\n",
    }
  })
}

test "it's enough to pass between a buoy and the rock behind it" with scenarios {
  set_time_limit(120s)
  fields = """
    "start": [300, 100], "finish": [[100, 500], [400, 500]],
    "buoys": [\{"name": "Mid", "at": [280, 300], "side": "port"}],
    "land": [[[350, 290], [370, 290], [370, 310], [350, 310]]]
    """

  run_plans(90, fields, [], CommandResult {
    stdout: """
                              Routed  Direct
      Mid                       1:07    1:06
      Finish                    2:10    2:12
      Turns through the wind       0       0
      Time spent turning        0:00    0:00
      Meters sailed              401     407

      The routed boat wins by 0:02.

      """,
  })
}

test "a tide can't be cheated, around a buoy or along the chart's edge" with scenarios {
  set_time_limit(120s)
  (sample, minutes) = each((triangle(200, tide(270, 1.5)), 10), (along_the_edge(), 20))
  plans = ["5", "10", "20", "30"].map(seconds => late_plan("L{seconds}", seconds))
  with_course(Sample { ..sample, plans, time_limit_minutes: minutes }, () => {
    result = run_command("course.json race.svg")
    expect result.exit_code == 1 and result.stderr.contains("no route")
  })
}

test "a boat that only drifts makes no turn" with scenarios {
  fields = """
    "start": [300, 100], "finish": [[200, 229.7], [400, 229.7]], "current": {tide(30, 0.972)}
    """

  run_plans_in(steady_wind(0, 0), fields, [], CommandResult {
    stdout: """
                              Routed  Direct
      Finish                    5:00       -
      Turns through the wind       0       0
      Time spent turning        0:00    0:00
      Meters sailed              150     115

      Only the routed boat finishes.

      """,
  })
}
