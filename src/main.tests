// These tests run the real main on a simulated machine.
import server/scenarios { CommandResult, run_command, write_file }
import ./samples { Sample, steady_wind }

// Runs a test's commands on a machine that has this course in course.json.
fn with_course(sample: Sample, scene: fn()) {
  scenarios.run(main, autostart: false, files: [("course.json", sample.json())], scene)
}

// The finish is 300 m away, across the wind.
fn short_reach() -> Sample { Sample { wind: steady_wind(90, 10), start: "[1000, 1400]" } }

test "it prints the results" with scenarios {
  with_course(short_reach(), () => {
    expect run_command("course.json").stdout == """
                              Routed  Direct
      Finish                    1:38    1:38
      Turns through the wind       0       0
      Time spent turning        0:00    0:00
      Meters sailed              302     302

      No route was found that beats heading for the buoys.

      """
  })
}

test "a course that can't be finished in time exits with 1" with scenarios {
  with_course(Sample { ..short_reach(), time_limit_minutes: 1 }, () => {
    expect run_command("course.json") == CommandResult {
      exit_code: 1,
      stderr: "windshift: no route was found that finishes within the time limit of 1 minute\n",
    }
  })
}

test "a course that's missing or makes no sense exits with 2" with scenarios {
  with_course(Sample { start: "[-5, 0]" }, () => {
    expect run_command("course.json")
      == CommandResult { exit_code: 2, stderr: "windshift: the start is off the chart\n" }
    expect run_command("x")
      == CommandResult { exit_code: 2, stderr: "windshift: \"x\": no such file or folder\n" }
    expect run_command("--help").stdout.contains("usage")
  })
}
