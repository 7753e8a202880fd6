// These tests run the real main on a simulated machine.
import server/scenarios { CommandResult, run_command, write_file }
import ./samples { Sample, steady_wind }

// Runs a test's commands on a machine that has this course in course.json.
fn with_course(sample: Sample, scene: fn()) {
  scenarios.run(main, autostart: false, files: [("course.json", sample.json())], scene)
}

test "it prints the results" with scenarios {
  with_course(Sample { wind: steady_wind(90, 10) }, () => {
    expect run_command("course.json").stdout.lines() == [
      "                        Direct",
      "Finish                    8:06",
      "Turns through the wind       0",
    ]
  })
}

test "a course that's missing or makes no sense exits with 2" with scenarios {
  with_course(Sample { start: "[-5, 0]" }, () => {
    expect run_command("course.json")
      == CommandResult { exit_code: 2, stderr: "windshift: the start is off the chart\n" }
    expect run_command("x")
      == CommandResult { exit_code: 2, stderr: "windshift: \"x\": no such file or folder\n" }
    expect run_command("--help").stdout.contains("usage")
  })
}
