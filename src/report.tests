import ./samples { Sample, plan_of }

test "a plan's name can't add a line or reach the terminal" {
  course = Sample { start: "[1000, 1600]", plans: [plan_of(`A\n\u001b[2J`, [])] }.course()
  printed = results(race.run(course, 400) else panic("no route"))
  expect printed.lines().size == 8 and not printed.has(27)
}
