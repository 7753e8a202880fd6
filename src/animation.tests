// With the pause, the loop is 20 seconds, and each 10 seconds of the race are a tenth of it.
const timeline = Timeline { race_seconds: 80, play_seconds: 16 }

test "keys are placed in the loop, and the first and last hold" {
  keys = [Key { second: 10.0, value: 1.5, y: -0.001 }, Key { second: 80.0, value: 2.0, y: 3.126 }]
  expect timeline.animate(:translate, keys).text()
    == "<animateTransform attributeName='transform' type='translate' "
      + "values='1.5,0;1.5,0;2,3.13;2,3.13' keyTimes='0;0.1;0.8;1' dur='20s' repeatCount='indefinite'/>"
}

test "content is shown for its time, and a still has what's shown at the end" {
  passing = timeline.show("<g/>", 10, 20).xml()
  expect passing.starts_with("<g opacity='0'>")
  expect passing.contains("values='0;0;1;0;0' keyTimes='0;0;0.1;0.2;1'")
  expect timeline.show("<g/>", 10).text().starts_with("<g opacity='1'>")
}
