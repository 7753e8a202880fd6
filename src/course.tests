import tasks
import ./samples { Sample, late_plan, plan_of, point_on, steady_current }

const island = "[[[400, 400], [600, 400], [600, 600], [400, 600]]]"

fn buoys_at(places: [Str]) -> Text {
  "[{places.map(at => "\{\"name\": \"A\", \"at\": {at}, \"side\": \"port\"}").join(", ")}]"
}

fn refusal(source: Str) -> Text {
  _ = parse(source) catch e { return e.message }
  "accepted"
}

test "meters become centimeters, a wind blows from its bearing and a current flows toward it" {
  course = Sample { start: "[1000.25, 200]", current: steady_current(90, 2) }.course()
  expect course.start == Point { x: 100_025, y: 20_000 }
  expect course.wind.velocity(course.start, 0).y.is_near(-10.0, 1e-9)
  expect course.current.velocity(course.start, 0).x.is_near(2.0, 1e-9)
}

test "land, buoys and the chart's edge are in a boat's way" {
  course = Sample { land: island, buoys: buoys_at(["[1000, 1000]"]) }.course()
  for (x, y, is_clear) in [
    (500.0, 500.0, false),
    (100.0, 700.0, false),
    (1014.0, 1000.0, false),
    (1016.0, 1000.0, true),
    (1012.0, 990.99, true),
    (1012.0, 991.01, false),
    (2000.0, 0.0, true),
    (2001.0, 0.0, false),
  ] {
    expect course.is_clear(Segment { from: course.start, to: point_at((x, y)) }) == is_clear
  }
}

test "marks have to be afloat and apart" {
  expect refusal(Sample { land: island, start: "[500, 500]" }.json()) == "the start is on land"
  expect refusal(Sample { land: island, start: "[400, 500]" }.json()) == "the start is on land"
  expect refusal(Sample { start: "[-1, 500]" }.json()) == "the start is off the chart"
  expect refusal(Sample { land: island, buoys: buoys_at(["[500, 500]"]) }.json())
    == "buoy A is on land"
  expect refusal(Sample { buoys: buoys_at(["[1005, 200]"]) }.json())
    == "the start is within buoy_room of buoy A"
  expect refusal(Sample { buoys: buoys_at(["[50, 50]", "[50, 50]"]) }.json())
    == "buoy A is in the same place as the one before it"
  expect refusal(Sample { finish: "[[0, 900], [2001, 900]]" }.json())
    == "the finish is off the chart"
  expect refusal(Sample { finish: "[[0, 2000], [900, 2000]]" }.json())
    == "the finish is along the chart's edge, so no boat could cross it"
  expect refusal(Sample { finish: each("[[1000, 900], [1000, 950]]", "[[9, 9], [9, 9]]") }.json())
    == "the finish must be a line that lies across the last leg"
}

test "the start is ashore where two islands overlap, and afloat level with their corners" {
  both = "[[[400, 400], [600, 400], [600, 600], [400, 600]], [[500, 450], [700, 500], [500, 550]]]"
  expect refusal(
    Sample { land: both, start: each("[550, 500]", "[650, 500]", "[700, 500]") }.json()
  ) == "the start is on land"
  expect refusal(Sample { land: both, start: "[300, {each(400, 450, 500, 600)}]" }.json())
    == "accepted"
}

test "stations need places and readings in order" {
  one = `{"minute": 5, "from": 0, "knots": 9}`
  expect refusal(Sample { wind: "[]" }.json()) == "wind: there must be at least one station"
  expect refusal(Sample { wind: "[\{\"readings\": [{each("", "{one}, {one}")}]}]" }.json())
    == "wind[0]: there must be readings, and their minutes must rise"
  expect refusal(Sample { current: `[{"readings": []}, {"readings": []}]` }.json())
    == `current[0]: with several stations, each needs an "at"`
}

test "a misspelled name or a number out of range is refused by name" {
  expect refusal(Sample {}.json().replace("current", "curent")).contains("curent")
  expect refusal(Sample { start: "[1e300, 0]" }.json()).contains("start[0]")
  expect refusal(Sample { turn_seconds: -1 }.json()).contains("boat.turn_seconds")
  expect refusal(Sample {}.json().replace(`"angle": 45`, `"angle": 0`))
    == "boat: no boat has speed at 0 degrees, directly into the wind"
}

// The course has an island and two legs.
fn with_plans(take plans: List<Text>) -> Sample {
  Sample { land: island, buoys: buoys_at(["[50, 50]"]), plans }
}

test "a plan's points are read in order, and are 20 m wide unless they say" {
  points = [point_on(1, 0, 2000), point_on(1, 50, 50, 1), point_on(2, 7, 8, 1_000_000)]
  expect with_plans([plan_of("Go", points), `{"name": "Rhumb"}`]).course().plans == [
    Plan {
      name: "Go",
      points: [
        PlanPoint { buoys_before: 0, at: Point { x: 0, y: 200_000 }, within: 2_000 },
        PlanPoint { buoys_before: 0, at: Point { x: 5_000, y: 5_000 }, within: 100 },
        PlanPoint { buoys_before: 1, at: Point { x: 700, y: 800 }, within: 100_000_000 },
      ],
    },
    Plan { name: "Rhumb", points: [] },
  ]
}

test "a point that makes no sense is refused, with its plan's name" {
  (point, problem) = each(
    (point_on(2, 500, 500), "is on land"),
    (point_on(2, 400, 500), "is on land"),
    (point_on(2, 2001, 500), "is off the chart"),
    (point_on(2, 500, -9_000_000_000), "is off the chart"),
    (point_on(3, 9, 9), "is on leg 3, which the course doesn't have"),
    (point_on(0, 9, 9), "is on leg 0, which the course doesn't have"),
    (point_on(1, 9, 9), "is on a lower leg than the one before it"),
  )

  sample = with_plans([plan_of("Good", []), plan_of("Bad", [point_on(2, 9, 9), point])])
  expect refusal(sample.json()) == "plan Bad: point 2 {problem}"
}

test "a point's width has the range of a buoy's room" {
  sample = with_plans([plan_of("Go", [point_on(1, 9, 9, each(0, 1_000_001))])])
  expect refusal(sample.json()).contains("plans[0].points[0].within")
}

test "a plan may be late by a whole number of seconds, up to an hour" {
  plans = [plan_of("A", []), late_plan("B", "0"), late_plan("C", "45.0"), late_plan("D", "3600")]
  expect with_plans(plans).course().plans.map(plan => plan.late_seconds) == [0, 0, 45, 3600]

  number = each("-1", "-0.5", "2.5", "3600.5", "3601", "1e300")
  problem = "late_seconds must be a whole number from 0 to 3600"
  expect refusal(with_plans([late_plan("A", number), late_plan("B", number)]).json())
    == "plan A: {problem}; plan B: {problem}"
}

test "late seconds that aren't a number are refused by name" {
  sample = with_plans([late_plan("A", each(`"45"`, "null", "true", "[45]", "1e999"))])
  expect refusal(sample.json()).contains("late_seconds")
}

fn refusal_of_names(names: [Str]) -> Text {
  refusal(with_plans(names.map(name => plan_of(name, []))).json())
}

test "there are up to four plans, each with a name of its own" {
  expect refusal_of_names(["A", "B", "C", "direct"]) == "accepted"
  expect refusal_of_names(["A", "B", "C", "D", "E"]) == "plan E: there can be at most 4 plans"
  expect refusal_of_names(["A", ""]) == "plans[1]: the name is empty"
  for name in ["A", "Routed", "Direct"] {
    expect refusal_of_names(["A", "B", name]) == "plan {name}: another boat has that name"
  }
}

test "a damaged file is read or refused, and never hangs or panics" (position: u16, new_byte: u8?) {
  var source = with_plans([plan_of("Go", [point_on(2, 9, 9, 5)])]).json().into_bytes()
  index = Int(position) % source.size
  if new_byte is some(byte) { source[index] = byte } else { source.truncate(index) }
  tasks.isolated(limits: tasks.Limits { cpu: :total(1s) }, () => {
    _ = parse(source) catch _ {}
  })
}
