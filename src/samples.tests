// Course files for tests.
import random
import ./course { Course }
import ./geometry { toward }
import ./rounding { Side }

// Each field is JSON. By default, it's a 1,500 m beat to a finish line in a steady north wind.
pub data Sample {
  meters_square: Int = 2000,
  // If it's given, the chart isn't square.
  height: Int? = none,
  land: Text = "[]",
  start: Text = "[1000, 200]",
  buoys: Text = "[]",
  finish: Text = "[[950, 1700], [1050, 1700]]",
  wind: Text = steady_wind(0, 10),
  current: Text = "[]",
  turn_seconds: Int = 20,
  polar: Text =
    `"wind_knots": [10], "speeds": [{"angle": 45, "knots": [5]}, {"angle": 90, "knots": [6]}]`,
  buoy_room: Int = 15,
  time_limit_minutes: Int = 90,
  plans: List<Text> = [],
}

pub fn plan_of(name: Str, points: [Text]) -> Text {
  "\{\"name\": \"{name}\", \"points\": [{points.join(", ")}]}"
}

pub fn late_plan(name: Str, late_seconds: Str, points: [Text] = []) -> Text {
  "\{\"name\": \"{name}\", \"late_seconds\": {late_seconds}, \"points\": [{points.join(", ")}]}"
}

pub fn point_on(leg: Int, x: Int, y: Int, within: Int? = none) -> Text {
  more = if within is some(meters) { ", \"within\": {meters}" } else { "" }
  "\{\"leg\": {leg}, \"at\": [{x}, {y}]{more}}"
}

pub fn steady_wind(from: Int, knots: Int) -> Text {
  "[\{\"readings\": [\{\"minute\": 0, \"from\": {from}, \"knots\": {knots}}]}]"
}

// A wind of 10 knots that goes from one bearing to the other in each minute, for half an hour.
pub fn swinging_wind(first: Int, second: Int) -> Text {
  readings = List.filled_by(31, minute => {
    from = if minute % 2 == 0 { first } else { second }
    "\{\"minute\": {minute}, \"from\": {from}, \"knots\": 10}"
  })

  "[\{\"readings\": [{readings.join(", ")}]}]"
}

pub fn steady_current(toward: Int, knots: Int) -> Text { tide(toward, F64(knots)) }

pub fn tide(toward: Int, knots: F64) -> Text {
  "[\{\"readings\": [\{\"minute\": 0, \"toward\": {toward}, \"knots\": {knots}}]}]"
}

pub fn Sample.json(self) -> Text {
  """
    \{
      "width": {@meters_square}, "height": {@height else @meters_square}, "land": {@land},
      "start": {@start}, "buoys": {@buoys}, "finish": {@finish}, "buoy_room": {@buoy_room},
      "wind": {@wind}, "current": {@current}, "time_limit_minutes": {@time_limit_minutes},
      "plans": [{@plans.join(", ")}],
      "boat": \{"turn_seconds": {@turn_seconds}, {@polar}}
    }
    """
}

pub fn Sample.course(self) -> Course { course.parse(@json()) }

pub fn buoy_at(x: Int, y: Int, side: Side) -> Text {
  "\{\"name\": \"A\", \"at\": [{x}, {y}], \"side\": \"{side.name}\"}"
}

pub fn rectangle(west: Int, south: Int, east: Int, north: Int) -> Text {
  "[[{west}, {south}], [{east}, {south}], [{east}, {north}], [{west}, {north}]]"
}

// The boat in README.md.
pub fn keelboat() -> Sample {
  Sample {
    turn_seconds: 15,
    time_limit_minutes: 180,
    polar: """
      "wind_knots": [6, 12], "speeds": [
        \{"angle": 45, "knots": [3.2, 5.1]}, \{"angle": 100, "knots": [4.3, 6.8]},
        \{"angle": 180, "knots": [2.1, 4.3]}
      ]
      """,
  }
}

// A boat that makes 6 knots at any angle from 45 degrees.
pub fn dinghy() -> Sample {
  Sample {
    turn_seconds: 15,
    polar: `"wind_knots": [10], "speeds": [{"angle": 45, "knots": [6]}, {"angle": 180, "knots": [6]}]`,
  }
}

// The buoy is in a cove on the near side of a peninsula, and the finish is on the far side.
pub fn cove(side: Side) -> Sample {
  Sample {
    ..keelboat(),
    height: 1600,
    start: "[300, 200]",
    buoys: "[{buoy_at(900, 400, side)}]",
    finish: "[[1600, 200], [1800, 200]]",
    land: "[[[700, -10], [700, 300], [1000, 300], [1000, 500], [700, 500], [700, 1300], [1300, 1300], [1300, -10]]]",
  }
}

// The buoy is on the near side of a breakwater, and the finish is on the far side.
pub fn breakwater() -> Sample {
  Sample {
    ..dinghy(),
    meters_square: 800,
    height: 600,
    start: "[100, 100]",
    buoys: "[{buoy_at(340, 100, :starboard)}]",
    finish: "[[700, 50], [700, 150]]",
    land: "[{rectangle(390, -10, 410, 450)}]",
  }
}

// The buoy is in a bay between two piers. The start and the finish are outside them, at x = 1000.
pub fn bay(buoy_x: Int) -> Sample {
  Sample {
    ..keelboat(),
    meters_square: 1500,
    height: 2000,
    buoys: "[{buoy_at(buoy_x, 1000, :port)}]",
    finish: "[[900, 1800], [1100, 1800]]",
    wind: steady_wind(270, 10),
    land: "[{rectangle(500, 550, 1510, 700)}, {rectangle(500, 1300, 1510, 1450)}]",
  }
}

// The buoy takes a loop. A rock lies 300 m west of it, where there's more wind.
pub fn rock_in_the_breeze() -> Sample {
  Sample {
    ..keelboat(),
    meters_square: 1200,
    height: 1600,
    start: "[600, 100]",
    buoys: "[{buoy_at(600, 800, :port)}]",
    finish: "[[620, 1500], [820, 1500]]",
    land: "[{rectangle(290, 790, 310, 810)}]",
    wind: """
      [\{"at": [200, 800], "readings": [\{"minute": 0, "from": 0, "knots": 12}]},
       \{"at": [700, 800], "readings": [\{"minute": 0, "from": 0, "knots": 5}]}]
      """,
  }
}

// A beat and a run. The plan's point is beyond a rock that lies behind the buoy.
pub fn rock_behind_the_top() -> Sample {
  Sample {
    ..keelboat(),
    meters_square: 1200,
    start: "[600, 100]",
    buoys: "[{buoy_at(600, 800, :port)}]",
    finish: "[[500, 100], [700, 100]]",
    land: "[{rectangle(500, 880, 540, 920)}]",
    plans: [plan_of("Left", [point_on(1, 420, 960)])],
  }
}

// A reach past a buoy that takes a wide loop. The rocks behind it are much quicker to circle.
pub fn wide_loop(side: Side, land: [Text]) -> Sample {
  Sample {
    ..dinghy(),
    meters_square: 600,
    height: 1000,
    start: "[300, 100]",
    buoys: "[{buoy_at(300, 500, side)}]",
    finish: if side is :port { "[[320, 900], [420, 900]]" } else { "[[180, 900], [280, 900]]" },
    land: "[{land.join(", ")}]",
    wind: steady_wind(90, 10),
    turn_seconds: 0,
    buoy_room: 60,
  }
}

// They have one rock, two rocks, and a rock with a pier across the first leg.
pub fn wide_loops() -> List<Sample> {
  [
    wide_loop(:port, [rectangle(198, 498, 202, 502)]),
    wide_loop(:starboard, [rectangle(398, 498, 402, 502), rectangle(500, 480, 540, 520)]),
    wide_loop(:port, [rectangle(198, 498, 202, 502), rectangle(-10, 250, 320, 260)]),
  ]
}

// The way from the buoy to the finish goes behind a long island. It only touches a second one,
// which is a centimeter off the first one's end. There's a rock between the buoy and the long one.
pub fn behind_a_wall() -> Sample {
  cap = "[[1000, 1100.01], [1120, 1100.01], [1120, 1200], [1000, 1200]]"
  Sample {
    ..dinghy(),
    start: "[1000, 700]",
    buoys: "[{buoy_at(1000, 1000, :port)}]",
    finish: "[[1250, 900], [1350, 900]]",
    land: "[{rectangle(1050, 995, 1055, 1005)}, {rectangle(1100, 50, 1110, 1100)}, {cap}]",
    wind: steady_wind(270, 10),
  }
}

// Two buoys in open water, in 8 knots of wind.
pub fn triangle(wind_from: Int, take current: Text) -> Sample {
  Sample {
    ..keelboat(),
    meters_square: 1500,
    height: 1200,
    start: "[750, 300]",
    buoys: "[{buoy_at(750, 900, :port)}, {buoy_at(1150, 600, :port)}]",
    finish: "[[650, 300], [850, 300]]",
    wind: steady_wind(wind_from, 8),
    current,
  }
}

// A beat against the tide, from near the chart's north edge. A rock hides the finish at first.
pub fn along_the_edge() -> Sample {
  Sample {
    ..keelboat(),
    height: 800,
    land: "[{rectangle(660, 600, 720, 660)}]",
    start: "[350, 750]",
    finish: "[[1750, 250], [1750, 350]]",
    wind: steady_wind(90, 6),
    current: steady_current(250, 1),
  }
}

pub type Spot = Int where 0 <= it < 16

// A harbor to generate, on a lattice of 4 by 4 spots. The islands lie between the spots.
pub data Harbor {
  buoys: [(Spot, Side); 2],
  islands: [Spot; 3],
  wind_from: u8,
  wind_shift: i8,
  current_toward: u8,
  turn_seconds: u8,
}

pub fn Harbor.sample(self) -> Sample {
  var buoys = List<Text>()
  for i, (spot, side) in @buoys {
    // The offset keeps two buoys on one spot apart.
    at = "[{400 + spot % 4 * 400 + i * 50}, {400 + spot / 4 * 400}]"
    buoys.push("\{\"name\": \"{i}\", \"at\": {at}, \"side\": \"{side.name}\"}")
  }

  land = @islands.map(spot => {
    (x, y) = (500 + spot % 4 * 400, 500 + spot / 4 * 400)
    "[[{x}, {y}], [{x + 250}, {y + 40}], [{x + 120}, {y + 90}], [{x + 60}, {y + 260}]]"
  })

  first = Int(@wind_from) * 7 % 360
  last = (first + Int(@wind_shift)).floor_mod(360)
  Sample {
    land: "[{land.join(", ")}]",
    buoys: "[{buoys.join(", ")}]",
    finish: "[[900, 100], [1100, 100]]",
    wind: """
      [\{"readings": [
        \{"minute": 0, "from": {first}, "knots": 10}, \{"minute": 30, "from": {last}, "knots": 10}
      ]}]
      """,
    current: steady_current(Int(@current_toward) * 7 % 360, 1),
    turn_seconds: @turn_seconds % 90,
    time_limit_minutes: 180,
  }
}

pub fn harbor(
  buoys: [(Spot, Side); 2],
  islands: [Spot; 3],
  wind: (u8, i8),
  current: u8,
  turn: u8,
) -> Harbor {
  Harbor {
    buoys,
    islands,
    wind_from: wind.0,
    wind_shift: wind.1,
    current_toward: current,
    turn_seconds: turn,
  }
}

pub fn drawn_harbor(edit rng: random.Rng) -> Harbor {
  var buoys: [(Spot, Side); 2] = [(0, :port); 2], islands: [Spot; 3] = [0; 3]
  for edit buoy in buoys { buoy = (rng.below(16), Side.all[rng.below(2)]) }
  for edit island in islands { island = rng.below(16) }
  wind = (u8(rng.below(256)), i8(rng.below(256) - 128))
  harbor(buoys, islands, wind, u8(rng.below(256)), u8(rng.below(90)))
}

// Draws two buoys among piers that branch from the chart's edge. No pier runs into another, so
// there's only one way by water from place to place. The marks are in the 16 squares between them.
pub fn drawn_piers(edit rng: random.Rng) -> Sample {
  var built = Set<(Int, Int)>(), piers = List<Text>()
  for _ in 0..20 {
    (x, y) = (1 + rng.below(3), 1 + rng.below(3))
    (root_x, root_y) = [(x - 1, y), (x + 1, y), (x, y - 1), (x, y + 1)][rng.below(4)]
    is_rooted = root_x % 4 == 0 or root_y % 4 == 0 or built.has((root_x, root_y))
    if built.has((x, y)) or not is_rooted { continue }
    _ = built.add((x, y))
    (west, south) = (min(x, root_x) * 300, min(y, root_y) * 300)
    piers.push(
      rectangle(west - 10, south - 10, max(x, root_x) * 300 + 10, max(y, root_y) * 300 + 10)
    )
  }

  var squares = List.filled_by(16, i => i)
  rng.shuffle(edit squares)
  marks =
    squares[..4].map(i => (i % 4 * 300 + 80 + rng.below(141), i / 4 * 300 + 80 + rng.below(141)))
  two_buoys_among(piers, marks, edit rng)
}

fn two_buoys_among(land: [Text], marks: [(Int, Int)], edit rng: random.Rng) -> Sample {
  buoys = marks[1..3].map(((x, y)) => buoy_at(x, y, Side.all[rng.below(2)]))

  // The finish is square to the straight line from the last buoy.
  ((last_x, last_y), (end_x, end_y)) = (marks[2], marks[3])
  across = toward(F64(end_x - last_x).atan2(F64(end_y - last_y)).to_degrees() + 90.0).scale(30.0)
  Sample {
    ..dinghy(),
    meters_square: 1200,
    land: "[{land.join(", ")}]",
    start: "[{marks[0].0}, {marks[0].1}]",
    buoys: "[{buoys.join(", ")}]",
    finish: "[[{F64(end_x) - across.x}, {F64(end_y) - across.y}], [{F64(end_x) + across.x}, {F64(end_y) + across.y}]]",
    wind: steady_wind(rng.below(360), 10),
  }
}

// Draws two buoys among rocks and walls. Each mark and each piece of land has one of 25 squares.
pub fn drawn_rocks(edit rng: random.Rng) -> Sample {
  var squares = List.filled_by(25, i => (i % 5 * 200 + 100, i / 5 * 200 + 100))
  rng.shuffle(edit squares)
  marks = squares[..4].map(((x, y)) => (x + 20 + rng.below(161), y + 20 + rng.below(161)))
  land = squares[4..9].map(((x, y)) => {
    (width, height) = [(5, 5), (5, 5), (30, 30), (170, 10), (10, 170)][rng.below(5)]
    (west, south) = (x + 10 + rng.below(181 - width), y + 10 + rng.below(181 - height))
    rectangle(west, south, west + width, south + height)
  })

  two_buoys_among(land, marks, edit rng)
}

// Draws a course that's nearly straight, past two buoys that are close together. One rock is just
// east of them, and one is far to the east.
pub fn drawn_slalom(edit rng: random.Rng) -> Sample {
  (start_x, finish_x) = (450 + rng.below(200), 450 + rng.below(200))
  marks = [(start_x, 100), (600, 550), (600, 590 + rng.below(40)), (finish_x, 1100)]
  rocks = [
    (625 + rng.below(30), 510 + rng.below(160)),
    (800 + rng.below(300), 200 + rng.below(800)),
  ]
  two_buoys_among(rocks.map(((x, y)) => rectangle(x, y, x + 5, y + 5)), marks, edit rng)
}

// Weather to generate, which changes each minute and between two stations that are 150 m apart. It
// has calms, winds that reverse, and currents that are faster than the boat.
pub data Squall { winds: [[(u8, u8); 5]; 2], currents: [[(u8, u8); 5]; 2], turn_seconds: u8 }

// It's a 300 m race, past both stations.
pub fn Squall.sample(self) -> Sample {
  Sample {
    start: "[1000, 1400]",
    wind: stations(@winds, "from", 14),
    current: stations(@currents, "toward", 3),
    turn_seconds: @turn_seconds % 30,
    time_limit_minutes: 8,
  }
}

fn stations(drawn: [[(u8, u8); 5]; 2], bearing_field: Str, most_knots: Int) -> Text {
  var all = List<Text>()
  for i, station in drawn {
    var readings = List<Text>()
    for minute, (bearing, knots) in station {
      readings.push("""
        \{"minute": {minute}, "{bearing_field}": {Int(bearing) * 15 % 360}, "knots": {Int(knots) % (most_knots + 1)}}
        """)
    }

    all.push("\{\"at\": [1000, {1450 + 150 * i}], \"readings\": [{readings.join(", ")}]}")
  }

  "[{all.join(", ")}]"
}

// Draws a club race on a chart of 1,000 by 1,000 m: two islands, a wind that shifts every five
// minutes, a turning tide and a keelboat's table. Each mark and island has one of nine squares.
pub fn club_course(seed: Int, buoy_count: Int) -> Course {
  var rng = random.new(u64(seed)), squares = List.filled_by(9, i => i), places = List<(Int, Int)>()
  rng.shuffle(edit squares)
  for square in squares {
    places.push((120 + square % 3 * 320 + rng.below(120), 120 + square / 3 * 320 + rng.below(120)))
  }

  var buoys = List<Text>()
  for (x, y) in places[1..=buoy_count] {
    side = Side.all[rng.below(2)].name
    buoys.push("\{\"name\": \"B\", \"at\": [{x}, {y}], \"side\": \"{side}\"}")
  }

  // The finish is square to the last leg.
  ((last_x, last_y), (end_x, end_y)) = (places[buoy_count], places[buoy_count + 1])
  (dx, dy) = ((end_y - last_y) / 10, (last_x - end_x) / 10)
  land = places[7..].map(
    ((
      x,
      y,
    )) => "[[{x - 90}, {y - 40}], [{x + 70}, {y - 70}], [{x + 80}, {y + 50}], [{x - 30}, {y + 90}]]"
  )

  prevailing = rng.below(360)
  var winds = List<Text>(), tides = List<Text>()
  for minute in 0..30 by 5 {
    from = (prevailing + rng.below(51) - 25).floor_mod(360)
    winds.push("\{\"minute\": {minute}, \"from\": {from}, \"knots\": {7 + rng.below(8)}}")
  }

  for minute in [0, 30] {
    tides.push(
      "\{\"minute\": {minute}, \"toward\": {rng.below(360)}, \"knots\": 0.{rng.below(10)}}"
    )
  }

  course.parse("""
    \{
      "width": 1000, "height": 1000, "land": [{land.join(", ")}],
      "start": [{places[0].0}, {places[0].1}], "buoys": [{buoys.join(", ")}],
      "finish": [[{end_x - dx}, {end_y - dy}], [{end_x + dx}, {end_y + dy}]],
      "wind": [\{"readings": [{winds.join(", ")}]}], "current": [\{"readings": [{tides.join(", ")}]}],
      "boat": \{
        "turn_seconds": {rng.below(4) * 10}, "wind_knots": [8, 12],
        "speeds": [
          \{"angle": 45, "knots": [4.1, 5.1]}, \{"angle": 90, "knots": [5.4, 6.7]},
          \{"angle": 145, "knots": [4.4, 6.1]}, \{"angle": 180, "knots": [2.9, 4.3]}
        ]
      }
    }
    """)
}
