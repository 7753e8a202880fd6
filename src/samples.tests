// Course files for tests.
import ./course { Course }

// Each field is JSON. By default, it's a 1,500 m beat to a finish line in a steady north wind.
pub data Sample {
  land: Text = "[]",
  start: Text = "[1000, 200]",
  buoys: Text = "[]",
  finish: Text = "[[950, 1700], [1050, 1700]]",
  wind: Text = steady_wind(0, 10),
  current: Text = "[]",
  turn_seconds: Int = 20,
  time_limit_minutes: Int = 90,
}

pub fn steady_wind(from: Int, knots: Int) -> Text {
  "[\{\"readings\": [\{\"minute\": 0, \"from\": {from}, \"knots\": {knots}}]}]"
}

pub fn steady_current(toward: Int, knots: Int) -> Text {
  "[\{\"readings\": [\{\"minute\": 0, \"toward\": {toward}, \"knots\": {knots}}]}]"
}

pub fn Sample.json(self) -> Text {
  """
    \{
      "width": 2000, "height": 2000, "land": {@land},
      "start": {@start}, "buoys": {@buoys}, "finish": {@finish},
      "wind": {@wind}, "current": {@current}, "time_limit_minutes": {@time_limit_minutes},
      "boat": \{
        "turn_seconds": {@turn_seconds}, "wind_knots": [10],
        "speeds": [\{"angle": 45, "knots": [5]}, \{"angle": 90, "knots": [6]}]
      }
    }
    """
}

pub fn Sample.course(self) -> Course { course.parse(@json()) }
