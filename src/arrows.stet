// Draws a wind or a current as a field of arrows, which swing and stretch as it changes.
import markup
import vectors { vec2 }
import ./animation { Key, Timeline, number }
import ./chart { View }
import ./contour
import ./course { Course }
import ./flow { Flow }
import ./geometry { Point, Vector, bearing_of, turn_between }

const spacing = 72.0  // Pixels.

// Each shape points north. The current's arrows lie between the wind's.
pub table Kind | shape: Str                                      | offset: F64 {
  wind         | "M0,20V-20m-5,8l5,-8l5,8"                       | 0.25
  current      | "M0,16q5,-5 0,-10t0,-10t0,-10v-4m-5,6l5,-6l5,6" | 0.75
}

// `full_knots` is the speed of an arrow at full size, which is the fastest that's drawn.
pub data Arrows { drawing: List<Html>, full_knots: F64 }

// The velocity at one place, at each minute of the race.
data Gauge { at: Point, velocities: List<Vector> }

// Returns none if nothing ever flows.
pub fn of(kind: Kind, course: Course, view: View, timeline: Timeline) -> Arrows? {
  flow = if kind is :wind { course.wind } else { course.current }
  gauges = places(kind, course, view).map(at => gauge(flow, at, timeline.race_seconds))
  var full_knots = 0.0
  for each_gauge in gauges {
    for velocity in each_gauge.velocities { full_knots = max(full_knots, velocity.length()) }
  }

  if full_knots == 0.0 { return none }
  Arrows { drawing: gauges.map(it => arrow(kind, it, full_knots, view, timeline)), full_knots }
}

fn places(kind: Kind, course: Course, view: View) -> List<Point> {
  columns = (view.width / spacing).ceil().to_int() else panic("a view has a size")
  rows = (view.height / spacing).ceil().to_int() else panic("a view has a size")
  step = vec2(F64(course.chart.high.x) / F64(columns), F64(course.chart.high.y) / F64(rows))
  List
    .filled_by(columns * rows, i => {
      course.chart.low.moved(
        vec2(F64(i % columns) + kind.offset, F64(i / columns) + kind.offset).times(step)
      )
    })
    .filter(place => not course.is_land(place))
}

fn gauge(flow: Flow, at: Point, race_seconds: Int) -> Gauge {
  Gauge {
    at,
    velocities: List.filled_by(
      race_seconds.ceil_div(60) + 1,
      minute => flow.velocity(at, minute * 60),
    ),
  }
}

fn arrow(kind: Kind, gauge: Gauge, full_knots: F64, view: View, timeline: Timeline) -> Html {
  var bearings = gauge.velocities.map(bearing_of)
  for i in 1..bearings.size {
    bearings[i] = bearings[i - 1] + turn_between(bearings[i - 1], bearings[i])
  }

  sizes = gauge.velocities.map(velocity => velocity.length() / full_knots)
  last = bearings.size - 1
  """
    <g transform='translate({view.place(gauge.at)})'><g transform='rotate({number(bearings[last])})'>
    {timeline.animate(:rotate, by_minute(bearings, 1.0))}
    <path d='{kind.shape}' transform='scale({number(sizes[last])})'>
    {timeline.animate(:scale, by_minute(sizes, 0.02))}</path></g></g>

    """
}

// Leaves out the minutes that a steady change would pass through anyway.
fn by_minute(values: [F64], tolerance: F64) -> List<Key> {
  points = List.filled_by(values.size, minute => vec2(F64(minute) * 60.0, values[minute]))
  contour.simplified(points, tolerance).map(point => Key { second: point.x, value: point.y })
}
