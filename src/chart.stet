// Draws what doesn't move: the land, the buoys, the start and the finish.
import markup
import vectors { vec2 }
import ./animation { number }
import ./course { Course }
import ./geometry { Point, Vector }
import ./rounding { Buoy }

const most_width = 1160.0
const most_height = 800.0

// Maps the chart to pixels, whose y grows downward.
pub data View { width: F64, height: F64, pixels_per_centimeter: F64 }

pub fn View.of(course: Course) -> View {
  (width, height) = (F64(course.chart.high.x), F64(course.chart.high.y))
  scale = min(most_width / width, most_height / height)
  View { width: width * scale, height: height * scale, pixels_per_centimeter: scale }
}

pub fn View.pixel(self, point: Point) -> Vector {
  vec2(F64(point.x) * @pixels_per_centimeter, @height - F64(point.y) * @pixels_per_centimeter)
}

// Writes "x,y".
pub fn View.place(self, point: Point) -> Text {
  "{number(@pixel(point).x)},{number(@pixel(point).y)}"
}

// Writes the data of a path through these points.
pub fn View.line(self, points: [Point]) -> Text {
  "M{points.map(point => @place(point)).join(" ")}"
}

pub fn land(course: Course, view: View) -> Html {
  outlines = course.land.map(corners => "{view.line(corners)}Z")
  shallows: List<Html> = outlines.map(outline => "<path class='shallows' d='{outline}'/>\n")
  ground: List<Html> = outlines.map(outline => "<path class='land' d='{outline}'/>\n")
  "<g opacity='0.1'>{shallows}</g>{ground}"
}

pub fn marks(course: Course, view: View) -> Html {
  var buoys = List<Html>()
  for index, buoy in course.buoys {
    // A buoy that's rounded again on a later lap is drawn once, with a label for each time.
    earlier = course.buoys[..index].count(other => other.at == buoy.at)
    buoys.push(buoy_mark(buoy, index, earlier, view))
  }

  "{start_and_finish(course, view)}{buoys}{scale_bar(view)}"
}

// The start is often on or near the finish line, so their labels face away from each other.
fn start_and_finish(course: Course, view: View) -> Html {
  start = view.pixel(course.start)
  middle = view.pixel(course.finish.middle())
  half_height = (view.pixel(course.finish.from).y - middle.y).abs()
  (start_shift, finish_shift) = if start.y < middle.y {
    (-12.0, half_height + 20.0)
  } else {
    (24.0, -half_height - 10.0)
  }

  """
    <circle class='start' cx='{number(start.x)}' cy='{number(start.y)}' r='5'/>
    {label("Start", start + vec2(0.0, start_shift), view)}
    <path class='finish' d='{view.line([course.finish.from, course.finish.to])}'/>
    {label("Finish", middle + vec2(0.0, finish_shift), view)}

    """
}

// The arrow circles the buoy the way that a boat has to.
fn buoy_mark(buoy: Buoy, index: Size, earlier: Size, view: View) -> Html {
  mirror = if buoy.side is :port { -1 } else { 1 }
  place = view.pixel(buoy.at) + vec2(0.0, -28.0 - 16.0 * F64(earlier))
  """
    <g class='buoy {buoy.side.name}' transform='translate({view.place(buoy.at)}) scale({mirror},1)'>
    <circle r='4'/><path d='M-13,13A18,18 0 1 1 15,10m0,-7v7l6,-3'/></g>
    {label("{index + 1}. {buoy.name}, to {buoy.side.name}", place, view)}

    """
}

// A label that would run off the chart is moved back onto it.
fn label(text: Str, place: Vector, view: View) -> Html {
  half_width = 3.8 * F64(text.char_count()) + 4.0
  x = max(min(place.x, view.width - half_width), half_width)
  y = max(min(place.y, view.height - 6.0), 16.0)
  "<text class='label' x='{number(x)}' y='{number(y)}'>{text}</text>"
}

fn scale_bar(view: View) -> Html {
  most_meters = 160.0 / view.pixels_per_centimeter / 100.0
  power = (10.0).pow(most_meters.log10().floor())
  meters = power * ([5.0, 2.0].first_where(step => step * power <= most_meters) else 1.0)
  length = meters * 100.0 * view.pixels_per_centimeter
  """
    <path class='scale' d='M20,{number(view.height - 24.0)}v6h{number(length)}v-6'/>
    {label("{number(meters)} m", vec2(20.0 + length / 2.0, view.height - 26.0), view)}
    """
}
