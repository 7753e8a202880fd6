// Lays out the race as one animated SVG: a heading, the chart, and a scoreboard below it.
import markup
import unicode
import ./animation { Key, Timeline, number }
import ./arrows { Arrows, Kind }
import ./chart { View }
import ./plan { PlanPoint }
import ./ripples
import ./race { Race }
import ./racer
import ./report { clock }
import ./track { Track }

const style: Html = embed "style.html"

// In pixels.
const width = 1200.0
const heading_height = 64.0
const bar_length = 700.0
const name_length = 220.0
const row_height = 34.0
const line_height = 24.0

// `name` is its id and its class. `rank` is its row on the scoreboard, and its layer on the water.
data Entrant { name: Text, title: Str, rank: Size, track: read Track, points: [PlanPoint] }

// Returns the boats in the order that they're drawn, which ends with the top layer.
fn entrants_of(race: Race) -> List<Entrant> {
  var entrants: List<Entrant> = [
    Entrant { name: "routed", title: "Routed", rank: 0, track: race.routed, points: [] },
    Entrant {
      name: "direct",
      title: "Heads for the next buoy",
      rank: 1,
      track: race.direct,
      points: [],
    },
  ]

  for index, plan in race.routed.course.plans {
    entrants.push(Entrant {
      name: "plan{index + 1}",
      title: plan.name,
      rank: index + 2,
      track: race.plans[index].track,
      points: plan.points,
    })
  }

  entrants.reverse()
  entrants
}

pub fn svg(race: Race, play_seconds: Int) -> Text {
  course = race.routed.course
  view = View.of(course)
  entrants = entrants_of(race)
  var race_seconds = 1
  for entrant in entrants { race_seconds = max(race_seconds, entrant.track.boat.second) }
  timeline = Timeline { race_seconds, play_seconds }

  // One closing line fits beside the legend. Several go below it, since a name may be long.
  lines = report.closing_lines(race)
  legend_y = 35.0 + row_height * F64(entrants.size)
  last_line_y = legend_y + 5.0 + if lines.size > 1 { line_height * F64(lines.size) } else { 0.0 }
  height = number(heading_height + view.height + last_line_y + line_height)

  flows = Kind.all.filter_map(kind => (kind, try arrows.of(kind, course, view, timeline)))
  weather: List<Html> = flows.map(((kind, field)) => "<g class='{kind.name}'>{field.drawing}</g>\n")

  // The plans have no frontier.
  frontiers: List<Html> = entrants.last_items(2).map(entrant => {
    "<g class='{entrant.name} frontier'>{ripples.of(entrant.track, view, timeline)}</g>\n"
  })

  circles = entrants.flat_map(entrant => point_circles(entrant, view))
  boats = entrants.map(entrant => on_the_water(entrant, view, timeline))
  pins = entrants.flat_map(entrant => point_pins(entrant, view))
  scores = entrants.map(entrant => score(entrant, timeline))
  closing = timeline.show(closing_lines(lines, last_line_y), race_seconds)
  picture: Html = """
    <svg xmlns='http://www.w3.org/2000/svg' viewBox='0 0 {width} {height}' width='{width}' height='{height}'>
    <title>{course.title}</title>{style}
    <rect class='page' width='100%' height='100%'/>
    <text class='title' x='20' y='41'>{course.title}</text>
    {minute_counter(timeline)}
    <g transform='translate({number((width - view.width) / 2.0)},{heading_height})'>
    <svg width='{number(view.width)}' height='{number(view.height)}'>
    <rect class='water' width='100%' height='100%'/>
    {weather}{frontiers}{chart.land(course, view)}{circles}</svg>
    {boats}{pins}{chart.marks(course, view)}
    </g>
    <g transform='translate(0,{number(heading_height + view.height)})'>
    {scores}{legend(course.turn_seconds, flows, legend_y)}{closing}
    </g>
    </svg>

    """

  picture.xml()
}

fn on_the_water(entrant: Entrant, view: View, timeline: Timeline) -> Html {
  wake = racer.wake(entrant.track, entrant.rank, view, timeline)
  rings = racer.turn_rings(entrant.track, entrant.rank, view, timeline)
  boat = racer.boat(entrant.track, entrant.rank, view, timeline)
  "<g id='{entrant.name}' class='{entrant.name}'>{wake}{rings}{boat}</g>\n"
}

// Shows how near the boat has to come to each of its points.
fn point_circles(entrant: Entrant, view: View) -> List<Html> {
  entrant.points.map(point => {
    radius = number(F64(point.within) * view.pixels_per_centimeter)
    "<circle class='{entrant.name} within' transform='translate({view.place(point.at)})' r='{radius}'/>\n"
  })
}

// A diamond is larger in a lower layer, so that plans can share a point.
fn point_pins(entrant: Entrant, view: View) -> List<Html> {
  size = number(racer.rim * F64(entrant.rank) * 1.5)
  entrant.points.map(point => {
    """
      <path class='{entrant.name} point' transform='translate({view.place(point.at)})' d='M{size},0 0,{size} -{size},0 0,-{size}Z'/>

      """
  })
}

fn closing_lines(lines: [Text], last_y: F64) -> Html {
  texts: List<Html> = List.filled_by(lines.size, index => {
    y = last_y - line_height * F64(lines.size - 1 - index)
    fitted("verdict", lines[index], 1180.0, y, width - 40.0)
  })

  "{texts}"
}

// Squeezes a text that looks too long for its room. A bold letter is about 9.5 pixels wide.
fn fitted(class: Str, text: Str, x: F64, y: F64, room: F64) -> Html {
  if 9.5 * F64(unicode.display_width(text)) <= room {
    return "<text class='{class}' x='{x}' y='{y}'>{text}</text>"
  }

  "<text class='{class}' x='{x}' y='{y}' textLength='{room}' lengthAdjust='spacingAndGlyphs'>{text}</text>"
}

fn minute_counter(timeline: Timeline) -> List<Html> {
  last = timeline.race_seconds / 60
  List.filled_by(last + 1, minute => {
    text: Html = "<text class='clock' x='1180' y='41'>Minute {minute}</text>"
    timeline.show(text, minute * 60, if minute < last { minute * 60 + 60 } else { none })
  })
}

// A bar grows with the boat's time. It has a gap for each turn's penalty, and a dot for each buoy.
fn score(entrant: Entrant, timeline: Timeline) -> Html {
  track = entrant.track
  per_second = bar_length / F64(timeline.race_seconds)
  end = track.boat.second
  length = F64(end) * per_second
  growth = [Key { second: 0.0, value: length }, Key { second: F64(end), value: 0.0 }]
  gaps: List<Html> = track.turns().map(turn => {
    gap = F64(turn.to.second - turn.from.second) * per_second
    "<path class='penalty' d='M{number(F64(turn.from.second) * per_second)},0h{number(gap)}'/>"
  })

  dots = track.at_gates().first_items(track.course.buoys.size).map(boat => {
    timeline.show(
      "<circle class='split' cx='{number(F64(boat.second) * per_second)}' r='5'/>",
      boat.second,
    )
  })

  result = if track.finish_second() is some(second) { clock(second) } else { "No finish" }
  time: Html = "<text class='time' x='1180' y='6'>{result}</text>"
  """
    <g id='{entrant.name}-score' class='{entrant.name}' transform='translate(0,{30.0 + row_height * F64(entrant.rank)})'>
    {fitted("name", entrant.title, 20.0, 6.0, name_length)}
    <g transform='translate(250,0)'><path class='lane' d='M0,0h{bar_length}'/>
    <path class='bar' d='M0,0h{number(length)}' stroke-dasharray='{number(length)} {bar_length}'>
    {timeline.animate(:dash_offset, growth)}</path>{gaps}{dots}</g>
    {turn_counter(track, timeline)}{timeline.show(time, end)}</g>

    """
}

// The count goes up as each turn begins.
fn turn_counter(track: Track, timeline: Timeline) -> List<Html> {
  starts = [0] + track.turns().map(turn => Int(turn.from.second))
  List.filled_by(starts.size, count => {
    text: Html = "<text class='turns' x='975' y='6'>{count.with_noun("turn", "turns")}</text>"
    timeline.show(text, starts[count], starts.get(count + 1))
  })
}

fn legend(turn_seconds: Int, flows: [(Kind, Arrows)], y: F64) -> Html {
  var items: List<Html> = [
    "<circle class='turn' cx='6' r='5'/><text x='18' y='5'>turn through the wind, {turn_seconds} s</text>",
    "<path d='M200,6q14,-14 28,0'/><text x='236' y='5'>reachable since its last buoy</text>",
  ]

  for index, (kind, field) in flows {
    items.push("""
      <g transform='translate({450 + 160 * index},0)'>
      <g class='{kind.name}'><path d='{kind.shape}' transform='rotate(90)'/></g>
      <text x='28' y='5'>{kind.name}, {field.full_knots.to_fixed(1)} kn</text></g>
      """)
  }

  "<g class='legend' transform='translate(20,{y})'>{items}</g>"
}
