// Lays out the race as one animated SVG: a heading, the chart, and a scoreboard below it.
import markup
import ./animation { Key, Timeline, number }
import ./arrows { Arrows, Kind }
import ./chart { View }
import ./ripples
import ./race { Race }
import ./racer
import ./report { clock }
import ./track { Track }

const style: Html = embed "style.html"

// In pixels.
const width = 1200.0
const heading_height = 64.0
const scoreboard_height = 132.0
const bar_length = 700.0

table Entrant | title: Str                | row: F64 | layer: Size {
  direct      | "Heads for the next buoy" | 64.0     | 1
  routed      | "Routed"                  | 30.0     | 0
}

fn Entrant.track(self, race: Race) -> read Track {
  if self is :routed { race.routed } else { race.direct }
}

pub fn svg(race: Race, play_seconds: Int) -> Text {
  course = race.routed.course
  view = View.of(course)
  race_seconds = max(max(race.routed.boat.second, race.direct.boat.second), 1)
  timeline = Timeline { race_seconds, play_seconds }
  height = number(heading_height + view.height + scoreboard_height)

  flows = Kind.all.filter_map(kind => (kind, try arrows.of(kind, course, view, timeline)))
  weather: List<Html> = flows.map(((kind, field)) => "<g class='{kind.name}'>{field.drawing}</g>\n")
  frontiers: List<Html> = Entrant.all.map(entrant => {
    "<g class='{entrant.name} frontier'>{ripples.of(entrant.track(race), view, timeline)}</g>\n"
  })

  boats = Entrant.all.map(entrant => on_the_water(entrant, entrant.track(race), view, timeline))
  scores = Entrant.all.map(entrant => score(entrant, entrant.track(race), timeline))
  verdict: Html = "<text class='verdict' x='1180' y='108'>{report.verdict(race)}</text>"
  picture: Html = """
    <svg xmlns='http://www.w3.org/2000/svg' viewBox='0 0 {width} {height}' width='{width}' height='{height}'>
    <title>{course.title}</title>{style}
    <rect class='page' width='100%' height='100%'/>
    <text class='title' x='20' y='41'>{course.title}</text>
    {minute_counter(timeline)}
    <g transform='translate({number((width - view.width) / 2.0)},{heading_height})'>
    <svg width='{number(view.width)}' height='{number(view.height)}'>
    <rect class='water' width='100%' height='100%'/>
    {weather}{frontiers}{chart.land(course, view)}</svg>
    {boats}{chart.marks(course, view)}
    </g>
    <g transform='translate(0,{number(heading_height + view.height)})'>
    {scores}{legend(course.turn_seconds, flows)}{timeline.show(verdict, race_seconds)}
    </g>
    </svg>

    """

  picture.xml()
}

fn on_the_water(entrant: Entrant, track: Track, view: View, timeline: Timeline) -> Html {
  wake = racer.wake(track, entrant.layer, view, timeline)
  rings = racer.turn_rings(track, entrant.layer, view, timeline)
  boat = racer.boat(track, entrant.layer, view, timeline)
  "<g id='{entrant.name}' class='{entrant.name}'>{wake}{rings}{boat}</g>\n"
}

fn minute_counter(timeline: Timeline) -> List<Html> {
  last = timeline.race_seconds / 60
  List.filled_by(last + 1, minute => {
    text: Html = "<text class='clock' x='1180' y='41'>Minute {minute}</text>"
    timeline.show(text, minute * 60, if minute < last { minute * 60 + 60 } else { none })
  })
}

// A bar grows with the boat's time. It has a gap for each turn's penalty, and a dot for each buoy.
fn score(entrant: Entrant, track: Track, timeline: Timeline) -> Html {
  per_second = bar_length / F64(timeline.race_seconds)
  end = track.boat.second
  length = F64(end) * per_second
  growth = [Key { second: 0.0, value: length }, Key { second: F64(end), value: 0.0 }]
  gaps: List<Html> = track.turns().map(turn => {
    gap = F64(turn.to.second - turn.from.second) * per_second
    "<path class='penalty' d='M{number(F64(turn.from.second) * per_second)},0h{number(gap)}'/>"
  })

  dots = track.at_gates().first_items(track.course.buoys.size).map(boat => {
    timeline.show(
      "<circle class='split' cx='{number(F64(boat.second) * per_second)}' r='5'/>",
      boat.second,
    )
  })

  result = if track.finish_second() is some(second) { clock(second) } else { "No finish" }
  time: Html = "<text class='time' x='1180' y='6'>{result}</text>"
  """
    <g id='{entrant.name}-score' class='{entrant.name}' transform='translate(0,{entrant.row})'>
    <text class='name' x='20' y='6'>{entrant.title}</text>
    <g transform='translate(250,0)'><path class='lane' d='M0,0h{bar_length}'/>
    <path class='bar' d='M0,0h{number(length)}' stroke-dasharray='{number(length)} {bar_length}'>
    {timeline.animate(:dash_offset, growth)}</path>{gaps}{dots}</g>
    {turn_counter(track, timeline)}{timeline.show(time, end)}</g>

    """
}

// The count goes up as each turn begins.
fn turn_counter(track: Track, timeline: Timeline) -> List<Html> {
  starts = [0] + track.turns().map(turn => Int(turn.from.second))
  List.filled_by(starts.size, count => {
    text: Html = "<text class='turns' x='975' y='6'>{count.with_noun("turn", "turns")}</text>"
    timeline.show(text, starts[count], starts.get(count + 1))
  })
}

fn legend(turn_seconds: Int, flows: [(Kind, Arrows)]) -> Html {
  var items: List<Html> = [
    "<circle class='turn' cx='6' r='5'/><text x='18' y='5'>turn through the wind, {turn_seconds} s</text>",
    "<path d='M200,6q14,-14 28,0'/><text x='236' y='5'>reachable since its last buoy</text>",
  ]

  for index, (kind, field) in flows {
    items.push("""
      <g transform='translate({450 + 160 * index},0)'>
      <g class='{kind.name}'><path d='{kind.shape}' transform='rotate(90)'/></g>
      <text x='28' y='5'>{kind.name}, {field.full_knots.to_fixed(1)} kn</text></g>
      """)
  }

  "<g class='legend' transform='translate(20,103)'>{items}</g>"
}
