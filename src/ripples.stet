// Draws a boat's frontier as it spreads, leaving a fading ripple at each minute.
import markup
import parallel
import ./animation { Key, Timeline }
import ./chart { View }
import ./course { Course }
import ./frontier { Frontier, Leg }
import ./track { Track }

const tint = 0.09
const ripple_opacity = 0.3
const ripple_seconds = 360

pub fn of(track: Track, view: View, timeline: Timeline) -> List<Html> {
  parallel.map(frontier.legs_of(track), leg => on_leg(track.course, leg, view, timeline))
}

fn on_leg(course: Course, leg: Leg, view: View, timeline: Timeline) -> Html {
  reach = Frontier(course, frontier.grid_for(course), leg)

  // Outlines between the minutes make it move smoothly. A long race plays too fast to need them.
  step = if timeline.race_seconds <= 2 * 3600 { 20 } else { 60 }
  var paths = List<Html>()
  for second in (leg.boats[0].second / step + 1) * step..leg.end + step by step {
    outlines = reach.outlines(min(second, leg.end)).map(points => "{view.line(points)}Z").join("")
    shown_at = min(second, leg.end)
    fill = timeline.animate(:fill_opacity, flash(shown_at, step, tint, 0.0))
    var keys = flash(shown_at, step, 1.0, 0.0)
    if shown_at % 60 == 0 {
      keys = flash(shown_at, step, 1.0, ripple_opacity)
      keys.push(Key { second: F64(min(shown_at + ripple_seconds, leg.end + 2 * step)), value: 0.0 })
    }

    paths.push("<path d='{outlines}'>{fill}{timeline.animate(:stroke_opacity, keys)}</path>\n")
  }

  "{paths}"
}

// Fades in over one step, and then to `after` over the next, while the next outline fades in.
fn flash(second: Int, step: Int, peak: F64, after: F64) -> List<Key> {
  [
    Key { second: F64(second - step), value: 0.0 },
    Key { second: F64(second), value: peak },
    Key { second: F64(second + step), value: after },
  ]
}
