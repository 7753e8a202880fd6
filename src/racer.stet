// Draws one boat as it sails its track, with its wake and a ring for each turn through the wind.
import markup
import ./animation { Key, Timeline, number }
import ./boat { Tack, Weather }
import ./chart { View }
import ./geometry { turn_between }
import ./polar { Angle }
import ./track { Move, Track }

// The hull points north, with its mast at the origin.
const hull = "M0,-13C5,-7 5.5,3 4,11H-4C-5.5,3 -5,-7 0,-13Z"

// A short move may be a tiny part of a pixel, and rounding it would change the heading that was
// judged. This many decimals give a thousandth of a centimeter, even on the largest chart.
const track_decimals = 8

// Boats lie in layers, counted down from 0 at the top. So that none is hidden on a shared track,
// each layer's wake, rings and hull stick out this many pixels from under those of the one above.
const wake_rim = 1.25
pub const rim = 2.5

// How the boat looks at one second. Both are in degrees clockwise.
data Pose { second: F64, heading: F64, boom: F64 }

pub fn wake(track: Track, layer: Size, view: View, timeline: Timeline) -> Html {
  points = [track.course.start] + track.moves.map(move => move.to.at)
  var keys: List<Key> = [Key { second: 0.0, value: 0.0 }], length = 0.0
  for move in track.moves {
    length += move.from.at.distance_to(move.to.at) * view.pixels_per_centimeter
    keys.push(Key { second: F64(move.to.second), value: length })
  }

  // The wake is one dash as long as the track, which slides into view.
  for edit key in keys { key.value = length - key.value }
  """
    <path class='wake' d='{view.line(points)}' stroke-width='{number(2.5 + 2.0 * wake_rim * F64(layer))}' stroke-dasharray='{number(length)} {number(length + 9.0)}'>
    {timeline.animate(:dash_offset, keys)}</path>

    """
}

pub fn turn_rings(track: Track, layer: Size, view: View, timeline: Timeline) -> List<Html> {
  claim result.size == track.turns().size

  radius = number(5.0 + rim * F64(layer))
  track.turns().map(turn => {
    place = view.pixel(turn.from.at)
    ring: Html = "<circle class='turn' cx='{number(place.x)}' cy='{number(place.y)}' r='{radius}'/>"
    timeline.show(ring, turn.from.second)
  })
}

pub fn boat(track: Track, layer: Size, view: View, timeline: Timeline) -> Html {
  boats = track.moves.map(move => move.from) + [track.boat]
  places = boats.map(boat => {
    Key { second: F64(boat.second), value: view.pixel(boat.at).x, y: view.pixel(boat.at).y }
  })

  poses = poses_of(track)
  headings = poses.map(pose => Key { second: pose.second, value: pose.heading })
  booms = poses.map(pose => Key { second: pose.second, value: pose.boom })
  last = poses[poses.size - 1]
  """
    <g class='boat' transform='translate({view.place(track.boat.at)})'>{timeline.animate(:translate, places, track_decimals)}
    <g transform='rotate({number(last.heading)})'>{timeline.animate(:rotate, headings)}
    <path class='rim' d='{hull}' stroke-width='{number(2.0 * rim * F64(layer))}'/>
    <path class='hull' d='{hull}'/><g transform='translate(0,-4)'>
    <path class='boom' d='M0,0V15' transform='rotate({number(last.boom)})'>{timeline.animate(:rotate, booms)}</path>
    </g></g></g>

    """
}

// A boat under sail shows the heading that was judged, for the whole move. So it only swings at
// anchor, adrift or in a turn, and otherwise flips at once. It goes the short way, which in a turn
// takes it through the wind, by the bow or by the stern.
fn poses_of(track: Track) -> List<Pose> {
  closest = track.course.polar.closest
  var poses = List<Pose>()
  for index, move in track.moves {
    (start, end) = (F64(move.from.second), F64(move.to.second))
    if move.order is :turn {
      // A turn needs a pose on both sides, and only gets them from moves that aren't turns.
      if index == 0 or track.moves[index - 1].order is :turn {
        poses.push(pose_at(start, move.from.tack, closest, move.weather))
      }

      if index == track.moves.size - 1 {
        poses.push(pose_at(end, move.to.tack, closest, move.weather))
      }

      continue
    }

    (angle, swing) = if move.order is :sail(sailed, _) {
      (sailed, 0.0)
    } else {
      (closest, min(3.0, (end - start) / 4.0))
    }

    for second in [start + swing, end - swing] {
      poses.push(pose_at(second, move.from.tack, angle, move.weather))
    }

    // A flapping boom stays on its side, or it would look like a turn.
    if move.order is :drift(_) { poses[poses.size - 1].boom /= 4.0 }
  }

  if poses.is_empty() {
    poses.push(pose_at(0.0, track.boat.tack, closest, track.boat.weather(track.course)))
  }

  for i in 1..poses.size {
    poses[i].heading = poses[i - 1].heading + turn_between(poses[i - 1].heading, poses[i].heading)
  }

  poses
}

// The boom is on the side away from the wind, and farther out the more the boat bears away.
fn pose_at(second: F64, tack: Tack, angle: Angle, weather: Weather) -> Pose {
  Pose {
    second,
    heading: weather.heading(tack, angle),
    boom: -tack.sign * (5.0 + 0.42 * F64(angle)),
  }
}
