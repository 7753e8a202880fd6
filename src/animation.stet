// Turns values at race times into SVG animations, which all loop together and need no script.
import markup

// The last frame stays up for this long before the race starts again.
const pause_seconds = 4.0

// A race of `race_seconds` is played in `play_seconds`.
pub data Timeline { race_seconds: Int, play_seconds: Int }

// A value at a second of the race. Only a translation uses `y`.
pub data Key { second: F64, value: F64, y: F64 = 0.0 }

pub table Property | element: Str       | target: Str {
  translate        | "animateTransform" | "attributeName='transform' type='translate'"
  rotate           | "animateTransform" | "attributeName='transform' type='rotate'"
  scale            | "animateTransform" | "attributeName='transform' type='scale'"
  fill_opacity     | "animate"          | "attributeName='fill-opacity'"
  stroke_opacity   | "animate"          | "attributeName='stroke-opacity'"
  dash_offset      | "animate"          | "attributeName='stroke-dashoffset'"
  shown            | "animate"          | "attributeName='opacity' calcMode='discrete'"
}

// Writes a length or an angle, finely enough that nobody could see the difference.
pub fn number(value: F64, decimals: Int = 2) -> Text {
  (value.round_to(decimals) + 0.0).without_exponent()
}

fn Timeline.loop_seconds(self) -> F64 { F64(@play_seconds) + pause_seconds }

// Returns how far through the loop a second of the race comes, from 0 to 1.
fn Timeline.fraction(self, second: F64) -> F64 {
  second / F64(@race_seconds) * F64(@play_seconds) / @loop_seconds()
}

// Animates the parent element. The first key's value holds before it, and the last one's after.
// Keys that fall outside the loop are drawn at its ends.
pub fn Timeline.animate(self, property: Property, keys: [Key], decimals: Int = 2) -> Html {
  require keys.size > 0

  padded = [keys[0]] + keys + [keys[keys.size - 1]]
  values = padded.map(key => {
    value = number(key.value, decimals)
    if property is :translate { "{value},{number(key.y, decimals)}" } else { value }
  })

  times = keys.map(key => @fraction(key.second).clamp(0.0, 1.0).round_to(7).without_exponent())

  // Html takes no data in `values`, where text could set a link. Only numbers can get in here.
  markup.any_html(
    "<{property.element} {property.target} values='{values.join(";")}' "
      + "keyTimes='0;{times.join(";")};1' dur='{number(@loop_seconds())}s' repeatCount='indefinite'/>"
  )
}

// Shows the content from one second until another, or to the end. A viewer that can't animate gets
// the last frame.
pub fn Timeline.show(self, content: Html, from: Int, until: Int? = none) -> Html {
  var keys: List<Key> = [Key { second: 0.0, value: 0.0 }, Key { second: F64(from), value: 1.0 }]
  if until is some(end) { keys.push(Key { second: F64(end), value: 0.0 }) }
  "<g opacity='{keys[keys.size - 1].value}'>{content}{@animate(:shown, keys)}</g>\n"
}
