// Turns changes over the chase's time into SVG animations, which all loop together.
//
// An element's own attributes always show the end of the chase. So a viewer that doesn't animate
// shows the finished picture.
import markup
import ./numbers

// The finished picture stays for this many seconds before the film starts again.
const hold_seconds = 3.0

pub type Film = still | moving(end_time: F64, seconds: F64)

pub table Attribute | text: Str {
  cx                | "cx"
  cy                | "cy"
  x1                | "x1"
  y1                | "y1"
  x2                | "x2"
  y2                | "y2"
  radius            | "r"
  opacity           | "opacity"
  dash_offset       | "stroke-dashoffset"
}

// An attribute's value at one time in the chase.
pub data Key { time: F64, value: F64 }

// The chase plays for `seconds`, or not at all if that's none.
pub fn Film.new(end_time: F64, seconds: F64?) -> Film {
  if seconds is some(length) and end_time > 0.0 { :moving(end_time, length) } else { :still }
}

// Changes an attribute steadily from each key to the next.
pub fn Film.glide(self, attribute: Attribute, keys: [Key]) -> Html {
  @animate(attribute, keys, "linear")
}

// Changes an attribute suddenly at each key.
pub fn Film.jump(self, attribute: Attribute, keys: [Key]) -> Html {
  @animate(attribute, keys, "discrete")
}

// Gives an element this opacity until its time comes.
pub fn Film.appear(self, time: F64, opacity_before: F64 = 0.0) -> Html {
  @jump(:opacity, [Key { time: 0.0, value: opacity_before }, Key { time, value: 1.0 }])
}

fn Film.animate(self, attribute: Attribute, keys: [Key], mode: Literal) -> Html {
  require not keys.is_empty()

  :moving(end_time, seconds) = self else return ""
  loop_seconds = seconds + hold_seconds
  var times = keys.map(key => numbers.rounded(key.time / end_time * seconds / loop_seconds, 6))
  var values = keys.map(key => numbers.rounded(key.value, 2))

  // SVG wants keys from the very start of the loop to its very end.
  if times[0] != "0" {
    times.insert(0, "0")
    values.insert(0, values[0])
  }

  times.push("1")
  values.push(values[values.size - 1])

  // Html takes no data in an animation's values, since they could be links. These are numbers.
  markup.any_html("""
    <animate attributeName="{attribute.text}" calcMode="{mode}" dur="{loop_seconds}s" repeatCount="indefinite" keyTimes="{times.join(";")}" values="{values.join(";")}"/>
    """)
}

test "keys are spread over the playing time, and held before and after" {
  keys = [Key { time: 10.0, value: 1.0 }, Key { time: 40.0, value: 2.5 }]
  expect Film.new(40.0, 12.0).glide(:cx, keys).text() == """
    <animate attributeName="cx" calcMode="linear" dur="15s" repeatCount="indefinite" keyTimes="0;0.2;0.8;1" values="1;1;2.5;2.5"/>
    """
}

expect Film.new(40.0, none).appear(1.0).text() == ""
expect Film.new(0.0, 12.0).appear(0.0).text() == ""
