// Turns changes over the chase's time into SVG animations, which all loop together.
//
// An element's own attributes always show the end of the film. So a viewer that doesn't animate
// shows the finished picture.
import markup
import ./numbers
import ./plane { Point }
import ./scene { Stretch }
import ./shot { Framing }
import ./svg

// The finished picture stays for this many seconds before the film starts again.
const hold_seconds = 3.0

// `places` is how many decimal places a key's time is written with, as a fraction of the loop.
pub type Film { stretch: Stretch, pub readonly seconds: F64?, places: Int }

pub table Attribute | text: Str {
  cx                | "cx"
  cy                | "cy"
  x1                | "x1"
  y1                | "y1"
  x2                | "x2"
  y2                | "y2"
  radius            | "r"
  opacity           | "opacity"
  dash_offset       | "stroke-dashoffset"
  stroke_width      | "stroke-width"
  points            | "points"
}

// An attribute's value at one time in the chase.
pub data Key { time: F64, value: F64 }

// A polygon's corners at one time in the chase.
pub data Outline { time: F64, corners: List<Point> }

// The stretch plays for `seconds`, or not at all if that's none.
pub fn Film.new(stretch: Stretch, seconds: F64?, framing: Framing) -> Film {
  Film {
    stretch,
    seconds: if stretch.end > stretch.start { seconds } else { none },
    places: framing.key_places,
  }
}

// Changes an attribute steadily from each key to the next.
pub fn Film.glide(self, attribute: Attribute, keys: [Key]) -> Html {
  @animate(attribute, keys, "linear")
}

// Changes an attribute suddenly at each key.
pub fn Film.jump(self, attribute: Attribute, keys: [Key]) -> Html {
  @animate(attribute, keys, "discrete")
}

// Gives an element this opacity until its time comes.
pub fn Film.appear(self, time: F64, opacity_before: F64 = 0.0) -> Html {
  @jump(:opacity, [Key { time: 0.0, value: opacity_before }, Key { time, value: 1.0 }])
}

// Shows an element just during these spells, which are in order, and once the film is over if
// `stays` is true.
pub fn Film.reveal_during(self, spells: [Stretch], stays: Bool) -> Html {
  var keys: List<Key> = [Key { time: 0.0, value: 0.0 }]
  for spell in spells {
    keys.extend([Key { time: spell.start, value: 1.0 }, Key { time: spell.end, value: 0.0 }])
  }

  if stays { _ = keys.pop() }
  @jump(:opacity, keys)
}

// Changes a polygon from each outline to the next.
pub fn Film.morph(self, outlines: [Outline], is_sudden: Bool) -> Html {
  values = outlines.map(outline => svg.points(outline.corners))
  @animation(
    :points,
    outlines.map(outline => outline.time),
    values,
    if is_sudden { "discrete" } else { "linear" },
  )
}

fn Film.animate(self, attribute: Attribute, keys: [Key], mode: Literal) -> Html {
  if @seconds is none { return "" }
  values = keys.map(key => numbers.rounded(key.value, 2))
  @animation(attribute, keys.map(key => key.time), values, mode)
}

// A key from before the stretch takes effect at its start, and one from after it at its end.
fn Film.animation(
  self,
  attribute: Attribute,
  key_times: [F64],
  take values: List<Text>,
  mode: Literal,
) -> Html {
  require not key_times.is_empty(), values.size == key_times.size

  seconds = @seconds else return ""
  loop_seconds = seconds + hold_seconds
  Stretch { start, end } = @stretch
  var times = key_times.map(time => {
    share = (time.clamp(start, end) - start) / (end - start)
    numbers.rounded(share * seconds / loop_seconds, @places)
  })

  // SVG wants keys from the very start of the loop to its very end.
  if times[0] != "0" {
    times.insert(0, "0")
    values.insert(0, values[0])
  }

  times.push("1")
  values.push(values[values.size - 1])

  // Html takes no data in an animation's values, since they could be links. These are numbers.
  markup.any_html("""
    <animate attributeName="{attribute.text}" calcMode="{mode}" dur="{loop_seconds}s" repeatCount="indefinite" keyTimes="{times.join(";")}" values="{values.join(";")}"/>
    """)
}

test "keys are spread over the playing time, and held before and after" {
  keys = [Key { time: 10.0, value: 1.0 }, Key { time: 40.0, value: 2.5 }]
  expect Film(Stretch { start: 0.0, end: 40.0 }, 12.0, :whole).glide(:cx, keys).text() == """
    <animate attributeName="cx" calcMode="linear" dur="15s" repeatCount="indefinite" keyTimes="0;0.2;0.8;1" values="1;1;2.5;2.5"/>
    """
}

test "a stretch takes the whole playing time" {
  keys = [5.0, 20.0, 50.0].map(time => Key { time, value: time })
  animation = Film(Stretch { start: 10.0, end: 40.0 }, 12.0, :close_up).jump(:cx, keys)
  expect animation.text().contains("keyTimes=\"0;0.266666667;0.8;1\" values=\"5;20;50;50\"")
}

expect Film(Stretch { start: 0.0, end: 40.0 }, none, :whole).appear(1.0).text() == ""
expect Film(Stretch { start: 0.0, end: 0.0 }, 12.0, :whole).appear(0.0).text() == ""
