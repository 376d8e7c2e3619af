// Maps the plane onto a square of the picture, at one scale in both directions, and rules it.
import markup
import ./numbers
import ./plane { Bounds, Point, point }
import ./svg { px }

// The square, in pixels.
pub const side = 680.0
pub const frame = Bounds { low: point(72.0, 68.0), high: point(72.0 + side, 68.0 + side) }

// The part of the square's side that the chase fills. The rest leaves room for names.
pub const fill = 0.86

pub type View { center: Point, pixels_per_unit: F64 }

// `least_size` keeps the scale finite if nobody goes anywhere.
pub fn View.of(bounds: Bounds, least_size: F64) -> View {
  size = max((bounds.high - bounds.low).max_abs_component(), least_size)
  View { center: bounds.center(), pixels_per_unit: fill * side / size }
}

pub fn View.square(center: Point, across: F64) -> View {
  View { center, pixels_per_unit: side / across }
}

// Returns by how many pixels rounding may move a place whose coordinates are as large as this.
pub fn View.blur(self, coordinate: F64) -> F64 {
  8.0 * F64.epsilon() * max(coordinate, @center.max_abs_component()) * @pixels_per_unit
}

pub fn View.pixel(self, place: Point) -> Point {
  offset = (place - @center) * @pixels_per_unit
  frame.center() + point(offset.x, -offset.y)
}

// Draws the square as graph paper, with numbers along its left and bottom edges.
pub fn View.paper(self) -> Html {
  half = side / 2.0 / @pixels_per_unit
  var lines = List<Html>(), x_labels = List<Html>(), y_labels = List<Html>()
  for (value, label) in ticks(@center.x - half, @center.x + half) {
    x = @pixel(point(value, @center.y)).x
    lines.push(svg.line(point(x, frame.low.y), point(x, frame.high.y)))
    x_labels.push(svg.text(point(x, frame.high.y + 16.0), label))
  }

  for (value, label) in ticks(@center.y - half, @center.y + half) {
    y = @pixel(point(@center.x, value)).y
    lines.push(svg.line(point(frame.low.x, y), point(frame.high.x, y)))
    y_labels.push(svg.text(point(frame.low.x - 6.0, y + 4.0), label))
  }

  """
    <rect x="{px(frame.low.x)}" y="{px(frame.low.y)}" width="{px(side)}" height="{px(side)}" fill="#fff" stroke="{svg.rule}"/>
    <g stroke="{svg.rule}" stroke-width="0.6">{lines}</g>
    <g fill="{svg.faint_ink}" font-size="11"><g text-anchor="middle">{x_labels}</g><g text-anchor="end">{y_labels}</g></g>
    """
}

// Returns about five to ten round numbers in a range, each with its label.
pub fn ticks(low: F64, high: F64) -> List<(F64, Text)> {
  require low <= high

  if low == high { return [(low, numbers.short(low))] }
  least_step = (high - low) / 10.0
  power = 10.0.pow(least_step.log10().floor())
  step = power * ([1.0, 2.0, 5.0].first_where(times => power * times >= least_step) else 10.0)
  first = (low / step).ceil()
  var ticks = List<(F64, Text)>()
  for count in 0..=10 {
    value = (first + F64(count)) * step
    if value <= high {
      ticks.push((value, numbers.rounded(value, numbers.places_for(power, 1))))
    }
  }

  ticks
}

expect ticks(-0.25, 0.5).map(tick => tick.1)
  == ["-0.2", "-0.1", "0", "0.1", "0.2", "0.3", "0.4", "0.5"]

expect ticks(0.0, 2100.0).map(tick => tick.1) == ["0", "500", "1000", "1500", "2000"]

test "north is up, and a circle stays round" {
  view = View.of(Bounds { low: point(0.0, 0.0), high: point(8.0, 2.0) }, 1.0)
  expect view.pixel(point(4.0, 1.0)) == frame.center()
  corner = view.pixel(point(8.0, 5.0)) - frame.center()
  expect plane.distance(corner, point(1.0, -1.0) * (fill * side / 2.0)) < 1e-9
}
