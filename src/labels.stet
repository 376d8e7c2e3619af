// Writes names where their runners are first in view, and numbers at the catches, clear of each
// other and of the trails.
import markup
import ./film { Film }
import ./outcome { Outcome }
import ./plane { Bounds, Point, distance, point }
import ./scene { Scene }
import ./shot { Shot }
import ./svg { px }
import ./view { frame }

const label_height = 16.0
const cell_size = 4.0

// A mark with more numbers or ranges than this gives one fewer, and counts its other catches.
const most_ranges = 6

// A spot with one or more catches. `numbers` are their rows in the table.
type Mark { pixel: Point, numbers: List<Int> }

pub fn draw(scene: Scene, outcome: Outcome, shot: Shot, film: Film) -> Html {
  marks = marks_in(shot.spots, shot.framing.mark_radius)
  entries = shot.visits.map(visits => visits.first().map(visit => visit.waypoints[0].place))
  spots = entries.filter_map(entry => entry) + marks.map(mark => mark.pixel)
  taken = spots.map(spot => box_around(spot, 12.0))
  var sheet = Sheet { taken }, parts = List<Html>()
  for trail in shot.visits.flat_map(visits => visits) {
    for at in 1..trail.waypoints.size {
      sheet.ink(trail.waypoints[at - 1].place, trail.waypoints[at].place)
    }
  }

  for id, runner in scene.runners {
    entry = entries[id] else continue
    center = sheet.find_room(entry, svg.text_width(runner.name) + 4.0, 10.0)
    parts.push("""
      <g fill="{svg.color(id)}">{svg.text(center + point(0.0, 4.5), runner.name)}</g>

      """)
  }

  for mark in marks {
    words = number_ranges(mark.numbers)
    width = svg.text_width(words) + 9.0
    center = sheet.find_room(mark.pixel, width, 20.0)
    corner = box_around(center, width).low
    time = outcome.catches[mark.numbers[0] - 1].time
    parts.push("""
      <g class="mark">{film.appear(time)}<g stroke="{svg.ink}" stroke-width="1">{svg.line(mark.pixel, center)}</g>
      <rect x="{px(corner.x)}" y="{px(corner.y)}" width="{px(width)}" height="{px(label_height)}" rx="8"/>
      <g fill="#fff" font-size="11">{svg.text(center + point(0.0, 4.0), words)}</g></g>

      """)
  }

  """
    <g id="labels" text-anchor="middle" font-weight="bold">{parts}</g>
    """
}

fn marks_in(spots: [Point?], radius: F64) -> List<Mark> {
  claim every number: Int {
    times_marked(result, number) == if has_spot(spots, number) { 1 } else { 0 }
  }

  var marks = List<Mark>()
  for index, spot in spots {
    invariant every number: Int {
      times_marked(marks, number) == if number <= index and has_spot(spots, number) { 1 } else { 0 }
    }

    pixel = spot else continue
    if marks.find_where(mark => distance(mark.pixel, pixel) <= radius) is some(at) {
      marks[at].numbers.push(index + 1)
    } else {
      marks.push(Mark { pixel, numbers: [index + 1] })
    }
  }

  marks
}

spec fn times_marked(marks: [Mark], number: Int) -> Int {
  marks.sum(mark => mark.numbers.count_of(number))
}

spec fn has_spot(spots: [Point?], number: Int) -> Bool {
  1 <= number <= spots.size and spots[number - 1] is not none
}

// Every catch is either marked or listed as not shown, just once, and no other number is. A shot
// has an entry in `spots` for each catch.
pub proof fn each_catch_is_marked_or_listed(shot: Shot, radius: F64, number: Int) {
  claim times_marked(marks_in(shot.spots, radius), number)
      + shot.catches_not_shown().count_of(number)
    == if 1 <= number <= shot.spots.size { 1 } else { 0 }
}

// Writes rising numbers briefly, as in "1–3, 7" or "1, 3, 5, 7, 9 +10 more".
fn number_ranges(numbers: [Int]) -> Text {
  var ranges = List<(Int, Int)>()
  for number in numbers {
    if ranges.last()?.1 == number - 1 {
      ranges[ranges.size - 1].1 = number
    } else {
      ranges.push((number, number))
    }
  }

  others = ranges.split_off(if ranges.size > most_ranges { most_ranges - 1 } else { ranges.size })
  given = ranges.map(((first, last)) => if first == last { "{first}" } else { "{first}–{last}" })
  var text = given.join(", ")
  if not others.is_empty() {
    text.add(" +{others.sum(((first, last)) => last - first + 1)} more")
  }

  text
}

// What labels keep clear of: each other, and the small cells that a trail runs through.
type Sheet { taken: List<Bounds>, inked: Set<(Int, Int)> = Set() }

fn cell_of(pixel: Point) -> (Int, Int) {
  ((pixel.x / cell_size).to_int_clamped(), (pixel.y / cell_size).to_int_clamped())
}

fn Sheet.ink(edit self, from: Point, to: Point) {
  pieces = 1 + (distance(from, to) / cell_size).to_int_clamped()
  for piece in 0..=pieces { @inked.add(cell_of(from.mix(to, F64(piece) / F64(pieces)))) }
}

fn Sheet.ink_under(self, box: Bounds) -> Int {
  (low, high) = (cell_of(box.low), cell_of(box.high))
  var count = 0
  for x in low.0..=high.0 {
    for y in low.1..=high.1 {
      if @inked.has((x, y)) { count += 1 }
    }
  }

  count
}

// Returns the center for a label near `spot`, and takes that room.
fn Sheet.find_room(edit self, spot: Point, width: F64, clearance: F64) -> Point {
  claim is_on_plot(result, width)

  framed = kept_on_plot(centers_near(spot, width, clearance), width)
  free = framed.filter(center => not @taken.any(other => other.meets(box_around(center, width))))

  // In a crowd, labels have to overlap.
  center = free.min_by(choice => @ink_under(box_around(choice, width))) else framed[0]
  @taken.push(box_around(center, width))
  center
}

// A label with this center isn't past any edge, unless it's wider than the plot.
spec fn is_on_plot(center: Point, width: F64) -> Bool {
  is_past_side = center.x < frame.low.x + width / 2.0 or center.x > frame.high.x - width / 2.0
  is_past_end = center.y < frame.low.y + 8.0 or center.y > frame.high.y - 8.0
  not is_past_end and not (is_past_side and 0.0 <= width <= 680.0)
}

// Returns those of these centers that leave a label on the plot. If none does, moves them onto it.
fn kept_on_plot(centers: [Point], width: F64) -> List<Point> {
  claim every center in result { is_on_plot(center, width) }

  moved = centers.map(center => moved_onto_plot(center, width))
  unmoved = moved.filter(center => centers.has(center))
  if unmoved.is_empty() { moved } else { unmoved }
}

// Returns the nearest center at which a label lies wholly on the plot.
fn moved_onto_plot(center: Point, width: F64) -> Point {
  claim is_on_plot(result, width)

  half = point(width, label_height) / 2.0
  center.max(frame.low + half).min(frame.high - half)
}

// The nearest come first, starting on the side away from the middle, where there's usually room.
fn centers_near(spot: Point, width: F64, clearance: F64) -> List<Point> {
  outward = spot - frame.center()
  first_angle = outward.y.atan2(outward.x).to_degrees()
  var centers = List<Point>()
  for extra in [0.0, 14.0, 28.0] {
    radii = point(width, label_height) / 2.0 + point(clearance + extra, clearance + extra)
    for turn in [0.0, 45.0, -45.0, 90.0, -90.0, 135.0, -135.0, 180.0] {
      centers.push(spot + plane.direction(first_angle + turn).times(radii))
    }
  }

  centers
}

fn box_around(center: Point, width: F64) -> Bounds {
  half = point(width, label_height) / 2.0
  Bounds { low: center - half, high: center + half }
}

expect number_ranges([4]) == "4"
expect number_ranges([1, 2, 3, 7, 9, 10]) == "1–3, 7, 9–10"
expect number_ranges([1, 3, 5, 7, 9, 11, 12]) == "1, 3, 5, 7, 9, 11–12"
expect number_ranges([1, 2, 4, 6, 8, 10, 11, 13, 14, 16]) == "1–2, 4, 6, 8, 10–11 +3 more"

test "labels for one spot stay in the frame, and don't overlap" {
  spot = each(frame.center(), frame.low + point(48.0, 48.0))
  var sheet = Sheet { taken: [] }
  for _ in 0..3 { _ = sheet.find_room(spot, 50.0, 10.0) }
  for at, box in sheet.taken {
    expect frame.has(box.low) and frame.has(box.high)
    expect not sheet.taken[..at].any(other => other.meets(box))
  }
}

test "a label steps aside from a trail" {
  spot = frame.center() + point(100.0, 0.0)
  var sheet = Sheet { taken: [] }
  sheet.ink(spot, spot + point(200.0, 0.0))
  expect (sheet.find_room(spot, 30.0, 10.0).y - spot.y).abs() > label_height / 2.0
}

test "a crowd of labels at the edge stays in the frame" {
  spot = each(frame.low, point(frame.high.x, frame.center().y))
  var sheet = Sheet { taken: [] }
  width = each(50.0, 500.0, 680.0)
  for _ in 0..30 { _ = sheet.find_room(spot, width, 10.0) }
  expect sheet.taken.all(box => frame.has(box.low) and frame.has(box.high))
}
