import random { Rng }

const box = Bounds { low: point(-100.0, -100.0), high: point(100.0, 100.0) }

fn dot(place: Point) -> Segment { Segment { from: place, to: place } }

test "a line is cut at the edge, and not bent" {
  expect Segment { from: point(0.0, 0.0), to: point(400.0, 200.0) }.clip(box)
    == Segment { from: point(0.0, 0.0), to: point(100.0, 50.0) }
  expect Segment { from: point(-200.0, 100.0), to: point(200.0, 100.0) }.clip(box)
    == Segment { from: point(-100.0, 100.0), to: point(100.0, 100.0) }
  expect Segment { from: point(0.0, 201.0), to: point(201.0, 0.0) }.clip(box) is none
  expect dot(point(0.0, 100.5)).clip(box) is none
}

test "a dart is seen in the trillionth of its run that's in the box" {
  [visit] = visits(box, [0.0, 1.0], 0.1, time => dot(point(2e14 * (time - 1e-3), 7.0)))
    else panic("it passes once")
  [entry, exit] = visit.to.waypoints else panic("it runs steadily")
  expect distance(entry.place, point(-100.0, 7.0)) <= 0.05
  expect distance(exit.place, point(100.0, 7.0)) <= 0.05
}

test "a curve that leaves and comes back makes two visits" {
  found = visits(box, [-1.0, 1.0], 0.1, time => dot(point(90.0 * time, 101.0 - 50.0 * time * time)))
  expect found.size == 2
}

// Returns the control points of a cubic that's likely to pass through the box.
fn any_cubic(edit rng: Rng) -> List<Point> {
  size = 100.0 * 30.0.pow(rng.float())
  List.filled_by(4, _ => point(rng.float() - 0.5, rng.float() - 0.5) * (2.0 * size))
}

fn on_cubic(controls: [Point], time: F64) -> Point {
  if controls.size == 1 { return controls[0] }
  on_cubic(controls[..controls.size - 1], time).mix(on_cubic(controls[1..], time), time)
}

test "the visits hold all that's in the box, and nothing else" {
  var rng = random.new(each(0..100))
  from = any_cubic(edit rng)
  to = if each(true, false) { any_cubic(edit rng) } else { copy from }
  found = visits(box, [0.0, 1.0], 0.1, time => {
    Segment { from: on_cubic(from, time), to: on_cubic(to, time) }
  })

  for count in 0..=1000 {
    time = F64(count) / 1000.0
    whole = Segment { from: on_cubic(from, time), to: on_cubic(to, time) }
    visit = found.first_where(
      one => one.to.waypoints[0].time <= time <= one.to.latest().time
    ) else {
      expect whole.clip(box.grown(-0.1)) is none
      continue
    }

    inside = whole.clip(box) else panic("a visit goes on outside the box")
    traced = Segment { from: visit.from.place_at(time), to: visit.to.place_at(time) }
    expect separation(traced, inside) <= 0.25
  }
}
