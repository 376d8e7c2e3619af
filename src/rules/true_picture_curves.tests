// Rule 6 in NOTES.md: the trails that are recorded for a close-up are compared with the
// mathematics.
import ../chase
import ../fixtures { plain_steps, regular_ring }
import ../parse
import ../plane { Point, distance, point }

// Expects the first runner to be within a tenth of a pixel of its curve, at the greatest zoom.
fn expect_curve(text: Str, miss: fn(F64, Point) -> F64) {
  scene = parse.scene("{text}\nshow 0 to 1")
  outcome = chase.run(scene, plain_steps)
  for count in 0..2000 {
    time = outcome.end_time * F64(count) / 2000.0
    expect miss(time, outcome.trails[0].place_at(time)) <= 0.1 * scene.span() / 1000.0 / 680.0
  }
}

test "a duck stays on its circle between steps, for a hundred laps" {
  expect_curve("Duck: at 5,0 speed 1 circles 0,0\nuntil 3142", (_, place) => {
    (place.length() - 5.0).abs()
  })
}

test "a duck keeps time between steps" {
  expect_curve("Duck: at 5,0 speed 1 circles 0,0\nuntil 32", (time, place) => {
    distance(place, point((time / 5.0).cos(), (time / 5.0).sin()) * 5.0)
  })
}

test "a duck keeps time in the steps on either side of a change of speed" {
  speed = each(0.2, 3.0)
  expect_curve(
    "Duck: at 5,0 speed 1 then {speed} after 3.3 circles 0,0\nuntil 8",
    (time, place) => {
      angle = (min(time, 3.3) + speed * max(time - 3.3, 0.0)) / 5.0
      distance(place, point(angle.cos(), angle.sin()) * 5.0)
    },
  )
}

test "four dogs stay on their spirals between steps" {
  expect_curve(regular_ring(4, 5.0, "1"), (time, place) => {
    radius = 5.0 - time / 2.0.sqrt()
    angle = (5.0 / radius).ln()
    distance(place, point(angle.cos(), angle.sin()) * radius)
  })
}

test "a pirate stays on Bouguer's curve between steps" {
  expect_curve("A: at 0,0 speed 2 chases B\nB: at 1,0 speed 1 heads 90", (_, place) => {
    left = 1.0 - place.x
    slope = (1.0 / left.sqrt() - left.sqrt()) / 2.0
    (left.pow(1.5) / 3.0 - left.sqrt() + 2.0 / 3.0 - place.y).abs() / slope.hypot(1.0)
  })
}
