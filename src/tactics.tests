import ./meeting
import ./plane { point }

const east = point(10.0, 0.0)
const rounding = 1e-9

test "a cutter keeps the line of sight from turning, as far as its speed allows" {
  expect velocity(:cut_off, 5.0, east, point(1.0, -3.0), rounding) == point(4.0, -3.0)
  expect velocity(:cut_off, 5.0, east, point(1.0, 8.0), rounding) == point(0.0, 5.0)
}

test "a cutter that's as fast as its target mirrors its course, to within rounding" (degrees: u16) {
  speed = each(0.7, 1.0, 3.0)
  sight = plane.direction(F64(degrees))
  slant = each(0.0, 1e-9, 1e-6, 1e-3, 30.0)
  motion = plane.direction(F64(degrees % 360) + 90.0 + slant) * speed
  mirrored = plane.direction(F64(degrees % 360) + 90.0 - slant) * speed
  expect plane.distance(velocity(:cut_off, speed, sight * 7.0, motion, rounding), mirrored) < 1e-13
}

test "aiming ahead runs at where the target will be, but not beyond where they'd meet" {
  expect velocity(:aim_ahead(1.0), 5.0, east, point(-2.0, 6.0), rounding) == point(4.0, 3.0)
  expect velocity(:aim_ahead(9.0), 5.0, east, point(0.0, 3.0), rounding) == point(4.0, 3.0)
}

// Whole numbers keep the algebra exact, even where a runner is only just fast enough to meet.
test "whoever is faster, aiming ahead runs at the first meeting in time, or else the full time ahead" {
  speed = F64(each(1..6))
  lead = each(0.25, 1.0, 3.0, 1000.0)
  grid = List.filled_by(121, at => point(F64(at % 11 - 5), F64(at / 11 - 5)))
  for offset in grid.filter(place => place != Point.zero()) {
    for motion in grid {
      found = velocity(:aim_ahead(lead), speed, offset, motion, rounding)
      expect plane.distance(found, meeting.aim(speed, offset, motion, lead) * speed) < 1e-6
    }
  }
}

// Returns how fast one with a top speed of 3 runs at a target that's `gap` to its east.
fn closing(tactic: Tactic, gap: F64, motion: Point) -> F64 {
  found = velocity(tactic, 3.0, point(gap, 0.0), motion, rounding)
  expect found.y == 0.0
  found.x
}

test "a kept distance that's off by a tenth or more is mended at full speed" (u: i8, v: i8) {
  motion = point(F64(u), F64(v))
  error = each(1.0, 1.5, 9.0)
  expect closing(:follow(10.0), 10.0 + error, motion) == 3.0
  expect closing(:follow(10.0), 10.0 - error, motion) == -3.0
  expect closing(:avoid(10.0), 10.0 + error, motion) == 0.0
  expect closing(:avoid(10.0), 10.0 - error, motion) == -3.0
}

test "within a tenth of a kept distance, a runner eases off as README.md says" {
  (gap, motion, expected) = each(
    (10.5, point(0.0, 0.0), 1.5),
    (9.25, point(0.0, 0.0), -2.25),
    (10.0, point(2.0, 7.0), 2.0),
    (10.0, point(-2.0, 7.0), -2.0),
    (10.0, point(-8.0, 0.0), -3.0),
    (10.25, point(-3.0, 4.0), -1.0),
    (9.75, point(3.0, 4.0), 1.0),
    (10.25, point(3.0, 4.0), 3.0),
  )
  expect closing(:follow(10.0), gap, motion) == expected
  expect closing(:avoid(10.0), gap, motion) == min(expected, 0.0)
}

test "no tactic asks for more than the runner's speed" (x: i8, y: i8, u: i8, v: i8) {
  tactic: Tactic = each(:chase, :flee, :cut_off, :aim_ahead(0.5), :follow(2.0), :avoid(2.0))
  speed = each(1e-9, 3.0, 1e9)
  result = velocity(tactic, speed, point(F64(x), F64(y)), point(F64(u), F64(v)), rounding)
  expect result.length() <= speed * (1.0 + 8.0 * F64.epsilon())
}
