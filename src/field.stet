// Where everyone is, and when. Only `advance` can move a runner, and it holds each to its speed.
import ./plane { Point, distance }
import ./scene { Runner }

pub type Field { pub readonly time: F64, pub readonly places: List<Point> }

pub fn Field.new(runners: [Runner]) -> Field {
  Field { time: 0.0, places: runners.map(runner => runner.start) }
}

// Moves each runner at its velocity until the given time, which can't be past a change of speed.
pub fn Field.advance(edit self, runners: [Runner], velocities: [Point], until: F64) {
  require runners.size == @places.size, velocities.size == @places.size
  require every runner in runners { until <= runner.steady_until(@time) }

  claim identical(@time, until) and @places.size == runners.size

  // Nobody covers more ground than their own stated speed allows, not even by a rounding error.
  claim every id, runner in runners {
    ground_between(old @places[id], @places[id]) <= runner.speed_at(old @time) * (until - old @time)
  }

  duration = until - @time
  for id, runner in runners {
    @places[id] = stride(@places[id], velocities[id] * duration, runner.speed_at(@time) * duration)
  }

  @time = until
}

spec fn ground_between(from: Point, to: Point) -> F64 {
  ((to.x - from.x) * (to.x - from.x) + (to.y - from.y) * (to.y - from.y)).sqrt()
}

// Returns `from + step`, less a margin for all the rounding that could have lengthened the step. A
// step that's really too long is a bug in the steering, so it isn't quietly cut down to size.
fn stride(from: Point, step: Point, allowance: F64) -> Point {
  claim ground_between(from, result) <= allowance

  margin = F64.epsilon() * (2.0 * from.max_abs_component() + 64.0 * allowance)
  to = if margin < allowance { from + step * (1.0 - margin / allowance) } else { from }
  if not (distance(from, to) <= allowance) { panic("a runner was steered faster than its speed") }
  to
}

test "a stride at full speed is allowed, and loses only rounding" (x: i32, y: i32, degrees: u16) {
  from = plane.point(F64(x) / 7.0, F64(y) / 7.0)
  allowance = each(1e-20, 1e-9, 0.1, 1e9)
  step = plane.direction(F64(degrees)) * allowance
  expect distance(stride(from, step, allowance), from + step) <= 1e-13 * (from.length() + allowance)
}
