// A runner's path through time. Of millions of steps, it keeps just enough that moving steadily
// from each to the next strays no further than a tolerance, along either axis, from any step.
// For a close-up, it also keeps how the runner curves between its steps.
import ./plane { Bounds, Point, point }
import ./scene { Stretch }

pub data Waypoint { time: F64, place: Point }

// How a curve strays from the steady run between two waypoints. Each part is the velocity at one
// end less the steady run's, times the run's duration.
type Bend { leaving: Point = Point.zero(), arriving: Point = Point.zero() }

// Returns the offset from the steady run, this far along it. The curve is a cubic.
fn Bend.offset(self, share: F64) -> Point {
  (@leaving * (1.0 - share) - @arriving * share) * (share * (1.0 - share))
}

pub type Trail {
  pub readonly waypoints: List<Waypoint>,  // the last is always the latest step
  tolerance: F64,

  // The velocities from the last waypoint but one that pass near enough to every step since.
  fitting: Bounds? = none,

  // The bend on the way to each waypoint, as far as the last that has one.
  bends: List<Bend> = [],
}

pub fn Trail.new(start: Waypoint, tolerance: F64) -> Trail {
  Trail { waypoints: [start], tolerance }
}

pub fn Trail.latest(self) -> Waypoint { @waypoints[@waypoints.size - 1] }

pub fn Trail.stretch(self) -> Stretch { Stretch { start: @waypoints[0].time, end: @latest().time } }

pub fn Trail.add(edit self, step: Waypoint) {
  require step.time > @latest().time

  // If one straight run can stand for the latest step as well as this one, drop the latest.
  if @fitting is some(fitting) {
    anchor = @waypoints[@waypoints.size - 2]
    if fitting.has((step.place - anchor.place) / (step.time - anchor.time)) {
      @waypoints[@waypoints.size - 1] = step
      @fitting = fitting.overlap(@velocities_near(anchor, step))
      return
    }
  }

  @fitting = @velocities_near(@latest(), step)
  @waypoints.push(step)
}

// Adds a step that began at one velocity and ended at another.
pub fn Trail.add_curve(edit self, step: Waypoint, leaving: Point, arriving: Point) {
  require step.time > @latest().time

  (offset, duration) = (step.place - @latest().place, step.time - @latest().time)
  bend = Bend { leaving: leaving * duration - offset, arriving: arriving * duration - offset }
  most_offset = max(bend.leaving.max_abs_component(), bend.arriving.max_abs_component()) / 4.0
  if most_offset <= @tolerance {
    @add(step)
  } else {
    @bends.grow_to(@waypoints.size, Bend {})
    @bends.push(bend)
    @waypoints.push(step)
    @fitting = none
  }
}

fn Trail.velocities_near(self, anchor: Waypoint, step: Waypoint) -> Bounds {
  (offset, duration) = (step.place - anchor.place, step.time - anchor.time)
  leeway = point(@tolerance, @tolerance)
  Bounds { low: (offset - leeway) / duration, high: (offset + leeway) / duration }
}

// Returns where the runner is at a time that the trail covers.
pub fn Trail.place_at(self, time: F64) -> Point {
  require @waypoints[0].time <= time <= @latest().time

  next = @waypoints.partition_point(waypoint => waypoint.time < time)
  to = @waypoints[next]
  if to.time == time { return to.place }
  from = @waypoints[next - 1]
  share = (time - from.time) / (to.time - from.time)
  steady = from.place.mix(to.place, share)
  if @bends.get(next) is some(bend) { steady + bend.offset(share) } else { steady }
}

// Returns the part of the trail from one time to another.
pub fn Trail.between(self, start: F64, end: F64) -> List<Waypoint> {
  var part: List<Waypoint> = [Waypoint { time: start, place: @place_at(start) }]
  earlier = @waypoints[..@waypoints.partition_point(waypoint => waypoint.time < end)]
  part.extend(earlier[earlier.partition_point(waypoint => waypoint.time <= start)..])
  part.push(Waypoint { time: end, place: @place_at(end) })
  part
}
