// A runner's path through time. Of millions of steps, it keeps just enough that moving steadily
// from each to the next strays no further than a tolerance, along either axis, from any step.
import ./plane { Bounds, Point, point }

pub data Waypoint { time: F64, place: Point }

pub type Trail {
  pub readonly waypoints: List<Waypoint>,  // the last is always the latest step
  tolerance: F64,

  // The velocities from the last waypoint but one that pass near enough to every step since.
  fitting: Bounds? = none,
}

pub fn Trail.new(start: Waypoint, tolerance: F64) -> Trail {
  Trail { waypoints: [start], tolerance }
}

pub fn Trail.latest(self) -> Waypoint { @waypoints[@waypoints.size - 1] }

pub fn Trail.add(edit self, step: Waypoint) {
  require step.time > @latest().time

  // If one straight run can stand for the latest step as well as this one, drop the latest.
  if @fitting is some(fitting) {
    anchor = @waypoints[@waypoints.size - 2]
    if fitting.has((step.place - anchor.place) / (step.time - anchor.time)) {
      @waypoints[@waypoints.size - 1] = step
      @fitting = fitting.overlap(@velocities_near(anchor, step))
      return
    }
  }

  @fitting = @velocities_near(@latest(), step)
  @waypoints.push(step)
}

fn Trail.velocities_near(self, anchor: Waypoint, step: Waypoint) -> Bounds {
  (offset, duration) = (step.place - anchor.place, step.time - anchor.time)
  leeway = point(@tolerance, @tolerance)
  Bounds { low: (offset - leeway) / duration, high: (offset + leeway) / duration }
}

// Returns where the runner is at a time that the trail covers.
pub fn Trail.place_at(self, time: F64) -> Point {
  require @waypoints[0].time <= time <= @latest().time

  next = @waypoints.partition_point(waypoint => waypoint.time < time)
  to = @waypoints[next]
  if to.time == time { return to.place }
  from = @waypoints[next - 1]
  from.place.mix(to.place, (time - from.time) / (to.time - from.time))
}

// Returns the part of the trail from one time to another.
pub fn Trail.between(self, start: F64, end: F64) -> List<Waypoint> {
  var part: List<Waypoint> = [Waypoint { time: start, place: @place_at(start) }]
  part.append(@waypoints.filter(waypoint => start < waypoint.time < end))
  part.push(Waypoint { time: end, place: @place_at(end) })
  part
}
