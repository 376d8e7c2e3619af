// What the teacher asks for: who starts where, how fast they are, and what they try to do.
import ./plane { Bounds, Point }

// A scene's numbers stay within these, so that their squares and quotients fit in a float.
pub const smallest = 1e-9
pub const largest = 1e9

// A runner's position in its scene's list.
pub type Id = Size

pub type Habit =
  | wait
  | head(degrees: F64)
  | circle(center: Point, is_clockwise: Bool)
  | watch(target: Id, tactic: Tactic)

// What a runner does about the one that it watches.
pub type Tactic =
  | chase                 // Run straight at it.
  | aim_ahead(lead: F64)  // Run at where it will be after this much time.
  | cut_off               // Run to meet it.
  | flee                  // Run straight away from it.
  | follow(gap: F64)      // Close in or back off, to stay this far from it.
  | avoid(gap: F64)       // Back off to stay this far from it, but never close in.

// A runner's speed from this time on.
pub data Change { speed: F64, time: F64 }

// `speed` is the one that it starts with.
pub data Runner { name: Text, start: Point, speed: F64, change: Change? = none, habit: Habit }

// The square that the plot shows, whose side is `across`.
pub data Window { center: Center, across: F64 }
pub type Center = place(Point) | runner(Id)

// The times from `start` to `end`, with both of those.
pub data Stretch { start: F64, end: F64 }

pub data Scene {
  title: Text?,
  runners: List<Runner>,  // in order of their names, so that the order of the lines can't matter
  reach: F64?,
  until: F64?,
  view: Window? = none,
  show: Stretch? = none,
}

pub fn Runner.speed_at(self, time: F64) -> F64 {
  claim if @change is none { identical(result, @speed) }
  claim if @change is some(change) and time < change.time { identical(result, @speed) }
  claim if @change is some(change) and change.time <= time { identical(result, change.speed) }

  if @change is some(change) and time >= change.time { change.speed } else { @speed }
}

pub fn Runner.lower_speed(self) -> F64 { min(@speed, @change?.speed else @speed) }

// Returns when the speed that it has at this time gives way to another, or infinity.
pub fn Runner.steady_until(self, time: F64) -> F64 {
  change = @change else return F64.infinity()
  if time >= change.time or change.speed == @speed { F64.infinity() } else { change.time }
}

pub fn Runner.without_change_after(self, time: F64) -> Runner {
  if @change is some(change) and change.time > time {
    Runner { ..self, change: none }
  } else {
    self
  }
}

// Returns the side of the smallest square that a close-up may show.
pub fn Scene.least_width(self) -> F64 { @span() / 1000.0 }

pub spec fn Scene.has_distinct_names(self) -> Bool {
  every id, runner in @runners {
    every earlier in @runners[..id] { earlier.name != runner.name }
  }
}

// Whether a runner with this tactic catches its target on reaching it.
pub table Tactic.catches(self) -> Bool {
  :chase or :aim_ahead(_) or :cut_off => true
  :flee or :follow(_) or :avoid(_)    => false
}

// Whether this tactic takes account of how the target is moving, and not just where it is.
pub table Tactic.anticipates(self) -> Bool {
  :aim_ahead(_) or :cut_off or :follow(_) or :avoid(_) => true
  :chase or :flee                                      => false
}

// Returns the distance across the starting places and any circles, which sets the scale of every
// default.
pub fn Scene.span(self) -> F64 {
  var points = List<Point>()
  for runner in @runners {
    points.push(runner.start)
    if runner.habit is :circle(center, _) {
      radius = plane.distance(runner.start, center)
      corner = plane.point(radius, radius)
      points.extend([center - corner, center + corner])
    }
  }

  span = Bounds.around(points).diagonal()
  if span < smallest { 1.0 } else { span }  // A single spot has no scale of its own.
}
