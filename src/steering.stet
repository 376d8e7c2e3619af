// Turns habits into velocities.
import ./allowances { is_on_top }
import ./packs { Packs }
import ./plane { Point }
import ./scene { Habit, Id, Runner }
import ./tactics

// What a pack is doing. If it watches another pack, the habit's target is that pack's guide.
pub data Course { speed: F64, habit: Habit }

// Who runs with whom, and what they're doing. It stays the same until a catch or a change of speed.
pub type Lineup {
  pub readonly packs: Packs,
  pub readonly courses: List<Course>,  // for each runner, the course of its pack
  pub readonly guides: List<Id>,       // one for each pack
  pub readonly next_change: F64,       // the time of the next change of speed, or infinity

  // The guides again, in the order that they're steered. The first are in rings where each
  // anticipates the next. Each of the others comes after the one that it anticipates.
  ring_guides: List<Id>,
  other_guides: List<Id>,
}
  // Each pack is listed once.
  claim every id: Id { @guides.has(id) == (@packs.guides.get(id) == id) }
  claim every i in 1..@guides.size { @guides[i - 1] < @guides[i] }

// Everyone has the habit and the speed of the pack that they're in, at this time.
pub spec fn Lineup.suits(self, runners: [Runner], time: F64) -> Bool {
  @courses.size == runners.size
    and @packs.guides.size == runners.size
    and every id, course in @courses {
      is_pack_habit(course.habit, runners, @packs, id)
        and is_pack_speed(course.speed, runners, @packs, id, time)
    }
}

// No speed changes between this time and `end`.
pub spec fn are_steady(runners: [Runner], time: F64, end: F64) -> Bool {
  every runner in runners {
    if runner.change is some(change) and not (time >= change.time) and change.time < end {
      change.speed == runner.speed
    }
  }
}

// Whoever is after a runner is after that runner's pack, in the same way, unless they're in it.
spec fn is_pack_habit(habit: Habit, runners: [Runner], packs: Packs, id: Id) -> Bool {
  if runners[packs.guides[id]].habit is :watch(target, tactic) {
    quarry = packs.guides.get(target) else return false
    if quarry == packs.guides[id] {
      habit is :wait
    } else {
      identical(habit, :watch(quarry, tactic))
    }
  } else {
    identical(habit, runners[packs.guides[id]].habit)
  }
}

// A pack runs at its slowest member's present speed, if the speeds are all numbers.
spec fn is_pack_speed(speed: F64, runners: [Runner], packs: Packs, id: Id, time: F64) -> Bool {
  if any runner in runners { runner.speed_at(time).is_nan() } { return true }
  guide = packs.guides[id]
  (every other, runner in runners {
    if packs.guides[other] == guide { speed <= runner.speed_at(time) }
  })
    and any other, runner in runners {
      packs.guides[other] == guide and speed == runner.speed_at(time)
    }
}

pub fn Lineup.new(runners: [Runner], packs: Packs, time: F64) -> Lineup {
  require runners.size == packs.guides.size

  claim identical(result.packs, packs) and result.suits(runners, time)
  claim are_steady(runners, time, result.next_change)

  var speeds = runners.map(runner => runner.speed_at(time)), guides = List<Id>()
  spec are_numbers = every runner in runners { not runner.speed_at(time).is_nan() }
  for id, guide in packs.guides {
    invariant if are_numbers {
      every done in 0..id { speeds[packs.guides[done]] <= runners[done].speed_at(time) }
    }

    invariant if are_numbers {
      every pack in packs.guides {
        any other, runner in runners {
          packs.guides[other] == pack and speeds[pack] == runner.speed_at(time)
        }
      }
    }

    speeds[guide] = min(speeds[guide], runners[id].speed_at(time))
    if id == guide { guides.push(id) }
  }

  courses = List.filled_by(runners.size, id => {
    Course { speed: speeds[packs.guides[id]], habit: pack_habit(runners, packs, id) }
  })

  (ring_guides, other_guides) = steering_order(guides, courses)
  next_change = next_change_after(runners, time)
  Lineup { packs, courses, guides, next_change, ring_guides, other_guides }
}

// Brings the speeds up to a later time.
pub fn Lineup.update_speeds(edit self, runners: [Runner], time: F64) {
  require runners.size == @packs.guides.size

  claim identical(@packs, old @packs)
  claim every earlier: F64 {
    was_current =
      (old self).suits(runners, earlier) and are_steady(runners, earlier, old @next_change)
    if was_current and not (time < earlier) {
      @suits(runners, time) and are_steady(runners, time, @next_change)
    }
  }

  if time < @next_change {
    prove every earlier: F64 {
      if are_steady(runners, earlier, @next_change) and not (time < earlier) {
        every runner in runners {
          identical(runner.speed_at(time), runner.speed_at(earlier))
            or runner.speed_at(time) == runner.speed_at(earlier)
        }
      }
    }

    return
  }

  self = Lineup.new(runners, copy @packs, time)
}

fn next_change_after(runners: [Runner], time: F64) -> F64 {
  claim are_steady(runners, time, result)

  var earliest = F64.infinity()
  for runner in runners { earliest = min(earliest, runner.steady_until(time)) }
  earliest
}

// Peels off the packs that nobody anticipates, until only rings are left.
fn steering_order(guides: [Id], courses: [Course]) -> (List<Id>, List<Id>) {
  var dependents = List.filled(courses.size, 0)
  for guide in guides {
    if courses[guide].anticipated() is some(target) { dependents[target] += 1 }
  }

  var ready = guides.filter(guide => dependents[guide] == 0), peeled = List<Id>()
  while ready.pop() is some(guide) {
    peeled.push(guide)
    target = courses[guide].anticipated() else continue
    dependents[target] -= 1
    if dependents[target] == 0 { ready.push(target) }
  }

  (guides.filter(guide => dependents[guide] > 0), peeled.reversed())
}

// Returns the habit that this runner's pack follows.
fn pack_habit(runners: [Runner], packs: Packs, id: Id) -> Habit {
  claim is_pack_habit(result, runners, packs, id)

  habit = runners[packs.guides[id]].habit
  :watch(target, tactic) = habit else return habit
  if packs.quarry(id, target) is some(quarry) { :watch(quarry, tactic) } else { :wait }
}

// Returns the guide of the pack that this one watches.
pub fn Course.target(self) -> Id? {
  if @habit is :watch(target, _) { target } else { none }
}

// Returns the guide of the pack that this one is trying to catch.
pub fn Course.prey(self) -> Id? {
  if @habit is :watch(target, tactic) and tactic.catches() { target } else { none }
}

// Returns the guide of the pack whose velocity this one steers by.
fn Course.anticipated(self) -> Id? {
  if @habit is :watch(target, tactic) and tactic.anticipates() { target } else { none }
}

// Whether any pack is still trying to catch another.
pub fn Lineup.has_hunter(self) -> Bool { @courses.any(course => course.prey() is not none) }

// Returns each runner's velocity, if they stood at these places, give or take `rounding`.
pub fn Lineup.velocities(self, places: [Point], rounding: F64) -> List<Point> {
  var velocities = List.filled(places.size, Point.zero())
  for guide in @ring_guides {
    velocities[guide] = @velocity(guide, places, rounding, target => @guess(target, places))
  }

  for guide in @other_guides {
    velocity = @velocity(guide, places, rounding, target => velocities[target])
    velocities[guide] = velocity
  }

  for id, guide in @packs.guides {
    if id != guide { velocities[id] = velocities[guide] }
  }

  velocities
}

fn Lineup.velocity(
  self,
  guide: Id,
  places: [Point],
  rounding: F64,
  velocity_of: fn(Id) -> Point,
) -> Point {
  Course { speed, habit } = @courses[guide]
  match habit {
    :wait => Point.zero()
    :head(degrees) => plane.direction(degrees) * speed
    :circle(center, is_clockwise) => plane.toward(center, places[guide]).perpendicular()
      * if is_clockwise { -speed } else { speed }
    :watch(target, tactic) if not tactic.catches() and is_on_top(places[guide], places[target]) =>
      Point.zero()
    :watch(target, tactic) =>
      tactics.velocity(tactic, speed, places[target] - places[guide], velocity_of(target), rounding)
  }
}

// In a ring, nobody can wait to see what its target does. So each supposes that a target that's out
// to catch someone runs straight at them, and that any other stands still.
fn Lineup.guess(self, guide: Id, places: [Point]) -> Point {
  prey = @courses[guide].prey() else return Point.zero()
  plane.toward(places[guide], places[prey]) * @courses[guide].speed
}
