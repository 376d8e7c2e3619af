// Turns habits into velocities.
import ./packs { Packs }
import ./plane { Point, distance }
import ./scene { Habit, Id, Runner }

// A step changes a gap or a heading by at most about this fraction, so steps shrink with the gaps.
const step_fraction = 0.04

// What a pack is doing. If it watches another pack, the habit's target is that pack's guide.
pub data Course { speed: F64, habit: Habit }

// Who runs with whom, and what they're doing. It stays the same from one catch to the next.
pub type Lineup {
  pub readonly packs: Packs,
  pub readonly courses: List<Course>,  // for each runner, the course of its pack
  pub readonly guides: List<Id>,       // one for each pack
}

pub fn Lineup.new(runners: [Runner], packs: Packs) -> Lineup {
  var speeds = runners.map(runner => runner.speed), guides = List<Id>()
  for id, guide in packs.guides {
    speeds[guide] = min(speeds[guide], runners[id].speed)
    if id == guide { guides.push(id) }
  }

  courses = List.filled_by(runners.size, id => {
    Course { speed: speeds[packs.guides[id]], habit: pack_habit(runners, packs, id) }
  })

  Lineup { packs, courses, guides }
}

// Returns the habit that this runner's pack follows.
fn pack_habit(runners: [Runner], packs: Packs, id: Id) -> Habit {
  // Whoever is after a runner is after that runner's pack, in the same way, unless they're in it.
  claim if runners[packs.guides[id]].habit is :watch(target, tactic) {
    if packs.guides[target] == packs.guides[id] {
      result is :wait
    } else {
      identical(result, :watch(packs.guides[target], tactic))
    }
  } else {
    identical(result, runners[packs.guides[id]].habit)
  }

  habit = runners[packs.guides[id]].habit
  :watch(target, tactic) = habit else return habit
  if packs.quarry(id, target) is some(quarry) { :watch(quarry, tactic) } else { :wait }
}

// Returns the guide of the pack that this one is trying to catch.
pub fn Course.prey(self) -> Id? {
  if @habit is :watch(target, tactic) and tactic.catches() { target } else { none }
}

// Whether any pack is still trying to catch another.
pub fn Lineup.has_hunter(self) -> Bool { @courses.any(course => course.prey() is not none) }

// Returns each runner's velocity, if they stood at these places.
pub fn Lineup.velocities(self, places: [Point]) -> List<Point> {
  var velocities = List.filled(places.size, Point.zero())
  for guide in @guides {
    velocities[guide] = @courses[guide].velocity(places[guide], places)
  }

  for id, guide in @packs.guides { velocities[id] = velocities[guide] }
  velocities
}

fn Course.velocity(self, place: Point, places: [Point]) -> Point {
  match @habit {
    :wait => Point.zero()
    :head(degrees) => plane.direction(degrees) * @speed
    :circle(center, is_clockwise) => plane.toward(center, place).perpendicular()
      * if is_clockwise { -@speed } else { @speed }
    :watch(target, :chase) => plane.toward(place, places[target]) * @speed
    :watch(target, :flee) => plane.toward(places[target], place) * @speed
  }
}

// Returns the longest step over which this pack's velocity changes only a little. Gaps count as at
// least `least_gap`, so that runners who pass through each other don't bring time to a stop.
pub fn Lineup.longest_step(
  self,
  guide: Id,
  places: [Point],
  velocities: [Point],
  least_gap: F64,
) -> F64 {
  course = @courses[guide]
  match course.habit {
    :wait | :head(_) => F64.infinity()
    :circle(center, _) => step_fraction * distance(center, places[guide]) / course.speed
    :watch(target, _) => {
      gap = max(distance(places[guide], places[target]), least_gap)

      // Two who run in file hardly move relative to each other, but a step as long as their gap
      // would make the one behind weave.
      least_rate = 0.2 * (course.speed + @courses[target].speed)
      step_fraction * gap / max((velocities[target] - velocities[guide]).length(), least_rate)
    }
  }
}
