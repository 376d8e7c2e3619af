// Keeps time going when a runner that flees or keeps a distance is very near its target.
//
// Steps shrink with the gaps. A chaser's gap ends in a catch, but these gaps don't, so a tiny one
// would stall the chase. Such a runner stands still while it's on top of its target, which is a
// rule of its habit, in steering.stet. The rest of the cure is here, and only affects the steps:
// - `gap_for_steps` never lets the gap count as less than a least one.
// - `is_stalling` and `lengthened` let a step ignore the gap while the two keep pace.
// - `is_on_or_off_by_rounding` stops a step from being halved in search of a swerve.
import ./allowances
import ./plane { distance }
import ./runge_kutta { Step }
import ./scene { Id }
import ./state { State }

// Time is crawling if a step is shorter than this fraction of the time so far.
const crawl_fraction = 1e-4

// Two packs keep pace if their velocities differ by less than this fraction of their top speeds.
const file_fraction = 1e-3

// A pack holds its velocity if that changes by no more than this fraction of its speed. It leaves
// room for rounding, and none for a real turn.
const holding_fraction = 1e-12

// A step that's too long to ignore a gap is tried again at this share of its length.
const retry_share = 0.25

// Returns the gap that steps are sized for, so that runners can pass through each other.
pub fn gap_for_steps(state: State, guide: Id, target: Id) -> F64 {
  least_kept = allowances.least_kept_gap(state.place(guide))
  max(state.gap(guide, target), max(allowances.negligible_distance(state.terms), least_kept))
}

// Whether time would crawl at the step `length` that this pack asks for, with no end in sight.
// That's so if it wants to get away from its target, but the two are keeping pace.
pub fn is_stalling(state: State, guide: Id, length: F64) -> Bool {
  if not (length < crawl_fraction * state.time()) { return false }
  courses = state.lineup.courses
  :watch(target, tactic) = courses[guide].habit else return false
  wants_away = match tactic {
    :flee => true
    :follow(kept) | :avoid(kept) => state.gap(guide, target) < kept / 2.0
    :chase | :aim_ahead(_) | :cut_off => false
  }

  speeds = courses[guide].speed + courses[target].speed
  wants_away
    and distance(state.velocities[guide], state.velocities[target]) < file_fraction * speeds
}

// Returns the length of a step, given the one that the stalling packs have `asked` for, and the
// `longest` that the others allow. It's only more than they asked if it follows them just as well.
pub fn lengthened(state: State, stalling: [Id], asked: F64, longest: F64) -> F64 {
  var length = longest
  while length > asked {
    length = min(length, state.time())  // Nothing else may be limiting it.
    step = runge_kutta.step(state, state.time() + length)
    if stalling.all(guide => can_ignore_gap(state, guide, step)) { break }

    length = max(retry_share * length, asked)
  }

  length
}

// Whether shorter steps would follow this pack no better than `step` does. That's so if it holds
// its velocity, or ends all but on top of its target.
fn can_ignore_gap(state: State, guide: Id, step: Step) -> Bool {
  course = state.lineup.courses[guide]
  change = distance(step.velocities[guide], state.velocities[guide])
  if change <= holding_fraction * course.speed { return true }

  target = course.target() else panic("a stalling pack has a target")
  (place, duration) = (state.place(guide), step.until - state.time())
  (move, target_move) = (step.velocities[guide] * duration, step.velocities[target] * duration)
  distance(place + move, state.place(target) + target_move) <= allowances.least_kept_gap(place)
}

// Whether anyone may get on or off its target in this step. That looks like a swerve, but only
// rounding decides when it happens, so no halving would find it.
pub fn is_on_or_off_by_rounding(state: State, step: Step) -> Bool {
  state.lineup.guides.any(id => {
    state.velocities[id] != step.last[id]
      and state.lineup.courses[id].habit is :watch(target, tactic)
      and not tactic.catches()
      and state.gap(id, target) <= allowances.least_kept_gap(state.place(id))
  })
}
