// Decides how long each step is. Steps get finer as gaps close.
import ./allowances
import ./plane { distance }
import ./reach { Pursuit }
import ./runge_kutta { Step }
import ./scene { Id }
import ./stalls
import ./state { State }

// A step changes a gap or a heading by at most about this fraction, so steps shrink with the gaps.
const step_fraction = 0.04

// Two who run in file hardly move relative to each other, but a step as long as their gap would
// make the one behind weave. So a gap counts as changing at no less than this share of their
// speeds.
const least_rate_share = 0.2

// A step takes a chaser this share of the way to its reach. Its rate of gain can rise during the
// step, so going all the way could carry it well inside.
const approach_share = 0.75

// Such steps would never quite arrive, so each goes further by up to this share of the pursuit's
// margin. A catch is then too near the edge of the reach for the difference to matter.
const overshoot_share = 0.125

// Within this fraction of the scene's own reach, the rate of gain has no room left to change, and
// one step goes all the way.
const last_step_fraction = 1e-6

// A pack has swerved if its velocity in mid-step is off the mean of those at the step's ends by
// this fraction of its speed. On a smooth curve it's much nearer.
const swerve_fraction = 0.002

// How many times a step is halved to find a swerve. A sudden one shows in a step of any length.
const max_halvings = 6

// Returns a step that ends by `limit`, or none if a gap is too small for the arithmetic.
pub fn next_step(state: State, pursuits: [Pursuit], limit: F64) -> Step? {
  claim if result is some(step) { not (step.until <= state.field.time) }

  var step = runge_kutta.step(state, min(state.time() + step_length(state, pursuits), limit))
  for _ in 0..max_halvings {
    if not has_swerve(state, step) or stalls.is_on_or_off_by_rounding(state, step) { break }
    step = runge_kutta.step(state, (state.time() + step.until) / 2.0)
  }

  // This comes last, so that the steps before a change are just those of a chase without it.
  next_change = state.lineup.next_change
  if step.until > next_change { step = runge_kutta.step(state, next_change) }

  is_too_fine = pursuits.any(one => one.gap < allowances.least_chased_gap(state.place(one.hunter)))
  if step.until <= state.time() or is_too_fine { none } else { step }
}

// Returns the length that suits every pack's habit, and carries no chaser through its reach.
fn step_length(state: State, pursuits: [Pursuit]) -> F64 {
  var length = F64.infinity(), stalled_length = F64.infinity(), stalling = List<Id>()
  for guide in state.lineup.guides {
    longest = longest_step(state, guide)
    if stalls.is_stalling(state, guide, longest) {
      stalling.push(guide)
      stalled_length = min(stalled_length, longest)
    } else {
      length = min(length, longest)
    }
  }

  for pursuit in pursuits {
    if pursuit.closing_speed <= 0.0 { continue }
    length = min(length, largest_gain(state, pursuit) / pursuit.closing_speed)
  }

  stalls.lengthened(state, stalling, stalled_length, length)
}

// Returns the longest step over which this pack's velocity changes only a little. It's inline
// because it runs for every pack at every step, and a crowd would take a few percent longer.
pub inline fn longest_step(state: State, guide: Id) -> F64 {
  (courses, velocities) = (state.lineup.courses, state.velocities)
  speed = courses[guide].speed
  match courses[guide].habit {
    :wait | :head(_) => F64.infinity()
    :circle(center, _) => step_fraction * distance(center, state.place(guide)) / speed
    :watch(target, tactic) => {
      gap = if tactic.catches() {
        state.gap(guide, target)
      } else {
        stalls.gap_for_steps(state, guide, target)
      }

      // Easing to a kept distance needs shorter steps than running in file does.
      share = if tactic is :follow(_) | :avoid(_) { 1.0 } else { least_rate_share }
      least_rate = share * (speed + courses[target].speed)
      step_fraction * gap / max((velocities[target] - velocities[guide]).length(), least_rate)
    }
  }
}

// Returns the most that a chaser may gain in one step. A few such steps end just inside its reach,
// and none can pass through it.
fn largest_gain(state: State, pursuit: Pursuit) -> F64 {
  left = pursuit.gap - pursuit.reach
  most_overshoot = overshoot_share * pursuit.margin
  if state.terms.reach is none { return approach_share * left + most_overshoot }

  // The scene's own reach is met almost exactly. If the catch were any later, one who switches at
  // it could have left its own reach by then.
  share = if left < last_step_fraction * pursuit.reach { 1.0 } else { approach_share }
  overshoot = min(pursuit.closing_speed * allowances.late_fraction * state.time(), most_overshoot)
  share * left + overshoot + allowances.least_gain(state.place(pursuit.hunter), pursuit.gap)
}

// One who aims ahead or cuts off swerves at the moment when it gains or loses its chance to meet
// its target, and one who keeps a distance does when it begins to ease off. A whole step across
// that moment would put it off its curve.
fn has_swerve(state: State, step: Step) -> Bool {
  state.lineup.guides.any(id => {
    course = state.lineup.courses[id]
    course.habit is :watch(_, tactic)
      and tactic.anticipates()
      and step.unevenness(state, id) > swerve_fraction * course.speed
  })
}
