// Works out how near each chaser is to its prey, and how near counts as a catch.
import ./allowances
import ./plane { distance }
import ./scene { Id }
import ./state { State }

// The default reach for a chaser that's stuck at its target's heel. At equal speeds, one can stay
// there for ever, in steps no longer than the gap.
const heel_fraction = 1e-4

// A chaser may be stuck if it's gaining at less than this fraction of the two runners' speeds.
const stuck_fraction = 1e-3

// A target runs at its chaser's pace if their speeds are within this fraction of the chaser's.
const pace_fraction = 1e-3

// A chaser is getting there if it would close the gap within this fraction of the time so far.
const patience_fraction = 0.1

// The speeds of two packs. A hunter always runs at its top speed, but its prey may not.
pub data Speeds { hunter: F64, prey_top: F64, prey_now: F64 }

// Whether the hunter can't outrun its prey, and isn't being left behind either.
pub fn Speeds.are_even(self) -> Bool {
  @hunter <= @prey_top and (@prey_now - @hunter).abs() <= pace_fraction * @hunter
}

// One pack that's out to catch another, at one moment. Each is known by its guide.
pub data Pursuit {
  hunter: Id,
  prey: Id,
  speeds: Speeds,
  gap: F64,
  closing_speed: F64,
  reach: F64,
  margin: F64,  // a part of the gap that's too small to matter, and never more than the reach
}

pub fn Pursuit.has_arrived(self) -> Bool { @gap <= @reach }

// Whether the hunter would come within reach in this time, at its present rate of gain.
pub fn Pursuit.is_due_in(self, duration: F64) -> Bool {
  @gap <= @reach + max(@margin, @closing_speed * duration)
}

// Returns how each pack that's out to catch another is getting on.
pub fn pursuits_in(state: State) -> List<Pursuit> {
  // By default, one that's faster than its prey, or clearly slower, has only the ordinary reach.
  claim every one in result {
    speed = state.lineup.courses[one.hunter].speed
    is_faster = speed > state.lineup.courses[one.prey].speed
    is_outrun = state.velocities[one.prey].length() - speed > 1e-3 * speed
    if state.terms.reach is none and (is_faster or is_outrun) {
      not (one.reach > 1e-7 * state.terms.span)
    }
  }

  (terms, courses) = (state.terms, state.lineup.courses)
  is_change = terms.reach is not none and terms.change_times.has(state.time())
  negligible = allowances.negligible_distance(terms)
  state.lineup.guides.filter_map(hunter => {
    prey = try courses[hunter].prey()
    (from, to) = (state.place(hunter), state.place(prey))
    gap = distance(from, to)
    closing_speed = (state.velocities[hunter] - state.velocities[prey]).dot(plane.toward(from, to))
    speeds = Speeds {
      hunter: courses[hunter].speed,
      prey_top: courses[prey].speed,
      prey_now: state.velocities[prey].length(),
    }

    (reach, most_margin) = if terms.reach is some(stated) {
      error = allowances.gap_error(terms, state.runners, state.field, hunter, prey)
      (stated + forgiven_shortfall(state, hunter, prey, error, is_change), error)
    } else {
      default = default_reach(state, hunter, speeds, gap, closing_speed)
      (default, default)
    }

    margin = min(negligible, most_margin)
    Pursuit { hunter, prey, speeds, gap, closing_speed, reach, margin }
  })
}

// Returns how far short of the scene's reach a hunter may be, and still make its catch. At the
// start, on switching, at the time limit and at a change of speed, one that's exactly at its reach
// on paper may get no nearer, so the arithmetic mustn't count against it.
fn forgiven_shortfall(state: State, hunter: Id, prey: Id, gap_error: F64, is_change: Bool) -> F64 {
  terms = state.terms
  if state.is_new_pursuit(hunter, prey) or state.time() == terms.time_limit { return gap_error }
  if not is_change { return 0.0 }
  min(allowances.negligible_distance(terms), allowances.rounding_error(terms))
}

fn default_reach(state: State, hunter: Id, speeds: Speeds, gap: F64, closing_speed: F64) -> F64 {
  is_stuck = speeds.are_even()
    and closing_speed < stuck_fraction * (speeds.hunter + speeds.prey_top)
    and closing_speed * patience_fraction * state.time() < gap
  if is_stuck { return heel_fraction * state.terms.span }

  // A faster hunter that's closing head-on may yet miss, and have to make up the rest from behind.
  var gain_rate = closing_speed
  if speeds.hunter > speeds.prey_top { gain_rate = min(gain_rate, speeds.hunter - speeds.prey_now) }
  last_gain = gain_rate * allowances.early_fraction * state.time()
  least = allowances.least_default_reach(state.place(hunter))
  min(state.terms.ordinary_reach(), max(last_gain, least))
}
