// Runs a scene from its start to its end, and records what happened.
import ./allowances
import ./field { Field }
import ./outcome { Ending, History, Outcome }
import ./plane { Point, distance }
import ./reach { Pursuit, pursuits_in }
import ./scene { Id, Scene }
import ./state { State }
import ./steering
import ./terms { Terms }
import ./trail { Trail, Waypoint }

// Catches are in the same instant if they're apart by less than this fraction of the time so far.
// Otherwise rounding, or the reach, would put in order catches that are really a tie.
const instant_fraction = 1e-5

// A change of speed only brings a chaser into an instant from within this fraction of the span. One
// that's further off would join the pack from there, and its catch would be in the wrong place.
const spurt_fraction = 1e-4

// A pack has swerved if its velocity in mid-step is off the mean of those at the step's ends by
// this fraction of its speed. On a smooth curve it's much nearer.
const swerve_fraction = 0.002

// How many times a step is halved to find a swerve. A sudden one shows in a step of any length.
const max_halvings = 6

// A step takes a chaser this share of the way to its reach. Its rate of gain can rise during the
// step, so going all the way could carry it well inside.
const approach_share = 0.75

// Such steps would never quite arrive, so each goes further by up to this share of the pursuit's
// margin. A catch is then too near the edge of the reach for the difference to matter.
const overshoot_share = 0.125

// Within this fraction of the scene's own reach, the rate of gain has no room left to change, and
// one step goes all the way.
const last_step_fraction = 1e-6

// A pack holds its velocity if that changes by no more than this fraction of its speed. It leaves
// room for rounding, and none for a real turn.
const holding_fraction = 1e-12

// Time is crawling if a step is shorter than this fraction of the time so far.
const crawl_fraction = 1e-4

// How far a trail may stray from the steps, as a fraction of the span. It's well under a pixel.
const trail_fraction = 1e-4

// The same for a close-up, as a fraction of the least width that one can have.
const close_trail_fraction = 3e-5

pub fn are_one_instant(time: F64, other: F64) -> Bool {
  time == other or (time - other).abs() < instant_fraction * max(time, other)
}

type Step { until: F64, velocities: List<Point>, has_swerve: Bool }

type Chase {
  state: State,
  history: History,
  trails: List<Trail>,
  ends_at_last_catch: Bool,
  records_curves: Bool,  // which only the trails depend on
  step_count: Int = 0,
}
  claim @history.suits(@state.runners)

  // Every step is taken with the packs and the speeds of its own time.
  claim identical(@state.lineup.packs, @history.phase.lineup.packs)
  claim @state.lineup.suits(@state.runners, @state.field.time)
  claim steering.are_steady(@state.runners, @state.field.time, @state.lineup.next_change)

pub fn run(scene: Scene, max_steps: Int) -> Outcome {
  claim every phase in result.phases { phase.lineup.suits(scene.runners, phase.start) }

  var chase = Chase.new(scene)
  loop {
    if chase.proceed(max_steps) is some(ending) {
      return chase.history.outcome(chase.trails, ending, chase.state.time())
    }
  }
}

fn Chase.new(scene: Scene) -> Chase {
  records_curves = scene.is_close_up()
  tolerance = if records_curves {
    close_trail_fraction * scene.least_width()
  } else {
    trail_fraction * scene.span()
  }

  history = History.new(scene.runners)
  Chase {
    state: State.new(Terms.new(scene), scene.runners, history.phase.lineup),
    history,
    trails: scene.runners.map(
      runner => Trail.new(Waypoint { time: 0.0, place: runner.start }, tolerance)
    ),
    ends_at_last_catch: scene.until is none,
    records_curves,
  }
}

// Settles one round of catches, or else takes one step. Returns the ending if there's no going on.
fn Chase.proceed(edit self, max_steps: Int) -> Ending? {
  pursuits = pursuits_in(@state)
  if pursuits.any(pursuit => pursuit.has_arrived()) {
    reached = reached_this_instant(@state, pursuits, max_steps) else return :out_of_steps
    @history.settle(@state.runners, @state.field, reached)
    @state.regroup(@history.phase.lineup)
    return none
  }

  if @state.lineup.courses.all(course => course.habit is :wait) { return :all_resting }
  if @ends_at_last_catch and not @history.catches.is_empty() and pursuits.is_empty() {
    return :last_catch
  }

  if @state.time() >= @state.terms.time_limit { return :time_up }
  if @step_count >= max_steps { return :out_of_steps }

  step = next_step(@state, pursuits, @state.terms.time_limit) else return :too_fine
  leaving = @state.move(step.velocities, step.until)
  if @records_curves {
    record_curves(edit @trails, @state.field, leaving, @state.velocities)
  } else {
    record_places(edit @trails, @state.field)
  }

  @state.take_speeds_of(step.until)
  @step_count += 1
  none
}

// Extends the trails by the step that was just taken.
fn record_places(edit trails: List<Trail>, field: Field) {
  for id, place in field.places { trails[id].add(Waypoint { time: field.time, place }) }
}

// The same, with the velocities at which that step began and ended.
fn record_curves(edit trails: List<Trail>, field: Field, leaving: [Point], arriving: [Point]) {
  for id, place in field.places {
    trails[id].add_curve(Waypoint { time: field.time, place }, leaving[id], arriving[id])
  }
}

// Returns, for each guide, the pack that it has reached or will within this instant. Returns none
// if it takes too many steps to tell, as do the functions that it calls.
fn reached_this_instant(state: State, pursuits: [Pursuit], max_steps: Int) -> List<Id?>? {
  trial = state.without_changes_after(state.terms.time_limit)
  var reached = prey_by_hunter(trial, try dead_heat(trial, trial.time(), pursuits, max_steps))
  if state.terms.reach is not none { return reached }

  // Others may reach a pack that their target joins in this instant. All of those packs then form
  // at the instant's start, which can bring yet more into it.
  var sharers = try sharers_in(trial, max_steps)
  loop {
    for hunter in sharers { reached[hunter] = state.lineup.courses[hunter].prey() }
    var settled = copy trial
    settled.settle(reached)
    sharers = try sharers_in(settled, max_steps)
    if sharers.is_empty() { return reached }
  }
}

fn prey_by_hunter(state: State, pursuits: [Pursuit]) -> List<Id?> {
  var prey: List<Id?> = List.filled(state.runners.size, none)
  for pursuit in pursuits { prey[pursuit.hunter] = pursuit.prey }
  prey
}

// Returns the hunters who'd make a catch within this instant, except for a dash from afar. That's
// one who starts far from the pack that it reaches, and only gets there by a change of speed.
fn sharers_in(trial: State, max_steps: Int) -> List<Id>? {
  arrivals = try play_instant(trial, max_steps)
  if not are_one_instant(trial.time(), trial.lineup.next_change) {
    return arrivals.map(one => one.hunter)
  }

  steady = try play_instant(trial.without_changes_after(trial.time()), max_steps)
  arrivals.filter_map(one => {
    gap = trial.gap(one.hunter, one.prey)
    is_near = trial.lineup.courses[one.hunter].prey() == one.prey
      and gap <= one.reach + spurt_fraction * trial.terms.span
    if is_near or steady.any(other => other.hunter == one.hunter) { one.hunter } else { none }
  })
}

// Plays this instant through, settling each catch as it comes, and returns the pursuits that end in
// it. The steps are the very ones that the chase would take, so that can't go on to find a catch
// that this has missed.
fn play_instant(take trial: State, max_steps: Int) -> List<Pursuit>? {
  start = trial.time()
  var arrivals = Map<Id, Pursuit>(), step_count = 0
  while are_one_instant(start, trial.time()) {
    pursuits = pursuits_in(trial)
    if pursuits.all(one => arrivals.has(one.hunter)) { break }

    arrived = pursuits.filter(one => one.has_arrived())
    if not arrived.is_empty() {
      for one in try dead_heat(trial, start, pursuits, max_steps) {
        if not arrivals.has(one.hunter) { arrivals[one.hunter] = one }
      }

      trial.settle(prey_by_hunter(trial, arrived))
      continue
    }

    // The instant at time 0 has no length. Any other may run past the time limit.
    if trial.time() == 0.0 { break }
    if step_count >= max_steps { return none }
    limit = if trial.time() < trial.terms.time_limit {
      trial.terms.time_limit
    } else {
      F64.infinity()
    }

    step = next_step(trial, pursuits, limit) else break
    trial.advance(step.velocities, step.until)
    step_count += 1
  }

  arrivals.values()
}

// Returns those of these pursuits that would end within what's left of this instant, if nobody more
// were caught.
fn dead_heat(trial: State, start: F64, pursuits: [Pursuit], max_steps: Int) -> List<Pursuit>? {
  deadline = max(start + instant_fraction * start, trial.time())
  upset = upset_by_changes(trial, pursuits, deadline)
  due = pursuits.filter(pursuit => {
    pursuit.is_due_in(deadline - trial.time())
      or (upset.has(pursuit.hunter)
        and pursuit.gap <= pursuit.reach + spurt_fraction * trial.terms.span)
  })

  // A gap closes just as fast before a near miss. At even speeds that ends in a catch anyway.
  doubtful = due.filter(pursuit => {
    upset.has(pursuit.hunter) or (trial.terms.reach is none and not pursuit.speeds.are_even())
  })

  misses = try misses(trial, doubtful, upset, deadline, max_steps)
  due.filter(pursuit => not misses.any(miss => miss.hunter == pursuit.hunter))
}

// Returns the hunters whose pursuit is altered by a change of speed before `deadline`, unless they
// are due to arrive first.
fn upset_by_changes(trial: State, pursuits: [Pursuit], deadline: F64) -> Set<Id> {
  var upset = Set<Id>(), changed = copy trial
  while changed.lineup.next_change < deadline {
    time = changed.lineup.next_change
    changed.take_speeds_of(time)
    altered = pursuits_in(changed)
    for at, one in pursuits {
      if altered[at] != one and not one.is_due_in(time - trial.time()) { upset.add(one.hunter) }
    }
  }

  upset
}

// Plays the chase on with nobody caught, and returns those of these pursuits that haven't come
// within reach by `deadline`.
fn misses(
  take trial: State,
  take pursuits: List<Pursuit>,
  upset: Set<Id>,
  deadline: F64,
  max_steps: Int,
) -> List<Pursuit>? {
  for _ in 0..=max_steps {
    pursuits.retain(one => trial.gap(one.hunter, one.prey) > one.reach)
    if pursuits.is_empty() or trial.time() >= deadline { return pursuits }

    // Only these gaps shorten the step, since one that has closed would bring time to a stop.
    var until = min(deadline, trial.lineup.next_change)
    for one in pursuits {
      length = longest_step(trial, one.hunter)
      until = min(until, trial.time() + length)
    }

    step = step_until(trial, until)
    trial.advance(step.velocities, step.until)
    if not upset.is_empty() { resize_reaches(edit pursuits, upset, trial) }
  }

  none
}

// A reach that was sized for the old speeds could bring a catch forward by more than an instant.
fn resize_reaches(edit pursuits: List<Pursuit>, upset: Set<Id>, trial: State) {
  present = pursuits_in(trial)
  reaches = Map.of(present, one => (one.hunter, one.reach))
  for edit one in pursuits {
    if upset.has(one.hunter) { one.reach = reaches[one.hunter] }
  }
}

fn longest_step(state: State, guide: Id) -> F64 {
  least_gap = allowances.negligible_distance(state.terms)
  state.lineup.longest_step(guide, state.field.places, state.velocities, least_gap)
}

// Returns a step that ends by `limit`, or none if a gap is too small for the arithmetic.
fn next_step(state: State, pursuits: [Pursuit], limit: F64) -> Step? {
  claim if result is some(step) { not (step.until <= state.time()) }

  until = min(state.time() + step_length(state, pursuits), limit)
  var step = step_until(state, until)

  // One who aims ahead or cuts off swerves at the moment when it gains or loses its chance to meet
  // its target, and one who keeps a distance does when it begins to ease off. A whole step across
  // that moment would put it off its curve.
  for _ in 0..max_halvings {
    if not step.has_swerve { break }
    step = step_until(state, (state.time() + step.until) / 2.0)
  }

  // This comes last, so that the steps before a change are just those of a chase without it.
  if step.until > state.lineup.next_change { step = step_until(state, state.lineup.next_change) }

  is_unresolvable = pursuits.any(pursuit => {
    pursuit.gap < allowances.least_chased_gap(state.place(pursuit.hunter))
  })

  if step.until <= state.time() or is_unresolvable { none } else { step }
}

fn step_length(state: State, pursuits: [Pursuit]) -> F64 {
  var length = F64.infinity(), careful = F64.infinity(), shadowed = List<Id>()
  for guide in state.lineup.guides {
    longest = longest_step(state, guide)
    if longest < crawl_fraction * state.time()
        and state.lineup.is_shadowed(guide, state.field.places, state.velocities) {
      shadowed.push(guide)
      careful = min(careful, longest)
    } else {
      length = min(length, longest)
    }
  }

  for pursuit in pursuits {
    if pursuit.closing_speed <= 0.0 { continue }
    length = min(length, largest_gain(state, pursuit) / pursuit.closing_speed)
  }

  // One that can't shake off its target may keep a tiny gap for ever, which would stop time.
  while length > careful {
    length = min(length, state.time())
    step = step_until(state, state.time() + length)
    if shadowed.all(guide => can_ignore_gap(state, guide, step)) { break }

    length = max(length / 4.0, careful)
  }

  length
}

// Whether shorter steps would follow this pack no better than `step` does. That's so if it holds
// its velocity, or ends all but on top of its target.
fn can_ignore_gap(state: State, guide: Id, step: Step) -> Bool {
  course = state.lineup.courses[guide]
  if distance(step.velocities[guide], state.velocities[guide]) <= holding_fraction * course.speed {
    return true
  }

  target = course.target() else panic("a shadowed pack has a target")
  (place, duration) = (state.place(guide), step.until - state.time())
  (move, target_move) = (step.velocities[guide] * duration, step.velocities[target] * duration)
  distance(place + move, state.place(target) + target_move) <= allowances.least_kept_gap(place)
}

// Returns the most that a chaser may gain in one step. A few such steps end just inside its reach,
// and none can pass through it.
fn largest_gain(state: State, pursuit: Pursuit) -> F64 {
  left = pursuit.gap - pursuit.reach
  most_overshoot = overshoot_share * pursuit.margin
  if state.terms.reach is none { return approach_share * left + most_overshoot }

  // The scene's own reach is met almost exactly. If the catch were any later, one who switches at
  // it could have left its own reach by then.
  share = if left < last_step_fraction * pursuit.reach { 1.0 } else { approach_share }
  overshoot = min(pursuit.closing_speed * allowances.late_fraction * state.time(), most_overshoot)
  share * left + overshoot + allowances.least_gain(state.place(pursuit.hunter), pursuit.gap)
}

// The classical Runge-Kutta method. Its result is a weighted mean of velocities that each keep to
// the runner's speed, so it does too.
fn step_until(state: State, until: F64) -> Step {
  (first, duration) = (state.velocities, until - state.time())
  second = velocities_after(state, first, duration / 2.0)
  third = velocities_after(state, second, duration / 2.0)
  fourth = velocities_after(state, third, duration)
  velocities = List.filled_by(first.size, id => {
    (first[id] + 2.0 * (second[id] + third[id]) + fourth[id]) / 6.0
  })

  has_swerve = state.lineup.guides.any(id => {
    course = state.lineup.courses[id]
    course.habit is :watch(_, tactic)
      and tactic.anticipates()
      and distance(first[id] + fourth[id], second[id] + third[id]) / 2.0
        > swerve_fraction * course.speed
  })

  // Only rounding decides when a runner gets on or off its target, so no halving would find that.
  is_rounding = has_swerve and state.lineup.guides.any(id => {
    first[id] != fourth[id]
      and state.lineup.courses[id].habit is :watch(target, tactic)
      and not tactic.catches()
      and distance(state.place(id), state.place(target))
        <= allowances.least_kept_gap(state.place(id))
  })

  Step { until, velocities, has_swerve: has_swerve and not is_rounding }
}

fn velocities_after(state: State, velocities: [Point], duration: F64) -> List<Point> {
  places = List.filled_by(velocities.size, id => state.place(id) + velocities[id] * duration)
  state.velocities_at(places)
}
