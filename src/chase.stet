// Runs a scene from its start to its end, and records what happened.
import ./field { Field }
import ./outcome { Ending, History, Outcome }
import ./plane { Point }
import ./reach { Pursuit, pursuits_in }
import ./runge_kutta
import ./scene { Id, Scene }
import ./state { State }
import ./steering
import ./steps { longest_step, next_step }
import ./terms { Terms }
import ./trail { Trail, Waypoint }

// Catches are in the same instant if they're apart by less than this fraction of the time so far.
// Otherwise rounding, or the reach, would put in order catches that are really a tie.
const instant_fraction = 1e-5

// A change of speed only brings a chaser into an instant from within this fraction of the span. One
// that's further off would join the pack from there, and its catch would be in the wrong place.
const spurt_fraction = 1e-4

// How far a trail may stray from the steps, as a fraction of the span. It's well under a pixel.
const trail_fraction = 1e-4

// The same for a close-up, as a fraction of the least width that one can have.
const close_trail_fraction = 3e-5

pub fn are_one_instant(time: F64, other: F64) -> Bool {
  time == other or (time - other).abs() < instant_fraction * max(time, other)
}

type Chase {
  state: State,
  history: History,
  trails: List<Trail>,
  ends_at_last_catch: Bool,
  records_curves: Bool,  // which only the trails depend on
  step_count: Int = 0,
}
  claim @history.suits(@state.runners)

  // Every step is taken with the packs and the speeds of its own time.
  claim identical(@state.lineup.packs, @history.phase.lineup.packs)
  claim @state.lineup.suits(@state.runners, @state.field.time)
  claim steering.are_steady(@state.runners, @state.field.time, @state.lineup.next_change)

pub fn run(scene: Scene, max_steps: Int) -> Outcome {
  claim every phase in result.phases { phase.lineup.suits(scene.runners, phase.start) }

  var chase = Chase.new(scene)
  loop {
    if chase.proceed(max_steps) is some(ending) {
      return chase.history.outcome(chase.trails, ending, chase.state.time())
    }
  }
}

fn Chase.new(scene: Scene) -> Chase {
  records_curves = scene.is_close_up()
  tolerance = if records_curves {
    close_trail_fraction * scene.least_width()
  } else {
    trail_fraction * scene.span()
  }

  history = History.new(scene.runners)
  Chase {
    state: State.new(Terms.new(scene), scene.runners, history.phase.lineup),
    history,
    trails: scene.runners.map(
      runner => Trail.new(Waypoint { time: 0.0, place: runner.start }, tolerance)
    ),
    ends_at_last_catch: scene.until is none,
    records_curves,
  }
}

// Settles one round of catches, or else takes one step. Returns the ending if there's no going on.
fn Chase.proceed(edit self, max_steps: Int) -> Ending? {
  pursuits = pursuits_in(@state)
  if pursuits.any(pursuit => pursuit.has_arrived()) {
    reached = reached_this_instant(@state, pursuits, max_steps) else return :out_of_steps
    @history.settle(@state.runners, @state.field, reached)
    @state.regroup(@history.phase.lineup)
    return none
  }

  if @state.lineup.courses.all(course => course.habit is :wait) { return :all_resting }
  if @ends_at_last_catch and not @history.catches.is_empty() and pursuits.is_empty() {
    return :last_catch
  }

  if @state.time() >= @state.terms.time_limit { return :time_up }
  if @step_count >= max_steps { return :out_of_steps }

  step = next_step(@state, pursuits, @state.terms.time_limit) else return :too_fine
  leaving = @state.move(step.velocities, step.until)
  if @records_curves {
    record_curves(edit @trails, @state.field, leaving, @state.velocities)
  } else {
    record_places(edit @trails, @state.field)
  }

  @state.take_speeds_of(step.until)
  @step_count += 1
  none
}

// Extends the trails by the step that was just taken.
fn record_places(edit trails: List<Trail>, field: Field) {
  for id, place in field.places { trails[id].add(Waypoint { time: field.time, place }) }
}

// The same, with the velocities at which that step began and ended.
fn record_curves(edit trails: List<Trail>, field: Field, leaving: [Point], arriving: [Point]) {
  for id, place in field.places {
    trails[id].add_curve(Waypoint { time: field.time, place }, leaving[id], arriving[id])
  }
}

// Returns, for each guide, the pack that it has reached or will within this instant. Returns none
// if it takes too many steps to tell, as do the functions that it calls.
fn reached_this_instant(state: State, pursuits: [Pursuit], max_steps: Int) -> List<Id?>? {
  trial = state.without_changes_after(state.terms.time_limit)
  var reached = prey_by_hunter(trial, try dead_heat(trial, trial.time(), pursuits, max_steps))
  if state.terms.reach is not none { return reached }

  // Others may reach a pack that their target joins in this instant. All of those packs then form
  // at the instant's start, which can bring yet more into it.
  var sharers = try sharers_in(trial, max_steps)
  loop {
    for hunter in sharers { reached[hunter] = state.lineup.courses[hunter].prey() }
    var settled = copy trial
    settled.settle(reached)
    sharers = try sharers_in(settled, max_steps)
    if sharers.is_empty() { return reached }
  }
}

fn prey_by_hunter(state: State, pursuits: [Pursuit]) -> List<Id?> {
  var prey: List<Id?> = List.filled(state.runners.size, none)
  for pursuit in pursuits { prey[pursuit.hunter] = pursuit.prey }
  prey
}

// Returns the hunters who'd make a catch within this instant, except for a dash from afar. That's
// one who starts far from the pack that it reaches, and only gets there by a change of speed.
fn sharers_in(trial: State, max_steps: Int) -> List<Id>? {
  arrivals = try play_instant(trial, max_steps)
  if not are_one_instant(trial.time(), trial.lineup.next_change) {
    return arrivals.map(one => one.hunter)
  }

  steady = try play_instant(trial.without_changes_after(trial.time()), max_steps)
  arrivals.filter_map(one => {
    gap = trial.gap(one.hunter, one.prey)
    is_near = trial.lineup.courses[one.hunter].prey() == one.prey
      and gap <= one.reach + spurt_fraction * trial.terms.span
    if is_near or steady.any(other => other.hunter == one.hunter) { one.hunter } else { none }
  })
}

// Plays this instant through, settling each catch as it comes, and returns the pursuits that end in
// it. The steps are the very ones that the chase would take, so that can't go on to find a catch
// that this has missed.
fn play_instant(take trial: State, max_steps: Int) -> List<Pursuit>? {
  start = trial.time()
  var arrivals = Map<Id, Pursuit>(), step_count = 0
  while are_one_instant(start, trial.time()) {
    pursuits = pursuits_in(trial)
    if pursuits.all(one => arrivals.has(one.hunter)) { break }

    arrived = pursuits.filter(one => one.has_arrived())
    if not arrived.is_empty() {
      for one in try dead_heat(trial, start, pursuits, max_steps) {
        if not arrivals.has(one.hunter) { arrivals[one.hunter] = one }
      }

      trial.settle(prey_by_hunter(trial, arrived))
      continue
    }

    // The instant at time 0 has no length. Any other may run past the time limit.
    if trial.time() == 0.0 { break }
    if step_count >= max_steps { return none }
    limit = if trial.time() < trial.terms.time_limit {
      trial.terms.time_limit
    } else {
      F64.infinity()
    }

    step = next_step(trial, pursuits, limit) else break
    trial.advance(step.velocities, step.until)
    step_count += 1
  }

  arrivals.values()
}

// Returns those of these pursuits that would end within what's left of this instant, if nobody more
// were caught.
fn dead_heat(trial: State, start: F64, pursuits: [Pursuit], max_steps: Int) -> List<Pursuit>? {
  deadline = max(start + instant_fraction * start, trial.time())
  upset = upset_by_changes(trial, pursuits, deadline)
  due = pursuits.filter(pursuit => {
    pursuit.is_due_in(deadline - trial.time())
      or (upset.has(pursuit.hunter)
        and pursuit.gap <= pursuit.reach + spurt_fraction * trial.terms.span)
  })

  // A gap closes just as fast before a near miss. At even speeds that ends in a catch anyway.
  doubtful = due.filter(pursuit => {
    upset.has(pursuit.hunter) or (trial.terms.reach is none and not pursuit.speeds.are_even())
  })

  misses = try misses(trial, doubtful, upset, deadline, max_steps)
  due.filter(pursuit => not misses.any(miss => miss.hunter == pursuit.hunter))
}

// Returns the hunters whose pursuit is altered by a change of speed before `deadline`, unless they
// are due to arrive first.
fn upset_by_changes(trial: State, pursuits: [Pursuit], deadline: F64) -> Set<Id> {
  var upset = Set<Id>(), changed = copy trial
  while changed.lineup.next_change < deadline {
    time = changed.lineup.next_change
    changed.take_speeds_of(time)
    altered = pursuits_in(changed)
    for at, one in pursuits {
      if altered[at] != one and not one.is_due_in(time - trial.time()) { upset.add(one.hunter) }
    }
  }

  upset
}

// Plays the chase on with nobody caught, and returns those of these pursuits that haven't come
// within reach by `deadline`.
fn misses(
  take trial: State,
  take pursuits: List<Pursuit>,
  upset: Set<Id>,
  deadline: F64,
  max_steps: Int,
) -> List<Pursuit>? {
  for _ in 0..=max_steps {
    pursuits.retain(one => trial.gap(one.hunter, one.prey) > one.reach)
    if pursuits.is_empty() or trial.time() >= deadline { return pursuits }

    // Only these gaps shorten the step, since one that has closed would bring time to a stop.
    var until = min(deadline, trial.lineup.next_change)
    for one in pursuits {
      length = longest_step(trial, one.hunter)
      until = min(until, trial.time() + length)
    }

    step = runge_kutta.step(trial, until)
    trial.advance(step.velocities, step.until)
    if not upset.is_empty() { resize_reaches(edit pursuits, upset, trial) }
  }

  none
}

// A reach that was sized for the old speeds could bring a catch forward by more than an instant.
fn resize_reaches(edit pursuits: List<Pursuit>, upset: Set<Id>, trial: State) {
  present = pursuits_in(trial)
  reaches = Map.of(present, one => (one.hunter, one.reach))
  for edit one in pursuits {
    if upset.has(one.hunter) { one.reach = reaches[one.hunter] }
  }
}
