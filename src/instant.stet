// Judges an instant: once one chaser has arrived, finds all whose catches are settled with it.
//
// There are two ways to share an instant. Each is judged by playing a trial ahead, and neither
// trial can do the other's job.
// - A chaser is in a *dead heat* if it would reach its own target, were nobody caught. A catch
//   changes speeds and habits, so settling the first could rob the others of a tie. That trial
//   settles nothing, so it can't take the chase's own steps, which stop at a gap that has closed.
// - With no reach set, a chaser also shares the instant if it arrives *once catches are settled*,
//   as when its target joins a slower pack. That trial has to take the chase's own steps. With any
//   others, the real chase could go on to find a catch in the instant that the trial had missed.
//
// Either way, a change of speed in the instant counts, except for a dash from afar.
import ./reach { Pursuit, pursuits_in }
import ./runge_kutta
import ./scene { Id }
import ./state { State }
import ./steps

// Catches are in the same instant if they're apart by less than this fraction of the time so far.
// Otherwise rounding, or the reach, would put in order catches that are really a tie.
const instant_fraction = 1e-5

// A chaser is afar if it's short of its reach by more than this fraction of the span. If it shared
// the instant it would join the pack from there, and its catch would be in the wrong place.
const afar_fraction = 1e-4

// A trial took too many steps for the instant to be judged.
pub data OutOfSteps {}

// Each trial may take `max_steps` steps.
type Instant { start: F64, max_steps: Int }

pub fn are_one_instant(time: F64, other: F64) -> Bool {
  time == other or (time - other).abs() < instant_fraction * max(time, other)
}

// Returns, for each guide, the pack that it reaches in the instant that begins now.
pub fn judge(now: State, pursuits: [Pursuit], max_steps: Int) -> List<Id?> {
  instant = Instant { start: now.time(), max_steps }
  trial = now.without_changes_after(now.terms.time_limit)
  var reached = prey_by_hunter(trial, instant.dead_heat(trial, pursuits))
  if now.terms.reach is not none { return reached }

  // All of the instant's packs form at its start, which can bring yet more chasers into it. Each is
  // recorded as catching its own target.
  var hunters = instant.arrivals_once_settled(trial)
  loop {
    for hunter in hunters { reached[hunter] = now.lineup.courses[hunter].prey() }
    var settled = copy trial
    settled.settle(reached)
    hunters = instant.arrivals_once_settled(settled)
    if hunters.is_empty() { return reached }
  }
}

fn prey_by_hunter(trial: State, pursuits: [Pursuit]) -> List<Id?> {
  var prey: List<Id?> = List.filled(trial.runners.size, none)
  for pursuit in pursuits { prey[pursuit.hunter] = pursuit.prey }
  prey
}

// Whether this hunter would have to dash in from afar, from where it stands in the trial. One that
// has yet to switch to this prey always would.
fn is_afar(trial: State, one: Pursuit) -> Bool {
  trial.lineup.courses[one.hunter].prey() != one.prey
    or trial.gap(one.hunter, one.prey) > one.reach + afar_fraction * trial.terms.span
}

// Returns those of the trial's pursuits that would end in what's left of the instant, if nobody
// more were caught.
fn Instant.dead_heat(self, trial: State, pursuits: [Pursuit]) -> List<Pursuit> {
  end = max(@start + instant_fraction * @start, trial.time())
  altered = altered_by_changes(trial, pursuits, end)
  due = pursuits.filter(one => {
    one.is_due_in(end - trial.time()) or (altered.has(one.hunter) and not is_afar(trial, one))
  })

  // The present rate of gain misleads if a speed is about to change. It also does before a near
  // miss, but at even speeds that ends in a catch anyway.
  doubtful = due.filter(one => {
    altered.has(one.hunter) or (trial.terms.reach is none and not one.speeds.are_even())
  })

  if doubtful.is_empty() { return due }
  missing = @play_without_catches(trial, doubtful, altered, end)
  due.filter(one => not missing.has(one.hunter))
}

// Returns the hunters whose pursuit is altered by a change of speed before `end`, unless they are
// due to arrive first.
fn altered_by_changes(trial: State, pursuits: [Pursuit], end: F64) -> Set<Id> {
  if trial.lineup.next_change >= end { return Set() }
  var altered = Set<Id>(), changed = copy trial
  while changed.lineup.next_change < end {
    time = changed.lineup.next_change
    changed.take_speeds_of(time)
    after = pursuits_in(changed)
    for at, one in pursuits {
      if after[at] != one and not one.is_due_in(time - trial.time()) { altered.add(one.hunter) }
    }
  }

  altered
}

// Plays on with nobody caught, and returns the hunters in `pending` who haven't arrived by `end`.
fn Instant.play_without_catches(
  self,
  take trial: State,
  take pending: List<Pursuit>,
  altered: Set<Id>,
  end: F64,
) -> Set<Id> {
  for _ in 0..=@max_steps {
    pending.retain(one => trial.gap(one.hunter, one.prey) > one.reach)
    if pending.is_empty() or trial.time() >= end { return Set.of(pending.map(one => one.hunter)) }

    // Only the gaps that are still open shorten the step.
    var until = min(end, trial.lineup.next_change)
    for one in pending {
      until = min(until, trial.time() + steps.longest_step(trial, one.hunter))
    }

    step = runge_kutta.step(trial, until)
    trial.advance(step.velocities, step.until)

    // A reach that was sized for the old speeds could bring a catch forward by over an instant.
    if altered.is_empty() { continue }
    reaches = Map.of(pursuits_in(trial), one => (one.hunter, one.reach))
    for edit one in pending {
      if altered.has(one.hunter) { one.reach = reaches[one.hunter] }
    }
  }

  fail OutOfSteps {}
}

// Returns the hunters who arrive in the instant as its catches are settled, from a trial that's at
// its start. One that's afar only counts if it would also arrive with no change of speed.
fn Instant.arrivals_once_settled(self, trial: State) -> List<Id> {
  var arrivals = @play_with_catches(trial)
  if are_one_instant(@start, trial.lineup.next_change) {
    steady = @play_with_catches(trial.without_changes_after(@start))
    arrivals.retain((hunter, one) => not is_afar(trial, one) or steady.has(hunter))
  }

  arrivals.keys()
}

// Plays the instant through as the chase would, and returns each hunter's first pursuit to end.
fn Instant.play_with_catches(self, take trial: State) -> Map<Id, Pursuit> {
  time_limit = trial.terms.time_limit
  var arrivals = Map<Id, Pursuit>(), step_count = 0
  while are_one_instant(@start, trial.time()) {
    pursuits = pursuits_in(trial)
    if pursuits.all(one => arrivals.has(one.hunter)) { break }

    // Settling a catch mustn't rob those who are in a dead heat with it.
    arrived = pursuits.filter(one => one.has_arrived())
    if not arrived.is_empty() {
      for one in @dead_heat(trial, pursuits) {
        if not arrivals.has(one.hunter) { arrivals[one.hunter] = one }
      }

      trial.settle(prey_by_hunter(trial, arrived))
      continue
    }

    // The instant at time 0 has no length. Any other may run past the time limit.
    if trial.time() == 0.0 { break }
    if step_count >= @max_steps { fail OutOfSteps {} }
    limit = if trial.time() < time_limit { time_limit } else { F64.infinity() }
    step = steps.next_step(trial, pursuits, limit) else break
    trial.advance(step.velocities, step.until)
    step_count += 1
  }

  arrivals
}
