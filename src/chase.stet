// Runs a scene from its start to its end, and records what happened.
import ./field { Field }
import ./outcome { Ending, History, Outcome }
import ./packs { Packs }
import ./plane { Point, distance }
import ./scene { Id, Runner, Scene }
import ./steering { Lineup }
import ./trail { Trail, Waypoint }

// The default reach, as a fraction of the scene's span.
const fine_fraction = 1e-7

// The default reach shrinks if it would bring a catch forward by more than this fraction of the
// time so far. It's well under an instant, so times and ties come out as they would for points.
const early_fraction = 1e-6

// The default reach for a chaser that's stuck at its target's heel. At equal speeds, one can stay
// there for ever, in steps no longer than the gap.
const heel_fraction = 1e-4

// A chaser has stalled if it's gaining at less than this fraction of the two runners' speeds.
const stall_fraction = 1e-3

// A target runs at its chaser's pace if their speeds are within this fraction of the chaser's.
const pace_fraction = 1e-3

// A chaser is getting there if it would close the gap within this fraction of the time so far.
const patience_fraction = 0.1

// Catches are in the same instant if they're apart by less than this fraction of the time so far.
// Otherwise rounding, or the reach, would put in order catches that are really a tie.
const instant_fraction = 1e-5

// A change of speed only brings a chaser into an instant from within this fraction of the span. One
// that's further off would join the pack from there, and its catch would be in the wrong place.
const spurt_fraction = 1e-4

// How far rounding may move a runner over a whole chase, as a fraction of the span.
const rounding_fraction = 1e-9

// How far the steps may put a runner off its curve, as a fraction of the ground that it has covered
// or of the span, whichever is less.
const drift_fraction = 5e-7

// A catch at the scene's own reach is late by about this fraction of the time so far.
const late_fraction = 1e-10

// A pack has swerved if its velocity in mid-step is off the mean of those at the step's ends by
// this fraction of its speed. On a smooth curve it's much nearer.
const swerve_fraction = 0.002

// How many times a step is halved to find a swerve. A sudden one shows in a step of any length.
const max_halvings = 6

// Time is crawling if a step is shorter than this fraction of the time so far.
const crawl_fraction = 1e-4

// How far a trail may stray from the steps, as a fraction of the span. It's well under a pixel.
const trail_fraction = 1e-4

// The same for a close-up, as a fraction of the least width that one can have.
const close_trail_fraction = 3e-5

// The default time limit is long enough for the slowest runner to cross the span this many times.
const default_crossings = 10.0

pub fn are_one_instant(time: F64, other: F64) -> Bool {
  time == other or (time - other).abs() < instant_fraction * max(time, other)
}

// The speeds of two packs. A hunter always runs at its top speed, but its prey may not.
type Speeds { hunter: F64, prey_top: F64, prey_now: F64 }

// Whether the hunter can't outrun its prey, and isn't being left behind either.
fn Speeds.are_even(self) -> Bool {
  @hunter <= @prey_top and (@prey_now - @hunter).abs() <= pace_fraction * @hunter
}

// `slack` is a part of the gap that's too small to matter. It's never more than the reach.
type Pursuit {
  hunter: Id,
  prey: Id,
  speeds: Speeds,
  gap: F64,
  closing_speed: F64,
  reach: F64,
  slack: F64,
}

fn Pursuit.has_arrived(self) -> Bool { @gap <= @reach }

// Whether the hunter would come within reach in this time, at its present rate of gain.
fn Pursuit.is_due_in(self, duration: F64) -> Bool {
  @gap <= @reach + max(@slack, @closing_speed * duration)
}

type Step { until: F64, velocities: List<Point>, has_swerve: Bool }

// A copy of the chase that's played ahead to judge an instant. Nothing of it is recorded.
type Trial { runners: List<Runner>, field: Field, lineup: Lineup }

fn Trial.advance(edit self, step: Step) {
  @field.advance(@runners, step.velocities, step.until)
  @lineup.update_speeds(@runners, step.until)
}

fn Trial.settle(edit self, reached: [Id?]) {
  var packs = copy @lineup.packs
  _ = packs.settle(reached)
  @lineup = Lineup.new(@runners, packs, @field.time)
}

type Chase {
  runners: List<Runner>,
  span: F64,
  reach: F64?,  // the scene's own
  slack: F64,   // a distance that's too small to matter
  rounding: F64,
  time_limit: F64,
  ends_at_last_catch: Bool,
  records_curves: Bool,  // which only the trails depend on
  field: Field,
  trails: List<Trail>,
  lineup: Lineup,  // the phase's packs, at their present speeds
  history: History,
  step_count: Int = 0,
}
  claim @history.suits(@runners)

  // Every step is taken with the packs and the speeds of its own time.
  claim identical(@lineup.packs, @history.phase.lineup.packs)
  claim @lineup.suits(@runners, @field.time)
  claim steering.are_steady(@runners, @field.time, @lineup.next_change)

pub fn run(scene: Scene, max_steps: Int) -> Outcome {
  claim every phase in result.phases { phase.lineup.suits(scene.runners, phase.start) }

  var chase = Chase.new(scene)
  loop {
    if chase.proceed(max_steps) is some(ending) {
      return chase.history.outcome(chase.trails, ending, chase.field.time)
    }
  }
}

fn Chase.new(scene: Scene) -> Chase {
  span = scene.span()
  fine = fine_fraction * span
  records_curves = scene.is_close_up()
  tolerance = if records_curves {
    close_trail_fraction * scene.least_width()
  } else {
    trail_fraction * span
  }

  history = History.new(scene.runners)
  Chase {
    runners: scene.runners,
    span,
    reach: scene.reach,
    slack: min(scene.reach else fine, fine),
    rounding: rounding_fraction * span,
    time_limit: scene.until else default_time_limit(scene),
    ends_at_last_catch: scene.until is none,
    records_curves,
    field: Field.new(scene.runners),
    trails: scene.runners.map(
      runner => Trail.new(Waypoint { time: 0.0, place: runner.start }, tolerance)
    ),
    lineup: history.phase.lineup,
    history,
  }
}

fn default_time_limit(scene: Scene) -> F64 {
  movers = scene.runners.filter(runner => runner.habit is not :wait)
  slowest = movers.map(runner => runner.lower_speed()).min() else return 0.0
  default_crossings * scene.span() / slowest
}

// Settles one instant's catches, or else takes one step. Returns the ending if there's no going on.
fn Chase.proceed(edit self, max_steps: Int) -> Ending? {
  velocities = @lineup.velocities(@field.places, @rounding)
  pursuits = @pursuits(@field, @lineup, velocities)
  if pursuits.any(pursuit => pursuit.has_arrived()) {
    reached = @reached_this_instant(pursuits, max_steps) else return :out_of_steps
    @history.settle(@runners, @field, reached)
    @lineup = @history.phase.lineup
    return none
  }

  if @lineup.courses.all(course => course.habit is :wait) { return :all_resting }
  if @ends_at_last_catch and not @history.catches.is_empty() and pursuits.is_empty() {
    return :last_catch
  }

  if @field.time >= @time_limit { return :time_up }
  if @step_count >= max_steps { return :out_of_steps }

  step = @next_step(@field, @lineup, velocities, pursuits, @time_limit) else return :too_fine
  until = step.until
  @field.advance(@runners, step.velocities, until)
  if @records_curves {
    record_curves(edit @trails, @field, velocities, @lineup.velocities(@field.places, @rounding))
  } else {
    record_places(edit @trails, @field)
  }

  @lineup.update_speeds(@runners, until)
  @step_count += 1
  none
}

// Extends the trails by the step that was just taken.
fn record_places(edit trails: List<Trail>, field: Field) {
  for id, place in field.places { trails[id].add(Waypoint { time: field.time, place }) }
}

// The same, with the velocities at which that step began and ended.
fn record_curves(edit trails: List<Trail>, field: Field, leaving: [Point], arriving: [Point]) {
  for id, place in field.places {
    trails[id].add_curve(Waypoint { time: field.time, place }, leaving[id], arriving[id])
  }
}

// Returns how each pack that's out to catch another is getting on.
fn Chase.pursuits(self, field: Field, lineup: Lineup, velocities: [Point]) -> List<Pursuit> {
  // By default, one that's faster than its prey, or clearly slower, has only the ordinary reach.
  claim every one in result {
    speed = lineup.courses[one.hunter].speed
    is_faster = speed > lineup.courses[one.prey].speed
    is_outrun = velocities[one.prey].length() - speed > 1e-3 * speed
    if @reach is none and (is_faster or is_outrun) { not (one.reach > 1e-7 * @span) }
  }

  courses = lineup.courses
  is_change = @reach is not none and @runners.any(runner => runner.steady_until(0.0) == field.time)
  lineup.guides.filter_map(hunter => {
    prey = try courses[hunter].prey()
    (from, to) = (field.places[hunter], field.places[prey])
    gap = distance(from, to)
    closing_speed = (velocities[hunter] - velocities[prey]).dot(plane.toward(from, to))
    speeds = Speeds {
      hunter: courses[hunter].speed,
      prey_top: courses[prey].speed,
      prey_now: velocities[prey].length(),
    }

    (reach, most_slack) = if @reach is some(stated) {
      (stated + @leeway(field, hunter, prey, is_change), @drift(field, hunter, prey))
    } else {
      default = @default_reach(field, hunter, speeds, gap, closing_speed)
      (default, default)
    }

    slack = min(@slack, most_slack)
    Pursuit { hunter, prey, speeds, gap, closing_speed, reach, slack }
  })
}

// Returns how far short of the scene's reach a hunter may be, and still make its catch. At the
// start, on switching, at the time limit and at a change of speed, one that's exactly at its reach
// on paper may get no nearer, so the arithmetic mustn't count against it.
fn Chase.leeway(self, field: Field, hunter: Id, prey: Id, is_change: Bool) -> F64 {
  is_new = field.time == @history.phase.start
    and not (@history.past_phases.last() is some(last)
      and last.lineup.courses[hunter].prey() == prey)
  if is_new or field.time == @time_limit { return @drift(field, hunter, prey) }
  if is_change { min(@slack, @rounding) } else { 0.0 }
}

// Returns by how much the gap between two runners may be off its value on paper.
fn Chase.drift(self, field: Field, one: Id, other: Id) -> F64 {
  drift = [one, other].sum(id => {
    ground = max(@runners[id].speed, @runners[id].speed_at(field.time)) * field.time
    drift_fraction * ground + resolution(field, id)
  })

  min(drift, drift_fraction * @span)
}

fn Chase.default_reach(
  self,
  field: Field,
  hunter: Id,
  speeds: Speeds,
  gap: F64,
  closing_speed: F64,
) -> F64 {
  is_stuck = speeds.are_even()
    and closing_speed < stall_fraction * (speeds.hunter + speeds.prey_top)
    and closing_speed * patience_fraction * field.time < gap
  if is_stuck { return heel_fraction * @span }

  // A faster hunter that's closing head-on may yet miss, and have to make up the rest from behind.
  var gain_rate = closing_speed
  if speeds.hunter > speeds.prey_top { gain_rate = min(gain_rate, speeds.hunter - speeds.prey_now) }
  last_gain = gain_rate * early_fraction * field.time
  min(fine_fraction * @span, max(last_gain, 10.0 * resolution(field, hunter)))
}

// Returns the gap below which a chaser's steps would be lost in the rounding of its coordinates.
fn resolution(field: Field, hunter: Id) -> F64 {
  1000.0 * F64.epsilon() * field.places[hunter].max_abs_component()
}

// Returns, for each guide, the pack that it has reached or will within this instant. Returns none
// if it takes too many steps to tell, as do the functions that it calls.
fn Chase.reached_this_instant(self, pursuits: [Pursuit], max_steps: Int) -> List<Id?>? {
  trial = @trial(@lineup.packs, @time_limit)
  var reached = @prey_by_hunter(try @dead_heat(trial, pursuits, max_steps))
  if @reach is not none { return reached }

  // Others may reach a pack that their target joins in this instant. All of those packs then form
  // at the instant's start, which can bring yet more into it.
  var sharers = try @sharers(trial, max_steps)
  loop {
    for hunter in sharers { reached[hunter] = @lineup.courses[hunter].prey() }
    var settled = copy trial
    settled.settle(reached)
    sharers = try @sharers(settled, max_steps)
    if sharers.is_empty() { return reached }
  }
}

fn Chase.prey_by_hunter(self, pursuits: [Pursuit]) -> List<Id?> {
  var prey: List<Id?> = List.filled(@runners.size, none)
  for pursuit in pursuits { prey[pursuit.hunter] = pursuit.prey }
  prey
}

// Starts a trial from here with these packs, in which no speed changes after `last_change`.
fn Chase.trial(self, packs: Packs, last_change: F64) -> Trial {
  runners = @runners.map(runner => runner.without_change_after(last_change))
  Trial { lineup: Lineup.new(runners, packs, @field.time), runners, field: @field }
}

// Returns the hunters who'd make a catch within this instant, except for a dash from afar. That's
// one who starts far from the pack that it reaches, and only gets there by a change of speed.
fn Chase.sharers(self, trial: Trial, max_steps: Int) -> List<Id>? {
  arrivals = try @play_instant(trial, max_steps)
  if not are_one_instant(@field.time, trial.lineup.next_change) {
    return arrivals.map(one => one.hunter)
  }

  steady = try @play_instant(@trial(trial.lineup.packs, @field.time), max_steps)
  arrivals.filter_map(one => {
    gap = distance(@field.places[one.hunter], @field.places[one.prey])
    is_near = trial.lineup.courses[one.hunter].prey() == one.prey
      and gap <= one.reach + spurt_fraction * @span
    if is_near or steady.any(other => other.hunter == one.hunter) { one.hunter } else { none }
  })
}

// Plays this instant through, settling each catch as it comes, and returns the pursuits that end in
// it. The steps are the very ones that the chase would take, so that can't go on to find a catch
// that this has missed.
fn Chase.play_instant(self, take trial: Trial, max_steps: Int) -> List<Pursuit>? {
  var arrivals = Map<Id, Pursuit>(), step_count = 0
  while are_one_instant(@field.time, trial.field.time) {
    velocities = trial.lineup.velocities(trial.field.places, @rounding)
    pursuits = @pursuits(trial.field, trial.lineup, velocities)
    if pursuits.all(one => arrivals.has(one.hunter)) { break }

    arrived = pursuits.filter(one => one.has_arrived())
    if not arrived.is_empty() {
      for one in try @dead_heat(trial, pursuits, max_steps) {
        if not arrivals.has(one.hunter) { arrivals[one.hunter] = one }
      }

      trial.settle(@prey_by_hunter(arrived))
      continue
    }

    // The instant at time 0 has no length. Any other may run past the time limit.
    if trial.field.time == 0.0 { break }
    if step_count >= max_steps { return none }
    limit = if trial.field.time < @time_limit { @time_limit } else { F64.infinity() }
    step = @next_step(trial.field, trial.lineup, velocities, pursuits, limit) else break
    trial.advance(step)
    step_count += 1
  }

  arrivals.values()
}

// Returns those of these pursuits that would end within what's left of this instant, if nobody more
// were caught.
fn Chase.dead_heat(self, trial: Trial, pursuits: [Pursuit], max_steps: Int) -> List<Pursuit>? {
  deadline = max(@field.time + instant_fraction * @field.time, trial.field.time)
  upset = @upset_by_changes(trial, pursuits, deadline)
  due = pursuits.filter(pursuit => {
    pursuit.is_due_in(deadline - trial.field.time)
      or (upset.has(pursuit.hunter) and pursuit.gap <= pursuit.reach + spurt_fraction * @span)
  })

  // A gap closes just as fast before a near miss. At even speeds that ends in a catch anyway.
  doubtful = due.filter(pursuit => {
    upset.has(pursuit.hunter) or (@reach is none and not pursuit.speeds.are_even())
  })

  misses = try @misses(trial, doubtful, upset, deadline, max_steps)
  due.filter(pursuit => not misses.any(miss => miss.hunter == pursuit.hunter))
}

// Returns the hunters whose pursuit is altered by a change of speed before `deadline`, unless they
// are due to arrive first.
fn Chase.upset_by_changes(self, trial: Trial, pursuits: [Pursuit], deadline: F64) -> Set<Id> {
  field = trial.field
  var upset = Set<Id>(), time = trial.lineup.next_change
  while time < deadline {
    lineup = Lineup.new(trial.runners, trial.lineup.packs, time)
    altered = @pursuits(field, lineup, lineup.velocities(field.places, @rounding))
    for at, one in pursuits {
      if altered[at] != one and not one.is_due_in(time - field.time) { upset.add(one.hunter) }
    }

    time = lineup.next_change
  }

  upset
}

// Plays the chase on with nobody caught, and returns those of these pursuits that haven't come
// within reach by `deadline`.
fn Chase.misses(
  self,
  take trial: Trial,
  take pursuits: List<Pursuit>,
  upset: Set<Id>,
  deadline: F64,
  max_steps: Int,
) -> List<Pursuit>? {
  for _ in 0..=max_steps {
    Trial { field, lineup, .. } = trial
    pursuits.retain(one => distance(field.places[one.hunter], field.places[one.prey]) > one.reach)
    if pursuits.is_empty() or field.time >= deadline { return pursuits }

    // Only these gaps shorten the step, since one that has closed would bring time to a stop.
    velocities = lineup.velocities(field.places, @rounding)
    var until = min(deadline, lineup.next_change)
    for one in pursuits {
      length = lineup.longest_step(one.hunter, field.places, velocities, @slack)
      until = min(until, field.time + length)
    }

    step = @step(field, lineup, velocities, until)
    trial.advance(step)
    if not upset.is_empty() {
      @resize_reaches(edit pursuits, upset, trial.field, trial.lineup)
    }
  }

  none
}

// A reach that was sized for the old speeds could bring a catch forward by more than an instant.
fn Chase.resize_reaches(
  self,
  edit pursuits: List<Pursuit>,
  upset: Set<Id>,
  field: Field,
  lineup: Lineup,
) {
  present = @pursuits(field, lineup, lineup.velocities(field.places, @rounding))
  reaches = Map.of(present, one => (one.hunter, one.reach))
  for edit one in pursuits {
    if upset.has(one.hunter) { one.reach = reaches[one.hunter] }
  }
}

// Returns a step that ends by `limit`, or none if a gap is too small for the arithmetic.
fn Chase.next_step(
  self,
  field: Field,
  lineup: Lineup,
  velocities: [Point],
  pursuits: [Pursuit],
  limit: F64,
) -> Step? {
  claim if result is some(step) { not (step.until <= field.time) }

  until = min(field.time + @step_length(field, lineup, velocities, pursuits), limit)
  var step = @step(field, lineup, velocities, until)

  // One who aims ahead or cuts off swerves at the moment when it gains or loses its chance to meet
  // its target, and one who keeps a distance does when it begins to ease off. A whole step across
  // that moment would put it off its curve.
  for _ in 0..max_halvings {
    if not step.has_swerve { break }
    step = @step(field, lineup, velocities, (field.time + step.until) / 2.0)
  }

  // This comes last, so that the steps before a change are just those of a chase without it.
  if step.until > lineup.next_change { step = @step(field, lineup, velocities, lineup.next_change) }

  is_unresolvable = pursuits.any(pursuit => pursuit.gap < resolution(field, pursuit.hunter))
  if step.until <= field.time or is_unresolvable { none } else { step }
}

fn Chase.step_length(
  self,
  field: Field,
  lineup: Lineup,
  velocities: [Point],
  pursuits: [Pursuit],
) -> F64 {
  var length = F64.infinity(), careful = F64.infinity(), shadowed = List<Id>()
  for guide in lineup.guides {
    longest = lineup.longest_step(guide, field.places, velocities, @slack)
    if longest < crawl_fraction * field.time
        and lineup.is_shadowed(guide, field.places, velocities) {
      shadowed.push(guide)
      careful = min(careful, longest)
    } else {
      length = min(length, longest)
    }
  }

  for pursuit in pursuits {
    if pursuit.closing_speed <= 0.0 { continue }
    length = min(length, @largest_gain(field, pursuit) / pursuit.closing_speed)
  }

  // One that can't shake off its target may keep a tiny gap for ever, which would stop time.
  while length > careful {
    length = min(length, field.time)
    step = @step(field, lineup, velocities, field.time + length)
    if shadowed.all(guide => can_ignore_gap(field, lineup, guide, velocities[guide], step)) {
      break
    }

    length = max(length / 4.0, careful)
  }

  length
}

// Whether shorter steps would follow this pack no better than `step` does. That's so if it holds
// its `first` velocity, or ends all but on top of its target.
fn can_ignore_gap(field: Field, lineup: Lineup, guide: Id, first: Point, step: Step) -> Bool {
  course = lineup.courses[guide]
  if distance(step.velocities[guide], first) <= 1e-12 * course.speed { return true }

  target = course.target() else panic("a shadowed pack has a target")
  (place, duration) = (field.places[guide], step.until - field.time)
  (move, target_move) = (step.velocities[guide] * duration, step.velocities[target] * duration)
  distance(place + move, field.places[target] + target_move) <= steering.finest_gap(place)
}

// In one step, a chaser only goes most of the way to its reach. A few such steps end just inside
// the reach, and none can pass through it.
fn Chase.largest_gain(self, field: Field, pursuit: Pursuit) -> F64 {
  left = pursuit.gap - pursuit.reach
  if @reach is none { return 0.75 * left + pursuit.slack / 8.0 }

  // The scene's own reach is met almost exactly. If the catch were any later, one who switches at
  // it could have left its own reach by then.
  share = if left < 1e-6 * pursuit.reach { 1.0 } else { 0.75 }
  last_digits =
    16.0 * F64.epsilon() * (field.places[pursuit.hunter].max_abs_component() + pursuit.gap)
  hair = min(pursuit.closing_speed * late_fraction * field.time, pursuit.slack / 8.0)
  share * left + hair + last_digits
}

// The classical Runge-Kutta method. Its result is a weighted mean of velocities that each keep to
// the runner's speed, so it does too.
fn Chase.step(self, field: Field, lineup: Lineup, first: [Point], until: F64) -> Step {
  duration = until - field.time
  second = @velocities_after(field, lineup, first, duration / 2.0)
  third = @velocities_after(field, lineup, second, duration / 2.0)
  fourth = @velocities_after(field, lineup, third, duration)
  velocities = List.filled_by(first.size, id => {
    (first[id] + 2.0 * (second[id] + third[id]) + fourth[id]) / 6.0
  })

  has_swerve = lineup.guides.any(id => {
    course = lineup.courses[id]
    course.habit is :watch(_, tactic)
      and tactic.anticipates()
      and distance(first[id] + fourth[id], second[id] + third[id]) / 2.0
        > swerve_fraction * course.speed
  })

  // Only rounding decides when a runner gets on or off its target, so no halving would find that.
  is_rounding = has_swerve and lineup.guides.any(id => {
    first[id] != fourth[id]
      and lineup.courses[id].habit is :watch(target, tactic)
      and not tactic.catches()
      and distance(field.places[id], field.places[target]) <= steering.finest_gap(field.places[id])
  })

  Step { until, velocities, has_swerve: has_swerve and not is_rounding }
}

fn Chase.velocities_after(
  self,
  field: Field,
  lineup: Lineup,
  velocities: [Point],
  duration: F64,
) -> List<Point> {
  places = List.filled_by(velocities.size, id => field.places[id] + velocities[id] * duration)
  lineup.velocities(places, @rounding)
}
