// Runs a scene from its start to its end, and records what happened.
import ./field { Field }
import ./packs { Packs }
import ./plane { Point, distance }
import ./scene { Id, Runner, Scene }
import ./steering { Lineup }
import ./trail { Trail, Waypoint }

// The default reach, as a fraction of the scene's span.
const fine_fraction = 1e-7

// Catches are in the same instant if they're apart by less than this fraction of the time so far.
// Otherwise rounding, or the reach, would put in order catches that are really a tie.
const instant_fraction = 1e-5

// How far a trail may stray from the steps, as a fraction of the span. It's well under a pixel.
const trail_fraction = 1e-4

// The default time limit is long enough for the slowest runner to cross the span this many times.
const default_crossings = 10.0

// One pack being reached, by one or more others.
pub data Catch {
  phase: Size,  // the phase that the catch ended
  time: F64,
  place: Point,
  prey: Id,            // the guide of the pack that was reached
  catchers: List<Id>,  // the guides of the packs that reached it
  caught: List<Id>,    // its members that hadn't been caught before
}

// A stretch of time with no catches in it.
pub data Phase { start: F64, lineup: Lineup }

pub type Ending = all_resting | last_catch | time_up | out_of_steps | too_fine

pub data Outcome {
  phases: List<Phase>,
  catches: List<Catch>,
  trails: List<Trail>,
  ending: Ending,
  end_time: F64,
}

pub fn Outcome.last_phase(self) -> read Phase { @phases[@phases.size - 1] }

type Chase {
  runners: List<Runner>,
  reach: F64,
  slack: F64,  // a distance that's too small to matter
  time_limit: F64,
  ends_at_last_catch: Bool,
  field: Field,
  trails: List<Trail>,
  phase: Phase,
  past_phases: List<Phase> = [],
  catches: List<Catch> = [],
  step_count: Int = 0,
}

pub fn run(scene: Scene, max_steps: Int) -> Outcome {
  var chase = Chase.new(scene)
  loop {
    if chase.proceed(max_steps) is some(ending) { return chase.outcome(ending) }
  }
}

fn Chase.new(scene: Scene) -> Chase {
  fine = fine_fraction * scene.span()
  reach = scene.reach else fine
  tolerance = trail_fraction * scene.span()
  Chase {
    runners: scene.runners,
    reach,
    slack: min(reach, fine),
    time_limit: scene.until else default_time_limit(scene),
    ends_at_last_catch: scene.until is none,
    field: Field.new(scene.runners),
    trails: scene.runners.map(
      runner => Trail.new(Waypoint { time: 0.0, place: runner.start }, tolerance)
    ),
    phase: Phase { start: 0.0, lineup: Lineup.new(scene.runners, Packs.new(scene.runners.size)) },
  }
}

fn default_time_limit(scene: Scene) -> F64 {
  movers = scene.runners.filter(runner => runner.habit is not :wait)
  slowest = movers.min_by(runner => runner.speed) else return 0.0
  default_crossings * scene.span() / slowest.speed
}

// Settles one instant's catches, or else takes one step. Returns the ending if there's no going on.
fn Chase.proceed(edit self, max_steps: Int) -> Ending? {
  if @phase.lineup.guides.any(guide => @prey_within(guide, @reach) is not none) {
    @settle()
    return none
  }

  if @phase.lineup.courses.all(course => course.habit is :wait) { return :all_resting }
  if @ends_at_last_catch and not @catches.is_empty() and not @phase.lineup.has_hunter() {
    return :last_catch
  }

  if @field.time >= @time_limit { return :time_up }
  if @step_count >= max_steps { return :out_of_steps }

  velocities = @phase.lineup.velocities(@field.places)
  until = min(@field.time + @step_length(velocities), @time_limit)
  if until <= @field.time or @has_unresolvable_gap() { return :too_fine }

  @field.advance(@runners, @mean_velocities(velocities, until - @field.time), until)
  for id, place in @field.places { @trails[id].add(Waypoint { time: until, place }) }
  @step_count += 1
  none
}

// Returns the pack that this guide's pack is trying to catch, if it's no further off than `range`.
fn Chase.prey_within(self, guide: Id, range: F64) -> Id? {
  prey = try @phase.lineup.courses[guide].prey()
  if distance(@field.places[guide], @field.places[prey]) <= range { prey } else { none }
}

// Whether a chaser's next steps would be lost in the rounding of its coordinates.
fn Chase.has_unresolvable_gap(self) -> Bool {
  @phase.lineup.guides.any(guide => {
    @prey_within(guide, 1000.0 * F64.epsilon() * @field.places[guide].max_abs_component())
      is not none
  })
}

// Returns, for each guide, the pack that it has reached or will within this instant.
fn Chase.reached_this_instant(self) -> List<Id?> {
  velocities = @phase.lineup.velocities(@field.places)
  instant = instant_fraction * @field.time
  var reached: List<Id?> = List.filled(@runners.size, none)
  for guide in @phase.lineup.guides {
    prey = @phase.lineup.courses[guide].prey() else continue
    about_to_close = max(@closing_speed(guide, prey, velocities), 0.0) * instant
    reached[guide] = @prey_within(guide, @reach + @slack + about_to_close)
  }

  reached
}

fn Chase.closing_speed(self, guide: Id, prey: Id, velocities: [Point]) -> F64 {
  (velocities[guide] - velocities[prey]).dot(
    plane.toward(@field.places[guide], @field.places[prey])
  )
}

fn Chase.settle(edit self) {
  lineup = @phase.lineup
  reached = @reached_this_instant()
  var packs = copy lineup.packs
  caught = packs.settle(reached)
  for prey in lineup.guides {
    if not reached.has(prey) { continue }
    @catches.push(Catch {
      phase: @past_phases.size,
      time: @field.time,
      place: @field.places[prey],
      prey,
      catchers: lineup.guides.filter(guide => reached[guide] == prey),
      caught: caught.filter(id => lineup.packs.guides[id] == prey),
    })
  }

  next = Phase { start: @field.time, lineup: Lineup.new(@runners, packs) }
  @past_phases.push(replace(edit @phase, next))
}

fn Chase.step_length(self, velocities: [Point]) -> F64 {
  var length = F64.infinity()
  for guide in @phase.lineup.guides {
    length = min(length, @phase.lineup.longest_step(guide, @field.places, velocities, @slack))
    length = min(length, @time_to_near_prey(guide, velocities))
  }

  length
}

// Returns how long this pack takes to get most of the way to its reach. A few such steps end just
// inside the reach, and none can pass through it.
fn Chase.time_to_near_prey(self, guide: Id, velocities: [Point]) -> F64 {
  prey = @phase.lineup.courses[guide].prey() else return F64.infinity()
  closing_speed = @closing_speed(guide, prey, velocities)
  if closing_speed <= 0.0 { return F64.infinity() }
  gap = distance(@field.places[guide], @field.places[prey])
  (0.75 * (gap - @reach) + @slack / 8.0) / closing_speed
}

// The classical Runge-Kutta method. Its result is a weighted mean of velocities that each keep to
// the runner's speed, so it does too.
fn Chase.mean_velocities(self, first: [Point], duration: F64) -> List<Point> {
  second = @velocities_after(first, duration / 2.0)
  third = @velocities_after(second, duration / 2.0)
  fourth = @velocities_after(third, duration)
  List.filled_by(first.size, id => (first[id] + 2.0 * (second[id] + third[id]) + fourth[id]) / 6.0)
}

fn Chase.velocities_after(self, velocities: [Point], duration: F64) -> List<Point> {
  places = List.filled_by(velocities.size, id => @field.places[id] + velocities[id] * duration)
  @phase.lineup.velocities(places)
}

fn Chase.outcome(self, ending: Ending) -> Outcome {
  Outcome {
    phases: @past_phases + [@phase],
    catches: @catches,
    trails: @trails,
    ending,
    end_time: @field.time,
  }
}
