// Runs a scene from its start to its end, and records what happened.
import ./field { Field }
import ./instant
import ./outcome { Ending, History, Outcome }
import ./plane { Point }
import ./reach
import ./scene { Scene }
import ./shot { Framing }
import ./state { State }
import ./steering
import ./steps
import ./terms { Terms }
import ./trail { Trail, Waypoint }

type Chase {
  state: State,
  history: History,
  trails: List<Trail>,
  ends_at_last_catch: Bool,
  records_curves: Bool,  // which only the trails depend on
  step_count: Int = 0,
}
  claim @history.suits(@state.runners)

  // Every step is taken with the packs and the speeds of its own time.
  claim identical(@state.lineup.packs, @history.phase.lineup.packs)
  claim @state.lineup.suits(@state.runners, @state.field.time)
  claim steering.are_steady(@state.runners, @state.field.time, @state.lineup.next_change)

pub fn run(scene: Scene, max_steps: Int) -> Outcome {
  claim every phase in result.phases { phase.lineup.suits(scene.runners, phase.start) }

  var chase = Chase.new(scene)
  loop {
    if chase.proceed(max_steps) is some(ending) {
      return chase.history.outcome(chase.trails, ending, chase.state.time())
    }
  }
}

fn Chase.new(scene: Scene) -> Chase {
  framing = Framing.of(scene)
  tolerance = framing.recording_tolerance(scene)
  history = History.new(scene.runners)
  Chase {
    state: State.new(Terms.new(scene), scene.runners, history.phase.lineup),
    history,
    trails: scene.runners.map(
      runner => Trail.new(Waypoint { time: 0.0, place: runner.start }, tolerance)
    ),
    ends_at_last_catch: scene.until is none,
    records_curves: framing.records_curves,
  }
}

// Settles one round of catches, or else takes one step. Returns the ending if there's no going on.
fn Chase.proceed(edit self, max_steps: Int) -> Ending? {
  pursuits = reach.pursuits_in(@state)
  if pursuits.any(pursuit => pursuit.has_arrived()) {
    reached = instant.judge(@state, pursuits, max_steps) catch _ { return :out_of_steps }
    @history.settle(@state.runners, @state.field, reached)
    @state.regroup(@history.phase.lineup)
    return none
  }

  if @state.lineup.courses.all(course => course.habit is :wait) { return :all_resting }
  if @ends_at_last_catch and not @history.catches.is_empty() and pursuits.is_empty() {
    return :last_catch
  }

  if @state.time() >= @state.terms.time_limit { return :time_up }
  if @step_count >= max_steps { return :out_of_steps }

  step = steps.next_step(@state, pursuits, @state.terms.time_limit) else return :too_fine
  leaving = @state.move(step.velocities, step.until)
  if @records_curves {
    record_curves(edit @trails, @state.field, leaving, @state.velocities)
  } else {
    record_places(edit @trails, @state.field)
  }

  @state.take_speeds_of(step.until)
  @step_count += 1
  none
}

// Extends the trails by the step that was just taken.
fn record_places(edit trails: List<Trail>, field: Field) {
  for id, place in field.places { trails[id].add(Waypoint { time: field.time, place }) }
}

// The same, with the velocities at which that step began and ended.
fn record_curves(edit trails: List<Trail>, field: Field, leaving: [Point], arriving: [Point]) {
  for id, place in field.places {
    trails[id].add_curve(Waypoint { time: field.time, place }, leaving[id], arriving[id])
  }
}
