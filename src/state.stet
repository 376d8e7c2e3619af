// A chase at one moment, with all that's needed to play it on and none of its record.
//
// The real chase has one State, and a trial is a copy that's played ahead and thrown away. Code
// that's given a State reads nothing else, so it works the same on either.
import ./allowances
import ./field { Field }
import ./plane { Point, distance }
import ./scene { Id, Runner }
import ./steering { Lineup }
import ./terms { Terms }

pub type State {
  pub readonly terms: Terms,
  pub readonly runners: List<Runner>,
  pub readonly field: Field,
  pub readonly lineup: Lineup,
  pub readonly velocities: List<Point>,

  // When the latest round of catches came, and whom each runner was out to catch before it.
  round_time: F64 = 0.0,
  former_prey: List<Id?>,
}
  // The velocities are never out of date.
  claim identical(@velocities, steered(@terms, @lineup, @field.places))

fn steered(terms: Terms, lineup: Lineup, places: [Point]) -> List<Point> {
  lineup.velocities(places, allowances.rounding_error(terms))
}

pub fn State.new(terms: Terms, runners: [Runner], lineup: Lineup) -> State {
  field = Field.new(runners)
  velocities = steered(terms, lineup, field.places)
  State { terms, runners, field, lineup, velocities, former_prey: List.filled(runners.size, none) }
}

pub fn State.time(self) -> F64 { @field.time }

pub fn State.place(self, id: Id) -> Point { @field.places[id] }

pub fn State.gap(self, one: Id, other: Id) -> F64 { distance(@place(one), @place(other)) }

// Whether the hunter has taken up this prey at this very moment, at the start or by switching.
pub fn State.is_new_pursuit(self, hunter: Id, prey: Id) -> Bool {
  @time() == @round_time and @former_prey[hunter] != prey
}

// Returns everyone's velocity if they stood at these places.
pub fn State.velocities_at(self, places: [Point]) -> List<Point> {
  steered(@terms, @lineup, places)
}

// Takes one step, at these mean velocities.
pub fn State.advance(edit self, velocities: [Point], until: F64) {
  _ = @move(velocities, until)
  @take_speeds_of(until)
}

// The same, but a change of speed at the step's end is left to `take_speeds_of`. Returns the
// velocities with which the step began.
pub fn State.move(edit self, velocities: [Point], until: F64) -> List<Point> {
  @field.advance(@runners, velocities, until)
  arriving = steered(@terms, @lineup, @field.places)
  replace(edit @velocities, arriving)
}

// Gives everyone the speeds of a time that isn't past, and moves nobody.
pub fn State.take_speeds_of(edit self, time: F64) {
  claim identical(@lineup.packs, old @lineup.packs)

  is_steady = time < @lineup.next_change
  @lineup.update_speeds(@runners, time)
  if not is_steady { @velocities = steered(@terms, @lineup, @field.places) }
}

// Goes on with the lineup that a round of catches has made.
pub fn State.regroup(edit self, take lineup: Lineup) {
  @former_prey = @lineup.courses.map(course => course.prey())
  @round_time = @time()
  @lineup = lineup
  @velocities = steered(@terms, @lineup, @field.places)
}

// Settles a trial's round of catches, of which no record is kept.
pub fn State.settle(edit self, reached: [Id?]) {
  var packs = copy @lineup.packs
  _ = packs.settle(reached)
  @regroup(Lineup.new(@runners, packs, @time()))
}

// Returns a trial in which no speed changes after this time, which isn't past.
pub fn State.without_changes_after(self, time: F64) -> State {
  runners = @runners.map(runner => runner.without_change_after(time))
  lineup = Lineup.new(runners, @lineup.packs, @time())
  State { ..self, runners, lineup, velocities: steered(@terms, lineup, @field.places) }
}
