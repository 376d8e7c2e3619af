// Works out one step, by the classical Runge-Kutta method.
import ./plane { Point, distance }
import ./scene { Id }
import ./state { State }

// `velocities` are the means over the step. The others are the method's samples after the first,
// which is the state's own velocities: two in mid-step and one at the end.
pub type Step {
  pub readonly until: F64,
  pub readonly velocities: List<Point>,
  second: List<Point>,
  third: List<Point>,
  pub readonly last: List<Point>,
}

// Each velocity is a weighted mean of samples that keep to the runner's speed, so it does too.
pub fn step(state: State, until: F64) -> Step {
  (first, duration) = (state.velocities, until - state.time())
  var places = copy state.field.places
  second = sample(state, edit places, first, duration / 2.0)
  third = sample(state, edit places, second, duration / 2.0)
  last = sample(state, edit places, third, duration)
  velocities = List.filled_by(first.size, id => {
    (first[id] + 2.0 * (second[id] + third[id]) + last[id]) / 6.0
  })

  Step { until, velocities, second, third, last }
}

// Returns everyone's velocity after running at these for a time. `places` is room to work in.
fn sample(state: State, edit places: [Point], velocities: [Point], duration: F64) -> List<Point> {
  for id, edit place in places { place = state.place(id) + velocities[id] * duration }
  state.velocities_at(places)
}

// Returns how far a runner's velocity in mid-step is from the mean of those at the step's ends.
pub fn Step.unevenness(self, start: State, id: Id) -> F64 {
  distance(start.velocities[id] + @last[id], @second[id] + @third[id]) / 2.0
}
