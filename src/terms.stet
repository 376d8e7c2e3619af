// What a scene fixes for the whole of its chase.
import ./scene { Scene }

// The ordinary default reach, as a fraction of the scene's span.
const ordinary_fraction = 1e-7

// The default time limit is long enough for the slowest runner to cross the span this many times.
const default_crossings = 10.0

pub data Terms {
  span: F64,
  reach: F64?,  // the scene's own
  time_limit: F64,
  change_times: List<F64>,  // of all its changes of speed
}

pub fn Terms.new(scene: Scene) -> Terms {
  Terms {
    span: scene.span(),
    reach: scene.reach,
    time_limit: scene.until else default_time_limit(scene),
    change_times: scene.runners
      .map(runner => runner.steady_until(0.0))
      .filter(time => time < F64.infinity()),
  }
}

fn default_time_limit(scene: Scene) -> F64 {
  movers = scene.runners.filter(runner => runner.habit is not :wait)
  slowest = movers.map(runner => runner.lower_speed()).min() else return 0.0
  default_crossings * scene.span() / slowest
}

// Returns the most that the default reach can be, unless a chaser is stuck at its target's heel.
pub fn Terms.ordinary_reach(self) -> F64 { ordinary_fraction * @span }
