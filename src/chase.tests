// Lets the tests in rules/ reach into a chase.
import ./outcome { Catch }
import ./parse

pub data Progress { ending: Ending?, catches: List<Catch> }

// Holds everyone at their start until `time`, and then lets the chase proceed once with each of
// these limits on its steps.
pub fn proceed_from(text: Str, time: F64, step_limits: [Int]) -> List<Progress> {
  scene = parse.scene(text)
  var chase = Chase.new(scene)
  chase.state.advance(List.filled(scene.runners.size, Point.zero()), time)
  step_limits.map(max_steps => {
    ending = chase.proceed(max_steps)
    Progress { ending, catches: chase.history.catches }
  })
}
