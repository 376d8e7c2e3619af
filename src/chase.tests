import ./fixtures { outcome_of, relay }
import ./outcome { Catch }
import ./parse
import ./plane { distance, point }

test "a pursuer switches to the pack, which has slowed to its slowest member" {
  outcome = outcome_of(relay)
  [first, second] = outcome.catches else panic("there should be two catches")
  expect (first.catchers, first.caught) == ([1], [2])
  expect (second.catchers, second.caught) == ([0], [1])
  expect second.time.is_near(11.0, 1e-4) and distance(second.place, point(13.0, 0.0)) < 1e-4
  expect outcome.ending == :last_catch
}

pub data Progress { ending: Ending?, catches: List<Catch> }

// Holds everyone at their start until `time`, and then lets the chase proceed once with each of
// these limits on its steps.
pub fn proceed_from(text: Str, time: F64, step_limits: [Int]) -> List<Progress> {
  scene = parse.scene(text)
  var chase = Chase.new(scene)
  chase.state.advance(List.filled(scene.runners.size, Point.zero()), time)
  step_limits.map(max_steps => {
    ending = chase.proceed(max_steps)
    Progress { ending, catches: chase.history.catches }
  })
}
