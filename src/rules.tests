// Tries the rules in NOTES.md on whole chases.
import random
import ./chase
import ./drawn
import ./fixtures { dogs, outcome_of, ring }
import ./generated { Entry, lines_for, runnable }
import ./plane { distance }

test "nobody is caught twice, speeds, jumps or leaves its pack" (entries: [Entry; 5]) {
  set_time_limit(120s)
  scene = runnable(lines_for(entries)) else return
  outcome = chase.run(scene, drawn.max_steps)
  caught = outcome.catches.flat_map(one => one.caught)
  expect Set.of(caught).size == caught.size

  for id, trail in outcome.trails {
    for at in 1..trail.waypoints.size {
      (from, to) = (trail.waypoints[at - 1], trail.waypoints[at])
      expect distance(from.place, to.place)
        <= F64(entries[id].speed) * (to.time - from.time) * (1.0 + 1e-12)
    }
  }

  for one in outcome.catches {
    for catcher in one.catchers {
      expect distance(outcome.trails[catcher].place_at(one.time), one.place) < 2e-3
      expect distance(
        outcome.trails[catcher].latest().place,
        outcome.trails[one.prey].latest().place,
      ) < 1e-3
    }
  }
}

test "an untidy ring of equal dogs always ends as one pack" {
  set_time_limit(120s)
  var rng = random.new(each(0..40))
  text = ring(dogs(5), _ => "{10.0 * rng.float()},{10.0 * rng.float()} speed 1")
  expect outcome_of("{text}\nuntil 1000").ending == :all_resting
}
