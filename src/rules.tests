// Tries the rules in NOTES.md on whole chases.
import ./chase
import ./drawn
import ./generated { Entry, lines_for, runnable }
import ./plane { distance }

test "nobody is caught twice, speeds, jumps or leaves its pack" (entries: [Entry; 5]) {
  set_time_limit(120s)
  scene = runnable(lines_for(entries)) else return
  outcome = chase.run(scene, drawn.max_steps)
  caught = outcome.catches.flat_map(one => one.caught)
  expect Set.of(caught).size == caught.size

  for id, trail in outcome.trails {
    for at in 1..trail.waypoints.size {
      (from, to) = (trail.waypoints[at - 1], trail.waypoints[at])
      expect distance(from.place, to.place)
        <= F64(entries[id].speed) * (to.time - from.time) * (1.0 + 1e-12)
    }
  }

  for one in outcome.catches {
    for catcher in one.catchers {
      expect distance(outcome.trails[catcher].place_at(one.time), one.place) < 2e-3
      expect distance(
        outcome.trails[catcher].latest().place,
        outcome.trails[one.prey].latest().place,
      ) < 1e-3
    }
  }
}
