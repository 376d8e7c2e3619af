// Rule 4 in NOTES.md: nobody runs faster than their speed for that time, alone or in a pack.
import ../chase
import ../drawn { Shape }
import ../fixtures { outcome_of }
import ../generated { Entry, lines_for, runnable }
import ../plane { distance }

test "nobody speeds, or jumps at a catch" (entries: [Entry; 5]) {
  set_time_limit(120s)
  scene = runnable(lines_for(entries)) else return
  outcome = chase.run(scene, drawn.max_steps)
  for id, trail in outcome.trails {
    for at in 1..trail.waypoints.size {
      (from, to) = (trail.waypoints[at - 1], trail.waypoints[at])
      expect distance(from.place, to.place)
        <= F64(entries[id].speed) * (to.time - from.time) * (1.0 + 1e-12)
    }
  }
}

test "nobody ever runs faster than their speed for that time" {
  set_time_limit(120s)
  scene = drawn.scene_with_changes(each(Shape.all), each(0..40))
  for id, trail in chase.run(scene, drawn.max_steps).trails {
    change = scene.runners[id].change else continue
    for at in 1..trail.waypoints.size {
      (from, to) = (trail.waypoints[at - 1], trail.waypoints[at])
      turn = change.time.clamp(from.time, to.time)
      allowed = scene.runners[id].speed * (turn - from.time) + change.speed * (to.time - turn)
      expect (to.place - from.place).length() <= allowed * (1.0 + 1e-12)
    }
  }
}

test "a pack runs at the speed of whoever is its slowest member at the time" {
  // The pack runs at 2 until time 1, at the dog's 3 until time 2, and then at the dog's 0.5.
  outcome = outcome_of("""
    Cart: at 0,0 speed 2 then 9 after 1 heads 0
    Dog: at 0,0 speed 3 then 0.5 after 2 chases Cart
    until 4
    """)
  expect outcome.trails.all(trail => trail.latest().place.x.is_near(6.0, 1e-12))
}
