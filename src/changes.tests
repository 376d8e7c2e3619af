// Changes of speed, and rule 10 in NOTES.md.
import ./chase
import ./drawn { Shape }
import ./fixtures { outcome_of }
import ./outcome { Ending }
import ./scene { Change }

test "a speed changes at the very time that's written" {
  (first, second) = (each(1e-9, 3.0, 1e9), each(1e-9, 3.0, 1e9))
  time = each(1e-8, 0.1, 7.0, 1e8)
  end = time * each(0.5, 1.0 - 1e-12, 1.0, 1.0 + 1e-12, 2.0)
  outcome = outcome_of("A: at 0,0 speed {first} then {second} after {time} heads 0\nuntil {end}")
  ground = first * min(end, time) + second * max(end - time, 0.0)
  expect outcome.trails[0].latest().place.x.is_near(ground, 1e-13 * ground)
}

test "until a change, the catches and trails are exactly those of the chase without it" {
  set_time_limit(120s)
  seed = each(0..60)
  var scene = drawn.scene_with_changes(each(Shape.all), seed)
  changed = chase.run(scene, drawn.max_steps)
  change = scene.runners[seed % 6].change.take() else return
  steady = chase.run(scene, drawn.max_steps)
  expect changed.catches.filter(one => one.time < change.time)
    == steady.catches.filter(one => one.time < change.time)

  // The last step before the change is only kept as a waypoint if the trail turns after it.
  for id, trail in steady.trails {
    earlier = trail.waypoints.count(waypoint => waypoint.time < change.time) - 1
    expect changed.trails[id].waypoints[..earlier] == trail.waypoints[..earlier]
  }
}

test "a change to the same speed, or after the end, changes nothing" {
  set_time_limit(120s)
  var scene = drawn.scene(each(Shape.all), each(0..20))
  steady = chase.run(scene, drawn.max_steps)
  for id, edit runner in scene.runners {
    runner.change = if id % 2 == 0 {
      Change { speed: runner.speed, time: 0.7 }
    } else {
      Change { speed: 9.0, time: steady.end_time + 1e-3 }
    }
  }

  expect chase.run(scene, drawn.max_steps).trails == steady.trails
}

test "nobody ever runs faster than their speed for that time" {
  set_time_limit(120s)
  scene = drawn.scene_with_changes(each(Shape.all), each(0..40))
  for id, trail in chase.run(scene, drawn.max_steps).trails {
    change = scene.runners[id].change else continue
    for at in 1..trail.waypoints.size {
      (from, to) = (trail.waypoints[at - 1], trail.waypoints[at])
      turn = change.time.clamp(from.time, to.time)
      allowed = scene.runners[id].speed * (turn - from.time) + change.speed * (to.time - turn)
      expect (to.place - from.place).length() <= allowed * (1.0 + 1e-12)
    }
  }
}

test "a cheetah has to start no further off than it gains before it tires" {
  (lead, catch_count) = each((7.0, 1), (7.99999, 1), (8.0, 1), (8.00001, 0), (9.0, 0))
  outcome = outcome_of("""
    Gazelle: at {lead},0 speed 2 heads 0
    Cheetah: at 0,0 speed 4 then 1 after 4 chases Gazelle
    """)
  expect outcome.catches.size == catch_count
  expect outcome.catches.all(one => one.time.is_near(lead / 2.0, 1e-6))
}

test "a cheetah that comes to the scene's reach just as it tires has made its catch" {
  (reach, time) = (each(0.1, 0.5, 2.0), each(0.25, 1.5, 4.0))
  (shortfall, catch_count) = each((0.0, 1), (1e-7, 0))
  outcome = outcome_of("""
    Gazelle: at {2.0 * time + reach + shortfall},0 speed 2 heads 0
    Cheetah: at 0,0 speed 4 then 1 after {time} chases Gazelle
    reach {reach}
    until 5
    """)
  expect outcome.catches.map(one => one.time) == List.filled(catch_count, time)
}

test "a pack runs at the speed of whoever is its slowest member at the time" {
  // The pack runs at 2 until time 1, at the dog's 3 until time 2, and then at the dog's 0.5.
  outcome = outcome_of("""
    Cart: at 0,0 speed 2 then 9 after 1 heads 0
    Dog: at 0,0 speed 3 then 0.5 after 2 chases Cart
    until 4
    """)
  expect outcome.trails.all(trail => trail.latest().place.x.is_near(6.0, 1e-12))
}

test "a change that's still to come doesn't put off any ending" {
  (habit, ending) = each(("heads 0", Ending.last_catch), ("flees Dog", :all_resting))
  outcome = outcome_of("""
    Cart: at 1,0 speed 1 then 9 after 5 {habit}
    Dog: at 0,0 speed 2 chases Cart
    """)
  expect outcome.ending == ending and outcome.end_time.is_near(1.0, 1e-6)
}

test "the default time counts a lower speed that comes first, second or never, but no waiter's" {
  speeds = each("2 then 5 after 1", "5 then 2 after 1", "5 then 2 after 1000")
  text = "A: at 0,0 speed {speeds} heads 0\nB: at 3,0 speed 1 then 0.1 after 1 waits"
  expect outcome_of(text).end_time == 15.0
}

test "a dash that's too quick for the clock ends as unfinished, unless the reach is larger" {
  speeds = each("1 then 1e9 after 4", "1e-9 then 1 after 1e9")
  text = "Dog: at 0,0 speed {speeds} chases Bone\nBone: at 6,0 waits"
  expect outcome_of(text).ending == :too_fine
  expect outcome_of("{text}\nreach 0.001").catches.size == 1
}
