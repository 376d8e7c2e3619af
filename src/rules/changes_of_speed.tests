// Rule 10 in NOTES.md: a speed changes at the very time that's written, and nobody foresees it.
import server/scenarios
import ../chase
import ../drawn { Shape }
import ../fixtures { outcome_of }
import ../main { expect_table }
import ../scene { Change }

test "a speed changes at the very time that's written" {
  (first, second) = (each(1e-9, 3.0, 1e9), each(1e-9, 3.0, 1e9))
  time = each(1e-8, 0.1, 7.0, 1e8)
  end = time * each(0.5, 1.0 - 1e-12, 1.0, 1.0 + 1e-12, 2.0)
  outcome = outcome_of("A: at 0,0 speed {first} then {second} after {time} heads 0\nuntil {end}")
  ground = first * min(end, time) + second * max(end - time, 0.0)
  expect outcome.trails[0].latest().place.x.is_near(ground, 1e-13 * ground)
}

test "until a change, the catches and trails are exactly those of the chase without it" {
  set_time_limit(120s)
  seed = each(0..60)
  var scene = drawn.scene_with_changes(each(Shape.all), seed)
  changed = chase.run(scene, drawn.max_steps)
  change = scene.runners[seed % 6].change.take() else return
  steady = chase.run(scene, drawn.max_steps)
  expect changed.catches.filter(one => one.time < change.time)
    == steady.catches.filter(one => one.time < change.time)

  // The last step before the change is only kept as a waypoint if the trail turns after it.
  for id, trail in steady.trails {
    earlier = trail.waypoints.count(waypoint => waypoint.time < change.time) - 1
    expect changed.trails[id].waypoints[..earlier] == trail.waypoints[..earlier]
  }
}

test "a change to the same speed, or after the end, changes nothing" {
  set_time_limit(120s)
  var scene = drawn.scene(each(Shape.all), each(0..20))
  steady = chase.run(scene, drawn.max_steps)
  for id, edit runner in scene.runners {
    runner.change = if id % 2 == 0 {
      Change { speed: runner.speed, time: 0.7 }
    } else {
      Change { speed: 9.0, time: steady.end_time + 1e-3 }
    }
  }

  expect chase.run(scene, drawn.max_steps).trails == steady.trails
}

test "a cheetah has to start no further off than it gains before it tires" {
  (lead, catch_count) = each((7.0, 1), (7.99999, 1), (8.0, 1), (8.00001, 0), (9.0, 0))
  outcome = outcome_of("""
    Gazelle: at {lead},0 speed 2 heads 0
    Cheetah: at 0,0 speed 4 then 1 after 4 chases Gazelle
    """)
  expect outcome.catches.size == catch_count
  expect outcome.catches.all(one => one.time.is_near(lead / 2.0, 1e-6))
}

test "a cheetah that comes to the scene's reach just as it tires has made its catch" {
  (reach, time) = (each(0.1, 0.5, 2.0), each(0.25, 1.5, 4.0))
  (shortfall, catch_count) = each((0.0, 1), (1e-7, 0))
  outcome = outcome_of("""
    Gazelle: at {2.0 * time + reach + shortfall},0 speed 2 heads 0
    Cheetah: at 0,0 speed 4 then 1 after {time} chases Gazelle
    reach {reach}
    until 5
    """)
  expect outcome.catches.map(one => one.time) == List.filled(catch_count, time)
}

test "a cheetah that tires at its reach slows the pack" with scenarios {
  expect_table(
    """
      Gazelle: at 9,0 speed 2 heads 0
      Cheetah: at 0,0 speed 4 then 1 after 4 chases Gazelle
      reach 1
      """,
    """
      #  Time  Place    Caught   By       Then
      1  4     (17, 0)  Gazelle  Cheetah  Gazelle's pack of 2 heads 0° at speed 1
      Nobody is left to catch at time 4.

      """,
  )
}

test "a catch at the very time of a change gives the pack's new speed" with scenarios {
  (time, speed) = each((4.0, 1), (4.00001, 2))
  (x, setting) = each((0, ""), (-1, "reach 1"))
  expect_table(
    """
      Cart: at 8,0 speed 2 heads 0
      Dog: at {x},0 speed 4 then 1 after {time} chases Cart
      {setting}
      """,
    """
      #  Time  Place    Caught  By   Then
      1  4     (16, 0)  Cart    Dog  Cart's pack of 2 heads 0° at speed {speed}
      Nobody is left to catch at time 4.

      """,
  )
}

test "a cheetah that starts too far off tires before it gets there" with scenarios {
  expect_table(
    """
      Gazelle: at 10,0 speed 2 heads 0
      Cheetah: at 0,0 speed 4 then 1 after 4 chases Gazelle
      until 20
      """,
    """
      Nobody is caught.
      The chase is still on at time 20. Set a later 'until' to see more.

      """,
  )
}

test "a hound runs down a hare that tires" with scenarios {
  expect_table(
    """
      Hare: at 5,0 speed 3 then 1 after 2 flees Hound
      Hound: at 0,0 speed 2 chases Hare
      """,
    """
      #  Time  Place    Caught  By     Then
      1  9     (18, 0)  Hare    Hound  Hare's pack of 2 rests
      Everyone is at rest at time 9.

      """,
  )
}

test "a pirate with a second wind catches a ship that it couldn't before" with scenarios {
  expect_table(
    """
      Ship: at 8,0 speed 1 heads 90
      Pirate: at 0,0 speed 1 then 2 after 4 chases Ship
      """,
    """
      #  Time    Place       Caught  By      Then
      1  8.3713  (8, 8.371)  Ship    Pirate  Ship's pack of 2 heads 90° at speed 1
      Nobody is left to catch at time 8.3713.

      """,
  )
}

test "a cutter doesn't foresee that its ship will speed up" with scenarios {
  expect_table(
    """
      Ship: at 0,0 speed 3 then 4 after 2 heads 0
      Cutter: at 0,-20 speed 5 cuts off Ship
      """,
    """
      #  Time  Place    Caught  By      Then
      1  6     (22, 0)  Ship    Cutter  Ship's pack of 2 heads 0° at speed 4
      Nobody is left to catch at time 6.

      """,
  )
}
