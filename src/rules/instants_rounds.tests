// Rule 2 in NOTES.md: an instant is settled in one round, even in a ring, or where one catch leads
// to another.
import math { pi }
import random
import server/scenarios
import ../chase
import ../drawn { Shape }
import ../fixtures { command_steps, dogs, four_dogs, outcome_of, regular_ring, ring, rounds }
import ../main { expect_table }
import ../outcome { Outcome }
import ../plane { distance, point }
import ../scene { Scene }

test "dogs on a regular polygon all meet in the middle, in one instant" {
  count = each(2..13)
  outcome = outcome_of(regular_ring(count, 10.0, "2"))
  expect outcome.ending == :all_resting
  expect outcome.phases.size == 2
  expect outcome.catches.size == count
  for dog, one in outcome.catches { expect one.caught == [dog] }
  expect outcome.end_time.is_near(5.0 / (pi / F64(count)).sin(), 1e-3)
  expect outcome.catches.all(one => one.place.length() < 1e-4)
}

test "a regular ring of 100 dogs meets at its center, on time" with scenarios {
  set_time_limit(120s)
  var catches = "  #  Time    Place   Caught  By   Then\n"
  names = dogs(100)
  for dog, name in names {
    number = "{dog + 1}".pad_start(3)
    then = if dog == 99 { "  D99's pack of 100 rests" } else { "" }
    catches.add("{number}  318.36  (0, 0)  {name}     {names[(dog + 99) % 100]}{then}\n")
  }

  scene = "{regular_ring(100, 10.0, "1")}\nuntil 1000"
  expect_table(scene, "{catches}Everyone is at rest at time 318.36.\n")
}

// Larger rings that steer by each other's motion are unstable, as README.md says.
test "a small regular ring meets in one instant, whatever its habit and however it's placed" {
  set_time_limit(120s)
  count = each(2..8)
  habit = each("chases *", "cuts off *", "chases * aiming 1 ahead", "chases * aiming 100 ahead")
  (radius, speed) = each((5.0, 1.0), (3.0, 0.7))
  turn = each(0.0, 17.0, 45.0)
  center = each(point(0.0, 0.0), point(20.0, -5.0))
  places = List.filled_by(count, dog => {
    center + plane.direction(turn + 360.0 * F64(dog) / F64(count)) * radius
  })

  text = ring(dogs(count), dog => "{places[dog].x},{places[dog].y} speed {speed}", habit)
  outcome = outcome_of(text)
  expect outcome.phases.size == 2 and outcome.catches.size == count
  expect outcome.catches.all(one => distance(one.place, center) < 1e-3 * radius)
}

test "four dogs who all aim ahead still meet in one instant" {
  outcome = outcome_of(regular_ring(4, 5.0, "1", "chases * aiming 1 ahead"))
  expect outcome.phases.size == 2 and outcome.catches.size == 4
}

test "four dogs who each cut off the next are all caught, in one instant" {
  outcome = outcome_of(regular_ring(4, 5.0, "1", "cuts off *"))
  expect outcome.catches.map(one => (one.phase, one.caught))
    == [(0, [0]), (0, [1]), (0, [2]), (0, [3])]
}

test "four dogs who speed up together still meet in one instant" with scenarios {
  expect_table(four_dogs(["1 then 2 after 4"; 4]), """
    #  Time  Place   Caught  By   Then
    1  7     (0, 0)  Ada     Dot
    2  7     (0, 0)  Bo      Ada
    3  7     (0, 0)  Cy      Bo
    4  7     (0, 0)  Dot     Cy   Dot's pack of 4 rests
    Everyone is at rest at time 7.

    """)
}

test "a ring of dogs who change speed just as they meet still meet in one instant" {
  set_time_limit(120s)
  (count, speed) = (each(2..7), each(0.5, 3.0))
  meeting = 5.0 / (pi / F64(count)).sin()
  time = meeting * (1.0 + each(-1e-5, -1e-6, -1e-7, 0.0, 1e-6))
  outcome = outcome_of(regular_ring(count, 5.0, "1 then {speed} after {time}"))
  expect outcome.phases.size == 2 and outcome.catches.size == count
}

test "in a pinwheel, each catch is settled together with the one a quarter turn on" {
  set_time_limit(120s)
  var count = 0
  for seed in 0..100 {
    catches = chase.run(drawn.scene(:pinwheel, seed), drawn.max_steps).catches
    first = catches.filter(one => one.phase == 0)
    count += first.size
    for one in first {
      turned = one.catchers.map(id => (id + 2) % 8).sorted()
      expect first.any(other => other.caught == [(one.prey + 2) % 8] and other.catchers == turned)
    }
  }

  expect count >= 200
}

test "a slightly uneven ring of dogs is settled in one round" with scenarios {
  expect_table(four_dogs(["1.01", "1", "1", "1"]), """
    #  Time   Place         Caught  By   Then
    1  9.975  (0.01, 0.02)  Ada     Dot
    2  9.975  (0.01, 0.02)  Bo      Ada
    3  9.975  (0.01, 0.02)  Cy      Bo
    4  9.975  (0.01, 0.02)  Dot     Cy   Dot's pack of 4 rests
    Everyone is at rest at time 9.975.

    """)
  expect_table(
    ring(["Ada", "Bo", "Cy", "Dot", "Ed"], dog => {
      "5@{72 * dog} speed {[1.05, 1.05, 1.01, 1.05, 1.0][dog]}"
    }),
    """
      #  Time    Place           Caught  By   Then
      1  8.2314  (-0.01, -0.03)  Ada     Ed
      2  8.2314  (-0.01, -0.03)  Bo      Ada
      3  8.2314  (-0.01, -0.03)  Cy      Bo
      4  8.2314  (-0.01, -0.03)  Dot     Cy
      5  8.2314  (-0.01, -0.03)  Ed      Dot  Ed's pack of 5 rests
      Everyone is at rest at time 8.2314.

      """,
  )
}

test "a ring whose catches are over an instant apart keeps its rounds" with scenarios {
  expect_table(four_dogs(["1.1", "1", "1", "1"]), """
    #  Time    Place         Caught             By          Then
    1  9.7482  (0.09, 0.19)  Ada                Dot         Ada's pack of 2 chases Bo at speed 1; Cy switches to it
    2  9.7486  (0.08, 0.2)   Cy                 Bo          Cy's pack of 2 chases Ada's pack at speed 1; Ada's pack switches to it
    3  9.7496  (0.08, 0.19)  Dot in Ada's pack  Cy's pack
    4  9.7496  (0.08, 0.19)  Bo in Cy's pack    Ada's pack  Cy's pack of 4 rests
    Everyone is at rest at time 9.7496.

    """)
}

fn expect_rounds_an_instant_apart(outcome: Outcome) {
  for at in 2..outcome.phases.size {
    (earlier, later) = (outcome.phases[at - 1].start, outcome.phases[at].start)
    expect later > earlier * (1.0 + 1e-5)
  }
}

test "in a slightly uneven ring, no round comes less than an instant after the one before" {
  set_time_limit(120s)
  var rng = random.new(each(0..300))
  count = 3 + rng.below(4)
  text = ring(dogs(count), dog => {
    radius = [5.0, 5.0, 5.01, 5.1][rng.below(4)]
    speed = [1.0, 1.0, 1.01, 1.05, 1.1][rng.below(5)]
    "{radius}@{360 * dog / count} speed {speed}"
  })

  outcome = outcome_of(text, command_steps)
  expect outcome.ending == :all_resting
  expect_rounds_an_instant_apart(outcome)
}

test "in a drawn scene with no reach, no round comes less than an instant after the one before" {
  set_time_limit(120s)
  (shape, seed) = (each(Shape.all), each(0..100))
  scene = each(drawn.scene(shape, seed), drawn.scene_with_changes(shape, seed))
  expect_rounds_an_instant_apart(chase.run(Scene { ..scene, reach: none }, drawn.max_steps))
}

test "a chaser shares an instant just if it reaches its target's new pack before that's over" {
  set_time_limit(120s)

  // Fox reaches Cart at `time`. Dog is `lag` instants later, but only since the pack is slower.
  (time, cart_speed) = (each(0.01, 70.0), each(0.001, 1.0))
  (lag, is_shared) = each((0.3, true), (0.8, true), (1.2, false), (3.0, false))
  behind = (2.1 - cart_speed) * lag * 1e-5 * time
  found = rounds("""
    Cart: at {(2.0 - cart_speed) * time},0 speed {cart_speed} heads 0
    Dog: at {-0.1 * time - behind},0 speed 2.1 chases Fox
    Fox: at 0,0 speed 2 chases Cart
    """)
  expect found == if is_shared { [(0, 0, [2]), (0, 2, [1])] } else { [(0, 0, [2]), (1, 0, [1])] }
}

test "a chaser that reaches the new pack shares its instant, even if it's slowed later in it" {
  // Fox reaches Cart at time 1, Dog at 1.000004, and Tick, who's after Dog, at 1.000008.
  expect rounds("""
    Cart: at -0.5,0 speed 0.5 heads 0
    Dog: at -2.1000084,0 speed 2.1 chases Fox
    Fox: at -2,0 speed 2 chases Cart
    Tick: at 0.1000048,0 speed 0.1 chases Dog
    """)
    == [(0, 0, [2]), (0, 1, [3]), (0, 2, [1])]
}
