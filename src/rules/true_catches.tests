// Rule 5 in NOTES.md: catches come when and where the mathematics says, and only then.
import server/scenarios
import ../fixtures { catch_time, outcome_of }
import ../main { expect_table }
import ../plane { distance, point }

test "a pirate catches a merchant when Bouguer says" {
  speed = each(1.1, 1.5, 2.0, 10.0, 1000.0)
  time =
    catch_time("Pirate: at 0,0 speed {speed} chases Ship\nShip: at 3,0 speed 1 heads 90\nuntil 99")
  expect time.is_near(3.0 * speed / (speed * speed - 1.0), 1e-4)
}

test "at equal speeds the pirate's gap only halves" {
  ships = "Pirate: at 0,0 speed 1 chases Ship\nShip: at 2,0 speed 1 heads 90\nuntil 1000"
  expect outcome_of("{ships}\nreach 0.999").catches.is_empty()
  expect outcome_of("{ships}\nreach 1.001").catches.size == 1
}

test "a faster fox runs down a fleeing hare, and they rest" {
  outcome = outcome_of("Fox: at 0,0 speed 3 chases Hare\nHare: at 3,4 speed 2 flees Fox")
  expect outcome.ending == :all_resting and outcome.end_time.is_near(5.0, 1e-5)
  expect distance(outcome.catches[0].place, point(9.0, 12.0)) < 1e-5
}

test "a hare that only runs when it has to is run down" with scenarios {
  expect_table(
    """
      Hare: at 5,0 speed 1 flees Hound keeping 2
      Hound: at 0,0 speed 2 chases Hare
      """,
    """
      #  Time    Place       Caught  By     Then
      1  3.5462  (7.092, 0)  Hare    Hound  Hare's pack of 2 rests
      Everyone is at rest at time 3.5462.

      """,
  )
}

test "cutting off is quickest, and aiming ahead falls between that and a plain chase" {
  ship = "Ship: at 4,0 speed 3 heads 90\nPirate: at 0,0 speed 5"
  expect catch_time("{ship} cuts off Ship").is_near(1.0, 1e-6)
  expect catch_time("{ship} chases Ship aiming 100 ahead").is_near(1.0, 1e-6)
  expect 1.01 < catch_time("{ship} chases Ship aiming 0.3 ahead") < 1.24
  expect catch_time("{ship} chases Ship").is_near(1.25, 1e-5)
}

test "a slower runner can cut off one that's coming past" {
  time = catch_time("Guard: at 0,3 speed 3 cuts off Cart\nCart: at -5,3 speed 5 heads -30")
  expect time.is_near((25.0 * 3.0.sqrt() / 2.0 - 5.0 * 2.75.sqrt()) / 16.0, 1e-5)
}

test "a catch comes at the reach, and not a step later" {
  expect catch_time("A: at 0,0 speed 1 chases B\nB: at 10,0 speed 2 heads 180\nreach 4")
    .is_near(2.0, 1e-6)
}

test "a fast target that only grazes the reach is caught, and one just outside it isn't" {
  post = "Snail: at 0,0 speed 1e-9 chases Dart\nreach 1\nuntil 1"
  expect outcome_of("{post}\nDart: at -500,0.9999 speed 1000 heads 0").catches.size == 1
  expect outcome_of("{post}\nDart: at -500,1.0001 speed 1000 heads 0").catches.is_empty()
}

test "runners who start together are caught at once" {
  expect catch_time("A: at 1,1 speed 1 chases B\nB: at 1,1 speed 9 heads 0") == 0.0
}

test "one who flees catches nobody, even if it's run over" {
  outcome = outcome_of("Bus: at 0,0 speed 3 heads 0\nHare: at 1,0 speed 1 flees Bus")
  expect outcome.catches.is_empty() and outcome.ending == :time_up
}

test "a follower that's too near to outrun its target still never catches it" {
  text = "A: at 0,0 speed 1 chases Bus keeping 1\nBus: at 5,0 speed 9 heads 180\nreach 2"
  expect outcome_of(text).catches.is_empty()
}
