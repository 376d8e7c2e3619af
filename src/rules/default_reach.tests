// Rule 8 in NOTES.md: how near counts as a catch when a scene sets no reach, at the edges of the
// ordinary reach and of the larger one.
import random
import server/scenarios
import ../chase { proceed_from }
import ../fixtures { catch_time, command_steps, dogs, outcome_of, ring }
import ../main { expect_table }
import ../parse

test "the default reach is a ten-millionth of the span" {
  expect catch_time("A: at 0,0 speed 1 chases B\nB: at 1e7,0 waits").is_near(1e7 - 1.0, 0.2)
}

test "a slow gainer's reach is what it gains in a millionth of the time so far" {
  text = "A: at 0,0 speed 1 chases B\nB: at 1,0 waits\nPost: at {each(100.0, 1e9)},0 waits"
  expect catch_time(text).is_near(1.0 - 1e-6, 2e-7)
}

test "a slow gainer's reach doesn't shrink to what the arithmetic can't resolve" {
  text = "A: at 1e6,0 speed 1 chases B\nB: at 1000000.01,0 waits\nPost: at 1e6,10 waits"
  expect catch_time(text).is_near(0.01, 2e-6)
}

test "a bystander doesn't bring a slow gainer's catch forward" with scenarios {
  expect_table(
    """
      Dog: at 0,0 speed 1.002 chases Cart
      Cart: at 1,0 speed 1 heads 0
      Oak: at 100,0 waits
      """,
    """
      #  Time  Place     Caught  By   Then
      1  500   (501, 0)  Cart    Dog  Cart's pack of 2 heads 0° at speed 1
      Nobody is left to catch at time 500.

      """,
  )
}

test "a faster dog that just misses a cart head-on has to run it down from behind" {
  time = catch_time("""
    Cart: at 0,0 speed 1 heads 0
    Dog: at 10,0.01 speed 1.002 chases Cart
    Oak: at 100,0 waits
    """)
  expect time.is_near(4.99626, 1e-5)
}

test "a slower runner doesn't catch a faster one that gets away" with scenarios {
  expect_table(
    """
      Ship: at 0,0 speed 1.1 heads 0
      Pirate: at 10,0.1 speed 1 chases Ship
      until 20
      """,
    """
      Nobody is caught.
      The chase is still on at time 20. Set a later 'until' to see more.

      """,
  )
  expect_table(
    """
      Hound: at 0,0 speed 1 chases Hare
      Hare: at 1,0 speed 2 flees Hound
      Oak: at 20000,0 waits
      until 10
      """,
    """
      Nobody is caught.
      The chase is still on at time 10. Set a later 'until' to see more.

      """,
  )
}

test "a dog that's stuck at its target's heels has caught it, unless the scene sets a reach" {
  // The gap shrinks to 1e-5, and stays there.
  dogs = "A: at 0,0.02 speed 1 chases B\nB: at 10,0 speed 1 heads 180"
  expect catch_time(dogs).is_near(5.0, 1e-3)
  expect outcome_of("{dogs}\nreach 1e-6\nuntil 5.1", command_steps).catches.is_empty()
}

test "a dog that starts at the heel of a cart as fast as itself has caught it" with scenarios {
  expect_table(
    """
      Dog: at -0.005,0 speed 1 chases Cart
      Cart: at 0,0 speed 1 heads 0
      Oak: at 100,0 waits
      """,
    """
      #  Time  Place   Caught  By   Then
      1  0     (0, 0)  Cart    Dog  Cart's pack of 2 heads 0° at speed 1
      Nobody is left to catch at time 0.

      """,
  )
}

test "an untidy ring of equal dogs always ends as one pack" {
  set_time_limit(120s)
  var rng = random.new(each(0..40))
  text = ring(dogs(5), _ => "{10.0 * rng.float()},{10.0 * rng.float()} speed 1")
  expect outcome_of("{text}\nuntil 1000").ending == :all_resting
}

test "the reach is a ten-thousandth of the span for one whose target is at most a thousandth faster" {
  others = "A: at 0,0 speed 1 chases B\nPost: at 10000,0 waits\nuntil 1"
  expect catch_time("{others}\nB: at 0.99,0 speed {each(1.0, 1.001)} heads 0") == 0.0
  expect outcome_of("{others}\nB: at 1.01,0 speed 1 heads 0").catches.is_empty()

  speed = each(0.9979, 0.9981, 0.999999, 1.0010005, 2.0)
  expect outcome_of("{others}\nB: at 0.99,0 speed {speed} heads 0").catches.is_empty()
}

test "the larger reach is only for one that gains less than a thousandth of the two speeds" {
  dogs = "A: at 0,0 speed 1 chases B\nPost: at 10000,0 waits\nuntil 1e-3\nB: at 0.99,0 speed 1"
  expect catch_time("{dogs} heads 3.6") == 0.0
  expect outcome_of("{dogs} heads 3.7").catches.is_empty()
}

test "the larger reach waits while the gap would close in another tenth of the time" {
  // B is 0.25 ahead, and A gains 0.001, so at this rate the gap would last for 250.
  text = """
    A: at 0,0 speed 1 chases B
    B: at 0.25,0 speed 1 heads {0.999.acos().to_degrees()}
    Post: at 10000,0 waits
    """
  (time, catch_count) = each((2490.0, 1), (2510.0, 0))
  expect proceed_from(text, time, [1])[0].catches.size == catch_count
}

test "a gap that goes on halving for ever leaves the chase unfinished" {
  // By time 3.6 it's within the larger reach, but it would always close in another 0.05.
  scene = parse.scene("""
    A: at 5,0 speed 1 chases B keeping 1
    B: at 2,4 speed 1 chases C keeping 1
    C: at 0,4 speed 1 chases A
    """)
  outcome = chase.run(scene, 50_000)
  expect outcome.catches.is_empty() and outcome.ending == :out_of_steps and outcome.end_time > 3.6
}

test "the larger reach goes by the target's present speed, and by the speeds of packs" {
  // B could run at 3, but keeps to the cart's speed.
  convoy = """
    A: at 0,0 speed 1 chases B
    B: at 0.5,0 speed 3 chases Cart keeping 5
    Post: at 10000,0 waits
    until 1
    """
  expect catch_time("{convoy}\nCart: at 5.5,0 speed {each(0.9991, 1.0009)} heads 0") == 0.0
  speed = each(0.9989, 1.0011)
  expect outcome_of("{convoy}\nCart: at 5.5,0 speed {speed} heads 0").catches.is_empty()

  // A is only as slow as B once it has a tick to carry.
  outcome = outcome_of("""
    A: at 0,0 speed 2 chases B
    B: at 0.5,0 speed 1 heads 0
    Post: at 10000,0 waits
    Tick: at 0,0 speed 1 chases A
    """)
  expect outcome.catches.map(one => (one.time, one.prey)) == [(0.0, 0), (0.0, 1)]
}

test "the larger reach goes by the speeds of the moment" {
  // B is just within the larger reach, which A has only while it's no faster.
  others = "B: at 0.9,0 speed 1 heads 0\nPost: at 10000,0 waits\nuntil 30"
  (speeds, time) = each(
    ("1 then 2 after 3", 0.0),
    ("1.1 then 1 after 3", 3.0),
    ("1.1 then 1 after 10", 9.0),
    ("0.99 then 1.1 after 10", 20.0),
  )
  [one] = outcome_of("A: at 0,0 speed {speeds} chases B\n{others}").catches
    else panic("there should be one catch")
  expect one.time.is_near(time, 2e-6 * time)
}
