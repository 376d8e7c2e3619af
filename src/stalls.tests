// A gap that no catch will end mustn't bring time to a stop, however small it gets.
import random { Rng }
import server/scenarios
import ./chase
import ./fixtures { command_steps }
import ./main { expect_table }
import ./parse

// A stall would use up any number of steps, and these scenes need far fewer than the command has.
const max_steps = command_steps / 10

const near_gaps = [0.0, 1e-13, 3e-13, 1e-12, 1e-10, 1e-7, 1e-5, 1e-3]

fn any_speed(edit rng: Rng) -> F64 { [0.5, 1.0, 2.0, 3.0][rng.below(4)] }

fn expect_time_up(text: Str) {
  expect chase.run(parse.scene(text), max_steps).ending == :time_up
}

test "time goes on however near a runner settles to one that runs from it" {
  set_time_limit(120s)
  var rng = random.new(each(0..12))
  (speed, kept) = (any_speed(edit rng), F64(1 + rng.below(3)))
  (degrees, gap) = ([0, 0, 90, 180, 45, 37][rng.below(6)], each(near_gaps))
  expect_time_up("""
    Pup: at {4 + rng.below(3)}@{degrees} speed {speed + any_speed(edit rng)} chases Sheep keeping {kept}
    Dog: at -5@{degrees} speed {speed + any_speed(edit rng)} chases Pup keeping {kept + gap}
    Sheep: at 0,0 speed {speed} flees Dog
    """)
}

test "time goes on however near a runner is to the pack that it switches to" {
  set_time_limit(120s)
  habit = each("flees Fox", "flees Fox keeping 2", "chases Fox keeping 2")
  (x, gap) = (each(0.0, 7.0), each(near_gaps))
  expect_time_up("""
    Egg: at {x},0 speed 1 {each("waits", "heads 0", "heads 180", "flees Tick", "circles 3,0")}
    Fox: at {x - 1.0},0 speed 1 chases Egg
    Hen: at {x + gap},0 speed 1 {habit}
    Tick: at {x},1 speed 1 chases Hen
    reach 1.5
    until 100
    """)
}

test "time goes on however near a runner is to one that slows to its pace" {
  set_time_limit(120s)
  habit = each("flees Cart", "flees Cart keeping 2", "chases Cart keeping 2")
  degrees = each(0, 90, 37)
  expect_time_up("""
    Cart: at 0,0 speed 2 then 1 after 1 heads {degrees}
    Hen: at {1.0 + each(near_gaps)}@{degrees} speed 1 {habit}
    until 100
    """)
}

test "one that's only just ahead of its target keeps running, and turns when that passes it" {
  outcome = chase.run(
    parse.scene("""
      Cart: at 0,0 speed 1 then 2 after 50 heads 0
      Hen: at {each(1e-7, 1e-5)},0 speed 1 flees Cart
      {each("", "Oak: at 0,10 waits")}
      until 70
      """),
    max_steps,
  )
  expect outcome.trails[1].latest().place.x.is_near(30.0, 1e-4)
}

test "the pup, dog and sheep come to a halt in file, at their distances" {
  outcome = chase.run(
    parse.scene("""
      Dog: at -5,0 speed 4 chases Pup keeping 3
      Pup: at 5,0 speed 2 chases Sheep keeping 3
      Sheep: at 0,0 speed 1 flees Dog
      {each("", "reach 1", "reach 1e-9")}
      """),
    max_steps,
  )
  [dog, pup, sheep] =
    outcome.trails.map(trail => trail.latest().place.x) else panic("there are three")
  expect outcome.end_time == 100.0 and 2.0 < sheep < 4.0
  expect dog.is_near(sheep, 1e-9) and pup.is_near(sheep + 3.0, 1e-9)
}

test "far from the origin, nobody stops for a chaser that has yet to catch it" {
  text = each(
    "A: at 999997,2 speed 1 flees B keeping 1\nB: at 999998,0 speed 2 chases A",
    "A: at 999.997,0 speed 1e-9 flees B keeping 1\nB: at 999.999,0 speed 1 chases A\nreach 1e-9",
  )
  expect chase.run(parse.scene(text), max_steps).ending == :all_resting
}

test "a dog can creep past a sheep, however small the reach" {
  expect_time_up("""
    Pup: at 7000,-1000 speed 2.5 chases Sheep keeping 2000
    Dog: at 7000,6000 speed 5 chases Pup keeping 1999.6286823561709
    Sheep: at 7000,2000 speed 2 flees Dog
    reach 1e-9
    """)
}

test "a dog can creep off a ewe that it was only just on top of" {
  expect_time_up("""
    Pup: at -3,-6 speed 3.5 chases Sheep keeping 0.5
    Dog: at -3,5 speed 3.5 chases Pup keeping 0.499999999999692
    Sheep: at -3,0 speed 0.5 flees Dog
    Ewe: at -3,0 speed 0.5 flees Dog
    reach 1
    """)
}

test "time goes on when a runner settles on top of one that flees it" with scenarios {
  expect_table(
    """
      Pup: at 5,0 speed 2 chases Sheep keeping 3
      Dog: at -5,0 speed 4 chases Pup keeping 3
      Sheep: at 0,0 speed 1 flees Dog
      """,
    """
      Nobody is caught.
      Time is up at 100.

      """,
  )
}

test "time goes on when a runner switches to a pack that it's standing on" with scenarios {
  expect_table(
    """
      Egg: at 0,0 waits
      Hen: at 0,0 speed 2 flees Fox keeping 0.5
      Fox: at 5,0 speed 1 chases Egg
      reach 1
      until 10
      """,
    """
      #  Time  Place   Caught  By   Then
      1  4     (0, 0)  Egg     Fox  Egg's pack of 2 rests; Hen switches to it
      Time is up at 10.

      """,
  )
}
