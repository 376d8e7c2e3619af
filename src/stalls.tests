// A gap that no catch will end mustn't bring time to a stop, however small it gets.
import random { Rng }
import ./chase
import ./parse

// A tenth of the command's default.
const max_steps = 200_000

const near_gaps = [0.0, 1e-13, 1e-10, 1e-7, 1e-5, 1e-3]

fn any_speed(edit rng: Rng) -> F64 { [0.5, 1.0, 2.0, 3.0][rng.below(4)] }

fn expect_time_up(text: Str) {
  expect chase.run(parse.scene(text), max_steps).ending == :time_up
}

test "time goes on however near a runner settles to one that runs from it" {
  set_time_limit(120s)
  var rng = random.new(each(0..12))
  (speed, kept) = (any_speed(edit rng), F64(1 + rng.below(3)))
  (degrees, gap) = ([0, 0, 90, 180, 45, 37][rng.below(6)], each(near_gaps))
  expect_time_up("""
    Pup: at {4 + rng.below(3)}@{degrees} speed {speed + any_speed(edit rng)} chases Sheep keeping {kept}
    Dog: at -5@{degrees} speed {speed + any_speed(edit rng)} chases Pup keeping {kept + gap}
    Sheep: at 0,0 speed {speed} flees Dog
    """)
}

test "time goes on however near a runner is to the pack that it switches to" {
  set_time_limit(120s)
  habit = each("flees Fox", "flees Fox keeping 2", "chases Fox keeping 2")
  (x, gap) = (each(0.0, 7.0), each(near_gaps))
  expect_time_up("""
    Egg: at {x},0 speed 1 {each("waits", "heads 0", "heads 180", "flees Hen", "circles 3,0")}
    Fox: at {x - 1.0},0 speed 1 chases Egg
    Hen: at {x + gap},0 speed 1 {habit}
    reach 1.5
    until 100
    """)
}

test "time goes on however near a runner is to one that slows to its pace" {
  set_time_limit(120s)
  habit = each("flees Cart", "flees Cart keeping 2", "chases Cart keeping 2")
  degrees = each(0, 90, 37)
  expect_time_up("""
    Cart: at 0,0 speed 2 then 1 after 1 heads {degrees}
    Hen: at {1.0 + each(near_gaps)}@{degrees} speed 1 {habit}
    until 100
    """)
}
