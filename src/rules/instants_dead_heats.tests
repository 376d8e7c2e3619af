// Rule 2 in NOTES.md: chasers who arrive in one instant share it, unless one dashes in from afar.
import server/scenarios
import ../chase { proceed_from }
import ../fixtures { command_steps, outcome_of, regular_ring, rounds }
import ../main { expect_table }
import ../outcome { Outcome }
import ../parse
import ../scene { Id }

test "two who arrive together share the catch, though their speeds differ" {
  outcome = outcome_of("""
    A: at 0.3@17 speed 0.1 chases Post
    B: at 2.1@200 speed 0.7 chases Post
    Post: at 0,0 waits
    """)
  expect outcome.catches.map(one => (one.catchers, one.caught)) == [([0, 1], [2])]
}

test "one who arrives a ten-thousandth later catches the pack instead" {
  outcome = outcome_of("""
    A: at 1,0 speed 1 chases Post
    B: at -1.0001,0 speed 1 chases Post
    Post: at 0,0 waits
    """)
  expect outcome.catches.map(one => (one.catchers, one.caught)) == [([0], [2]), ([1], [0])]
}

test "an instant is a hundred-thousandth of the time so far" {
  (x, catch_count) = each((1.000009, 1), (1.000011, 2))
  speed = each(1e-3, 1.0, 1e3)
  outcome = outcome_of("""
    A: at -1,0 speed {speed} chases Post
    B: at {x},0 speed {speed} chases Post
    Post: at 0,0 waits
    """)
  expect outcome.catches.size == catch_count
}

test "a slow gainer and a fast one who arrive together share the catch" with scenarios {
  expect_table(
    """
      Cart: at 0.2,0 speed 1 heads 0
      Dog: at 0,0 speed 1.02 chases Cart
      Fox: at 40.2,0 speed 3 chases Cart
      """,
    """
      #  Time  Place      Caught  By        Then
      1  10    (10.2, 0)  Cart    Dog, Fox  Cart's pack of 3 heads 0° at speed 1
      Nobody is left to catch at time 10.

      """,
  )
}

test "a chaser that barely gains still shares a dead heat" with scenarios {
  expect_table(
    """
      Dog: at 0,0 speed 1.002 chases Cart
      Cart: at 0.1,0 speed 1 heads 0
      Fox: at 100.1,0 speed 1 chases Cart
      """,
    """
      #  Time  Place      Caught  By        Then
      1  50    (50.1, 0)  Cart    Dog, Fox  Cart's pack of 3 heads 0° at speed 1
      Nobody is left to catch at time 50.

      """,
  )
}

// Two chasers whose catches are known by algebra. Dog comes up behind Cart, gaining `gain` in each
// unit of time, and reaches it at `dog_time`. Fox comes from in front, and meets it at `fox_time`.
fn race(gain: F64, dog_time: F64, fox_speed: F64, fox_time: F64, cart_speed: F64) -> Outcome {
  degrees = each(0, 37)
  scene = parse.scene("""
    Cart: at 0,0 {if cart_speed == 0.0 { "waits" } else { "speed {cart_speed} heads {degrees}" }}
    Dog: at {-gain * dog_time}@{degrees} speed {cart_speed + gain} chases Cart
    Fox: at {(cart_speed + fox_speed) * fox_time}@{degrees} speed {fox_speed} chases Cart
    until {1.1 * dog_time}
    """)
  chase.run(scene, command_steps)
}

test "only the times at which two would arrive decide a tie, however differently they gain" {
  set_time_limit(120s)
  (gain, cart_speed) =
    each((0.002, 1.0), (0.02, 1.0), (1.0, 1.0), (0.003, 0.0), (0.03, 0.0), (1.0, 0.0))
  time = each(0.01, 70.0)

  // How much later Fox is, in hundred-thousandths of the time, and who then catches Cart.
  (lag, first) = each((0.0, "both"), (0.8, "both"), (-0.8, "both"), (1.2, "Dog"), (-1.2, "Fox"))
  fox_speed = each(0.5, 3.0, 20.0)
  catches = race(gain, time, fox_speed, time * (1.0 + lag * 1e-5), cart_speed).catches

  // If Fox is first and slows the cart, Dog gains faster from then on.
  last_gain = gain + cart_speed - min(cart_speed, fox_speed)
  expect catches[0].catchers == match first {
    "Dog" => [1]
    "Fox" if -lag * gain / last_gain > 1.0 => [2]
    else => [1, 2]
  }

  expect catches[0].time.is_near(time * (1.0 + min(lag, 0.0) * 1e-5), 2e-6 * time)
}

test "a snail doesn't catch a dart that stops short of it in the instant of another catch" {
  outcome = outcome_of("""
    Dart: at -1000,0 speed 1000 chases Gate
    Gate: at 0,0 waits
    Snail: at 0.004,0.003 speed 0.001 chases Dart
    until 2
    """)
  expect outcome.catches.map(one => (one.catchers, one.caught)) == [([0], [1])]
}

test "a slower pup that's drawn into the dogs' spiral shares their instant" {
  outcome = outcome_of("{regular_ring(6, 5.0, "1")}\npup: at 0,0 speed 0.99 chases D00")
  expect outcome.phases.size == 2 and outcome.catches[0].catchers == [5, 6]
}

test "a slower cutter that meets a cart just as it reaches its gate shares that instant" {
  outcome = outcome_of("""
    Cart: at -10,0 speed 2 chases Gate
    Dog: at 3,{each(3.99998, 4.0, 4.00002)} speed 1 cuts off Cart
    Gate: at 0,0 waits
    """)
  expect outcome.catches.map(one => (one.phase, one.caught)) == [(0, [0]), (0, [2])]
}

test "a tie that there aren't enough steps to judge leaves the chase unfinished" {
  text = """
    A: at 0,0 speed 1 chases Post
    B: at 5e-6,0 speed 1 chases Post
    Post: at 0,0 waits
    """
  tries = proceed_from(text, 1.0, [10, 1000])
  expect tries[0].ending == :out_of_steps and tries[0].catches.is_empty()
  expect tries[1].ending is none and tries[1].catches[0].catchers == [0, 1]
}

// Returns who made each catch, when A reaches the post at time 10 and B comes from the other side.
fn race_to_post(lead: F64, speeds: Str, settings: Str) -> List<List<Id>> {
  outcome = outcome_of("""
    A: at -10,0 speed 1 chases Post
    B: at {lead},0 speed {speeds} chases Post
    Post: at 0,0 waits
    {settings}
    {each("", "reach 1e-7")}
    {each("", "Walker: at 0,1 speed 1 then 2 after 10.00001 heads 90")}
    """)
  outcome.catches.map(one => one.catchers)
}

test "only the times at which two really arrive decide a tie, if a speed changes in its instant" {
  speed = each(0.1, 0.5, 1.0, 2.0, 10.0)
  time = each(9.99999, 10.0, 10.00002)
  (arrival, is_tie) = each((10.00005, true), (10.00009, true), (10.00011, false), (10.0003, false))
  lead = time + speed * (arrival - time)
  expected: List<List<Id>> = if is_tie { [[0, 1]] } else { [[0], [1]] }
  expect race_to_post(lead, "1 then {speed} after {time}", "") == expected
}

test "one that tires as it arrives, or just after, shares the dead heat" {
  expect race_to_post(10.00005, "1 then 1e-9 after {each(10.00005, 10.00007)}", "") == [[0, 1]]
}

test "a change that's due after the time limit spoils no tie" {
  expect race_to_post(10.00008, "1 then 1e-9 after 10.00002", "until 10") == [[0, 1]]
}

test "a hare that gets away in the instant of another catch isn't caught" {
  outcome = outcome_of("""
    A: at -10,9 speed 1 chases Post
    Hare: at {each("10.00008,0 speed 1", "0.1000008,0 speed 1.99")} then 3 after 10.00002 heads 0
    Hound: at 0,0 speed 2 chases Hare
    Post: at 0,9 waits
    {each("", "reach 1e-8")}
    """)
  expect outcome.catches.map(one => one.caught) == [[3]]
}

test "a hound that only begins to gain in the instant of another catch can share it" {
  outcome = outcome_of("""
    A: at -0.1,9 speed 1 chases Post
    Hare: at -0.099,0 speed 1 heads 0
    Hound: at -0.1,0 speed 0.99 then 1e4 after 0.1 chases Hare
    Oak: at 100,0 waits
    Post: at 0,9 waits
    """)
  expect outcome.catches.map(one => (one.phase, one.caught)) == [(0, [1]), (0, [4])]
}

test "one that's about to dash in from afar makes its catch when it gets there" {
  expect race_to_post(15.0, "1 then 1e5 after 10", "") == [[0], [1]]
}

test "a dash from afar has a row of its own, at what reads as the same time" with scenarios {
  expect_table(
    """
      Post: at 0,0 waits
      Ada: at -10,0 speed 1 chases Post
      Bo: at 15,0 speed 1 then 1e5 after 10 chases Post
      """,
    """
      #  Time  Place   Caught              By   Then
      1  10    (0, 0)  Post                Ada  Post's pack of 2 rests; Bo switches to it
      2  10    (0, 0)  Ada in Post's pack  Bo   Post's pack of 3 rests
      Everyone is at rest at time 10.

      """,
  )
}

test "a far chaser only gets a catch of its own if it needs a change of speed to arrive in time" {
  set_time_limit(120s)

  // At time 100, Fox reaches Cart, which has just slowed to a crawl. Without its change, Dog would
  // be `lag` instants later. The span is about 2, so Dog is over a ten-thousandth of that away.
  (lag, speed, round) = each((0.5, 0.9, 0), (0.5, 10.0, 0), (3.0, 10.0, 1))
  found = rounds("""
    Cart: at 1.01,0 speed 1 then 1e-9 after 99.99 heads 0
    Dog: at {-1.0 - 1.02e-3 * lag},0 speed 1.02 then {speed} after 100.0001 chases Fox
    Fox: at 0,0 speed 1.01 chases Cart
    """)
  expect found.map(((phase, _, catchers)) => (phase, catchers)) == [(0, [2]), (round, [1])]
}
