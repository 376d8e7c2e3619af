// Rule 9 in NOTES.md. Each scene is built by algebra to put Dog exactly at its reach at its last
// chance, and is tried again with Dog a millionth of the span short.
import math { pi }
import random { Rng }
import server/scenarios
import ../chase
import ../fixtures { command_steps }
import ../main { expect_table }
import ../parse
import ../plane { Point, point }

const bystanders: List<Text> = [
  "",
  "Oak: at 3,3 waits",
  "Oak: at 0,50000 waits",
  "Oak: at 3,3 speed 1 then 2 after 1 waits",
  "Owl: at 3,3 speed 7 circles 3,2",
  "Oak: at 3,3 waits\nOwl: at 3,5 speed 7 chases Oak",
]

// Round numbers, and a line to lay a scene out along.
data Draw { reach: F64, time: F64, speed: F64, origin: Point, degrees: F64, others: Text }

fn tenths(edit rng: Rng, most: Int) -> F64 { F64(1 + rng.below(most)) / 10.0 }

fn each_draw() -> Draw {
  var rng = random.new(each(0..60))
  Draw {
    reach: tenths(edit rng, 15),
    time: tenths(edit rng, 60),
    speed: tenths(edit rng, 40),
    origin: point(tenths(edit rng, 50), 0.0) * [0.0, 1.0, 1000.0][rng.below(3)],
    degrees: [0.0, 90.0, 180.0, 37.0][rng.below(4)],
    others: each(bystanders),
  }
}

// Writes the place that's this far along the line, and this far to its left.
fn Draw.at(self, along: F64, left: F64 = 0.0) -> Text {
  place = @origin + point(along, left).rotate(plane.direction(@degrees))
  "{place.x},{place.y}"
}

// Returns when Dog makes a catch.
fn dogs_catch_time(text: Str) -> F64? {
  scene = parse.scene(text)
  outcome = chase.run(scene, command_steps)
  expect outcome.ending is not :out_of_steps | :too_fine
  outcome.catches.first_where(one => one.catchers.any(id => scene.runners[id].name == "Dog"))?.time
}

// `lines` writes the scene in which Dog falls short by a given distance.
fn Draw.expect_catch_at(self, time: F64, lines: fn(F64) -> Text) {
  rest = "\n{@others}\nreach {@reach}"
  exact = lines(0.0) + rest
  expect dogs_catch_time(exact) is some(found) and found.is_near(time, 1e-5 * time)
  expect dogs_catch_time(lines(1e-6 * parse.scene(exact).span()) + rest) is none
}

test "a chaser that starts exactly at its reach makes its catch" {
  set_time_limit(120s)
  draw = each_draw()
  draw.expect_catch_at(0.0, short => """
    Dog: at {draw.at(0.0)} speed {draw.speed} chases Hare
    Hare: at {draw.at(draw.reach + short)} speed 5 flees Dog
    until 1
    """)
}

test "a chaser that comes to its reach just at the time limit makes its catch" {
  set_time_limit(120s)
  (draw, gain) = (each_draw(), each(0.1, 2.0))
  draw.expect_catch_at(draw.time, short => """
    Cart: at {draw.at(draw.reach + gain * draw.time)} speed {draw.speed} heads {draw.degrees}
    Dog: at {draw.at(-short)} speed {draw.speed + gain} chases Cart
    until {draw.time}
    """)
}

test "a chaser that curves in to its reach just at the time limit makes its catch" {
  set_time_limit(120s)

  // In a regular ring of three, each gap closes at 1.5 times the speed.
  draw = each_draw()
  draw.expect_catch_at(draw.time, short => {
    side = draw.reach + 1.5 * draw.speed * draw.time + short
    """
      Cat: at {draw.at(0.0)} speed {draw.speed} chases Dog
      Dog: at {draw.at(side)} speed {draw.speed} chases Fox
      Fox: at {draw.at(side / 2.0, side * (pi / 3.0).sin())} speed {draw.speed} chases Cat
      until {draw.time}
      """
  })
}

test "a chaser that's exactly at its reach on switching makes its catch" {
  set_time_limit(120s)

  // Fox meets Cart head-on, just as Cart is leaving Dog behind.
  (draw, ratio) = (each_draw(), each(1.5, 4.0))
  Draw { reach, time, speed, .. } = draw
  draw.expect_catch_at(time, short => """
    Cart: at {draw.at(-ratio * speed * time)} speed {ratio * speed} heads {draw.degrees}
    Dog: at {draw.at(-reach - speed * time - short)} speed {speed} chases Fox
    Fox: at {draw.at(reach + 2.0 * speed * time)} speed {2.0 * speed} chases Cart
    until {time + each(0.0, 1.0)}
    """)
}

test "so does one that switches at the catch of a slow gainer, which is hard to time" {
  set_time_limit(120s)

  // Dog all but stands, and Cart has just passed it. Fox is out of its reach until then.
  draw = each_draw()
  Draw { reach, time, speed, .. } = draw
  run = 0.1 * reach
  draw.expect_catch_at(run / speed, short => """
    Cart: at {draw.at(-run)} speed {speed} heads {draw.degrees}
    Dog: at {draw.at(-0.28 * (reach + short), 0.96 * (reach + short))} speed 1e-9 chases Fox
    Fox: at {draw.at(-reach - 1.002 * run)} speed {1.002 * speed} chases Cart
    until {run / speed + time}
    """)
}

test "two who come to their reach just at the time limit share the catch" {
  scene = parse.scene("""
    Bone: at 0,0 waits
    Cat: at 6@{each(0, 37, 90)} speed 1 chases Bone
    Dog: at 2.5@{each(11, 180)} speed 0.3 chases Bone
    reach 1
    until 5
    """)
  expect chase.run(scene, 10_000).catches.map(one => one.catchers) == [[1, 2]]
}

test "a far bystander doesn't turn a plain miss into a catch" {
  lines = each(
    "Dog: at 0,0 speed 1 chases Hare\nHare: at 1.0001,0 speed 2 flees Dog",
    "Dog: at 0,0 speed 1 chases Bone\nBone: at 6.0001,0 waits",
  )
  expect dogs_catch_time("{lines}\nOak: at 1e6,0 waits\nreach 1\nuntil 5") is none
}

test "a catch far away doesn't bring a slow gainer's forward" {
  expect dogs_catch_time("""
    Cart: at 1.001,0 speed 1 heads 0
    Dog: at 0,0 speed 1.001 chases Cart
    Oak: at 10000,0 waits
    Owl: at 10000,1.5 speed 1 chases Oak
    reach 1
    """)
      is some(time)
    and time.is_near(1.0, 1e-6)
}

test "a catch at the scene's reach is made at the time limit, and not before" with scenarios {
  expect_table(
    """
      Dog: at 0,0 speed 1 chases Bone
      Bone: at 6,0 waits
      reach 1
      until 5
      """,
    """
      #  Time  Place   Caught  By   Then
      1  5     (6, 0)  Bone    Dog  Bone's pack of 2 rests
      Everyone is at rest at time 5.

      """,
  )
  expect_table(
    """
      Dog: at 0,0 speed 1 chases Bone
      Bone: at 6,0 waits
      reach 1
      until 4.9999
      """,
    """
      Nobody is caught.
      The chase is still on at time 4.9999. Set a later 'until' to see more.

      """,
  )
}

test "a chaser that's exactly at its reach on switching catches at once" with scenarios {
  expect_table(
    """
      Cart: at 2,0 speed 2 heads 180
      Fox: at -5,0 speed 4 chases Cart
      Dog: at 2,0 speed 1 chases Fox
      reach 1
      """,
    """
      #  Time  Place   Caught              By   Then
      1  1     (0, 0)  Cart                Fox  Cart's pack of 2 heads 180° at speed 2; Dog switches to it
      2  1     (0, 0)  Fox in Cart's pack  Dog  Cart's pack of 3 heads 180° at speed 1
      Nobody is left to catch at time 1.

      """,
  )
}

test "a chaser that starts exactly at its reach catches at once" with scenarios {
  expect_table(
    """
      Dog: at 0.1,0 speed 1 chases Hare
      Hare: at 0.4,0 speed 2 flees Dog
      reach 0.3
      """,
    """
      #  Time  Place     Caught  By   Then
      1  0     (0.4, 0)  Hare    Dog  Hare's pack of 2 rests
      Everyone is at rest at time 0.

      """,
  )
}
