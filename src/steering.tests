import ./parse
import ./plane { point }

const file = """
  A: at 0,0 speed 2 chases B
  B: at 3,4 speed 5 chases C
  C: at 3,9 speed 1 heads 0
  D: at 3,0 speed 3 chases A
  """

// Returns everyone's velocity at their starting place, after the catches in `reached`.
fn velocities_after(text: Str, reached: [Id?]) -> List<Point> {
  runners = parse.scene(text).runners
  var packs = Packs.new(runners.size)
  _ = packs.settle(reached)
  Lineup.new(runners, packs, 0.0).velocities(runners.map(runner => runner.start), 0.0)
}

test "a chaser runs straight at its target" {
  expect velocities_after(file, [none; 4])
    == [point(1.2, 1.6), point(0.0, 5.0), point(1.0, 0.0), point(-3.0, 0.0)]
}

test "a pack follows its guide's habit at its slowest speed, and a pursuer switches to it" {
  expect velocities_after(file, [1, none, none, none])
    == [point(0.0, 2.0), point(0.0, 2.0), point(1.0, 0.0), point(0.0, 3.0)]
}

test "a pack that holds its own target rests" {
  pair = "A: at 0,0 speed 1 chases B\nB: at 1,0 speed 1 chases A"
  expect velocities_after(pair, [1, none]) == [Point.zero(), Point.zero()]
}

test "those who cut off a cutter see its true course, whatever their names" {
  (first, last) = each(("A", "C"), ("C", "A"))
  velocities = velocities_after(
    """
      {first}: at 0,0 speed 5 cuts off B
      B: at 0,9 speed 5 cuts off {last}
      {last}: at 0,20 speed 3 heads 0
      """,
    [none; 3],
  )
  expect velocities[1] == point(3.0, 4.0)
  expect velocities[if first == "A" { 0 } else { 2 }] == point(3.0, 4.0)
}

test "two who cut each other off run head on" {
  pair = "A: at 0,0 speed 1 cuts off B\nB: at 4,0 speed 2 cuts off A"
  expect velocities_after(pair, [none; 2]) == [point(1.0, 0.0), point(-2.0, 0.0)]
}

test "one that flees or keeps a distance stands still just while it's on top of its target" {
  habit = each("flees C", "flees C keeping 1", "chases C keeping 1")
  (gap, speed) = each((0.0, 0.0), (0.9e-10, 0.0), (1.1e-10, 2.0))
  text = """
    A: at {1000.0 + gap},0 speed 2 {habit}
    B: at 1000,0 waits
    C: at 999,0 speed 1 chases B
    """
  expect velocities_after(text, [none, none, 1])[0] == point(speed, 0.0)
}
