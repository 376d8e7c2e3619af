// Rule 7 in NOTES.md: where a runner that aims ahead runs, in whole chases. tactics.tests compares
// one moment of it with the algebra of a meeting.
import server/scenarios
import ../fixtures { catch_time, final_places }
import ../main { expect_table }
import ../plane { distance, point }

test "a slow runner that can meet its target in time runs to the earliest place" with scenarios {
  expect_table(
    """
      Cart: at -9,0 speed 2 heads 0
      Dog: at 0,3 speed 1 chases Cart aiming 10 ahead
      """,
    """
      #  Time    Place        Caught  By   Then
      1  3.5505  (-1.899, 0)  Cart    Dog  Cart's pack of 2 heads 0° at speed 1
      Nobody is left to catch at time 3.5505.

      """,
  )
}

test "a runner that's too slow to meet its target runs at where it will be" with scenarios {
  expect_table(
    """
      Cart: at -5,0 speed 2 chases Gate
      Dog: at 0,4 speed 1 chases Cart aiming 10 ahead
      Gate: at 5,0 waits
      """,
    """
      #  Time   Place   Caught               By    Then
      1  5      (5, 0)  Gate                 Cart  Gate's pack of 2 rests; Dog switches to it
      2  8.022  (5, 0)  Cart in Gate's pack  Dog   Gate's pack of 3 rests
      Everyone is at rest at time 8.022.

      """,
  )
  expect_table(
    """
      Cart: at -5,0 speed 2 chases Gate
      Dog: at 0,4 speed 1 chases Cart aiming 3 ahead
      Gate: at 5,0 waits
      """,
    """
      #  Time    Place   Caught               By    Then
      1  5       (5, 0)  Gate                 Cart  Gate's pack of 2 rests; Dog switches to it
      2  6.7566  (5, 0)  Cart in Gate's pack  Dog   Gate's pack of 3 rests
      Everyone is at rest at time 6.7566.

      """,
  )
}

test "a slow runner that aims ahead curves toward the course of one that's coming past" {
  places = final_places("""
    Cart: at -5,0 speed 2 heads 0
    Dog: at 0,4 speed 1 chases Cart aiming 10 ahead
    until 5
    """)
  expect distance(places[1], point(4.90, 3.02)) < 0.01
}

test "a runner that aims ahead meets a target that it's only just fast enough to meet" {
  (a, b, c) = each((3.0, 4.0, 5.0), (12.0, 5.0, 13.0), (9.0, 40.0, 41.0))
  x = each(0.0, 1000.0)
  time = catch_time("""
    Cart: at {x - b},0 speed {c} heads 0
    Dog: at {x},{a} speed {a} chases Cart aiming 10 ahead
    {each("", "reach 1e-8")}
    """)
  expect time.is_near(c / b, 1e-5)
}

test "one that's a hair too slow runs the full time ahead, whatever the reach" {
  places = final_places("""
    Cart: at -4,0 speed 5 heads 0
    Dog: at 0,3 speed 2.9999999 chases Cart aiming 10 ahead
    until 0.1
    {each("", "reach 1e-8", "reach 1")}
    """)
  expect distance(places[1], point(0.3, 2.98)) < 0.01
}

test "a reach doesn't change where a runner aims" with scenarios {
  expect_table(
    """
      Cart: at -5,0 speed 3 heads 0
      Dog: at 0,2 speed 1 chases Cart aiming 2 ahead
      reach 1
      until 10
      """,
    """
      Nobody is caught.
      The chase is still on at time 10. Set a later 'until' to see more.

      """,
  )
  expect_table(
    """
      Cart: at -5,0 speed 3 heads 0
      Dog: at 0,2 speed 1 chases Cart aiming 3 ahead
      reach 2
      until 10
      """,
    """
      #  Time    Place      Caught  By   Then
      1  1.7866  (0.36, 0)  Cart    Dog  Cart's pack of 2 heads 0° at speed 1
      Time is up at 10.

      """,
  )
}

test "a pack aims ahead by its own speed, and not its guide's" with scenarios {
  expect_table(
    """
      Cart: at -5,0 speed 2 chases Gate
      Dog: at 0,4 speed 3 chases Cart aiming 10 ahead
      Gate: at 5,0 waits
      Tick: at 0,4 speed 1 chases Dog
      """,
    """
      #  Time   Place   Caught               By          Then
      1  0      (0, 4)  Dog                  Tick        Dog's pack of 2 chases Cart at speed 1, aiming 10 ahead
      2  5      (5, 0)  Gate                 Cart        Gate's pack of 2 rests; Dog's pack switches to it
      3  8.022  (5, 0)  Cart in Gate's pack  Dog's pack  Gate's pack of 4 rests
      Everyone is at rest at time 8.022.

      """,
  )
}
