// The other habits in README.md, compared with the curves that they're known to draw.
import math { pi }
import server/scenarios
import ../fixtures { final_places, outcome_of, regular_ring }
import ../main { expect_table }
import ../plane { distance, point }

test "each of four dogs leaves a logarithmic spiral" {
  outcome = outcome_of(regular_ring(4, 1.0, "1"))
  time = F64(each(0..15)) / 10.0
  radius = 1.0 - time / 2.0.sqrt()
  on_spiral = plane.direction(-radius.ln().to_degrees()) * radius
  expect distance(outcome.trails[0].place_at(time), on_spiral) < 1e-3
}

test "a circler goes either way round, and stays on its circle for many laps" {
  (word, y) = each(("", 3.0), ("clockwise", -1.0))
  places = final_places("Duck: at 3,1 speed 2 circles 1,1 {word}\nuntil {100.25 * 2.0 * pi}")
  expect distance(places[0], point(1.0, y)) < 1e-3
}

test "a slower dog settles onto a smaller circle than the duck's" {
  places = final_places("""
    Dog: at 0,0 speed 0.6 chases Duck
    Duck: at 5,0 speed 1 circles 0,0
    until 500
    """)
  expect places[0].length().is_near(3.0, 1e-4)
  expect distance(places[0], places[1]).is_near(4.0, 1e-4)
}

test "a cutter that's too slow to meet its target still runs sideways" with scenarios {
  expect_table(
    """
      Cart: at -5,0 speed 2 chases Gate
      Dog: at 0,4 speed 1 cuts off Cart
      Gate: at 5,0 waits
      """,
    """
      #  Time    Place   Caught               By    Then
      1  5       (5, 0)  Gate                 Cart  Gate's pack of 2 rests; Dog switches to it
      2  7.0802  (5, 0)  Cart in Gate's pack  Dog   Gate's pack of 3 rests
      Everyone is at rest at time 7.0802.

      """,
  )
}

test "a follower who keeps its distance draws a tractrix" {
  places = final_places("""
    Dog: at 0,2 speed 5 chases Owner keeping 2
    Owner: at 0,0 speed 1 heads 0
    until 3
    """)
  expect distance(places[0], point(3.0 - 2.0 * 1.5.tanh(), 2.0 / 1.5.cosh())) < 1e-5
}

test "a follower closes in or backs off, and one who flees only backs off" {
  (verb, start, end) =
    each(("chases", 9, 3.0), ("chases", 1, 3.0), ("flees", 9, 9.0), ("flees", 1, 3.0))
  text = "A: at {start},0 speed 1 {verb} Post keeping 3\nPost: at 0,0 waits\nuntil 50"
  expect final_places(text)[0].x.is_near(end, 1e-5)
}

test "two who keep their distance from each other settle at it" {
  places = final_places("""
    A: at 0,0 speed 1 chases B keeping 2
    B: at 10,0 speed 1 chases A keeping 2
    until 50
    """)
  expect places[0].x.is_near(4.0, 1e-5) and places[1].x.is_near(6.0, 1e-5)
}
