// Rule 11 in NOTES.md: `view` and `show` leave the chase and its table alone, and add lines that
// say what is left out.
import server/scenarios
import ../chase
import ../drawn { Shape }
import ../fixtures { four_dogs }
import ../main { expect_table }
import ../parse

test "view and show change no catch, no ending and nobody's last place" {
  set_time_limit(120s)
  (shape, seed) = (each(Shape.all), each(0..30))
  plain = if seed < 20 { drawn.scene(shape, seed) } else { drawn.scene_with_changes(shape, seed) }
  setting = ["view 1,2 across 0.5", "view from r1 across 3", "show 1 to 2"][seed % 3]
  max_steps = each(50, drawn.max_steps)
  before = chase.run(plain, max_steps)
  after = chase.run(parse.scene("{drawn.text(plain)}\n{setting}"), max_steps)
  expect after.catches == before.catches
  expect after.ending == before.ending and after.end_time == before.end_time
  expect after.trails.map(trail => trail.latest()) == before.trails.map(trail => trail.latest())
}

test "a catch before the stretch isn't shown, and a deer that has left is never in view"
    with scenarios {
  expect_table(
    """
      Fox: at 0,0 speed 2 chases Hare
      Hare: at 3,1 speed 1 circles 0,0
      Deer: at 2,-2 speed 3 flees Fox
      Snail: at -4,0 speed 0.2 chases Fox
      view 0,0 across 12
      show 2 to 10
      """,
    """
      #  Time    Place           Caught  By   Then
      1  1.8366  (1.959, 2.482)  Hare    Fox  Hare's pack of 2 circles (0, 0) at speed 1; Deer, Snail switch to it
      The chase is still on at time 477.75. Set a later 'until' to see more.
      Shown from time 2 to 10.
      Catches not shown: 1.
      Never in view: Deer.

      """,
  )
}

test "a stretch stops where the chase does" with scenarios {
  expect_table(
    "{four_dogs()}\nview 0,0 across 0.1\nshow 9.9 to 20",
    """
      #  Time  Place   Caught  By   Then
      1  10    (0, 0)  Ada     Dot
      2  10    (0, 0)  Bo      Ada
      3  10    (0, 0)  Cy      Bo
      4  10    (0, 0)  Dot     Cy   Dot's pack of 4 rests
      Everyone is at rest at time 10.
      Shown from time 9.9 to 10.

      """,
  )
}

test "a catch outside the stretch or the square keeps its row" with scenarios {
  expect_table(
    """
      Ship: at 8,0 speed 1 heads 90
      Blunt: at 0,0 speed 1.4 chases Ship
      Canny: at 0,0 speed 1.4 chases Ship aiming 2 ahead
      Cunning: at 0,0 speed 1.4 cuts off Ship
      Oak: at 0,5 waits
      Elm: at 1,5 waits
      view 8,9 across 2
      show 9 to 20
      """,
    """
      #  Time    Place        Caught                  By       Then
      1  8.165   (8, 8.165)   Ship                    Cunning  Ship's pack of 2 heads 90° at speed 1; Blunt, Canny switch to it
      2  9.2576  (8, 9.258)   Cunning in Ship's pack  Canny    Ship's pack of 3 heads 90° at speed 1
      3  11.667  (8, 11.667)  Canny in Ship's pack    Blunt    Ship's pack of 4 heads 90° at speed 1
      Nobody is left to catch at time 11.667.
      Shown from time 9 to 11.667.
      Catches not shown: 1, 3.
      Never in view: Elm, Oak.

      """,
  )
}

test "a view from a runner stays with it after it joins a pack" with scenarios {
  expect_table(
    """
      Cart: at 0,0 speed 1 heads 0
      Dog: at -4,0 speed 2 chases Cart
      Oak: at 20,0.5 waits
      Elm: at 20,3 waits
      Fox: at 0,10 speed 1 chases Hen
      Hen: at 5,10 waits
      until 30
      view from Dog across 2
      """,
    """
      #  Time  Place    Caught  By   Then
      1  4     (4, 0)   Cart    Dog  Cart's pack of 2 heads 0° at speed 1
      2  5     (5, 10)  Hen     Fox  Hen's pack of 2 rests
      Time is up at 30.
      Catches not shown: 2.
      Never in view: Elm, Fox, Hen.

      """,
  )
}

test "a catch on the edge at the first instant is shown, and a dart is seen in passing"
    with scenarios {
  expect_table(
    """
      Dog: at -3,0 speed 1 chases Gate
      Gate: at 2,0 waits
      Elm: at 2.1,0 waits
      Dart: at -1000,1 speed 100 heads 0
      until 20
      view 0,0 across 4
      show 5 to 12
      """,
    """
      #  Time  Place   Caught  By   Then
      1  5     (2, 0)  Gate    Dog  Gate's pack of 2 rests
      Time is up at 20.
      Shown from time 5 to 12.
      Never in view: Elm.

      """,
  )
}

test "a chase that ends before the stretch is shown whole" with scenarios {
  expect_table(
    "{four_dogs()}\nshow 12 to 15",
    """
      #  Time  Place   Caught  By   Then
      1  10    (0, 0)  Ada     Dot
      2  10    (0, 0)  Bo      Ada
      3  10    (0, 0)  Cy      Bo
      4  10    (0, 0)  Dot     Cy   Dot's pack of 4 rests
      Everyone is at rest at time 10.
      Shown from time 0 to 10.

      """,
  )
}
