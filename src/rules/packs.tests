// Rule 3 in NOTES.md: a catch makes a pack, which never splits, and its members' pursuers switch
// to it.
import server/scenarios { run_command }
import ../chase
import ../drawn
import ../fixtures { outcome_of, relay }
import ../generated { Entry, lines_for, runnable }
import ../main { expect_table, with_tool }
import ../plane { distance, point }

test "a catcher joins its prey where it catches it, and never leaves it" (entries: [Entry; 5]) {
  set_time_limit(120s)
  scene = runnable(lines_for(entries)) else return
  outcome = chase.run(scene, drawn.max_steps)
  for one in outcome.catches {
    for catcher in one.catchers {
      expect distance(outcome.trails[catcher].place_at(one.time), one.place) < 2e-3
      expect distance(
        outcome.trails[catcher].latest().place,
        outcome.trails[one.prey].latest().place,
      ) < 1e-3
    }
  }
}

test "a pursuer switches to the pack, which has slowed to its slowest member" {
  outcome = outcome_of(relay)
  [first, second] = outcome.catches else panic("there should be two catches")
  expect (first.catchers, first.caught) == ([1], [2])
  expect (second.catchers, second.caught) == ([0], [1])
  expect second.time.is_near(11.0, 1e-4) and distance(second.place, point(13.0, 0.0)) < 1e-4
  expect outcome.ending == :last_catch
}

test "a pursuer only switches to a pack once" with scenarios {
  with_tool(() => {
    lines = run_command("--table", input: "{relay}\nD: at -50,0 speed 3 chases B").stdout.lines()
    expect lines[1].ends_with("C's pack of 2 heads 0° at speed 1; A, D switch to it")
    expect lines[2].ends_with("C's pack of 3 heads 0° at speed 1")
  })
}

test "a pack keeps the distance that its guide kept" with scenarios {
  expect_table(
    """
      Post: at 0,0 waits
      Dog: at 10,0 speed 2 chases Post keeping 3
      Fox: at 23,0 speed 1 chases Dog
      """,
    """
      #  Time  Place   Caught  By   Then
      1  20    (3, 0)  Dog     Fox  Dog's pack of 2 chases Post at speed 1, keeping 3 away
      Nobody is left to catch at time 20.

      """,
  )
}
