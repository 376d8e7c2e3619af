// Rule 1 in NOTES.md: nobody is caught twice.
import server/scenarios { run_command }
import ../chase
import ../drawn
import ../generated { Entry, lines_for, runnable }
import ../main { expect_table, with_tool }

test "nobody is caught twice" (entries: [Entry; 5]) {
  set_time_limit(120s)
  scene = runnable(lines_for(entries)) else return
  outcome = chase.run(scene, drawn.max_steps)
  caught = outcome.catches.flat_map(one => one.caught)
  expect Set.of(caught).size == caught.size
}

test "a ring's pack is described once, and a latecomer catches nobody new" with scenarios {
  trio = "A: at -1,0 speed 1 chases B\nB: at 1,0 speed 1 chases A\nC: at 0,5 speed 1 chases A"
  with_tool(() => {
    lines =
      run_command("--table", input: trio).stdout.lines().map(line => line.words().list().join(" "))
    expect lines[1] == "1 1 (0, 0) A B"
    expect lines[2] == "2 1 (0, 0) B A B's pack of 2 rests; C switches to it"
    expect lines[3].ends_with("(0, 0) nobody new in B's pack C B's pack of 3 rests")
  })
}

test "two who catch each other rest, and a latecomer joins them" with scenarios {
  expect_table(
    """
      Ada: at -1,0 speed 1 chases Bo
      Bo: at 1,0 speed 1 chases Ada
      Cy: at -5,0 speed 1 chases Ada
      """,
    """
      #  Time  Place   Caught                   By   Then
      1  1     (0, 0)  Ada                      Bo
      2  1     (0, 0)  Bo                       Ada  Bo's pack of 2 rests; Cy switches to it
      3  5     (0, 0)  nobody new in Bo's pack  Cy   Bo's pack of 3 rests
      Everyone is at rest at time 5.

      """,
  )
}
