// When a chase ends, as README.md gives it, and what the table says of that.
import server/scenarios { CommandResult, run_command }
import ../chase
import ../fixtures { outcome_of, relay }
import ../main { expect_table, refusal, with_tool }
import ../outcome { Ending }
import ../parse

test "a chase ends at its time limit, which by default is ten crossings" {
  slower = "A: at 0,0 speed 2 chases B\nB: at 3,0 speed 5 heads 0"
  expect (outcome_of(slower).ending, outcome_of(slower).end_time) == (:time_up, 15.0)
  expect outcome_of("{slower}\nuntil 7").end_time == 7.0
  expect outcome_of("A: at 0,0 speed 2 chases B\nB: at 1,0 speed 1 heads 0\nuntil 7").end_time
    == 7.0
  expect outcome_of("A: at 0,0 waits").ending == :all_resting
}

test "says when a chase was cut short by the clock" with scenarios {
  with_tool(() => {
    expect run_command("--table", input: "{relay}\nuntil 0.5").stdout
      == "Nobody is caught.\nThe chase is still on at time 0.5. Set a later 'until' to see more.\n"
  })
}

test "a chase that can't be followed says so" {
  expect chase.run(parse.scene("A: at 0,0 speed 1 chases B\nB: at 1,0 waits"), 5).ending
    == :out_of_steps
  expect outcome_of("A: at 1e9,0 speed 1 chases B\nB: at 1e9,1 waits").ending == :too_fine
}

test "a lone duck that runs out of steps isn't told to set a reach" with scenarios {
  ending = "Unfinished: the steps ran out at time 0.4. Raise --max-steps."
  with_tool(() => {
    expect run_command(
      "--table --max-steps 10",
      input: "Duck: at 1,0 speed 1 circles 0,0\nuntil 100",
    ) == CommandResult { ..refusal(3, ending), stdout: "Nobody is caught.\n{ending}\n" }
  })
}

test "a larger reach is advised, everywhere, just while someone is out to catch" with scenarios {
  (dog, is_hunting) = each(
    ("9,0 speed 1 chases Duck", true),
    ("9,0 speed 1 chases Duck aiming 1 ahead", true),
    ("9,0 speed 1 cuts off Duck", true),
    ("1,0 speed 1 chases Duck", false),  // It makes its catch at once.
    ("9,0 speed 1 chases Duck keeping 1", false),
    ("9,0 speed 1 flees Duck", false),
    ("9,0 speed 1 flees Duck keeping 1", false),
    ("9,0 speed 1 circles 0,0", false),
    ("9,0 speed 1 heads 0", false),
    ("9,0 waits", false),
  )
  input = "Dog: at {dog}\nDuck: at 1,0 speed 1 circles 0,0\nuntil 100"
  advice = if is_hunting { ", or set a larger 'reach'" } else { "" }
  ending = "Unfinished: the steps ran out at time 0.4. Raise --max-steps{advice}.\n"
  with_tool(() => {
    expect run_command("--max-steps 10 --table", input: input).stdout.ends_with(ending)

    drawing = run_command("--max-steps 10", input: input)
    expect drawing.exit_code == 3 and drawing.stderr == "chase: {ending}"
    expect drawing.stdout.contains("--max-steps") and drawing.stdout.contains("reach") == is_hunting
  })
}

test "a change that's still to come doesn't put off any ending" {
  (habit, ending) = each(("heads 0", Ending.last_catch), ("flees Dog", :all_resting))
  outcome = outcome_of("""
    Cart: at 1,0 speed 1 then 9 after 5 {habit}
    Dog: at 0,0 speed 2 chases Cart
    """)
  expect outcome.ending == ending and outcome.end_time.is_near(1.0, 1e-6)
}

test "a change that's due after the end doesn't keep the chase going" with scenarios {
  expect_table(
    """
      Dog: at 0,0 speed 3 then 1 after 4 chases Bone
      Bone: at 6,0 waits
      """,
    """
      #  Time  Place   Caught  By   Then
      1  2     (6, 0)  Bone    Dog  Bone's pack of 2 rests
      Everyone is at rest at time 2.

      """,
  )
}

test "the default time counts the lower of two speeds" with scenarios {
  expect_table(
    """
      Deer: at 3,4 speed 2 flees Wolf
      Wolf: at 0,0 speed 1 then 0.5 after 2 chases Deer
      """,
    """
      Nobody is caught.
      The chase is still on at time 100. Set a later 'until' to see more.

      """,
  )
}

test "the default time counts a lower speed that comes first, second or never, but no waiter's" {
  speeds = each("2 then 5 after 1", "5 then 2 after 1", "5 then 2 after 1000")
  text = "A: at 0,0 speed {speeds} heads 0\nB: at 3,0 speed 1 then 0.1 after 1 waits"
  expect outcome_of(text).end_time == 15.0
}

test "a dash that's too quick for the clock ends as unfinished, unless the reach is larger" {
  speeds = each("1 then 1e9 after 4", "1e-9 then 1 after 1e9")
  text = "Dog: at 0,0 speed {speeds} chases Bone\nBone: at 6,0 waits"
  expect outcome_of(text).ending == :too_fine
  expect outcome_of("{text}\nreach 0.001").catches.size == 1
}
