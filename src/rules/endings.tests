// When a chase ends, as README.md gives it, and what the table says of that.
import server/scenarios { CommandResult, run_command }
import ../chase
import ../fixtures { outcome_of, relay }
import ../main { refusal, with_tool }
import ../parse

test "a chase ends at its time limit, which by default is ten crossings" {
  slower = "A: at 0,0 speed 2 chases B\nB: at 3,0 speed 5 heads 0"
  expect (outcome_of(slower).ending, outcome_of(slower).end_time) == (:time_up, 15.0)
  expect outcome_of("{slower}\nuntil 7").end_time == 7.0
  expect outcome_of("A: at 0,0 speed 2 chases B\nB: at 1,0 speed 1 heads 0\nuntil 7").end_time
    == 7.0
  expect outcome_of("A: at 0,0 waits").ending == :all_resting
}

test "says when a chase was cut short by the clock" with scenarios {
  with_tool(() => {
    expect run_command("--table", input: "{relay}\nuntil 0.5").stdout
      == "Nobody is caught.\nThe chase is still on at time 0.5. Set a later 'until' to see more.\n"
  })
}

test "a chase that can't be followed says so" {
  expect chase.run(parse.scene("A: at 0,0 speed 1 chases B\nB: at 1,0 waits"), 5).ending
    == :out_of_steps
  expect outcome_of("A: at 1e9,0 speed 1 chases B\nB: at 1e9,1 waits").ending == :too_fine
}

test "a lone duck that runs out of steps isn't told to set a reach" with scenarios {
  ending = "Unfinished: the steps ran out at time 0.4. Raise --max-steps."
  with_tool(() => {
    expect run_command(
      "--table --max-steps 10",
      input: "Duck: at 1,0 speed 1 circles 0,0\nuntil 100",
    ) == CommandResult { ..refusal(3, ending), stdout: "Nobody is caught.\n{ending}\n" }
  })
}

test "a larger reach is advised, everywhere, just while someone is out to catch" with scenarios {
  (dog, is_hunting) = each(
    ("9,0 speed 1 chases Duck", true),
    ("9,0 speed 1 chases Duck aiming 1 ahead", true),
    ("9,0 speed 1 cuts off Duck", true),
    ("1,0 speed 1 chases Duck", false),  // It makes its catch at once.
    ("9,0 speed 1 chases Duck keeping 1", false),
    ("9,0 speed 1 flees Duck", false),
    ("9,0 speed 1 flees Duck keeping 1", false),
    ("9,0 speed 1 circles 0,0", false),
    ("9,0 speed 1 heads 0", false),
    ("9,0 waits", false),
  )
  input = "Dog: at {dog}\nDuck: at 1,0 speed 1 circles 0,0\nuntil 100"
  advice = if is_hunting { ", or set a larger 'reach'" } else { "" }
  ending = "Unfinished: the steps ran out at time 0.4. Raise --max-steps{advice}.\n"
  with_tool(() => {
    expect run_command("--max-steps 10 --table", input: input).stdout.ends_with(ending)

    drawing = run_command("--max-steps 10", input: input)
    expect drawing.exit_code == 3 and drawing.stderr == "chase: {ending}"
    expect drawing.stdout.contains("--max-steps") and drawing.stdout.contains("reach") == is_hunting
  })
}
