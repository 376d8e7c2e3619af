// Tests of the command itself: its options, files and exit codes. They run the real main on a
// simulated machine, and so do the tests in rules/ that use these helpers.
import server/scenarios { CommandResult, check_all_or_nothing, read_file, run_command, write_file }
import ./fixtures { relay }

pub fn with_tool(scene: fn()) {
  scenarios.run(main, autostart: false, files: [("relay", relay)], scene)
}

// Expects the command to print this table for this scene, and to succeed.
pub fn expect_table(scene: Str, catches: Str) {
  with_tool(() => {
    expect run_command("--table", input: scene) == CommandResult { stdout: catches }
  })
}

pub fn refusal(exit_code: u8, message: Str) -> CommandResult {
  CommandResult { exit_code, stderr: "chase: {message}\n" }
}

const relay_table = """
  #  Time  Place    Caught         By  Then
  1  1     (3, 0)   C              B   C's pack of 2 heads 0° at speed 1; A switches to it
  2  11    (13, 0)  B in C's pack  A   C's pack of 3 heads 0° at speed 1
  Nobody is left to catch at time 11.

  """

test "lists the catches of a scene from a file or standard input" with scenarios {
  with_tool(() => {
    expect run_command("relay --table") == CommandResult { stdout: relay_table }
    expect run_command("--table", input: relay) == CommandResult { stdout: relay_table }
    expect run_command("relay --table -o out") == CommandResult {}
    expect read_file("out") == relay_table
  })
}

test "a scene's file may have a title, comments and blank lines" with scenarios {
  pond = """
    title Problem #3  # for Monday

    Duck: at 5@90 speed 1 circles 0,0 clockwise
    Dog: at 0,0 speed 2 chases Duck  # from the middle
    """
  catches = """
    #  Time   Place         Caught  By   Then
    1  2.904  (2.74, 4.18)  Duck    Dog  Duck's pack of 2 circles (0, 0) clockwise at speed 1
    Nobody is left to catch at time 2.904.

    """
  with_tool(() => {
    write_file("pond.txt", pond)
    expect run_command("pond.txt --table") == CommandResult { stdout: catches }
  })
}

test "draws a picture, in which a title is only text" with scenarios {
  with_tool(() => {
    drawing = run_command("", input: "title <b> & co\n{relay}")
    expect drawing.exit_code == 0 and drawing.stdout.starts_with("<svg ")
    expect drawing.stdout.contains("<title>&lt;b&gt; &amp; co</title>")
    expect drawing.stdout.count("<polyline") == 3
  })
}

test "plays for as long as it's told to, or not at all" with scenarios {
  with_tool(() => {
    expect run_command("relay").stdout.contains("dur=\"15s\"")
    expect run_command("relay --seconds 2.5").stdout.contains("dur=\"5.5s\"")
    expect not run_command("relay --still").stdout.contains("<animate")
    expect run_command("relay --seconds 0").exit_code == 2
  })
}

test "each failure has its message and exit code" with scenarios {
  with_tool(() => {
    expect run_command("", input: "\nA: at 0,0 speed 1 chases B")
      == refusal(1, "line 2: there's no runner named B")
    expect run_command("", input: [255]) == refusal(1, "the scene isn't UTF-8 text")
    expect run_command("x") == refusal(2, "\"x\": no such file or folder")
    expect run_command("relay -o x/y").exit_code == 2
    expect run_command("relay --max-steps 0").exit_code == 2
    expect run_command("relay -o ./relay") == refusal(2, "the output would overwrite the scene")
    expect read_file("relay") == relay
  })
}

test "a view from a stranger, or one that's too narrow, is a mistake" with scenarios {
  gate = "Dog: at 0,0 speed 1 chases Gate\nGate: at 6,8 waits"
  with_tool(() => {
    expect run_command("--table", input: "{gate}\nview from Wolf across 5")
      == refusal(1, "line 3: there's no runner named Wolf")
    expect run_command("--table", input: "{gate}\nview 6,8 across 0.009")
      == refusal(1, "line 3: this scene's view has to be at least 0.01 across")
  })
}

test "a then without its after is a mistake" with scenarios {
  with_tool(() => {
    expect run_command(
      "--table",
      input: "Bone: at 6,0 waits\nDog: at 0,0 speed 3 then 1 chases Bone",
    ) == refusal(1, "line 2: expected 'after', but found 'chases'")
  })
}

test "an unfinished chase is written as far as it got, and fails" with scenarios {
  with_tool(() => {
    unfinished_run = run_command("relay --table --max-steps 3")
    expect unfinished_run.exit_code == 3
    expect unfinished_run.stdout.contains("Unfinished: the steps ran out")
    expect unfinished_run.stderr.starts_with("chase: Unfinished: the steps ran out")
  })
}

test "a gap that's too small for the arithmetic is reported, and fails" with scenarios {
  input = "Dog: at 0,0 speed 1 then 1e9 after 4 chases Bone\nBone: at 6,0 waits"
  ending = "Unfinished: at time 4, a gap is too small for the arithmetic. Set a larger 'reach'."
  with_tool(() => {
    expect run_command("--table", input: input)
      == CommandResult { ..refusal(3, ending), stdout: "Nobody is caught.\n{ending}\n" }
  })
}

test "a scene in which nothing happens isn't saved over either" with scenarios {
  with_tool(() => {
    write_file("oak.txt", "Oak: at 0,0 waits\n")
    expect run_command("oak.txt -o ./oak.txt") == refusal(2, "the output would overwrite the scene")
  })
}

test "whatever fails, the output is saved whole or not at all" with scenarios {
  with_tool(() => check_all_or_nothing("-o out", input: "A: at 0,0 waits"))
}
