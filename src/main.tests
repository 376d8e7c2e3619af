// These tests run the real main on a simulated machine.
import server/scenarios { CommandResult, check_all_or_nothing, read_file, run_command, write_file }
import ./fixtures { relay }

const relay_table = """
  #  Time  Place    Caught         By  Then
  1  1     (3, 0)   C              B   C's pack of 2 heads 0° at speed 1; A switches to it
  2  11    (13, 0)  B in C's pack  A   C's pack of 3 heads 0° at speed 1
  Nobody is left to catch at time 11.

  """

pub fn with_tool(scene: fn()) {
  scenarios.run(main, autostart: false, files: [("relay", relay)], scene)
}

// Expects the command to print this table for this scene, and to succeed.
pub fn expect_table(scene: Str, catches: Str) {
  with_tool(() => {
    expect run_command("--table", input: scene) == CommandResult { stdout: catches }
  })
}

pub fn refusal(exit_code: u8, message: Str) -> CommandResult {
  CommandResult { exit_code, stderr: "chase: {message}\n" }
}

test "lists the catches of a scene from a file or standard input" with scenarios {
  with_tool(() => {
    expect run_command("relay --table") == CommandResult { stdout: relay_table }
    expect run_command("--table", input: relay) == CommandResult { stdout: relay_table }
    expect run_command("relay --table -o out") == CommandResult {}
    expect read_file("out") == relay_table
  })
}

test "draws a picture, in which a title is only text" with scenarios {
  with_tool(() => {
    drawing = run_command("", input: "title <b> & co\n{relay}")
    expect drawing.exit_code == 0 and drawing.stdout.starts_with("<svg ")
    expect drawing.stdout.contains("<title>&lt;b&gt; &amp; co</title>")
    expect drawing.stdout.count("<polyline") == 3
  })
}

test "plays for as long as it's told to, or not at all" with scenarios {
  with_tool(() => {
    expect run_command("relay").stdout.contains("dur=\"15s\"")
    expect run_command("relay --seconds 2.5").stdout.contains("dur=\"5.5s\"")
    expect not run_command("relay --still").stdout.contains("<animate")
    expect run_command("relay --seconds 0").exit_code == 2
  })
}

test "a ring's pack is described once, and a latecomer catches nobody new" with scenarios {
  trio = "A: at -1,0 speed 1 chases B\nB: at 1,0 speed 1 chases A\nC: at 0,5 speed 1 chases A"
  with_tool(() => {
    lines =
      run_command("--table", input: trio).stdout.lines().map(line => line.words().list().join(" "))
    expect lines[1] == "1 1 (0, 0) A B"
    expect lines[2] == "2 1 (0, 0) B A B's pack of 2 rests; C switches to it"
    expect lines[3].ends_with("(0, 0) nobody new in B's pack C B's pack of 3 rests")
  })
}

test "a pursuer only switches to a pack once" with scenarios {
  with_tool(() => {
    lines = run_command("--table", input: "{relay}\nD: at -50,0 speed 3 chases B").stdout.lines()
    expect lines[1].ends_with("C's pack of 2 heads 0° at speed 1; A, D switch to it")
    expect lines[2].ends_with("C's pack of 3 heads 0° at speed 1")
  })
}

test "each failure has its message and exit code" with scenarios {
  with_tool(() => {
    expect run_command("", input: "\nA: at 0,0 speed 1 chases B")
      == refusal(1, "line 2: there's no runner named B")
    expect run_command("", input: [255]) == refusal(1, "the scene isn't UTF-8 text")
    expect run_command("x") == refusal(2, "\"x\": no such file or folder")
    expect run_command("relay -o x/y").exit_code == 2
    expect run_command("relay --max-steps 0").exit_code == 2
    expect run_command("relay -o ./relay") == refusal(2, "the output would overwrite the scene")
    expect read_file("relay") == relay
  })
}

test "an unfinished chase is written as far as it got, and fails" with scenarios {
  with_tool(() => {
    unfinished_run = run_command("relay --table --max-steps 3")
    expect unfinished_run.exit_code == 3
    expect unfinished_run.stdout.contains("Unfinished: the steps ran out")
    expect unfinished_run.stderr.starts_with("chase: Unfinished: the steps ran out")
  })
}

test "whatever fails, the output is saved whole or not at all" with scenarios {
  with_tool(() => check_all_or_nothing("-o out", input: "A: at 0,0 waits"))
}

test "a view from a stranger, or one that's too narrow, is a mistake" with scenarios {
  gate = "Dog: at 0,0 speed 1 chases Gate\nGate: at 6,8 waits"
  with_tool(() => {
    expect run_command("--table", input: "{gate}\nview from Wolf across 5")
      == refusal(1, "line 3: there's no runner named Wolf")
    expect run_command("--table", input: "{gate}\nview 6,8 across 0.009")
      == refusal(1, "line 3: this scene's view has to be at least 0.01 across")
  })
}

test "a cheetah that starts too far off tires before it gets there" with scenarios {
  expect_table(
    """
      Gazelle: at 10,0 speed 2 heads 0
      Cheetah: at 0,0 speed 4 then 1 after 4 chases Gazelle
      until 20
      """,
    """
      Nobody is caught.
      The chase is still on at time 20. Set a later 'until' to see more.

      """,
  )
}

test "a hound runs down a hare that tires" with scenarios {
  expect_table(
    """
      Hare: at 5,0 speed 3 then 1 after 2 flees Hound
      Hound: at 0,0 speed 2 chases Hare
      """,
    """
      #  Time  Place    Caught  By     Then
      1  9     (18, 0)  Hare    Hound  Hare's pack of 2 rests
      Everyone is at rest at time 9.

      """,
  )
}

test "a pirate with a second wind catches a ship that it couldn't before" with scenarios {
  expect_table(
    """
      Ship: at 8,0 speed 1 heads 90
      Pirate: at 0,0 speed 1 then 2 after 4 chases Ship
      """,
    """
      #  Time    Place       Caught  By      Then
      1  8.3713  (8, 8.371)  Ship    Pirate  Ship's pack of 2 heads 90° at speed 1
      Nobody is left to catch at time 8.3713.

      """,
  )
}

test "a cutter doesn't foresee that its ship will speed up" with scenarios {
  expect_table(
    """
      Ship: at 0,0 speed 3 then 4 after 2 heads 0
      Cutter: at 0,-20 speed 5 cuts off Ship
      """,
    """
      #  Time  Place    Caught  By      Then
      1  6     (22, 0)  Ship    Cutter  Ship's pack of 2 heads 0° at speed 4
      Nobody is left to catch at time 6.

      """,
  )
}

test "the default time counts the lower of two speeds" with scenarios {
  expect_table(
    """
      Deer: at 3,4 speed 2 flees Wolf
      Wolf: at 0,0 speed 1 then 0.5 after 2 chases Deer
      """,
    """
      Nobody is caught.
      The chase is still on at time 100. Set a later 'until' to see more.

      """,
  )
}

test "a change that's due after the end doesn't keep the chase going" with scenarios {
  expect_table(
    """
      Dog: at 0,0 speed 3 then 1 after 4 chases Bone
      Bone: at 6,0 waits
      """,
    """
      #  Time  Place   Caught  By   Then
      1  2     (6, 0)  Bone    Dog  Bone's pack of 2 rests
      Everyone is at rest at time 2.

      """,
  )
}

test "a then without its after is a mistake" with scenarios {
  with_tool(() => {
    expect run_command(
      "--table",
      input: "Bone: at 6,0 waits\nDog: at 0,0 speed 3 then 1 chases Bone",
    ) == refusal(1, "line 2: expected 'after', but found 'chases'")
  })
}

test "a catch at the very time of a change gives the pack's new speed" with scenarios {
  (time, speed) = each((4.0, 1), (4.00001, 2))
  (x, setting) = each((0, ""), (-1, "reach 1"))
  expect_table(
    """
      Cart: at 8,0 speed 2 heads 0
      Dog: at {x},0 speed 4 then 1 after {time} chases Cart
      {setting}
      """,
    """
      #  Time  Place    Caught  By   Then
      1  4     (16, 0)  Cart    Dog  Cart's pack of 2 heads 0° at speed {speed}
      Nobody is left to catch at time 4.

      """,
  )
}

test "two who catch each other rest, and a latecomer joins them" with scenarios {
  expect_table(
    """
      Ada: at -1,0 speed 1 chases Bo
      Bo: at 1,0 speed 1 chases Ada
      Cy: at -5,0 speed 1 chases Ada
      """,
    """
      #  Time  Place   Caught                   By   Then
      1  1     (0, 0)  Ada                      Bo
      2  1     (0, 0)  Bo                       Ada  Bo's pack of 2 rests; Cy switches to it
      3  5     (0, 0)  nobody new in Bo's pack  Cy   Bo's pack of 3 rests
      Everyone is at rest at time 5.

      """,
  )
}

test "a pack keeps the distance that its guide kept" with scenarios {
  expect_table(
    """
      Post: at 0,0 waits
      Dog: at 10,0 speed 2 chases Post keeping 3
      Fox: at 23,0 speed 1 chases Dog
      """,
    """
      #  Time  Place   Caught  By   Then
      1  20    (3, 0)  Dog     Fox  Dog's pack of 2 chases Post at speed 1, keeping 3 away
      Nobody is left to catch at time 20.

      """,
  )
}

test "a cheetah that tires at its reach slows the pack" with scenarios {
  expect_table(
    """
      Gazelle: at 9,0 speed 2 heads 0
      Cheetah: at 0,0 speed 4 then 1 after 4 chases Gazelle
      reach 1
      """,
    """
      #  Time  Place    Caught   By       Then
      1  4     (17, 0)  Gazelle  Cheetah  Gazelle's pack of 2 heads 0° at speed 1
      Nobody is left to catch at time 4.

      """,
  )
}

test "a scene's file may have a title, comments and blank lines" with scenarios {
  pond = """
    title Problem #3  # for Monday

    Duck: at 5@90 speed 1 circles 0,0 clockwise
    Dog: at 0,0 speed 2 chases Duck  # from the middle
    """
  catches = """
    #  Time   Place         Caught  By   Then
    1  2.904  (2.74, 4.18)  Duck    Dog  Duck's pack of 2 circles (0, 0) clockwise at speed 1
    Nobody is left to catch at time 2.904.

    """
  with_tool(() => {
    write_file("pond.txt", pond)
    expect run_command("pond.txt --table") == CommandResult { stdout: catches }
  })
}

test "a gap that's too small for the arithmetic is reported, and fails" with scenarios {
  input = "Dog: at 0,0 speed 1 then 1e9 after 4 chases Bone\nBone: at 6,0 waits"
  ending = "Unfinished: at time 4, a gap is too small for the arithmetic. Set a larger 'reach'."
  with_tool(() => {
    expect run_command("--table", input: input)
      == CommandResult { ..refusal(3, ending), stdout: "Nobody is caught.\n{ending}\n" }
  })
}

test "a scene in which nothing happens isn't saved over either" with scenarios {
  with_tool(() => {
    write_file("oak.txt", "Oak: at 0,0 waits\n")
    expect run_command("oak.txt -o ./oak.txt") == refusal(2, "the output would overwrite the scene")
  })
}
