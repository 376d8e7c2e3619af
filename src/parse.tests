import tasks

const sample = """
  # A comment, and then a blank line.

  title The  hare's last run  # not part of the title
  Hare: at 0,0 speed 1 heads 90
  Fox: at -3.5,2 speed 2 chases Hare
  Oak: at 2@0 waits
  reach 0.5
  until 20
  """

// Returns the mistake in a scene, as its line number and message.
fn mistake_in(text: Str) -> Text {
  _ = scene(text) catch e { return "{e.line_number else 0}: {e.message}" }
  "no mistake"
}

test "reads settings, and runners in order of their names" {
  expect scene(sample) == Scene {
    title: "The hare's last run",
    runners: [
      Runner { name: "Fox", start: point(-3.5, 2.0), speed: 2.0, habit: :watch(1, :chase) },
      Runner { name: "Hare", start: point(0.0, 0.0), speed: 1.0, habit: :head(90.0) },
      Runner { name: "Oak", start: point(2.0, 0.0), speed: 0.0, habit: :wait },
    ],
    reach: 0.5,
    until: 20.0,
  }
}

test "a title keeps a problem's number" {
  line = each("title Problem #3", "title Problem #3  # for Monday")
  expect scene("{line}\nA: at 0,0 waits").title == "Problem #3"
}

test "a title keeps any word that starts with # and a digit, and loses just its comment" {
  word = "#{each(0..10)}{each("", "2", "b:")}"
  heading = each("*", "Problem *", "* and * in C#").replace("*", word)
  comment = each("", " #", " # 4", " #four #4", " ##4", " #-4", "\t#é")
  expect scene("{each("", "  ")}title {heading}{comment}\nA: at 0,0 waits").title == heading
}

test "on any other line, # and a digit begins a comment" {
  line = each("", "# title", "reach 1", "until 2", "B: at 1,0 speed 1 chases title")
  expect scene("title: at 0,0 waits #1\n{line} #{each(0..10)} title")
    == scene("title: at 0,0 waits\n{line}")
}

test "reads a file from Windows" {
  expect scene("\u{feff}{sample.replace("\n", "\r\n")}") == scene(sample)
}

test "a place can be a radius and an angle" {
  expect plane.distance(scene("A: at 2@30 waits").runners[0].start, point(3.0.sqrt(), 1.0)) < 1e-15
}

test "says what's wrong with the names" {
  expect mistake_in("# nothing") == "0: there are no runners"
  expect mistake_in(": at 0,0 waits") == "1: a name has to come before the colon"
  expect mistake_in("A: at 0,0 waits\n\nA: at 1,0 waits") == "3: there's already a runner named A"
  expect mistake_in("A: at 0,0 speed 1 chases B") == "1: there's no runner named B"
  expect mistake_in("A: at 0,0 speed 1 chases A") == "1: A can't be its own target"
}

test "says what's wrong with the words" {
  expect mistake_in("A: 0,0") == "1: expected 'at', but found '0,0'"
  expect mistake_in("A: at 0,0") == "1: expected 'speed' or 'waits', but the line ends"
  expect mistake_in("A: at 0,0 waits here") == "1: expected the end of the line, but found 'here'"
  expect mistake_in("A at 0,0 waits").starts_with("1: expected a runner's name with a colon")
  setting = each("title", "reach", "until")
  expect mistake_in("{setting} 1\n{setting} 2") == "2: {setting} is given twice"
}

test "refuses a speed that's out of range" {
  speed = each("0", "-1", "1e-10", "2e9", "1e999", "nan", "inf", "fast")
  expect mistake_in("A: at 0,0 speed {speed} heads 0")
    == "1: expected a speed from 1e-9 to 1e9, but found '{speed}'"
}

test "refuses a malformed place" {
  word = each("3", "3,", ",4", "3,4,5", "3@", "2e9,0", "nan,0")
  expect mistake_in("A: at {word} waits")
    == "1: expected a place such as 3,4 or 5@90, but found '{word}'"
}

test "damaged input is read or refused, and never crashes" (position: u16, new_byte: u8?) {
  var input = copy sample.bytes
  index = Int(position) % input.size
  if new_byte is some(byte) { input[index] = byte } else { input.truncate(index) }
  _ = tasks.isolated(limits: tasks.Limits { cpu: :total(1s) }, () => mistake_in(input.utf8_lossy()))
}

test "refuses a start that leaves no direction to run in" {
  expect mistake_in("A: at 1,2 speed 1 circles 1,2")
    == "0: A starts right on the center of its circle, and can't tell which way to run"
  expect mistake_in("A: at 1,2 speed 1 flees B\nB: at 1,2 waits")
    == "0: A starts right on its target, and can't tell which way to run"
}

const gate = "Dog: at 0,0 speed 1 chases Gate\nGate: at 6,8 waits"

test "reads a view and a stretch, before the runners or after them" {
  fixed = scene("view 6,8 across 0.01\nshow 0 to 2.5\n{gate}")
  expect fixed.view == Window { center: :place(point(6.0, 8.0)), across: 0.01 }
  expect fixed.show == Stretch { start: 0.0, end: 2.5 }
  expect scene("{gate}\nview from Gate across 5").view == Window { center: :runner(1), across: 5.0 }
}

test "says what's wrong with a view or a stretch, and on which line" {
  (lines, mistake) = each(
    ("view 0,0 across 1\nview from Dog across 1", "4: view is given twice"),
    ("show 0 to 1\nshow 1 to 2", "4: show is given twice"),
    ("view from Wolf across 5", "3: there's no runner named Wolf"),
    ("view Dog across 5", "3: expected a place such as 3,4 or 5@90, but found 'Dog'"),
    ("view 0,0", "3: expected 'across', but the line ends"),
    ("view 0,0 across 2e9", "3: expected a width up to 1e9, but found '2e9'"),
    ("show 2 to 2", "3: show's second time has to be after its first"),
    ("show 2 to 0", "3: show's second time has to be after its first"),
    ("show -1 to 2", "3: expected 0 or a time from 1e-9 to 1e9, but found '-1'"),
    ("show 1 2", "3: expected 'to', but found '2'"),
  )
  expect mistake_in("{gate}\n{lines}") == mistake
}

test "a view under a thousandth of the span is refused, with the least width" {
  view = "view {each("6,8", "from Dog")} across {each("0.009", "0.0099999", "1e-10", "0", "-1")}"
  expect mistake_in("\n{view}\n{gate}") == "2: this scene's view has to be at least 0.01 across"
}

test "a thousandth of the span is allowed, however the span is rounded" {
  runners = "A: at 0,0 waits\nB: at 10@{each(0..360)} waits"
  expect mistake_in("{runners}\nview 0,0 across 0.01") == "no mistake"
}

test "the least width that's advised is allowed" (x: i16, y: i16) {
  text = "A: at 0,0 waits\nB: at {x}e{each(-9, 0, 4)},{y}e-9 waits\nview 0,0 across"
  advised = mistake_in("{text} 0").words().get(9) else panic("no width is advised")
  expect mistake_in("{text} {advised}") == "no mistake"
}

test "reads a change of speed before any habit" {
  habit = each("chases B", "cuts off B", "flees B keeping 1", "circles 1,1", "heads 0", "waits")
  (speed, time) = (each(1e-9, 4.0, 1e9), each(1e-9, 2.5, 1e9))
  steady = scene("A: at 0,0 speed 4 {habit}\nB: at 1,0 waits")
  changing = scene("A: at 0,0 speed 4 then {speed} after {time} {habit}\nB: at 1,0 waits")
  expect changing.runners[0] == Runner { ..steady.runners[0], change: Change { speed, time } }
}

test "refuses a second speed or a time that's out of range" {
  word = each("0", "-1", "1e-10", "2e9", "1e999", "nan", "inf", "soon")
  expect mistake_in("A: at 0,0 speed 1 then {word} after 1 heads 0")
    == "1: expected a speed from 1e-9 to 1e9, but found '{word}'"
  expect mistake_in("A: at 0,0 speed 1 then 2 after {word} heads 0")
    == "1: expected a time from 1e-9 to 1e9, but found '{word}'"
}

test "refuses half a change, a second one, or one that doesn't follow a speed" {
  (words, mistake) = each(
    ("speed 3 then 1 heads 0", "expected 'after', but found 'heads'"),
    ("speed 3 then 1 after", "expected a time from 1e-9 to 1e9, but the line ends"),
    ("speed 3 then 1 after 2 then 3 after 4 heads 0", "a speed can only change once"),
    ("speed 3 heads 0 then 1 after 2", "expected the end of the line, but found 'then'"),
    ("then 1 after 2 waits", "expected 'speed' or 'waits', but found 'then'"),
  )
  expect mistake_in("{gate}\nA: at 1,1 {words}") == "3: {mistake}"
}
