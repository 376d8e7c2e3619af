import ./chase
import ./fixtures { plain_steps }
import ./parse
import ./plane { distance, point }
import ./report

fn shot_of(text: Str) -> Shot {
  scene = parse.scene(text)
  Shot(scene, chase.run(scene, plain_steps))
}

fn omissions(text: Str) -> Text { report.omissions(parse.scene(text), shot_of(text)).join(" ") }

// The catch is at time 10.
const gate = "Dog: at 0,0 speed 1 chases Gate\nGate: at 10,0 waits"
const long_gate = "{gate}\nDuck: at 5,0.1 speed 0.01 circles 5,0\nuntil 20"

test "the edge counts as inside up to half a pixel beyond it" {
  // A pixel is a hundredth, so the east edge is 0.4 or 0.6 of one short of the gate.
  expect omissions("{gate}\nview 6.596,0 across 6.8") == ""
  expect omissions("{gate}\nview 6.594,0 across 6.8")
    == "Catches not shown: 1. Never in view: Gate."
}

test "a catch in the same instant as either end of the stretch is shown" {
  (stretch, is_shown) = each(
    ("10.00009 to 12", true),
    ("10.00011 to 12", false),
    ("0 to 9.99991", true),
    ("0 to 9.99989", false),
  )
  expect shot_of("{long_gate}\nshow {stretch}").catches_not_shown().is_empty() == is_shown
}

test "a chase that ends at the start of the stretch is shown whole" {
  scene = each("{gate}\nshow 10", "{gate}\nreach 1\nshow 9", "{long_gate}\nshow 20")
  expect shot_of("{scene} to 30").stretch.start == 0.0
}

test "a very short stretch is shown, with enough digits" {
  expect omissions("{long_gate}\nshow 19.999999 to 30")
    == "Shown from time 19.999999 to 20. Catches not shown: 1."
}

test "a chase that's over at once is all in its stretch" {
  expect omissions("A: at 0,0 speed 1 chases B\nB: at 0,0 waits\nshow {each(0, 1)} to 2")
    == "Shown from time 0 to 0."
}

test "with no view, the plot fits the stretch, down to a thousandth of the span" {
  cart = "Cart: at 0,0 speed 1 heads 0\nDog: at -10,0 speed 2 chases Cart\nuntil 20"
  (end, across) = each((14.0, 2.0 / view.fill), (12.001, 0.01))
  shot = shot_of("{cart}\nshow 12 to {end}")
  east_edge = shot.view.pixel(point((12.0 + end + across) / 2.0, 0.0))
  expect distance(east_edge, point(frame.high.x, frame.center().y)) < 0.1
}

test "a runner is seen if it only curves into view between two steps" {
  // The duck's steps are 0.2 long, and the chord of one misses its middle by 0.001.
  duck = "Duck: at 5@{90.0 - 0.02.to_degrees()} speed 1 circles 0,0\nuntil 1"
  expect omissions("{duck}\nview 0,5.00995 across 0.02") == ""
  expect omissions("{duck}\nview 0,5.01005 across 0.02") == "Never in view: Duck."
}
