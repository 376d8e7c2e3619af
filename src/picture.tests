import ./fixtures { outcome_of, relay }
import ./parse
import ./viewer { Element, Track }

fn svg_of(text: Str) -> Text { draw(parse.scene(text), outcome_of(text), 12.0) }

fn picture_of(text: Str) -> Element { viewer.open(svg_of(text)) }

test "lists the runners, every catch and the ending" {
  words = picture_of(relay).all_words()
  expect words.contains("Runners A chases C at speed 3 B chases C at speed 3 C heads 0° at speed 1")
  expect words.ends_with(
    "Catches # Time Place Caught By "
      + "1 1 (3, 0) C B C's pack of 2 heads 0° at speed 1; A switches to it "
      + "2 11 (13, 0) B in C's pack A C's pack of 3 heads 0° at speed 1 "
      + "Nobody is left to catch at time 11."
  )
  expect svg_of(relay).contains("C&#39;s pack")
}

test "names each start, and numbers each catch" {
  expect picture_of(relay).all_words().contains(" A B C 1 2 ")
}

test "the time line has a diamond for each instant with catches" {
  picture = picture_of(relay)
  expect picture.all_words().contains(" time 0 2 4 6 8 10 Runners")
  diamonds = picture.all("path")
  expect diamonds.size == 2 and diamonds[0].attribute("d").starts_with("M133.82 ")
}

test "a scene in which nothing happens still makes a picture" {
  text = svg_of(each("A: at 0,0 waits", "A: at 0,0 waits\nB: at 0,0 speed 1 chases A"))
  expect viewer.open(text).all_words().ends_with("Everyone is at rest at time 0.")
  expect not text.lower_ascii().contains("nan") and not text.contains("inf")
}

test "every animation has a value for each key, and keys in order from 0 to 1" {
  text = each(relay, "A: at 0,0 speed 1 chases B\nB: at 0,0 speed 1 circles 1,1\nuntil 9")
  animations = picture_of(text).all("animate")
  expect not animations.is_empty()
  for animation in animations {
    Track { times, values, .. } = animation.as_track()
    expect times.size == values.size and times[0] == 0.0 and times.last() == 15.0
    for at in 1..times.size { expect times[at - 1] <= times[at] }
  }
}

test "a runner's dot slows down at the moment that its row lights up" {
  picture = picture_of(relay)
  b_moves = picture.group("runners").children[1].track("cx")
  first_row = picture.rows()[0].track("opacity")

  // B runs 3 in the first of 11 units of time, and then 10 more. The chase takes 12 seconds of 15.
  expect (b_moves.times[1] / 15.0).is_near(0.8 / 11.0, 1e-3)
  expect (first_row.times[1] / 15.0).is_near(0.8 / 11.0, 1e-5)
  xs = b_moves.values
  expect ((xs[1] - xs[0]) / (xs[xs.size - 1] - xs[0])).is_near(3.0 / 13.0, 1e-3)
}

test "the list of runners gives a change right after the speed" {
  (habit, listed) = each(
    ("chases Gazelle", "chases Gazelle at speed 4 (1 after time 4)"),
    ("flees Gazelle keeping 2", "flees Gazelle at speed 4 (1 after time 4), keeping 2 away"),
    ("heads 90", "heads 90° at speed 4 (1 after time 4)"),
    ("waits", "rests"),
  )
  picture = picture_of("""
    Cheetah: at 0,0 speed 4 then 1 after 4 {habit}
    Gazelle: at 10,0 speed 2 heads 0
    until {each(1, 20)}
    """)
  expect picture.all_words()
    .contains("Runners Cheetah {listed} Gazelle heads 0° at speed 2 Catches")
}

test "a change gets no mark, no diamond and no row" {
  picture = picture_of("""
    Cart: at 4,0 speed 1 then 0.5 after 6 heads 0
    Dog: at 0,0 speed 1 then 3 after 2 chases Cart
    until 10
    """)
  expect [picture.marks(), picture.all("path"), picture.rows()].all(parts => parts.size == 1)
  expect picture.all_words().ends_with("pack of 2 heads 0° at speed 1 Time is up at 10.")
}
