import ./chase
import ./fixtures { plain_steps, relay }
import ./parse

fn picture_of(text: Str) -> Text {
  scene = parse.scene(text)
  draw(scene, chase.run(scene, plain_steps), 12.0)
}

// Returns the words that a piece of SVG shows.
fn words_in(markup: Str) -> Text {
  markup.split('<')
    .filter_map(piece => piece.cut('>').1)
    .flat_map(text => text.words().list())
    .join(" ")
}

test "lists the runners, every catch and the ending" {
  words = words_in(picture_of(relay))
  expect words.contains("Runners A chases C at speed 3 B chases C at speed 3 C heads 0° at speed 1")
  expect words.ends_with(
    "Catches # Time Place Caught By "
      + "1 1 (3, 0) C B C&#39;s pack of 2 heads 0° at speed 1; A switches to it "
      + "2 11 (13, 0) B in C&#39;s pack A C&#39;s pack of 3 heads 0° at speed 1 "
      + "Nobody is left to catch at time 11."
  )
}

test "names each start, and numbers each catch" {
  expect words_in(picture_of(relay)).contains(" A B C 1 2 ")
}

test "the time line has a diamond for each instant with catches" {
  picture = picture_of(relay)
  expect words_in(picture).contains(" time 0 2 4 6 8 10 Runners")
  expect picture.count("<path") == 2 and picture.contains("<path d=\"M133.82 ")
}

test "a scene in which nothing happens still makes a picture" {
  picture = picture_of(each("A: at 0,0 waits", "A: at 0,0 waits\nB: at 0,0 speed 1 chases A"))
  expect words_in(picture).ends_with("Everyone is at rest at time 0.")
  expect not picture.lower_ascii().contains("nan") and not picture.contains("inf")
}

fn attribute(tag: Str, name: Str) -> Text {
  (_, some(rest)) = tag.cut_text(" {name}=\"") else panic("the attribute is missing")
  rest.cut('"').0
}

fn numbers_in(tag: Str, name: Str) -> List<F64> {
  attribute(tag, name).split(';').map(number => number.to_float() else panic("not a number"))
}

test "every animation has a value for each key, and keys in order from 0 to 1" {
  text = each(relay, "A: at 0,0 speed 1 chases B\nB: at 0,0 speed 1 circles 1,1\nuntil 9")
  tags = picture_of(text).split('<').filter(tag => tag.starts_with("animate "))
  expect not tags.is_empty()
  for tag in tags {
    times = numbers_in(tag, "keyTimes")
    expect times.size == numbers_in(tag, "values").size
    expect times[0] == 0.0 and times.last() == 1.0
    for at in 1..times.size { expect times[at - 1] <= times[at] }
  }
}

test "a runner's dot slows down at the moment that its row lights up" {
  picture = picture_of(relay)
  (_, some(dots)) = picture.cut_text("id=\"runners\"") else panic("there are no dots")
  b_moves = dots.split('<').filter(tag => tag.contains("attributeName=\"cx\""))[1]
  (_, some(first_row)) = picture.cut_text("class=\"catch\"") else panic("there are no rows")

  // B runs 3 in the first of 11 units of time, and then 10 more. The chase takes 12 seconds of 15.
  (times, xs) = (numbers_in(b_moves, "keyTimes"), numbers_in(b_moves, "values"))
  expect times[1].is_near(0.8 / 11.0, 1e-3)
    and numbers_in(first_row, "keyTimes")[1].is_near(0.8 / 11.0, 1e-5)
  expect ((xs[1] - xs[0]) / (xs[xs.size - 1] - xs[0])).is_near(3.0 / 13.0, 1e-3)
}

test "the list of runners gives a change right after the speed" {
  (habit, listed) = each(
    ("chases Gazelle", "chases Gazelle at speed 4 (1 after time 4)"),
    ("flees Gazelle keeping 2", "flees Gazelle at speed 4 (1 after time 4), keeping 2 away"),
    ("heads 90", "heads 90° at speed 4 (1 after time 4)"),
    ("waits", "rests"),
  )
  picture = picture_of("""
    Cheetah: at 0,0 speed 4 then 1 after 4 {habit}
    Gazelle: at 10,0 speed 2 heads 0
    until {each(1, 20)}
    """)
  expect words_in(picture).contains("Runners Cheetah {listed} Gazelle heads 0° at speed 2 Catches")
}

test "a change gets no mark, no diamond and no row" {
  picture = picture_of("""
    Cart: at 4,0 speed 1 then 0.5 after 6 heads 0
    Dog: at 0,0 speed 1 then 3 after 2 chases Cart
    until 10
    """)
  expect ["class=\"mark\"", "<path", "class=\"catch\""].all(part => picture.count(part) == 1)
  expect words_in(picture).ends_with("pack of 2 heads 0° at speed 1 Time is up at 10.")
}
