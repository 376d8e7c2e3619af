// Rule 12 in NOTES.md: every catch is marked or listed, and every mark lies on the plot. The marks
// are read back from the picture.
import random
import ../chase
import ../fixtures { command_steps }
import ../parse
import ../picture
import ../plane { distance }
import ../showing { Showing, each_close_up, each_whole_picture, whole_tolerance }
import ../viewer { Paper, numbers_in }

// Returns the words of each mark in a scene's picture, and expects it to lie wholly on the plot.
fn marks_of(text: Str) -> List<Text> {
  scene = parse.scene(text)
  svg = viewer.open(picture.draw(scene, chase.run(scene, command_steps), none))
  Paper { low, high, .. } = Paper.of(svg)
  svg.marks().map(mark => {
    box = mark.all("rect")[0]
    for corner in [box.point("x", "y"), box.point("x", "y") + box.point("width", "height")] {
      expect low.x <= corner.x <= high.x and low.y <= corner.y <= high.y
    }

    mark.all("text")[0].words
  })
}

test "a class of 30 that runs to two posts has two short marks" {
  var text = "East: at 10,0 waits\nWest: at -10,0 waits\n"
  for pupil in 1..=30 {
    text.add(
      "P{pupil}: at 0,{pupil} speed 1 chases {if pupil % 2 == 0 { "East" } else { "West" }}\n"
    )
  }

  expect marks_of(text) == ["1, 3, 5, 7, 9 +10 more", "2, 4, 6, 8, 10 +10 more"]
}

test "however catches crowd at the edges, each mark is on the plot and accounts for its own" {
  set_time_limit(120s)
  var rng = random.new(each(0..20)), text = "reach 0.9\n{each("", "view 0,0 across 20")}\n"

  // The posts are in a row that ends at a corner, and just too far apart to share a mark.
  (post_count, side) = ([2, 3, 16][rng.below(3)], [-10.0, 10.0][rng.below(2)])
  text.add("Oak: at {-side},-10 waits\n")
  for post in 0..post_count {
    text.add("p{post}: at {side},{10.0 - 0.3 * F64(post)} waits\n")
  }

  // Runner N arrives at time N, and often where the one before it did.
  var numbers = Map<Int, List<Int>>(), post = 0
  for number in 1..=10 + rng.below(110) {
    if rng.chance(0.4) { post = rng.below(post_count) }
    numbers.get_or_insert(post, []).push(number)
    place = "{0.9 * side},{10.0 - 0.3 * F64(post)}"
    text.add("r{number}: at {place} speed {0.1 / F64(number)} chases p{post}\n")
  }

  marks = marks_of(text)
  expect marks.size == numbers.size
  for at, own in numbers.values() {
    range_count = own.count(number => not own.has(number - 1))
    (listed, rest) = marks[at].cut_text(" +")
    given = viewer.numbers_in(listed)
    expect given == own[..given.size]
    if range_count <= 6 {
      expect given == own and rest is none
    } else {
      expect listed.split(',').count() == 5 and own[given.size] > own[given.size - 1] + 1
      expect rest == "{own.size - given.size} more"
    }
  }
}

test "each catch's number is on the plot once, and points at where it happened" {
  set_time_limit(120s)
  showing = each_whole_picture()
  catches = showing.outcome.catches
  var marked = List<Int>()
  for mark in showing.picture.marks() {
    numbers = numbers_in(mark.all("text")[0].words)
    spot = mark.all("line")[0].point("x1", "y1")
    expect showing.appears_at(mark, catches[numbers[0] - 1].time)

    // A later catch shares the mark if it's within 8 pixels of the first.
    for at, row in numbers {
      leeway = if at == 0 { whole_tolerance } else { 8.0 + whole_tolerance }
      expect distance(spot, showing.paper.pixel(catches[row - 1].place)) <= leeway
    }

    marked.extend(numbers)
  }

  expect marked.sorted() == List.filled_by(catches.size, at => at + 1)
}

test "each catch is either marked where and when it happened, or listed as not shown" {
  set_time_limit(120s)
  close = each_close_up()
  marks = close.picture.marks()
  var not_shown = List<Text>()
  for index, one in close.outcome.catches {
    pixel = close.pixel(one.place, one.time)
    own = marks.filter(mark => viewer.numbers_in(mark.all("text")[0].words).has(index + 1))
    if close.start <= one.time <= close.end and close.beyond(pixel) <= 0.5 {
      [mark] = own else panic("a catch should have one mark")
      expect distance(mark.all("line")[0].point("x1", "y1"), pixel) <= 0.5
      second = close.second_of(one.time)
      expect mark.track("opacity").at(second + 1e-6) == 1.0
    } else {
      expect own.is_empty()
      not_shown.push("{index + 1}")
    }
  }

  expect close.listed("Catches not shown") == not_shown
  expect close.picture.rows().size == close.outcome.catches.size
}

test "catches a pixel apart have a mark each" {
  close = Showing(parse.scene("""
    A: at 0,1 speed 1 chases B
    B: at 0,0 waits
    C: at 0.01,2 speed 1 chases D
    D: at 0.01,0 waits
    view 0,0 across 6.8
    """))
  expect close.picture.group("labels").all("line").map(line => line.number("x1")) == [412.0, 413.0]
}
