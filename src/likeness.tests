// Rule 6 in NOTES.md: the picture shows the chase that was worked out.
import ./drawn { Shape }
import ./parse
import ./picture
import ./plane { Point, distance, point }
import ./report
import ./scene { Id }
import ./showing { Showing, default_seconds }
import ./viewer { Element, Track, along, number, numbers_in, without_animations }

// In pixels. Thinning a trail may move it by a tenth along each axis, and the rest is rounding.
const tolerance = 0.2

// Chases that are over at once, that are tiny, and that are far from the origin.
const odd_scenes: List<Text> = [
  "A: at 0,0 waits",
  "A: at 0,0 waits\nB: at 0,0 speed 1 chases A\nC: at 1,1 speed 1 flees B",
  "A: at 0,0 speed 2 chases B\nB: at 3e-7,0 speed 1 heads 90",
  "A: at 1e5,-1e5 speed 2 chases B\nB: at 100003,-1e5 speed 1 heads 90",
]

// Tries those, and 160 drawn scenes, of which a third have no time limit of their own, and a
// quarter have changes of speed.
fn each_showing() -> Showing {
  if each(true, false) { return Showing(parse.scene(each(odd_scenes))) }
  (shape, seed) = (each(Shape.all), each(0..40))
  var scene = if seed < 30 {
    drawn.scene(shape, seed)
  } else {
    drawn.scene_with_changes(shape, seed)
  }

  if seed % 3 == 0 { scene.until = none }
  Showing(scene, if seed % 5 == 0 { 2.5 } else { default_seconds })
}

fn Showing.expect_runner_at(self, id: Id, second: F64, pixel: Point) {
  expect distance(pixel, @runner_at(id, second)) <= tolerance
  expect @paper.low.x < pixel.x < @paper.high.x and @paper.low.y < pixel.y < @paper.high.y
}

// Returns the seconds at which either the runner or its animation turns. Both go straight between
// those, so that's where they're furthest apart.
fn Showing.turns(self, id: Id, track: Track) -> List<F64> {
  track.times + @outcome.trails[id].waypoints.map(waypoint => @second_of(waypoint.time))
}

test "each dot is always where its runner was, in its runner's color" {
  set_time_limit(120s)
  showing = each_showing()
  dots = showing.picture.group("runners").children
  expect dots.size == showing.scene.runners.size
  expect Set.of(dots.map(dot => dot.attribute("fill"))).size == dots.size
  for id, dot in dots {
    expect dot.attribute("fill") == showing.color(id)
    showing.expect_runner_at(id, showing.seconds, dot.point("cx", "cy"))
    (x, y) = (dot.track("cx"), dot.track("cy"))
    for second in showing.turns(id, x) {
      showing.expect_runner_at(id, second, point(x.at(second), y.at(second)))
    }
  }
}

test "no dot is hidden under another of its pack" {
  set_time_limit(120s)
  showing = each_showing()
  radii = showing.picture.group("runners").children.map(dot => dot.track("r"))
  for phase in showing.outcome.phases {
    second = showing.second_of(phase.start) + showing.blink()
    for guide in phase.lineup.guides {
      sizes = phase.lineup.packs.members(guide).map(id => radii[id].at(second)) + [0.0]
      for at in 1..sizes.size { expect sizes[at - 1] > sizes[at] }
    }
  }
}

test "each trail grows from its runner's start, and always ends where its runner was" {
  set_time_limit(120s)
  showing = each_showing()
  curves = showing.picture.group("trails").children
  expect curves.size == showing.scene.runners.size
  for id, curve in curves {
    [line, ring] = curve.children else panic("a trail is a line and a ring")
    expect curve.attribute("stroke") == showing.color(id)
    showing.expect_runner_at(id, 0.0, ring.point("cx", "cy"))

    corners = line.corners()

    // Only the first dash shows, less its offset. A browser scales both to the stated length.
    length = List.filled_by(corners.size - 1, at => distance(corners[at], corners[at + 1])).sum()
    stated = line.number("pathlength")
    [dash, gap] = line.attribute("stroke-dasharray").words().map(word => number(word))
      else panic("there should be a dash and a gap")
    expect dash == stated and gap >= stated
    offset = line.track("stroke-dashoffset")
    for second in showing.turns(id, offset) {
      shown = if stated == 0.0 { 0.0 } else { (dash - offset.at(second)) * length / stated }
      showing.expect_runner_at(id, second, along(corners, shown))
    }
  }
}

// Returns the guide of each pack that's watching another at this time, and the other's guide.
fn Showing.watches(self, time: F64) -> List<(Id, Id)> {
  if time == @outcome.end_time { return [] }
  var watches = List<(Id, Id)>()
  for id in 0..@scene.runners.size {
    if @watched_by(id, time) is some(target) { watches.push((id, target)) }
  }

  watches
}

data SightLine { color: Text, from: Point, to: Point }

fn Showing.expect_sight_lines(self, time: F64, lines: [SightLine]) {
  watches = @watches(time)
  expect lines.map(line => line.color) == watches.map(((watcher, _)) => @color(watcher))
  for at, (watcher, target) in watches {
    @expect_runner_at(watcher, @second_of(time), lines[at].from)
    @expect_runner_at(target, @second_of(time), lines[at].to)
  }
}

// An animation's times are rounded to a millionth of its loop, which has 3 seconds at its end.
fn Showing.blink(self) -> F64 { 1e-6 * (@seconds + 3.0) }

test "a moving sight line joins each pack to the one that it watches, and there's no other" {
  set_time_limit(120s)
  showing = each_showing()
  lines = showing.picture.group("live-sight-lines").children
  tracks = lines.map(line => ["opacity", "x1", "y1", "x2", "y2"].map(name => line.track(name)))
  for at, phase in showing.outcome.phases {
    start = showing.second_of(phase.start) + showing.blink()
    end_time = showing.outcome.phases.get(at + 1)?.start else showing.outcome.end_time
    end = showing.second_of(end_time) - showing.blink()
    if end <= start { continue }
    for count in 0..=20 {
      second = start + (end - start) * F64(count) / 20.0
      var shown = List<SightLine>()
      for index, line in lines {
        [opacity, x1, y1, x2, y2] =
          tracks[index].map(track => track.at(second)) else panic("there are five tracks")
        if opacity == 0.0 { continue }
        color = line.attribute("stroke")
        shown.push(SightLine { color, from: point(x1, y1), to: point(x2, y2) })
      }

      showing.expect_sight_lines(showing.time_at(second), shown)
    }
  }

  for line in lines {
    expect line.number("opacity") == 0.0
    expect line.track("opacity").at(showing.seconds + showing.blink()) == 0.0
  }
}

fn Showing.appears_at(self, element: Element, time: F64) -> Bool {
  (opacity, second) = (element.track("opacity"), @second_of(time))
  (second < @blink() or opacity.at(second - @blink()) <= 0.25)
    and opacity.at(second + @blink()) == 1.0
    and opacity.values.last() == 1.0
}

test "the faint sight lines are those of evenly spaced times, and appear then" {
  set_time_limit(120s)
  showing = each_showing()
  groups = showing.picture.group("sight-lines").children
  times = min(150 / showing.scene.runners.size, 30)
  var total = 0
  for count in 0..times {
    time = showing.outcome.end_time * F64(count) / F64(times)
    lines = groups.flat_map(group => {
      group.children.filter(line => showing.appears_at(line, time)).map(line => SightLine {
        color: group.attribute("stroke"),
        from: line.point("x1", "y1"),
        to: line.point("x2", "y2"),
      })
    })

    showing.expect_sight_lines(time, lines)
    total += lines.size
  }

  expect total == groups.sum(group => group.children.size)
}

// Returns the words in each column of a row. A cell may be wrapped onto several lines.
fn columns(lines: [Element]) -> List<Text> {
  lines.chunks_by(line => line.attribute("x")).map(cell => cell.map(line => line.words).join(" "))
}

// agreement.tests compares these rows with the slow model.
test "the picture's table has every catch, on the page, and lights it up at its time" {
  set_time_limit(120s)
  showing = each_showing()
  shown = showing.picture.rows()
  expect shown.size == showing.outcome.catches.size
  expect showing.picture.children.any(part => part.words == "Nobody is caught.") == shown.is_empty()

  [_, _, width, height] = showing.picture.attribute("viewbox").words().map(word => number(word))
    else panic("a view box has four numbers")
  var bottom = 0.0
  for at, row in report.rows(showing.scene, showing.outcome) {
    lines = shown[at].all("text")
    expect columns(lines) == (row.cells(at + 1) + [row.then]).filter(cell => not cell.is_empty())
    expect showing.appears_at(shown[at], showing.outcome.catches[at].time)
    for line in lines {
      expect showing.paper.high.x < line.number("x") < width and bottom < line.number("y") < height
    }

    for line in lines { bottom = max(bottom, line.number("y")) }
  }
}

test "the text table has the same rows as the picture's" {
  set_time_limit(120s)
  showing = each_showing()
  shown = showing.picture.rows()
  text = report.text(showing.scene, showing.outcome)
  lines = text.lines().map(line => line.words().list().join(" "))
  expect lines[1..lines.size - 1] == shown.map(row => columns(row.all("text")).join(" "))
}

test "each catch's number is on the plot once, and points at where it happened" {
  set_time_limit(120s)
  showing = each_showing()
  catches = showing.outcome.catches
  var marked = List<Int>()
  for mark in showing.picture.marks() {
    numbers = numbers_in(mark.all("text")[0].words)
    spot = mark.all("line")[0].point("x1", "y1")
    expect showing.appears_at(mark, catches[numbers[0] - 1].time)

    // A later catch shares the mark if it's within 8 pixels of the first.
    for at, row in numbers {
      leeway = if at == 0 { tolerance } else { 8.0 + tolerance }
      expect distance(spot, showing.paper.pixel(catches[row - 1].place)) <= leeway
    }

    marked.extend(numbers)
  }

  expect marked.sorted() == List.filled_by(catches.size, at => at + 1)
}

test "a still picture is the moving one without its animations" {
  set_time_limit(120s)
  showing = each_showing()
  expect viewer.open(picture.draw(showing.scene, showing.outcome, none))
    == without_animations(showing.picture)
}
