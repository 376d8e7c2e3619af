// Rule 6 in NOTES.md: close-ups are read back and played, and compared with the chase.
import ../chase
import ../drawn
import ../fixtures { relay }
import ../parse
import ../picture
import ../plane { Point, distance, point }
import ../report
import ../scene { Id }
import ../showing { Showing, default_seconds, each_close_up }
import ../viewer { Element }

// Every close-up here plays for the same time.
const seconds = default_seconds

// Returns the parts of a group that have this runner's color, as their `fill` or `stroke`.
fn Showing.parts_of(self, id: Id, group: Str, paint: Str) -> List<Element> {
  color = @color(id)
  @picture.group(group).children.filter(part => part.tag.get(paint) == color)
}

// Returns the seconds halfway between these keys, where a line strays furthest from a curve.
fn between_keys(times: [F64]) -> List<F64> {
  var middles = List<F64>()
  for at in 1..times.size {
    is_apart = times[at] - times[at - 1] > 1e-6
    if is_apart and times[at] <= seconds { middles.push((times[at - 1] + times[at]) / 2.0) }
  }

  middles
}

fn even_seconds() -> List<F64> {
  List.filled_by(100, count => seconds * (F64(count) + 0.5) / 100.0)
}

test "the square is the one that was asked for, or else holds the whole stretch" {
  set_time_limit(120s)
  close = each_close_up()
  window = close.scene.view else {
    for id in 0..close.scene.runners.size {
      expect even_seconds().all(second => close.beyond(close.runner_at(id, second)) < 0.0)
    }

    return
  }

  center = if window.center is :place(place) { place } else { Point.zero() }
  corner = center + point(-window.across, window.across) / 2.0
  expect distance(close.paper.pixel(center), close.middle()) < 0.05
  expect distance(close.paper.pixel(corner), close.paper.low) < 0.05
  captions =
    close.picture.children.map(part => part.words).filter(words => words.starts_with("As "))
  if window.center is :runner(id) {
    expect captions == ["As seen from r{id}"]
  } else {
    expect captions.is_empty()
  }
}

test "a dot is where its runner is while that's in view, and is hidden otherwise" {
  set_time_limit(120s)
  close = each_close_up()
  for id in 0..close.scene.runners.size {
    [dot] = close.parts_of(id, "runners", "fill") else {
      expect even_seconds().all(second => close.beyond(close.runner_at(id, second)) > 0.4)
      continue
    }

    (x, y, opacity) = (dot.track("cx"), dot.track("cy"), dot.track("opacity"))
    for second in even_seconds() + between_keys(x.times) + [seconds + 1.0] {
      runner = close.runner_at(id, second)
      if opacity.at(second) == 0.0 {
        expect close.beyond(runner) > 0.4
      } else {
        expect distance(point(x.at(second), y.at(second)), runner) <= 0.3
        expect close.beyond(runner) < 0.6
      }
    }

    expect dot.point("cx", "cy") == point(x.at(seconds + 1.0), y.at(seconds + 1.0))
    expect (dot.tag.get("opacity") == "0") == (opacity.at(seconds + 1.0) == 0.0)
  }
}

// Returns the end of the part of a trail's piece that shows at this second.
fn head_of(corners: [Point], length: F64, offset: F64) -> Point {
  if length == 0.0 { return corners[0] }
  sides = List.filled_by(corners.size - 1, at => distance(corners[at], corners[at + 1]))
  viewer.along(corners, (length - offset) / length * sides.sum())
}

test "a trail is drawn just where its runner has been in the square" {
  set_time_limit(120s)
  close = each_close_up()
  for id in 0..close.scene.runners.size {
    var unexplained =
      even_seconds().filter(second => close.beyond(close.runner_at(id, second)) < -0.1)
    for line in close.parts_of(id, "trails", "stroke").flat_map(curve => curve.all("polyline")) {
      (corners, length) = (line.corners(), line.number("pathlength"))
      offset = line.track("stroke-dashoffset")
      expect corners.all(corner => close.beyond(corner) <= 0.0)
      expect offset.values.first() == length and offset.values.last() == 0.0

      // The first key only holds the piece back, unless the piece begins with the film.
      keys = offset.times[offset.times.size - 1 - corners.size..offset.times.size - 1]
      for second in between_keys(keys) {
        head = head_of(corners, length, offset.at(second))
        expect distance(head, close.runner_at(id, second)) <= 0.3
      }

      unexplained.retain(second => not (keys[0] <= second <= keys[keys.size - 1]))
    }

    expect unexplained.is_empty()
  }
}

test "packs stand as they did, from the start of the stretch to its end" {
  set_time_limit(120s)
  close = each_close_up()
  for second in [0.0, 0.1, 6.0, seconds + 1.0] {
    phase = close.phase_at(close.time_at(second))
    for id, guide in phase.lineup.packs.guides {
      [dot] = close.parts_of(id, "runners", "fill") else continue
      rings = phase.lineup.packs.members(guide).count(member => member >= id)
      if phase.lineup.packs.members(guide).size > 7 { continue }  // Those are scaled down.
      expect dot.track("r").at(second).is_near(5.5 * F64(rings).sqrt(), 0.01)
    }
  }
}

// Returns where a runner's pack and the one that it watches are, if the runner guides a pack.
fn Showing.sight(self, id: Id, second: F64) -> (Point, Point)? {
  target = try @watched_by(id, @time_at(second))
  (@runner_at(id, second), @runner_at(target, second))
}

// Returns how far beyond the edge a line is where it comes nearest the middle, by a search.
fn Showing.line_beyond(self, from: Point, to: Point) -> F64 {
  var low = 0.0, high = 1.0
  for _ in 0..50 {
    (left, right) = ((2.0 * low + high) / 3.0, (low + 2.0 * high) / 3.0)
    if @beyond(from.mix(to, left)) < @beyond(from.mix(to, right)) {
      high = right
    } else {
      low = left
    }
  }

  @beyond(from.mix(to, low))
}

// Expects just the part of this runner's line of sight that's in the square.
fn Showing.expect_sight_line(self, id: Id, second: F64, lines: [(Point, Point)]) {
  (from, to) = @sight(id, second) else {
    expect lines.is_empty()
    return
  }

  if lines.is_empty() {
    expect @line_beyond(from, to) > -0.1
    return
  }

  [(near, far)] = lines else panic("a runner has two sight lines")
  sight = plane.toward(from, to)
  for (end, runner) in [(near, from), (far, to)] {
    expect @beyond(end) <= 0.0 and sight.cross(end - from).abs() <= 0.3
    expect distance(end, runner) <= 0.3 or (@beyond(runner) > 0.0 and @beyond(end) >= -0.3)
  }

  expect sight.dot(far - near) >= -0.3 and @line_beyond(near, far) <= @line_beyond(from, to) + 0.3
}

test "a moving sight line is the part in the square of the line between its runners" {
  set_time_limit(120s)
  close = each_close_up()
  for id in 0..close.scene.runners.size {
    lines = close.parts_of(id, "live-sight-lines", "stroke")
      .map(line => ["opacity", "x1", "y1", "x2", "y2"].map(name => line.track(name)))
    for second in even_seconds() + lines.flat_map(tracks => between_keys(tracks[3].times)) {
      close.expect_sight_line(id, second, lines.filter_map(tracks => {
        values = tracks.map(track => track.at(second))
        if values[0] == 0.0 { return none }
        (point(values[1], values[2]), point(values[3], values[4]))
      }))
    }
  }
}

test "the faint sight lines are those of evenly spaced times in the stretch" {
  set_time_limit(120s)
  close = each_close_up()
  times = 150 / close.scene.runners.size
  for id in 0..close.scene.runners.size {
    var lines = close.parts_of(id, "sight-lines", "stroke").flat_map(group => group.children)
    for count in 0..times {
      second = seconds * F64(count) / F64(times)
      due = lines.filter(line => line.track("opacity").at(second + 1e-6) == 1.0)
      close.expect_sight_line(
        id,
        second,
        due.map(line => (line.point("x1", "y1"), line.point("x2", "y2"))),
      )
      lines.remove_range(0, due.size)
    }

    expect lines.is_empty()
  }
}

test "a runner is either named where it's first in view, or listed as never in view" {
  set_time_limit(120s)
  close = each_close_up()
  var unseen = List<Text>()
  for id, runner in close.scene.runners {
    names = close.parts_of(id, "labels", "fill").flat_map(label => label.children)
    [dot] = close.parts_of(id, "runners", "fill") else {
      expect names.is_empty()
      unseen.push(runner.name)
      continue
    }

    [name] = names else panic("a runner should be named once")
    first = point(dot.track("cx").values[0], dot.track("cy").values[0])
    expect name.words == runner.name and close.beyond(name.point("x", "y")) < 0.0
    expect distance(name.point("x", "y"), first) < 55.0
  }

  expect close.listed("Never in view") == unseen
}

test "the picture ends with the same lines as the text table" {
  set_time_limit(120s)
  close = each_close_up()
  lines = report.text(close.scene, close.outcome).lines()[close.outcome.catches.size + 1..]
  expect close.notes().words().list().join(" ").ends_with(lines.join(" "))
}

test "a still close-up is the moving one without its animations" {
  set_time_limit(120s)
  close = each_close_up()
  expect viewer.open(picture.draw(close.scene, close.outcome, none))
    == viewer.without_animations(close.picture)
}

test "a duck's circle of radius 5, seen across 0.02, lies on the true circle" {
  (degrees, passes) = each((45, 5), (90, 5), (201, 4))
  close = Showing(parse.scene("Duck: at 5,0 speed 1 circles 0,0\nview 5@{degrees} across 0.02"))
  radius = 5.0 * 680.0 / 0.02
  center = close.middle() - plane.direction(F64(-degrees)) * radius
  laps = close.picture.group("trails").all("polyline").map(line => line.corners())
  expect laps.size == passes
  for corners in laps {
    expect close.beyond(corners[0]) > -0.1 and close.beyond(corners[corners.size - 1]) > -0.1
    for pixel in corners
        + List.filled_by(corners.size - 1, at => corners[at].mix(corners[at + 1], 0.5)) {
      expect distance(pixel, center).is_near(radius, 0.3)
    }
  }
}

test "the time line covers just the stretch, and so do its diamonds" {
  close = Showing(parse.scene("{relay}\nuntil 20\nshow 10 to 12"))
  clock = close.picture.group("clock")
  labels = clock.all("text")
  expect labels[1].words == "10" and labels[1].number("x") == close.paper.low.x
  expect labels.last()?.words == "12"
  expect clock.all("path").map(diamond => "{diamond.attribute("d").cut(' ').0}") == ["M412"]
}

fn Showing.expect_arrow(self, corners: [Point], runner: Point) {
  [tip, left, right] = corners else panic("an arrow is a triangle")
  base = (left + right) / 2.0
  expect -3.0 <= @beyond(tip) <= 0.0 and 10.0 < distance(base, tip) < 20.0

  // That's about a degree.
  expect distance(plane.toward(base, tip), plane.toward(@middle(), runner)) < 0.02
  expect distance(plane.toward(@middle(), tip), plane.toward(@middle(), runner)) < 0.02
}

fn Showing.expect_arrows(self, id: Id, times: [F64]) {
  [arrow] = @parts_of(id, "arrows", "fill") else {
    expect times.all(second => @beyond(@runner_at(id, second)) < 0.6)
    return
  }

  (tracks, opacity) = ([0, 1, 2].map(corner => arrow.corner_tracks(corner)), arrow.track("opacity"))
  for second in times + [seconds + 1.0] {
    runner = @runner_at(id, second)
    if opacity.at(second) == 0.0 {
      expect @beyond(runner) < 0.6
    } else {
      expect @beyond(runner) > 0.4
      @expect_arrow(tracks.map(((x, y)) => point(x.at(second), y.at(second))), runner)
    }
  }

  expect (arrow.tag.get("opacity") == "0") == (opacity.at(seconds + 1.0) == 0.0)
  if arrow.tag.get("opacity") is none { @expect_arrow(arrow.corners(), @runner_at(id, seconds)) }
}

test "while a runner is out of view, an arrow on the edge points toward it" {
  set_time_limit(120s)
  close = each_close_up()
  for id in 0..close.scene.runners.size { close.expect_arrows(id, even_seconds()) }
}

test "an arrow shows in a still chase, and each arrow of a pack does" {
  scene = parse.scene("A: at 9,0 speed 1 chases B\nB: at 9,0 waits\nview 0,0 across 1")
  arrows = Showing(scene).picture.group("arrows").children
  expect arrows.map(arrow => arrow.corners()[0]) == [point(752.0, 408.0), point(752.0, 408.0)]
  expect arrows.all(arrow => arrow.tag.get("opacity") is none)
  expect arrows[0].number("stroke-width") > arrows[1].number("stroke-width") + 2.0
}

test "runners who go round and round out of view don't bloat the file" {
  set_time_limit(120s)
  scene = parse.scene("""
    Dog: at 3,0 speed 0.9 chases Duck
    Duck: at 5,0 speed 1 circles 0,0
    until {each(300, 2500)}
    view 0,0 across 1
    """)
  expect picture.draw(scene, chase.run(scene, drawn.max_steps), seconds).size < 60_000

  // Even a whirling arrow is right as each of its frames begins.
  close = Showing(scene)
  for id in 0..2 {
    close.expect_arrows(id, List.filled_by(360, frame => F64(frame) / 30.0 + 1e-7))
  }
}

test "a sight line to a runner 1e22 pixels away doesn't take for ever" {
  scene = parse.scene("""
    A: at -9e-9,-6e-9 waits
    B: at 4e-9,4e-9 speed 3 flees C
    C: at 9e-9,-6e-9 speed 5e8 heads 45
    until 25
    view -9e-9,-6e-9 across 1e-9
    """)
  expect picture.draw(scene, chase.run(scene, 10_000), seconds).size < 60_000
}

test "rows outside the stretch are lit from its start, or only with the finished picture" {
  close = Showing(parse.scene("{relay}\nshow 2 to 10"))
  rows = close.picture.rows()
  expect rows.map(row => [0.0, 11.99, 12.01].map(second => row.track("opacity").at(second)))
    == [[1.0, 1.0, 1.0], [0.25, 0.25, 1.0]]
}

test "a trail along the edge is drawn, and has a ring only if it starts in view" {
  (x, rings) = each((0, 1), (-5, 0))
  close = Showing(parse.scene("A: at {x},0.3 speed 1 heads 0\nuntil 9\nview 0,0.2 across 0.2"))
  trails = close.picture.group("trails")
  [line] = trails.all("polyline") else panic("the trail should be in one piece")
  expect line.corners().all(corner => corner.y == close.paper.low.y)
  expect line.number("pathlength").is_near(680.0 - 340.0 * F64(rings), 0.1)
  expect trails.all("circle").size == rings
}
