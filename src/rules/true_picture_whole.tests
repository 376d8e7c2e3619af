// Rule 6 in NOTES.md: the whole picture is read back and played, and compared with the chase.
import ../picture
import ../plane { Point, distance, point }
import ../report
import ../scene { Id }
import ../showing { Showing, each_whole_picture, whole_tolerance }
import ../viewer { Element, Track, along, number, without_animations }

fn Showing.expect_runner_at(self, id: Id, second: F64, pixel: Point) {
  expect distance(pixel, @runner_at(id, second)) <= whole_tolerance
  expect @paper.low.x < pixel.x < @paper.high.x and @paper.low.y < pixel.y < @paper.high.y
}

// Returns the seconds at which either the runner or its animation turns. Both go straight between
// those, so that's where they're furthest apart.
fn Showing.turns(self, id: Id, track: Track) -> List<F64> {
  track.times + @outcome.trails[id].waypoints.map(waypoint => @second_of(waypoint.time))
}

test "each dot is always where its runner was, in its runner's color" {
  set_time_limit(120s)
  showing = each_whole_picture()
  dots = showing.picture.group("runners").children
  expect dots.size == showing.scene.runners.size
  expect Set.of(dots.map(dot => dot.attribute("fill"))).size == dots.size
  for id, dot in dots {
    expect dot.attribute("fill") == showing.color(id)
    showing.expect_runner_at(id, showing.seconds, dot.point("cx", "cy"))
    (x, y) = (dot.track("cx"), dot.track("cy"))
    for second in showing.turns(id, x) {
      showing.expect_runner_at(id, second, point(x.at(second), y.at(second)))
    }
  }
}

test "no dot is hidden under another of its pack" {
  set_time_limit(120s)
  showing = each_whole_picture()
  radii = showing.picture.group("runners").children.map(dot => dot.track("r"))
  for phase in showing.outcome.phases {
    second = showing.second_of(phase.start) + showing.blink()
    for guide in phase.lineup.guides {
      sizes = phase.lineup.packs.members(guide).map(id => radii[id].at(second)) + [0.0]
      for at in 1..sizes.size { expect sizes[at - 1] > sizes[at] }
    }
  }
}

test "each trail grows from its runner's start, and always ends where its runner was" {
  set_time_limit(120s)
  showing = each_whole_picture()
  curves = showing.picture.group("trails").children
  expect curves.size == showing.scene.runners.size
  for id, curve in curves {
    [line, ring] = curve.children else panic("a trail is a line and a ring")
    expect curve.attribute("stroke") == showing.color(id)
    showing.expect_runner_at(id, 0.0, ring.point("cx", "cy"))

    corners = line.corners()

    // Only the first dash shows, less its offset. A browser scales both to the stated length.
    length = List.filled_by(corners.size - 1, at => distance(corners[at], corners[at + 1])).sum()
    stated = line.number("pathlength")
    [dash, gap] = line.attribute("stroke-dasharray").words().map(word => number(word))
      else panic("there should be a dash and a gap")
    expect dash == stated and gap >= stated
    offset = line.track("stroke-dashoffset")
    for second in showing.turns(id, offset) {
      shown = if stated == 0.0 { 0.0 } else { (dash - offset.at(second)) * length / stated }
      showing.expect_runner_at(id, second, along(corners, shown))
    }
  }
}

// Returns the guide of each pack that's watching another at this time, and the other's guide.
fn Showing.watches(self, time: F64) -> List<(Id, Id)> {
  if time == @outcome.end_time { return [] }
  var watches = List<(Id, Id)>()
  for id in 0..@scene.runners.size {
    if @watched_by(id, time) is some(target) { watches.push((id, target)) }
  }

  watches
}

data SightLine { color: Text, from: Point, to: Point }

fn Showing.expect_sight_lines(self, time: F64, lines: [SightLine]) {
  watches = @watches(time)
  expect lines.map(line => line.color) == watches.map(((watcher, _)) => @color(watcher))
  for at, (watcher, target) in watches {
    @expect_runner_at(watcher, @second_of(time), lines[at].from)
    @expect_runner_at(target, @second_of(time), lines[at].to)
  }
}

test "a moving sight line joins each pack to the one that it watches, and there's no other" {
  set_time_limit(120s)
  showing = each_whole_picture()
  lines = showing.picture.group("live-sight-lines").children
  tracks = lines.map(line => ["opacity", "x1", "y1", "x2", "y2"].map(name => line.track(name)))
  for at, phase in showing.outcome.phases {
    start = showing.second_of(phase.start) + showing.blink()
    end_time = showing.outcome.phases.get(at + 1)?.start else showing.outcome.end_time
    end = showing.second_of(end_time) - showing.blink()
    if end <= start { continue }
    for count in 0..=20 {
      second = start + (end - start) * F64(count) / 20.0
      var shown = List<SightLine>()
      for index, line in lines {
        [opacity, x1, y1, x2, y2] =
          tracks[index].map(track => track.at(second)) else panic("there are five tracks")
        if opacity == 0.0 { continue }
        color = line.attribute("stroke")
        shown.push(SightLine { color, from: point(x1, y1), to: point(x2, y2) })
      }

      showing.expect_sight_lines(showing.time_at(second), shown)
    }
  }

  for line in lines {
    expect line.number("opacity") == 0.0
    expect line.track("opacity").at(showing.seconds + showing.blink()) == 0.0
  }
}

test "the faint sight lines are those of evenly spaced times, and appear then" {
  set_time_limit(120s)
  showing = each_whole_picture()
  groups = showing.picture.group("sight-lines").children
  times = min(150 / showing.scene.runners.size, 30)
  var total = 0
  for count in 0..times {
    time = showing.outcome.end_time * F64(count) / F64(times)
    lines = groups.flat_map(group => {
      group.children.filter(line => showing.appears_at(line, time)).map(line => SightLine {
        color: group.attribute("stroke"),
        from: line.point("x1", "y1"),
        to: line.point("x2", "y2"),
      })
    })

    showing.expect_sight_lines(time, lines)
    total += lines.size
  }

  expect total == groups.sum(group => group.children.size)
}

// Returns the words in each column of a row. A cell may be wrapped onto several lines.
fn columns(lines: [Element]) -> List<Text> {
  lines.chunks_by(line => line.attribute("x")).map(cell => cell.map(line => line.words).join(" "))
}

// true_catches_model.tests compares these rows with the slow model.
test "the picture's table has every catch, on the page, and lights it up at its time" {
  set_time_limit(120s)
  showing = each_whole_picture()
  shown = showing.picture.rows()
  expect shown.size == showing.outcome.catches.size
  expect showing.picture.children.any(part => part.words == "Nobody is caught.") == shown.is_empty()

  [_, _, width, height] = showing.picture.attribute("viewbox").words().map(word => number(word))
    else panic("a view box has four numbers")
  var bottom = 0.0
  for at, row in report.rows(showing.scene, showing.outcome) {
    lines = shown[at].all("text")
    expect columns(lines) == (row.cells(at + 1) + [row.then]).filter(cell => not cell.is_empty())
    expect showing.appears_at(shown[at], showing.outcome.catches[at].time)
    for line in lines {
      expect showing.paper.high.x < line.number("x") < width and bottom < line.number("y") < height
    }

    for line in lines { bottom = max(bottom, line.number("y")) }
  }
}

test "the text table has the same rows as the picture's" {
  set_time_limit(120s)
  showing = each_whole_picture()
  shown = showing.picture.rows()
  text = report.text(showing.scene, showing.outcome)
  lines = text.lines().map(line => line.words().list().join(" "))
  expect lines[1..lines.size - 1] == shown.map(row => columns(row.all("text")).join(" "))
}

test "a still picture is the moving one without its animations" {
  set_time_limit(120s)
  showing = each_whole_picture()
  expect viewer.open(picture.draw(showing.scene, showing.outcome, none))
    == without_animations(showing.picture)
}
