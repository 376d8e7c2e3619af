// Rule 6 in NOTES.md: the picture shows the chase that was worked out.
import ./chase { Outcome }
import ./drawn { Shape }
import ./picture
import ./plane { Point, distance, point }
import ./scene { Id, Scene }
import ./viewer { Element, Paper, Track, number }

// In pixels. Thinning a trail may move it by a tenth along each axis, and the rest is rounding.
const tolerance = 0.2

type Showing { scene: Scene, outcome: Outcome, seconds: F64, picture: Element, paper: Paper }

fn Showing.new(scene: Scene, seconds: F64) -> Showing {
  outcome = chase.run(scene, 20_000)
  svg = viewer.open(picture.draw(scene, outcome, seconds))
  Showing { scene, outcome, seconds, picture: svg, paper: Paper.of(svg) }
}

// Tries each of 120 drawn scenes, of which a third have no time limit of their own.
fn each_showing() -> Showing {
  seed = each(0..30)
  var scene = drawn.scene(each(Shape.all), seed)
  if seed % 3 == 0 { scene.until = none }
  Showing(scene, if seed % 5 == 0 { 2.5 } else { 12.0 })
}

fn Showing.second_of(self, time: F64) -> F64 { time / @outcome.end_time * @seconds }

// The finished chase is held until the loop begins again.
fn Showing.time_at(self, second: F64) -> F64 { min(second / @seconds, 1.0) * @outcome.end_time }

// Returns the color beside a runner's name in the list of runners.
fn Showing.color(self, id: Id) -> Text {
  parts = @picture.children
  at = parts.find_where(part => part.children.first()?.words == @scene.runners[id].name)
    else panic("a runner isn't listed")
  parts[at - 1].attribute("fill")
}

fn Showing.expect_runner_at(self, id: Id, second: F64, pixel: Point) {
  place = @outcome.trails[id].place_at(@time_at(second))
  expect distance(pixel, @paper.pixel(place)) <= tolerance
  expect @paper.low.x < pixel.x < @paper.high.x and @paper.low.y < pixel.y < @paper.high.y
}

// Returns the seconds at which either the runner or its animation turns. Both go straight between
// those, so that's where they're furthest apart.
fn Showing.turns(self, id: Id, track: Track) -> List<F64> {
  track.times + @outcome.trails[id].waypoints.map(waypoint => @second_of(waypoint.time))
}

test "each dot is always where its runner was, in its runner's color" {
  set_time_limit(120s)
  showing = each_showing()
  dots = showing.picture.group("runners").children
  expect dots.size == showing.scene.runners.size
  expect Set.of(dots.map(dot => dot.attribute("fill"))).size == dots.size
  for id, dot in dots {
    expect dot.attribute("fill") == showing.color(id)
    showing.expect_runner_at(id, showing.seconds, dot.point("cx", "cy"))
    (x, y) = (dot.track("cx"), dot.track("cy"))
    for second in showing.turns(id, x) {
      showing.expect_runner_at(id, second, point(x.at(second), y.at(second)))
    }
  }
}

// Returns the point that's `length` along a line with these corners.
fn along(corners: [Point], length: F64) -> Point {
  var left = length
  for at in 1..corners.size {
    side = distance(corners[at - 1], corners[at])
    if left < side { return corners[at - 1].mix(corners[at], left / side) }
    left -= side
  }

  corners[corners.size - 1]
}

test "each trail grows from its runner's start, and always ends where its runner was" {
  set_time_limit(120s)
  showing = each_showing()
  curves = showing.picture.group("trails").children
  expect curves.size == showing.scene.runners.size
  for id, curve in curves {
    [line, ring] = curve.children else panic("a trail is a line and a ring")
    expect curve.attribute("stroke") == showing.color(id)
    showing.expect_runner_at(id, 0.0, ring.point("cx", "cy"))

    corners = line.attribute("points").words().map(pair => {
      (x, y) = pair.cut(',')
      point(number(x), number(y else ""))
    })

    // Only the first dash shows, less its offset. A browser scales both to the stated length.
    length = List.filled_by(corners.size - 1, at => distance(corners[at], corners[at + 1])).sum()
    stated = line.number("pathlength")
    [dash, gap] = line.attribute("stroke-dasharray").words().map(word => number(word))
      else panic("there should be a dash and a gap")
    expect dash == stated and gap >= stated
    offset = line.track("stroke-dashoffset")
    for second in showing.turns(id, offset) {
      shown = if stated == 0.0 { 0.0 } else { (dash - offset.at(second)) * length / stated }
      showing.expect_runner_at(id, second, along(corners, shown))
    }
  }
}
