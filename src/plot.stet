// Draws the chase itself: trails, sight lines and runners.
import markup
import ./chase { Outcome }
import ./plane { Bounds, Point, point }
import ./scene { Id, Scene }
import ./svg { px }
import ./trail { Trail, Waypoint }
import ./view { View }

// How far a drawn trail may stray from the recorded one, in pixels.
const trail_tolerance = 0.1

// Faint sight lines stay behind at evenly spaced times. There are fewer times in a crowd.
const most_sightings = 30
const fewest_sightings = 3
const sight_line_budget = 150

// A stretch of time in which one pack watches another.
type Watch { watcher: Id, target: Id, start: F64, end: F64 }

pub fn draw(scene: Scene, outcome: Outcome) -> Html {
  places = outcome.trails.flat_map(trail => trail.waypoints.map(waypoint => waypoint.place))
  view = View.of(Bounds.around(places), scene.span() / 2.0)
  trails = outcome.trails.map(trail => in_pixels(trail, view))
  var curves = List<Html>(), dots = List<Html>()
  for id, trail in trails {
    curves.push(curve(id, trail))
    dots.push(dot(id, trail))
  }

  watches = watches_in(outcome)
  sightings = (sight_line_budget / scene.runners.size).clamp(fewest_sightings, most_sightings)
  past_lines = watches.map(watch => past_sight_lines(watch, trails, outcome.end_time, sightings))
  """
    {view.paper()}
    <g id="sight-lines" stroke-width="0.8" stroke-opacity="0.35">{past_lines}</g>
    <g id="trails" fill="none" stroke-width="2.2" stroke-linejoin="round">{curves}</g>
    <g id="runners" stroke="#fff">{dots}</g>
    """
}

fn in_pixels(trail: Trail, view: View) -> Trail {
  waypoints =
    trail.waypoints.map(waypoint => Waypoint { ..waypoint, place: view.pixel(waypoint.place) })
  var thinned = Trail.new(waypoints[0], trail_tolerance)
  for waypoint in waypoints[1..] { thinned.add(waypoint) }
  thinned
}

fn watches_in(outcome: Outcome) -> List<Watch> {
  var watches = List<Watch>()
  for watcher in 0..outcome.trails.size {
    for index, phase in outcome.phases {
      if phase.lineup.packs.guides[watcher] != watcher { break }
      target = phase.lineup.courses[watcher].target() else break
      end = outcome.phases.get(index + 1)?.start else outcome.end_time
      if watches.last() is some(last) and last.watcher == watcher and last.target == target {
        watches[watches.size - 1].end = end
      } else {
        watches.push(Watch { watcher, target, start: phase.start, end })
      }
    }
  }

  watches
}

fn past_sight_lines(watch: Watch, trails: [Trail], end_time: F64, sightings: Int) -> Html {
  var lines = List<Html>()
  for sighting in 0..sightings {
    time = end_time * F64(sighting) / F64(sightings)
    if watch.start <= time < watch.end {
      lines.push(
        svg.line(trails[watch.watcher].place_at(time), trails[watch.target].place_at(time))
      )
    }
  }

  """
    <g stroke="{svg.color(watch.watcher)}">{lines}</g>
    """
}

// Draws a trail, with a small ring at its start.
fn curve(id: Id, trail: Trail) -> Html {
  start = trail.waypoints[0].place
  points =
    trail.waypoints.map(waypoint => "{px(waypoint.place.x)},{px(waypoint.place.y)}").join(" ")
  """
    <g stroke="{svg.color(id)}">
    <polyline points="{points}"/>
    <circle cx="{px(start.x)}" cy="{px(start.y)}" r="3.5" fill="#fff" stroke-width="1.5"/>
    </g>
    """
}

fn dot(id: Id, trail: Trail) -> Html {
  end = trail.latest().place
  """
    <circle cx="{px(end.x)}" cy="{px(end.y)}" r="6" fill="{svg.color(id)}"/>
    """
}
