// Draws the chase itself: trails, sight lines and runners.
import markup
import ./chase { Outcome }
import ./film { Attribute, Film, Key }
import ./labels
import ./plane { Bounds, Point, point }
import ./scene { Id, Scene }
import ./svg { px }
import ./trail { Trail, Waypoint }
import ./view { View }

// How far a drawn trail may stray from the recorded one, in pixels.
const trail_tolerance = 0.1

const dot_radius = 5.5
const largest_pack_radius = 15.0

// Faint sight lines stay behind at evenly spaced times. There are fewer times in a crowd.
const most_sightings = 30
const fewest_sightings = 3
const sight_line_budget = 150

// A stretch of time in which one pack watches another.
type Watch { watcher: Id, target: Id, start: F64, end: F64 }

pub fn draw(scene: Scene, outcome: Outcome, film: Film) -> Html {
  places = outcome.trails.flat_map(trail => trail.waypoints.map(waypoint => waypoint.place))
  view = View.of(Bounds.around(places), scene.span() / 2.0)
  trails = outcome.trails.map(trail => in_pixels(trail, view))
  radii = dot_radii(outcome)
  var curves = List<Html>(), dots = List<Html>()
  for id, trail in trails {
    curves.push(curve(id, trail, film))
    dots.push(dot(id, trail, radii[id], film))
  }

  watches = watches_in(outcome)
  sightings = (sight_line_budget / scene.runners.size).clamp(fewest_sightings, most_sightings)
  times = List.filled_by(sightings, count => outcome.end_time * F64(count) / F64(sightings))
  past_lines = watches.map(watch => past_sight_lines(watch, trails, times, film))
  live_lines = watches.map(watch => live_sight_line(watch, trails, film))
  """
    {view.paper()}
    <g id="sight-lines" stroke-width="0.8" stroke-opacity="0.35">{past_lines}</g>
    <g id="trails" fill="none" stroke-width="2.2" stroke-linejoin="round">{curves}</g>
    <g id="live-sight-lines" stroke-width="1.4" stroke-dasharray="6 4">{live_lines}</g>
    {labels.draw(scene, outcome, trails, view, film)}
    <g id="runners">{dots}</g>
    """
}

fn in_pixels(trail: Trail, view: View) -> Trail {
  waypoints =
    trail.waypoints.map(waypoint => Waypoint { ..waypoint, place: view.pixel(waypoint.place) })
  var thinned = Trail.new(waypoints[0], trail_tolerance)
  for waypoint in waypoints[1..] { thinned.add(waypoint) }
  thinned
}

fn watches_in(outcome: Outcome) -> List<Watch> {
  var watches = List<Watch>()
  for watcher in 0..outcome.trails.size {
    for index, phase in outcome.phases {
      if phase.lineup.packs.guides[watcher] != watcher { break }
      target = phase.lineup.courses[watcher].target() else break
      end = outcome.phases.get(index + 1)?.start else outcome.end_time
      if watches.last() is some(last) and last.watcher == watcher and last.target == target {
        watches[watches.size - 1].end = end
      } else {
        watches.push(Watch { watcher, target, start: phase.start, end })
      }
    }
  }

  watches
}

fn past_sight_lines(watch: Watch, trails: [Trail], times: [F64], film: Film) -> Html {
  lines = times.filter(time => watch.start <= time < watch.end).map(time => {
    svg.line(
      trails[watch.watcher].place_at(time),
      trails[watch.target].place_at(time),
      film.appear(time),
    )
  })

  """
    <g stroke="{svg.color(watch.watcher)}">{lines}</g>

    """
}

// Draws the dashed line that joins a watcher to its target as they move.
fn live_sight_line(watch: Watch, trails: [Trail], film: Film) -> Html {
  from = trails[watch.watcher].between(watch.start, watch.end)
  to = trails[watch.target].between(watch.start, watch.end)
  shown = film.jump(:opacity, [
    Key { time: 0.0, value: 0.0 },
    Key { time: watch.start, value: 1.0 },
    Key { time: watch.end, value: 0.0 },
  ])

  """
    <line stroke="{svg.color(watch.watcher)}" opacity="0">{shown}{follow(from, :x1, :y1, film)}{follow(to, :x2, :y2, film)}</line>

    """
}

// Draws a trail, with a small ring at its start. The trail is one long dash, which slides out along
// it as far as the runner has got.
fn curve(id: Id, trail: Trail, film: Film) -> Html {
  start = trail.waypoints[0].place
  points =
    trail.waypoints.map(waypoint => "{px(waypoint.place.x)},{px(waypoint.place.y)}").join(" ")
  var covered = List<Key>(), length = 0.0, previous = start
  for waypoint in trail.waypoints {
    length += plane.distance(previous, waypoint.place)
    previous = waypoint.place
    covered.push(Key { time: waypoint.time, value: length })
  }

  growth = film.glide(:dash_offset, covered.map(key => Key { ..key, value: length - key.value }))
  """
    <g stroke="{svg.color(id)}">
    <polyline points="{points}" pathLength="{px(length)}" stroke-dasharray="{px(length)} {px(length + 1.0)}">{growth}</polyline>
    <circle cx="{px(start.x)}" cy="{px(start.y)}" r="3.5" fill="#fff" stroke-width="1.5"/>
    </g>

    """
}

fn dot(id: Id, trail: Trail, radii: [Key], film: Film) -> Html {
  (end, last_radius) = (trail.latest().place, radii[radii.size - 1].value)
  animation: Html = "{follow(trail.waypoints, :cx, :cy, film)}{film.jump(:radius, radii)}"
  """
    <circle cx="{px(end.x)}" cy="{px(end.y)}" r="{px(last_radius)}" fill="{svg.color(id)}">{animation}</circle>

    """
}

// Returns how each runner's dot changes size. A pack's members share a spot, so each dot is made
// larger than those that are drawn after it, and the pack shows as rings of equal area.
fn dot_radii(outcome: Outcome) -> List<List<Key>> {
  var radii = List.filled(outcome.trails.size, List<Key>())
  for phase in outcome.phases {
    for guide in phase.lineup.guides {
      members = phase.lineup.packs.members(guide)
      innermost = min(dot_radius, largest_pack_radius / F64(members.size).sqrt())
      for rank, id in members {
        radius = innermost * F64(members.size - rank).sqrt()
        if radii[id].last()?.value != radius {
          radii[id].push(Key { time: phase.start, value: radius })
        }
      }
    }
  }

  radii
}

// Moves a pair of coordinates along these waypoints.
fn follow(waypoints: [Waypoint], x: Attribute, y: Attribute, film: Film) -> Html {
  xs = waypoints.map(waypoint => Key { time: waypoint.time, value: waypoint.place.x })
  ys = waypoints.map(waypoint => Key { time: waypoint.time, value: waypoint.place.y })
  "{film.glide(x, xs)}{film.glide(y, ys)}"
}
