// Draws the chase itself: trails, sight lines and runners.
import markup
import ./arrows
import ./film { Attribute, Film, Key }
import ./labels
import ./outcome { Outcome }
import ./plane
import ./scene { Id, Scene, Stretch }
import ./shot { Shot }
import ./svg { px }
import ./trail { Trail, Waypoint }

const dot_radius = 5.5
const largest_pack_radius = 15.0

// Faint sight lines stay behind at evenly spaced times. There are fewer times in a crowd.
const most_sightings = 30
const fewest_sightings = 3
const sight_line_budget = 150

// A stretch of time in which one pack watches another.
type Watch { watcher: Id, target: Id, start: F64, end: F64 }

pub fn draw(scene: Scene, outcome: Outcome, shot: Shot, film: Film) -> Html {
  radii = dot_radii(outcome)
  var curves = List<Html>(), dots = List<Html>()
  for id, visits in shot.visits {
    if visits.is_empty() { continue }
    curves.push(curve(id, outcome, shot, film))
    dots.push(dot(id, shot, keys_in(shot, radii[id]), film))
  }

  watches = watches_in(outcome)
  sightings = (sight_line_budget / scene.runners.size).clamp(fewest_sightings, most_sightings)
  Stretch { start, end } = shot.stretch
  times = List.filled_by(sightings, count => start + (end - start) * F64(count) / F64(sightings))
  past_lines = watches.map(watch => past_sight_lines(watch, outcome, shot, times, film))
  live_lines = watches.map(watch => live_sight_line(watch, outcome, shot, film))
  """
    {shot.view.paper()}
    <g id="sight-lines" stroke-width="0.8" stroke-opacity="0.35">{past_lines}</g>
    <g id="trails" fill="none" stroke-width="2.2" stroke-linejoin="round">{curves}</g>
    <g id="live-sight-lines" stroke-width="1.4" stroke-dasharray="6 4">{live_lines}</g>
    {labels.draw(scene, outcome, shot, film)}
    <g id="runners">{dots}</g>{edge_arrows(outcome, shot, radii, film)}
    """
}

// A pack's arrows share a spot as its dots do, so one whose dot is larger has a wider outline.
fn edge_arrows(outcome: Outcome, shot: Shot, radii: [List<Key>], film: Film) -> Html {
  if not shot.framing.leaves_out { return "" }
  parts = List.filled_by(radii.size, id => {
    outlines = keys_in(shot, radii[id])
      .map(key => Key { ..key, value: 1.5 * max(key.value - dot_radius, 0.0) })
    arrows.draw(id, outcome, shot, outlines, film)
  })

  "<g id=\"arrows\" stroke-linejoin=\"round\">{parts}</g>"
}

fn watches_in(outcome: Outcome) -> List<Watch> {
  var watches = List<Watch>()
  for watcher in 0..outcome.trails.size {
    for index, phase in outcome.phases {
      if phase.lineup.packs.guides[watcher] != watcher { break }
      target = phase.lineup.courses[watcher].target() else break
      end = outcome.phases.get(index + 1)?.start else outcome.end_time
      if watches.last() is some(last) and last.watcher == watcher and last.target == target {
        watches[watches.size - 1].end = end
      } else {
        watches.push(Watch { watcher, target, start: phase.start, end })
      }
    }
  }

  watches
}

fn past_sight_lines(watch: Watch, outcome: Outcome, shot: Shot, times: [F64], film: Film) -> Html {
  lines = times.filter(time => watch.start <= time < watch.end).filter_map(time => {
    line = try shot.line_at(outcome, watch.watcher, watch.target, time)
    svg.line(line.from, line.to, film.appear(time))
  })

  if lines.is_empty() and not shot.framing.keeps_empty_groups { return "" }
  """
    <g stroke="{svg.color(watch.watcher)}">{lines}</g>

    """
}

// Draws the dashed line that joins a watcher to its target as they move.
fn live_sight_line(watch: Watch, outcome: Outcome, shot: Shot, film: Film) -> Html {
  during = Stretch { start: watch.start, end: watch.end }
  var from = List<Waypoint>(), to = List<Waypoint>(), spells = List<Stretch>()
  for (near_end, far_end) in shot.moving_line(outcome, watch.watcher, watch.target, during) {
    spells.push(Stretch { start: near_end[0].time, end: near_end[near_end.size - 1].time })
    from.extend(near_end)
    to.extend(far_end)
  }

  if spells.is_empty() { return "" }
  shown = film.reveal_during(spells, stays: false)
  """
    <line stroke="{svg.color(watch.watcher)}" opacity="0">{shown}{follow(from, :x1, :y1, film)}{follow(to, :x2, :y2, film)}</line>

    """
}

// Draws a runner's trail, with a small ring at its start if that's in view.
fn curve(id: Id, outcome: Outcome, shot: Shot, film: Film) -> Html {
  var parts = shot.pieces(outcome, id).map(piece => growing_line(piece, film))
  first = shot.visits[id][0].waypoints[0]
  if first.time == shot.stretch.start {
    parts.push("""
      <circle cx="{px(first.place.x)}" cy="{px(first.place.y)}" r="3.5" fill="#fff" stroke-width="1.5"/>

      """)
  }

  """
    <g stroke="{svg.color(id)}">
    {parts}</g>

    """
}

// The line is one long dash, which slides out along it as far as the runner has got.
fn growing_line(trail: Trail, film: Film) -> Html {
  start = trail.waypoints[0].place
  points = svg.points(trail.waypoints.map(waypoint => waypoint.place))
  var covered = List<Key>(), length = 0.0, previous = start
  for waypoint in trail.waypoints {
    length += plane.distance(previous, waypoint.place)
    previous = waypoint.place
    covered.push(Key { time: waypoint.time, value: length })
  }

  growth = film.glide(:dash_offset, covered.map(key => Key { ..key, value: length - key.value }))
  """
    <polyline points="{points}" pathLength="{px(length)}" stroke-dasharray="{px(length)} {px(length + 1.0)}">{growth}</polyline>

    """
}

fn dot(id: Id, shot: Shot, radii: [Key], film: Film) -> Html {
  waypoints = shot.visits[id].flat_map(visit => visit.waypoints)
  (end, last_radius) = (waypoints[waypoints.size - 1], radii[radii.size - 1].value)
  var animations: List<Html> = [follow(waypoints, :cx, :cy, film), film.jump(:radius, radii)]
  (spells, stays) = (shot.visits[id].map(visit => visit.stretch()), end.time == shot.stretch.end)
  if spells != [shot.stretch] { animations.push(film.reveal_during(spells, stays)) }
  opacity: Text? = if stays { none } else { "0" }
  """
    <circle cx="{px(end.place.x)}" cy="{px(end.place.y)}" r="{px(last_radius)}" fill="{svg.color(id)}" opacity="{opacity}">{animations}</circle>

    """
}

// Of a value's sudden changes, returns the last before the stretch and those within it.
fn keys_in(shot: Shot, keys: [Key]) -> List<Key> {
  earlier = keys.partition_point(key => key.time < shot.stretch.start)
  keys[max(earlier - 1, 0)..].filter(key => key.time < shot.stretch.start or shot.covers(key.time))
}

// Returns how each runner's dot changes size. A pack's members share a spot, so each dot is made
// larger than those that are drawn after it, and the pack shows as rings of equal area.
fn dot_radii(outcome: Outcome) -> List<List<Key>> {
  var radii = List.filled(outcome.trails.size, List<Key>())
  for phase in outcome.phases {
    for guide in phase.lineup.guides {
      members = phase.lineup.packs.members(guide)
      innermost = min(dot_radius, largest_pack_radius / F64(members.size).sqrt())
      for rank, id in members {
        radius = innermost * F64(members.size - rank).sqrt()
        if radii[id].last()?.value != radius {
          radii[id].push(Key { time: phase.start, value: radius })
        }
      }
    }
  }

  radii
}

// Moves a pair of coordinates along these waypoints.
fn follow(waypoints: [Waypoint], x: Attribute, y: Attribute, film: Film) -> Html {
  xs = waypoints.map(waypoint => Key { time: waypoint.time, value: waypoint.place.x })
  ys = waypoints.map(waypoint => Key { time: waypoint.time, value: waypoint.place.y })
  "{film.glide(x, xs)}{film.glide(y, ys)}"
}
