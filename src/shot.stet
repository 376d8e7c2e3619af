// Works out what the picture shows of a chase: which times, which square, and who and what is in
// it. All that depends on the kind of picture is in framing.stet.
part framing

import ./allowances { early_fraction }
import ./instant
import ./outcome { Outcome }
import ./plane { Bounds, Point }
import ./scene { Id, Scene, Stretch }
import ./tracing { Segment, Visit }
import ./trail { Trail, Waypoint }
import ./view { View, frame }

// How far a drawn trail may stray from the recorded one, in pixels.
const trail_tolerance = 0.1

// The same for an arrow, along the edge.
const arrow_tolerance = 2.0

// The edge counts as inside, up to half a pixel beyond it.
const field_of_view = frame.grown(0.5)

// Lines are cut off at the edge itself, but rounding mustn't take away one that runs along it.
const canvas = frame.grown(0.004)

pub type Shot {
  pub readonly framing: Framing,
  pub readonly stretch: Stretch,
  pub readonly view: View,
  eye: Id?,  // the runner that the square stays centered on

  // For each runner, its trail in pixels each time that it's in view.
  pub readonly visits: List<List<Trail>> = [],

  // For each catch, its pixel if it's shown.
  pub readonly spots: List<Point?> = [],
}

pub fn Shot.new(scene: Scene, outcome: Outcome) -> Shot {
  claim result.spots.size == outcome.catches.size

  stretch = stretch_shown(scene, outcome)
  (view, eye) = viewpoint(scene, outcome, stretch)
  shot = Shot { framing: Framing.of(scene), stretch, view, eye }
  Shot {
    ..shot,
    visits: List.filled_by(outcome.trails.size, id => shot.visits_of(outcome, id)),
    spots: outcome.catches.map(one => shot.spot(outcome, one.time, one.place)),
  }
}

fn stretch_shown(scene: Scene, outcome: Outcome) -> Stretch {
  whole = Stretch { start: 0.0, end: outcome.end_time }
  asked = scene.show else return whole

  // A chase that ends at the very start of the stretch on paper may be found to end just after it.
  doubt = if scene.until == whole.end { 0.0 } else { early_fraction * whole.end }
  if whole.end <= asked.start + doubt { return whole }
  Stretch { start: asked.start, end: min(asked.end, whole.end) }
}

fn viewpoint(scene: Scene, outcome: Outcome, stretch: Stretch) -> (View, Id?) {
  if scene.view is some(window) {
    return match window.center {
      :place(center) => (View.square(center, window.across), none)
      :runner(id) => (View.square(Point.zero(), window.across), id)
    }
  }

  places = outcome.trails.flat_map(trail => {
    trail.between(stretch.start, stretch.end).map(waypoint => waypoint.place)
  })

  (View.of(Bounds.around(places), Framing.of(scene).least_size(scene)), none)
}

// Whether a catch at this time is in the stretch, or in the same instant as one of its ends.
pub fn Shot.covers(self, time: F64) -> Bool {
  instant.are_one_instant(time, time.clamp(@stretch.start, @stretch.end))
}

// Returns the place that the grid's numbers are measured from.
fn Shot.origin(self, outcome: Outcome, time: F64) -> Point {
  if @eye is some(id) { outcome.trails[id].place_at(time) } else { Point.zero() }
}

// Returns the spells in which a runner is out of view.
pub fn Shot.absences(self, id: Id) -> List<Stretch> {
  if @visits[id].is_empty() { return [@stretch] }
  var absences = List<Stretch>(), since = @stretch.start
  for visit in @visits[id] {
    Stretch { start, end } = visit.stretch()
    if since < start { absences.push(Stretch { start: since, end: start }) }
    since = end
  }

  if since < @stretch.end { absences.push(Stretch { start: since, end: @stretch.end }) }
  absences
}

// Returns the point on the edge that's toward a runner from the middle.
pub fn Shot.bearing_at(self, outcome: Outcome, id: Id, time: F64) -> Point {
  outward = @segment(outcome, id, id, time).to - frame.center()

  // A runner in the very middle has no bearing, and no arrow.
  if outward == Point.zero() { return frame.low }
  frame.center() + outward * (view.side / 2.0 / outward.max_abs_component())
}

// Returns how that point moves during an absence.
pub fn Shot.bearings(self, outcome: Outcome, id: Id, absence: Stretch) -> List<Waypoint> {
  visits = tracing.visits(frame, @turns(outcome, [id], absence), arrow_tolerance, time => {
    Segment { ..@segment(outcome, id, id, time), from: frame.center() }
  })

  visits.flat_map(visit => visit.to.waypoints)
}

// Follows the line from one runner to another through a box.
fn Shot.trace(
  self,
  outcome: Outcome,
  from: Id,
  to: Id,
  during: Stretch,
  box: Bounds,
) -> List<Visit> {
  tracing.visits(box, @turns(outcome, [from, to], during), trail_tolerance, time => {
    @segment(outcome, from, to, time)
  })
}

// Returns the times between which these runners each cross the picture along one cubic.
fn Shot.turns(self, outcome: Outcome, ids: [Id], during: Stretch) -> List<F64> {
  var movers = Set.of(ids), times = List<F64>()
  if @eye is some(id) { movers.add(id) }
  for id in movers {
    for waypoint in outcome.trails[id].between(during.start, during.end) {
      times.push(waypoint.time)
    }
  }

  times.sort_by(time => time)
  times.dedup()
  times
}

// Returns the whole line from one runner to another, in pixels.
fn Shot.segment(self, outcome: Outcome, from: Id, to: Id, time: F64) -> Segment {
  (start, origin) = (outcome.trails[from].place_at(time), @origin(outcome, time))
  end = if to == from { start } else { outcome.trails[to].place_at(time) }
  farthest = start.abs().max(end.abs()).max(origin.abs()).max_abs_component()
  Segment {
    from: @view.pixel(start - origin),
    to: @view.pixel(end - origin),
    blur: @view.blur(farthest),
  }
}

// Returns the numbers, from 1, of the catches that have no mark on the plot.
pub fn Shot.catches_not_shown(self) -> List<Int> {
  claim every number: Int {
    is_hidden = 1 <= number <= @spots.size and @spots[number - 1] is none
    result.count_of(number) == if is_hidden { 1 } else { 0 }
  }

  var numbers = List<Int>()
  for index, spot in @spots {
    if spot is none { numbers.push(index + 1) }
  }

  numbers
}
