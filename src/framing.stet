// The two kinds of picture, and every way in which they differ.
//
// The *whole* picture has all of the chase on its plot, at a scale where the curve between two
// steps doesn't show. So nothing is cut off or left out, and its lines join the recorded points.
//
// A *close-up*, which is a scene with `view` or `show`, may be zoomed a thousand times and has to
// be true to half a pixel. So its lines are traced along those curves, and cut off at the edge.
part of shot

// - `records_curves`: whether the trails keep how a runner curves between its steps.
// - `leaves_out`: whether a runner or a catch can be out of view, and so needs an arrow or a line
//   under the table.
// - `mark_radius`: catches within this many pixels share a mark, which is only true to the first.
// - `key_places`: the decimal places of an animation's times. Runners cross a close-up up to a
//   thousand times as fast.
// - `keeps_empty_groups`: whether a watcher with no faint sight lines still gets a group for them.
//   That draws nothing. It's only there so that a whole picture's file stays the same, byte for
//   byte.
pub table Framing | records_curves: Bool | leaves_out: Bool | mark_radius: F64 | key_places: Int
    | keeps_empty_groups: Bool {
  whole    | false | false | 8.0 | 6 | true
  close_up | true  | true  | 0.4 | 9 | false
}

pub fn Framing.of(scene: Scene) -> Framing {
  if scene.view is none and scene.show is none { :whole } else { :close_up }
}

// Returns how far a recorded trail may stray from the steps. It's well under a pixel, at the
// greatest zoom that this kind of picture can have.
pub fn Framing.recording_tolerance(self, scene: Scene) -> F64 {
  match self {
    :whole => 1e-4 * scene.span()
    :close_up => 3e-5 * scene.least_width()
  }
}

// Returns the least size that a plot with no `view` is fitted to, which sets that greatest zoom.
fn Framing.least_size(self, scene: Scene) -> F64 {
  match self {
    :whole => scene.span() / 2.0
    :close_up => view.fill * scene.least_width()
  }
}

// Returns the pixel of a catch, unless it's out of view.
fn Shot.spot(self, outcome: Outcome, time: F64, place: Point) -> Point? {
  pixel = @view.pixel(place - @origin(outcome, time))
  match @framing {
    :whole => pixel
    :close_up => if @covers(time) and field_of_view.has(pixel) { pixel } else { none }
  }
}

// Returns a runner's trail in pixels, each time that it's in view. In the whole picture that's just
// once, and the rest of its lines are read off these trails.
fn Shot.visits_of(self, outcome: Outcome, id: Id) -> List<Trail> {
  match @framing {
    :whole => [in_pixels(outcome.trails[id], @view)]
    :close_up => @trace(outcome, id, id, @stretch, field_of_view).map(visit => visit.to)
  }
}

fn in_pixels(trail: Trail, view: View) -> Trail {
  waypoints =
    trail.waypoints.map(waypoint => Waypoint { ..waypoint, place: view.pixel(waypoint.place) })
  var thinned = Trail.new(waypoints[0], trail_tolerance)
  for waypoint in waypoints[1..] { thinned.add(waypoint) }
  thinned
}

// Returns the pieces of a runner's trail that are drawn, in pixels. A close-up's visits run half a
// pixel past the edge, so they're traced again to stop at it.
pub fn Shot.pieces(self, outcome: Outcome, id: Id) -> List<Trail> {
  match @framing {
    :whole => @visits[id]
    :close_up => @visits[id].flat_map(visit => {
      @trace(outcome, id, id, visit.stretch(), canvas).map(piece => piece.to)
    })
  }
}

// Returns what's drawn of the line from one runner to another, at a time in the stretch. It can
// cross a close-up while both are out of view, so there it can't be read off their visits.
pub fn Shot.line_at(self, outcome: Outcome, from: Id, to: Id, time: F64) -> Segment? {
  match @framing {
    :whole => Segment { from: @visits[from][0].place_at(time), to: @visits[to][0].place_at(time) }
    :close_up => @segment(outcome, from, to, time).clip(canvas)
  }
}

// Returns how the two ends of that line move, each time that any of it is in view.
pub fn Shot.moving_line(
  self,
  outcome: Outcome,
  from: Id,
  to: Id,
  during: Stretch,
) -> List<(List<Waypoint>, List<Waypoint>)> {
  Stretch { start, end } = during
  match @framing {
    :whole => [(@visits[from][0].between(start, end), @visits[to][0].between(start, end))]
    :close_up => {
      shown = Stretch { start: max(start, @stretch.start), end: min(end, @stretch.end) }
      if shown.start >= shown.end { return [] }
      @trace(outcome, from, to, shown, canvas).map(one => (one.from.waypoints, one.to.waypoints))
    }
  }
}
