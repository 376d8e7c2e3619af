// The allowances that the chase makes for its arithmetic. On paper they would all be zero.
import ./field { Field }
import ./plane { Point, distance }
import ./scene { Id, Runner }
import ./terms { Terms }

// Of a place. A coordinate has about 16 digits, so these five grow with the distance from 0,0. They
// are in rising order, and rely on that.

// Returns the least gain on a gap that's sure to outweigh the rounding of one step.
pub fn least_gain(place: Point, gap: F64) -> F64 {
  16.0 * F64.epsilon() * (place.max_abs_component() + gap)
}

// A runner is on top of another if their gap is within this fraction of its larger coordinate.
// Any nearer, and the direction between them would be mostly rounding. It's under the least chased
// gap, so nobody stops for a chaser that has yet to catch it.
const on_top_fraction = 1e-13

pub fn is_on_top(place: Point, other: Point) -> Bool {
  distance(place, other) <= on_top_fraction * place.max_abs_component()
}

// Returns the gap below which a chaser's steps would be lost in the rounding of its coordinates.
pub fn least_chased_gap(place: Point) -> F64 { 1000.0 * F64.epsilon() * place.max_abs_component() }

// The default reach stays well over that, so a chaser arrives before its gap is too small.
pub fn least_default_reach(place: Point) -> F64 { 10.0 * least_chased_gap(place) }

// Returns the least gap that steps are sized for, for one who flees or keeps a distance. Shorter
// steps would be lost in rounding, and so would never bring it on top of its target, or off it.
pub fn least_kept_gap(place: Point) -> F64 { 100.0 * on_top_fraction * place.max_abs_component() }

// Of a whole chase. These three grow with the span.

// Returns how far rounding alone may move a runner, as when it runs in a straight line.
pub fn rounding_error(terms: Terms) -> F64 { 1e-9 * terms.span }

// Returns a distance that's too small to matter in this scene, since it's within any reach that the
// scene sets, and within the ordinary one.
pub fn negligible_distance(terms: Terms) -> F64 {
  min(terms.reach else terms.ordinary_reach(), terms.ordinary_reach())
}

// How far the steps may put a runner off its curve, as a fraction of the ground that it has covered
// or of the span, whichever is less.
const curve_error_fraction = 5e-7

// Returns by how much the gap between two runners may be off its value on paper.
pub fn gap_error(terms: Terms, runners: [Runner], field: Field, one: Id, other: Id) -> F64 {
  error = [one, other].sum(id => {
    ground = max(runners[id].speed, runners[id].speed_at(field.time)) * field.time
    curve_error_fraction * ground + least_chased_gap(field.places[id])
  })

  min(error, curve_error_fraction * terms.span)
}

// Of the time of a catch. These two are fractions of the time so far.

// The default reach may bring a catch forward by this much, and shrinks so as not to do more. It's
// well under an instant, so times and ties come out as they would for points.
pub const early_fraction = 1e-6

// A catch at the scene's own reach is late by about this much.
pub const late_fraction = 1e-10
