// Follows a moving line through a box, and keeps just the parts that are inside. A runner is a line
// with no length. All lengths are in pixels.
import ./plane { Bounds, Point, distance, point }
import ./trail { Trail, Waypoint }

// `blur` is how far rounding may have moved the ends. Nothing is followed more finely than that.
pub data Segment { from: Point, to: Point, blur: F64 = 0.0 }

// How the ends of the part that's inside move, from when it comes into the box until it leaves.
pub data Visit { from: Trail, to: Trail }

// Returns the part of a line that's in the box.
pub fn Segment.clip(self, box: Bounds) -> Segment? {
  var enter = 0.0, leave = 1.0
  for axis in 0..2 {
    (start, change) = (@from.component(axis), (@to - @from).component(axis))
    (low, high) = (box.low.component(axis) - start, box.high.component(axis) - start)
    if change != 0.0 {
      enter = max(enter, min(low / change, high / change))
      leave = min(leave, max(low / change, high / change))
    } else if low > 0.0 or high < 0.0 {
      return none
    }
  }

  if enter > leave { return none }

  // A cut that's worked out from a far end may miss the edge by its rounding.
  [from, to] = [enter, leave].map(share => @from.mix(@to, share).max(box.low).min(box.high))
    else panic("a line has two ends")
  Segment { from, to }
}

type Sample { time: F64, whole: Segment, inside: Segment? }

// Between one of `times` and the next, each end has to move along a cubic, as on a Trail. No visit
// is missed then, however short, unless it only grazes the box by less than the tolerance.
pub fn visits(
  box: Bounds,
  times: [F64],
  tolerance: F64,
  segment_at: fn(F64) -> Segment,
) -> List<Visit> {
  require not times.is_empty()

  var visits = List<Visit>(), latest = Sample(times[0], segment_at(times[0]), box)
  record(edit visits, latest, false, tolerance)

  // The samples that are still to be reached, with the earliest on top.
  var ahead = List<Sample>()
  for time in times[1..] {
    ahead.push(Sample(time, segment_at(time), box))
    while ahead.pop() is some(last) {
      third = (last.time - latest.time) / 3.0
      (early, late) = (latest.time + third, last.time - third)
      if latest.time < early < late < last.time {
        leg = Leg {
          first: latest,
          early: Sample(early, segment_at(early), box),
          late: Sample(late, segment_at(late), box),
          last,
        }

        if not leg.is_simple(box, tolerance / 2.0) {
          ahead.extend([last, leg.late, leg.early])
          continue
        }
      }

      record(edit visits, last, latest.inside is not none, tolerance)
      latest = last
    }
  }

  visits
}

fn Sample.new(time: F64, whole: Segment, box: Bounds) -> Sample {
  Sample { time, whole, inside: whole.clip(box) }
}

fn record(edit visits: List<Visit>, sample: Sample, was_inside: Bool, tolerance: F64) {
  inside = sample.inside else return
  from = Waypoint { time: sample.time, place: inside.from }
  to = Waypoint { time: sample.time, place: inside.to }
  if was_inside {
    edit visit = visits[visits.size - 1]
    visit.from.add(from)
    visit.to.add(to)
  } else {
    visits.push(Visit { from: Trail.new(from, tolerance), to: Trail.new(to, tolerance) })
  }
}

// Four samples at evenly spaced times.
type Leg { first: Sample, early: Sample, late: Sample, last: Sample }

// Whether the first and last samples tell all that there is to see.
fn Leg.is_simple(self, box: Bounds, tolerance: F64) -> Bool {
  (first, last) = (@first.whole, @last.whole)
  blur = min(first.blur, last.blur)
  leeway = max(tolerance, blur)

  // A cubic strays less than 1.7 times as far from its chord as it does at its thirds.
  bow = 1.7 * unsteadiness(first, @early.whole, @late.whole, last)
  if is_clear(box, first, last, bow - blur) { return true }
  if max(separation(first, last), bow) <= leeway { return true }

  (some(a), some(b), some(c), some(d)) =
    (@first.inside, @early.inside, @late.inside, @last.inside) else return false
  unsteadiness(a, b, c, d) <= leeway
}

// Returns how far the middle two are from where steady motion would put them.
fn unsteadiness(first: Segment, early: Segment, late: Segment, last: Segment) -> F64 {
  max(separation(early, first.mix(last, 1.0 / 3.0)), separation(late, first.mix(last, 2.0 / 3.0)))
}

fn Segment.mix(self, other: Segment, share: F64) -> Segment {
  Segment { from: @from.mix(other.from, share), to: @to.mix(other.to, share) }
}

fn separation(one: Segment, other: Segment) -> F64 {
  max(distance(one.from, other.from), distance(one.to, other.to))
}

// Whether both lines are more than `margin` beyond the same side of the box, in some direction.
fn is_clear(box: Bounds, one: Segment, other: Segment, margin: F64) -> Bool {
  ends = [one.from, one.to, other.from, other.to]
  [point(1.0, 0.0), point(0.0, 1.0), one.normal(), other.normal()].any(direction => {
    if direction == Point.zero() { return false }  // A line with no length has no normal.
    reach = (box.high - box.center()).dot(direction.abs()) + margin
    ends.all(end => (end - box.center()).dot(direction) > reach)
      or ends.all(end => (end - box.center()).dot(direction) < -reach)
  })
}

fn Segment.normal(self) -> Point { plane.toward(@from, @to).perpendicular() }
