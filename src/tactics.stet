// How one runner steers by another.
import ./plane { Point }
import ./scene { Tactic }

// One who keeps a distance eases off within this fraction of it. A sudden stop would make it
// jitter.
const easing = 0.1

// Returns the velocity of a runner whose target is at `offset` from it, and moving at `motion`.
// `rounding` is the distance by which the arithmetic may have put them out of place.
pub fn velocity(tactic: Tactic, speed: F64, offset: Point, motion: Point, rounding: F64) -> Point {
  sight = heading(offset)
  match tactic {
    :chase => sight * speed
    :flee => sight * -speed
    :cut_off => cutting_off(speed, sight, motion)
    :follow(gap) => sight * approach(gap, speed, offset, motion).clamp(-speed, speed)
    :avoid(gap) => sight * approach(gap, speed, offset, motion).clamp(-speed, 0.0)
    :aim_ahead(lead) => {
      // Aiming beyond the point where they could meet would leave the runner in front of its
      // target for ever.
      cut = cutting_off(speed, sight, motion)
      closing_speed = (cut - motion).dot(sight)
      closes_in_time = closing_speed * lead >= offset.length()

      // Closing along the line of sight is only a meeting if the runner keeps up across it too. One
      // that only just can has no speed to spare, so rounding mustn't count against it.
      shortfall = (sight.cross(motion).abs() - speed) * offset.length() / closing_speed
      can_meet_in_time = closes_in_time and shortfall <= rounding
      if can_meet_in_time { cut } else { heading(offset + motion * lead) * speed }
    }
  }
}

fn heading(offset: Point) -> Point { plane.toward(Point.zero(), offset) }

// Matches the target's speed across the line of sight, as nearly as it can, and closes in with the
// speed that's left. That's the quickest way to meet a target that keeps its course.
fn cutting_off(speed: F64, sight: Point, motion: Point) -> Point {
  across = sight.cross(motion).clamp(-speed, speed)

  // At equal speeds, what's left is the target's own speed along the line. Where that's near zero,
  // a square root would lose half its digits, which is enough to pull a ring out of shape.
  is_as_fast = motion.length().is_near(speed, 4.0 * F64.epsilon() * speed)
  along = if is_as_fast {
    sight.dot(motion).abs()
  } else {
    (speed * speed - across * across).sqrt()
  }

  sight.perpendicular() * across + sight * along
}

// Returns the speed toward the target that holds the gap steady, plus a correction if the gap isn't
// the one that's wanted. Outside the easing, the correction always outweighs the rest.
fn approach(wanted_gap: F64, speed: F64, offset: Point, motion: Point) -> F64 {
  error = (offset.length() - wanted_gap) / (easing * wanted_gap)
  motion.dot(heading(offset)) + error * (speed + motion.length())
}
