// Says where a runner that aims ahead should run, by algebra and not by the steering's geometry.
import ./plane { Point }

// Returns the first time at which a runner could be at the same point as a target that keeps its
// course. That's the least positive root of |offset + motion * t| = speed * t.
pub fn earliest_time(speed: F64, offset: Point, motion: Point) -> F64? {
  a = motion.dot(motion) - speed * speed
  half_b = offset.dot(motion)
  c = offset.dot(offset)
  discriminant = half_b * half_b - a * c
  if discriminant < 0.0 or discriminant.sqrt() <= half_b { return none }
  c / (discriminant.sqrt() - half_b)
}

// Returns the direction to where they could first meet, if that's within `lead`, and otherwise to
// where the target will be after `lead`.
pub fn aim(speed: F64, offset: Point, motion: Point, lead: F64) -> Point {
  time = min(earliest_time(speed, offset, motion) else lead, lead)
  (offset + motion * time).normalize_or_zero()
}
