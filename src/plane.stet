// Points in the plane. x runs east and y runs north, as on graph paper.
import vectors

pub type Point = vectors.Vec2<F64>

pub fn point(x: F64, y: F64) -> Point { vectors.vec2(x, y) }

pub fn distance(from: Point, to: Point) -> F64 { (to - from).length() }

// Returns the unit vector from one point to another, or zero if they're the same point.
pub fn toward(from: Point, to: Point) -> Point {
  length = distance(from, to)

  // Far below this, the squares in a length underflow, and the result wouldn't be a unit vector.
  if length < 1e-100 { Point.zero() } else { (to - from) / length }
}

// Returns the unit vector at this angle, counterclockwise from east.
pub fn direction(degrees: F64) -> Point {
  radians = degrees.floor_mod(360.0).to_radians()
  point(radians.cos(), radians.sin())
}

// A rectangle whose sides are parallel to the axes.
pub data Bounds { low: Point, high: Point }

// Returns the smallest rectangle that holds all the points.
pub fn Bounds.around(points: [Point]) -> Bounds {
  require not points.is_empty()

  var low = points[0], high = points[0]
  for each_point in points {
    low = low.min(each_point)
    high = high.max(each_point)
  }

  Bounds { low, high }
}

pub fn Bounds.diagonal(self) -> F64 { distance(@low, @high) }

pub fn Bounds.center(self) -> Point { (@low + @high) / 2.0 }

pub fn Bounds.grown(self, margin: F64) -> Bounds {
  Bounds { low: @low - point(margin, margin), high: @high + point(margin, margin) }
}

pub fn Bounds.has(self, place: Point) -> Bool {
  @low.x <= place.x <= @high.x and @low.y <= place.y <= @high.y
}

pub fn Bounds.meets(self, other: Bounds) -> Bool {
  common = @overlap(other)
  common.low.x < common.high.x and common.low.y < common.high.y
}

pub fn Bounds.overlap(self, other: Bounds) -> Bounds {
  Bounds { low: @low.max(other.low), high: @high.min(other.high) }
}

expect distance(point(1.0, 1.0), point(4.0, 5.0)) == 5.0
expect toward(point(1.0, 1.0), point(1.0, -4.0)) == point(0.0, -1.0)
expect toward(point(0.0, 0.0), point(1e-161, 0.0)) == point(0.0, 0.0)
expect distance(direction(-270.0), point(0.0, 1.0)) < 1e-15
expect Bounds.around([point(3.0, -1.0), point(0.0, 3.0), point(1.0, 1.0)]).diagonal() == 5.0
