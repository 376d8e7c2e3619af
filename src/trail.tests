fn trail_through(places: [Point], tolerance: F64) -> Trail {
  var trail = Trail.new(Waypoint { time: 0.0, place: places[0] }, tolerance)
  for step in 1..places.size { trail.add(Waypoint { time: F64(step), place: places[step] }) }
  trail
}

test "a steady run keeps only its ends" {
  expect trail_through(List.filled_by(1000, x => point(F64(x), 2.0)), 1e-6).waypoints.size == 2
}

test "a pause is kept, though it doesn't bend the path" {
  places = [0.0, 1.0, 2.0, 2.0, 2.0, 3.0].map(x => point(x, 0.0))
  expect trail_through(places, 0.01).waypoints.map(waypoint => waypoint.time)
    == [0.0, 2.0, 4.0, 5.0]
}

test "a trail passes near every step, at that step's time" (moves: List<(i8, i8)>) {
  tolerance = each(0.5, 20.0, 300.0)
  var places: List<Point> = [Point.zero()]
  for (x, y) in moves { places.push(places[places.size - 1] + point(F64(x), F64(y))) }
  trail = trail_through(places, tolerance)
  for step, place in places {
    expect (trail.place_at(F64(step)) - place).max_abs_component() <= tolerance + 1e-9
  }

  expect trail.latest().place == places[places.size - 1]
}

test "a part of a trail begins and ends between waypoints" {
  corner = trail_through([point(0.0, 0.0), point(4.0, 0.0), point(4.0, 4.0)], 0.01)
  expect corner.between(0.5, 1.25).map(waypoint => waypoint.place)
    == [point(2.0, 0.0), point(4.0, 0.0), point(4.0, 1.0)]
}

test "a trail follows a circle between its steps, after a straight run and before one" {
  var trail = Trail.new(Waypoint { time: -2.0, place: point(1.0, -2.0) }, 1e-8)
  for step in -49..=150 {
    time = F64(step) / 25.0
    leaving = hairpin_velocity(trail.latest().time)
    trail.add_curve(Waypoint { time, place: on_hairpin(time) }, leaving, hairpin_velocity(time))
  }

  // Each straight run is thinned to its ends.
  expect trail.waypoints.size == 1 + 1 + 75 + 1
  for count in -2000..=6000 {
    time = F64(count) / 1000.0
    expect plane.distance(trail.place_at(time), on_hairpin(time)) < 1e-8
  }
}

// A runner at speed 1 is on the unit circle from time 0 to 3, and on its tangents otherwise.
fn on_hairpin(time: F64) -> Point {
  angle = time.clamp(0.0, 3.0)
  point(angle.cos(), angle.sin()) + hairpin_velocity(time) * (time - angle)
}

fn hairpin_velocity(time: F64) -> Point {
  angle = time.clamp(0.0, 3.0)
  point(-angle.sin(), angle.cos())
}
