fn trail_through(places: [Point], tolerance: F64) -> Trail {
  var trail = Trail.new(Waypoint { time: 0.0, place: places[0] }, tolerance)
  for step in 1..places.size { trail.add(Waypoint { time: F64(step), place: places[step] }) }
  trail
}

test "a steady run keeps only its ends" {
  expect trail_through(List.filled_by(1000, x => point(F64(x), 2.0)), 1e-6).waypoints.size == 2
}

test "a pause is kept, though it doesn't bend the path" {
  places = [0.0, 1.0, 2.0, 2.0, 2.0, 3.0].map(x => point(x, 0.0))
  expect trail_through(places, 0.01).waypoints.map(waypoint => waypoint.time)
    == [0.0, 2.0, 4.0, 5.0]
}

test "a trail passes near every step, at that step's time" (moves: List<(i8, i8)>) {
  tolerance = each(0.5, 20.0, 300.0)
  var places: List<Point> = [Point.zero()]
  for (x, y) in moves { places.push(places[places.size - 1] + point(F64(x), F64(y))) }
  trail = trail_through(places, tolerance)
  for step, place in places {
    expect (trail.place_at(F64(step)) - place).max_abs_component() <= tolerance + 1e-9
  }

  expect trail.latest().place == places[places.size - 1]
}

test "a part of a trail begins and ends between waypoints" {
  corner = trail_through([point(0.0, 0.0), point(4.0, 0.0), point(4.0, 4.0)], 0.01)
  expect corner.between(0.5, 1.25).map(waypoint => waypoint.place)
    == [point(2.0, 0.0), point(4.0, 0.0), point(4.0, 1.0)]
}
