import math { pi }
import ./fixtures { catch_time, final_places, outcome_of, regular_ring, relay }
import ./outcome { Catch }
import ./parse
import ./plane { distance, point }

test "a pursuer switches to the pack, which has slowed to its slowest member" {
  outcome = outcome_of(relay)
  [first, second] = outcome.catches else panic("there should be two catches")
  expect (first.catchers, first.caught) == ([1], [2])
  expect (second.catchers, second.caught) == ([0], [1])
  expect second.time.is_near(11.0, 1e-4) and distance(second.place, point(13.0, 0.0)) < 1e-4
  expect outcome.ending == :last_catch
}

test "a chase ends at its time limit, which by default is ten crossings" {
  slower = "A: at 0,0 speed 2 chases B\nB: at 3,0 speed 5 heads 0"
  expect (outcome_of(slower).ending, outcome_of(slower).end_time) == (:time_up, 15.0)
  expect outcome_of("{slower}\nuntil 7").end_time == 7.0
  expect outcome_of("A: at 0,0 speed 2 chases B\nB: at 1,0 speed 1 heads 0\nuntil 7").end_time
    == 7.0
  expect outcome_of("A: at 0,0 waits").ending == :all_resting
}

test "a chase that can't be followed says so" {
  expect run(parse.scene("A: at 0,0 speed 1 chases B\nB: at 1,0 waits"), 5).ending == :out_of_steps
  expect outcome_of("A: at 1e9,0 speed 1 chases B\nB: at 1e9,1 waits").ending == :too_fine
}

test "a circler goes either way round, and stays on its circle for many laps" {
  (word, y) = each(("", 3.0), ("clockwise", -1.0))
  places = final_places("Duck: at 3,1 speed 2 circles 1,1 {word}\nuntil {100.25 * 2.0 * pi}")
  expect distance(places[0], point(1.0, y)) < 1e-3
}

test "a slower dog settles onto a smaller circle than the duck's" {
  places = final_places("""
    Dog: at 0,0 speed 0.6 chases Duck
    Duck: at 5,0 speed 1 circles 0,0
    until 500
    """)
  expect places[0].length().is_near(3.0, 1e-4)
  expect distance(places[0], places[1]).is_near(4.0, 1e-4)
}

test "a slow runner that aims ahead curves toward the course of one that's coming past" {
  places = final_places("""
    Cart: at -5,0 speed 2 heads 0
    Dog: at 0,4 speed 1 chases Cart aiming 10 ahead
    until 5
    """)
  expect distance(places[1], point(4.90, 3.02)) < 0.01
}

test "a runner that aims ahead meets a target that it's only just fast enough to meet" {
  (a, b, c) = each((3.0, 4.0, 5.0), (12.0, 5.0, 13.0), (9.0, 40.0, 41.0))
  x = each(0.0, 1000.0)
  time = catch_time("""
    Cart: at {x - b},0 speed {c} heads 0
    Dog: at {x},{a} speed {a} chases Cart aiming 10 ahead
    {each("", "reach 1e-8")}
    """)
  expect time.is_near(c / b, 1e-5)
}

test "one that's a hair too slow runs the full time ahead, whatever the reach" {
  places = final_places("""
    Cart: at -4,0 speed 5 heads 0
    Dog: at 0,3 speed 2.9999999 chases Cart aiming 10 ahead
    until 0.1
    {each("", "reach 1e-8", "reach 1")}
    """)
  expect distance(places[1], point(0.3, 2.98)) < 0.01
}

test "a follower who keeps its distance draws a tractrix" {
  places = final_places("""
    Dog: at 0,2 speed 5 chases Owner keeping 2
    Owner: at 0,0 speed 1 heads 0
    until 3
    """)
  expect distance(places[0], point(3.0 - 2.0 * 1.5.tanh(), 2.0 / 1.5.cosh())) < 1e-5
}

test "a follower closes in or backs off, and one who flees only backs off" {
  (verb, start, end) =
    each(("chases", 9, 3.0), ("chases", 1, 3.0), ("flees", 9, 9.0), ("flees", 1, 3.0))
  text = "A: at {start},0 speed 1 {verb} Post keeping 3\nPost: at 0,0 waits\nuntil 50"
  expect final_places(text)[0].x.is_near(end, 1e-5)
}

test "two who keep their distance from each other settle at it" {
  places = final_places("""
    A: at 0,0 speed 1 chases B keeping 2
    B: at 10,0 speed 1 chases A keeping 2
    until 50
    """)
  expect places[0].x.is_near(4.0, 1e-5) and places[1].x.is_near(6.0, 1e-5)
}

test "each of four dogs leaves a logarithmic spiral" {
  outcome = outcome_of(regular_ring(4, 1.0, "1"))
  time = F64(each(0..15)) / 10.0
  radius = 1.0 - time / 2.0.sqrt()
  on_spiral = plane.direction(-radius.ln().to_degrees()) * radius
  expect distance(outcome.trails[0].place_at(time), on_spiral) < 1e-3
}

pub data Progress { ending: Ending?, catches: List<Catch> }

// Holds everyone at their start until `time`, and then lets the chase proceed once with each of
// these limits on its steps.
pub fn proceed_from(text: Str, time: F64, step_limits: [Int]) -> List<Progress> {
  scene = parse.scene(text)
  var chase = Chase.new(scene)
  chase.state.advance(List.filled(scene.runners.size, Point.zero()), time)
  step_limits.map(max_steps => {
    ending = chase.proceed(max_steps)
    Progress { ending, catches: chase.history.catches }
  })
}
