import math { pi }
import ./fixtures { catch_time, command_steps, final_places, outcome_of, regular_ring, relay }
import ./outcome { Catch }
import ./parse
import ./plane { distance, point }

test "a pirate catches a merchant when Bouguer says" {
  speed = each(1.1, 1.5, 2.0, 10.0, 1000.0)
  time =
    catch_time("Pirate: at 0,0 speed {speed} chases Ship\nShip: at 3,0 speed 1 heads 90\nuntil 99")
  expect time.is_near(3.0 * speed / (speed * speed - 1.0), 1e-4)
}

test "at equal speeds the pirate's gap only halves" {
  ships = "Pirate: at 0,0 speed 1 chases Ship\nShip: at 2,0 speed 1 heads 90\nuntil 1000"
  expect outcome_of("{ships}\nreach 0.999").catches.is_empty()
  expect outcome_of("{ships}\nreach 1.001").catches.size == 1
}

test "a dog that's stuck at its target's heels has caught it, unless the scene sets a reach" {
  // The gap shrinks to 1e-5, and stays there.
  dogs = "A: at 0,0.02 speed 1 chases B\nB: at 10,0 speed 1 heads 180"
  expect catch_time(dogs).is_near(5.0, 1e-3)
  expect outcome_of("{dogs}\nreach 1e-6\nuntil 5.1", command_steps).catches.is_empty()
}

test "a faster dog that just misses a cart head-on has to run it down from behind" {
  time = catch_time("""
    Cart: at 0,0 speed 1 heads 0
    Dog: at 10,0.01 speed 1.002 chases Cart
    Oak: at 100,0 waits
    """)
  expect time.is_near(4.99626, 1e-5)
}

test "a fast target that only grazes the reach is caught, and one just outside it isn't" {
  post = "Snail: at 0,0 speed 1e-9 chases Dart\nreach 1\nuntil 1"
  expect outcome_of("{post}\nDart: at -500,0.9999 speed 1000 heads 0").catches.size == 1
  expect outcome_of("{post}\nDart: at -500,1.0001 speed 1000 heads 0").catches.is_empty()
}

test "a catch comes at the reach, and not a step later" {
  expect catch_time("A: at 0,0 speed 1 chases B\nB: at 10,0 speed 2 heads 180\nreach 4")
    .is_near(2.0, 1e-6)
}

test "runners who start together are caught at once" {
  expect catch_time("A: at 1,1 speed 1 chases B\nB: at 1,1 speed 9 heads 0") == 0.0
}

test "a pursuer switches to the pack, which has slowed to its slowest member" {
  outcome = outcome_of(relay)
  [first, second] = outcome.catches else panic("there should be two catches")
  expect (first.catchers, first.caught) == ([1], [2])
  expect (second.catchers, second.caught) == ([0], [1])
  expect second.time.is_near(11.0, 1e-4) and distance(second.place, point(13.0, 0.0)) < 1e-4
  expect outcome.ending == :last_catch
}

test "the default reach is a ten-millionth of the span" {
  expect catch_time("A: at 0,0 speed 1 chases B\nB: at 1e7,0 waits").is_near(1e7 - 1.0, 0.2)
}

test "a slow gainer's reach is what it gains in a millionth of the time so far" {
  text = "A: at 0,0 speed 1 chases B\nB: at 1,0 waits\nPost: at {each(100.0, 1e9)},0 waits"
  expect catch_time(text).is_near(1.0 - 1e-6, 2e-7)
}

test "a slow gainer's reach doesn't shrink to what the arithmetic can't resolve" {
  text = "A: at 1e6,0 speed 1 chases B\nB: at 1000000.01,0 waits\nPost: at 1e6,10 waits"
  expect catch_time(text).is_near(0.01, 2e-6)
}

test "the reach is a ten-thousandth of the span for one whose target is at most a thousandth faster" {
  others = "A: at 0,0 speed 1 chases B\nPost: at 10000,0 waits\nuntil 1"
  expect catch_time("{others}\nB: at 0.99,0 speed {each(1.0, 1.001)} heads 0") == 0.0
  expect outcome_of("{others}\nB: at 1.01,0 speed 1 heads 0").catches.is_empty()

  speed = each(0.9979, 0.9981, 0.999999, 1.0010005, 2.0)
  expect outcome_of("{others}\nB: at 0.99,0 speed {speed} heads 0").catches.is_empty()
}

test "the larger reach is only for one that gains less than a thousandth of the two speeds" {
  dogs = "A: at 0,0 speed 1 chases B\nPost: at 10000,0 waits\nuntil 1e-3\nB: at 0.99,0 speed 1"
  expect catch_time("{dogs} heads 3.6") == 0.0
  expect outcome_of("{dogs} heads 3.7").catches.is_empty()
}

test "the larger reach waits while the gap would close in another tenth of the time" {
  // B is 0.25 ahead, and A gains 0.001, so at this rate the gap would last for 250.
  text = """
    A: at 0,0 speed 1 chases B
    B: at 0.25,0 speed 1 heads {0.999.acos().to_degrees()}
    Post: at 10000,0 waits
    """
  (time, catch_count) = each((2490.0, 1), (2510.0, 0))
  expect proceed_from(text, time, [1])[0].catches.size == catch_count
}

test "a gap that goes on halving for ever leaves the chase unfinished" {
  // By time 3.6 it's within the larger reach, but it would always close in another 0.05.
  scene = parse.scene("""
    A: at 5,0 speed 1 chases B keeping 1
    B: at 2,4 speed 1 chases C keeping 1
    C: at 0,4 speed 1 chases A
    """)
  outcome = run(scene, 50_000)
  expect outcome.catches.is_empty() and outcome.ending == :out_of_steps and outcome.end_time > 3.6
}

test "the larger reach goes by the target's present speed, and by the speeds of packs" {
  // B could run at 3, but keeps to the cart's speed.
  convoy = """
    A: at 0,0 speed 1 chases B
    B: at 0.5,0 speed 3 chases Cart keeping 5
    Post: at 10000,0 waits
    until 1
    """
  expect catch_time("{convoy}\nCart: at 5.5,0 speed {each(0.9991, 1.0009)} heads 0") == 0.0
  speed = each(0.9989, 1.0011)
  expect outcome_of("{convoy}\nCart: at 5.5,0 speed {speed} heads 0").catches.is_empty()

  // A is only as slow as B once it has a tick to carry.
  outcome = outcome_of("""
    A: at 0,0 speed 2 chases B
    B: at 0.5,0 speed 1 heads 0
    Post: at 10000,0 waits
    Tick: at 0,0 speed 1 chases A
    """)
  expect outcome.catches.map(one => (one.time, one.prey)) == [(0.0, 0), (0.0, 1)]
}

test "a chase ends at its time limit, which by default is ten crossings" {
  slower = "A: at 0,0 speed 2 chases B\nB: at 3,0 speed 5 heads 0"
  expect (outcome_of(slower).ending, outcome_of(slower).end_time) == (:time_up, 15.0)
  expect outcome_of("{slower}\nuntil 7").end_time == 7.0
  expect outcome_of("A: at 0,0 speed 2 chases B\nB: at 1,0 speed 1 heads 0\nuntil 7").end_time
    == 7.0
  expect outcome_of("A: at 0,0 waits").ending == :all_resting
}

test "a chase that can't be followed says so" {
  expect run(parse.scene("A: at 0,0 speed 1 chases B\nB: at 1,0 waits"), 5).ending == :out_of_steps
  expect outcome_of("A: at 1e9,0 speed 1 chases B\nB: at 1e9,1 waits").ending == :too_fine
}

test "a faster fox runs down a fleeing hare, and they rest" {
  outcome = outcome_of("Fox: at 0,0 speed 3 chases Hare\nHare: at 3,4 speed 2 flees Fox")
  expect outcome.ending == :all_resting and outcome.end_time.is_near(5.0, 1e-5)
  expect distance(outcome.catches[0].place, point(9.0, 12.0)) < 1e-5
}

test "one who flees catches nobody, even if it's run over" {
  outcome = outcome_of("Bus: at 0,0 speed 3 heads 0\nHare: at 1,0 speed 1 flees Bus")
  expect outcome.catches.is_empty() and outcome.ending == :time_up
}

test "a circler goes either way round, and stays on its circle for many laps" {
  (word, y) = each(("", 3.0), ("clockwise", -1.0))
  places = final_places("Duck: at 3,1 speed 2 circles 1,1 {word}\nuntil {100.25 * 2.0 * pi}")
  expect distance(places[0], point(1.0, y)) < 1e-3
}

test "a slower dog settles onto a smaller circle than the duck's" {
  places = final_places("""
    Dog: at 0,0 speed 0.6 chases Duck
    Duck: at 5,0 speed 1 circles 0,0
    until 500
    """)
  expect places[0].length().is_near(3.0, 1e-4)
  expect distance(places[0], places[1]).is_near(4.0, 1e-4)
}

test "cutting off is quickest, and aiming ahead falls between that and a plain chase" {
  ship = "Ship: at 4,0 speed 3 heads 90\nPirate: at 0,0 speed 5"
  expect catch_time("{ship} cuts off Ship").is_near(1.0, 1e-6)
  expect catch_time("{ship} chases Ship aiming 100 ahead").is_near(1.0, 1e-6)
  expect 1.01 < catch_time("{ship} chases Ship aiming 0.3 ahead") < 1.24
  expect catch_time("{ship} chases Ship").is_near(1.25, 1e-5)
}

test "a slower runner can cut off one that's coming past" {
  time = catch_time("Guard: at 0,3 speed 3 cuts off Cart\nCart: at -5,3 speed 5 heads -30")
  expect time.is_near((25.0 * 3.0.sqrt() / 2.0 - 5.0 * 2.75.sqrt()) / 16.0, 1e-5)
}

test "a slow runner that aims ahead curves toward the course of one that's coming past" {
  places = final_places("""
    Cart: at -5,0 speed 2 heads 0
    Dog: at 0,4 speed 1 chases Cart aiming 10 ahead
    until 5
    """)
  expect distance(places[1], point(4.90, 3.02)) < 0.01
}

test "a runner that aims ahead meets a target that it's only just fast enough to meet" {
  (a, b, c) = each((3.0, 4.0, 5.0), (12.0, 5.0, 13.0), (9.0, 40.0, 41.0))
  x = each(0.0, 1000.0)
  time = catch_time("""
    Cart: at {x - b},0 speed {c} heads 0
    Dog: at {x},{a} speed {a} chases Cart aiming 10 ahead
    {each("", "reach 1e-8")}
    """)
  expect time.is_near(c / b, 1e-5)
}

test "one that's a hair too slow runs the full time ahead, whatever the reach" {
  places = final_places("""
    Cart: at -4,0 speed 5 heads 0
    Dog: at 0,3 speed 2.9999999 chases Cart aiming 10 ahead
    until 0.1
    {each("", "reach 1e-8", "reach 1")}
    """)
  expect distance(places[1], point(0.3, 2.98)) < 0.01
}

test "a follower who keeps its distance draws a tractrix" {
  places = final_places("""
    Dog: at 0,2 speed 5 chases Owner keeping 2
    Owner: at 0,0 speed 1 heads 0
    until 3
    """)
  expect distance(places[0], point(3.0 - 2.0 * 1.5.tanh(), 2.0 / 1.5.cosh())) < 1e-5
}

test "a follower closes in or backs off, and one who flees only backs off" {
  (verb, start, end) =
    each(("chases", 9, 3.0), ("chases", 1, 3.0), ("flees", 9, 9.0), ("flees", 1, 3.0))
  text = "A: at {start},0 speed 1 {verb} Post keeping 3\nPost: at 0,0 waits\nuntil 50"
  expect final_places(text)[0].x.is_near(end, 1e-5)
}

test "two who keep their distance from each other settle at it" {
  places = final_places("""
    A: at 0,0 speed 1 chases B keeping 2
    B: at 10,0 speed 1 chases A keeping 2
    until 50
    """)
  expect places[0].x.is_near(4.0, 1e-5) and places[1].x.is_near(6.0, 1e-5)
}

test "a follower that's too near to outrun its target still never catches it" {
  text = "A: at 0,0 speed 1 chases Bus keeping 1\nBus: at 5,0 speed 9 heads 180\nreach 2"
  expect outcome_of(text).catches.is_empty()
}

test "each of four dogs leaves a logarithmic spiral" {
  outcome = outcome_of(regular_ring(4, 1.0, "1"))
  time = F64(each(0..15)) / 10.0
  radius = 1.0 - time / 2.0.sqrt()
  on_spiral = plane.direction(-radius.ln().to_degrees()) * radius
  expect distance(outcome.trails[0].place_at(time), on_spiral) < 1e-3
}

pub data Progress { ending: Ending?, catches: List<Catch> }

// Holds everyone at their start until `time`, and then lets the chase proceed once with each of
// these limits on its steps.
pub fn proceed_from(text: Str, time: F64, step_limits: [Int]) -> List<Progress> {
  scene = parse.scene(text)
  var chase = Chase.new(scene)
  chase.state.advance(List.filled(scene.runners.size, Point.zero()), time)
  step_limits.map(max_steps => {
    ending = chase.proceed(max_steps)
    Progress { ending, catches: chase.history.catches }
  })
}
