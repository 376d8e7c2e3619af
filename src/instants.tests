// Rule 2 in NOTES.md. The parser sorts the runners by name, so it takes new names, and not just a
// new order of lines, to make the chase work through them in another order.
import random
import ./chase
import ./drawn { Shape }
import ./fixtures { command_steps, dogs, outcome_of, ring }
import ./outcome { Outcome }
import ./parse
import ./plane { Point }
import ./scene { Id, Scene }

// A chase with new names. `order` lists the original scene's runners in the order of those names.
data Renamed { order: List<Id>, outcome: Outcome }

// A catch, with the runners numbered as in the original scene.
data Event { phase: Int, time: F64, place: Point, prey: Id, catchers: List<Id>, caught: List<Id> }

fn Renamed.new(take scene: Scene, order: [Id]) -> Renamed {
  for rank, id in order { scene.runners[id].name = "n{rank}" }
  Renamed { order, outcome: chase.run(parse.scene(drawn.text(scene)), drawn.max_steps) }
}

fn Renamed.events(self) -> List<Event> {
  events = @outcome.catches.map(one => Event {
    phase: one.phase,
    time: one.time,
    place: one.place,
    prey: @order[one.prey],
    catchers: one.catchers.map(id => @order[id]).sorted(),
    caught: one.caught.map(id => @order[id]).sorted(),
  })

  events.sorted_by(event => (event.phase, event.prey))
}

// Returns each ring's phase and new guide. Only in a ring does a catcher go on being a guide.
fn Renamed.ring_guides(self) -> List<(Int, Id)> {
  var guides = List<(Int, Id)>()
  for one in @outcome.catches {
    after = @outcome.phases[one.phase + 1].lineup
    for id in one.catchers {
      if after.guides.has(id) { guides.push((one.phase, @order[id])) }
    }
  }

  guides.sorted()
}

fn in_order(scene: Scene) -> List<Id> { List.filled_by(scene.runners.size, id => id) }

fn shuffled(scene: Scene, seed: Int) -> List<Id> {
  var rng = random.new(seed), order = in_order(scene)
  rng.shuffle(edit order)
  order
}

test "new names change no catch, until a ring gets another guide" {
  set_time_limit(120s)
  seed = each(0..60)
  scene = drawn.scene(each(Shape.all), seed)
  (original, renamed) = (Renamed(scene, in_order(scene)), Renamed(scene, shuffled(scene, seed)))
  changed = original.ring_guides().first_where(guide => not renamed.ring_guides().has(guide))
  last_phase = changed?.0 else Int.max_value()
  expect renamed.events().filter(event => event.phase <= last_phase)
    == original.events().filter(event => event.phase <= last_phase)
}

test "new names that leave each ring its guide change no catch and no trail" {
  set_time_limit(120s)
  seed = each(0..60)
  scene = drawn.scene(each(Shape.all), seed)
  original = Renamed(scene, in_order(scene))
  guides = original.ring_guides().map(((_, id)) => id)
  renamed = Renamed(scene, shuffled(scene, seed).sorted_by(id => guides.has(id)))
  expect renamed.events() == original.events()
  expect renamed.outcome.ending == original.outcome.ending
  for rank, id in renamed.order {
    expect renamed.outcome.trails[rank].waypoints == original.outcome.trails[id].waypoints
  }
}

test "a chain of catches in one instant is settled together, in every order of the names" {
  // If these were settled one by one, a catcher would be caught as part of the pack that it joined.
  scene = parse.scene("""
    A: at 3,0 speed 3 chases B
    B: at 2,0 speed 2 chases C
    C: at -1,0 speed 1 chases D
    D: at 0,0 waits
    """)
  var order = List<Id>()
  for id in 0..4 { order.insert(each(0..=id), id) }
  expect Renamed(scene, order).events().map(event => (event.phase, event.catchers, event.caught))
    == [(0, [0], [1]), (0, [1], [2]), (0, [2], [3])]
}

test "in a pinwheel, each catch is settled together with the one a quarter turn on" {
  set_time_limit(120s)
  var count = 0
  for seed in 0..100 {
    catches = chase.run(drawn.scene(:pinwheel, seed), drawn.max_steps).catches
    first = catches.filter(one => one.phase == 0)
    count += first.size
    for one in first {
      turned = one.catchers.map(id => (id + 2) % 8).sorted()
      expect first.any(other => other.caught == [(one.prey + 2) % 8] and other.catchers == turned)
    }
  }

  expect count >= 200
}

// Two chasers whose catches are known by algebra. Dog comes up behind Cart, gaining `gain` in each
// unit of time, and reaches it at `dog_time`. Fox comes from in front, and meets it at `fox_time`.
fn race(gain: F64, dog_time: F64, fox_speed: F64, fox_time: F64, cart_speed: F64) -> Outcome {
  degrees = each(0, 37)
  scene = parse.scene("""
    Cart: at 0,0 {if cart_speed == 0.0 { "waits" } else { "speed {cart_speed} heads {degrees}" }}
    Dog: at {-gain * dog_time}@{degrees} speed {cart_speed + gain} chases Cart
    Fox: at {(cart_speed + fox_speed) * fox_time}@{degrees} speed {fox_speed} chases Cart
    until {1.1 * dog_time}
    """)
  chase.run(scene, command_steps)
}

test "only the times at which two would arrive decide a tie, however differently they gain" {
  set_time_limit(120s)
  (gain, cart_speed) =
    each((0.002, 1.0), (0.02, 1.0), (1.0, 1.0), (0.003, 0.0), (0.03, 0.0), (1.0, 0.0))
  time = each(0.01, 70.0)

  // How much later Fox is, in hundred-thousandths of the time, and who then catches Cart.
  (lag, first) = each((0.0, "both"), (0.8, "both"), (-0.8, "both"), (1.2, "Dog"), (-1.2, "Fox"))
  fox_speed = each(0.5, 3.0, 20.0)
  catches = race(gain, time, fox_speed, time * (1.0 + lag * 1e-5), cart_speed).catches

  // If Fox is first and slows the cart, Dog gains faster from then on.
  last_gain = gain + cart_speed - min(cart_speed, fox_speed)
  expect catches[0].catchers == match first {
    "Dog" => [1]
    "Fox" if -lag * gain / last_gain > 1.0 => [2]
    else => [1, 2]
  }

  expect catches[0].time.is_near(time * (1.0 + min(lag, 0.0) * 1e-5), 2e-6 * time)
}

fn expect_rounds_an_instant_apart(outcome: Outcome) {
  for at in 2..outcome.phases.size {
    (earlier, later) = (outcome.phases[at - 1].start, outcome.phases[at].start)
    expect later > earlier * (1.0 + 1e-5)
  }
}

test "in a slightly uneven ring, no round comes less than an instant after the one before" {
  set_time_limit(120s)
  var rng = random.new(each(0..300))
  count = 3 + rng.below(4)
  text = ring(dogs(count), dog => {
    radius = [5.0, 5.0, 5.01, 5.1][rng.below(4)]
    speed = [1.0, 1.0, 1.01, 1.05, 1.1][rng.below(5)]
    "{radius}@{360 * dog / count} speed {speed}"
  })

  outcome = outcome_of(text, command_steps)
  expect outcome.ending == :all_resting
  expect_rounds_an_instant_apart(outcome)
}

test "in a drawn scene with no reach, no round comes less than an instant after the one before" {
  set_time_limit(120s)
  (shape, seed) = (each(Shape.all), each(0..100))
  scene = each(drawn.scene(shape, seed), drawn.scene_with_changes(shape, seed))
  expect_rounds_an_instant_apart(chase.run(Scene { ..scene, reach: none }, drawn.max_steps))
}

// Returns each catch's round, prey and catchers.
fn rounds(text: Str) -> List<(Size, Id, List<Id>)> {
  outcome_of(text, command_steps).catches.map(one => (one.phase, one.prey, one.catchers))
}

test "a chaser shares an instant just if it reaches its target's new pack before that's over" {
  set_time_limit(120s)

  // Fox reaches Cart at `time`. Dog is `lag` instants later, but only since the pack is slower.
  (time, cart_speed) = (each(0.01, 70.0), each(0.001, 1.0))
  (lag, is_shared) = each((0.3, true), (0.8, true), (1.2, false), (3.0, false))
  behind = (2.1 - cart_speed) * lag * 1e-5 * time
  found = rounds("""
    Cart: at {(2.0 - cart_speed) * time},0 speed {cart_speed} heads 0
    Dog: at {-0.1 * time - behind},0 speed 2.1 chases Fox
    Fox: at 0,0 speed 2 chases Cart
    """)
  expect found == if is_shared { [(0, 0, [2]), (0, 2, [1])] } else { [(0, 0, [2]), (1, 0, [1])] }
}

test "a chaser that reaches the new pack shares its instant, even if it's slowed later in it" {
  // Fox reaches Cart at time 1, Dog at 1.000004, and Tick, who's after Dog, at 1.000008.
  expect rounds("""
    Cart: at -0.5,0 speed 0.5 heads 0
    Dog: at -2.1000084,0 speed 2.1 chases Fox
    Fox: at -2,0 speed 2 chases Cart
    Tick: at 0.1000048,0 speed 0.1 chases Dog
    """)
    == [(0, 0, [2]), (0, 1, [3]), (0, 2, [1])]
}

test "a far chaser only gets a catch of its own if it needs a change of speed to arrive in time" {
  set_time_limit(120s)

  // At time 100, Fox reaches Cart, which has just slowed to a crawl. Without its change, Dog would
  // be `lag` instants later. The span is about 2, so Dog is over a ten-thousandth of that away.
  (lag, speed, round) = each((0.5, 0.9, 0), (0.5, 10.0, 0), (3.0, 10.0, 1))
  found = rounds("""
    Cart: at 1.01,0 speed 1 then 1e-9 after 99.99 heads 0
    Dog: at {-1.0 - 1.02e-3 * lag},0 speed 1.02 then {speed} after 100.0001 chases Fox
    Fox: at 0,0 speed 1.01 chases Cart
    """)
  expect found.map(((phase, _, catchers)) => (phase, catchers)) == [(0, [2]), (round, [1])]
}
