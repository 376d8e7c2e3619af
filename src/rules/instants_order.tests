// Rule 2 in NOTES.md: no order of the runners changes how an instant is settled. The parser sorts
// them by name, so it takes new names, and not just a new order of lines, to make the chase work
// through them in another order.
import random
import ../chase
import ../drawn { Shape }
import ../generated { Entry, lines_for, runnable }
import ../outcome { Outcome }
import ../parse
import ../plane { Point }
import ../report
import ../scene { Id, Scene }

// A chase with new names. `order` lists the original scene's runners in the order of those names.
data Renamed { order: List<Id>, outcome: Outcome }

// A catch, with the runners numbered as in the original scene.
data Event { phase: Int, time: F64, place: Point, prey: Id, catchers: List<Id>, caught: List<Id> }

fn Renamed.new(take scene: Scene, order: [Id]) -> Renamed {
  for rank, id in order { scene.runners[id].name = "n{rank}" }
  Renamed { order, outcome: chase.run(parse.scene(drawn.text(scene)), drawn.max_steps) }
}

fn Renamed.events(self) -> List<Event> {
  events = @outcome.catches.map(one => Event {
    phase: one.phase,
    time: one.time,
    place: one.place,
    prey: @order[one.prey],
    catchers: one.catchers.map(id => @order[id]).sorted(),
    caught: one.caught.map(id => @order[id]).sorted(),
  })

  events.sorted_by(event => (event.phase, event.prey))
}

// Returns each ring's phase and new guide. Only in a ring does a catcher go on being a guide.
fn Renamed.ring_guides(self) -> List<(Int, Id)> {
  var guides = List<(Int, Id)>()
  for one in @outcome.catches {
    after = @outcome.phases[one.phase + 1].lineup
    for id in one.catchers {
      if after.guides.has(id) { guides.push((one.phase, @order[id])) }
    }
  }

  guides.sorted()
}

fn in_order(scene: Scene) -> List<Id> { List.filled_by(scene.runners.size, id => id) }

fn shuffled(scene: Scene, seed: Int) -> List<Id> {
  var rng = random.new(seed), order = in_order(scene)
  rng.shuffle(edit order)
  order
}

test "new names change no catch, until a ring gets another guide" {
  set_time_limit(120s)
  seed = each(0..60)
  scene = drawn.scene(each(Shape.all), seed)
  (original, renamed) = (Renamed(scene, in_order(scene)), Renamed(scene, shuffled(scene, seed)))
  changed = original.ring_guides().first_where(guide => not renamed.ring_guides().has(guide))
  last_phase = changed?.0 else Int.max_value()
  expect renamed.events().filter(event => event.phase <= last_phase)
    == original.events().filter(event => event.phase <= last_phase)
}

test "new names that leave each ring its guide change no catch and no trail" {
  set_time_limit(120s)
  seed = each(0..60)
  scene = drawn.scene(each(Shape.all), seed)
  original = Renamed(scene, in_order(scene))
  guides = original.ring_guides().map(((_, id)) => id)
  renamed = Renamed(scene, shuffled(scene, seed).sorted_by(id => guides.has(id)))
  expect renamed.events() == original.events()
  expect renamed.outcome.ending == original.outcome.ending
  for rank, id in renamed.order {
    expect renamed.outcome.trails[rank].waypoints == original.outcome.trails[id].waypoints
  }
}

test "a chain of catches in one instant is settled together, in every order of the names" {
  // If these were settled one by one, a catcher would be caught as part of the pack that it joined.
  scene = parse.scene("""
    A: at 3,0 speed 3 chases B
    B: at 2,0 speed 2 chases C
    C: at -1,0 speed 1 chases D
    D: at 0,0 waits
    """)
  var order = List<Id>()
  for id in 0..4 { order.insert(each(0..=id), id) }
  expect Renamed(scene, order).events().map(event => (event.phase, event.catchers, event.caught))
    == [(0, [0], [1]), (0, [1], [2]), (0, [2], [3])]
}

test "the order of the lines changes nothing" (entries: [Entry; 5], seed: u8) {
  set_time_limit(120s)
  var lines = lines_for(entries)
  scene = runnable(lines) else return
  var rng = random.new(seed)
  rng.shuffle(edit lines)
  shuffled = runnable(lines) else panic("the order shouldn't matter to the parser")
  expect report.text(shuffled, chase.run(shuffled, drawn.max_steps))
    == report.text(scene, chase.run(scene, drawn.max_steps))
}
