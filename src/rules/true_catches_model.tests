// Rule 5 in NOTES.md: whole chases, and their tables, are compared with the slow model's. That
// tries the rules about instants, packs, habits and changes of speed as well.
import random
import ../chase
import ../drawn { Shape }
import ../fixtures { command_steps }
import ../model { Instant, Pack, Story }
import ../outcome { Catch, Outcome }
import ../parse
import ../plane { distance, point }
import ../report { Row }
import ../scene { Id, Scene }

const model_step = 3e-4

// Four digits, of the time so far and of the span.
const tolerance = 1e-4

// A trail may also cut corners, by up to a ten-thousandth of the span along each axis.
const trail_tolerance = tolerance + 1.5e-4

fn expect_agreement(scene: Scene, step: F64 = model_step) {
  (outcome, story) = (chase.run(scene, command_steps), model.run(scene, step))
  expect story.is_finished
  expect outcome.phases.size == story.instants.size + 1

  rows = report.rows(scene, outcome)
  for phase, instant in story.instants {
    expect outcome.catches.filter(one => one.phase == phase).map(one => one.prey)
      == Set.of(instant.arrivals.map(arrival => arrival.prey.guide)).keys().sorted()

    after = outcome.phases[phase + 1].lineup
    for id in 0..scene.runners.size {
      pack = holding(instant.after, id)
      expect after.packs.guides[id] == pack.guide
      expect after.courses[id].target() == quarry(scene, instant.after, pack)?.guide
    }

    var thens = List<Text>()
    for at, row in rows {
      if outcome.catches[at].phase == phase and not row.then.is_empty() { thens.push(row.then) }
    }

    expect_aftermath(scene, instant, thens)
  }

  for at, one in outcome.catches {
    expect_catch(scene, story.instants[one.phase], one, rows[at])
  }

  expect_trails(scene, story, outcome)
}

fn expect_catch(scene: Scene, instant: Instant, one: Catch, row: Row) {
  arrivals = instant.arrivals.filter(arrival => arrival.prey.guide == one.prey)
  (prey, place) = (arrivals[0].prey, arrivals[0].place)
  caught = prey.members.filter(id => instant.caught.has(id))
  expect one.catchers == arrivals.map(arrival => arrival.catcher.guide)
  expect one.caught == caught
  expect one.time.is_near(instant.time, tolerance * instant.time)
  expect distance(one.place, place) <= tolerance * scene.span()

  [_, time, spot, who, by] = row.cells(1) else panic("a row has five cells")
  (x, some(y)) = spot.trim_prefix("(").trim_suffix(")").cut_text(", ") else panic("not a place")
  expect number(time).is_near(one.time, 5e-5 * one.time)
  expect (point(number(x), number(y)) - one.place).max_abs_component() <= 5e-4 * scene.span()
  expect by == arrivals.map(arrival => label(scene, arrival.catcher)).join(", ")
  expect who
    == if prey.members.size == 1 {
      label(scene, prey)
    } else if caught.is_empty() {
      "nobody new in {label(scene, prey)}"
    } else {
      "{caught.map(id => scene.runners[id].name).join(", ")} in {label(scene, prey)}"
    }
}

// Each new pack is described once, along with those for whom the target now goes by a new name.
fn expect_aftermath(scene: Scene, instant: Instant, thens: [Text]) {
  new_packs = instant.after.filter(pack => not instant.before.has(pack))
  expect thens.size == new_packs.size
  for pack in new_packs {
    name = label(scene, pack)
    then = thens.first_where(text => text.starts_with("{name} of {pack.members.size} "))
      else panic("a new pack isn't described")
    switchers = instant.after.filter(other => {
      quarry(scene, instant.after, other) == pack
        and quarry(scene, instant.before, other).map(earlier => label(scene, earlier)) != name
    })

    names = switchers.map(other => label(scene, other)).join(", ")
    expect (then.cut_text("; ").1 else "") == match switchers.size {
      0 => ""
      1 => "{names} switches to it"
      else => "{names} switch to it"
    }
  }
}

fn expect_trails(scene: Scene, story: Story, outcome: Outcome) {
  end_time = story.snapshots[story.snapshots.size - 1].time
  expect outcome.end_time.is_near(end_time, tolerance * end_time)
  for snapshot in story.snapshots {
    for id, place in snapshot.places {
      found = outcome.trails[id].place_at(min(snapshot.time, outcome.end_time))
      expect distance(found, place) <= trail_tolerance * scene.span()
    }
  }
}

fn holding(packs: [Pack], id: Id) -> Pack {
  packs.first_where(pack => pack.members.has(id)) else panic("everyone is in a pack")
}

// Returns the one of these packs that holds the watcher's target, unless it holds the watcher too.
fn quarry(scene: Scene, packs: [Pack], watcher: Pack) -> Pack? {
  :watch(target, _) = scene.runners[watcher.guide].habit else return none
  pack = holding(packs, target)
  if pack.members.has(watcher.guide) { none } else { pack }
}

fn label(scene: Scene, pack: Pack) -> Text {
  "{scene.runners[pack.guide].name}{if pack.members.size > 1 { "'s pack" } else { "" }}"
}

fn number(text: Str) -> F64 { text.to_float() else panic("not a number") }

test "runners who chase, flee or keep straight on agree with the model" {
  set_time_limit(120s)
  var rng = random.new(each(0..30)), text = "reach 0.25\nuntil 10\n"
  for id in 0..6 {
    place = point(10.0 * rng.float(), 10.0 * rng.float())
    speed = 1.0 + 2.0 * rng.float()
    other = (id + 1 + rng.below(5)) % 6
    habit: Text = match rng.below(6) {
      0 => "flees r{other}"
      1 => "heads 180"
      else => "chases r{other}"
    }

    text.add("r{id}: at {place.x},{place.y} speed {speed} {habit}\n")
  }

  expect_agreement(parse.scene(text))
}

test "a slow runner that aims ahead agrees with the model" {
  set_time_limit(120s)
  var rng = random.new(each(0..30))
  dog = point(4.0 * rng.float(), 1.0 + 4.0 * rng.float())
  gate = point(2.0 + 3.0 * rng.float(), 0.0)
  speed = 1.5 + 2.0 * rng.float()
  lead = 1.0 + 6.0 * rng.float()

  // The cart comes past on a curve, and then slows to the gate's speed, which lets the dog catch
  // up.
  expect_agreement(parse.scene("""
    Cart: at -5,2 speed {speed} chases Gate
    Dog: at {dog.x},{dog.y} speed 1 chases Cart aiming {lead} ahead
    Gate: at {gate.x},{gate.y} speed 0.5 heads 270
    reach 0.25
    until 10
    """))
}

test "drawn scenes with every habit agree with the model" {
  set_time_limit(300s)
  expect_agreement(drawn.scene(each(Shape.all), each(0..100)))
}

test "drawn scenes with changes of speed agree with the model" {
  set_time_limit(300s)

  // At its usual step, the model's own error in grid scene 25 is over the tolerance.
  expect_agreement(drawn.scene_with_changes(each(Shape.all), each(0..40)), model_step / 3.0)
}

test "a runner that cuts off one who's easing to a halt agrees with the model" {
  expect_agreement(parse.scene("""
    Dog: at -1,0 speed 3 chases Post keeping 1.5
    Fox: at 0,-1 speed 2 cuts off Dog
    Post: at -1,1 waits
    reach 0.15
    until 1
    """))
}

test "a ring of cutters who lose their chance to meet agrees with the model" {
  expect_agreement(parse.scene("""
    A: at 2.305,-1.86 speed 0.7247 cuts off B
    B: at -1.807,-1.893 speed 1.7228 cuts off C
    C: at 1.824,-4.105 speed 0.7046 cuts off D
    D: at -1.345,4.255 speed 1.2124 chases A aiming 3 ahead
    reach 0.1395
    until 8
    """))
}
