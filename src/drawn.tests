// Draws scenes at random, with every habit, for the tests of whole chases.
import random { Rng }
import ./chase
import ./parse
import ./plane { Point, point }
import ./scene { Change, Habit, Id, Runner, Scene }

// A drawn scene may be one of the few that crawl, so its chase is cut off after this many steps.
pub const max_steps = 20_000

pub type Shape =
  | scattered  // Any places and speeds, so that nothing ties.
  | grid       // Whole numbers, which make ties, shared places and head-on meetings common.
  | ring       // The first few each steer by the motion of the next, and the last by the first's.
  | pinwheel   // The same after a quarter turn, so that catches come four at a time.

// Half of the scenes have a large reach, and the others have the default.
pub fn scene(shape: Shape, seed: Int) -> Scene {
  var rng = random.stream(seed, Int(shape))
  reach: F64? = if seed % 2 == 0 { none } else { 0.05 + 0.4 * rng.float() }
  runners = match shape {
    :scattered => scattered_runners(edit rng, 0)
    :grid => grid_runners(edit rng)
    :ring => scattered_runners(edit rng, 2 + rng.below(3))
    :pinwheel => pinwheel_runners(edit rng)
  }

  Scene { title: none, runners, reach, until: 8.0 }
}

// The same scene, in which most of those who move change their speed. It keeps its shape.
pub fn scene_with_changes(shape: Shape, seed: Int) -> Scene {
  var changing = scene(shape, seed), rng = random.stream(seed, 20 + Int(shape))
  for id in 0..changing.runners.size {
    if shape == :pinwheel and id >= 2 {
      changing.runners[id].change = changing.runners[id - 2].change
    } else if changing.runners[id].habit is not :wait and rng.chance(0.7) {
      var speed = 0.5 + 2.5 * rng.float(), time = 0.1 + 5.0 * rng.float()
      if shape == :grid { (speed, time) = (speed.ceil(), time.ceil()) }
      changing.runners[id].change = Change { speed, time }
    }
  }

  changing
}

fn scattered_runners(edit rng: Rng, ring_size: Int) -> List<Runner> {
  List.filled_by(6, id => {
    habit = if id < ring_size {
      anticipating(edit rng, (id + 1) % ring_size)
    } else {
      any_habit(edit rng, id, 6)
    }

    any_runner(edit rng, id, habit)
  })
}

fn grid_runners(edit rng: Rng) -> List<Runner> {
  loop {
    runners = scattered_runners(edit rng, 0).map(runner => Runner {
      ..runner,
      start: (runner.start / 3.0).map(length => length.round()),
      speed: runner.speed.ceil(),
    })

    // The parser refuses a runner that starts with no direction to run in.
    is_stuck = runners.any(runner => {
      runner.habit is :watch(target, :flee | :follow(_) | :avoid(_))
        and runners[target].start == runner.start
    })

    if not is_stuck { return runners }
  }
}

// Runner `id + 2` is runner `id` after a quarter turn about the origin.
fn pinwheel_runners(edit rng: Rng) -> List<Runner> {
  var runners = List.filled_by(2, id => {
    habit = any_habit(edit rng, id, 8)
    any_runner(edit rng, id, habit)
  })

  for id in 2..8 {
    original = runners[id - 2]
    habit: Habit = match original.habit {
      :wait => :wait
      :head(degrees) => :head(degrees + 90.0)
      :circle(center, is_clockwise) => :circle(center.perpendicular(), is_clockwise)
      :watch(target, tactic) => :watch((target + 2) % 8, tactic)
    }

    runners.push(Runner { ..original, name: "r{id}", start: original.start.perpendicular(), habit })
  }

  runners
}

fn any_habit(edit rng: Rng, id: Id, count: Size) -> Habit {
  target = (id + 1 + rng.below(count - 1)) % count
  match rng.below(14) {
    0 => :wait
    1 => :head(45.0 * F64(rng.below(8)))
    2 => :circle(any_place(edit rng) / 2.0, rng.chance(0.5))
    3 => :watch(target, :flee)
    4..=7 => :watch(target, :chase)
    else => anticipating(edit rng, target)
  }
}

fn any_runner(edit rng: Rng, id: Id, habit: Habit) -> Runner {
  speed = if habit is :wait { 0.0 } else { 0.5 + 2.5 * rng.float() }
  Runner { name: "r{id}", start: any_place(edit rng), speed, habit }
}

fn anticipating(edit rng: Rng, target: Id) -> Habit {
  amount = 0.5 * F64(1 + rng.below(6))
  match rng.below(6) {
    0 => :watch(target, :follow(amount))
    1 => :watch(target, :avoid(amount))
    2 | 3 => :watch(target, :cut_off)
    else => :watch(target, :aim_ahead(amount))
  }
}

fn any_place(edit rng: Rng) -> Point { point(10.0 * rng.float() - 5.0, 10.0 * rng.float() - 5.0) }

// Writes a scene as the teacher would.
pub fn text(scene: Scene) -> Text {
  var lines = scene.runners.map(runner => {
    var speed = if runner.speed == 0.0 { "" } else { " speed {runner.speed}" }
    if runner.change is some(change) { speed.add(" then {change.speed} after {change.time}") }
    "{runner.name}: at {runner.start.x},{runner.start.y}{speed} {habit_text(scene, runner.habit)}"
  })

  if scene.reach is some(reach) { lines.push("reach {reach}") }
  if scene.until is some(until) { lines.push("until {until}") }
  lines.join("\n")
}

fn habit_text(scene: Scene, habit: Habit) -> Text {
  match habit {
    :wait => "waits"
    :head(degrees) => "heads {degrees}"
    :circle(center, false) => "circles {center.x},{center.y}"
    :circle(center, true) => "circles {center.x},{center.y} clockwise"
    :watch(target, tactic) => {
      name = scene.runners[target].name
      match tactic {
        :chase => "chases {name}"
        :aim_ahead(lead) => "chases {name} aiming {lead} ahead"
        :cut_off => "cuts off {name}"
        :flee => "flees {name}"
        :follow(gap) => "chases {name} keeping {gap}"
        :avoid(gap) => "flees {name} keeping {gap}"
      }
    }
  }
}

test "a scene reads back as it was written" (shape: Shape, seed: u32) {
  written = each(scene(shape, seed), scene_with_changes(shape, seed))
  expect parse.scene(text(written)) == written
}

test "the scenes aren't too tame to try the rules" {
  var ties = 0, shared = 0, packs_caught = 0, nobody_new = 0, rings = 0
  has_large_reach = each(0, 1)
  for shape in Shape.all {
    for pair in 0..30 {
      outcome = chase.run(scene(shape, 2 * pair + has_large_reach), max_steps)
      for one in outcome.catches {
        (before, after) = (outcome.phases[one.phase].lineup, outcome.phases[one.phase + 1].lineup)
        if outcome.catches.count(other => other.phase == one.phase) > 1 { ties += 1 }
        if one.catchers.size > 1 { shared += 1 }
        if before.packs.members(one.prey).size > 1 { packs_caught += 1 }
        if one.caught.is_empty() { nobody_new += 1 }
        if one.catchers.any(id => after.guides.has(id)) { rings += 1 }
      }
    }
  }

  expect ties >= 50 and shared >= 1 and packs_caught >= 20 and nobody_new >= 10 and rings >= 10
}
