// Tries the rules in NOTES.md on whole chases.
import random
import ./chase { Outcome }
import ./meeting
import ./parse
import ./plane { Point, distance, point }
import ./report

// A small grid and a few speeds make ties, shared places and head-on meetings common.
type Coordinate = Int where -2 <= it <= 2
type Speed = Int where 1 <= it <= 3
type Other = Int where 1 <= it <= 4
type Entry { x: Coordinate, y: Coordinate, speed: Speed, phrase: Phrase, other: Other }

// The star stands for another runner's name.
table Phrase | text: Str {
  chase      | "chases *"
  aim        | "chases * aiming 1 ahead"
  follow     | "chases * keeping 1"
  cut_off    | "cuts off *"
  flee       | "flees *"
  avoid      | "flees * keeping 2"
  circle     | "circles 0.5,0"
  head       | "heads 90"
  wait       | "waits"
}

fn lines_for(entries: [Entry]) -> List<Text> {
  List.filled_by(entries.size, id => {
    entry = entries[id]
    habit = entry.phrase.text.replace("*", "r{(id + entry.other) % entries.size}")
    "r{id}: at {entry.x},{entry.y} speed {entry.speed} {habit}"
  })
}

// Returns the scene's text with a time limit, or none if someone starts with no direction to run
// in.
fn runnable(lines: [Text]) -> Text? {
  text = "until 6\n{lines.join("\n")}"
  _ = parse.scene(text) catch mistake {
    expect mistake.message.contains("starts right on its target")
    return none
  }

  text
}

fn outcome_of(text: Str) -> Outcome { chase.run(parse.scene(text), 20_000) }

test "the order of the lines changes nothing" (entries: [Entry; 5], seed: u8) {
  set_time_limit(120s)
  var lines = lines_for(entries)
  text = runnable(lines) else return
  var rng = random.new(seed)
  rng.shuffle(edit lines)
  shuffled = runnable(lines) else panic("the order shouldn't matter to the parser")
  expect report.text(parse.scene(shuffled), outcome_of(shuffled))
    == report.text(parse.scene(text), outcome_of(text))
}

test "nobody is caught twice, speeds, jumps or leaves its pack" (entries: [Entry; 5]) {
  set_time_limit(120s)
  outcome = outcome_of(runnable(lines_for(entries)) else return)
  caught = outcome.catches.flat_map(one => one.caught)
  expect Set.of(caught).size == caught.size

  for id, trail in outcome.trails {
    for at in 1..trail.waypoints.size {
      (from, to) = (trail.waypoints[at - 1], trail.waypoints[at])
      expect distance(from.place, to.place)
        <= F64(entries[id].speed) * (to.time - from.time) * (1.0 + 1e-12)
    }
  }

  for one in outcome.catches {
    for catcher in one.catchers {
      expect distance(outcome.trails[catcher].place_at(one.time), one.place) < 2e-3
      expect distance(
        outcome.trails[catcher].latest().place,
        outcome.trails[one.prey].latest().place,
      ) < 1e-3
    }
  }
}

// A slow model, written from README.md: tiny equal steps, and packs as plain lists.
type ModelHabit = chases(Int) | aims(Int, F64) | flees(Int) | heads(Point)
type ModelPack { members: List<Int>, place: Point, speed: F64, habit: ModelHabit }

const model_step = 1e-4
const model_reach = 0.25
const model_steps = 100_000

fn pack_holding(packs: [ModelPack], runner: Int) -> Int {
  packs.find_where(pack => pack.members.has(runner)) else panic("everyone is in a pack")
}

fn model_direction(packs: [ModelPack], pack: ModelPack) -> Point {
  match pack.habit {
    :heads(direction) => direction
    :chases(runner) => (packs[pack_holding(packs, runner)].place - pack.place).normalize_or_zero()
    :aims(runner, lead) => {
      if pack.members.has(runner) { return Point.zero() }

      // This would never end in a ring where everyone aims ahead, so the model is given none.
      target = packs[pack_holding(packs, runner)]
      motion = model_direction(packs, target) * target.speed
      meeting.aim(pack.speed, target.place - pack.place, motion, lead)
    }
    :flees(runner) => (pack.place - packs[pack_holding(packs, runner)].place).normalize_or_zero()
  }
}

// Returns the time at which each runner is caught.
fn model_times(take start: List<ModelPack>) -> List<F64?> {
  var packs = start, times: List<F64?> = List.filled(packs.size, none)
  for step in 0..model_steps {
    // First find all this step's catches, and only then merge any packs.
    var meetings = List<(Int, Int)>()
    for at, pack in packs {
      :chases(runner) | :aims(runner, _) = pack.habit else continue
      prey = pack_holding(packs, runner)
      if prey == at or (packs[prey].place - pack.place).length() > model_reach { continue }
      meetings.push((pack.members[0], runner))
      for member in packs[prey].members {
        times[member] = times[member] else F64(step) * model_step
      }
    }

    for (catcher, runner) in meetings {
      if pack_holding(packs, catcher) == pack_holding(packs, runner) { continue }
      joining = packs.remove(pack_holding(packs, catcher))
      edit joined = packs[pack_holding(packs, runner)]
      joined.members.extend(joining.members)
      joined.speed = min(joined.speed, joining.speed)
    }

    directions = packs.map(pack => model_direction(packs, pack))
    for at, direction in directions { packs[at].place += direction * packs[at].speed * model_step }
  }

  times
}

fn expect_model_times(text: Str, take packs: List<ModelPack>) {
  catches = outcome_of(text).catches
  for id, expected in model_times(packs) {
    found = catches.first_where(one => one.caught.has(id))
    expect (found is none) == (expected is none)
    if found is some(one) and expected is some(time) { expect one.time.is_near(time, 0.01) }
  }
}

test "catch times agree with a slow model" {
  set_time_limit(120s)
  var rng = random.new(each(0..30)), packs = List<ModelPack>()
  var text = "reach {model_reach}\nuntil {F64(model_steps) * model_step}\n"
  for id in 0..6 {
    place = point(10.0 * rng.float(), 10.0 * rng.float())
    speed = 1.0 + 2.0 * rng.float()
    other = (id + 1 + rng.below(5)) % 6
    (habit, words): (ModelHabit, Text) = match rng.below(6) {
      0 => (:flees(other), "flees r{other}")
      1 => (:heads(point(-1.0, 0.0)), "heads 180")
      else => (:chases(other), "chases r{other}")
    }

    packs.push(ModelPack { members: [id], place, speed, habit })
    text.add("r{id}: at {place.x},{place.y} speed {speed} {words}\n")
  }

  expect_model_times(text, packs)
}

test "catch times agree with a slow model when a slow runner aims ahead" {
  set_time_limit(120s)
  var rng = random.new(each(0..30))
  dog = point(4.0 * rng.float(), 1.0 + 4.0 * rng.float())
  gate = point(2.0 + 3.0 * rng.float(), 0.0)
  speed = 1.5 + 2.0 * rng.float()
  lead = 1.0 + 6.0 * rng.float()

  // The cart comes past on a curve, and then slows to the gate's speed, which lets the dog catch
  // up.
  text = """
    Cart: at -5,2 speed {speed} chases Gate
    Dog: at {dog.x},{dog.y} speed 1 chases Cart aiming {lead} ahead
    Gate: at {gate.x},{gate.y} speed 0.5 heads 270
    reach {model_reach}
    until {F64(model_steps) * model_step}
    """
  expect_model_times(text, [
    ModelPack { members: [0], place: point(-5.0, 2.0), speed, habit: :chases(2) },
    ModelPack { members: [1], place: dog, speed: 1.0, habit: :aims(0, lead) },
    ModelPack { members: [2], place: gate, speed: 0.5, habit: :heads(point(0.0, -1.0)) },
  ])
}

test "an untidy ring of equal dogs always ends as one pack" {
  set_time_limit(120s)
  var rng = random.new(each(0..40)), text = "until 1000\n"
  for id in 0..5 {
    text.add("r{id}: at {10.0 * rng.float()},{10.0 * rng.float()} speed 1 chases r{(id + 1) % 5}\n")
  }

  expect chase.run(parse.scene(text), 1_000_000).ending == :all_resting
}
