// Tries the rules in NOTES.md on whole chases.
import random
import ./chase
import ./drawn
import ./fixtures { dogs, outcome_of, ring }
import ./parse
import ./plane { distance }
import ./report
import ./scene { Scene }

// A small grid and a few speeds make ties, shared places and head-on meetings common.
type Coordinate = Int where -2 <= it <= 2
type Speed = Int where 1 <= it <= 3
type Other = Int where 1 <= it <= 4
type Entry { x: Coordinate, y: Coordinate, speed: Speed, phrase: Phrase, other: Other }

// The star stands for another runner's name.
table Phrase | text: Str {
  chase      | "chases *"
  aim        | "chases * aiming 1 ahead"
  follow     | "chases * keeping 1"
  cut_off    | "cuts off *"
  flee       | "flees *"
  avoid      | "flees * keeping 2"
  circle     | "circles 0.5,0"
  head       | "heads 90"
  wait       | "waits"
}

fn lines_for(entries: [Entry]) -> List<Text> {
  List.filled_by(entries.size, id => {
    entry = entries[id]
    habit = entry.phrase.text.replace("*", "r{(id + entry.other) % entries.size}")
    "r{id}: at {entry.x},{entry.y} speed {entry.speed} {habit}"
  })
}

// Returns the scene with a time limit, or none if someone starts with no direction to run in.
fn runnable(lines: [Text]) -> Scene? {
  parse.scene("until 6\n{lines.join("\n")}") catch mistake {
    expect mistake.message.contains("starts right on its target")
    return none
  }
}

test "the order of the lines changes nothing" (entries: [Entry; 5], seed: u8) {
  set_time_limit(120s)
  var lines = lines_for(entries)
  scene = runnable(lines) else return
  var rng = random.new(seed)
  rng.shuffle(edit lines)
  shuffled = runnable(lines) else panic("the order shouldn't matter to the parser")
  expect report.text(shuffled, chase.run(shuffled, drawn.max_steps))
    == report.text(scene, chase.run(scene, drawn.max_steps))
}

test "nobody is caught twice, speeds, jumps or leaves its pack" (entries: [Entry; 5]) {
  set_time_limit(120s)
  scene = runnable(lines_for(entries)) else return
  outcome = chase.run(scene, drawn.max_steps)
  caught = outcome.catches.flat_map(one => one.caught)
  expect Set.of(caught).size == caught.size

  for id, trail in outcome.trails {
    for at in 1..trail.waypoints.size {
      (from, to) = (trail.waypoints[at - 1], trail.waypoints[at])
      expect distance(from.place, to.place)
        <= F64(entries[id].speed) * (to.time - from.time) * (1.0 + 1e-12)
    }
  }

  for one in outcome.catches {
    for catcher in one.catchers {
      expect distance(outcome.trails[catcher].place_at(one.time), one.place) < 2e-3
      expect distance(
        outcome.trails[catcher].latest().place,
        outcome.trails[one.prey].latest().place,
      ) < 1e-3
    }
  }
}

test "an untidy ring of equal dogs always ends as one pack" {
  set_time_limit(120s)
  var rng = random.new(each(0..40))
  text = ring(dogs(5), _ => "{10.0 * rng.float()},{10.0 * rng.float()} speed 1")
  expect outcome_of("{text}\nuntil 1000").ending == :all_resting
}
