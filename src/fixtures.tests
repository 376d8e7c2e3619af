// Scenes that many tests share, and ways to run a scene that's written by hand.
import ./chase
import ./outcome { Outcome }
import ./parse
import ./plane { Point }
import ./scene { Id }

// Plenty for a plain scene, and few enough that a chase that has begun to crawl fails its test.
pub const plain_steps = 100_000

// The command's default, for the scenes that are slow by nature, such as those of a slow gainer.
pub const command_steps = 2_000_000

// Runs a scene that shouldn't run out of steps.
pub fn outcome_of(text: Str, max_steps: Int = plain_steps) -> Outcome {
  outcome = chase.run(parse.scene(text), max_steps)
  expect outcome.ending != :out_of_steps
  outcome
}

// Returns the time of a scene's only catch.
pub fn catch_time(text: Str) -> F64 {
  catches = outcome_of(text).catches
  expect catches.size == 1
  catches[0].time
}

// Returns each catch's round, prey and catchers.
pub fn rounds(text: Str) -> List<(Size, Id, List<Id>)> {
  outcome_of(text, command_steps).catches.map(one => (one.phase, one.prey, one.catchers))
}

// Returns where everyone is when the chase ends.
pub fn final_places(text: Str) -> List<Point> {
  outcome_of(text).trails.map(trail => trail.latest().place)
}

// B catches C at time 1, at 3,0. Their pack goes on at speed 1, and A catches it at time 11.
pub const relay = """
  A: at -20,0 speed 3 chases C
  B: at 0,0 speed 3 chases C
  C: at 2,0 speed 1 heads 0
  """

// Writes the dogs of scenes/four-dogs.txt, who meet at time 10 if their speeds are all 1.
pub fn four_dogs(speeds: [Str; 4] = ["1"; 4]) -> Text {
  corners = ["-5,-5", "5,-5", "5,5", "-5,5"]
  ring(["Ada", "Bo", "Cy", "Dot"], dog => "{corners[dog]} speed {speeds[dog]}")
}

// Writes a ring in which each dog is after the next. `start` gives a dog's place and speed, as in
// "0,0 speed 1". The star in the habit stands for the next dog's name.
pub fn ring(names: [Text], start: fn(Int) -> Text, habit: Str = "chases *") -> Text {
  lines = List.filled_by(names.size, dog => {
    "{names[dog]}: at {start(dog)} {habit.replace("*", names[(dog + 1) % names.size])}"
  })

  lines.join("\n")
}

// The same, for dogs of one speed who are evenly spaced around 0,0. The first is to its east.
pub fn regular_ring(count: Size, radius: F64, speed: Str, habit: Str = "chases *") -> Text {
  ring(dogs(count), dog => "{radius}@{360.0 * F64(dog) / F64(count)} speed {speed}", habit)
}

// Returns names for up to 100 dogs, which sort in the order of their numbers.
pub fn dogs(count: Size) -> List<Text> { List.filled_by(count, dog => "D{dog.zero_pad(2)}") }
