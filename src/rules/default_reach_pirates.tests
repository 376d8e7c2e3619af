// Rule 8 in NOTES.md, tried on a pirate who chases a ship that keeps its course. The answers
// come from the exact curve of pursuit, and not from any reach, as the slow model's do.
import random { Rng }
import ../chase
import ../fixtures { command_steps }
import ../outcome { Outcome }
import ../parse
import ../scene { Scene }

// The ship's speed is 1. It starts `gap` from the pirate, and its course is `angle` radians off the
// pirate's line of sight, so at 0 it's running straight away. A bystander at `oak` widens the span.
data Voyage { speed: F64, gap: F64, angle: F64, oak: F64 }

fn Voyage.drawn(edit rng: Rng, speed: F64) -> Voyage {
  Voyage {
    speed,
    gap: magnitude(edit rng, 0.1, 10.0),
    angle: (180.0 - magnitude(edit rng, 0.01, 180.0)).to_radians(),
    oak: magnitude(edit rng, 1.0, 1e5),
  }
}

// Returns a number from `low` to `high`, with each power of ten as likely as the next.
fn magnitude(edit rng: Rng, low: F64, high: F64) -> F64 { low * (high / low).pow(rng.float()) }

fn Voyage.scene(self, until: F64, others: Str = "") -> Scene {
  parse.scene("""
    Pirate: at 0,0 speed {@speed} chases Ship
    Ship: at {@gap},0 speed 1 heads {@angle.to_degrees()}
    Oak: at 0,{@oak} waits
    until {until}
    {others}
    """)
}

// Returns when a faster pirate reaches the ship.
fn Voyage.catch_time(self) -> F64 { @gap * (@speed + @angle.cos()) / (@speed * @speed - 1.0) }

// Returns the gap at which a pirate as fast as the ship settles behind it.
fn Voyage.final_gap(self) -> F64 { @gap * (1.0 + @angle.cos()) / 2.0 }

// Returns how near a slower pirate comes. It gains until the angle's cosine has risen to its speed.
fn Voyage.least_gap(self) -> F64 {
  last = min(@angle, @speed.acos())
  @gap * ((last / 2.0).tan() / (@angle / 2.0).tan()).pow(@speed) * @angle.sin() / last.sin()
}

fn finished(scene: Scene) -> Outcome {
  outcome = chase.run(scene, command_steps)
  expect outcome.ending == :time_up
  outcome
}

test "a faster pirate catches the ship on time, however slowly it gains" {
  set_time_limit(120s)
  var rng = random.new(each(0..40))
  voyage = Voyage.drawn(edit rng, each(1.0009, 1.002, 1.05, 3.0))
  time = voyage.catch_time()
  catches = finished(voyage.scene(2.0 * time)).catches
  expect catches.size == 1
  expect catches[0].time.is_near(time, 2e-6 * time)
}

test "a slower pirate never catches a ship that it misses by more than the ordinary reach" {
  set_time_limit(120s)
  var rng = random.new(each(0..50))
  voyage = Voyage.drawn(edit rng, each(0.9989, 0.99, 0.9, 0.5, 0.01))
  scene = voyage.scene(2.0 * voyage.gap)
  expect finished(scene).catches.is_empty() or voyage.least_gap() <= 1e-7 * scene.span()
}

test "a pirate as fast as the ship catches it just if it settles within the larger reach" {
  set_time_limit(120s)
  var rng = random.new(each(0..100))
  voyage = Voyage.drawn(edit rng, 1.0)
  scene = voyage.scene(5.0 * voyage.gap)
  expect finished(scene).catches.is_empty() == (voyage.final_gap() > 1e-4 * scene.span())
}

test "a catch elsewhere, just as a pirate is passing the ship, doesn't help the pirate" {
  set_time_limit(120s)
  var rng = random.new(each(0..30))
  voyage = Voyage {
    speed: each(0.01, 0.5, 0.9, 1.002, 1.05),
    gap: 10.0,
    angle: (180.0 - magnitude(edit rng, 1e-5, 0.1)).to_radians(),
    oak: 5.0,
  }

  // The fox reaches the oak less than an instant before the other two are level.
  fox_time = voyage.gap / (voyage.speed + 1.0) * (1.0 - 1e-5 * rng.float())
  scene = voyage.scene(20.0, "Fox: at {fox_time},5 speed 1 chases Oak")
  boarding = finished(scene).catches.filter(one => scene.runners[one.prey].name == "Ship")
  if voyage.speed < 1.0 {
    expect boarding.is_empty() or voyage.least_gap() <= 1e-7 * scene.span()
  } else {
    // A catch in the same instant as the fox's is given the fox's time.
    expect boarding[0].time.is_near(voyage.catch_time(), 1.2e-5 * voyage.catch_time())
  }
}
