// A chase beside its picture, which has been read back, for tests that compare the two.
import random
import ./chase
import ./drawn { Shape }
import ./outcome { Outcome, Phase }
import ./parse
import ./picture
import ./plane { Point, point }
import ./scene { Id, Scene, Stretch, Window }
import ./viewer { Element, Paper }

pub const default_seconds = 12.0

// The picture should play the chase from time `start` to `end`, in `seconds`.
pub data Showing {
  scene: Scene,
  outcome: Outcome,
  start: F64,
  end: F64,
  seconds: F64,
  picture: Element,
  paper: Paper,
}

pub fn Showing.new(scene: Scene, seconds: F64 = default_seconds) -> Showing {
  outcome = chase.run(scene, drawn.max_steps)
  var start = 0.0, end = outcome.end_time
  if scene.show is some(asked) and asked.start < end {
    (start, end) = (asked.start, min(asked.end, end))
  }

  svg = viewer.open(picture.draw(scene, outcome, seconds))
  Showing { scene, outcome, start, end, seconds, picture: svg, paper: Paper.of(svg) }
}

// The finished chase is held until the loop begins again.
pub fn Showing.time_at(self, second: F64) -> F64 {
  min(@start + (@end - @start) * second / @seconds, @end)
}

pub fn Showing.second_of(self, time: F64) -> F64 {
  if time == @start { 0.0 } else { (time - @start) / (@end - @start) * @seconds }
}

// Returns where a place belongs on the plot at this time.
pub fn Showing.pixel(self, place: Point, time: F64) -> Point {
  some(:runner(eye)) = @scene.view?.center else return @paper.pixel(place)
  @paper.pixel(place - @outcome.trails[eye].place_at(time))
}

pub fn Showing.runner_at(self, id: Id, second: F64) -> Point {
  @pixel(@outcome.trails[id].place_at(@time_at(second)), @time_at(second))
}

// Returns the color beside a runner's name in the list of runners.
pub fn Showing.color(self, id: Id) -> Text {
  parts = @picture.children
  at = parts.find_where(part => part.children.first()?.words == @scene.runners[id].name)
    else panic("a runner isn't listed")
  parts[at - 1].attribute("fill")
}

pub fn Showing.phase_at(self, time: F64) -> read Phase {
  @outcome.phases.last_where(phase => phase.start <= time) else panic("there's no phase")
}

// Returns the guide of the pack that a runner watches at this time, if it's a guide itself. This
// goes by the scene's habits, and not by the courses that the picture was drawn from.
pub fn Showing.watched_by(self, id: Id, time: F64) -> Id? {
  guides = @phase_at(time).lineup.packs.guides
  :watch(target, _) = @scene.runners[id].habit else return none
  if guides[id] == id and guides[target] != id { guides[target] } else { none }
}

// An animation's times are rounded to a millionth of its loop, which has 3 seconds at its end.
pub fn Showing.blink(self) -> F64 { 1e-6 * (@seconds + 3.0) }

pub fn Showing.appears_at(self, element: Element, time: F64) -> Bool {
  (opacity, second) = (element.track("opacity"), @second_of(time))
  (second < @blink() or opacity.at(second - @blink()) <= 0.25)
    and opacity.at(second + @blink()) == 1.0
    and opacity.values.last() == 1.0
}

pub fn Showing.middle(self) -> Point { (@paper.low + @paper.high) / 2.0 }

// Returns how many pixels beyond the edge a point is, which is negative if it's inside.
pub fn Showing.beyond(self, pixel: Point) -> F64 { (pixel - @middle()).max_abs_component() - 340.0 }

// Returns the words beside the plot that aren't in a row or a heading.
pub fn Showing.notes(self) -> Text { @picture.children.map(part => part.words).join(" ") }

// Returns the items of a list such as "Never in view: Elm, Oak."
pub fn Showing.listed(self, heading: Str) -> List<Text> {
  (_, some(rest)) = @notes().cut_text("{heading}: ") else return []
  rest.cut('.').0.split(',').map(item => "{item.trim()}")
}

// How far off the whole picture may be, in pixels. Thinning a trail may move it by a tenth along
// each axis, and the rest is rounding.
pub const whole_tolerance = 0.2

// Chases that are over at once, that are tiny, and that are far from the origin.
const odd_scenes: List<Text> = [
  "A: at 0,0 waits",
  "A: at 0,0 waits\nB: at 0,0 speed 1 chases A\nC: at 1,1 speed 1 flees B",
  "A: at 0,0 speed 2 chases B\nB: at 3e-7,0 speed 1 heads 90",
  "A: at 1e5,-1e5 speed 2 chases B\nB: at 100003,-1e5 speed 1 heads 90",
]

// Tries those, and 160 drawn scenes, of which a third have no time limit of their own, and a
// quarter have changes of speed.
pub fn each_whole_picture() -> Showing {
  if each(true, false) { return Showing(parse.scene(each(odd_scenes))) }
  (shape, seed) = (each(Shape.all), each(0..40))
  var scene = if seed < 30 {
    drawn.scene(shape, seed)
  } else {
    drawn.scene_with_changes(shape, seed)
  }

  if seed % 3 == 0 { scene.until = none }
  Showing(scene, if seed % 5 == 0 { 2.5 } else { default_seconds })
}

// Tries 120 drawn scenes, with each mix of the settings. Each looks at a runner at some moment,
// which is often that of a catch, and a quarter of them do so at the greatest zoom. A fifth have
// changes of speed.
pub fn each_close_up() -> Showing {
  (shape, seed) = (each(Shape.all), each(0..30))
  var scene = if seed < 24 {
    drawn.scene(shape, seed)
  } else {
    drawn.scene_with_changes(shape, seed)
  }

  var rng = random.stream(seed, 10 + Int(shape))
  outcome = chase.run(scene, drawn.max_steps)
  var id = rng.below(6), time = outcome.end_time * rng.float()
  if rng.choice(outcome.catches) is some(one) and rng.chance(0.6) {
    (id, time) = (one.prey, one.time)
  }

  across = scene.span() / 1000.0 * if rng.chance(0.25) { 1.0 } else { 1000.0.pow(rng.float()) }
  near = outcome.trails[id].place_at(time) + point(rng.float(), -rng.float()) * (across / 2.0)
  if seed % 3 == 0 { scene.view = Window { center: :place(near), across } }
  if seed % 3 == 1 { scene.view = Window { center: :runner(id), across } }
  if scene.view is none or rng.chance(0.5) {
    scene.show = Stretch { start: max(time - across * rng.float(), 0.0), end: time + across }
  }

  Showing(scene)
}
