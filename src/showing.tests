// A chase beside its picture, which has been read back, for tests that compare the two.
import ./chase
import ./drawn
import ./outcome { Outcome, Phase }
import ./picture
import ./plane { Point }
import ./scene { Id, Scene }
import ./viewer { Element, Paper }

pub const default_seconds = 12.0

// The picture should play the chase from time `start` to `end`, in `seconds`.
pub data Showing {
  scene: Scene,
  outcome: Outcome,
  start: F64,
  end: F64,
  seconds: F64,
  picture: Element,
  paper: Paper,
}

pub fn Showing.new(scene: Scene, seconds: F64 = default_seconds) -> Showing {
  outcome = chase.run(scene, drawn.max_steps)
  var start = 0.0, end = outcome.end_time
  if scene.show is some(asked) and asked.start < end {
    (start, end) = (asked.start, min(asked.end, end))
  }

  svg = viewer.open(picture.draw(scene, outcome, seconds))
  Showing { scene, outcome, start, end, seconds, picture: svg, paper: Paper.of(svg) }
}

// The finished chase is held until the loop begins again.
pub fn Showing.time_at(self, second: F64) -> F64 {
  min(@start + (@end - @start) * second / @seconds, @end)
}

pub fn Showing.second_of(self, time: F64) -> F64 {
  if time == @start { 0.0 } else { (time - @start) / (@end - @start) * @seconds }
}

// Returns where a place belongs on the plot at this time.
pub fn Showing.pixel(self, place: Point, time: F64) -> Point {
  some(:runner(eye)) = @scene.view?.center else return @paper.pixel(place)
  @paper.pixel(place - @outcome.trails[eye].place_at(time))
}

pub fn Showing.runner_at(self, id: Id, second: F64) -> Point {
  @pixel(@outcome.trails[id].place_at(@time_at(second)), @time_at(second))
}

// Returns the color beside a runner's name in the list of runners.
pub fn Showing.color(self, id: Id) -> Text {
  parts = @picture.children
  at = parts.find_where(part => part.children.first()?.words == @scene.runners[id].name)
    else panic("a runner isn't listed")
  parts[at - 1].attribute("fill")
}

pub fn Showing.phase_at(self, time: F64) -> read Phase {
  @outcome.phases.last_where(phase => phase.start <= time) else panic("there's no phase")
}

// Returns the guide of the pack that a runner watches at this time, if it's a guide itself. This
// goes by the scene's habits, and not by the courses that the picture was drawn from.
pub fn Showing.watched_by(self, id: Id, time: F64) -> Id? {
  guides = @phase_at(time).lineup.packs.guides
  :watch(target, _) = @scene.runners[id].habit else return none
  if guides[id] == id and guides[target] != id { guides[target] } else { none }
}
