// Puts a chase into words.
import unicode
import ./allowances { early_fraction }
import ./numbers { short }
import ./outcome { Catch, Outcome, times_listed }
import ./plane { Point }
import ./scene { Change, Id, Scene, Stretch }
import ./shot { Framing, Shot }
import ./steering { Lineup }

// A row of the table of catches.
pub data Row {
  time: Text,
  place: Text,
  caught: List<Text>,  // the names of those who were caught
  pack: Text?,         // the pack that they were in, unless it was one runner alone
  catchers: Text,

  // Who follows whom afterward. If several catches in one instant make one pack, only the last of
  // them has this.
  then: Text,
}

pub fn rows(scene: Scene, outcome: Outcome) -> List<Row> {
  // Each catch has its row, which names those who were caught.
  claim result.size == outcome.catches.size
  claim every at, one in outcome.catches { result[at].caught == names_of(scene, one.caught) }

  // No name is there twice.
  claim if scene.has_distinct_names() {
    every runner in scene.runners { times_named(result, runner.name) <= 1 }
  }

  var rows = List<Row>()
  for index, this_catch in outcome.catches {
    invariant if scene.has_distinct_names() {
      every id, runner in scene.runners {
        times_named(rows, runner.name) == times_listed(outcome.catches[..index], id)
      }
    }

    before = outcome.phases[this_catch.phase].lineup
    after = outcome.phases[this_catch.phase + 1].lineup
    guide = after.packs.guides[this_catch.prey]
    was_alone = before.packs.members(this_catch.prey).size == 1
    is_last_for_pack = not outcome.catches[index + 1..].any(later => {
      later.phase == this_catch.phase and after.packs.guides[later.prey] == guide
    })

    rows.push(Row {
      time: short(this_catch.time),
      place: place_text(scene, this_catch.place),
      caught: names_of(scene, this_catch.caught),
      pack: if was_alone { none } else { pack_name(scene, before, this_catch.prey) },
      catchers: this_catch.catchers.map(catcher => pack_name(scene, before, catcher)).join(", "),
      then: if is_last_for_pack {
        aftermath(scene, before, after, guide, this_catch.time)
      } else {
        ""
      },
    })
  }

  rows
}

spec fn times_named(table: [Row], name: Text) -> Int { table.sum(row => row.caught.count_of(name)) }

fn names_of(scene: Scene, ids: [Id]) -> List<Text> {
  claim result == ids.map(id => scene.runners[id].name)
  claim if scene.has_distinct_names() {
    every id, runner in scene.runners { result.count_of(runner.name) == ids.count_of(id) }
  }

  ids.map(id => scene.runners[id].name)
}

// Returns the columns that the text table and the picture's have in common.
pub fn Row.cells(self, number: Int) -> List<Text> {
  var caught = if @caught.is_empty() { "nobody new" } else { @caught.join(", ") }
  if @pack is some(pack) { caught.add(" in {pack}") }
  ["{number}", @time, @place, caught, @catchers]
}

// Returns the table of catches as plain text, how the chase ended, and what the picture leaves out.
pub fn text(scene: Scene, outcome: Outcome) -> Text {
  var cells: List<List<Text>> = [["#", "Time", "Place", "Caught", "By", "Then"]]
  for index, row in rows(scene, outcome) { cells.push(row.cells(index + 1) + [row.then]) }

  catches = if outcome.catches.is_empty() {
    "Nobody is caught.\n"
  } else {
    unicode.format_table(cells, [:right])
  }

  var lines: List<Text> = [ending(outcome)]
  if Framing.of(scene).leaves_out { lines.append(omissions(scene, Shot(scene, outcome))) }
  "{catches}{lines.join("\n")}\n"
}

// Returns the lines that say what a close-up leaves out.
pub fn omissions(scene: Scene, shot: Shot) -> List<Text> {
  var lines = List<Text>(), unseen = List<Text>()
  if scene.show is not none { lines.push("Shown from time {stretch_text(shot.stretch)}.") }

  unmarked = shot.catches_not_shown().map(number => "{number}")
  if not unmarked.is_empty() { lines.push("Catches not shown: {unmarked.join(", ")}.") }

  for id, runner in scene.runners {
    if shot.visits[id].is_empty() { unseen.push(runner.name) }
  }

  if not unseen.is_empty() { lines.push("Never in view: {unseen.join(", ")}.") }
  lines
}

// A very short stretch needs more digits than usual to tell its ends apart.
fn stretch_text(stretch: Stretch) -> Text {
  for digits in 5..=17 {
    start = numbers.significant(stretch.start, digits)
    end = numbers.significant(stretch.end, digits)
    if start != end { return "{start} to {end}" }
  }

  "{short(stretch.start)} to {short(stretch.end)}"
}

pub fn ending(outcome: Outcome) -> Text {
  time = short(outcome.end_time)
  hunt_goes_on = outcome.last_phase().lineup.has_hunter()
  match outcome.ending {
    :all_resting => "Everyone is at rest at time {time}."
    :last_catch => "Nobody is left to catch at time {time}."
    :time_up if hunt_goes_on =>
      "The chase is still on at time {time}. Set a later 'until' to see more."
    :time_up => "Time is up at {time}."
    :out_of_steps if hunt_goes_on =>
      "Unfinished: the steps ran out at time {time}. Raise --max-steps, or set a larger 'reach'."
    :out_of_steps => "Unfinished: the steps ran out at time {time}. Raise --max-steps."
    :too_fine =>
      "Unfinished: at time {time}, a gap is too small for the arithmetic. Set a larger 'reach'."
  }
}

// Says what a runner's pack is doing, as in "chases Bo at speed 2", with any `change` to come.
pub fn activity(scene: Scene, lineup: Lineup, id: Id, change: Change? = none) -> Text {
  course = lineup.courses[id]
  var at_speed = "at speed {short(course.speed)}"
  if change is some(later) {
    at_speed.add(" ({short(later.speed)} after time {short(later.time)})")
  }

  match course.habit {
    :wait => "rests"
    :head(degrees) => "heads {short(degrees)}° {at_speed}"
    :circle(center, is_clockwise) =>
      "circles {place_text(scene, center)} {if is_clockwise { "clockwise " } else { "" }}{at_speed}"
    :watch(target, tactic) => {
      name = pack_name(scene, lineup, target)
      match tactic {
        :chase => "chases {name} {at_speed}"
        :aim_ahead(lead) => "chases {name} {at_speed}, aiming {short(lead)} ahead"
        :cut_off => "cuts off {name} {at_speed}"
        :flee => "flees {name} {at_speed}"
        :follow(gap) => "chases {name} {at_speed}, keeping {short(gap)} away"
        :avoid(gap) => "flees {name} {at_speed}, keeping {short(gap)} away"
      }
    }
  }
}

// Says what a new pack does, and who has switched to it.
fn aftermath(scene: Scene, before: Lineup, after: Lineup, guide: Id, time: F64) -> Text {
  // A catch that's at the very time of a change on paper may be found just before it.
  onward = Lineup.new(scene.runners, after.packs, time + early_fraction * time)
  size = after.packs.members(guide).size
  var text = "{pack_name(scene, after, guide)} of {size} {activity(scene, onward, guide)}"
  var switchers = List<Text>()
  for other in after.guides {
    if after.courses[other].target() != guide { continue }
    was_after_this_pack =
      before.courses[other].target() == guide and before.packs.members(guide).size > 1
    if not was_after_this_pack { switchers.push(pack_name(scene, after, other)) }
  }

  if not switchers.is_empty() {
    text.add(
      "; {switchers.join(", ")} {if switchers.size == 1 { "switches" } else { "switch" }} to it"
    )
  }

  text
}

fn pack_name(scene: Scene, lineup: Lineup, guide: Id) -> Text {
  name = scene.runners[guide].name
  if lineup.packs.members(guide).size == 1 { name } else { "{name}'s pack" }
}

fn place_text(scene: Scene, place: Point) -> Text {
  places = numbers.places_for(scene.span(), 4)
  "({numbers.rounded(place.x, places)}, {numbers.rounded(place.y, places)})"
}
