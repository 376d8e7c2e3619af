// Reads a scene, which has a runner or a setting on each line. README.md describes the lines.
import ./numbers
import ./plane { Point, point }
import ./scene {
  Center, Change, Habit, Id, Runner, Scene, Stretch, Tactic, Window, largest, smallest,
}

// line_number is none if the fault is in the scene as a whole.
pub data Mistake { line_number: Int?, message: Text }

// The words of one line, and how many of them have been read.
type Line { number: Int, words: List<Text>, at: Size = 0 }

pub fn scene(text: Str) -> Scene {
  lines = split_lines(text)
  ids = assign_ids(lines)
  var scene = Scene { title: none, runners: [], reach: none, until: none }
  for unread in lines {
    var line = copy unread
    if line.runner_name() is some(name) {
      scene.runners.push(line.runner(name, ids))
    } else {
      line.setting(edit scene, ids)
    }

    if line.at < line.words.size { fail line.expected("the end of the line") }
  }

  if scene.runners.is_empty() {
    fail Mistake { line_number: none, message: "there are no runners" }
  }

  scene.runners.sort_by(runner => runner.name[..])
  for runner in scene.runners { check_start(runner, scene.runners) }
  if scene.view is some(view) {
    line = lines.first_where(line => line.words[0] == "view") else panic("a view has its line")
    line.check_width(view.across, max(scene.least_width(), smallest))
  }

  scene
}

fn Line.check_width(self, across: F64, least: F64) {
  // A span that's round on paper may be a hair over in the arithmetic.
  accepted = least * (1.0 - 1e-9)
  if across >= accepted { return }

  // The width that's advised mustn't be refused in its turn.
  var digits = 5
  while number(numbers.significant(least, digits)) is some(advised) and advised < accepted {
    digits += 1
  }

  fail @mistake("this scene's view has to be at least {numbers.significant(least, digits)} across")
}

// Refuses a start from which a habit gives no direction to run in.
fn check_start(runner: Runner, runners: [Runner]) {
  (spot, what) = match runner.habit {
    :circle(center, _) => (center, "the center of its circle")
    :watch(target, tactic) if not tactic.catches() => (runners[target].start, "its target")
    else => return
  }

  if plane.distance(runner.start, spot) < smallest {
    message = "{runner.name} starts right on {what}, and can't tell which way to run"
    fail Mistake { line_number: none, message }
  }
}

// Leaves out blank lines and comments. A comment begins at a word that starts with #, unless that
// word is a number in a title, such as #3.
fn split_lines(text: Str) -> List<Line> {
  var lines = List<Line>()
  for index, line in text.trim_prefix("\u{feff}").lines() {
    var words = List<Text>()
    for word in line.words() {
      is_title_number = words.first() == "title" and word.get(1) is some('0'..='9')
      if word.starts_with("#") and not is_title_number { break }
      words.push(word)
    }

    if not words.is_empty() { lines.push(Line { number: index + 1, words }) }
  }

  lines
}

// Numbers the runners in order of their names, before any line that mentions one is read.
fn assign_ids(lines: [Line]) -> Map<Text, Id> {
  var names = Set<Text>()
  for line in lines {
    name = line.runner_name() else continue
    if name.is_empty() { fail line.mistake("a name has to come before the colon") }
    if names.has(name) { fail line.mistake("there's already a runner named {name}") }
    names.add(name)
  }

  var ids = Map<Text, Id>()
  for id, name in names.keys().sorted() { ids[name] = id }
  ids
}

fn Line.runner_name(self) -> Text? { try @words[0].strip_suffix(":") }

fn Line.setting(edit self, edit scene: Scene, ids: Map<Text, Id>) {
  if @accept("title") {
    if scene.title is not none { fail @mistake("title is given twice") }
    if @at == @words.size { fail @expected("a title") }
    scene.title = @words[@at..].join(" ")
    @at = @words.size
  } else if @accept("reach") {
    if scene.reach is not none { fail @mistake("reach is given twice") }
    scene.reach = @positive("a distance")
  } else if @accept("until") {
    if scene.until is not none { fail @mistake("until is given twice") }
    scene.until = @positive("a time")
  } else if @accept("view") {
    if scene.view is not none { fail @mistake("view is given twice") }
    scene.view = @window(ids)
  } else if @accept("show") {
    if scene.show is not none { fail @mistake("show is given twice") }
    scene.show = @stretch()
  } else {
    fail @expected("a runner's name with a colon after it, or title, reach, until, view or show")
  }
}

// The width is checked later, once the span is known.
fn Line.window(edit self, ids: Map<Text, Id>) -> Window {
  center: Center = if @accept("from") { :runner(@target(ids)) } else { :place(@place()) }
  @keyword("across")
  Window { center, across: @value("a width up to 1e9", number) }
}

fn Line.stretch(edit self) -> Stretch {
  start = @time()
  @keyword("to")
  end = @time()
  if end <= start {
    fail @mistake("show's second time has to be after its first")
  }

  Stretch { start, end }
}

fn Line.runner(edit self, name: Str, ids: Map<Text, Id>) -> Runner {
  @at += 1
  @keyword("at")
  start = @place()
  if @accept("waits") { return Runner { name, start, speed: 0.0, habit: :wait } }

  if not @accept("speed") { fail @expected("'speed' or 'waits'") }
  speed = @positive("a speed")
  change: Change? = if @accept("then") { @change() } else { none }
  Runner { name, start, speed, change, habit: @habit(ids) }
}

fn Line.change(edit self) -> Change {
  speed = @positive("a speed")
  @keyword("after")
  time = @positive("a time")
  if @accept("then") { fail @mistake("a speed can only change once") }
  Change { speed, time }
}

fn Line.habit(edit self, ids: Map<Text, Id>) -> Habit {
  if @accept("chases") { return :watch(@target(ids), @chasing_tactic()) }
  if @accept("cuts") {
    @keyword("off")
    return :watch(@target(ids), :cut_off)
  }

  if @accept("flees") { return :watch(@target(ids), @fleeing_tactic()) }
  if @accept("circles") { return :circle(@place(), @accept("clockwise")) }
  if @accept("heads") { return :head(@value("an angle in degrees", number)) }
  if @accept("waits") { return :wait }
  fail @expected("chases, cuts off, flees, circles, heads or waits")
}

fn Line.chasing_tactic(edit self) -> Tactic {
  if @accept("keeping") { return :follow(@positive("a distance")) }
  if not @accept("aiming") { return :chase }
  lead = @positive("a time")
  @keyword("ahead")
  :aim_ahead(lead)
}

fn Line.fleeing_tactic(edit self) -> Tactic {
  if @accept("keeping") { :avoid(@positive("a distance")) } else { :flee }
}

fn Line.target(edit self, ids: Map<Text, Id>) -> Id {
  name = @words.get(@at) else fail @expected("a runner's name")
  id = ids.get(name) else fail @mistake("there's no runner named {name}")
  if @runner_name() == name { fail @mistake("{name} can't be its own target") }
  @at += 1
  id
}

fn Line.place(edit self) -> Point { @value("a place such as 3,4 or 5@90", place) }

fn Line.positive(edit self, what: Str) -> F64 {
  @value("{what} from 1e-9 to 1e9", word => {
    amount = try number(word)
    if amount >= smallest { amount } else { none }
  })
}

fn Line.time(edit self) -> F64 {
  @value("0 or a time from 1e-9 to 1e9", word => {
    time = try number(word)
    if time == 0.0 or time >= smallest { time } else { none }
  })
}

// Reads the next word with `convert`, which returns none if the word isn't what's wanted.
fn Line.value<T: Plain>(edit self, what: Str, convert: fn(Str) -> T?) -> T {
  word = @words.get(@at) else fail @expected(what)
  value = convert(word) else fail @expected(what)
  @at += 1
  value
}

// Reads the next word if it's this one.
fn Line.accept(edit self, word: Str) -> Bool {
  is_next = @words.get(@at) == word
  if is_next { @at += 1 }
  is_next
}

fn Line.keyword(edit self, word: Str) {
  if not @accept(word) { fail @expected("'{word}'") }
}

fn Line.expected(self, what: Str) -> Mistake {
  found = if @words.get(@at) is some(word) { "found '{word}'" } else { "the line ends" }
  @mistake("expected {what}, but {found}")
}

fn Line.mistake(self, message: Str) -> Mistake { Mistake { line_number: @number, message } }

// Reads X,Y or RADIUS@DEGREES.
fn place(word: Str) -> Point? {
  if word.cut(',') is (x, some(y)) { return point(try number(x), try number(y)) }
  (radius, degrees) = word.cut('@')
  plane.direction(try number(try degrees)) * try number(radius)
}

fn number(word: Str) -> F64? {
  value = try word.to_float()
  if value.abs() <= largest { value } else { none }
}
