// Reads a picture back and plays it, as a browser would. It shares no code with the drawing.
import html
import ./plane { Point, distance, point }

// The tokenizer gives the names of attributes in lower case.
pub data Element { tag: html.Tag, words: Text = "", children: List<Element> = [] }

pub fn open(svg: Str) -> Element {
  var unclosed = List<Element>()
  for token in html.tokens(svg) {
    if token is :start(tag) { unclosed.push(Element { tag }) }
    if token is :text(words) { unclosed[unclosed.size - 1].words.add(words) }
    if token is :end(_) or (token is :start(tag) and tag.is_self_closing) {
      element = unclosed.pop() else panic("a tag closes nothing")
      if unclosed.is_empty() { return element }
      unclosed[unclosed.size - 1].children.push(element)
    }
  }

  panic("the picture isn't closed")
}

// Returns the elements of this kind at any depth, in the order that they're drawn.
pub fn Element.all(self, name: Str) -> List<Element> {
  var found = List<Element>()
  for child in @children {
    if child.tag.name == name { found.push(child) }
    found.append(child.all(name))
  }

  found
}

pub fn Element.group(self, id: Str) -> read Element {
  @children.first_where(child => child.tag.get("id") == id) else panic("a group is missing")
}

// Returns the rows of a picture's table of catches.
pub fn Element.rows(self) -> List<Element> {
  @children.filter(child => child.tag.get("class") == "catch")
}

// Returns the marks on a picture's plot.
pub fn Element.marks(self) -> List<Element> {
  @group("labels").children.filter(child => child.tag.get("class") == "mark")
}

// Returns all the words that show, in the order that they're drawn.
pub fn Element.all_words(self) -> Text { @all("text").map(line => line.words).join(" ") }

pub fn Element.attribute(self, name: Str) -> Text {
  @tag.get(name) else panic("an attribute is missing")
}

pub fn Element.number(self, name: Str) -> F64 { number(@attribute(name)) }

pub fn Element.point(self, x: Str, y: Str) -> Point { point(@number(x), @number(y)) }

// Returns the corners of a polyline.
pub fn Element.corners(self) -> List<Point> { points_in(@attribute("points")) }

fn points_in(text: Str) -> List<Point> {
  text.words().map(pair => {
    (x, y) = pair.cut(',')
    point(number(x), number(y else ""))
  })
}

pub fn number(text: Str) -> F64 { text.to_float() else panic("not a number") }

// How an attribute changes. The times are in seconds from the start of the loop.
pub data Track { times: List<F64>, values: List<F64>, is_sudden: Bool }

pub fn Element.track(self, attribute: Str) -> Track {
  animation = @children.last_where(child => child.tag.get("attributename") == attribute) else {
    unstated: Str = if attribute == "opacity" { "1" } else { "0" }
    return Track {
      times: [0.0],
      values: [number(@tag.get(attribute) else unstated)],
      is_sudden: true,
    }
  }

  animation.as_track()
}

// Reads an animation of a number.
pub fn Element.as_track(self) -> Track { @played(value => number(value)) }

// Returns how the x and the y of one of a polygon's corners change.
pub fn Element.corner_tracks(self, corner: Int) -> (Track, Track) {
  animation = @children.last_where(child => child.tag.get("attributename") == "points")
    else panic("the polygon doesn't move")
  (
    animation.played(value => points_in(value)[corner].x),
    animation.played(value => points_in(value)[corner].y),
  )
}

fn Element.played(self, convert: fn(Str) -> F64) -> Track {
  loop_seconds = number(@attribute("dur").trim_suffix("s"))
  times = @attribute("keytimes").split(';').map(key => number(key) * loop_seconds)
  values = @attribute("values").split(';').map(value => convert(value))

  // A browser ignores an animation that breaks these rules.
  expect times.size == values.size and times[0] == 0.0 and times.last() == loop_seconds
  for at in 1..times.size { expect times[at - 1] <= times[at] }

  Track { times, values, is_sudden: @attribute("calcmode") == "discrete" }
}

pub fn Track.at(self, second: F64) -> F64 {
  key = @times.partition_point(time => time <= second) - 1
  if @is_sudden or key == @times.size - 1 { return @values[key] }
  share = (second - @times[key]) / (@times[key + 1] - @times[key])
  @values[key] + share * (@values[key + 1] - @values[key])
}

// The scale of the graph paper, as a reader would take it from the numbers on its lines.
pub data Paper { origin: Point, pixels_per_unit: F64, low: Point, high: Point }

pub fn Paper.of(picture: Element) -> Paper {
  at = picture.children.find_where(child => child.tag.get("fill") == "#fff")
    else panic("there's no paper")
  [sheet, grid, numbers, ..] = picture.children[at..] else panic("the paper isn't ruled")
  (lines, labels) = (grid.all("line"), numbers.all("text"))
  var columns = List<(F64, F64)>(), rows = List<(F64, F64)>()
  for index, line in lines {
    (from, value) = (line.point("x1", "y1"), number(labels[index].words))
    if from.x == line.number("x2") {
      expect labels[index].number("x") == from.x
      columns.push((value, from.x))
    } else {
      expect labels[index].number("y").is_near(from.y, 5.0)
      rows.push((value, from.y))
    }
  }

  ((west, left), (east, right), (south, bottom)) = (columns[0], columns[columns.size - 1], rows[0])
  scale = (right - left) / (east - west)
  origin = point(left - west * scale, bottom + south * scale)
  low = sheet.point("x", "y")
  paper = Paper { origin, pixels_per_unit: scale, low, high: low + sheet.point("width", "height") }
  expect scale > 0.0
  for (x, pixel) in columns { expect paper.pixel(point(x, 0.0)).x.is_near(pixel, 0.03) }
  for (y, pixel) in rows { expect paper.pixel(point(0.0, y)).y.is_near(pixel, 0.03) }
  paper
}

pub fn Paper.pixel(self, place: Point) -> Point {
  @origin + point(place.x, -place.y) * @pixels_per_unit
}

// Returns the point that's `length` along a line with these corners.
pub fn along(corners: [Point], length: F64) -> Point {
  var left = length
  for at in 1..corners.size {
    side = distance(corners[at - 1], corners[at])
    if left < side { return corners[at - 1].mix(corners[at], left / side) }
    left -= side
  }

  corners[corners.size - 1]
}

// Reads numbers such as "1–3, 7".
pub fn numbers_in(words: Str) -> List<Int> {
  words.split(',').list().flat_map(range => {
    ends = range.trim().split_text("–").map(end => end.to_int() else panic("not a number"))
    List.filled_by(ends[ends.size - 1] - ends[0] + 1, offset => ends[0] + offset)
  })
}

pub fn without_animations(element: Element) -> Element {
  children = element.children.filter(child => child.tag.name != "animate")
  Element { ..element, children: children.map(child => without_animations(child)) }
}
