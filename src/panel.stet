// Draws the words beside the plot: the runners, the table of catches and how the chase ended.
import markup
import unicode/wrapping
import ./film { Film }
import ./outcome { Outcome }
import ./plane { Point, point }
import ./report
import ./scene { Scene }
import ./shot { Shot }
import ./svg { px, text_width }

const line_height = 18.0
const least_width = 430.0
const column_gap = 14.0

// A cell wraps beyond this width, unless one word is wider still.
const cell_width = 135.0

// `bottom` moves down as parts are added.
pub type Panel {
  left: F64,
  pub readonly width: F64,
  pub readonly bottom: F64,
  pub readonly parts: List<Html> = [],
}

pub fn draw(scene: Scene, outcome: Outcome, shot: Shot, corner: Point, film: Film) -> Panel {
  rows = report.rows(scene, outcome)
  var table: List<List<Text>> = [["#", "Time", "Place", "Caught", "By"]]
  for index, row in rows { table.push(row.cells(index + 1)) }

  widths = column_widths(table)
  name_width = widest(scene.runners.map(runner => runner.name))
  width = max(max(least_width, name_width * 3.0), widths.sum() + column_gap * F64(widths.size - 1))
  var panel = Panel { left: corner.x, width, bottom: corner.y }
  panel.heading("Runners")
  panel.runners(scene, outcome, name_width)
  panel.bottom += line_height
  panel.heading("Catches")
  if rows.is_empty() {
    panel.note("Nobody is caught.")
  } else {
    header = panel.cells(table[0], widths)
    panel.parts.push("<g font-weight=\"bold\">{header}</g>\n")
    for index, row in rows {
      lighting = film.appear(outcome.catches[index].time, opacity_before: 0.25)
      panel.catch_row(table[index + 1], widths, row.then, lighting)
    }

    panel.rule()
  }

  panel.note(report.ending(outcome))
  for line in report.omissions(scene, shot) { panel.note(line) }
  panel
}

fn column_widths(table: [List<Text>]) -> List<F64> {
  List.filled_by(table[0].size, column => {
    cells = table.map(row => row[column])
    words = cells.flat_map(cell => cell.words().map(word => "{word}"))
    max(min(widest(cells), cell_width), widest(words))
  })
}

fn widest(texts: [Text]) -> F64 { texts.map(text => text_width(text)).max() else 0.0 }

fn Panel.heading(edit self, title: Str) {
  words = svg.text(point(@left, @bottom + 14.0), title)
  @parts.push("<g font-size=\"17\" font-weight=\"bold\">{words}</g>\n")
  @bottom += 24.0
}

fn Panel.runners(edit self, scene: Scene, outcome: Outcome, name_width: F64) {
  indent = 18.0 + name_width + column_gap
  for id, runner in scene.runners {
    name = svg.text(point(@left + 18.0, @bottom + 13.0), runner.name)
    @parts.push("""
      <circle cx="{px(@left + 6.0)}" cy="{px(@bottom + 8.5)}" r="5.5" fill="{svg.color(id)}"/><g font-weight="bold">{name}</g>

      """)
    activity = report.activity(scene, outcome.phases[0].lineup, id, runner.change)
    habit = @paragraph(activity, indent, @width - indent)
    @parts.push(habit)
  }
}

fn Panel.catch_row(edit self, cells: [Text], widths: [F64], then: Str, animation: Html) {
  @rule()
  first_line = @cells(cells, widths)
  indent = widths[0] + column_gap
  aftermath = @paragraph(then, indent, @width - indent)
  @parts.push("""
    <g class="catch">{animation}{first_line}<g fill="{svg.faint_ink}">{aftermath}</g></g>

    """)
}

fn Panel.note(edit self, words: Str) {
  note = @paragraph(words, 0.0, @width)
  @parts.push(note)
}

fn Panel.rule(edit self) {
  line = svg.line(point(@left, @bottom + 4.0), point(@left + @width, @bottom + 4.0))
  @parts.push("<g stroke=\"{svg.rule}\">{line}</g>\n")
  @bottom += 9.0
}

// Sets cells side by side, and moves below the tallest.
fn Panel.cells(edit self, cells: [Text], widths: [F64]) -> Html {
  top = @bottom
  var parts = List<Html>(), indent = 0.0, lowest = top
  for column, cell in cells {
    @bottom = top
    parts.push(@paragraph(cell, indent, widths[column]))
    lowest = max(lowest, @bottom)
    indent += widths[column] + column_gap
  }

  @bottom = lowest
  "{parts}"
}

// Sets wrapped text, and moves below it.
fn Panel.paragraph(edit self, words: Str, indent: F64, width: F64) -> Html {
  var lines = List<Html>()
  if words.is_empty() { return "" }
  for line in wrapping.at_spaces(words, width + 0.5, word => text_width(word)) {
    lines.push(svg.text(point(@left + indent, @bottom + 13.0), line))
    @bottom += line_height
  }

  "{lines}"
}

test "a long cell wraps, but a long word widens its column" {
  long_word = "x".repeat(40)
  expect column_widths([["#", "a b ".repeat(30), long_word]])
    == [text_width("#"), cell_width, text_width(long_word)]
}
