// Draws a time line under the plot, which fills as the chase plays and has a diamond at each catch.
import markup
import ./film { Film, Key }
import ./outcome { Outcome }
import ./plane { point }
import ./scene { Stretch }
import ./shot { Shot }
import ./svg { px }
import ./view { frame }

const level = frame.high.y + 42.0
pub const bottom = level + 20.0

pub fn draw(outcome: Outcome, shot: Shot, film: Film) -> Html {
  Stretch { start, end } = shot.stretch
  if start == end { return "" }
  labels = view.ticks(start, end)
    .map(((time, label)) => svg.text(point(x_at(time, shot.stretch), bottom), label))
  diamonds = outcome.phases[1..].filter_map(phase => {
    if shot.covers(phase.start) { diamond(x_at(phase.start, shot.stretch)) } else { none }
  })

  sweep = [Key { time: start, value: frame.low.x }, Key { time: end, value: frame.high.x }]
  """
    <g id="clock" fill="{svg.faint_ink}" font-size="11" text-anchor="middle">
    {svg.text(point(frame.low.x - 24.0, level + 4.0), "time")}{labels}
    <g stroke="{svg.rule}" stroke-width="4">{svg.line(point(frame.low.x, level), point(frame.high.x, level))}</g>
    <g stroke="{svg.faint_ink}" stroke-width="4">{svg.line(point(frame.low.x, level), point(frame.high.x, level), film.glide(:x2, sweep))}</g>
    <g fill="{svg.ink}" stroke="#fff">{diamonds}</g>
    </g>
    """
}

fn x_at(time: F64, stretch: Stretch) -> F64 {
  Stretch { start, end } = stretch
  frame.low.x + view.side * (time.clamp(start, end) - start) / (end - start)
}

fn diamond(x: F64) -> Html {
  """
    <path d="M{px(x)} {px(level - 7.0)}l6 7-6 7-6-7z"/>
    """
}
