// Draws a time line under the plot, which fills as the chase plays and has a diamond at each catch.
import markup
import ./chase { Outcome }
import ./film { Film, Key }
import ./plane { point }
import ./svg { px }
import ./view { frame }

const level = frame.high.y + 42.0
pub const bottom = level + 20.0

pub fn draw(outcome: Outcome, film: Film) -> Html {
  end_time = outcome.end_time
  if end_time == 0.0 { return "" }
  labels = view.ticks(0.0, end_time)
    .map(((time, label)) => svg.text(point(x_at(time, end_time), bottom), label))
  diamonds = outcome.phases[1..].map(phase => diamond(x_at(phase.start, end_time)))
  sweep = [Key { time: 0.0, value: frame.low.x }, Key { time: end_time, value: frame.high.x }]
  """
    <g id="clock" fill="{svg.faint_ink}" font-size="11" text-anchor="middle">
    {svg.text(point(frame.low.x - 24.0, level + 4.0), "time")}{labels}
    <g stroke="{svg.rule}" stroke-width="4">{svg.line(point(frame.low.x, level), point(frame.high.x, level))}</g>
    <g stroke="{svg.faint_ink}" stroke-width="4">{svg.line(point(frame.low.x, level), point(frame.high.x, level), film.glide(:x2, sweep))}</g>
    <g fill="{svg.ink}" stroke="#fff">{diamonds}</g>
    </g>
    """
}

fn x_at(time: F64, end_time: F64) -> F64 { frame.low.x + view.side * time / end_time }

fn diamond(x: F64) -> Html {
  """
    <path d="M{px(x)} {px(level - 7.0)}l6 7-6 7-6-7z"/>
    """
}
