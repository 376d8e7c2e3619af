// Draws an arrow on the edge of the plot for a runner that's out of view.
import markup
import ./film { Film, Key, Outline }
import ./outcome { Outcome }
import ./plane { Point }
import ./scene { Id, Stretch }
import ./shot { Shot }
import ./svg
import ./view { frame }

// An arrow's length and half its width, as fractions of the way from the middle to its tip.
const length_fraction = 0.04
const width_fraction = 0.015

// A runner that goes round and round out of view would fill the file with its arrow's turns. With
// more than this many to a second they're a blur, and the arrow jumps from frame to frame instead.
const most_turns_per_second = 60.0
const frames_per_second = 30.0

// `outlines` are the widths of its outline, by which the arrows of one pack all show.
pub fn draw(id: Id, outcome: Outcome, shot: Shot, outlines: [Key], film: Film) -> Html {
  absences = shot.absences(id)
  last = absences.last() else return ""
  stays = shot.visits[id].last()?.latest().time != shot.stretch.end
  opacity: Text? = if stays { none } else { "0" }
  final = svg.points(corners(shot.bearing_at(outcome, id, last.end)))
  animations = [
    motion(id, outcome, shot, film),
    film.reveal_during(absences, stays),
    film.jump(:stroke_width, outlines),
  ]

  """
    <polygon points="{final}" fill="{svg.color(id)}" stroke="{svg.color(id)}" stroke-width="{svg.px(outlines[outlines.size - 1].value)}" opacity="{opacity}">{animations}</polygon>

    """
}

fn motion(id: Id, outcome: Outcome, shot: Shot, film: Film) -> Html {
  seconds = film.seconds else return ""
  turns = shot.absences(id).flat_map(absence => shot.bearings(outcome, id, absence))
  if F64(turns.size) <= most_turns_per_second * seconds {
    return film.morph(
      turns.map(turn => Outline { time: turn.time, corners: corners(turn.place) }),
      false,
    )
  }

  Stretch { start, end } = shot.stretch
  frames =
    (frames_per_second * seconds).ceil().to_int() else panic("there are more turns than that")
  film.morph(
    List.filled_by(frames + 1, count => {
      time = if count == frames { end } else { start + (end - start) * F64(count) / F64(frames) }
      Outline { time, corners: corners(shot.bearing_at(outcome, id, time)) }
    }),
    true,
  )
}

// The corners move steadily whenever the tip does, so the arrow points true between its keys too.
fn corners(tip: Point) -> List<Point> {
  outward = tip - frame.center()
  (base, wing) = (tip - outward * length_fraction, outward.perpendicular() * width_fraction)
  [tip, base + wing, base - wing]
}
