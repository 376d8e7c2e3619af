// Lays out the whole picture, as an SVG file.
import markup
import ./clock
import ./film { Film }
import ./outcome { Outcome }
import ./panel
import ./plane { point }
import ./plot
import ./scene { Scene }
import ./shot { Shot }
import ./svg { px }
import ./view { frame }

const margin = 36.0

// The chase plays for `seconds`. If that's none, the picture just shows how it ended.
pub fn draw(scene: Scene, outcome: Outcome, seconds: F64?) -> Text {
  shot = Shot(scene, outcome)
  film = Film(shot.stretch, seconds, shot.framing)
  title = scene.title else "Curves of the chase"
  panel_left = frame.high.x + margin
  words = panel.draw(scene, outcome, shot, point(panel_left, frame.low.y), film)
  title_right = frame.low.x + 2.0 * svg.text_width(title)
  width = px(max(panel_left + words.width, title_right) + margin)
  height = px(max(clock.bottom, words.bottom) + margin)
  page: Html = """
    <svg xmlns="http://www.w3.org/2000/svg" viewBox="0 0 {width} {height}" font-family="Helvetica, Arial, sans-serif" font-size="13" fill="{svg.ink}">
    <title>{title}</title>
    <rect width="{width}" height="{height}" fill="#faf8f3"/>
    <text x="{px(frame.low.x)}" y="46" font-size="24" font-weight="bold">{title}</text>{viewpoint(scene)}
    {plot.draw(scene, outcome, shot, film)}
    {clock.draw(outcome, shot, film)}
    {words.parts}
    </svg>

    """
  page.xml()
}

fn viewpoint(scene: Scene) -> Html {
  some(:runner(id)) = scene.view?.center else return ""
  svg.text(frame.low - point(0.0, 5.0), "As seen from {scene.runners[id].name}")
}
