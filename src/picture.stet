// Lays out the whole picture, as an SVG file.
import markup
import ./chase { Outcome }
import ./plot
import ./scene { Scene }
import ./svg { px }
import ./view { frame }

pub fn draw(scene: Scene, outcome: Outcome) -> Text {
  title = scene.title else "Curves of the chase"
  (width, height) = (px(frame.high.x + 32.0), px(frame.high.y + 40.0))
  page: Html = """
    <svg xmlns="http://www.w3.org/2000/svg" viewBox="0 0 {width} {height}" font-family="Helvetica, Arial, sans-serif" font-size="13" fill="{svg.ink}">
    <title>{title}</title>
    <rect width="{width}" height="{height}" fill="#faf8f3"/>
    <text x="{px(frame.low.x)}" y="46" font-size="24" font-weight="bold">{title}</text>
    {plot.draw(scene, outcome)}
    </svg>

    """
  page.xml()
}
