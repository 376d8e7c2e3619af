// Small pieces of SVG that the parts of the picture share.
import markup
import unicode
import ./numbers
import ./plane { Point }
import ./scene { Id }

pub const ink = "#26303b"
pub const faint_ink = "#66717d"
pub const rule = "#e3e0d8"

const palette: List<Text> = [
  "#d1402f", "#1f6fc2", "#e09400", "#23905c", "#8a4fbf",
  "#0b9aa8", "#d4509a", "#8a5a33", "#78931a", "#46527a",
]

pub fn color(id: Id) -> Text { palette[id % palette.size] }

// Writes a length in pixels.
pub fn px(length: F64) -> Text { numbers.rounded(length, 2) }

// Writes the corners of a polyline or a polygon.
pub fn points(corners: [Point]) -> Text {
  corners.map(corner => "{px(corner.x)},{px(corner.y)}").join(" ")
}

// Estimates the width of text in the picture's 13-pixel font, whichever one the viewer has.
pub fn text_width(text: Str) -> F64 { 7.4 * F64(unicode.display_width(text)) }

pub fn line(from: Point, to: Point, animation: Html = "") -> Html {
  """
    <line x1="{px(from.x)}" y1="{px(from.y)}" x2="{px(to.x)}" y2="{px(to.y)}">{animation}</line>
    """
}

pub fn text(at: Point, words: Str) -> Html {
  """
    <text x="{px(at.x)}" y="{px(at.y)}">{words}</text>
    """
}
