// What the template and the card have in common as documents.
import markup
import ./diagram { number }
import ./geometry { Point }

// A line of text is centered on `center`, and shrinks if it would be wider than `width`.
pub data Column { center: F64, width: F64 }

// A generous guess at a character's width, as a share of the font's size.
const character_width = 0.56

pub fn Column.line(self, y: F64, size: F64, text: Str) -> Html {
  if text.is_empty() { return "" }
  fitted = min(size, @width / (character_width * F64(text.char_count())))
  """
    <text x="{number(@center)}" y="{number(y)}" font-size="{number(fitted)}" text-anchor="middle">{text}</text>

    """
}

pub fn Column.title(self, y: F64, size: F64, text: Str) -> Html {
  """
    <g font-family="Georgia, 'Liberation Serif', serif" font-weight="bold" fill="{diagram.accent}">
    {@line(y, size, text)}</g>

    """
}

// Returns a file that prints with `zoom` millimetres to each of the body's units.
pub fn document(title: Str, extent: Point, zoom: F64, body: [Html]) -> Text {
  (width, height) = (extent.x.ceil(), extent.y.ceil())
  page: Html = """
    <svg xmlns="http://www.w3.org/2000/svg" width="{number(width * zoom)}mm" height="{number(height * zoom)}mm" viewBox="0 0 {number(width)} {number(height)}" font-family="Helvetica, Arial, sans-serif" fill="{diagram.ink}">
    <title>{title}</title>
    <rect width="{number(width)}" height="{number(height)}" fill="white"/>
    {body}</svg>

    """

  page.xml()
}
