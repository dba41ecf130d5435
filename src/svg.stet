// What the template, the card and the sheets have in common as documents.
import markup
import ./geometry { Point }

pub const font = "Helvetica, Arial, sans-serif"
pub const ink = "#4a2c22"
pub const accent = "#b3265a"

pub fn number(value: F64) -> Text { value.to_fixed(3).without_trailing_zeros() }

expect number(100.0) == "100" and number(2.5004) == "2.5"

// A line of text is centered on `center`, and shrinks if it would be wider than `width`.
pub data Column { center: F64, width: F64 }

// Guesses a character's width at a font size of 1. Anything unfamiliar may be as wide as an emoji.
table width_of(character: Char) -> F64 {
  'm' or 'w' or 'M' or 'W' or '@' or '%' or 'Æ' => 1.0
  'a'..='z' or '0'..='9' or ' ' => 0.53
  '!'..='ÿ'                     => 0.8
  else                          => 1.3
}

fn text_width(text: Str) -> F64 { text.char_list().sum(character => width_of(character)) }

pub fn Column.line(self, y: F64, size: F64, text: Str) -> Html {
  if text.is_empty() { return "" }
  fitted = min(size, @width / text_width(text))
  """
    <text x="{number(@center)}" y="{number(y)}" font-size="{number(fitted)}" text-anchor="middle">{text}</text>

    """
}

pub fn Column.title(self, y: F64, size: F64, text: Str) -> Html {
  """
    <g font-family="Georgia, 'Liberation Serif', serif" font-weight="bold" fill="{accent}">
    {@line(y, size, text)}</g>

    """
}

// Draws 10 cm, so that the baker can see whether the printer has scaled the page.
pub fn ruler(center: F64, y: F64) -> Html {
  ticks = " v-2.5 v2.5 h10".repeat(10)
  """
    <path class="ruler" d="M{number(center - 50.0)},{number(y)}{ticks} v-2.5" fill="none" stroke="{ink}" stroke-width="0.3"/>

    """
}

// Returns a file that prints with `zoom` millimetres to each of the body's units.
pub fn document(title: Str, extent: Point, zoom: F64, body: [Html]) -> Text {
  (width, height) = (extent.x.ceil(), extent.y.ceil())
  page: Html = """
    <svg xmlns="http://www.w3.org/2000/svg" width="{number(width * zoom)}mm" height="{number(height * zoom)}mm" viewBox="0 0 {number(width)} {number(height)}" font-family="{font}" fill="{ink}">
    <title>{title}</title>
    <rect width="{number(width)}" height="{number(height)}" fill="white"/>
    {body}</svg>

    """

  page.xml()
}

test "a line shrinks to fit its column, and more so in capitals" {
  column = Column { center: 50.0, width: 53.0 }
  expect column.line(0.0, 6.0, "bolo").text().contains(`font-size="6"`)
  expect column.line(0.0, 6.0, "bolo".repeat(5)).text().contains(`font-size="5"`)
  expect column.line(0.0, 6.0, "BOLO".repeat(5)).text().contains(`font-size="3.31`)
}

test "a line of emoji shrinks to fit its column" {
  line = Column { center: 50.0, width: 50.0 }.line(0.0, 6.0, "🎈".repeat(10))
  (_, some(rest)) = line.text().cut_text(`font-size="`) else panic("it has a size")
  size = rest.cut('"').0.to_float() else panic("a size is a number")
  expect 10.0 * 1.25 * size <= 50.0  // An emoji is 1.25 times as wide as its font size.
}
