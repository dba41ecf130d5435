// Writes orders as a baker would, with no field that wasn't given. It doesn't use the program's own
// JSON, so the tests would notice if a field were renamed.
import ./order { Hundredths, Length, Tolerance }
import ./samples { Dowel }

// Each value is JSON already, and a field that has none is left out.
fn object(fields: [(Str, Text?)]) -> Text {
  members = fields.filter_map(((name, value)) => value.map(json => "\"{name}\": {json}"))
  "\{{members.join(", ")}}"
}

fn array(items: [Text]) -> Text { "[{items.join(", ")}]" }

fn quoted(text: Str) -> Text { "\"{text}\"" }

fn number(value: Hundredths) -> Text { value.text().without_trailing_zeros() }

pub fn round(diameter: Length) -> Text {
  object([("shape", quoted("round")), ("diameter", number(diameter))])
}

pub fn heart(length: Length) -> Text {
  object([("shape", quoted("heart")), ("length", number(length))])
}

pub fn numeral(digits: Str, length: Length, width: Length? = none) -> Text {
  object([
    ("shape", quoted("numeral")),
    ("digits", quoted(digits)),
    ("length", number(length)),
    ("width", width.map(given => number(given))),
  ])
}

fn support(dowel: Dowel) -> Text {
  (x, y, diameter) = dowel
  object([("x", number(x)), ("y", number(y)), ("diameter", number(diameter))])
}

// `wedges` is JSON, so that a test can give it a value of the wrong type.
pub fn tier(
  outline: Text,
  height: Length = 10,
  dowels: List<Dowel>? = none,
  wedges: Text? = none,
) -> Text {
  object([
    ("outline", outline),
    ("height", number(height)),
    ("supports", dowels.map(given => array(given.map(dowel => support(dowel))))),
    ("wedges", wedges),
  ])
}

pub fn of(guests: Int, tiers: [Text], tolerance: Tolerance? = none, title: Str? = none) -> Text {
  object([
    ("title", title.map(given => quoted(given))),
    ("guests", "{guests}"),
    ("tolerance_percent", tolerance.map(given => given.text())),
    ("tiers", array(tiers)),
  ])
}
