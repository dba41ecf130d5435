// Simple pieces and tiers, whose measurements can be worked out by hand, and the example orders.
import ./geometry { Point, point }
import ./order { Digits, Heart, Length, Numeral, Offset, Outline, Round, Support, Tier }
import ./piece { Piece }

pub const heart_json: Str = embed "../examples/heart.json"
pub const fifteen_json: Str = embed "../examples/fifteen.json"
pub const wedding_json: Str = embed "../examples/wedding.json"

pub fn ring(corners: [(Int, Int)]) -> List<Point> { corners.map(((x, y)) => point(F64(x), F64(y))) }

pub fn rectangle(x: Int, y: Int, width: Int, length: Int) -> List<Point> {
  ring([(x, y), (x + width, y), (x + width, y + length), (x, y + length)])
}

pub fn block(width: Int, length: Int) -> Piece { Piece { outer: rectangle(0, 0, width, length) } }

// A 90 mm square, with a 30 mm square hole in its middle.
pub fn frame() -> Piece {
  Piece { ..block(90, 90), holes: [rectangle(30, 30, 30, 30)] }
}

// A U that's 90 mm across, whose strokes are 30 mm wide.
pub fn horseshoe() -> Piece {
  Piece {
    outer: ring([(0, 0), (90, 0), (90, 90), (60, 90), (60, 30), (30, 30), (30, 90), (0, 90)]),
  }
}

// A support's x, y and diameter.
pub type Dowel = (Offset, Offset, Length)

pub fn supports_at(dowels: [Dowel]) -> List<Support> {
  dowels.map(((x, y, diameter)) => Support { x, y, diameter })
}

pub fn round_tier(diameter: Length, height: Length, dowels: [Dowel] = []) -> Tier {
  Tier { outline: :round(Round { diameter }), height, supports: supports_at(dowels) }
}

pub fn wedge_tier(diameter: Length, height: Length, dowels: [Dowel] = []) -> Tier {
  Tier { ..round_tier(diameter, height, dowels), wedges: true }
}

pub fn numeral_tier(digits: Digits, length: Length, dowels: [Dowel] = []) -> Tier {
  numeral = Numeral { digits, length, width: none }
  Tier { outline: :numeral(numeral), height: 7, supports: supports_at(dowels) }
}

// The first ten are the digits.
pub type Shape = Int where 0 <= it <= 13

pub fn outline(shape: Shape, length: Length, width: Length?) -> Outline {
  match shape {
    10 => :heart(Heart { length, width })
    11 => :round(Round { diameter: length })
    12 => :numeral(Numeral { digits: "50", length, width })
    13 => :numeral(Numeral { digits: "148", length, width })
    digit => :numeral(Numeral { digits: "{digit}", length, width })
  }
}
