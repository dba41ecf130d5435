// What the baker writes down about a cake. Lengths are in centimetres.
import json { Json }
import ./geometry { Point, point }

pub type Hundredths = Decimal(2)
pub type Tenths = Decimal(1)

// The geometry's margins for rounding errors suit lengths from a millimetre to ten metres.
pub type Length = Hundredths where 0.1 <= it <= 1000
pub type Offset = Hundredths where -1000 <= it <= 1000

// A percentage: how much larger one serving may be than another.
pub type Tolerance = Tenths where 0.1 <= it <= 100
pub type Guests = Int where it >= 1
pub type Digits = Text where is_numeral(it), "must be digits, as in \"15\""

pub data Order {
  title: Text = "",
  guests: Guests,
  tiers: List<Tier>,  // from the top down
  tolerance_percent: Tolerance = 10,
  min_thickness: Length = 2,
} where not tiers.is_empty(), "a cake needs at least one tier"

pub data Tier {
  outline: Outline,
  height: Length,
  supports: List<Support> = [],
  wedges: Bool = false,
}

// A round dowel or pillar. Its position is measured right and up from the middle of the tier.
pub data Support { x: Offset, y: Offset, diameter: Length }

// A heart or a digit with no width keeps its usual proportions.
pub type Outline = round(Round) | heart(Heart) | numeral(Numeral)
pub data Round { diameter: Length }
pub data Heart { length: Length, width: Length? }
pub data Numeral { digits: Digits, length: Length, width: Length? }

// A heart or a numeral that asks for wedges. Tiers are counted from 0.
pub data NotRound { tier: Int }

pub Order is Json
pub Outline is Json { tag = :member("shape") }

fn is_numeral(text: Str) -> Bool {
  not text.is_empty() and text.bytes.all(byte => byte.is_digit())
}

// A misspelled field is refused, since skipping it could leave out a support or a tolerance.
pub fn read(source: [u8]) -> Order {
  claim if succeeds {
    every tier in result.tiers { not tier.wedges or tier.outline is :round(_) }
  }

  order = json.decode_strict<Order>(source)
  if order.tiers.find_where(tier => tier.wedges and tier.outline is not :round(_)) is some(tier) {
    fail NotRound { tier }
  }

  order
}

pub fn millimetres(centimetres: Offset) -> F64 { F64(centimetres.units) / 10.0 }

pub fn Support.center(self) -> Point { point(millimetres(@x), millimetres(@y)) }
