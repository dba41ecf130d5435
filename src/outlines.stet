// The shapes that cakes come in.
//
// The heart and the digits are drawn counterclockwise, about 100 units long, and then stretched to
// the size that was ordered. A digit's stroke is about a quarter of its length.
import ./geometry { Bounds, Point, point }
import ./order { Length, Outline, millimetres }
import ./piece { Piece }

// A curve of the heart or a digit becomes straight edges that each turn this far.
const degrees_per_edge = 5.0

// The space between two digits, as a share of their length.
const digit_gap = 0.08

// Returns part of an ellipse, both ends included. It runs clockwise if `to` is less than `from`.
fn arc(center: (Int, Int), radii: (Int, Int), from: Int, to: Int) -> List<Point> {
  steps = (F64(to - from).abs() / degrees_per_edge).ceil().to_int() else panic("an arc is finite")
  List.filled_by(steps + 1, step => {
    toward = geometry.heading(F64(from) + F64((to - from) * step) / F64(steps))
    point(F64(center.0) + F64(radii.0) * toward.x, F64(center.1) + F64(radii.1) * toward.y)
  })
}

fn ellipse(center: (Int, Int), radii: (Int, Int)) -> List<Point> { arc(center, radii, 0, 355) }

fn corners(spots: [(Int, Int)]) -> List<Point> { spots.map(((x, y)) => point(F64(x), F64(y))) }

fn heart() -> Piece {
  right_lobe = arc((23, 63), (27, 27), -44, 145)
  left_lobe = arc((-23, 63), (27, 27), 35, 224)
  Piece { outer: corners([(0, 0)]) + right_lobe + corners([(0, 77)]) + left_lobe }
}

fn digit(name: u8) -> Piece {
  match name {
    '0' => Piece {
      outer: arc((36, 36), (36, 36), 180, 360) + arc((36, 64), (36, 36), 0, 180),
      holes: [arc((36, 36), (12, 12), 180, 360) + arc((36, 64), (12, 12), 0, 180)],
    }
    '1' => Piece {
      outer: corners([(0, 0), (64, 0), (64, 23), (45, 23), (45, 100), (24, 100), (0, 85), (0, 60)])
        + corners([(20, 71), (20, 23), (0, 23)]),
    }
    '2' => Piece {
      outer: corners([(0, 0), (70, 0), (70, 23), (40, 23)])
        + arc((35, 66), (34, 34), -45, 180)
        + arc((35, 66), (10, 10), 180, -45)
        + corners([(0, 17)]),
    }
    '3' => Piece {
      outer: arc((35, 31), (36, 31), 190, 405)
        + arc((35, 71), (33, 29), -35, 170)
        + arc((35, 70), (10, 8), 155, -90)
        + corners([(26, 62), (26, 40)])
        + arc((35, 31), (12, 9), 90, -160),
    }
    '4' => Piece {
      outer: corners([(41, 0), (65, 0), (65, 17), (77, 17), (77, 40), (65, 40), (65, 100)])
        + corners([(35, 100), (0, 42), (0, 17), (41, 17)]),
      holes: [corners([(24, 40), (41, 40), (41, 68)])],
    }
    '5' => Piece {
      outer: arc((35, 34), (36, 34), 195, 455)
        + corners([(32, 77), (66, 77), (66, 100), (10, 100), (5, 45), (24, 39)])
        + arc((35, 34), (12, 11), 130, -155),
    }
    '6' => Piece {
      outer: arc((35, 35), (35, 35), 150, 438) + corners([(60, 100), (32, 100)]),
      holes: [ellipse((35, 35), (11, 11))],
    }
    '7' => Piece {
      outer: corners([(12, 0), (39, 0), (70, 80), (70, 100), (0, 100), (0, 77), (42, 77)]),
    }
    '8' => Piece {
      outer: arc((36, 31), (36, 31), 133, 407) + arc((36, 72), (32, 28), -36, 216),
      holes: [ellipse((36, 31), (12, 9)), ellipse((36, 71), (9, 7))],
    }
    '9' => digit('6').mapped(spot => spot.scale(-1.0))
    else => panic("an order's numeral has only digits")
  }
}

// Stretches a drawing to its size, and centers it on the origin.
fn sized(drawing: Piece, length: Length, width: Length?) -> Piece {
  bounds = Bounds.of(drawing.outer)
  along = millimetres(length) / bounds.extent().y
  across = if width is some(given) { millimetres(given) / bounds.extent().x } else { along }
  drawing.mapped(spot => (spot - bounds.center()).times(point(across, along)))
}

// Sets the cakes in a row that's centered on the origin.
fn side_by_side(cakes: [Piece], gap: F64) -> List<Piece> {
  widths = cakes.map(cake => Bounds.of(cake.outer).extent().x)
  var left = -(widths.sum() + gap * F64(cakes.size - 1)) / 2.0, row = List<Piece>()
  for at, cake in cakes {
    row.push(cake.mapped(spot => spot + point(left + widths[at] / 2.0, 0.0)))
    left += widths[at] + gap
  }

  row
}

// Each digit of a numeral is a cake of its own.
pub spec fn cake_count(outline: Outline) -> Int {
  if outline is :numeral(numeral) { numeral.digits.size } else { 1 }
}

// Returns a tier's cakes, centered on the origin. A round one follows its circle to within
// `leeway`, which is an area.
pub fn cakes(outline: Outline, leeway: F64 = 0.01) -> List<Piece> {
  claim result.size == cake_count(outline) and result.size >= 1

  match outline {
    :round(round) => [
      Piece { outer: geometry.circle(point(0.0, 0.0), millimetres(round.diameter) / 2.0, leeway) },
    ]
    :heart(size) => [sized(heart(), size.length, size.width)]
    :numeral(numeral) => side_by_side(
      numeral.digits.bytes.map(name => sized(digit(name), numeral.length, numeral.width)),
      digit_gap * millimetres(numeral.length),
    )
  }
}
