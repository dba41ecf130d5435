// Slides the knife across a piece until each side holds a whole number of servings.
import ./geometry { Point }
import ./knife { Line, Split }
import ./piece { Piece }

// A cut, and how many servings lie to its left.
pub data Portion { parts: Split, left_count: Int }

// A cut is in place when it's off by less than this share of a serving.
pub const precision = 0.000_01

// Cuts stay this far from a corner that they'd graze, in millimetres.
const clearance = 0.001

const max_steps = 40

// A level for the knife, and the area that a cut there has to its left.
data Reading { level: F64, area: F64 }

// Returns the levels at which the outer ring turns back, in order. Between two of those, a line has
// the same chords throughout, and the area to the left of each shrinks steadily.
fn turning_levels(ring: [Point], along: Point) -> List<F64> {
  heights = ring.map(corner => along.cross(corner))
  var levels = List<F64>()
  for at, height in heights {
    before = heights[if at == 0 { heights.size - 1 } else { at - 1 }]
    after = heights[if at + 1 == heights.size { 0 } else { at + 1 }]
    if (height - before) * (after - height) <= 0.0 { levels.push(height) }
  }

  levels.sorted_by(level => level)
}

fn read(piece: Piece, line: Line, chord_index: Int) -> Reading? {
  Reading { level: line.level, area: (try knife.split(piece, line, chord_index)).left.area() }
}

// Returns the cut between two readings that has this area to its left. It uses Newton's method,
// since the area changes by about the cut's length, and bisects when that's slow or goes astray.
fn solve(
  piece: Piece,
  along: Point,
  chord_index: Int,
  ends: (Reading, Reading),
  area: F64,
  slack: F64,
) -> Split? {
  var low = ends.0.level, high = ends.1.level
  var level = low + (high - low) * (ends.0.area - area) / (ends.0.area - ends.1.area)
  for step in 0..max_steps {
    parts = try knife.split(piece, Line { along, level }, chord_index)
    excess = parts.left.area() - area
    if excess.abs() <= slack { return parts }
    if excess > 0.0 { low = level } else { high = level }
    guess = level + excess / parts.cut.segment.length()
    level = if step % 4 < 3 and low < guess < high { guess } else { (low + high) / 2.0 }
  }

  none
}

// Returns the cuts in this direction that leave one of `left_counts` servings on their left, out of
// the `count` that the piece holds.
pub fn find(piece: Piece, along: Point, count: Int, left_counts: [Int]) -> List<Portion> {
  serving = piece.area() / F64(count)
  levels = turning_levels(piece.outer, along)
  var found = List<Portion>()
  for at in 1..levels.size {
    low = Line { along, level: levels[at - 1] + clearance }
    high = Line { along, level: levels[at] - clearance }
    if low.level >= high.level { continue }

    for chord_index in 0..(knife.chord_count(piece, low) else continue) {
      first = read(piece, low, chord_index) else continue
      last = read(piece, high, chord_index) else continue
      for left_count in left_counts {
        area = serving * F64(left_count)
        if not (last.area < area < first.area) { continue }
        if solve(piece, along, chord_index, (first, last), area, serving * precision)
            is some(parts) {
          found.push(Portion { parts, left_count })
        }
      }
    }
  }

  found
}
