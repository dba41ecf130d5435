import ./geometry { heading, point }
import ./order { Numeral }
import ./outlines
import ./samples { block, frame, horseshoe }

fn level_line(y: F64) -> Line { Line.through(point(0.0, y), point(1.0, 0.0)) }

fn areas(piece: Piece, line: Line, chord_index: Int) -> (F64, F64)? {
  parts = try split(piece, line, chord_index)
  (parts.left.area().round(), parts.right.area().round())
}

test "a cut follows one chord, and leaves the line's others alone" {
  expect areas(block(90, 30), level_line(10.0), 0) == (1800.0, 900.0)
  expect chord_count(horseshoe(), level_line(70.0)) == 2
  expect areas(horseshoe(), level_line(70.0), each(0, 1)) == (600.0, 5700.0)
  expect areas(horseshoe(), level_line(70.0), 2) == none
  expect areas(horseshoe(), level_line(95.0), 0) == none
}

test "a hole is divided by a cut across it, and otherwise stays with its side" {
  across = split(frame(), level_line(40.0), 0) else panic("the line meets the frame")
  expect across.left.holes.is_empty() and across.right.holes.is_empty()
  expect areas(frame(), level_line(40.0), 0) == (3900.0, 3300.0)
  expect areas(frame(), level_line(10.0), 0) == (6300.0, 900.0)
  expect areas(frame(), level_line(80.0), 0) == (900.0, 6300.0)
}

test "cuts are made again only in an order that works" {
  halves = split(block(90, 30), level_line(10.0), 0) else panic("the line meets the block")
  upright = Line.through(point(30.0, 0.0), point(0.0, 1.0))
  ends = split(halves.right, upright, 0) else panic("the line meets the half")
  expect make_cuts(block(90, 30), [halves.cut, ends.cut]) == [halves.left, ends.left, ends.right]
  expect make_cuts(block(90, 30), [ends.cut, halves.cut]) == none
  expect make_cuts(block(91, 30), [halves.cut]) == none
}

type Digit = Int where 0 <= it <= 9
type Degrees = Int where 0 <= it < 360
type Level = Int where -150 <= it <= 150

test "any cut across a digit leaves two connected pieces, and loses nothing" (
  digit: Digit,
  degrees: Degrees,
  level: Level,
) {
  cake = outlines.cakes(:numeral(Numeral { digits: "{digit}", length: 30, width: none }))[0]
  line = Line { along: heading(F64(degrees)), level: F64(level) + 0.37 }
  for chord_index in 0..(chord_count(cake, line) else panic("the line misses the corners")) {
    parts = split(cake, line, chord_index) else panic("the chord exists")
    expect parts.left.is_connected() and parts.right.is_connected()
    expect (parts.left.area() + parts.right.area()).is_near(cake.area(), 1e-6)
  }
}
