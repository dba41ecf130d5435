import ./geometry { heading }
import ./order { Numeral }
import ./outlines
import ./samples { block, frame, horseshoe }

test "a block is cut where its servings end" {
  found = find(block(90, 30), heading(90.0), 3, [1, 2])
  expect found.map(portion => (portion.left_count, portion.parts.cut.segment.from.x.round()))
    == [(1, 30.0), (2, 60.0)]
}

test "each arm of a horseshoe offers a cut of its own" {
  found = find(horseshoe(), heading(0.0), 7, [1])
  expect found.map(portion => portion.parts.cut.segment.from.x.round()) == [0.0, 60.0]
  expect found.all(portion => portion.parts.cut.segment.from.y.is_near(60.0, 0.001))
}

test "a hole counts for nothing" {
  [portion] = find(frame(), heading(0.0), 12, [5]) else panic("there's one cut")
  expect portion.parts.cut.segment.from.y.is_near(55.0, 0.001)
}

type Digit = Int where 0 <= it <= 9
type Degrees = Int where 0 <= it < 180
type Count = Int where 2 <= it <= 30

test "every cut that's found leaves whole servings" (digit: Digit, degrees: Degrees, count: Count) {
  cake = outlines.cakes(:numeral(Numeral { digits: "{digit}", length: 30, width: none }))[0]
  serving = cake.area() / F64(count)
  for portion in find(cake, heading(F64(degrees)), count, List.filled_by(count - 1, at => at + 1)) {
    expect (portion.parts.left.area() / serving).is_near(F64(portion.left_count), 0.0001)
    expect (portion.parts.right.area() / serving).is_near(F64(count - portion.left_count), 0.0001)
  }
}
