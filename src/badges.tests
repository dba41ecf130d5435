import ./geometry { point }
import ./samples { block, frame }

const across = Segment { from: point(0.0, 45.0), to: point(90.0, 45.0) }

fn spots(top: Piece, cuts: List<Segment>) -> List<Point> {
  place([top], cuts, [], 4.0).map(badge => badge.center)
}

test "a number sits in the middle of its cut" {
  expect spots(block(90, 90), [across]) == [point(45.0, 45.0)]
}

test "a number keeps away from junctions and holes" {
  down = Segment { from: point(45.0, 45.0), to: point(45.0, 0.0) }
  expect down.distance_to(spots(block(90, 90), [across, down])[0]) >= 8.0
  expect frame().depth_at(spots(frame(), [across])[0]) >= 8.0
}

test "a number that would hide its cut points at it from the side" {
  low = Segment { from: point(0.0, 5.0), to: point(90.0, 5.0) }
  stub = Segment { from: point(30.0, 5.0), to: point(30.0, 0.0) }
  [long, short] = place([block(90, 90)], [low, stub], [], 4.0) else panic("there are two cuts")
  expect long.tip == none and short.tip == point(30.0, 2.5)
  expect low.distance_to(short.center) > 4.0 and stub.distance_to(short.center) > 4.0
  expect not low.crosses(Segment { from: short.center, to: stub.middle() })
}

test "a number that's off the paper points at its cut from on it, and the others stay" {
  low = Segment { from: point(0.0, 2.0), to: point(90.0, 2.0) }
  stub = Segment { from: point(30.0, 2.0), to: point(30.0, 0.0) }
  placed = place([block(90, 90)], [low, stub], [], 4.0)
  expect placed[1].center.y - 4.0 < -5.0

  paper = Bounds.of(block(90, 90).outer).grown(5.0)
  [long, short] = bring_onto(paper, placed, [low, stub], [], 4.0) else panic("there are two cuts")
  expect long == placed[0] and short.tip == point(30.0, 1.0)
  expect short.center.y - 4.0 >= -5.0 and low.distance_to(short.center) > 4.0
  expect (short.center - long.center).length() > 8.0
}

test "a number goes on its cut if the paper has no other room" {
  stub = Segment { from: point(1.0, 0.0), to: point(1.0, 2.0) }
  paper = Bounds.of(block(2, 2).outer).grown(5.0)
  placed = place([block(2, 2)], [stub], [], 4.0)
  expect bring_onto(paper, placed, [stub], [], 4.0) == [Badge { center: point(1.0, 1.0) }]
}
