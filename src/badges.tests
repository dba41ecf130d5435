import ./geometry { point }
import ./samples { block, frame }

const across = Segment { from: point(0.0, 45.0), to: point(90.0, 45.0) }

fn spots(top: Piece, cuts: List<Segment>) -> List<Point> { place(top, cuts, 4.0) }

test "a number sits in the middle of its cut" {
  expect spots(block(90, 90), [across]) == [point(45.0, 45.0)]
}

test "a number keeps away from junctions and holes" {
  down = Segment { from: point(45.0, 45.0), to: point(45.0, 0.0) }
  expect down.distance_to(spots(block(90, 90), [across, down])[0]) >= 8.0
  expect frame().depth_at(spots(frame(), [across])[0]) >= 8.0
}
