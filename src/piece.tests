import ./geometry { point }
import ./samples { block, frame, horseshoe, rectangle, ring }

test "a hole takes from the area and adds to the perimeter" {
  expect frame().area() == 7200.0 and frame().perimeter() == 480.0
  expect horseshoe().area() == 6300.0 and horseshoe().perimeter() == 480.0
}

test "depth is positive only in the cake" {
  expect frame().depth_at(point(10.0, 45.0)) == 10.0
  expect frame().depth_at(point(25.0, 45.0)) == 5.0
  expect frame().depth_at(point(45.0, 45.0)) == -15.0
  expect horseshoe().depth_at(point(40.0, 80.0)) == -10.0
  expect block(10, 10).depth_at(point(13.0, 14.0)) == -5.0
}

test "the centroid is the center of gravity" {
  expect (geometry.centroid(ring([(10, 10), (40, 10), (10, 70)])) - point(20.0, 30.0)).length()
    < 1e-9
}

test "a twisted, severed or empty piece isn't connected" {
  expect frame().is_connected() and horseshoe().is_connected()
  expect not Piece { outer: ring([(0, 0), (90, 0), (30, 60), (60, 60)]) }.is_connected()
  expect not Piece { ..block(90, 30), holes: [rectangle(40, -5, 10, 40)] }.is_connected()
  expect not Piece { ..block(90, 30), holes: [rectangle(0, 50, 10, 10)] }.is_connected()
  expect not Piece { outer: [] }.is_connected()
}
