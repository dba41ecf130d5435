import ./samples { block, frame, horseshoe, rectangle, ring }

// Two 40 mm squares, joined by a bar of this width.
fn dumbbell(bar: Int) -> Piece {
  Piece {
    outer: ring([(0, 0), (90, 0), (90, 40), (50, 40), (50, bar), (40, bar), (40, 40), (0, 40)]),
  }
}

type Side = Int where 1 <= it <= 200

test "a block can be lifted if its shorter side is thick enough" (width: Side, length: Side) {
  expect can_lift(block(width, length), 20.0) == (min(width, length) >= 20)
}

test "a wedge is judged by the circle that fits in it, and not by its tip" {
  wedge = Piece { outer: ring([(0, 0), (120, 0), (0, 50)]) }  // Its incircle is 40 mm across.
  expect can_lift(wedge, 39.8) and not can_lift(wedge, 40.1)
}

test "a core is found away from the middle" {
  core = find_core(horseshoe(), 34.0) else panic("it fits in either bend")
  expect horseshoe().depth_at(core) >= 17.0
  expect find_core(horseshoe(), 36.0) == none
}

test "a piece with a narrow neck would break" {
  expect not can_lift(dumbbell(19), 20.0) and can_lift(dumbbell(21), 20.0)
}

test "a narrow notch or a small tail isn't a neck" {
  expect can_lift(dumbbell(30), 20.0)
  tailed = Piece { outer: ring([(0, 0), (60, 0), (60, 5), (40, 5), (40, 40), (0, 40)]) }
  expect can_lift(tailed, 20.0)
}

test "a hole that leaves thin walls makes a neck" {
  expect not can_lift(Piece { ..block(90, 28), holes: [rectangle(40, 9, 10, 10)] }, 20.0)
  expect can_lift(Piece { ..block(90, 32), holes: [rectangle(40, 11, 10, 10)] }, 20.0)
  expect can_lift(frame(), 30.0)
}

test "a corner can't hang by a thread, though one thin wall does no harm" {
  hanging = Piece {
    outer: ring([(0, 0), (55, 0), (55, 8), (45, 8), (45, 1), (40, 1), (40, 40), (0, 40)]),
  }

  expect not can_lift(hanging, 20.0)

  in_corner = ring([(1, 9), (9, 1), (17, 9), (9, 17)])
  by_side = ring([(1, 30), (9, 22), (17, 30), (9, 38)])
  expect not can_lift(Piece { ..block(60, 60), holes: [in_corner] }, 20.0)
  expect can_lift(Piece { ..block(60, 60), holes: [by_side] }, 20.0)
}
