import random
import ./breaks
import ./readback { Tint }
import ./samples { block, frame, horseshoe, rectangle, ring }

// Two 40 mm squares, joined by a bar of this width.
fn dumbbell(bar: Int) -> Piece {
  Piece {
    outer: ring([(0, 0), (90, 0), (90, 40), (50, 40), (50, bar), (40, bar), (40, 40), (0, 40)]),
  }
}

type Side = Int where 1 <= it <= 200

test "a block can be lifted if its shorter side is thick enough" (width: Side, length: Side) {
  expect can_lift(block(width, length), 20.0) == (min(width, length) >= 20)
}

test "a wedge is judged by the circle that fits in it, and not by its tip" {
  wedge = Piece { outer: ring([(0, 0), (120, 0), (0, 50)]) }  // Its incircle is 40 mm across.
  expect can_lift(wedge, 39.8) and not can_lift(wedge, 40.1)
}

test "a core is found away from the middle" {
  core = find_core(horseshoe(), 34.0) else panic("it fits in either bend")
  expect horseshoe().depth_at(core) >= 17.0
  expect find_core(horseshoe(), 36.0) == none
}

test "a piece with a narrow neck would break" {
  expect not can_lift(dumbbell(19), 20.0) and can_lift(dumbbell(21), 20.0)
}

test "a narrow notch or a small tail isn't a neck" {
  expect can_lift(dumbbell(30), 20.0)
  tailed = Piece { outer: ring([(0, 0), (60, 0), (60, 5), (40, 5), (40, 40), (0, 40)]) }
  expect can_lift(tailed, 20.0)
}

type Tenths = Int where 21 <= it <= 80
type Reach = Int where 3 <= it <= 14

test "a flap snaps off if it's over a twentieth, and its neck is under a quarter as thick" (
  tenths: Tenths,
  reach: Reach,
) {
  // The flap widens at 45° from its neck, at a corner of a 40 mm square.
  (neck, length) = (F64(tenths) / 10.0, F64(reach))
  flap = [point(40.0 + length, 0.0), point(40.0 + length, neck + length), point(40.0, neck)]
  piece = Piece { outer: flap + ring([(40, 40), (0, 40), (0, 0)]) }
  share = length * (neck + length / 2.0) / piece.area()
  expect can_lift(piece, 20.0) == (share <= 0.1 and (neck >= 5.0 or share <= 0.05))
}

test "a flap may hang by the walls on both sides of a hole" {
  // The end is 8% of the piece, and hangs by two walls of 2.2 mm.
  hole = [point(60.0, 2.2), point(62.0, 15.0), point(60.0, 27.8), point(58.0, 15.0)]
  piece = Piece { ..block(66, 30), holes: [hole] }
  expect not can_lift(piece, 18.0) and can_lift(piece, 17.0)
}

test "a plain taper is no flap, however much of it is narrow" {
  // Over a twentieth of each is less than 5 mm wide.
  expect can_lift(Piece { outer: ring([(0, 0), (600, 0), (600, 21)]) }, 20.0)
  expect can_lift(Piece { outer: ring([(0, 0), (600, 0), (600, 21), (0, 1)]) }, 20.0)
}

test "a hole that leaves thin walls makes a neck" {
  expect not can_lift(Piece { ..block(90, 28), holes: [rectangle(40, 9, 10, 10)] }, 20.0)
  expect can_lift(Piece { ..block(90, 32), holes: [rectangle(40, 11, 10, 10)] }, 20.0)
  expect can_lift(frame(), 30.0)
}

test "a corner can't hang by a thread, though one thin wall does no harm" {
  hanging = Piece {
    outer: ring([(0, 0), (55, 0), (55, 8), (45, 8), (45, 1), (40, 1), (40, 40), (0, 40)]),
  }

  expect not can_lift(hanging, 20.0)

  in_corner = ring([(1, 9), (9, 1), (17, 9), (9, 17)])
  by_side = ring([(1, 30), (9, 22), (17, 30), (9, 38)])
  expect not can_lift(Piece { ..block(60, 60), holes: [in_corner] }, 20.0)
  expect can_lift(Piece { ..block(60, 60), holes: [by_side] }, 20.0)
}

test "a long wall can't be as thin as a thread, even if it tapers" {
  slot = [point(0.2, 20.0), point(15.0, 50.0), point(1.7, 80.0)]
  expect not can_lift(Piece { ..block(60, 100), holes: [slot] }, 20.0)
  expect can_lift(Piece { ..block(60, 100), holes: [slot] }, 15.0)
}

test "a neck may bend at a hole" {
  // The corner is 15% of the piece, and hangs by two walls of 9 mm that are square to each other.
  piece = Piece { ..block(60, 60), holes: [ring([(9, 24), (24, 9), (30, 24), (24, 30)])] }
  expect not can_lift(piece, 18.5) and can_lift(piece, 17.5)
}

test "a neck may zigzag from hole to hole" {
  holes = [rectangle(40, 4, 10, 14), rectangle(54, 18, 10, 14), rectangle(40, 32, 10, 14)]
  piece = Piece { ..block(100, 50), holes }
  expect not can_lift(piece, 16.5) and can_lift(piece, 15.5)
}

test "the cake among a ring of holes can fall out" {
  // Four slots frame 15% of the piece, and leave a wall of 4 mm at each corner.
  holes = [
    rectangle(30, 28, 38, 2),
    rectangle(72, 28, 2, 38),
    rectangle(36, 70, 38, 2),
    rectangle(30, 34, 2, 38),
  ]

  piece = Piece { ..block(104, 100), holes }
  expect not can_lift(piece, 16.5) and can_lift(piece, 15.5)
}

test "a piece that's riddled with holes is rejected without trying every way through them" {
  holes = List.filled_by(36, at => rectangle(100 + 3 * (at % 6), 100 + 3 * (at / 6), 2, 2))
  expect not walls.can_tear(Piece { ..block(200, 200), holes: holes.first_items(4) }, 20.0, 4000.0)
  expect walls.can_tear(Piece { ..block(200, 200), holes }, 20.0, 4000.0)
}

fn as_printed(piece: Piece) -> Tint {
  rings = [piece.outer] + piece.holes
  Tint { rings: rings.map(ring => (ring + [ring[0]]).map(corner => (corner.x, corner.y))) }
}

// Returns a block with up to five round holes, and then cuts it twice, which makes notches of some.
fn pierced_piece(edit rng: random.Rng) -> Piece {
  (width, length) = (rng.between(25, 80), rng.between(25, 80))
  var piece = block(width, length)
  for _ in 0..rng.between(1, 5) {
    center = point(rng.float() * F64(width), rng.float() * F64(length))
    radius = 1.0 + 12.0 * rng.float()
    if piece.depth_at(center) <= radius { continue }
    piece.holes.push(
      List.filled_by(16, at => center + geometry.heading(22.5 * F64(at)).scale(radius))
    )
  }

  for _ in 0..2 {
    spot = point(rng.float() * F64(width), rng.float() * F64(length))
    parts =
      knife.split(piece, Line.through(spot, geometry.heading(360.0 * rng.float())), 0) else continue
    piece = if parts.left.area() > parts.right.area() { parts.left } else { parts.right }
  }

  piece
}

test "a piece that can be lifted has no neck, flap or thread in the model" (seed: u64) {
  var rng = random.new(seed)
  for _ in 0..10 {
    piece = pierced_piece(edit rng)
    expect not (can_lift(piece, 20.0) and breaks.would_break(as_printed(piece), 20.0))
  }
}

type HoleRadius = Int where 2 <= it <= 10
type Microns = Int where 100 <= it <= 3000
type Quarter = Int where 4 <= it <= 16

test "a roomy block with a round hole by its side is lifted, unless the model would break it" (
  radius: HoleRadius,
  wall: Microns,
  quarter: Quarter,
) {
  corners = 4 * quarter
  center = point(F64(radius) + F64(wall) / 1000.0, 30.0)
  hole = List.filled_by(corners, at => {
    center + geometry.heading(360.0 * F64(at) / F64(corners)).scale(F64(radius))
  })

  piece = Piece { ..block(45, 60), holes: [hole] }
  expect can_lift(piece, 20.0) == not breaks.would_break(as_printed(piece), 20.0)
}
