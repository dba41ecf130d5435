// Whether a serving is thick enough to lift. It needs a core as wide as the least thickness, and no
// weak neck.
//
// A neck is a narrow place with cake on each side. It lies in the outline, or straight across a
// hole, or along a tear from hole to hole, which `walls` finds. The less that hangs by a neck, the
// narrower it may be, so there are three limits on its width.
import ./geometry { Bounds, Point, point }
import ./knife { Line }
import ./piece { Piece }
import ./walls

// Only a tip, with up to this share of the serving, may hang by less than the least thickness.
pub const tip_area_share = 0.1

// A tip with over this share of the serving is a flap, whose neck has to be at least this share of
// the least thickness.
const flap_area_share = 0.05
const flap_neck_share = 0.25

// Only a crumb, with up to this share of the serving, may hang by a thread. That's a neck of under
// this share of the least thickness.
const crumb_area_share = 0.003
const thread_neck_share = 0.1

// The search for a core may miss one that has less than this much room to spare, in millimetres.
const core_precision = 0.05

// A square of the search for a core. Nothing in it lies deeper than `bound`.
data Cell { center: Point, half_side: F64, depth: F64, bound: F64 }

fn Cell.new(piece: Piece, center: Point, half_side: F64) -> Cell {
  depth = piece.depth_at(center)
  Cell { center, half_side, depth, bound: depth + half_side * F64(2).sqrt() }
}

fn is_more_promising(a: Cell, b: Cell) -> Bool { a.bound > b.bound }

// Returns the center of a circle of this diameter that's all cake.
pub fn find_core(piece: Piece, diameter: F64) -> Point? {
  claim if result is some(center) { piece.depth_at(center) >= diameter / 2.0 }

  radius = diameter / 2.0
  middle = geometry.centroid(piece.outer)
  if piece.depth_at(middle) >= radius { return middle }

  bounds = Bounds.of(piece.outer)
  var cells = Heap<Cell>()
  whole = Cell(piece, bounds.center(), max(bounds.extent().x, bounds.extent().y) / 2.0)
  cells.push(whole, is_more_promising)
  while cells.pop(is_more_promising) is some(cell) {
    if piece.depth_at(cell.center) >= radius { return cell.center }
    if cell.bound < radius + core_precision { return none }
    half_side = cell.half_side / 2.0
    for (x, y) in [(-1.0, -1.0), (1.0, -1.0), (-1.0, 1.0), (1.0, 1.0)] {
      quarter = Cell(piece, cell.center + point(x, y).scale(half_side), half_side)
      cells.push(quarter, is_more_promising)
    }
  }

  none
}

// Looks for a gap narrower than `thickness` between an inward corner and another edge, with more
// area than `tip` on each side. A convex ring has none.
pub fn has_neck_in_outline(ring: [Point], thickness: F64, tip: F64) -> Bool {
  whole = geometry.area(ring)
  for at, corner in ring {
    previous = ring[(at + ring.size - 1) % ring.size]
    next = ring[(at + 1) % ring.size]
    if (corner - previous).cross(next - corner) > geometry.hair { continue }

    // `passed` is the area between the corner and the edges so far. It's negative across a notch,
    // where the gap is air and not cake.
    var passed = 0.0
    for step in 1..ring.size - 1 {
      edge = geometry.edge(ring, (at + step) % ring.size)
      gap = edge.nearest_to(corner) - corner
      one_side = passed + (edge.from - corner).cross(gap) / 2.0
      if gap.length() < thickness and tip < one_side < whole - tip { return true }
      passed += (edge.from - corner).cross(edge.to - corner) / 2.0
    }
  }

  false
}

// Looks for a straight neck that's made of the walls on two sides of a hole.
fn has_neck_across_hole(piece: Piece, thickness: F64, tip: F64) -> Bool {
  if piece.holes.is_empty() { return false }
  perimeter = piece.perimeter()
  for hole in piece.holes {
    for degrees in 0..180 by 15 {
      line = Line.through(geometry.centroid(hole), geometry.heading(F64(degrees)))
      for chord_index in 0..(knife.chord_count(piece, line) else continue) {
        parts = knife.split(piece, line, chord_index) else continue

        // A break adds its length in cake to the perimeter of each side.
        walls = (parts.left.perimeter() + parts.right.perimeter() - perimeter) / 2.0
        if walls < thickness and min(parts.left.area(), parts.right.area()) > tip { return true }
      }
    }
  }

  false
}

// Looks for a bit that's joined on in theory, and would fall off on a plate.
fn hangs_by_thread(piece: Piece, thread: F64) -> Bool {
  crumb = crumb_area_share * piece.area()
  has_neck_in_outline(piece.outer, thread, crumb) or walls.can_crumble(piece, thread, crumb)
}

// Looks for a neck that's narrower than `width`, with over this share of the piece on each side.
fn has_neck_anywhere(piece: Piece, width: F64, share: F64) -> Bool {
  tip = share * piece.area()
  has_neck_in_outline(piece.outer, width, tip)
    or has_neck_across_hole(piece, width, tip)
    or walls.can_tear(piece, width, tip)
}

pub fn can_lift(piece: Piece, thickness: F64) -> Bool {
  find_core(piece, thickness) is not none
    and not has_neck_anywhere(piece, thickness, tip_area_share)
    and not has_neck_anywhere(piece, flap_neck_share * thickness, flap_area_share)
    and not hangs_by_thread(piece, thread_neck_share * thickness)
}
