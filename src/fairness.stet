// The promises that a guide makes. They're checked on the servings that come out of the cuts, so
// nothing here depends on how those were found.
import ./geometry { hair }
import ./knife
import ./layout { Layout }
import ./lifting
import ./order { Order, Tolerance, millimetres }
import ./piece { Piece }
import ./slabs { MisplacedSupport, Slab, Volume }
import ./wedges

// A slab, and how it's cut.
pub data Division { slab: Slab, layout: Layout }

// Rounding may make a slab's servings add up to this share more or less than the slab.
const rounding = 0.000_000_001

pub fn serving_volumes(divisions: [Division]) -> List<Volume> {
  divisions.flat_map(each => each.layout.servings.map(serving => each.slab.volume_of(serving)))
}

pub fn are_even(volumes: [Volume], tolerance: Tolerance) -> Bool {
  // Whichever two guests compare plates, neither has more than the tolerance over the other. A
  // tolerance's units are tenths of a percent.
  claim result == every mine in volumes {
    every yours in volumes { (yours - mine) * 1000 <= mine * tolerance.units }
  }

  smallest = volumes.min() else return true
  largest = volumes.max() else return true
  i128(largest) * 1000 <= i128(smallest) * (1000 + tolerance.units)
}

// Whether the servings add up to the slab, and each is one piece that can be lifted.
pub fn Division.is_sound(self, thickness: F64) -> Bool {
  whole = @slab.top.area()
  @layout.servings.sum(serving => serving.area()).is_near(whole, whole * rounding)
    and @layout.servings.all(serving => {
      serving.is_connected() and lifting.can_lift(serving, thickness)
    })
}

// Whether the divisions are of the order's own slabs: all of them, in order, and no others.
pub fn is_cake_ordered(order: Order, divisions: [Division]) -> Bool {
  ordered = slabs.of(order) catch MisplacedSupport(_) { return false }
  divisions.map(division => division.slab) == ordered
}

// Whether making the layout's cuts on the slab, in order, gives exactly the layout's servings.
pub fn Division.is_cut_as_shown(self) -> Bool {
  if @slab.wedges {
    not @layout.servings.is_empty() and wedges.cut(@slab.top, @layout.servings.size) == @layout
  } else {
    knife.make_cuts(@slab.top, @layout.cuts) == @layout.servings
  }
}

// Whether one of the serving's sides runs along the slab's outer edge. A corner isn't enough.
pub fn has_outer_edge(serving: Piece, slab: Slab) -> Bool {
  geometry.edges(serving.outer).any(side => {
    side.length() > hair and geometry.distance_to_ring(slab.top.outer, side.middle()) < hair
  })
}

// Whether there's a cut from the middle for each of several servings, and each has some outer edge.
pub fn Division.is_in_wedges(self) -> Bool {
  count = @layout.servings.size
  @layout.cuts.size == (if count == 1 { 0 } else { count })
    and @layout.cuts.all(cut => cut.segment.from == wedges.middle)
    and @layout.servings.all(serving => has_outer_edge(serving, @slab))
}

pub fn serves_everyone(order: Order, divisions: [Division]) -> Bool {
  volumes = serving_volumes(divisions)
  volumes.size == order.guests
    and are_even(volumes, order.tolerance_percent)
    and divisions.all(division => division.is_sound(millimetres(order.min_thickness)))
}

pub fn is_fair(order: Order, divisions: [Division]) -> Bool {
  is_cake_ordered(order, divisions)
    and divisions.all(division => division.is_cut_as_shown())
    and divisions.all(division => not division.slab.wedges or division.is_in_wedges())
    and serves_everyone(order, divisions)
}
