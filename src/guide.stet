// Turns an order into a guide, or says why there can't be one.
import ./fairness { Division }
import ./geometry
import ./layout { Layout }
import ./lifting
import ./order { Length, Order, Tenths, Tier, millimetres }
import ./portions
import ./sharing
import ./slabs { Slab, Volume }
import ./wedges

// Only a guide is ever drawn, and only this module can make one.
pub type Guide { pub readonly order: Order, pub readonly divisions: List<Division> }
  claim fairness.is_fair(@order, @divisions)

  // No tier or digit is left out, and none is served at another height than was ordered.
  claim slabs.match_tiers(@divisions.map(division => division.slab), @order.tiers)

  // There's a serving for each guest, and none over.
  claim @divisions.sum(division => division.layout.servings.size) == @order.guests

  // No guest gets more than the tolerance over another, whichever tiers they're served from.
  claim every mine in fairness.serving_volumes(@divisions) {
    every yours in fairness.serving_volumes(@divisions) {
      (yours - mine) * 1000 <= mine * @order.tolerance_percent.units
    }
  }

  // No guest is handed a serving that's in pieces, or too thin for the baker's own limit.
  claim every division in @divisions {
    every serving in division.layout.servings {
      serving.is_connected() and lifting.can_lift(serving, millimetres(@order.min_thickness))
    }
  }

  // In a tier that was ordered in wedges, every cut starts at the middle, and no guest is left
  // without some of the outer edge.
  claim every division in @divisions {
    if @order.tiers[division.slab.tier].wedges {
      (every cut in division.layout.cuts { cut.segment.from == wedges.middle })
        and every serving in division.layout.servings {
          fairness.has_outer_edge(serving, division.slab)
        }
    }
  }

pub type Refusal =
  | too_few_guests(slab_count: Int)
  | uneven(needed_percent: Tenths)  // with the tolerance that would allow the closest sharing
  | too_small  // the servings are too thin however they're cut
  | too_thin(tier: Int)  // no layout was found for this tier's share
  | thinned_wedges(tier: Int)  // they'd be thick enough without the supports' holes
  | parted_wedge(tier: Int)  // a support's hole would leave a wedge in two pieces
  | uneven_wedges(tier: Int, needed_percent: Tenths)  // the holes take too much from some of them

// Misplacing the cuts, and drawing circles with straight edges, change the ratio between two
// servings by less than this.
const placement_error = 10.0 * portions.precision

// No slab has more servings than this, since each has to hold a circle of the least thickness.
fn capacity(slab: Slab, thickness: Length) -> Int {
  (slab.top.area() / slabs.circle_area(thickness)).to_int() else panic("a cake is finite")
}

fn has_room(order: Order, cakes: [Slab]) -> Bool {
  order.guests <= cakes.sum(slab => capacity(slab, order.min_thickness))
}

fn is_within_tolerance(ratio: F64, order: Order) -> Bool {
  ratio * (1.0 + placement_error) <= 1.0 + F64(order.tolerance_percent.units) / 1000.0
}

fn tolerance_for(ratio: F64) -> Tenths {
  percent = (ratio * (1.0 + placement_error) - 1.0) * 100.0
  Tenths.from_float(percent, :up) else panic("no slab is empty")
}

// Fails with a Refusal unless each wedge is one piece that can be lifted.
fn cut_wedges(slab: Slab, count: Int, thickness: F64) -> Layout {
  // No wedge is thicker than its stretch of the edge is long.
  if F64(count) * thickness > geometry.perimeter(slab.top.outer) {
    fail Refusal.too_thin(slab.tier)
  }

  found = wedges.cut(slab.top, count) else fail Refusal.parted_wedge(slab.tier)
  if not found.servings.all(wedge => lifting.can_lift(wedge, thickness)) {
    fail Refusal.too_thin(slab.tier)
  }

  found
}

// Returns the volumes of the slab's smallest serving and of its largest. They differ only for
// wedges, which can't move to make up for a hole.
fn serving_range(slab: Slab, count: Int, thickness: F64) -> (F64, F64) {
  mean = F64(slab.volume_of(slab.top)) / F64(count)
  if not slab.wedges or slab.top.holes.is_empty() { return (mean, mean) }
  found = cut_wedges(slab, count, thickness) catch Refusal(_) { return (mean, mean) }
  volumes = found.servings.map(wedge => slab.volume_of(wedge)).sorted()
  (F64(volumes[0]), F64(volumes[count - 1]))
}

// Returns the ratio of the largest serving to the smallest, as they'd be cut, and the tier whose
// own servings differ most.
fn spread(cakes: [Slab], counts: [Int], thickness: F64) -> (F64, Int) {
  ranges = List.filled_by(cakes.size, at => serving_range(cakes[at], counts[at], thickness))
  var smallest = F64.infinity(), largest = 0.0
  for (low, high) in ranges {
    smallest = min(smallest, low)
    largest = max(largest, high)
  }

  worst = ranges.find_max_by(((low, high)) => high / low) else panic("there's a slab")
  (largest / smallest, cakes[worst].tier)
}

fn wedge_fault(slab: Slab, count: Int, thickness: F64) -> Refusal? {
  _ = cut_wedges(slab, count, thickness) catch Refusal(reason) { return reason }
  none
}

// Returns the slabs as they'd be if no tier of wedges had supports.
fn with_whole_wedges(order: Order) -> List<Slab> {
  tiers = order.tiers.map(tier => if tier.wedges { Tier { ..tier, supports: [] } } else { tier })
  slabs.of(Order { ..order, tiers })
}

// Returns the first slab whose wedges can't be served, and why.
fn find_bad_wedges(order: Order, cakes: [Slab], counts: [Int]) -> (Int, Refusal)? {
  thickness = millimetres(order.min_thickness)
  for at, slab in cakes {
    if not slab.wedges { continue }
    fault = wedge_fault(slab, counts[at], thickness) else continue
    are_holes_to_blame = fault is :too_thin(_)
      and wedge_fault(with_whole_wedges(order)[at], counts[at], thickness) is none
    return (at, if are_holes_to_blame { :thinned_wedges(slab.tier) } else { fault })
  }

  none
}

// A cake that has no room for its guests is too small, unless wide supports took its wedges' room.
fn why_no_room(order: Order, cakes: [Slab], volumes: [Volume]) -> Refusal {
  if has_room(order, with_whole_wedges(order))
      and sharing.share(volumes, List.filled(cakes.size, order.guests), order.guests)
        is some(counts)
      and find_bad_wedges(order, cakes, counts) is some((_, :thinned_wedges(tier))) {
    return :thinned_wedges(tier)
  }

  :too_small
}

// Shares out the servings and lays out each slab. If a slab's share comes out too thin, or with a
// parted wedge, the others take more, for as long as the tolerance allows.
fn divide(order: Order, cakes: [Slab]) -> List<Division> {
  claim if succeeds { identical(result.map(division => division.slab), cakes) }
  claim if succeeds {
    result.sum(division => division.layout.servings.size) == order.guests
  }

  thickness = millimetres(order.min_thickness)
  volumes = cakes.map(slab => slab.volume_of(slab.top))
  if order.guests < cakes.size { fail Refusal.too_few_guests(cakes.size) }
  if not has_room(order, cakes) { fail why_no_room(order, cakes, volumes) }

  var limits: List<Int> = List.filled(cakes.size, order.guests)
  var layouts = Map<(Int, Int), Layout>(), first_fault: Refusal? = none
  while sharing.share(volumes, limits, order.guests) is some(counts) {
    invariant every key, known in layouts { known.servings.size == key.1 }

    (ratio, least_even_tier) = spread(cakes, counts, thickness)
    if not is_within_tolerance(sharing.ratio(volumes, counts), order) {
      if first_fault is none { fail Refusal.uneven(tolerance_for(ratio)) }
      break
    }

    // Wedges are quick to judge, so that comes before any search.
    if find_bad_wedges(order, cakes, counts) is some((at, fault)) {
      first_fault = first_fault else fault
      limits[at] = counts[at] - 1
      continue
    }

    if not is_within_tolerance(ratio, order) {
      fail Refusal.uneven_wedges(least_even_tier, tolerance_for(ratio))
    }

    var divisions = List<Division>()
    for at, slab in cakes {
      invariant identical(divisions.map(division => division.slab), cakes[..at])
      invariant divisions.sum(division => division.layout.servings.size) == counts[..at].sum()

      found = if counts[at] > capacity(slab, order.min_thickness) {
        none
      } else if slab.wedges {
        wedges.cut(slab.top, counts[at])
      } else {
        layouts.get((at, counts[at])) else layout.find(slab.top, counts[at], thickness)
      }

      if found is some(cut_up) {
        divisions.push(Division { slab, layout: cut_up })
        layouts[(at, counts[at])] = cut_up
      } else {
        first_fault = first_fault else Refusal.too_thin(slab.tier)
        limits[at] = counts[at] - 1
        break
      }
    }

    if divisions.size == cakes.size { return divisions }
  }

  fail first_fault else panic("only a fault lowers a limit")
}

pub fn Guide.new(order: Order) -> Guide {
  claim if succeeds { identical(result.order, order) }

  divisions = divide(order, slabs.of(order))
  if not fairness.is_fair(order, divisions) { panic("the layout that was found isn't fair") }
  Guide { order, divisions }
}

// Returns the volumes of the smallest serving and of the largest.
pub fn Guide.volume_range(self) -> (Volume, Volume) {
  volumes = fairness.serving_volumes(@divisions)
  (volumes.min() else panic("there's a guest"), volumes.max() else panic("there's a guest"))
}

// Returns one tier's slabs, from left to right.
pub fn Guide.tier(self, tier: Int) -> List<Division> {
  @divisions.filter(division => division.slab.tier == tier)
}

pub fn Guide.servings_in(self, tier: Int) -> Int {
  @divisions.sum(each => if each.slab.tier == tier { each.layout.servings.size } else { 0 })
}
