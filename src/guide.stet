// Turns an order into a guide, or says why there can't be one.
import ./fairness { Division }
import ./geometry
import ./layout { Layout }
import ./lifting
import ./order { Length, Order, Tenths, Tier, millimetres }
import ./portions
import ./sharing
import ./slabs { Slab, Volume }
import ./wedges

// Only a guide is ever drawn, and only this module can make one.
pub type Guide { pub readonly order: Order, pub readonly divisions: List<Division> }
  claim fairness.is_fair(@order, @divisions)

  // No tier or digit is left out, and none is served at another height than was ordered.
  claim slabs.match_tiers(@divisions.map(division => division.slab), @order.tiers)

  // There's a serving for each guest, and none over.
  claim @divisions.sum(division => division.layout.servings.size) == @order.guests

  // No guest gets more than the tolerance over another, whichever tiers they're served from.
  claim every mine in fairness.serving_volumes(@divisions) {
    every yours in fairness.serving_volumes(@divisions) {
      (yours - mine) * 1000 <= mine * @order.tolerance_percent.units
    }
  }

  // No guest is handed a serving that's in pieces, or too thin for the baker's own limit.
  claim every division in @divisions {
    every serving in division.layout.servings {
      serving.is_connected() and lifting.can_lift(serving, millimetres(@order.min_thickness))
    }
  }

  // In a tier that was ordered in wedges, every cut starts at the middle, and no guest is left
  // without some of the outer edge.
  claim every division in @divisions {
    if @order.tiers[division.slab.tier].wedges {
      (every cut in division.layout.cuts { cut.segment.from == wedges.middle })
        and every serving in division.layout.servings {
          fairness.has_outer_edge(serving, division.slab)
        }
    }
  }

pub type Refusal =
  | too_few_guests(slab_count: Int)
  | uneven(needed_percent: Tenths)  // with the tolerance that would allow the closest sharing
  | too_small  // the servings are too thin however they're cut
  | too_thin(tier: Int)  // no layout was found for this tier's share
  | thinned_wedges(tier: Int)  // they'd be thick enough without the supports' holes
  | parted_wedge(tier: Int)  // a support's hole would leave a wedge in two pieces
  | uneven_wedges(tier: Int, needed_percent: Tenths)  // the holes take too much from some of them

// The servings that a sharing asks of one slab. Wedges have only one layout, which is quick to make
// and to judge, so they're cut as soon as they're shared out. Any other slab waits for a search.
type Share { slab: Slab, count: Int, wedges: Layout? = none }
  claim if @wedges is some(cut_up) { cut_up.servings.size == @count }

// The ratio of the largest serving to the smallest, and the tier whose own servings differ most.
data Spread { ratio: F64, least_even_tier: Int }

// The slab at this place can't give its share, though it might give a smaller one.
data BadShare { at: Int, reason: Refusal }

// The layouts that searches have found, by the slab's place and its number of servings.
type Found { layouts: Map<(Int, Int), Layout> = Map() }
  claim every key, known in @layouts { known.servings.size == key.1 }

// Misplacing the cuts, and drawing circles with straight edges, change the ratio between two
// servings by less than this.
const placement_error = 10.0 * portions.precision

// No slab has more servings than this, since each has to hold a circle of the least thickness.
fn capacity(slab: Slab, thickness: Length) -> Int {
  (slab.top.area() / slabs.circle_area(thickness)).to_int() else panic("a cake is finite")
}

fn has_room(order: Order, cakes: [Slab]) -> Bool {
  order.guests <= cakes.sum(slab => capacity(slab, order.min_thickness))
}

fn is_within_tolerance(ratio: F64, order: Order) -> Bool {
  ratio * (1.0 + placement_error) <= 1.0 + F64(order.tolerance_percent.units) / 1000.0
}

fn tolerance_for(ratio: F64) -> Tenths {
  percent = (ratio * (1.0 + placement_error) - 1.0) * 100.0
  Tenths.from_float(percent, :up) else panic("no slab is empty")
}

// Fails with a Refusal unless each wedge is one piece that can be lifted.
fn cut_wedges(slab: Slab, count: Int, thickness: F64) -> Layout {
  // No wedge is thicker than its stretch of the edge is long.
  if F64(count) * thickness > geometry.perimeter(slab.top.outer) {
    fail Refusal.too_thin(slab.tier)
  }

  found = wedges.cut(slab.top, count) else fail Refusal.parted_wedge(slab.tier)
  if not found.servings.all(wedge => lifting.can_lift(wedge, thickness)) {
    fail Refusal.too_thin(slab.tier)
  }

  found
}

// Fails with a Refusal if the slab is in wedges, and they can't be served.
fn Share.new(slab: Slab, count: Int, thickness: Length) -> Share {
  claim if succeeds { identical(result.slab, slab) and result.count == count }

  if not slab.wedges { return Share { slab, count } }
  Share { slab, count, wedges: cut_wedges(slab, count, millimetres(thickness)) }
}

// Returns the volumes of the smallest serving and of the largest. They differ only for wedges,
// which can't move to make up for a hole.
fn Share.serving_range(self) -> (F64, F64) {
  if @wedges is some(cut_up) and not @slab.top.holes.is_empty() {
    volumes = cut_up.servings.map(wedge => @slab.volume_of(wedge)).sorted()
    return (F64(volumes[0]), F64(volumes[@count - 1]))
  }

  mean = F64(@slab.volume_of(@slab.top)) / F64(@count)
  (mean, mean)
}

fn Spread.of(shares: [Share]) -> Spread {
  ranges = shares.map(share => share.serving_range())
  var smallest = F64.infinity(), largest = 0.0
  for (low, high) in ranges {
    smallest = min(smallest, low)
    largest = max(largest, high)
  }

  worst = ranges.find_max_by(((low, high)) => high / low) else panic("there's a slab")
  Spread { ratio: largest / smallest, least_even_tier: shares[worst].slab.tier }
}

// Returns the slabs as they'd be if no tier of wedges had supports.
fn without_wedge_supports(order: Order) -> List<Slab> {
  tiers = order.tiers.map(tier => if tier.wedges { Tier { ..tier, supports: [] } } else { tier })
  slabs.of(Order { ..order, tiers })
}

// Returns the reason to give for a slab's bad wedges. The supports are to blame for thin ones that
// would pass without them.
fn blame(order: Order, at: Int, count: Int, reason: Refusal) -> Refusal {
  :too_thin(tier) = reason else return reason
  bare = without_wedge_supports(order)[at]
  _ = Share(bare, count, order.min_thickness) catch Refusal(_) { return reason }
  :thinned_wedges(tier)
}

// Fails with a BadShare for the first slab whose wedges can't be served.
fn shares_for(order: Order, cakes: [Slab], counts: [Int]) -> List<Share> {
  claim if succeeds {
    result.size == cakes.size and every at, share in result {
      identical(share.slab, cakes[at]) and share.count == counts[at]
    }
  }

  var shares = List<Share>()
  for at, slab in cakes {
    share = Share(slab, counts[at], order.min_thickness) catch Refusal(reason) {
      fail BadShare { at, reason: blame(order, at, counts[at], reason) }
    }

    shares.push(share)
  }

  shares
}

// A cake that has no room for its guests is too small, unless wide supports took its wedges' room.
fn why_no_room(order: Order, cakes: [Slab], volumes: [Volume]) -> Refusal {
  if has_room(order, without_wedge_supports(order))
      and sharing.share(volumes, List.filled(cakes.size, order.guests), order.guests)
        is some(counts) {
    _ = shares_for(order, cakes, counts) catch BadShare(bad) {
      if bad.reason is :thinned_wedges(_) { return bad.reason }
    }
  }

  :too_small
}

// The counts alone are too uneven. Holes in wedges may call for still more tolerance than they do,
// so the advice goes by the servings as they'd be cut, or the baker would be refused a second time.
fn why_uneven(order: Order, cakes: [Slab], counts: [Int]) -> Refusal {
  shares = List.filled_by(cakes.size, at => {
    (slab, count) = (cakes[at], counts[at])

    // Wedges that can't be served will never be cut at this count, so they're taken as equal.
    Share(slab, count, order.min_thickness) catch Refusal(_) { Share { slab, count } }
  })

  :uneven(tolerance_for(Spread.of(shares).ratio))
}

// Fails with a BadShare if there's no layout for the share of the slab at this place.
fn search(share: Share, at: Int, thickness: Length, edit found: Found) -> Layout {
  claim if succeeds { result.servings.size == share.count }

  if found.layouts.get((at, share.count)) is some(known) { return known }

  too_thin = BadShare { at, reason: :too_thin(share.slab.tier) }
  if share.count > capacity(share.slab, thickness) { fail too_thin }
  cut_up = layout.find(share.slab.top, share.count, millimetres(thickness)) else fail too_thin
  found.layouts[(at, share.count)] = cut_up
  cut_up
}

// Lays out each slab, for counts that are even enough. It fails with a BadShare if another sharing
// is worth trying, and with a Refusal if the holes make the wedges uneven.
fn lay_out(order: Order, cakes: [Slab], counts: [Int], edit found: Found) -> List<Division> {
  require counts.size == cakes.size
  claim if succeeds { identical(result.map(division => division.slab), cakes) }
  claim if succeeds {
    result.sum(division => division.layout.servings.size) == counts.sum()
  }

  shares = shares_for(order, cakes, counts)
  Spread { ratio, least_even_tier } = Spread.of(shares)
  if not is_within_tolerance(ratio, order) {
    fail Refusal.uneven_wedges(least_even_tier, tolerance_for(ratio))
  }

  var divisions = List<Division>()
  for at, share in shares {
    invariant divisions.sum(division => division.layout.servings.size) == counts[..at].sum()

    cut_up = share.wedges else search(share, at, order.min_thickness, edit found)
    divisions.push(Division { slab: share.slab, layout: cut_up })
  }

  divisions
}

// Shares out the servings and lays out each slab. If a slab can't give its share, the others take
// more, for as long as the tolerance allows. After that, the baker is told of the first fault.
fn divide(order: Order, cakes: [Slab]) -> List<Division> {
  claim if succeeds { identical(result.map(division => division.slab), cakes) }
  claim if succeeds {
    result.sum(division => division.layout.servings.size) == order.guests
  }

  volumes = cakes.map(slab => slab.volume_of(slab.top))
  if order.guests < cakes.size { fail Refusal.too_few_guests(cakes.size) }
  if not has_room(order, cakes) { fail why_no_room(order, cakes, volumes) }

  var limits: List<Int> = List.filled(cakes.size, order.guests)
  var found = Found {}, first_fault: Refusal? = none
  while sharing.share(volumes, limits, order.guests) is some(counts) {
    if not is_within_tolerance(sharing.ratio(volumes, counts), order) {
      fail first_fault else why_uneven(order, cakes, counts)
    }

    return lay_out(order, cakes, counts, edit found) catch BadShare { at, reason } {
      first_fault = first_fault else reason
      limits[at] = counts[at] - 1
      continue
    }
  }

  fail first_fault else panic("only a fault lowers a limit")
}

pub fn Guide.new(order: Order) -> Guide {
  claim if succeeds { identical(result.order, order) }

  divisions = divide(order, slabs.of(order))
  if not fairness.is_fair(order, divisions) { panic("the layout that was found isn't fair") }
  Guide { order, divisions }
}

// Returns the volumes of the smallest serving and of the largest.
pub fn Guide.volume_range(self) -> (Volume, Volume) {
  volumes = fairness.serving_volumes(@divisions)
  (volumes.min() else panic("there's a guest"), volumes.max() else panic("there's a guest"))
}

// Returns one tier's slabs, from left to right.
pub fn Guide.tier(self, tier: Int) -> List<Division> {
  @divisions.filter(division => division.slab.tier == tier)
}

pub fn Guide.servings_in(self, tier: Int) -> Int {
  @divisions.sum(each => if each.slab.tier == tier { each.layout.servings.size } else { 0 })
}
