// The cake as the knife meets it: each tier on its own, with its supports pulled out.
import math { pi }
import ./geometry { Point }
import ./order { Length, Order, Support, Tier, millimetres }
import ./outlines
import ./piece { Piece }

// In picolitres, so that even the smallest serving loses nothing that matters to rounding. The
// limit is a ten-metre cube.
pub type Volume = Int where 0 <= it <= 1_000_000_000_000_000_000

// One cake that's cut by itself: a tier, or one digit of a tier. Tiers are counted from 0.
pub data Slab { tier: Int, top: Piece, height: F64, wedges: Bool = false }

// A support that isn't wholly in the cake, or that overlaps another. Both are counted from 0.
pub data MisplacedSupport { tier: Int, support: Int }

// Drawing a circle with straight edges moves no more than this share of a serving.
const drawing_error = 0.000_01

pub fn circle_area(diameter: Length) -> F64 { pi * millimetres(diameter).powi(2) / 4.0 }

// Returns the area by which a tier's circles may be off. Its servings are smallest if it feeds all
// of the guests, and none that's under the least thickness is served.
fn leeway_for(tier: Tier, order: Order) -> F64 {
  area = outlines.cakes(tier.outline).sum(cake => cake.area())
    - tier.supports.sum(support => circle_area(support.diameter))
  drawing_error * max(area / F64(order.guests), circle_area(order.min_thickness))
}

pub fn millilitres(volume: Volume) -> F64 { F64(volume) / 1e9 }

// Returns the volume of a part of this slab.
pub fn Slab.volume_of(self, part: Piece) -> Volume {
  picolitres = (part.area() * @height * 1e6).round().to_int() else panic("a cake is finite")
  Volume.of(picolitres) else panic("a part is no larger than the largest cake")
}

// A circle's straight edges cut inside it. If a hole only just reaches the middle of a tier, that
// would leave specks of the wedges' tips on its far side. So it's turned to put a corner there.
fn draw_hole(support: Support, leeway: F64, has_wedges: Bool) -> List<Point> {
  (center, radius) = (support.center(), millimetres(support.diameter) / 2.0)
  hole = geometry.circle(center, radius, leeway)
  if not has_wedges or not center.length().is_near(radius, 0.02 * radius) { return hole }

  (from, to) = ((hole[0] - center).normalize_or_zero(), center.scale(-1.0).normalize_or_zero())
  turn = geometry.point(from.dot(to), from.cross(to))
  hole.map(corner => center + (corner - center).rotate(turn))
}

// Makes the support's hole in the cake that it stands in. Returns false if there's no room for it.
fn pull_out(support: Support, leeway: F64, has_wedges: Bool, edit cakes: [Piece]) -> Bool {
  center = support.center()
  hole = draw_hole(support, leeway, has_wedges)
  reach = (hole[0] - center).length()
  at = cakes.find_where(cake => cake.depth_at(center) > reach) else return false
  cakes[at].holes.push(hole)
  true
}

// Whether each slab is as high as its tier and has wedges just if that does, and each tier has one
// slab, or one for each digit.
pub spec fn match_tiers(slabs: [Slab], tiers: [Tier]) -> Bool {
  (every slab in slabs {
    0 <= slab.tier < tiers.size
      and identical(slab.height, millimetres(tiers[slab.tier].height))
      and slab.wedges == tiers[slab.tier].wedges
  })
    and every index, tier in tiers {
      slabs.count(slab => slab.tier == index) == outlines.cake_count(tier.outline)
    }
}

// Returns the order's slabs, from the top tier down and from left to right.
pub fn of(order: Order) -> List<Slab> {
  claim if succeeds { match_tiers(result, order.tiers) }

  var slabs = List<Slab>()
  for index, tier in order.tiers {
    leeway = leeway_for(tier, order)
    var cakes = outlines.cakes(tier.outline, leeway)
    for at, support in tier.supports {
      if not pull_out(support, leeway, tier.wedges, edit cakes) {
        fail MisplacedSupport { tier: index, support: at }
      }
    }

    slabs.append(cakes.map(top => Slab {
      tier: index,
      top,
      height: millimetres(tier.height),
      wedges: tier.wedges,
    }))
  }

  slabs
}
