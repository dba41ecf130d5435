// Draws orders at random. Each has to give a guide that keeps its promises, or be refused for a
// reason that holds up when it's worked out again here.
import math { pi }
import ./guide { Guide, Refusal }
import ./order { Hundredths, Order, Outline, Support, Tenths, Tier, Tolerance }
import ./printing
import ./promises { in_millimetres }
import ./report
import ./samples { Shape, outline }
import ./slabs { MisplacedSupport }
import ./tiling { Paper }

// A sharing needs this much to spare, as NOTES.md says.
const spare = 0.000_1

// Whether the guests can be shared out with no serving more than `ratio` times another. The
// smallest serving is some slab's volume over a whole number, so this tries each of those.
fn can_share(volumes: [F64], guests: Int, ratio: F64) -> Bool {
  for volume in volumes {
    for count in 1..=guests {
      smallest = volume / F64(count)
      fewest = volumes.map(each => (each / smallest / ratio - 1e-9).ceil())
      most = volumes.map(each => (each / smallest + 1e-9).floor())
      if fewest.sum() <= F64(guests) <= most.sum()
          and List.filled_by(volumes.size, at => fewest[at] <= most[at]).all(fits => fits) {
        return true
      }
    }
  }

  false
}

// Returns the least tolerance, in whole tenths of a percent, at which the guests can be shared out.
fn least_tolerance(volumes: [F64], guests: Int) -> Int {
  var low = 0, high = 1_000_000_000
  while low + 1 < high {
    middle = (low + high) / 2
    if can_share(volumes, guests, (1.0 + F64(middle) / 1000.0) / (1.0 + spare)) {
      high = middle
    } else {
      low = middle
    }
  }

  high
}

// Returns about how wide the cake is where it's narrow. A digit is about 0.7 as wide as it's long.
fn stroke_width(shape: Outline) -> F64 {
  match shape {
    :round(round) => in_millimetres(round.diameter) / 2.0
    :heart(heart) => in_millimetres(min(heart.length, heart.width else heart.length)) / 2.0
    :numeral(numeral) => {
      by_width = numeral.width.map(width => in_millimetres(width) / 0.7) else F64.infinity()
      min(in_millimetres(numeral.length), by_width) / 5.0
    }
  }
}

fn has_room_for_supports(order: Order) -> Bool {
  _ = slabs.of(order) catch MisplacedSupport(_) { return false }
  true
}

// A short or a squat digit may have no way at all to be cut in three or four equal servings.
fn is_squat(shape: Outline, thickness: F64) -> Bool {
  :numeral(numeral) = shape else return false
  length = in_millimetres(numeral.length)
  length < 8.5 * thickness
    or (numeral.width is some(width) and in_millimetres(width) > 1.5 * length)
}

// Whether this is an ordinary tier, which the search has no excuse to refuse. With no supports and
// a thickness of 2 cm, that's servings of 12 cm² or more, from a digit that's at least 17 cm long.
fn is_roomy(order: Order, tier: Tier, serving_volume: F64) -> Bool {
  thickness = in_millimetres(order.min_thickness)
  hole = tier.supports.map(support => support.diameter).max().map(it => in_millimetres(it)) else 0.0
  padded =
    tier.supports.map(each => Support { ..each, diameter: each.diameter + order.min_thickness })
  serving_volume / in_millimetres(tier.height) >= 3.0 * (thickness + hole).powi(2)
    and stroke_width(tier.outline) - hole >= 1.6 * thickness
    and not is_squat(tier.outline, thickness)
    and has_room_for_supports(Order { ..order, tiers: [Tier { ..tier, supports: padded }] })
}

// Whether a circle of the least thickness fits, with some to spare, in each wedge of a tier once
// its holes are filled.
fn has_roomy_wedges(order: Order, tier: Tier, serving_volume: F64) -> Bool {
  :round(round) = tier.outline else panic("only a round tier has wedges")
  radius = in_millimetres(round.diameter) / 2.0
  half_angle = serving_volume / in_millimetres(tier.height) / (radius * radius)
  sine = min(half_angle, pi / 2.0).sin()
  2.0 * radius * sine / (1.0 + sine) > in_millimetres(order.min_thickness) + 0.2
}

fn has_pierced_wedges(tier: Tier) -> Bool { tier.wedges and not tier.supports.is_empty() }

// The baker takes the advice. If that gives a guide, its servings do need that much tolerance.
fn check_advice(order: Order, needed: Tenths) {
  expect needed > order.tolerance_percent
  tolerance_percent = Tolerance.of(needed) else return
  relaxed = Order { ..order, tolerance_percent }
  check(relaxed)
  (smallest, largest) = Guide(relaxed).volume_range() catch Refusal(_) { return }
  expect F64(largest) / F64(smallest) * (1.0 + 2.0 * spare) > 1.0 + F64(needed.units - 1) / 1000.0
}

fn check_refusal(order: Order, reason: Refusal) {
  cakes = slabs.of(order)
  volumes = cakes.map(slab => slab.top.area() * slab.height)
  expect (reason is :too_few_guests(_)) == (order.guests < cakes.size)
  match reason {
    :too_few_guests(count) => expect count == cakes.size
    :too_small => {
      circle = pi * in_millimetres(order.min_thickness).powi(2) / 4.0
      expect F64(order.guests) > cakes.sum(slab => (slab.top.area() / circle).floor())
    }
    :uneven(needed) => {
      // Holes in wedges may call for more than the sharing does.
      least = least_tolerance(volumes, order.guests)
      expect needed.units == least
        or (needed.units > least and order.tiers.any(tier => has_pierced_wedges(tier)))
      check_advice(order, needed)
    }
    :too_thin(tier) => {
      spread = F64(least_tolerance(volumes, order.guests)) / 1000.0
      smallest_serving = volumes.sum() / F64(order.guests) / (1.0 + spread)
      if order.tiers[tier].wedges {
        expect not has_roomy_wedges(order, order.tiers[tier], smallest_serving)
      } else {
        expect not is_roomy(order, order.tiers[tier], smallest_serving)
      }
    }
    :thinned_wedges(tier) | :parted_wedge(tier) => expect has_pierced_wedges(order.tiers[tier])
    :uneven_wedges(tier, needed) => {
      expect has_pierced_wedges(order.tiers[tier])
      check_advice(order, needed)
    }
  }
}

fn check(order: Order) {
  promises.check(order) catch Refusal(reason) { check_refusal(order, reason) }
}

type Across = Hundredths where 10 <= it <= 50
type Height = Hundredths where 3 <= it <= 15
type Thickness = Hundredths where 0.5 <= it <= 4
type Party = Int where 1 <= it <= 48

// A support's place is a percentage of the tier's length, so that it often lands on the cake.
type Place = Int where -45 <= it <= 45
type Diameter = Hundredths where 0.5 <= it <= 4
type SketchedSupports = List<(Place, Place, Diameter)> where it.size <= 6

data Sketch {
  shape: Shape,
  length: Across,
  width: Across?,
  height: Height,
  supports: SketchedSupports,
}

type Sketches = List<Sketch> where it.size <= 3

// Keeps those of the sketch's supports that stand in the cake.
fn Sketch.tier(self, guests: Party, min_thickness: Thickness) -> Tier {
  var tier = Tier { outline: outline(@shape, @length, @width), height: @height }
  for (x, y, diameter) in @supports {
    tier.supports.push(Support {
      x: Hundredths.units(x * @length.units / 100),
      y: Hundredths.units(y * @length.units / 100),
      diameter,
    })

    if not has_room_for_supports(Order { guests, tiers: [tier], min_thickness }) {
      _ = tier.supports.pop()
    }
  }

  tier
}

test "a cake of one tier gets a fair guide, or a fair refusal" (
  sketch: Sketch,
  guests: Party,
  tolerance_percent: Tolerance,
  min_thickness: Thickness,
) {
  set_time_limit(120s)
  check(Order {
    guests,
    tiers: [sketch.tier(guests, min_thickness)],
    tolerance_percent,
    min_thickness,
  })
}

test "a cake of several tiers gets a fair guide, or a fair refusal" (
  top: Sketch,
  others: Sketches,
  guests: Party,
  tolerance_percent: Tolerance,
  min_thickness: Thickness,
) {
  set_time_limit(120s)
  tiers =
    [top.tier(guests, min_thickness)] + others.map(sketch => sketch.tier(guests, min_thickness))
  check(Order { guests, tiers, tolerance_percent, min_thickness })
}

// Makes the sketch round, whatever its shape.
fn Sketch.wedge_tier(self, guests: Party, min_thickness: Thickness) -> Tier {
  Tier { ..Sketch { ..self, shape: 11 }.tier(guests, min_thickness), wedges: true }
}

test "a cake with wedges gets a fair guide, or a fair refusal" (
  top: Sketch,
  below: (Sketch, Bool)?,
  guests: Party,
  tolerance_percent: Tolerance,
  min_thickness: Thickness,
) {
  set_time_limit(120s)
  var tiers: List<Tier> = [top.wedge_tier(guests, min_thickness)]
  match below {
    some((sketch, true)) => tiers.push(sketch.wedge_tier(guests, min_thickness))
    some((sketch, false)) => tiers.push(sketch.tier(guests, min_thickness))
    none => {}
  }

  check(Order { guests, tiers, tolerance_percent, min_thickness })
}

fn gets_guide(order: Order) -> Bool {
  _ = Guide(order) catch Refusal(_) { return false }
  true
}

// The baker reads the refusal, and then tries the same cake without its supports.
fn check_blame(order: Order) {
  _ = Guide(order) catch Refusal(reason) {
    message = report.refusal(reason, order)
    if message.contains("too thin") or message.contains("no room") {
      bare = Order { ..order, tiers: order.tiers.map(tier => Tier { ..tier, supports: [] }) }
      expect message.contains("supports") == gets_guide(bare)
    }

    return
  }
}

test "thin wedges are blamed on the supports just if they'd pass without them" (
  sketch: Sketch,
  min_thickness: Thickness,
) {
  set_time_limit(120s)
  for guests in 1..=48 {
    check_blame(Order { guests, tiers: [sketch.wedge_tier(guests, min_thickness)], min_thickness })
  }
}

test "a guide's sheets are its template and its card, on any paper" (
  top: Sketch,
  others: Sketches,
  guests: Party,
  min_thickness: Thickness,
  paper: Paper,
) {
  set_time_limit(480s)
  tiers =
    [top.tier(guests, min_thickness)] + others.map(sketch => sketch.tier(guests, min_thickness))

  // The widest tolerance leaves the fewest orders with no guide to print.
  order = Order { guests, tiers, tolerance_percent: 100, min_thickness }
  printing.check(Guide(order), paper) catch Refusal(reason) { check_refusal(order, reason) }
}

type Wedges = Int where 1 <= it <= 150
type Hub = Hundredths where 0.1 <= it <= 8

// The widest tolerance and the least thickness leave the fewest orders with no guide to look at.
test "each support among wedges can be seen, on the template, the card and the sheets" (
  sketch: Sketch,
  hub: Hub,
  guests: Wedges,
  paper: Paper,
) {
  set_time_limit(120s)
  var tier = sketch.wedge_tier(1, 0.5)
  tier.supports.retain(each => each.center().length() > in_millimetres(hub + each.diameter))
  tier.supports.push(Support { x: 0, y: 0, diameter: hub })
  order = Order { guests, tiers: [tier], tolerance_percent: 100, min_thickness: 0.1 }
  guide = Guide(order) catch Refusal(_) { return }
  promises.check_crosses_and_numbers(guide)
  printing.check(guide, paper)
}
