import math { pi }
import ./samples { numeral_tier, round_tier, wedge_tier }

fn counts(order: Order) -> List<Int> {
  Guide(order).divisions.map(division => division.layout.servings.size)
}

test "tiers share the servings by volume, and not by area" {
  expect counts(Order { guests: 25, tiers: [round_tier(15, 10), round_tier(30, 10)] }) == [5, 20]
  expect counts(Order { guests: 24, tiers: [round_tier(15, 10), round_tier(30, 5)] }) == [8, 16]
}

test "each serving of a round cake is its share of the whole circle" {
  [division] =
    Guide(Order { guests: 60, tiers: [round_tier(30, 7)] }).divisions else panic("there's one slab")
  share = pi * 150.0 * 150.0 / 60.0
  expect division.layout.servings.all(serving => serving.area().is_near(share, 0.000_1 * share))
}

test "each digit is cut by itself" {
  guide = Guide(Order { guests: 24, tiers: [numeral_tier("69", 30)] })
  expect guide.tier(0).map(division => division.layout.servings.size) == [12, 12]
  expect guide.servings_in(0) == 24
}

test "every slab needs a guest" {
  expect Guide(Order {
    guests: 2,
    tiers: [round_tier(15, 5), numeral_tier("15", 30)],
  }) fails Refusal.too_few_guests(3)
}

test "a refusal for uneven servings names a tolerance that works" {
  twins = Order { guests: 9, tiers: [round_tier(20, 5), round_tier(20, 5)] }
  expect Guide(twins) fails Refusal.uneven(25.1)
  expect Guide(Order { ..twins, tolerance_percent: 25 }) fails Refusal.uneven(25.1)
  expect counts(Order { ..twins, tolerance_percent: 25.1 }) == [5, 4]
}

test "too many guests are refused" {
  small = Order { guests: 22, tiers: [round_tier(10, 5)] }
  expect Guide(small) fails Refusal.too_thin(0)
  expect Guide(Order { ..small, guests: each(25, Int.max_value()) }) fails Refusal.too_small
}

test "a tier whose share is too thin gives servings to another, within the tolerance" {
  // A 5 cm round has room for four servings, and by volume it would give five.
  order = Order { guests: 25, tiers: [round_tier(5, 20), round_tier(20, 5)] }
  expect Guide(order) fails Refusal.too_thin(0)
  expect counts(Order { ..order, tolerance_percent: 35 }) == [4, 21]
}

test "the smallest cake meets the tightest tolerance" {
  order = Order {
    guests: 7,
    tiers: [round_tier(0.4, 0.1)],
    tolerance_percent: 0.1,
    min_thickness: 0.1,
  }

  expect counts(order) == [7]
}

test "a slab that's too thin even as one serving is refused" {
  expect Guide(Order { guests: 1, tiers: [numeral_tier("8", 5)] }) fails Refusal.too_thin(0)
}

test "a support close to the edge doesn't get a roomy cake refused" {
  tier = round_tier(20, 5, [(8.4, 0, 3)])
  expect counts(Order { guests: 14, tiers: [tier] }) == [14]
}

test "wedges take the same share as rows, and leave the other tiers' cuts alone" {
  rows = Guide(Order { guests: 26, tiers: [round_tier(15, 10), round_tier(30, 10)] })
  mixed = Guide(Order { guests: 26, tiers: [wedge_tier(15, 10), round_tier(30, 10)] })
  expect mixed.servings_in(0) == 5 and mixed.divisions[0].layout.cuts.size == 5
  expect mixed.divisions[1] == rows.divisions[1]
}

test "wedges that are too thin are refused, though rows would do" {
  // A 2 cm circle fits in a wedge of a 15 cm round up to a twentieth of it.
  expect counts(Order { guests: 20, tiers: [wedge_tier(15, 10)] }) == [20]
  expect Guide(Order { guests: each(21, 24), tiers: [wedge_tier(15, 10)] }) fails Refusal.too_thin(
    0
  )
  expect counts(Order { guests: 24, tiers: [round_tier(15, 10)] }) == [24]
}

test "a tier whose wedges are too thin gives servings to another, within the tolerance" {
  order = Order { guests: 42, tiers: [round_tier(30, 2.5), wedge_tier(15, 10)] }
  expect Guide(order) fails Refusal.too_thin(1)
  expect counts(Order { ..order, tolerance_percent: 11 }) == [22, 20]
}

test "a wedge that a hole would part is refused, unless another tier can take more" {
  // The hole spans 42° to each side, and seven wedges have cuts at 39° and 13° from its center.
  tier = wedge_tier(20, 5, [(0.9, 0, 1.2)])
  expect Guide(Order { guests: 7, tiers: [tier] }) fails Refusal.parted_wedge(0)

  order = Order { guests: 14, tiers: [round_tier(20, 5), tier] }
  expect Guide(order) fails Refusal.parted_wedge(1)
  expect counts(Order { ..order, tolerance_percent: 100 }) == [9, 5]
}

test "wedges that a hole makes uneven are refused, with a tolerance that works" {
  // The hole takes 4π cm² from one wedge of 36π, so the others are 12.5% larger.
  tier = wedge_tier(24, 10, [(5, 5, 4)])
  order = Order { guests: 4, tiers: [tier] }
  expect Guide(order) fails Refusal.uneven_wedges(0, 12.6)
  expect Guide(Order { ..order, tolerance_percent: 12.5 }) fails Refusal.uneven_wedges(0, 12.6)
  expect counts(Order { ..order, tolerance_percent: 12.6 }) == [4]
}

test "uneven wedges are compared with the other tiers' servings too" {
  // In units of 10π ml, the wedges are 32 and 36, and the top tier is 40.
  tiers = [round_tier(20, 4), wedge_tier(24, 10, [(5, 5, 4)])]
  order = Order { guests: 5, tiers, tolerance_percent: 20 }
  expect Guide(order) fails Refusal.uneven_wedges(1, 25.1)
  expect Guide(Order { ..order, tolerance_percent: 10 }) fails Refusal.uneven(25.1)
  expect counts(Order { ..order, tolerance_percent: 25.1 }) == [1, 4]
}

test "a dowel whose edge is at the very middle doesn't get wedges refused" {
  guests = each(2, 7, 8, 12)
  tier = wedge_tier(24, 10, [(0.5, 0, 1)])
  expect counts(Order { guests, tiers: [tier] }) == [guests]
}
