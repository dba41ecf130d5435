import math { pi }
import ./order { Support, Tier }
import ./samples { numeral_tier, round_tier }

fn counts(order: Order) -> List<Int> {
  Guide(order).divisions.map(division => division.layout.servings.size)
}

test "tiers share the servings by volume, and not by area" {
  expect counts(Order { guests: 25, tiers: [round_tier(15, 10), round_tier(30, 10)] }) == [5, 20]
  expect counts(Order { guests: 24, tiers: [round_tier(15, 10), round_tier(30, 5)] }) == [8, 16]
}

test "each serving of a round cake is its share of the whole circle" {
  [division] =
    Guide(Order { guests: 60, tiers: [round_tier(30, 7)] }).divisions else panic("there's one slab")
  share = pi * 150.0 * 150.0 / 60.0
  expect division.layout.servings.all(serving => serving.area().is_near(share, 0.000_1 * share))
}

test "each digit is cut by itself" {
  guide = Guide(Order { guests: 24, tiers: [numeral_tier("69", 30)] })
  expect guide.tier(0).map(division => division.layout.servings.size) == [12, 12]
  expect guide.servings_in(0) == 24
}

test "every slab needs a guest" {
  expect Guide(Order {
    guests: 2,
    tiers: [round_tier(15, 5), numeral_tier("15", 30)],
  }) fails Refusal.too_few_guests(3)
}

test "a refusal for uneven servings names a tolerance that works" {
  twins = Order { guests: 9, tiers: [round_tier(20, 5), round_tier(20, 5)] }
  expect Guide(twins) fails Refusal.uneven(25.1)
  expect Guide(Order { ..twins, tolerance_percent: 25 }) fails Refusal.uneven(25.1)
  expect counts(Order { ..twins, tolerance_percent: 25.1 }) == [5, 4]
}

test "too many guests are refused" {
  small = Order { guests: 22, tiers: [round_tier(10, 5)] }
  expect Guide(small) fails Refusal.too_thin(0)
  expect Guide(Order { ..small, guests: each(25, Int.max_value()) }) fails Refusal.too_small
}

test "a tier whose share is too thin gives servings to another, within the tolerance" {
  // A 5 cm round has room for four servings, and by volume it would give five.
  order = Order { guests: 25, tiers: [round_tier(5, 20), round_tier(20, 5)] }
  expect Guide(order) fails Refusal.too_thin(0)
  expect counts(Order { ..order, tolerance_percent: 35 }) == [4, 21]
}

test "the smallest cake meets the tightest tolerance" {
  order = Order {
    guests: 7,
    tiers: [round_tier(0.4, 0.1)],
    tolerance_percent: 0.1,
    min_thickness: 0.1,
  }

  expect counts(order) == [7]
}

test "a slab that's too thin even as one serving is refused" {
  expect Guide(Order { guests: 1, tiers: [numeral_tier("8", 5)] }) fails Refusal.too_thin(0)
}

test "a support close to the edge doesn't get a roomy cake refused" {
  tier = Tier { ..round_tier(20, 5), supports: [Support { x: 8.4, y: 0, diameter: 3 }] }
  expect counts(Order { guests: 14, tiers: [tier] }) == [14]
}
