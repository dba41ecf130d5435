// Orders that were chosen by hand. Each has to give a guide that keeps its promises.
import ./breaks
import ./card
import ./guide { Guide }
import ./order { Length, Offset, Order, Tier }
import ./promises { check }
import ./readback
import ./samples { Dowel, Shape, outline, round_tier, supports_at, wedge_tier }
import ./template

test "each shape gives what its guide promises" {
  set_time_limit(120s)
  tier = Tier { outline: outline(each(0..=11), 32, none), height: 7 }
  check(Order { guests: each(1, 3, 23), tiers: [tier], tolerance_percent: 0.1 })
}

test "the examples give what their guides promise" {
  check(order.read(each(samples.heart_json, samples.fifteen_json, samples.wedding_json)))
}

fn with_dowel(shape: Shape, length: Length, x: Offset, y: Offset) -> Tier {
  Tier { outline: outline(shape, length, none), height: 5, supports: supports_at([(x, y, 1.2)]) }
}

test "a support by the edge doesn't cut a corner off its serving" {
  one = Tier { outline: outline(1, 15, none), height: 5 }
  check(Order { guests: 15, tiers: [with_dowel(7, 15.63, 3, 0), one], tolerance_percent: 25 })
}

test "the servings around a wide pillar are equal on the real cake" {
  supports = supports_at([(0, 2, 12)])
  heart = Tier { outline: outline(10, 24, none), height: 7, supports }
  check(Order { guests: 21, tiers: [heart], tolerance_percent: 0.1 })
}

test "a heart's numbers keep off its four dowels" {
  set_time_limit(120s)
  supports = supports_at([(5, 5, 0.8), (5, -5, 0.8), (-5, 5, 0.8), (-5, -5, 0.8)])
  check(Order { guests: 54, tiers: [Tier { outline: outline(10, 26, 22), height: 7, supports }] })
}

test "a very short cut isn't hidden by its number" {
  // The third cut is the 3 mm between the second cut and the heart's notch.
  heart = Tier { outline: outline(10, 40.3, 13.5), height: 11 }
  check(Order { guests: 13, tiers: [heart] })
}

test "a support doesn't leave a bent neck in its serving" {
  check(Order { guests: 17, tiers: [with_dowel(0, 19.65, 6, -5)] })
}

test "a serving with a wall that's thinner than the grid is still one piece" {
  // The seventh cut of the second tier runs along the eye of the 4.
  tiers = [
    Tier { outline: outline(0, 10, none), height: 3 },
    Tier { outline: outline(13, 10, 40.7), height: 3 },
    Tier { outline: outline(12, 23.48, 10), height: 3.08 },
  ]

  check(Order { guests: 25, tiers, tolerance_percent: 28.1, min_thickness: 0.5 })
}

test "an unlucky first cut doesn't get a roomy cake refused" {
  set_time_limit(120s)
  eight = Tier { outline: outline(8, 40, none), height: 7 }
  check(Order { guests: 62, tiers: [eight] })
}

test "wedges give what their guide promises" {
  check(Order {
    guests: each(1, 2, 3, 7, 8, 20),
    tiers: [wedge_tier(15, 10)],
    tolerance_percent: 0.1,
  })
}

test "wedges keep their promises around a dowel, a pillar, and holes that cuts cross or touch" {
  dowels: List<Dowel> = each(
    [(0, 0, 1.2)],
    [(0, 0, 12)],
    [(0.5, 0, 1)],
    [(0.5, 9, 1), (-0.5, -9, 1)],
    [(6, 6, 1.2), (-6, 6, 1.2), (6, -6, 1.2), (-6, -6, 1.2)],
  )
  check(Order { guests: each(3, 8, 12), tiers: [wedge_tier(28, 10, dowels)] })
}

test "tiers of wedges and of rows share one guide" {
  tiers = [wedge_tier(8, 5), wedge_tier(15, 10), round_tier(25, 10)]
  check(Order { guests: 30, tiers, tolerance_percent: 15 })
}

test "the numbers of many slim wedges each sit on their own cut" {
  guests = each(40, 70, 100, 101, 150, 300)
  guide = Guide(Order { guests, tiers: [wedge_tier(each(20, 100), 10)], min_thickness: 0.1 })
  for svg in [template.draw(guide, :pt), card.draw(guide, :pt)] {
    [tier] = readback.read(svg) else panic("there's one tier")
    promises.check_wedges(tier)
    promises.check_numbers_name_cuts(tier)
    expect tier.labels.all(label => label.target == label.disc.center)
    expect tier.labels[0].disc.radius * readback.page(svg).zoom >= 1.0
  }

  expect (readback.page(card.draw(guide, :pt)).zoom > 1.0) == (guests > 101)
}

test "a cross can be seen on a tiny cake, on a card that has grown, and in a row of dowels" {
  set_time_limit(120s)
  row: List<Dowel> = [(0, 0, 0.1), (0, 4, 1), (0, 8, 1), (0, 12, 1), (0, 13.2, 1)]
  (guests, diameter, dowels): (Int, Length, List<Dowel>) = each(
    (1, 1, [(0, 0, 0.1)]),
    (3, 0.6, [(0, 0, 0.1)]),
    (300, 20, [(0, 0, 0.1)]),
    (300, 100, [(0, 0, 60), (0, 45, 0.1)]),
    (2, 30, row),
    (24, 30, row),
  )
  order = Order { guests, tiers: [wedge_tier(diameter, 10, dowels)], min_thickness: 0.1 }
  for svg in [template.draw(Guide(order), :pt), card.draw(Guide(order), :pt)] {
    promises.check_crosses_show(order, svg)
  }
}

test "a number that a dowel crowds off a slim wedge's cut stays close to it" {
  tiers = [wedge_tier(11.04, 3, [(0, 3.42, 0.5)])]
  promises.check_crosses_and_numbers(Guide(Order {
    guests: 61,
    tiers,
    tolerance_percent: 100,
    min_thickness: 0.1,
  }))
}

test "no serving of a small 3 has a flap that would snap off" {
  guide = Guide(Order { guests: 11, tiers: [Tier { outline: outline(3, 18, none), height: 6 }] })
  for serving in readback.read(template.draw(guide, :pt))[0].tints {
    expect breaks.find(serving, 5.0).all(neck => neck.share <= 0.05)
  }
}

test "a layout that only the last search finds keeps the same promises" {
  set_time_limit(120s)
  check(Order { guests: 18, tiers: [Tier { outline: outline(3, 24, 16), height: 6 }] })
}
