import ./geometry { point }
import ./guide { Guide }
import ./order { Round, Tier }
import ./piece { Piece }
import ./samples { block, ring, round_tier, wedge_tier }

const for_two = Order {
  guests: 2,
  tiers: [Tier { outline: :round(Round { diameter: 10 }), height: 5 }],
}

// A slab that's 50 mm long, and is cut into blocks of these widths.
fn strips(slab_width: Int, widths: [Int], height: F64 = 50.0) -> Division {
  Division {
    slab: Slab { tier: 0, top: block(slab_width, 50), height },
    layout: Layout { cuts: [], servings: widths.map(width => block(width, 50)) },
  }
}

test "servings may differ by the tolerance, and no more" {
  expect are_even([1000, 1100, 1050], 10) and not are_even([1000, 1101, 1050], 10)
  expect serves_everyone(for_two, [strips(105, [50, 55])])
  expect not serves_everyone(for_two, [strips(106, [50, 56])])
}

test "servings are compared by volume, across tiers" {
  expect serves_everyone(for_two, [strips(50, [50]), strips(25, [25], height: 100.0)])
  expect not serves_everyone(for_two, [strips(50, [50]), strips(50, [50], height: 100.0)])
}

test "a wrong count, a leftover, a thin serving and a severed one are all unfair" {
  expect not serves_everyone(for_two, [strips(90, [30, 30, 30])])
  expect not serves_everyone(for_two, [strips(61, [30, 30])])
  expect not serves_everyone(for_two, [strips(38, [19, 19])])

  twisted = Piece { outer: ring([(0, 0), (200, 0), (90, 200), (110, 200)]) }
  division = Division {
    slab: Slab { tier: 0, top: twisted, height: 50.0 },
    layout: Layout { cuts: [], servings: [twisted] },
  }

  expect not serves_everyone(Order { ..for_two, guests: 1 }, [division])
}

const twins = Order { guests: 8, tiers: [round_tier(20, 5), round_tier(20, 5)] }

test "servings of some other cake aren't fair, however even they are" {
  expect is_fair(twins, Guide(twins).divisions)

  tier = twins.tiers[0]
  pierced = round_tier(20, 5, [(1, 1, 1)])
  others: List<List<Tier>> = [
    [tier],
    [tier, tier, tier, tier],
    [tier, round_tier(20, 5.01)],
    [tier, round_tier(20.01, 5)],
    [tier, pierced],
  ]

  for tiers in others {
    divisions = Guide(Order { ..twins, tiers }).divisions
    expect serves_everyone(twins, divisions) and not is_fair(twins, divisions)
  }
}

test "a tier can't be cut twice, or out of its turn" {
  [top, bottom] = Guide(twins).divisions else panic("there are two slabs")
  expect not is_fair(twins, [top, top]) and not is_fair(twins, [bottom, top])
}

test "nothing is fair for an order with a misplaced support" {
  outside = round_tier(20, 5, [(30, 0, 1)])
  expect not is_fair(Order { ..twins, tiers: [twins.tiers[0], outside] }, Guide(twins).divisions)
}

test "fair servings don't count if the cuts wouldn't give them" {
  order = Order { guests: 5, tiers: [round_tier(20, 5)] }
  [division] = Guide(order).divisions else panic("there's one slab")
  expect is_fair(order, [division])

  var cuts = copy division.layout.cuts
  at = each(0..4)
  match each("missing", "repeated", "early", "short", "moved", "another's") {
    "missing" => { _ = cuts.remove(at) }
    "repeated" => cuts.push(cuts[at])
    "early" => cuts.swap(0, max(1, at))
    "short" => cuts[at].segment.to = cuts[at].segment.from.mix(cuts[at].segment.to, 0.99)
    "moved" => cuts[at].segment.from = cuts[at].segment.from + point(0.1, 0.1)
    else => cuts = Guide(Order { ..order, guests: 6 + at }).divisions[0].layout.cuts.first_items(4)
  }

  forged = Division { ..division, layout: Layout { ..division.layout, cuts } }
  expect serves_everyone(order, [forged]) and not is_fair(order, [forged])
}

test "a tier of wedges isn't fair in rows, or with its cuts changed" {
  order = Order { guests: 5, tiers: [wedge_tier(20, 5)] }
  [division] = Guide(order).divisions else panic("there's one slab")
  expect is_fair(order, [division])

  var layout = copy division.layout
  match each("rows", "missing", "early", "short", "off center") {
    "rows" => layout = Guide(Order { ..order, tiers: [round_tier(20, 5)] }).divisions[0].layout
    "missing" => { _ = layout.cuts.pop() }
    "early" => layout.cuts.swap(1, 4)
    "short" => layout.cuts[2].segment.to = layout.cuts[2].segment.to.scale(0.99)
    else => layout.cuts[2].segment.from = point(0.1, 0.1)
  }

  forged = Division { ..division, layout }
  expect serves_everyone(order, [forged]) and not is_fair(order, [forged])
}

test "rows aren't wedges, and a middle piece has no outer edge" {
  order = Order { guests: 8, tiers: [round_tier(15, 10)] }
  [rows] = Guide(order).divisions else panic("there's one slab")
  expect rows.layout.servings.count(serving => not has_outer_edge(serving, rows.slab)) == 1
  expect not rows.is_in_wedges()
  expect Guide(Order { ..order, tiers: [wedge_tier(15, 10)] }).divisions[0].is_in_wedges()

  corner = Piece { outer: ring([(0, 0), (30, 10), (10, 30)]) }
  expect not has_outer_edge(corner, strips(50, [50]).slab)
}
