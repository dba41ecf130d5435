import ./order { Round, Tier }
import ./piece { Piece }
import ./samples { block, ring }

const for_two = Order {
  guests: 2,
  tiers: [Tier { outline: :round(Round { diameter: 10 }), height: 5 }],
}

// A slab that's 50 mm long, and is cut into blocks of these widths.
fn strips(slab_width: Int, widths: [Int], height: F64 = 50.0) -> Division {
  Division {
    slab: Slab { tier: 0, top: block(slab_width, 50), height },
    layout: Layout { cuts: [], servings: widths.map(width => block(width, 50)) },
  }
}

test "servings may differ by the tolerance, and no more" {
  expect are_even([1000, 1100, 1050], 10) and not are_even([1000, 1101, 1050], 10)
  expect is_fair(for_two, [strips(105, [50, 55])])
  expect not is_fair(for_two, [strips(106, [50, 56])])
}

test "servings are compared by volume, across tiers" {
  expect is_fair(for_two, [strips(50, [50]), strips(25, [25], height: 100.0)])
  expect not is_fair(for_two, [strips(50, [50]), strips(50, [50], height: 100.0)])
}

test "a wrong count, a leftover, a thin serving and a severed one are all unfair" {
  expect not is_fair(for_two, [strips(90, [30, 30, 30])])
  expect not is_fair(for_two, [strips(61, [30, 30])])
  expect not is_fair(for_two, [strips(38, [19, 19])])

  twisted = Piece { outer: ring([(0, 0), (200, 0), (90, 200), (110, 200)]) }
  division = Division {
    slab: Slab { tier: 0, top: twisted, height: 50.0 },
    layout: Layout { cuts: [], servings: [twisted] },
  }

  expect not is_fair(Order { ..for_two, guests: 1 }, [division])
}
