import ./geometry { point }
import ./order { Numeral, Outline, Round }

const round: Outline = :round(Round { diameter: 20 })
const ten: Outline = :numeral(Numeral { digits: "10", length: 30, width: 20 })

fn one_tier(outline: Outline, supports: List<Support>) -> List<Slab> {
  of(Order { guests: 1, tiers: [Tier { outline, height: 10, supports }] })
}

test "a support takes its own volume from the cake" {
  whole = one_tier(round, [])[0]
  pierced = one_tier(round, [Support { x: 3, y: -4, diameter: 2 }])[0]
  expect (whole.volume_of(whole.top) - pierced.volume_of(pierced.top) - 31_415_926_536).abs() <= 1
  expect not pierced.top.covers(point(30.0, -40.0)) and pierced.top.covers(point(30.0, 40.0))
}

test "a support belongs to the digit that it stands in" {
  slabs = one_tier(ten, [Support { x: 18, y: 0, diameter: 1 }])
  expect slabs.map(slab => slab.top.holes.size) == [0, 2]
}

test "a support has to be wholly in the cake, and clear of the others" {
  middle = Support { x: 0, y: 0, diameter: 2 }
  for x in ["1.9", "9.5", "30"] {
    second = Support { ..middle, x: order.Hundredths.read(x) else panic("it's a number") }
    expect one_tier(round, [middle, second]) fails MisplacedSupport { tier: 0, support: 1 }
  }

  // These are between the digits, and in the eye of the 0.
  expect one_tier(ten, [middle]) fails MisplacedSupport { tier: 0, support: 0 }
  expect one_tier(ten, [Support { ..middle, x: 11.2 }]) fails MisplacedSupport { .. }
}

test "the largest cake has a volume" {
  outline: Outline = :numeral(Numeral { digits: "0", length: 1000, width: 1000 })
  slab = of(Order { guests: 1, tiers: [Tier { outline, height: 1000 }] })[0]
  expect slab.volume_of(slab.top) > 500_000_000_000_000_000
}
