import ./order { Numeral, Order, Tier }
import ./readback
import ./samples { numeral_tier, round_tier }

const half_size = View { center: point(100.0, 100.0), scale: 0.5, badge_radius: 2.0 }

test "a tier's cuts are numbered straight through its digits" {
  guide = Guide(Order { guests: 8, tiers: [numeral_tier("11", 20)] })
  drawing = draw(guide, 0, half_size).into_text()
  expect drawing.count(`class="outline"`) == 2 and drawing.count(`class="cut"`) == 6
  labels =
    drawing.lines().filter_map(line => line.strip_suffix("</text>").map(s => s.last_bytes(2)))
  expect labels.join("") == ">1>2>3>4>5>6"
}

test "up on the cake is up on the page" {
  tier = round_tier(20, 5, [(4, 6, 2)])
  drawing = draw(Guide(Order { guests: 1, tiers: [tier] }), 0, half_size)
  expect drawing.text().contains(`class="support" d="M116.5,73.5 123.5,66.5M116.5,66.5 123.5,73.5"`)
}

test "an area of the page keeps just the parts that reach it" {
  tier = numeral_tier("11", 20, [(7, 0, 1)])
  whole = of_tier(Guide(Order { guests: 8, tiers: [tier] }), 0, half_size)
  expect whole.within(Bounds { low: point(0.0, 0.0), high: point(200.0, 200.0) }) == whole

  left = whole.within(Bounds { low: point(0.0, 0.0), high: point(100.0, 200.0) })
  expect left.fills == whole.fills[..4] and left.lines == whole.lines[..4]
  expect left.numbers == whole.numbers[..3] and left.supports.is_empty()
}

// Returns how far the numbers reach above or below the middle, on paper of this length.
fn reach_of_numbers(guide: Guide, length: F64) -> F64 {
  [_, second] =
    of_cakes(guide, 0, 4.0, List.filled(2, point(190.0, length))) else panic("there are two digits")
  labels = readback.read(second.markup().text())[0].labels
  expect labels.size == guide.divisions[1].layout.cuts.size
  labels.map(label => label.disc.center.1.abs() + 4.0).max() else panic("there are cuts")
}

test "a cake's numbers stay on its paper" {
  // These digits are so flat that some cuts are too short for a number.
  tier = Tier { outline: :numeral(Numeral { digits: "77", length: 3, width: 18 }), height: 5 }
  guide = Guide(Order { guests: 16, tiers: [tier], min_thickness: 0.3 })
  expect reach_of_numbers(guide, 262.0) > 20.0 and reach_of_numbers(guide, 40.0) <= 20.0
}
