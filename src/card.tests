import ./order { Order, Support, Tier }
import ./samples { round_tier }

test "each tier has an A6 panel, with the steps that it needs" {
  bottom = Tier { ..round_tier(30, 10), supports: [Support { x: 0, y: 0, diameter: 1 }] }
  card = draw(Guide(Order { guests: 25, tiers: [round_tier(15, 10), bottom] }), :en)
  expect card.contains(`width="210mm" height="148mm"`)
  expect card.count("Set this tier apart") == 2 and card.count("Pull out the supports") == 1
  expect card.contains("Cut in order, 1 to 4,") and card.contains("Cut in order, 1 to 19,")
}

test "a cake for one or two has no order to follow" {
  for_one = Order { guests: 1, tiers: [round_tier(10, 5)] }
  expect draw(Guide(for_one), :pt).contains(">Sirva sem cortar.<")
  expect draw(Guide(Order { ..for_one, guests: 2 }), :en).contains(">Cut straight along the line.<")
}

test "a crowded card is printed larger" {
  card = draw(Guide(Order { guests: 170, tiers: [round_tier(60, 5)] }), :pt)
  expect card.contains(`viewBox="0 0 105 148"`) and card.contains(`width="115.`)
}
