import ./order { Order }
import ./samples { round_tier }

const two_tiers = Order { guests: 25, tiers: [round_tier(15, 10), round_tier(30, 10)] }

test "a unit of the template is a millimetre" {
  expect draw(Guide(two_tiers), :en).contains(`width="324mm" height="546mm" viewBox="0 0 324 546"`)
}

test "the template states the servings and the tolerance, in either language" {
  guide = Guide(Order { ..two_tiers, tolerance_percent: 2.5 })
  expect draw(guide, :pt).contains(">25 fatias de mesmo volume, com tolerância de 2,5%<")
  expect draw(guide, :pt).contains(">Andar 1 de 2 (de cima): 5 fatias<")
  expect draw(guide, :en).contains(">25 servings of equal volume, to within 2.5%<")
  expect draw(guide, :en).contains(">Tier 2 of 2 (bottom): 20 servings<")
}

test "a title can't add markup" {
  guide = Guide(Order { ..two_tiers, title: "Ana & <b>João" })
  expect draw(guide, :pt).contains(">Ana &amp; &lt;b&gt;João<")
}
