// Follows printed guides as a customer would, and checks the rules in NOTES.md on what that gives.
import math { tau }
import ./breaks
import ./card
import ./guide { Guide }
import ./order { Length, Offset, Order, Support, Tier }
import ./readback { Disc, Page, PrintedTier, Stroke }
import ./samples { Shape, outline, round_tier, wedge_tier }
import ./sight
import ./template

// The page's numbers are rounded to a thousandth of a millimetre, which moves a ratio by less.
const print_error = 0.000_2

// The grid cuts a few cells off a sharp tip. A patch under this share of a serving is such a crumb.
const crumb = 0.005

pub fn in_millimetres(length: Offset) -> F64 { F64(length.units) / 10.0 }

// Tries each tenth of a millimetre of the cut.
fn runs_through(cut: Stroke, edges: [Stroke]) -> Bool {
  steps = readback.whole(10.0 * cut.length()) + 1
  List.filled_by(steps, step => cut.at((F64(step) + 0.5) / F64(steps))).any(spot => {
    readback.surround(edges, spot) and edges.all(edge => edge.gap(spot) > 0.01)
  })
}

// The colored shapes are the pieces that the cuts leave: each has its edges along the printed
// lines, and holds just one piece, with a core. So they can be measured in place of the grid's
// rough patches.
fn check_tints(tier: PrintedTier, thickness: F64) {
  flooded = tier.patches(thickness)
  fair_share = flooded.sum(patch => patch.area) / F64(tier.tints.size)
  patches = flooded.filter(patch => patch.area > crumb * fair_share)
  shapes = tier.tints.map(tint => tint.edges())
  expect patches.all(patch => shapes.count(edges => readback.surround(edges, patch.spot)) == 1)

  lines = tier.cuts + tier.outline
  for edges in shapes {
    expect edges.all(edge => lines.any(line => line.gap(edge.from) + line.gap(edge.to) < 0.01))
    own = patches.filter(patch => readback.surround(edges, patch.spot))
    expect own.any(patch => patch.has_core)

    // The grid also parts a piece where it's narrower than a cell. It's whole if no cut is to
    // blame.
    expect own.size == 1 or not tier.cuts.any(cut => runs_through(cut, edges))
  }
}

// Returns the circles that were ordered, as they lie on the template.
fn circles(tier: Tier, printed: PrintedTier) -> List<Disc> {
  middle = readback.span(printed.outline).at(0.5)
  var discs = tier.supports.map(support => Disc {
    center: (middle.0 + in_millimetres(support.x), middle.1 - in_millimetres(support.y)),
    radius: in_millimetres(support.diameter) / 2.0,
  })

  if tier.outline is :round(round) {
    discs.push(Disc { center: middle, radius: in_millimetres(round.diameter) / 2.0 })
  }

  discs
}

fn check_servings(order: Order, tiers: [PrintedTier]) {
  thickness = in_millimetres(order.min_thickness)
  var volumes = List<F64>()
  for at, tier in tiers {
    check_tints(tier, thickness)
    expect not tier.tints.any(tint => breaks.would_break(tint, thickness))

    // What a guest gets from the real cake is what the template shows.
    for serving, area in tier.true_areas(circles(order.tiers[at], tier)) {
      expect tier.tints[serving].area().is_near(area, print_error * area)
      volumes.push(area * in_millimetres(order.tiers[at].height))
    }
  }

  expect volumes.size == order.guests
  volumes.sort_by(volume => volume)
  tolerance = F64(order.tolerance_percent.units) / 1000.0
  expect volumes[volumes.size - 1] / volumes[0] <= 1.0 + tolerance + print_error
}

// Each cut starts and ends at the cake's edge or at a cut with a lower number.
fn check_cutting_order(tier: PrintedTier) {
  for at, cut in tier.cuts {
    made = tier.outline + tier.cuts[..at]
    expect [cut.from, cut.to].all(end => made.any(stroke => stroke.gap(end) < 0.01))
  }
}

// There's a cut for each wedge, from the middle to the edge. They're evenly spaced, from the top of
// the page and clockwise, and every guest gets an equal stretch of the outer edge.
fn check_wedges(tier: PrintedTier) {
  count = tier.tints.size
  expect tier.cuts.size == if count == 1 { 0 } else { count }

  box = readback.span(tier.outline)
  (middle, radius) = (box.at(0.5), (box.to.0 - box.from.0) / 2.0)
  outer = tier.outline.filter(side => readback.distance(side.from, middle) > radius - 0.002)
  for at, cut in tier.cuts {
    angle = tau * F64(at) / F64(count)
    ray = Stroke {
      from: middle,
      to: (middle.0 + 2.0 * radius * angle.sin(), middle.1 - 2.0 * radius * angle.cos()),
    }

    expect readback.distance(cut.from, middle) < 0.01 and ray.gap(cut.to) < 0.01
    expect outer.any(side => side.gap(cut.to) < 0.01)
  }

  share = tau * radius / F64(count)
  for tint in tier.tints {
    iced = tint.edges().filter(edge => {
      outer.any(side => side.gap(edge.from) + side.gap(edge.to) < 0.01)
    })

    expect iced.sum(edge => edge.length()).is_near(share, 0.01 * share)
  }
}

// The numbers run from 1, and each sits on the cut that it names, or points at it from close by. It
// doesn't hide the whole of that cut, no other cut runs under it, and no other number covers it.
// Nor does it cover the middle of a support's cross.
fn check_numbers_name_cuts(tier: PrintedTier) {
  expect tier.labels.map(label => label.text) == List.filled_by(tier.cuts.size, at => "{at + 1}")
  for at, label in tier.labels {
    Disc { center, radius } = label.disc
    named = tier.cuts[at]
    expect named.gap(label.target) < 0.01 and readback.distance(label.target, center) < 4.0 * radius
    expect [named.from, named.to].any(end => readback.distance(end, center) > radius)
    expect tier.cuts.all(cut => cut == named or cut.gap(center) > radius)
    expect tier.crosses.all(cross => readback.distance(cross, center) > radius)
    expect tier.labels[..at].all(other => {
      readback.distance(other.disc.center, center) >= other.disc.radius + radius
    })

    // The digits are white, so they have to be on the disc. In Helvetica each is 0.56 of the font
    // size wide, and 0.7 high.
    half_width = 0.28 * label.font_size * F64(label.text.size)
    for x in [label.foot.0 - half_width, label.foot.0 + half_width] {
      for y in [label.foot.1, label.foot.1 - 0.7 * label.font_size] {
        expect readback.distance((x, y), center) < radius
      }
    }
  }
}

fn check_full_size(tier: Tier, printed: PrintedTier) {
  (length, width, count) = match tier.outline {
    :round(round) => (round.diameter, some(round.diameter), 1)
    :heart(heart) => (heart.length, heart.width, 1)
    :numeral(numeral) => (numeral.length, numeral.width, numeral.digits.size)
  }

  box = readback.span(printed.outline)
  expect (box.to.1 - box.from.1).is_near(in_millimetres(length), 0.01)
  if width is some(each) {
    row = F64(count) * in_millimetres(each) + F64(count - 1) * 0.08 * in_millimetres(length)
    expect (box.to.0 - box.from.0).is_near(row, 0.01)
  }
}

// Each support is marked where the baker put it, in a hole of its own size.
fn check_supports(tier: Tier, printed: PrintedTier) {
  expect printed.crosses.size == tier.supports.size
  for at, disc in circles(tier, printed)[..tier.supports.size] {
    Disc { center, radius } = disc
    expect readback.distance(printed.crosses[at], center) < 0.01
    expect not readback.surround(printed.outline, center)
    expect printed.outline.all(edge => edge.gap(center) > 0.99 * radius)
    expect printed.outline.count(edge => edge.gap(center) < radius) >= 16
  }
}

// The customer can see each support's cross among the wedges, and its ground hides no number.
fn check_crosses_show(order: Order, svg: Str) {
  (tiers, grounds) = (readback.read(svg), sight.grounds(svg))
  for at, crosses in sight.crosses(svg) {
    for label in tiers[at].labels {
      Disc { center, radius } = label.disc
      expect grounds[at].all(each => readback.distance(each.center, center) > each.radius + radius)
    }

    expect crosses.size == order.tiers[at].supports.size
    if order.tiers[at].wedges {
      expect crosses.all(cross => cross.is_visible(readback.page(svg).zoom))
    }
  }
}

// No tier runs off the page or into another, and nor does a number.
fn check_page(page: Page, tiers: [PrintedTier]) {
  var boxes = List<Stroke>()
  for tier in tiers {
    box = readback.span(tier.outline + tier.labels.map(label => label.disc.diagonal()))
    expect 0.0 < box.from.0 and box.to.0 < page.extent.0
    expect 0.0 < box.from.1 and box.to.1 < page.extent.1
    expect boxes.all(earlier => earlier.to.0 < box.from.0 or earlier.to.1 < box.from.1)
    boxes.push(box)
  }
}

// The card's outline, cuts and crosses are the template's, scaled down.
fn check_card_matches_template(large: PrintedTier, small: PrintedTier) {
  (big, little) = (readback.span(large.outline), readback.span(small.outline))
  scale = little.length() / big.length()
  for (spots, copies) in [
    (readback.ends(large.cuts), readback.ends(small.cuts)),
    (readback.ends(large.outline), readback.ends(small.outline)),
    (large.crosses, small.crosses),
  ] {
    expect copies.size == spots.size
    for at, spot in spots {
      expect ((spot.0 - big.from.0) * scale).is_near(copies[at].0 - little.from.0, 0.01)
      expect ((spot.1 - big.from.1) * scale).is_near(copies[at].1 - little.from.1, 0.01)
    }
  }
}

// The words above each picture on the card count what the picture shows.
fn check_words(order: Order, card_svg: Str, panels: [PrintedTier]) {
  words = card_svg.split_text(`class="tier"`).list()
  for at, panel in panels {
    if panel.cuts.size > 1 { expect words[at].contains("de 1 a {panel.cuts.size},") }
    if panels.size > 1 { expect words[at].contains(": {panel.tints.size} fatia") }
    expect words[at].contains(">{panels.sum(each => each.tints.size)} fatia")
    expect words[at].contains("Retire os suportes") == not panel.crosses.is_empty()
    expect words[at].contains("do centro para fora")
      == (order.tiers[at].wedges and panel.tints.size > 1)
  }
}

// Checks just the crosses and the numbers, which mustn't hide each other.
pub fn check_crosses_and_numbers(guide: Guide) {
  for svg in [template.draw(guide, :pt), card.draw(guide, :pt)] {
    check_crosses_show(guide.order, svg)
    for tier in readback.read(svg) { check_numbers_name_cuts(tier) }
  }
}

pub fn check(order: Order) {
  guide = Guide(order)
  (template_svg, card_svg) = (template.draw(guide, :pt), card.draw(guide, :pt))
  (tiers, panels) = (readback.read(template_svg), readback.read(card_svg))
  expect tiers.size == order.tiers.size and panels.size == order.tiers.size
  expect readback.page(template_svg).zoom == 1.0
  check_page(readback.page(template_svg), tiers)
  check_page(readback.page(card_svg), panels)
  check_words(order, card_svg, panels)
  check_servings(order, tiers)
  check_crosses_show(order, template_svg)
  check_crosses_show(order, card_svg)
  for at, tier in tiers {
    if order.tiers[at].wedges { check_wedges(tier) } else { check_cutting_order(tier) }
    check_numbers_name_cuts(tier)
    check_numbers_name_cuts(panels[at])
    check_full_size(order.tiers[at], tier)
    check_supports(order.tiers[at], tier)
    check_card_matches_template(tier, panels[at])
  }
}

test "each shape gives what its guide promises" {
  set_time_limit(120s)
  tier = Tier { outline: outline(each(0..=11), 32, none), height: 7 }
  check(Order { guests: each(1, 3, 23), tiers: [tier], tolerance_percent: 0.1 })
}

test "the examples give what their guides promise" {
  check(order.read(each(heart_json, fifteen_json, wedding_json)))
}

const heart_json: [u8] = embed "../examples/heart.json"
const fifteen_json: [u8] = embed "../examples/fifteen.json"
const wedding_json: [u8] = embed "../examples/wedding.json"

fn with_dowel(shape: Shape, length: Length, x: Offset, y: Offset) -> Tier {
  Tier {
    outline: outline(shape, length, none),
    height: 5,
    supports: [Support { x, y, diameter: 1.2 }],
  }
}

test "a support by the edge doesn't cut a corner off its serving" {
  one = Tier { outline: outline(1, 15, none), height: 5 }
  check(Order { guests: 15, tiers: [with_dowel(7, 15.63, 3, 0), one], tolerance_percent: 25 })
}

test "the servings around a wide pillar are equal on the real cake" {
  pillar = Support { x: 0, y: 2, diameter: 12 }
  heart = Tier { outline: outline(10, 24, none), height: 7, supports: [pillar] }
  check(Order { guests: 21, tiers: [heart], tolerance_percent: 0.1 })
}

test "a heart's numbers keep off its four dowels" {
  set_time_limit(120s)
  places: List<(Offset, Offset)> = [(5, 5), (5, -5), (-5, 5), (-5, -5)]
  supports = places.map(((x, y)) => Support { x, y, diameter: 0.8 })
  check(Order { guests: 54, tiers: [Tier { outline: outline(10, 26, 22), height: 7, supports }] })
}

test "a very short cut isn't hidden by its number" {
  // The third cut is the 3 mm between the second cut and the heart's notch.
  heart = Tier { outline: outline(10, 40.3, 13.5), height: 11 }
  check(Order { guests: 13, tiers: [heart] })
}

test "a support doesn't leave a bent neck in its serving" {
  check(Order { guests: 17, tiers: [with_dowel(0, 19.65, 6, -5)] })
}

test "a serving with a wall that's thinner than the grid is still one piece" {
  // The seventh cut of the second tier runs along the eye of the 4.
  tiers = [
    Tier { outline: outline(0, 10, none), height: 3 },
    Tier { outline: outline(13, 10, 40.7), height: 3 },
    Tier { outline: outline(12, 23.48, 10), height: 3.08 },
  ]

  check(Order { guests: 25, tiers, tolerance_percent: 28.1, min_thickness: 0.5 })
}

test "a cut that runs through a serving is told from one along its edge" {
  square = readback.joining([(0.0, 0.0), (9.0, 0.0), (9.0, 9.0), (0.0, 9.0), (0.0, 0.0)])
  expect runs_through(Stroke { from: (-5.0, 8.9), to: (20.0, 8.9) }, square)
  expect not runs_through(Stroke { from: (-5.0, 9.0), to: (20.0, 9.0) }, square)
}

test "an unlucky first cut doesn't get a roomy cake refused" {
  set_time_limit(120s)
  eight = Tier { outline: outline(8, 40, none), height: 7 }
  check(Order { guests: 62, tiers: [eight] })
}

test "wedges give what their guide promises" {
  check(Order {
    guests: each(1, 2, 3, 7, 8, 20),
    tiers: [wedge_tier(15, 10)],
    tolerance_percent: 0.1,
  })
}

test "wedges keep their promises around a dowel, a pillar, and holes that cuts cross or touch" {
  places: List<(Offset, Offset, Length)> = each(
    [(0, 0, 1.2)],
    [(0, 0, 12)],
    [(0.5, 0, 1)],
    [(0.5, 9, 1), (-0.5, -9, 1)],
    [(6, 6, 1.2), (-6, 6, 1.2), (6, -6, 1.2), (-6, -6, 1.2)],
  )
  supports = places.map(((x, y, diameter)) => Support { x, y, diameter })
  check(Order { guests: each(3, 8, 12), tiers: [wedge_tier(28, 10, supports)] })
}

test "tiers of wedges and of rows share one guide" {
  tiers = [wedge_tier(8, 5), wedge_tier(15, 10), round_tier(25, 10)]
  check(Order { guests: 30, tiers, tolerance_percent: 15 })
}

test "the numbers of many slim wedges each sit on their own cut" {
  guests = each(40, 70, 100, 101, 150, 300)
  guide = Guide(Order { guests, tiers: [wedge_tier(each(20, 100), 10)], min_thickness: 0.1 })
  for svg in [template.draw(guide, :pt), card.draw(guide, :pt)] {
    [tier] = readback.read(svg) else panic("there's one tier")
    check_wedges(tier)
    check_numbers_name_cuts(tier)
    expect tier.labels.all(label => label.target == label.disc.center)
    expect tier.labels[0].disc.radius * readback.page(svg).zoom >= 1.0
  }

  expect (readback.page(card.draw(guide, :pt)).zoom > 1.0) == (guests > 101)
}

test "a cross can be seen on a tiny cake, on a card that has grown, and in a row of dowels" {
  set_time_limit(120s)
  row: List<(Offset, Offset, Length)> = [
    (0, 0, 0.1),
    (0, 4, 1),
    (0, 8, 1),
    (0, 12, 1),
    (0, 13.2, 1),
  ]
  (guests, diameter, places): (Int, Length, List<(Offset, Offset, Length)>) = each(
    (1, 1, [(0, 0, 0.1)]),
    (3, 0.6, [(0, 0, 0.1)]),
    (300, 20, [(0, 0, 0.1)]),
    (300, 100, [(0, 0, 60), (0, 45, 0.1)]),
    (2, 30, row),
    (24, 30, row),
  )
  supports = places.map(((x, y, width)) => Support { x, y, diameter: width })
  order = Order { guests, tiers: [wedge_tier(diameter, 10, supports)], min_thickness: 0.1 }
  for svg in [template.draw(Guide(order), :pt), card.draw(Guide(order), :pt)] {
    check_crosses_show(order, svg)
  }
}

test "a number that a dowel crowds off a slim wedge's cut stays close to it" {
  supports: List<Support> = [Support { x: 0, y: 3.42, diameter: 0.5 }]
  tiers = [wedge_tier(11.04, 3, supports)]
  check_crosses_and_numbers(Guide(Order {
    guests: 61,
    tiers,
    tolerance_percent: 100,
    min_thickness: 0.1,
  }))
}

test "no serving of a small 3 has a flap that would snap off" {
  guide = Guide(Order { guests: 11, tiers: [Tier { outline: outline(3, 18, none), height: 6 }] })
  for serving in readback.read(template.draw(guide, :pt))[0].tints {
    expect breaks.find(serving, 5.0).all(neck => neck.share <= 0.05)
  }
}

test "a layout that only the last search finds keeps the same promises" {
  set_time_limit(120s)
  check(Order { guests: 18, tiers: [Tier { outline: outline(3, 24, 16), height: 6 }] })
}
