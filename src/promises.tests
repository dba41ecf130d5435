// Follows printed guides as a customer would, and checks the rules in NOTES.md on what that gives.
// The orders come from fixed.tests and drawn.tests.
import math { tau }
import ./breaks
import ./card
import ./guide { Guide }
import ./order { Offset, Order, Tier }
import ./readback { Disc, Page, PrintedTier, Stroke }
import ./sight
import ./template

// The page's numbers are rounded to a thousandth of a millimetre, which moves a ratio by less.
const print_error = 0.000_2

// The grid cuts a few cells off a sharp tip. A patch under this share of a serving is such a crumb.
const crumb = 0.005

pub fn in_millimetres(length: Offset) -> F64 { F64(length.units) / 10.0 }

// Tries each tenth of a millimetre of the cut.
fn runs_through(cut: Stroke, edges: [Stroke]) -> Bool {
  steps = readback.whole(10.0 * cut.length()) + 1
  List.filled_by(steps, step => cut.at((F64(step) + 0.5) / F64(steps))).any(spot => {
    readback.surround(edges, spot) and edges.all(edge => edge.gap(spot) > 0.01)
  })
}

// The colored shapes are the pieces that the cuts leave: each has its edges along the printed
// lines, and holds just one piece, with a core. So they can be measured in place of the grid's
// rough patches.
fn check_tints(tier: PrintedTier, thickness: F64) {
  flooded = tier.patches(thickness)
  fair_share = flooded.sum(patch => patch.area) / F64(tier.tints.size)
  patches = flooded.filter(patch => patch.area > crumb * fair_share)
  shapes = tier.tints.map(tint => tint.edges())
  expect patches.all(patch => shapes.count(edges => readback.surround(edges, patch.spot)) == 1)

  lines = tier.cuts + tier.outline
  for edges in shapes {
    expect edges.all(edge => lines.any(line => line.gap(edge.from) + line.gap(edge.to) < 0.01))
    own = patches.filter(patch => readback.surround(edges, patch.spot))
    expect own.any(patch => patch.has_core)

    // The grid also parts a piece where it's narrower than a cell. It's whole if no cut is to
    // blame.
    expect own.size == 1 or not tier.cuts.any(cut => runs_through(cut, edges))
  }
}

// Returns the circles that were ordered, as they lie on the template.
fn circles(tier: Tier, printed: PrintedTier) -> List<Disc> {
  middle = readback.span(printed.outline).at(0.5)
  var discs = tier.supports.map(support => Disc {
    center: (middle.0 + in_millimetres(support.x), middle.1 - in_millimetres(support.y)),
    radius: in_millimetres(support.diameter) / 2.0,
  })

  if tier.outline is :round(round) {
    discs.push(Disc { center: middle, radius: in_millimetres(round.diameter) / 2.0 })
  }

  discs
}

fn check_servings(order: Order, tiers: [PrintedTier]) {
  thickness = in_millimetres(order.min_thickness)
  var volumes = List<F64>()
  for at, tier in tiers {
    check_tints(tier, thickness)
    expect not tier.tints.any(tint => breaks.would_break(tint, thickness))

    // What a guest gets from the real cake is what the template shows.
    for serving, area in tier.true_areas(circles(order.tiers[at], tier)) {
      expect tier.tints[serving].area().is_near(area, print_error * area)
      volumes.push(area * in_millimetres(order.tiers[at].height))
    }
  }

  expect volumes.size == order.guests
  volumes.sort_by(volume => volume)
  tolerance = F64(order.tolerance_percent.units) / 1000.0
  expect volumes[volumes.size - 1] / volumes[0] <= 1.0 + tolerance + print_error
}

// Each cut starts and ends at the cake's edge or at a cut with a lower number.
fn check_cutting_order(tier: PrintedTier) {
  for at, cut in tier.cuts {
    made = tier.outline + tier.cuts[..at]
    expect [cut.from, cut.to].all(end => made.any(stroke => stroke.gap(end) < 0.01))
  }
}

// There's a cut for each wedge, from the middle to the edge. They're evenly spaced, from the top of
// the page and clockwise, and every guest gets an equal stretch of the outer edge.
pub fn check_wedges(tier: PrintedTier) {
  count = tier.tints.size
  expect tier.cuts.size == if count == 1 { 0 } else { count }

  box = readback.span(tier.outline)
  (middle, radius) = (box.at(0.5), (box.to.0 - box.from.0) / 2.0)
  outer = tier.outline.filter(side => readback.distance(side.from, middle) > radius - 0.002)
  for at, cut in tier.cuts {
    angle = tau * F64(at) / F64(count)
    ray = Stroke {
      from: middle,
      to: (middle.0 + 2.0 * radius * angle.sin(), middle.1 - 2.0 * radius * angle.cos()),
    }

    expect readback.distance(cut.from, middle) < 0.01 and ray.gap(cut.to) < 0.01
    expect outer.any(side => side.gap(cut.to) < 0.01)
  }

  share = tau * radius / F64(count)
  for tint in tier.tints {
    iced = tint.edges().filter(edge => {
      outer.any(side => side.gap(edge.from) + side.gap(edge.to) < 0.01)
    })

    expect iced.sum(edge => edge.length()).is_near(share, 0.01 * share)
  }
}

// The numbers run from 1, and each sits on the cut that it names, or points at it from close by. It
// doesn't hide the whole of that cut, no other cut runs under it, and no other number covers it.
// Nor does it cover the middle of a support's cross.
pub fn check_numbers_name_cuts(tier: PrintedTier) {
  expect tier.labels.map(label => label.text) == List.filled_by(tier.cuts.size, at => "{at + 1}")
  for at, label in tier.labels {
    Disc { center, radius } = label.disc
    named = tier.cuts[at]
    expect named.gap(label.target) < 0.01 and readback.distance(label.target, center) < 4.0 * radius
    expect [named.from, named.to].any(end => readback.distance(end, center) > radius)
    expect tier.cuts.all(cut => cut == named or cut.gap(center) > radius)
    expect tier.crosses.all(cross => readback.distance(cross, center) > radius)
    expect tier.labels[..at].all(other => {
      readback.distance(other.disc.center, center) >= other.disc.radius + radius
    })

    // The digits are white, so they have to be on the disc. In Helvetica each is 0.56 of the font
    // size wide, and 0.7 high.
    half_width = 0.28 * label.font_size * F64(label.text.size)
    for x in [label.foot.0 - half_width, label.foot.0 + half_width] {
      for y in [label.foot.1, label.foot.1 - 0.7 * label.font_size] {
        expect readback.distance((x, y), center) < radius
      }
    }
  }
}

fn check_full_size(tier: Tier, printed: PrintedTier) {
  (length, width, count) = match tier.outline {
    :round(round) => (round.diameter, some(round.diameter), 1)
    :heart(heart) => (heart.length, heart.width, 1)
    :numeral(numeral) => (numeral.length, numeral.width, numeral.digits.size)
  }

  box = readback.span(printed.outline)
  expect (box.to.1 - box.from.1).is_near(in_millimetres(length), 0.01)
  if width is some(each) {
    row = F64(count) * in_millimetres(each) + F64(count - 1) * 0.08 * in_millimetres(length)
    expect (box.to.0 - box.from.0).is_near(row, 0.01)
  }
}

// Each support is marked where the baker put it, in a hole of its own size.
fn check_supports(tier: Tier, printed: PrintedTier) {
  expect printed.crosses.size == tier.supports.size
  for at, disc in circles(tier, printed)[..tier.supports.size] {
    Disc { center, radius } = disc
    expect readback.distance(printed.crosses[at], center) < 0.01
    expect not readback.surround(printed.outline, center)
    expect printed.outline.all(edge => edge.gap(center) > 0.99 * radius)
    expect printed.outline.count(edge => edge.gap(center) < radius) >= 16
  }
}

// The customer can see each support's cross among the wedges, and its ground hides no number.
pub fn check_crosses_show(order: Order, svg: Str) {
  (tiers, grounds) = (readback.read(svg), sight.grounds(svg))
  for at, crosses in sight.crosses(svg) {
    for label in tiers[at].labels {
      Disc { center, radius } = label.disc
      expect grounds[at].all(each => readback.distance(each.center, center) > each.radius + radius)
    }

    expect crosses.size == order.tiers[at].supports.size
    if order.tiers[at].wedges {
      expect crosses.all(cross => cross.is_visible(readback.page(svg).zoom))
    }
  }
}

// No tier runs off the page or into another, and nor does a number.
fn check_page(page: Page, tiers: [PrintedTier]) {
  var boxes = List<Stroke>()
  for tier in tiers {
    box = readback.span(tier.outline + tier.labels.map(label => label.disc.diagonal()))
    expect 0.0 < box.from.0 and box.to.0 < page.extent.0
    expect 0.0 < box.from.1 and box.to.1 < page.extent.1
    expect boxes.all(earlier => earlier.to.0 < box.from.0 or earlier.to.1 < box.from.1)
    boxes.push(box)
  }
}

// The card's outline, cuts and crosses are the template's, scaled down.
fn check_card_matches_template(large: PrintedTier, small: PrintedTier) {
  (big, little) = (readback.span(large.outline), readback.span(small.outline))
  scale = little.length() / big.length()
  for (spots, copies) in [
    (readback.ends(large.cuts), readback.ends(small.cuts)),
    (readback.ends(large.outline), readback.ends(small.outline)),
    (large.crosses, small.crosses),
  ] {
    expect copies.size == spots.size
    for at, spot in spots {
      expect ((spot.0 - big.from.0) * scale).is_near(copies[at].0 - little.from.0, 0.01)
      expect ((spot.1 - big.from.1) * scale).is_near(copies[at].1 - little.from.1, 0.01)
    }
  }
}

// The words above each picture on the card count what the picture shows.
fn check_words(order: Order, card_svg: Str, panels: [PrintedTier]) {
  words = card_svg.split_text(`class="tier"`).list()
  for at, panel in panels {
    if panel.cuts.size > 1 { expect words[at].contains("de 1 a {panel.cuts.size},") }
    if panels.size > 1 { expect words[at].contains(": {panel.tints.size} fatia") }
    expect words[at].contains(">{panels.sum(each => each.tints.size)} fatia")
    expect words[at].contains("Retire os suportes") == not panel.crosses.is_empty()
    expect words[at].contains("do centro para fora")
      == (order.tiers[at].wedges and panel.tints.size > 1)
  }
}

// Checks just the crosses and the numbers, which mustn't hide each other.
pub fn check_crosses_and_numbers(guide: Guide) {
  for svg in [template.draw(guide, :pt), card.draw(guide, :pt)] {
    check_crosses_show(guide.order, svg)
    for tier in readback.read(svg) { check_numbers_name_cuts(tier) }
  }
}

pub fn check(order: Order) {
  guide = Guide(order)
  (template_svg, card_svg) = (template.draw(guide, :pt), card.draw(guide, :pt))
  (tiers, panels) = (readback.read(template_svg), readback.read(card_svg))
  expect tiers.size == order.tiers.size and panels.size == order.tiers.size
  expect readback.page(template_svg).zoom == 1.0
  check_page(readback.page(template_svg), tiers)
  check_page(readback.page(card_svg), panels)
  check_words(order, card_svg, panels)
  check_servings(order, tiers)
  check_crosses_show(order, template_svg)
  check_crosses_show(order, card_svg)
  for at, tier in tiers {
    if order.tiers[at].wedges { check_wedges(tier) } else { check_cutting_order(tier) }
    check_numbers_name_cuts(tier)
    check_numbers_name_cuts(panels[at])
    check_full_size(order.tiers[at], tier)
    check_supports(order.tiers[at], tier)
    check_card_matches_template(tier, panels[at])
  }
}

test "a cut that runs through a serving is told from one along its edge" {
  square = readback.joining([(0.0, 0.0), (9.0, 0.0), (9.0, 9.0), (0.0, 9.0), (0.0, 0.0)])
  expect runs_through(Stroke { from: (-5.0, 8.9), to: (20.0, 8.9) }, square)
  expect not runs_through(Stroke { from: (-5.0, 9.0), to: (20.0, 9.0) }, square)
}
