// What the baker is told. Tiers and supports are numbered from 1, in the order's own order.
import ./guide { Guide, Refusal }
import ./order { NotRound, Order, Tenths, Tolerance }
import ./sheets { Printout }
import ./slabs { MisplacedSupport }
import ./tiling { Paper }

pub fn summary(guide: Guide, printout: Printout?) -> Text {
  (smallest, largest) = guide.volume_range()
  spread = F64(largest - smallest) / F64(smallest) * 100.0
  tolerance = guide.order.tolerance_percent.text().without_trailing_zeros()
  var text = "{guide.order.guests.with_noun("serving", "servings")}, "
    + "within {spread.to_fixed(1)}% of each other (tolerance {tolerance}%)\n"
  for tier in 0..guide.order.tiers.size {
    count = guide.servings_in(tier)
    total = guide.tier(tier).sum(each => slabs.millilitres(each.slab.volume_of(each.slab.top)))
    each = (total / F64(count)).to_fixed(0)
    plural = if guide.order.tiers[tier].wedges { "wedges" } else { "servings" }
    text.add("  tier {tier + 1}: {count.with_noun("serving", plural)} of about {each} ml\n")
  }

  if printout is some(made) {
    text.add("{made.template_sheets + made.card_sheets} sheets of {made.paper.title}: ")
    text.add("{made.template_sheets} for the template and {made.card_sheets} for the card\n")
  }

  text
}

pub fn too_many_sheets(count: Int, limit: Int, paper: Paper) -> Text {
  "the template would take {count} sheets of {paper.title}, and the most is {limit}. "
    + "Without --paper, it's saved whole for a print shop."
}

// A tolerance is only advised if an order may have it.
fn or_tolerance(needed: Tenths) -> Text {
  if Tolerance.of(needed) is none { return "" }
  ", or a tolerance_percent of {needed.text().without_trailing_zeros()}"
}

pub fn refusal(reason: Refusal, order: Order) -> Text {
  thickness = order.min_thickness.text().without_trailing_zeros()
  advice = "Try fewer guests, a wider and lower cake, or a smaller min_thickness."
  wedge_advice = "Try moving the supports, fewer guests, or that tier without wedges"
  match reason {
    :too_few_guests(slab_count) =>
      "each tier or digit needs a guest of its own, so this cake is for at least {slab_count}."
    :uneven(needed) => "the tiers or digits can't share {order.guests} servings evenly enough. "
      + "Try other sizes or another number of guests{or_tolerance(needed)}."
    :too_small => "the cake has no room for {order.guests.with_noun("serving", "servings")} {thickness} cm thick. {advice}"
    :too_thin(tier) => {
      hint = " Without wedges, that tier may give more servings."
      "each one tried for tier {tier + 1} has a piece too thin to lift (under {thickness} cm). "
        + "{advice}{if order.tiers[tier].wedges { hint } else { "" }}"
    }
    :thinned_wedges(tier) =>
      "the supports' holes leave a wedge of tier {tier + 1} too thin to lift "
        + "(under {thickness} cm). {wedge_advice}."
    :parted_wedge(tier) =>
      "a support's hole would leave a wedge of tier {tier + 1} in two pieces. {wedge_advice}."
    :uneven_wedges(tier, needed) =>
      "the supports' holes leave the wedges of tier {tier + 1} too uneven for the tolerance. "
        + "{wedge_advice}{or_tolerance(needed)}."
  }
}

pub fn misplaced(problem: MisplacedSupport) -> Text {
  "support {problem.support + 1} of tier {problem.tier + 1} has to be wholly inside the cake, "
    + "and clear of the other supports"
}

pub fn not_round(problem: NotRound) -> Text {
  "tier {problem.tier + 1} has to be round to be cut in wedges"
}
