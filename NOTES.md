# Notes

## Open questions about the spec
- **Is the guest count for each tier, or for the cake?** The command "shares the servings among
  tiers", so we take one count for the whole cake, and one serving for each guest.
- **What is the tolerance measured against?** We take the strictest reading: the largest serving
  exceeds the smallest by no more than the tolerance, across all the tiers.
- **Do supports stay in while the cake is cut?** We assume that they're pulled out first, and the
  guide says so. A cut may cross the hole that one leaves, and the hole holds no cake.
- **How thin is too thin to lift?** The spec gives no figure, so the baker may state one. It's 2 cm
  otherwise, whatever the tier's height.
- **Is a serving too thin where it could tear around a support's hole?** We say that it is if the
  walls on the way add up to less than the least thickness, even where the tear has to bend. That
  refuses some crowded cakes with large supports.
- **Is a long, tapering serving too thin?** We allow it if it has a core and no neck, as a slim wedge
  of a round cake does. So a 23 cm "40" for 34 has a wedge that's 10 cm long and narrows to 4 mm. A
  limit on a tail's length would rule that out, and refuse more crowded cakes.
- **How hard should the search try before it refuses?** It gives up within seconds for a party cake.
  With supports of 1 to 3 cm and servings of 9 to 15 cm², it refuses about four orders in ten, and
  some of those can be cut: a 28 cm 3 with a 1.5 cm dowel at (7, 5) is refused for 17 guests, but not
  for 16 or 18. Four times the effort saves about one refusal in eight.
- **How is an outline given?** By a shape and its size. The heart and the digits are our own
  drawings, so a cake from a tin of another shape has to be trimmed to the template.

## Rules that must always hold
1. Making the cuts on the guide gives exactly the number of servings ordered, with no cake left over.
2. Each serving is one connected piece.
3. No guest gets more than another by more than the stated tolerance, whichever tiers they're served from.
4. No serving is too thin to lift.
5. If no layout passes, the baker is told why, and no guide is written.
6. The template is the size of the cake, and the card shows the same cuts in the same order.

## Other rules
- Each digit of a numeral is a cake of its own. A tier's digits stand in a row, 8% of their length
  apart, and supports are measured from the middle of that row.
- A round cake and a support's hole are true circles. They're drawn with straight edges, and with
  more of those for smaller servings, so that the tolerance holds on the cake itself.
- Every tier and digit is served, so an order with fewer guests than those is refused.
- A support has to be wholly inside the cake and clear of the others. It goes right through its tier.
  One that all but touches, within about 1% of its radius, may count either way.
- A serving can be lifted if a circle of `min_thickness` fits in it, and it has no narrower neck with
  more than a tenth of the serving on each side. A pointed tip is allowed, but nothing larger than a
  crumb (0.3% of the serving) may hang by less than a tenth of `min_thickness`, or only by
  walls that are each thinner than that. One such wall beside a hole does no harm.
- A serving that's riddled with supports, with over 10,000 ways to tear between them, counts as too
  thin.
- Each cut goes from edge to edge of one piece, across any holes, at a multiple of 15°. Level and
  upright cuts are preferred, so a round cake is usually cut in rows and not in wedges.
- If a tier's share is too thin, other tiers take more servings, as far as the tolerance allows.
- A refusal as too thin names the first tier whose share was too thin. A later one may be too.
- A sharing needs 0.01% to spare, so one that's exactly at the tolerance is refused, and the baker is
  told the tolerance that it needs.
- Cuts are numbered from 1 in each tier. The same order always gives the same guide.
- A cut's number sits on the cut, clear of the other cuts and numbers and of the middle of each
  support. If the cut is too short or too crowded for that, the number stands beside it and points
  at its middle.
- The card grows beyond A6 if its numbers would be too small to read, as with more than about 140
  servings in a round tier, or with many digits.
- An unknown field in an order is refused.
- A new guide replaces the folder's old one, and a refused order leaves the old one there. A run
  that's cut short may leave a template with no card, but never with another order's card.
