# Notes

## Rules that must always hold
1. Making the cuts on the guide gives exactly the number of servings ordered, with no cake left over.
2. Each serving is one connected piece.
3. No guest gets more than another by more than the stated tolerance, whichever tiers they're served from.
4. No serving is too thin to lift, and none has a flap that would snap off.
5. If no layout passes, the baker is told why, and no guide is written.
6. The template is the size of the cake, and the card shows the same cuts in the same order.
7. Taped together by their marks, a cake's sheets are its template at full size, with every edge,
   cut, number and support, and nothing lost at a join.
8. The paper never changes the cuts or the servings.
9. However a run ends, sheets are never left beside another order's template or card.
10. In a tier of wedges, every cut points at the middle, and every guest gets some of the outer edge.
11. A refusal of wedges as too thin blames the supports exactly when those wedges would pass without them.
12. A customer can see every support's × among the wedges.

## Other rules
- The guest count is for the whole cake, with one serving for each guest.
- The largest serving exceeds the smallest by no more than the tolerance, across all the tiers.
- Supports are pulled out before the cake is cut, and the guide says so. A cut may cross the hole
  that one leaves, and the hole holds no cake.
- The baker may state how thin is too thin to lift. It's 2 cm otherwise, whatever the tier's height.
- A serving is too thin where it could tear around a support's hole: that is, if the walls on the way
  add up to less than the least thickness, even where the tear has to bend. That refuses some crowded
  cakes with large supports.
- A long, tapering serving is allowed if it has a core and no neck, as a slim wedge of a round cake
  does. So a 23 cm "40" for 34 has a wedge that's 10 cm long and narrows to 4 mm.
- The search gives up within seconds for a party cake, though some that it refuses can be cut. With
  supports of 1 to 3 cm and servings of 9 to 15 cm², it refuses about four orders in ten.
- Within a tier or digit that isn't in wedges, the servings are always equal. The tolerance isn't used
  to make one thick enough, so a 16 cm 1 is refused for 4 guests, and so are some digits for 3 that are
  twice as wide as they're long.
- An outline is given by a shape and its size. The heart and the digits are our own drawings, so a
  cake from a tin of another shape has to be trimmed to the template.
- Each digit of a numeral is a cake of its own. A tier's digits stand in a row, 8% of their length
  apart, and supports are measured from the middle of that row.
- A round cake and a support's hole are true circles. They're drawn with straight edges, and with
  more of those for smaller servings, so that the tolerance holds on the cake itself.
- Every tier and digit is served, so an order with fewer guests than those is refused.
- A support has to be wholly inside the cake and clear of the others. It goes right through its tier.
  One that all but touches, within about 1% of its radius, may count either way.
- A serving can be lifted if a circle of `min_thickness` fits in it, and it has no narrower neck with
  more than a tenth of the serving on each side. A pointed tip is allowed, but nothing larger than a
  crumb (0.3% of the serving) may hang by less than a tenth of `min_thickness`, or only by
  walls that are each thinner than that. One such wall beside a hole does no harm.
- A serving is also too thin if it has a flap: a neck narrower than a quarter of `min_thickness`, with
  more than a twentieth of the serving on each side. A neck is at an inward corner or curve, or is
  made of the walls around holes, so a plain taper has none.
- A serving that's riddled with supports, with over 10,000 ways to tear between them, counts as too
  thin.
- Unless a tier asks for wedges, each cut goes from edge to edge of one piece, across any holes, at a
  multiple of 15°. Level and upright cuts are preferred, so a round cake is usually cut in rows.
- If a tier's share is too thin, other tiers take more servings, as far as the tolerance allows.
- A refusal as too thin names the first tier whose share was too thin, looking at tiers of wedges
  before the others. Another may be too.
- A sharing needs 0.01% to spare, so one that's exactly at the tolerance is refused, and the baker is
  told the tolerance that it needs.
- Cuts are numbered from 1 in each tier. The same order always gives the same guide.
- A cut's number sits on the cut, clear of the other cuts and numbers and of the middle of each
  support. If the cut is too short or too crowded for that, the number stands beside it and points
  at its middle, or among wedges, at its outer end.
- The card grows beyond A6 if its numbers would be too small to read, as with more than about 140
  servings or 100 wedges in a round tier, or with many digits. All of its panels grow together.
- An unknown field in an order is refused.
- A new guide replaces the folder's old one, and a refused order leaves the old one there. A run
  that's cut short may leave a template with no card, but never with another order's card.

### Wedges
- Only a round tier may ask for wedges. On any other it's a mistake in the order, which is reported
  before the sheets are counted.
- The tier's share is cut in wedges of equal angle, with one cut for each, from the middle to the edge.
  Cut 1 points to the top of the drawing, and the rest follow clockwise. One serving isn't cut.
  The angles stay equal even where the supports' holes make the wedges uneven.
- A cut is drawn from the very middle, even if a support's hole is there.
- Each support's × is at least 3 mm across as it's printed, and stands on a white disc that hides the
  cuts beneath it. The disc is the size of the hole, but no smaller than a number or than the × needs,
  and otherwise no more than twice as wide as a number. The numbers keep off it.
- A wedge has to be thick enough to lift, as any serving does. A tier whose wedges don't pass is never
  cut in rows instead.
- To see whether supports are to blame for thin wedges, the tier is tried without any, in the same
  number of wedges. That goes too for a pillar so wide that the cake has no room for its guests.
- A hole that two cuts cross would leave a wedge in two pieces, unless it covers the middle. Other
  tiers then take more servings, as for a share that's too thin, or else the order is refused. A hole
  whose edge is at the middle covers it. One that all but touches the middle or a cut, within about 1%
  of its radius, may count either way.
- A hole may not part a wedge from even a crumb. So a 1.2 cm dowel that's 1 cm from the middle gets
  12 wedges refused.
- Each wedge is measured without its part of the holes. If that puts the servings outside the
  tolerance, no other sharing is tried. The baker is told which tier's wedges differ most, and the
  tolerance that the order needs.

### Sheets
- Nothing is printed within 10 mm of the paper's edge. Inside that, the top 15 mm hold the label, and
  the rest is the window.
- The label gives the title, the sheet's number, the total and a 10 cm ruler. For a cake or a grown
  panel it adds the tier, any digit's place, the row and column, and which way the top lies. The first
  sheet's label says how to trim and tape, even if its own cake needs no taping.
- Each tier or digit has sheets of its own, which show no other cake. Its width and length, with 5 mm
  more on every side, are covered by the fewest rows and columns of windows that overlap by 10 mm. An
  exact fit counts, to a thousandth of a millimetre. The cake lies in the middle of them.
- A cake is turned only if that saves sheets. It's a quarter turn clockwise, numbers and all.
- Sheets go by tier, digit, row and column, from the top left of the paper as it's taped. A sheet is
  printed even if the cake doesn't reach its window.
- Each overlap has two blue diamonds, which keep off numbers and supports where there's room, and are
  see-through where there isn't. A dotted line through them shows where to trim the sheet that goes on
  top, which is the left or upper one.
- A cake's servings are white on its sheets. The card keeps its colors.
- Each of a cake's numbers is whole on at least one sheet. It's where the template has it, unless that's
  beyond the windows: then it points at its cut from inside them.
- The card follows on new sheets, with a dotted line around each panel. A6 panels go two to a sheet,
  or four on A3, and are turned only if those on a sheet don't fit upright.
- If the card has grown, each panel is covered as a cake is, at the size that card.svg gives it, even
  a roomy tier's. Its numbers stay where they are, so one that has grown wider than an overlap may be
  whole only once it's taped.
- A template of more than 100 sheets is refused with its count, before any other fault is looked for
  in the cake. The card's sheets have no limit.
- A refused order leaves the folder's old sheets. Any guide that's saved removes them first, with or
  without `--paper`, and new sheets are saved last.
