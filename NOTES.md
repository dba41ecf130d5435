# Notes

## Rules that must always hold
1. Making the cuts on the guide gives exactly the number of servings ordered, with no cake left over.
2. Each serving is one connected piece.
3. No guest gets more than another by more than the stated tolerance, whichever tiers they're served from.
4. No serving is too thin to lift, and none has a flap that would snap off.
5. If no layout passes, the baker is told why, and no guide is written.
6. The template is the size of the cake, and the card shows the same cuts in the same order.
7. Taped together by their marks, a cake's sheets are its template at full size, with every edge,
   cut, number and support, and nothing lost at a join.
8. The paper never changes the cuts or the servings.
9. However a run ends, sheets are never left beside another order's template or card.
10. In a tier of wedges, every cut points at the middle, and every guest gets some of the outer edge.
11. A refusal of wedges as too thin blames the supports exactly when those wedges would pass without them.
12. A customer can see every support's × among the wedges.

## Other rules

### The cake
- An unknown field in an order is a mistake.
- The heart and the digits are our own drawings, so a cake from a tin of another shape has to be
  trimmed to the template.
- Each digit of a numeral is a cake of its own. A tier's digits stand in a row, 8% of their length
  apart, and supports are measured from the middle of that row.
- A round cake and a support's hole are true circles. They're drawn with straight edges, and with
  more of those for smaller servings, so that the tolerance holds on the cake itself.
- A support has to be wholly inside the cake and clear of the others. It goes right through its tier,
  and is pulled out before the cake is cut, as the guide says. A cut may cross the hole that it leaves,
  and the hole holds no cake.
- A support that all but touches an edge, another support, a wedge's cut or the middle of the wedges,
  within about 1% of its radius, may count either way.

### Sharing the servings
- Every tier and digit is served, so an order with fewer guests than those is refused.
- A sharing needs 0.01% to spare, so one that's exactly at the tolerance is refused, and the baker is
  told the tolerance that it needs.
- If a tier's share is too thin, or has a wedge in two pieces, other tiers take more servings, as far
  as the tolerance allows. If that isn't enough, the refusal names the first tier that failed, looking
  at tiers of wedges before the others. Another may fail too.
- Within a tier or digit that isn't in wedges, the servings are always equal. The tolerance isn't used
  to make one thick enough, so some digits that are twice as wide as they're long are refused for 3.

### Too thin to lift
A serving or a wedge is too thin, whatever its tier's height, if no circle of `min_thickness` fits in
it, or if it has one of these necks:

| Neck | Narrower than | With this much of the serving on each side |
|-|-|-|
| One that would break the serving | `min_thickness` | over a tenth |
| A flap's | a quarter of `min_thickness` | over a twentieth |
| A thread | a tenth of `min_thickness` | over 0.3%, which is a crumb |

A neck is at an inward corner or curve, so a pointed tip or a plain taper has none. A 23 cm "40" for 34
has a serving that's 10 cm long and narrows to 4 mm. A neck may also be a tear from hole to hole, even
a bent one, and is then as wide as the walls on its way add up to. For a thread, it's enough that each
of those walls is that thin, though one such wall beside a hole does no harm. A serving with over
10,000 ways to tear counts as too thin.

### Cuts
- Unless a tier asks for wedges, each cut goes from edge to edge of one piece, across any holes, at a
  multiple of 15°. Level and upright cuts are preferred, so a round cake is usually cut in rows.
- The search gives up within seconds for a party cake. With supports of 1 to 3 cm and servings of 9 to
  15 cm², it refuses about four orders in ten.

### Wedges
- There's one cut for each wedge, except that one serving isn't cut. Cut 1 points to the top of the
  drawing, and the rest follow clockwise. Each is drawn from the very middle, even if a hole is there.
- A hole that two cuts cross leaves a wedge in two pieces, even if one is only a crumb, unless the
  hole covers the middle or has its edge there. So a 1.2 cm dowel that's 1 cm from the middle gets 12
  wedges refused.
- A tier whose wedges don't pass is never cut in rows instead.
- To see whether supports are to blame for thin wedges, the tier is tried without any, in the same
  number of wedges. That goes too for a pillar so wide that the cake has no room for its guests.
- Each wedge is measured without its part of the holes. If that puts the servings outside the
  tolerance, the angles stay equal and no other sharing is tried. The baker is told which tier's wedges
  differ most, and the tolerance that the order needs.

### The template and the card
- Cuts are numbered from 1 in each tier. A cut's number sits on the cut, clear of the other cuts and
  numbers and of the middle of each support. If the cut is too short or too crowded for that, the
  number stands beside it and points at its middle, or among wedges, at its outer end.
- Among wedges, each support's × is at least 3 mm across as it's printed, and stands on a white disc
  that hides the cuts beneath it. The disc is the size of the hole, but no smaller than a number or
  than the × needs, and otherwise no more than twice as wide as a number. The numbers keep off it.
- The card grows beyond A6 if its numbers would be too small to read, as with more than about 140
  servings or 100 wedges in a round tier, or with many digits. All of its panels grow together.

### Sheets
- Nothing is printed within 10 mm of the paper's edge. Inside that, the top 15 mm hold the label, and
  the rest is the window.
- The label gives the title, the sheet's number, the total and a 10 cm ruler. For a cake or a grown
  panel it adds the tier, any digit's place, the row and column, and which way the top lies. The first
  sheet's label says how to trim and tape, even if its own cake needs no taping.
- A tier's or a digit's sheets show no other cake. Its width and length, with 5 mm more on every side,
  are covered by the fewest rows and columns of windows that overlap by 10 mm. An exact fit counts, to
  a thousandth of a millimetre. The cake lies in the middle of them. If it's turned to save sheets,
  that's a quarter turn clockwise, numbers and all.
- Sheets go by tier, digit, row and column, from the top left of the paper as it's taped. A sheet is
  printed even if the cake doesn't reach its window.
- Each overlap has two blue diamonds, which keep off numbers and supports where there's room, and are
  see-through where there isn't. A dotted line through them shows where to trim the sheet that goes on
  top, which is the left or upper one.
- A cake's servings are white on its sheets. The card keeps its colors.
- Each of a cake's numbers is whole on at least one sheet. It's where the template has it, unless that's
  beyond the windows: then it points at its cut from inside them.
- The card follows on new sheets, with a dotted line around each panel. A6 panels go two to a sheet,
  or four on A3, and are turned only if those on a sheet don't fit upright.
- If the card has grown, each panel is covered as a cake is, at the size that card.svg gives it, even
  a roomy tier's. Its numbers stay where they are, so one that has grown wider than an overlap may be
  whole only once it's taped.
- A template of too many sheets is refused with its count. That comes after a mistake such as wedges
  on a heart, and before any other fault is looked for in the cake. The card's sheets have no limit.

### Saving
- A new guide replaces the folder's old one, and a refused order leaves the old one there, sheets and
  all.
- The old sheets are removed first, and any new ones are saved last. A run that's cut short may leave
  a template with no card, but never with another order's card.
