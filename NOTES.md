# Notes

## Open questions about the spec
- **Is the guest count for each tier, or for the cake?** The command "shares the servings among
  tiers", so we take one count for the whole cake, and one serving for each guest.
- **What is the tolerance measured against?** We take the strictest reading: the largest serving
  exceeds the smallest by no more than the tolerance, across all the tiers.
- **Do supports stay in while the cake is cut?** We assume that they're pulled out first, and the
  guide says so. A cut may cross the hole that one leaves, and the hole holds no cake.
- **How thin is too thin to lift?** The spec gives no figure, so the baker may state one. It's 2 cm
  otherwise, whatever the tier's height.
- **How is an outline given?** By a shape and its size. The heart and the digits are our own
  drawings, so a cake from a tin of another shape has to be trimmed to the template.

## Rules that must always hold
1. Making the cuts on the guide gives exactly the number of servings ordered, with no cake left over.
2. Each serving is one connected piece.
3. No guest gets more than another by more than the stated tolerance, whichever tiers they're served from.
4. No serving is too thin to lift.
5. If no layout passes, the baker is told why, and no guide is written.
6. The template is the size of the cake, and the card shows the same cuts in the same order.
