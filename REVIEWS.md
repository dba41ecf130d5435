# Reviews

## 2027-01-07, of b3ec653
**No bug was found.**

### What was tried
- 8,000 random orders with wedges and 900 without, with dowels in the middle, on a cut, or just
  touching either. None crashed. Each guide's SVG files were read back for the count of servings,
  their volumes, and numbers that lie off the page, on the card's words or on another cut.
- 3,000 wedge orders with one dowel, each mirrored and turned six ways. The verdict changed only for
  holes within about a millimetre of a limit.
- The most wedges that cakes of 5 to 60 cm give, against the largest circle that fits in a wedge.
- Odd orders: `wedges` as null, text or a number, repeated fields, files cut short, the limits of
  each number, and titles with markup or control characters.
- Orders and folders reached through links and pipes, a full standard output, and two runs at once.
- Large orders: 10,000 servings (33 s), 1,500 wedges, 30 tiers, 20 digits and 81 supports.
- Cards, a template and a set of sheets, by eye in Chromium.

### For the owner to decide
These all follow NOTES.md, but could hurt a baker or a customer. Lengths are in centimetres.

1. **Ordinary dowels get an ordinary wedge cake refused as too thin.** A 25 cm round with 1 cm dowels
   at (±5, 0) and (0, ±5) is refused for 12 wedges. It gives 10 at most, and 36 without the dowels.
   Even one 1 mm skewer at (0, 4) gets a 20 cm round refused for 12, where 28 pass without it. Any
   nick in a wedge's side makes a neck of a taper that's otherwise allowed. The message doesn't
   mention the supports, so the baker can't tell that they're the cause.
2. **A middle dowel's × is hard to see among wedges.** On the card of a 30 cm round in 24 wedges with
   a 0.6 cm dowel at (0, 0), it's a 2 mm brown mark on the red spot where the cuts meet. The card says
   to pull out the supports that are marked ×, so a customer could miss this one.
3. **Uneven wedges get an order refused though another sharing passes.** Take 21 guests at 20%, and
   two tiers 10 cm high: a 15 cm round in wedges with a 2 cm support at (3, 3), and a 25 cm round.
   It's refused, and told to try 24.4%. Yet 5 wedges and 16 servings can each be cut, and are within
   15.3% of each other.
4. **A dowel that's just off the middle gets wedges refused.** A 24 cm round with a 1.2 cm dowel at
   (1, 0) is refused for 12, over a crumb. NOTES.md already asks about this.
5. **The search refuses some cakes that have room.** A 28 cm 3 with a 1.5 cm dowel at (7, 5) is refused
   for 17 and told to try fewer guests, though 18 passes.
6. **A serving may have a long thin tail.** In a 23 cm "40" for 34, the one to the left of cut 22 is
   10 cm long and narrows to 4 mm, which looks likely to break when it's lifted.
