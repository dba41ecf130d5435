# Reviews

## 2027-01-07, of 4570d2e
**Two bugs were found.** Neither gives a wrong guide or loses a file. Lengths are in centimetres.

### Bugs
1. **Some roomy numerals are refused as too thin.**

       {"guests": 24, "tiers": [{"height": 6,
         "outline": {"shape": "numeral", "digits": "3", "length": 22, "width": 26}}]}

   This should get a guide. README.md says that a cake of 16 cm or more, with no supports and the
   usual thickness, isn't refused as too thin for servings of 12 cm², and these are 13.7 cm². A layout
   exists, since the same order is cut if it adds the stricter `"min_thickness": 2.5`.

   The program exits with 1: "each one tried for tier 1 has a piece too thin to lift (under 2 cm)". It
   advises fewer guests or a smaller `min_thickness`, though 25 to 28 guests pass. Two more cakes that
   the README's rule covers are refused in the same words:
   - A 1 that's 16 to 16.2 long, for 4 guests, at 25 cm² each. It's cut for 3, and for 5 to 11. At 16.2
     there's a layout: take the guide for `"min_thickness": 1.98`, and move cut 3 to the middle of the
     stem. Each half of the stem is then 2.025 wide, and the servings are within 2.4%.
   - A 3 that's 24 long and 16 wide, for 18 guests, at 12.2 cm² each. It's cut for 17, and for 19 to 22.
2. **A folder whose path ends in `/.` can't be saved to.** `cakecut examples/heart.json out/.` should
   save the guide in out, as it does for `out/./`, and as `.` saves it in the current folder. It exits
   with 3, even if out exists, and says `the guide wasn't saved: "(an invalid path, such as one with a
   name that's empty, . or .., or contains a slash)": the path or the operation is invalid`.

### What was tried
The last review looked mostly at wedges, so this one looked at cakes without them. The random orders
and the times are of a release build, and the bugs were seen again in tmp/main.
- 10,400 orders against the README's rule on roomy cakes, with every shape, and 4,000 of them with a
  width. They include each digit from 16 to 26 long, by halves, for every count that the rule covers.
- 359 bakery orders of up to five tiers and 400 guests, with rings of dowels, and 3,000 odd ones, with
  stretched shapes, huge supports and extreme heights and tolerances. None crashed.
- 4,500 of those guides were read back by a separate program, for the count, the volumes, necks, cuts
  that end on an edge or an earlier cut, and where the numbers lie. Those with sheets were checked for
  every cut, and for each number whole on some sheet. Only two odd orders showed anything: a number on
  the card's border beside a 14 cm support, and rounding on a 1.5 cm cake.
- Taking a refusal's advice on tolerance, in 60 orders. It gave a guide in 51, and the rest were then
  refused as too thin.
- Orders with a byte-order mark, in Latin-1, or with fields in the wrong place. Odd names for the order
  and the folder, options before and between them, and saves that fail partway at a limit on file size.

### For the owner to decide
1. **Nearly a tenth of a serving may hang by 4 mm of cake.** In an 18 cm 3 for 11, the serving to the
   right of cut 5 has 8.9% of itself on a neck of 3.9 mm. NOTES.md allows up to 10% on a neck of 2 mm.
   If that bit breaks off, the guest loses nearly the whole tolerance. It happens with roomy servings
   too, as these are 12 cm².
2. **The tolerance is never used to make a serving thick enough.** A cake's servings are always made
   equal, so the 1 in bug 1 is refused even at 100%, where a difference of 2.4% would do.
3. **A looser tolerance can make a refusal much slower.** A crowded cake of three tiers for 74 was
   refused in 3 s at 10%, and in 30 s at 30%. One for 347 took 71 s at 25%. Nothing is printed meanwhile.

## 2027-01-07, of b3ec653
**No bug was found.**

### What was tried
- 8,000 random orders with wedges and 900 without, with dowels in the middle, on a cut, or just
  touching either. None crashed. Each guide's SVG files were read back for the count of servings,
  their volumes, and numbers that lie off the page, on the card's words or on another cut.
- 3,000 wedge orders with one dowel, each mirrored and turned six ways. The verdict changed only for
  holes within about a millimetre of a limit.
- The most wedges that cakes of 5 to 60 cm give, against the largest circle that fits in a wedge.
- Odd orders: `wedges` as null, text or a number, repeated fields, files cut short, the limits of
  each number, and titles with markup or control characters.
- Orders and folders reached through links and pipes, a full standard output, and two runs at once.
- Large orders: 10,000 servings (33 s), 1,500 wedges, 30 tiers, 20 digits and 81 supports.
- Cards, a template and a set of sheets, by eye in Chromium.

### For the owner to decide
These all follow NOTES.md, but could hurt a baker or a customer. Lengths are in centimetres.

1. **Ordinary dowels get an ordinary wedge cake refused as too thin.** A 25 cm round with 1 cm dowels
   at (±5, 0) and (0, ±5) is refused for 12 wedges. It gives 10 at most, and 36 without the dowels.
   Even one 1 mm skewer at (0, 4) gets a 20 cm round refused for 12, where 28 pass without it. Any
   nick in a wedge's side makes a neck of a taper that's otherwise allowed. The message doesn't
   mention the supports, so the baker can't tell that they're the cause.
2. **A middle dowel's × is hard to see among wedges.** On the card of a 30 cm round in 24 wedges with
   a 0.6 cm dowel at (0, 0), it's a 2 mm brown mark on the red spot where the cuts meet. The card says
   to pull out the supports that are marked ×, so a customer could miss this one.
3. **Uneven wedges get an order refused though another sharing passes.** Take 21 guests at 20%, and
   two tiers 10 cm high: a 15 cm round in wedges with a 2 cm support at (3, 3), and a 25 cm round.
   It's refused, and told to try 24.4%. Yet 5 wedges and 16 servings can each be cut, and are within
   15.3% of each other.
4. **A dowel that's just off the middle gets wedges refused.** A 24 cm round with a 1.2 cm dowel at
   (1, 0) is refused for 12, over a crumb. NOTES.md already asks about this.
5. **The search refuses some cakes that have room.** A 28 cm 3 with a 1.5 cm dowel at (7, 5) is refused
   for 17 and told to try fewer guests, though 18 passes.
6. **A serving may have a long thin tail.** In a 23 cm "40" for 34, the one to the left of cut 22 is
   10 cm long and narrows to 4 mm, which looks likely to break when it's lifted.
