# cakecut

cakecut helps a bakery that sells party cakes by the number of servings. It works out how to divide
a round, heart-shaped or numeral cake into equal servings with straight knife cuts, and it makes a
guide to slip into the box.

## From an order to a guide
You describe the cake in a JSON file, which is called an order. This one is examples/five.json. It
asks for 20 servings from a number 5 that's 35 cm long and 6 cm high, and has one dowel.

```json
{
  "title": "5 anos do Pedro",
  "guests": 20,
  "tiers": [
    {
      "outline": {"shape": "numeral", "digits": "5", "length": 35},
      "height": 6,
      "supports": [{"x": 0, "y": 13, "diameter": 0.8}]
    }
  ]
}
```

Build the program in the project's folder. Then give it the order, and a folder for the guide:

    $ stet build -o tmp/cakecut
    $ tmp/cakecut examples/five.json tmp/five
    20 servings, within 0.0% of each other (tolerance 10%)
      tier 1: 20 servings of about 172 ml

The guide is now in tmp/five. It's in Portuguese, unless you add `--language en`. It has two files:
- **template.svg** has each tier at full size, with its cuts numbered. Print it at 100%, on large
  paper, and check the 10 cm ruler at the top.
- **card.svg** shows the cutting order, on an A6 panel for each tier. This card tells the customer to
  pull out the dowel, mark the template's lines on the cake, and make cuts 1 to 19 in order.

A party cake takes up to about a second, and 10,000 servings take about half a minute. There are more
orders to try in examples/, including a wedding cake of three tiers. To make a fully checked build
for the shop, run `stet release -o out/cakecut`.

## Writing an order
Lengths are in centimetres, from 0.1 to 1000, with up to two decimal places.

| Field | Meaning |
|-|-|
| `guests` | The whole cake gives this many servings, one for each guest. |
| `tiers` | The tiers are listed from the top down. Each has an `outline`, a `height` and any `supports`, and may ask for `wedges`. |
| `outline` | The `shape` is `round` with a `diameter`, `heart` with a `length`, or `numeral` with `digits` and a `length`. A length runs from top to bottom of the shape, seen from above. A heart or each digit may also be given a `width`. |
| `supports` | These are the dowels or pillars through a tier. Each has a `diameter`, and stands `x` right of and `y` above the middle of the tier. |
| `wedges` | If this is `true`, the tier is cut in wedges, which only a round one can be. It's `false` if left out. |
| `tolerance_percent` | One serving may be this much larger than another, from 0.1 to 100, with one decimal place. It's 10 if left out. |
| `min_thickness` | This is the thinnest that a serving can be and still be lifted. It's 2 if left out. |
| `title` | This is printed at the top of the guide. It may be left out. |

## Printing on the shop's paper
With `--paper a4`, `a3` or `letter`, the program also saves **sheets.html**, for an ordinary printer:

    $ tmp/cakecut examples/five.json tmp/five --paper a4
    20 servings, within 0.0% of each other (tolerance 10%)
      tier 1: 20 servings of about 172 ml
    3 sheets of A4: 2 for the template and 1 for the card

Open that file in a browser and print it at 100%. Each tier or digit has its own sheets, labeled by
row and column. Trim along the dotted blue lines, lay each sheet on its neighbor so that the blue
diamonds match, and tape them. The card comes last, to be cut out. A template may take up to 100
sheets. A guide that's saved without `--paper` removes the folder's old sheets.

## Cutting in wedges
A round tier with `"wedges": true` is cut in wedges of equal angle, from the middle to the edge, so
that every guest gets some of the outer edge. The summary then calls its servings wedges.

Wedges have to be as even and as easy to lift as any serving, and they can't move to avoid a support.
So a 15 cm cake gives at most 20 wedges, though it gives more servings in rows.

**A ring of dowels usually allows only about 8 to 16 wedges,** from a cake of 20 to 30 cm that would
give 28 to 43 without it. A dowel's hole leaves a weak neck in a slim wedge. A 25 cm round gives 36
wedges, and with four 1 cm dowels that are 5 cm from its middle, it gives 10. The refusal says when
the supports are the cause. Then move them, serve fewer guests, or cut that tier without wedges.

## When an order is refused
If no layout passes, the program says why and what to try, and exits with 1. It exits with 2 for a
mistake in the order or the options, or a template of too many sheets, and with 3 if the guide can't
be saved or its summary can't be printed.

The search for a layout isn't exhaustive, so it may refuse a cake that could have been cut. That's
likeliest when there are supports and the servings are small, even with an ordinary dowel, since it
doesn't aim its cuts at the holes. Refusing a large cake that nearly fits can take a few minutes.

**A roomy cake shouldn't be refused as too thin.** With no supports and the usual thickness, a cake is
roomy if it's at least 17 cm long and its servings are 12 cm² or more. Any `width` that it's given has
to be from 12 cm to one and a half times its length. Outside those limits, even a few guests may be
refused: a 16 cm 1 can't be cut for 4.

## What's proved and what's only tested
### Proved
- A guide has one serving for each guest, and none over.
- A guide has every tier that was ordered, at the height ordered, with one cake for the tier or one
  for each of its digits. That each has the right outline and holes is only tested.
- Each tier or digit gets a share of at least one serving.
- An order for a heart or a numeral in wedges is refused.
- Servings count as even exactly when no measured volume exceeds another by more than the tolerance.
  Measuring the volumes is only tested.
- No file is saved or removed unless a guide was made.
- No file is saved until the step that removes the old sheets has succeeded. That it removes the
  right file, and that new sheets come last, is only tested.
- A cake of a given width and length gets enough rows and columns of sheets to cover it with 5 mm to
  spare, and the fewest that do, upright or turned. It's turned only if that saves a sheet. Measuring
  the cake is only tested.

These proofs don't cover reading the order's numbers from its file, or what's drawn and printed.
None says that an order is ever accepted.

### Checked on every run
The program checks these rules on the finished pieces. It's proved that no guide is made unless that
check passes.
- The cakes that were cut are the ones that the order gives, in order, with their supports' holes.
- The servings are within the tolerance, and those of each tier or digit add up to it.
- Each serving is one connected piece, and thick enough to lift: a circle of `min_thickness` fits in
  it, and it has no narrower neck with over a tenth of it on each side. Nor has it a flap of over a
  twentieth, on a neck under a quarter as thick. It may still taper to a long thin point.
- In a tier without wedges, making the guide's cuts again, in order, gives exactly its servings.
- In a tier of wedges, every cut starts at the middle, and every serving has a stretch of the outer
  edge. That the cuts reach the edge and give those servings, at equal angles and in clockwise
  order, is only tested.

The check uses the same code as the search to draw an outline, make a cut and judge thickness, so it
wouldn't see a mistake in those. The tests below are there for that.

### Only tested
The tests use fixed orders, and random ones with up to four tiers and 48 guests. They read the saved
files back with models that call none of the program.
- **The servings are fair.** The printed cuts can be made in their order, and give one piece for each
  guest. The pieces meet the tolerance to within 0.02%, with a round cake and each support taken as a
  true circle. The sharing is the most even one. Wedges have one cut each, evenly spaced from the top
  and clockwise, and equal stretches of the outer edge. Other servings are compact.
- **The servings can be lifted.** Each has a core, and no neck, flap or thread. The model of necks looks
  only where two edges come closest, so a long tapering tail is judged by the program alone.
- **The guide is true and legible.** The template is full size, with the supports where they were
  ordered, and the card shows the same. Each number sits on its own cut or points at it, clear of the
  others. Each × among wedges is at least 3 mm across, on a light ground. A title stays inside the
  card's border, going by the widths of one font.
- **The sheets tape together** into the template and the card, with each of a cake's numbers whole on
  some sheet. Chromium prints the wedding's sheets one to a page. No other browser was tried.
- **A refusal gives the right reason.** The tolerance that it advises is the least that shares the
  servings, or more if holes make wedges uneven. Wedges are refused as parted only if two cuts cross a
  hole, and supports are blamed for thin wedges exactly when those would pass without them.
- **A roomy cake isn't refused as too thin.** Nor are wedges with no supports, if a circle of the least
  thickness fits in each with 0.2 mm to spare. slow/roomy.sh tries many roomy cakes, and
  test/ordinary.sh has tighter ones that must be cut too.
- **The same order gives the same guide,** and the paper changes neither the template nor the card.
- **Two orders' files are never mixed,** after a power cut while saving, or by two runs at once.
