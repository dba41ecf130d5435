# cakecut

Divides round, heart-shaped and numeral cakes into equal servings with straight knife cuts, and
makes a guide to slip into the box. Build it with `stet release -o out/cakecut`, and then:

    $ out/cakecut examples/wedding.json tmp/wedding
    90 servings, within 2.9% of each other (tolerance 5%)
      tier 1: 10 servings of about 114 ml
      tier 2: 26 servings of about 116 ml
      tier 3: 54 servings of about 117 ml

That saves two files in the folder, in Portuguese, or in English with `--language en`:
- **template.svg** has each tier at full size, with its cuts numbered. Print it at 100%, on large
  paper, and check the 10 cm ruler at the top.
- **card.svg** shows the cutting order, on an A6 panel for each tier.

With `--paper a4`, `a3` or `letter` it also saves **sheets.html**, for the shop's own printer, and
the summary ends with a line such as:

    9 sheets of A4: 7 for the template and 2 for the card

Open that file in a browser and print it at 100%. Each tier or digit has its own sheets, labeled by
row and column. Trim along the dotted blue lines, lay each sheet on its neighbor so that the blue
diamonds match, and tape them. The card comes last, to be cut out. A template may take up to 100
sheets. A guide that's saved without `--paper` removes the folder's old sheets.

A round tier with `"wedges": true` is cut in wedges of equal angle, from the middle outward, so that
every guest gets some of the outer edge. Its line in the summary says so:

      tier 1: 8 wedges of about 221 ml

Wedges have to be as even and as easy to lift as any serving, and they can't move to avoid a support.
So a 15 cm cake gives at most 20 wedges, though it gives more servings in rows.

**A ring of dowels usually allows only about 8 to 16 wedges,** from a cake of 20 to 30 cm that would
give 28 to 43 without it. A dowel's hole leaves a weak neck in a slim wedge. A 25 cm round gives 36
wedges, and with four 1 cm dowels that are 5 cm from its middle, it gives 10. The refusal says when
the supports are the cause. Then move them, serve fewer guests, or cut that tier without wedges.

It exits with 1 if no layout passes, and says why and what to try. It exits with 2 for a mistake in
the order or the options, or a template of too many sheets, and with 3 if the guide can't be saved or
its summary can't be printed.

A party cake takes up to about a second, and 10,000 servings take about half a minute. Refusing a
large cake that nearly fits can take a few minutes.

## The order
Lengths are in centimetres, from 0.1 to 1000, with up to two decimal places.

```json
{
  "title": "5 anos do Pedro",
  "guests": 20,
  "tiers": [
    {
      "outline": {"shape": "numeral", "digits": "5", "length": 35},
      "height": 6,
      "supports": [{"x": 0, "y": 13, "diameter": 0.8}]
    }
  ]
}
```

| Field | Meaning |
|-|-|
| `guests` | How many servings the whole cake gives. |
| `tiers` | From the top down. Each has an `outline`, a `height` and any `supports`, and may ask for `wedges`. |
| `outline` | The `shape` is `round` with a `diameter`, `heart` with a `length`, or `numeral` with `digits` and a `length`. A length runs from top to bottom of the shape, seen from above. A heart or each digit may also be given a `width`. |
| `supports` | Dowels or pillars through this tier, each with a `diameter`, at `x` right of and `y` above the middle of the tier. |
| `wedges` | `true` to cut this tier in wedges, which only a round one can be. It's `false` if left out. |
| `tolerance_percent` | How much larger one serving may be than another, from 0.1 to 100, with one decimal place. It's 10 if left out. |
| `min_thickness` | The thinnest serving that can be lifted. It's 2 if left out. |
| `title` | Printed at the top of the guide. It may be left out. |

## How sure it is
**Proved**
- A guide has one serving for each guest, and none over.
- A guide has every tier that was ordered, at the height ordered, with one cake for the tier or one
  for each of its digits. That each has the right outline and holes is only tested.
- Each tier or digit gets a share of at least one serving.
- An order for a heart or a numeral in wedges is refused.
- Servings count as even exactly when no measured volume exceeds another by more than the tolerance.
  Measuring the volumes is only tested.
- No file is saved or removed unless a guide was made.
- No file is saved until the step that removes the old sheets has succeeded. That it removes the
  right file, and that new sheets come last, is only tested.
- A cake of a given width and length gets enough rows and columns of sheets to cover it with 5 mm to
  spare, and the fewest that do, upright or turned. It's turned only if that saves a sheet. Measuring
  the cake is only tested.

These proofs don't cover reading the order's numbers from its file, or what's drawn and printed.
None says that an order is ever accepted.

**Checked on every run,** on the finished pieces. It's proved that no guide is made unless it passes.
- The cakes that were cut are the ones that the order gives, in order, with their supports' holes.
- The servings are within the tolerance, and those of each tier or digit add up to it.
- Each serving is one connected piece, and thick enough to lift: a circle of `min_thickness` fits in
  it, and it has no narrower neck with over a tenth of it on each side. Nor has it a flap of over a
  twentieth, on a neck under a quarter as thick. It may still taper to a long thin point.
- In a tier without wedges, making the guide's cuts again, in order, gives exactly its servings.
- In a tier of wedges, every cut starts at the middle, and every serving has a stretch of the outer
  edge. That the cuts reach the edge and give those servings, at equal angles and in clockwise
  order, is only tested.

The check uses the same code as the search to draw an outline, make a cut and judge thickness, so it
wouldn't see a mistake in those. The tests below are there for that.

**Only tested,** on fixed orders and on drawn ones with up to four tiers and 48 guests. The tests
read the SVG files back with models that call none of the program.
- The printed cuts can be made in their order, and give as many pieces as there are guests. Those
  are found by flooding a grid, and measured against the tolerance to within 0.02%, with a round
  cake and each support taken as a true circle.
- A tier's printed wedges have one cut each, evenly spaced from the top and clockwise, and equal
  stretches of the outer edge. A hole gets them refused as parted only if two cuts cross it.
- The examples, which ask for no wedges, give byte for byte the guides that they gave before wedges.
- Each printed serving has a core, and no neck, flap or thread. The model of necks looks only where
  two edges come closest, so a long tapering tail is judged by the program alone.
- Each number sits on its own cut or points at it, clear of other cuts, numbers and supports.
- Among wedges, each support's × is at least 3 mm across, with only a light ground between its arms,
  on the template, the card and the sheets.
- The template is full size, with the supports where they were ordered, and the card shows the same.
- Taped by their marks, each cake's sheets are its template, with each number whole on some sheet,
  and the card's sheets are the card. The paper changes neither of those files.
- A power cut while saving, or two runs at once, never leaves sheets beside another order's files.
- Chromium prints the wedding's sheets one to a page, on each paper. No other browser was tried.
- A title stays inside the card's border, going by the widths of one font.
- A refusal for too few guests, too many, or uneven shares is right, and the tolerance that it
  advises is the least that shares the servings, or more if holes make wedges uneven.
- A roomy cake isn't refused as too thin. With no supports and the usual thickness, that's servings
  of 12 cm² or more, from a cake that's at least 17 cm long. Any `width` that it's given has to be
  from 12 cm to one and a half times its length. slow/roomy.sh tries many such cakes, and
  test/ordinary.sh has tighter ones that must be cut too. A 16 cm 1 can't be cut for 4.
- Wedges with no supports aren't refused as too thin if a circle of the least thickness fits in each
  with 0.2 mm to spare.
- A refusal of wedges as too thin blames the supports exactly when the tier gives those wedges
  without them.
- The sharing is the most even one, servings other than wedges are compact, and the same order gives the same guide.

The search for a layout isn't exhaustive, so it may refuse a cake that could have been cut. That's
likeliest when there are supports and the servings are small, even with an ordinary dowel, since it
doesn't aim its cuts at the holes.
