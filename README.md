# cakecut

Divides round, heart-shaped and numeral cakes into equal servings with straight knife cuts, and
makes a guide to slip into the box. Build it with `stet release -o out/cakecut`, and then:

    $ out/cakecut examples/wedding.json tmp/wedding
    90 servings, within 2.8% of each other (tolerance 5%)
      tier 1: 10 servings of about 114 ml
      tier 2: 26 servings of about 116 ml
      tier 3: 54 servings of about 117 ml

That saves two files in the folder, in Portuguese, or in English with `--language en`:
- **template.svg** has each tier at full size, with its cuts numbered. Print it at 100%, on large
  paper or with the printer's poster mode, and check the 10 cm ruler at the top.
- **card.svg** shows the cutting order, on an A6 panel for each tier.

It exits with 1 if no layout passes, and says why and what to try. It exits with 2 for a mistake in
the order, and with 3 if the guide can't be saved. A party cake takes under a second, and 10,000
servings take about 20 s. Refusing a large cake that nearly fits can take a minute.

## The order
Lengths are in centimetres, from 0.1 to 1000, with up to two decimal places.

```json
{
  "title": "5 anos do Pedro",
  "guests": 20,
  "tiers": [
    {
      "outline": {"shape": "numeral", "digits": "5", "length": 35},
      "height": 6,
      "supports": [{"x": 0, "y": 13, "diameter": 0.8}]
    }
  ]
}
```

| Field | Meaning |
|-|-|
| `guests` | How many servings the whole cake gives. |
| `tiers` | From the top down. Each has an `outline`, a `height` and any `supports`. |
| `outline` | The `shape` is `round` with a `diameter`, `heart` with a `length`, or `numeral` with `digits` and a `length`. A length runs from top to bottom of the shape, seen from above. A heart or each digit may also be given a `width`. |
| `supports` | Dowels or pillars through this tier, each with a `diameter`, at `x` right of and `y` above the middle of the tier. |
| `tolerance_percent` | How much larger one serving may be than another, from 0.1 to 100, with one decimal place. It's 10 if left out. |
| `min_thickness` | The thinnest serving that can be lifted. It's 2 if left out. |
| `title` | Printed at the top of the guide. It may be left out. |

## How sure it is
**Proved**
- Sharing among tiers gives every guest one serving, with none over and at least one from each tier
  or digit. A layout has exactly as many pieces as its share.
- The test of tolerance passes exactly when no measured volume exceeds another by more than the
  tolerance. Measuring the volumes is only tested.
- No file is saved or removed unless a guide was made.

**Checked on every run,** on the finished pieces. It's proved that no guide is made without this.
- There are as many servings as guests, and they're within the tolerance.
- The servings of each tier or digit in the guide add up to it.
- Each serving is one connected piece, and thick enough to lift.

**Only tested**
- The geometry, including what those checks measure, and that the printed lines give those pieces.
  The tests read the cuts back from the SVG files and flood a grid to count and measure the pieces,
  to about 1%. They also check the template's size, and that the card has the same cuts.
- That the sharing is the most even one, and that servings are compact.

The search for a layout isn't exhaustive, so it may refuse a cake that could just have been cut.
