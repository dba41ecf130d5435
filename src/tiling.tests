import ./order { Length, Tier }
import ./samples { numeral_tier, outline, round_tier }

fn sheets_for(paper: Paper, tiers: List<Tier>) -> Int {
  paper.template_sheets(Order { guests: 1, tiers })
}

expect Paper.all.map(paper => paper.window().millimetres())
  == [point(190.0, 262.0), point(277.0, 385.0), point(195.9, 244.4)]

test "an exact fit counts, and a tenth of a millimetre more takes another sheet" {
  cases: List<(Paper, Length, Int, Int)> = [
    (:a4, 18, 1, 2),
    (:a4, 25.2, 2, 4),
    (:a4, 36, 4, 6),
    (:a3, 26.7, 1, 2),
    (:letter, 18.59, 1, 2),
    (:letter, 23.44, 2, 4),
  ]

  for (paper, diameter, exact, over) in cases {
    expect sheets_for(paper, [round_tier(diameter, 8)]) == exact
    expect sheets_for(paper, [round_tier(diameter + 0.01, 8)]) == over
  }
}

test "an exact fit counts for every shape, wherever a digit stands in its row" {
  shape = each(0, 1, 2, 3, 4, 5, 6, 7, 8, 9, 10, 13)
  tier = Tier { outline: outline(shape, 23.44, 18.59), height: 7 }
  expect sheets_for(:letter, [tier]) == if shape == 13 { 3 } else { 1 }
}

test "a drawing is turned only if that saves sheets" {
  expect Paper.a4.cover(Extent { width: 240_000, height: 350_000 })
    == Grid { paper: :a4, columns: 2, rows: 1, is_turned: true }
  expect Paper.a4.cover(Extent { width: 200_000, height: 200_000 })
    == Grid { paper: :a4, columns: 2, rows: 1, is_turned: false }
}

test "each tier and digit has sheets of its own" {
  expect sheets_for(:a4, [numeral_tier("111", 5), round_tier(5, 5), round_tier(210, 5)]) == 112
}
