import ./order { Order, Tier }
import ./printing
import ./readback
import ./samples { numeral_tier, round_tier, supports_at, wedge_tier }
import ./taping

test "a label is in the guide's language, and the first says how to trim and tape" {
  guide = Guide(Order { guests: 4, tiers: [numeral_tier("11", 30)] })
  printed = taping.read(draw(guide, :pt, :a4).html)
  expect printed[3].words == [
    "Guia de corte",
    "Folha 4 de {printed.size}",
    "Andar 1 de 1, algarismo 2 de 2 · Linha 1 de 1, coluna 2 de 2 · Topo do bolo: à direita →",
    "Imprima em 100%: esta régua mede 10 cm.",
  ]

  expect printed[0].words[4].starts_with("Recorte") and printed[0].words[4].contains("fita")
}

test "each sheet has the title and a ruler of 10 cm" {
  guide = Guide(Order { title: "Ana & <b>João", guests: 2, tiers: [round_tier(20, 5)] })
  html = draw(guide, :en, each(Paper.all)).html
  expect not html.contains("<b>")
  expect taping.read(html).all(sheet => sheet.words[0] == "Ana &amp; &lt;b&gt;João")
  expect html.count(" v-2.5 v2.5 h10".repeat(10) + " v-2.5\"") == html.count("<svg")
}

test "the card's sheets have its words" {
  guide = Guide(Order { guests: 25, tiers: [round_tier(15, 10), round_tier(30, 10)] })
  html = draw(guide, :en, :a4).html
  last = html.split_text("<svg").last() else panic("it has sheets")
  expect last.contains(">Card · Cut it out along the dotted lines.<")
  for line in card.draw(guide, :en).lines() {
    if line.starts_with("<text") { expect last.contains(line) }
  }
}

test "a control character in a title is replaced, as it is on the card" {
  guide = Guide(Order { title: "a\0b", guests: 1, tiers: [round_tier(10, 5)] })
  expect taping.read(draw(guide, :en, :a4).html)[0].words[0] == "a\u{FFFD}b"
}

test "the wedding's sheets are its template, on any paper" {
  guide = Guide(order.read(samples.wedding_json))
  for paper in Paper.all { printing.check(guide, paper) }
}

test "each digit has its own sheets, numbers and supports, turned or not" {
  tier = Tier {
    outline: :numeral(order.Numeral { digits: "15", length: 35, width: 24 }),
    height: 6,
    supports: supports_at([(-13, 0, 1), (14, 15, 1)]),
  }

  guide = Guide(Order { guests: 20, tiers: [tier] })
  for paper in Paper.all { printing.check(guide, paper) }
}

test "the sheets show a tier's wedges, with the seams through their middle" {
  tiers = [wedge_tier(15, 10), wedge_tier(30, 10, [(0, 0, 1.2)])]
  guide = Guide(Order { guests: 35, tiers })
  for paper in Paper.all { printing.check(guide, paper) }
}

test "sheets that the cake doesn't reach still join the others" {
  printing.check(Guide(Order { guests: 6, tiers: [round_tier(109, 5)] }), :a4)
}

test "the marks keep off the numbers and the supports" {
  // The seam runs down the middle of the cake, along its first cut and over both dowels.
  guide = Guide(Order { guests: 16, tiers: [round_tier(25, 5, [(0, 11, 1), (0, -11, 1)])] })
  for sheet in taping.read(draw(guide, :en, :a4).html)[..2] {
    drawing = sheet.drawings[0]
    expect sheet.marks.size == 2 and drawing.crosses.size == 2
    for mark in sheet.marks {
      expect drawing.crosses.all(cross => readback.distance(cross, mark) > 5.0 + 3.0)
      expect drawing.labels.all(label => readback.distance(label.disc.center, mark) > 4.0 + 3.0)
    }
  }
}

test "A6 panels go two to a sheet, or four on A3" {
  count = each(1..=5)
  guide = Guide(Order { guests: 2 * count, tiers: List.filled(count, round_tier(10, 5)) })
  for paper in Paper.all { printing.check(guide, paper) }
}

test "a card that has grown is spread over sheets, with none of its panels shrunk" {
  set_time_limit(120s)
  long = Tier {
    outline: :numeral(order.Numeral { digits: "1111111", length: 20, width: 17 }),
    height: 5,
  }

  guide = Guide(Order { guests: 115, tiers: [round_tier(10, 5), long], tolerance_percent: 50 })
  expect readback.page(card.draw(guide, :en)).zoom > 2.0
  for paper in Paper.all { printing.check(guide, paper) }
}
