import ./order { Order }
import ./samples { numeral_tier, round_tier }
import ./taping

test "a label is in the guide's language, and the first says how to trim and tape" {
  guide = Guide(Order { guests: 4, tiers: [numeral_tier("11", 30)] })
  printed = taping.read(draw(guide, :pt, :a4).html)
  expect printed[3].words == [
    "Guia de corte",
    "Folha 4 de {printed.size}",
    "Andar 1 de 1, algarismo 2 de 2 · Linha 1 de 1, coluna 2 de 2 · Topo do bolo: à direita →",
    "Imprima em 100%: esta régua mede 10 cm.",
  ]

  expect printed[0].words[4].starts_with("Recorte") and printed[0].words[4].contains("fita")
}

test "each sheet has the title and a ruler of 10 cm" {
  guide = Guide(Order { title: "Ana & <b>João", guests: 2, tiers: [round_tier(20, 5)] })
  html = draw(guide, :en, each(Paper.all)).html
  expect not html.contains("<b>")
  expect taping.read(html).all(sheet => sheet.words[0] == "Ana &amp; &lt;b&gt;João")
  expect html.count(" v-2.5 v2.5 h10".repeat(10) + " v-2.5\"") == html.count("<svg")
}

test "the card's sheets have its words" {
  guide = Guide(Order { guests: 25, tiers: [round_tier(15, 10), round_tier(30, 10)] })
  html = draw(guide, :en, :a4).html
  last = html.split_text("<svg").last() else panic("it has sheets")
  expect last.contains(">Card · Cut it out along the dotted lines.<")
  for line in card.draw(guide, :en).lines() {
    if line.starts_with("<text") { expect last.contains(line) }
  }
}

test "a control character in a title is replaced, as it is on the card" {
  guide = Guide(Order { title: "a\0b", guests: 1, tiers: [round_tier(10, 5)] })
  expect taping.read(draw(guide, :en, :a4).html)[0].words[0] == "a\u{FFFD}b"
}
