import ./order { Order, Tier }
import ./readback
import ./samples { outline, round_tier, supports_at, wedge_tier }
import ./sight

test "each tier has an A6 panel, with the steps that it needs" {
  bottom = round_tier(30, 10, [(0, 0, 1)])
  card = draw(Guide(Order { guests: 25, tiers: [round_tier(15, 10), bottom] }), :en)
  expect card.contains(`width="210mm" height="148mm"`)
  expect card.count("Set this tier apart") == 2 and card.count("Pull out the supports") == 1
  expect card.contains("Cut in order, 1 to 4,") and card.contains("Cut in order, 1 to 19,")
}

test "a cake for one or two has no order to follow" {
  for_one = Order { guests: 1, tiers: [round_tier(10, 5)] }
  expect draw(Guide(for_one), :pt).contains(">Sirva sem cortar.<")
  expect draw(Guide(Order { ..for_one, guests: 2 }), :en).contains(">Cut straight along the line.<")
}

test "only a panel of wedges says to cut from the middle outward, and not for one serving" {
  guide = Guide(Order { guests: 25, tiers: [wedge_tier(15, 10), round_tier(30, 10)] })
  expect draw(guide, :en).contains(">Cut in order, 1 to 5, from the middle outward.<")
  expect draw(guide, :en).contains(">Cut in order, 1 to 19, stopping where each line ends.<")
  expect draw(guide, :pt).contains(">Corte na ordem, de 1 a 5, do centro para fora.<")

  for_one = draw(Guide(Order { guests: 1, tiers: [wedge_tier(10, 5)] }), :en)
  expect for_one.contains(">Serve it uncut.<") and not for_one.contains("middle outward")
}

test "a crowded card is printed larger" {
  card = draw(Guide(Order { guests: 170, tiers: [round_tier(60, 5)] }), :pt)
  expect card.contains(`viewBox="0 0 105 148"`) and card.contains(`width="115.`)
}

test "a cut's number isn't printed over a thin dowel's cross" {
  three = Tier { outline: outline(3, 40, 31), height: 7, supports: supports_at([(0, 0, 0.5)]) }
  [panel] = readback.read(draw(Guide(Order { guests: 55, tiers: [three] }), :pt))
    else panic("there's one tier")
  expect panel.labels.all(label => {
    readback.distance(label.disc.center, panel.crosses[0]) > label.disc.radius
  })
}

// How wide characters print in the title's font, Liberation Serif Bold, as a share of its size.
// These were measured in a browser.
const printed_widths: List<(Text, F64)> = [
  (" ,.", 0.25),
  ("ilí'", 0.28),
  ("fjt!-", 0.34),
  ("Iscerzçéê", 0.45),
  ("0123456789?Jagovxyáãõó", 0.5),
  ("Sbdhknpquú", 0.56),
  ("FPBELTZÉ", 0.67),
  ("ACDNRUVXYwÃÇæ", 0.73),
  ("GHKOQÕ", 0.78),
  ("&m❤", 0.84),
  ("@M", 0.95),
  ("%WÆ—…", 1.0),
  ("🎂🎈", 1.25),
]

type Pick = Int where 0 <= it <= 99
type Run = Int where 1 <= it <= 40
type Runs = List<(Pick, Run)> where 1 <= it.size <= 6

test "any title is printed inside the card's border" (runs: Runs) {
  characters =
    printed_widths.flat_map(((group, width)) => group.char_list().map(each => (each, width)))
  var title = "A", width = 0.73
  for (pick, count) in runs {
    (character, advance) = characters[pick % characters.size]
    title.add("{character}".repeat(count))
    width += advance * F64(count)
  }

  card = draw(Guide(Order { title, guests: 1, tiers: [round_tier(10, 5)] }), :pt)
  (_, some(rest)) = card.cut_text(`font-size="`) else panic("the title comes first")
  size = rest.cut('"').0.to_float() else panic("a size is a number")
  expect width * size < 97.0
}

test "a middle dowel's cross can be seen where the wedges' cuts meet" {
  tier = wedge_tier(30, 10, [(0, 0, 0.6)])
  [[cross]] = sight.crosses(draw(Guide(Order { guests: 24, tiers: [tier] }), :pt))
    else panic("there's one support")
  expect cross.is_clear and cross.width >= 3.0
}
