// Tapes printed sheets together as the baker would, and checks that they're the template and
// the card again. The orders come from sheets.tests and drawn.tests.
import ./card
import ./guide { Guide }
import ./readback { PrintedTier, Spot, Stroke }
import ./sheets
import ./sight
import ./taping { PrintedSheet, Taped, is_inside, is_same, minus, plus }
import ./template
import ./tiling { Paper }

table size_of(paper: Paper) -> Spot {
  :a4     => (210.0, 297.0)
  :a3     => (297.0, 420.0)
  :letter => (215.9, 279.4)
}

// Lays windows in a line until they're long enough.
fn windows_for(length: F64, window: F64) -> Int {
  var count = 1, covered = window
  while covered < length + 10.0 - 0.002 {
    count += 1
    covered += window - 10.0
  }

  count
}

// Returns each of a tier's cakes by itself, as the template has it.
fn cakes(tier_svg: Str) -> List<PrintedTier> {
  whole = readback.read(tier_svg)[0]
  tier_svg.lines().filter(line => line.contains(`class="outline"`)).map(line => {
    edges = readback.parts(line).flat_map(ring => readback.joining(ring))
    box = readback.span(edges)
    PrintedTier {
      outline: edges,
      cuts: whole.cuts.filter(cut => is_inside(cut.at(0.5), box, 0.0)),
      labels: whole.labels.filter(label => is_inside(label.target, box, 0.0)),
      crosses: whole.crosses.filter(cross => is_inside(cross, box, 0.0)),
    }
  })
}

fn is_near_window(stroke: Stroke, window: Stroke) -> Bool {
  box = readback.span([stroke])
  box.from.0 <= window.to.0
    and window.from.0 <= box.to.0
    and box.from.1 <= window.to.1
    and window.from.1 <= box.to.1
}

// The sheet has each of the strokes that reaches its window, and none but these.
fn check_strokes(printed: [Stroke], wanted: [Stroke], window: Stroke) {
  expect printed.all(
    each => wanted.any(it => is_same(it.from, each.from) and is_same(it.to, each.to))
  )
  for each in wanted {
    if is_near_window(each, window) {
      expect printed.any(it => is_same(it.from, each.from) and is_same(it.to, each.to))
    }
  }
}

fn dots(spots: [Spot]) -> List<Stroke> { spots.map(spot => Stroke { from: spot, to: spot }) }

fn check_lines(printed: PrintedTier, wanted: PrintedTier, window: Stroke) {
  check_strokes(printed.outline, wanted.outline, window)
  check_strokes(printed.cuts, wanted.cuts, window)
  check_strokes(dots(printed.crosses), dots(wanted.crosses), window)
}

// Checks that the sheets are the fewest that cover this box of the original, that each label says
// where its sheet goes, and that once they're taped they show the original's lines. Returns the
// original as it should lie on each sheet.
fn check_taped(taped: [Taped], name: Str, original: PrintedTier, box: Stroke) -> List<PrintedTier> {
  window = taped[0].sheet.window
  (room, size) = (minus(window.to, window.from), minus(box.to, box.from))
  upright = (windows_for(size.0, room.0), windows_for(size.1, room.1))
  turned = (windows_for(size.1, room.0), windows_for(size.0, room.1))
  is_turned = turned.0 * turned.1 < upright.0 * upright.1
  last = taped[taped.size - 1]
  expect (last.column + 1, last.row + 1) == if is_turned { turned } else { upright }

  middle = Stroke { from: window.from, to: plus(last.corner, window.to) }.at(0.5)
  var views = List<PrintedTier>()
  for each in taped {
    expect is_same(
      each.corner,
      (F64(each.column) * (room.0 - 10.0), F64(each.row) * (room.1 - 10.0)),
    )
    row = "Row {each.row + 1} of {last.row + 1}"
    column = "column {each.column + 1} of {last.column + 1}"
    top = if is_turned { "to the right →" } else { "up ↑" }
    expect each.sheet.words.has("{name} · {row}, {column} · Top of the cake: {top}")

    wanted = taping.moved(original, spot => {
      (x, y) = minus(spot, box.at(0.5))
      plus(minus(middle, each.corner), if is_turned { (-y, x) } else { (x, y) })
    })

    [printed] = each.sheet.drawings else panic("a sheet shows no other cake")
    check_lines(printed, wanted, window)
    views.push(wanted)
  }

  views
}

// Each number is whole on some sheet, at its size, and names the cut that it does on the template.
// It stands where it does there, unless no sheet would have shown that whole.
fn check_numbers_on_sheets(taped: [Taped], views: [PrintedTier]) {
  window = taped[0].sheet.window
  var whole = Set<Text>()
  for place, each in taped {
    wanted = views[place]
    printed = each.sheet.drawings[0].labels
    for label in printed {
      at = wanted.labels.find_where(it => it.text == label.text) else panic("it's this cake's")
      (center, radius) = (label.disc.center, label.disc.radius)
      expect radius.is_near(wanted.labels[at].disc.radius, 0.001)
      expect wanted.cuts[at].gap(label.target) < 0.01
      expect wanted.cuts.all(cut => cut == wanted.cuts[at] or cut.gap(center) > radius)
      expect printed.all(
        it => it == label or readback.distance(it.disc.center, center) > 2.0 * radius
      )
      expect is_same(center, wanted.labels[at].disc.center)
        or not views.any(view => is_inside(view.labels[at].disc.center, window, radius))
      if is_inside(center, window, radius) { whole.add(label.text) }

      // Whatever part of it falls on another sheet is printed there too.
      for other in taped {
        there = minus(plus(center, each.corner), other.corner)
        if is_inside(there, window, -radius) {
          expect other.sheet.drawings[0].labels.any(it => is_same(it.disc.center, there))
        }
      }
    }
  }

  expect whole == Set.of(views[0].labels.map(label => label.text))
}

// Returns each box that a dotted line runs all the way around.
fn cut_outs(sheet: PrintedSheet) -> List<Stroke> {
  sheet.trims.filter(trim => trim.size == 5).map(trim => readback.span(readback.joining(trim)))
}

fn colors(panel: PrintedTier) -> List<Stroke> {
  panel.tints.map(tint => readback.span(tint.edges())) + dots(panel.labels.map(label => label.foot))
}

// A6 panels are whole and apart on their sheets, each inside a line of its own size.
fn check_small_panels(panels: [PrintedTier], printed: [PrintedSheet], paper: Paper) {
  groups = panels.chunks(if paper is :a3 { 4 } else { 2 }).list()
  expect printed.size == groups.size
  for place, sheet in printed {
    boxes = cut_outs(sheet)
    expect sheet.marks.is_empty()
    expect sheet.drawings.size == groups[place].size and boxes.size == groups[place].size
    is_turned = paper is not :a3 and boxes.size == 2
    for at, box in boxes {
      expect is_same(
        minus(box.to, box.from),
        if is_turned { (148.0, 105.0) } else { (105.0, 148.0) },
      )
      expect is_inside(box.from, sheet.window, 1.0) and is_inside(box.to, sheet.window, 1.0)
      expect boxes[..at].all(other => other.to.0 <= box.from.0 or other.to.1 <= box.from.1)
      wanted = taping.moved(groups[place][at], spot => {
        (x, y) = minus(spot, (52.5, 74.0))
        plus(box.at(0.5), if is_turned { (-y, x) } else { (x, y) })
      })

      check_lines(sheet.drawings[at], wanted, sheet.window)
      check_strokes(colors(sheet.drawings[at]), colors(wanted), sheet.window)
    }
  }
}

// The sheets have each of the card's panels at its size, with its colored shapes and its numbers.
fn check_card_on_sheets(card_svg: Str, printed: [PrintedSheet], paper: Paper) {
  zoom = readback.page(card_svg).zoom
  var panels = readback.read(card_svg)
  for at, edit panel in panels {
    panel = taping.moved(panel, ((x, y)) => (zoom * (x - 105.0 * F64(at)), zoom * y))
  }

  if zoom == 1.0 {
    check_small_panels(panels, printed, paper)
    return
  }

  var used = 0
  for at, panel in panels {
    taped = taping.tape(printed[used..])
    box = Stroke { from: (0.0, 0.0), to: (105.0 * zoom, 148.0 * zoom) }
    views = check_taped(taped, "Card · Tier {at + 1} of {panels.size}", panel, box)
    for place, each in taped {
      check_strokes(colors(each.sheet.drawings[0]), colors(views[place]), each.sheet.window)
      [line] = cut_outs(each.sheet) else panic("a panel has a line around it")
      expect line.length().is_near(box.length(), 0.01)
    }

    used += taped.size
  }

  expect used == printed.size
}

// Every cross on the sheets can be seen, whether it's on a cake or on the card.
fn check_crosses_on_sheets(html: Str) {
  for drawing in html.split_text(`class="drawing"`).list()[1..] {
    (_, some(rest)) = drawing.cut_text("scale(") else panic("a drawing has a scale")
    zoom = rest.cut(')').0.to_float() else panic("a scale is a number")
    expect sight.crosses(drawing)[0].all(cross => cross.is_visible(zoom))
  }
}

pub fn check(guide: Guide, paper: Paper) {
  printout = sheets.draw(guide, :en, paper)
  printed = taping.read(printout.html)
  size = size_of(paper)
  expect printout.html.contains("@page \{ size: {size.0}mm {size.1}mm; margin: 0 }")
  for at, sheet in printed {
    expect sheet.label.from == (10.0, 10.0) and is_same(sheet.label.to, (size.0 - 10.0, 25.0))
    expect sheet.words.has("Sheet {at + 1} of {printed.size}")
    expect sheet.words.any(line => line.starts_with("Trim along")) == (at == 0)
    expect sheet.size == size and sheet.window.from == (10.0, 25.0)
    expect is_same(sheet.window.to, minus(size, (10.0, 10.0)))
  }

  var used = 0
  for tier, tier_svg in template.draw(guide, :en).split_text("<g class=").list()[1..] {
    own = cakes("<g class={tier_svg}")
    for at, cake in own {
      var name = "Tier {tier + 1} of {guide.order.tiers.size}"
      if guide.order.tiers[tier].outline is :numeral(_) {
        name.add(", digit {at + 1} of {own.size}")
      }

      taped = taping.tape(printed[used..])
      check_numbers_on_sheets(taped, check_taped(taped, name, cake, readback.span(cake.outline)))
      expect taped.all(each => each.sheet.drawings[0].tints.is_empty())
      used += taped.size
    }
  }

  expect used == printout.template_sheets and used == paper.template_sheets(guide.order)
  expect used + printout.card_sheets == printed.size
  check_card_on_sheets(card.draw(guide, :en), printed[used..], paper)
  if guide.order.tiers.all(tier => tier.wedges) { check_crosses_on_sheets(printout.html) }
}
