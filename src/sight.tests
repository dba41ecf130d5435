// A model of the customer's eyes. It reads a tier's shapes in the order that they're painted, to
// find what's on top at a spot. It calls none of the program.
import ./readback { Disc, Spot, Stroke }

type Paint = light | dark | cross
type Shape = disc(Disc) | area(List<Stroke>) | lines(List<Stroke>, width: F64)
data Coat { shape: Shape, paint: Paint }

// A support's ×, with its width in the page's units. It's clear if it's all there, and nothing but
// a light ground shows between its arms.
pub data Cross { width: F64, is_clear: Bool }

fn Shape.covers(self, spot: Spot) -> Bool {
  match self {
    :disc(disc) => readback.distance(disc.center, spot) <= disc.radius
    :area(edges) => readback.surround(edges, spot)
    :lines(all, width) => all.any(line => line.gap(spot) <= width / 2.0)
  }
}

// A color is light if each of its red, green and blue is at least three quarters.
fn fill_of(line: Str) -> Paint {
  (_, some(rest)) = line.cut_text(` fill="`) else panic("the shape has a fill")
  color = rest.cut('"').0
  if color == "white" or [1, 3, 5].all(at => color[at] is 'c'..='f') { :light } else { :dark }
}

// Reads a tier to the end of its group. The digits lie on their discs, so they're left out.
fn coats(tier_svg: Str) -> List<Coat> {
  var all = List<Coat>(), depth = 1
  for line in tier_svg.lines()[1..] {
    depth += line.count("<g ") - line.count("</g>")
    if depth == 0 { break }
    styled = if line.contains("stroke-width") { line } else { tier_svg }
    width = readback.attribute(styled, "stroke-width")
    if line.starts_with("<circle") {
      center = (readback.attribute(line, "cx"), readback.attribute(line, "cy"))
      radius = readback.attribute(line, "r")
      all.push(Coat { shape: :disc(Disc { center, radius }), paint: fill_of(line) })
    } else if line.starts_with("<path") {
      edges = readback.parts(line).flat_map(part => readback.joining(part))
      all.push(
        if line.contains(`class="support"`) {
          Coat { shape: :lines(edges, width), paint: :cross }
        } else if line.contains(" fill=") {
          Coat { shape: :area(edges), paint: fill_of(line) }
        } else {
          Coat { shape: :lines(edges, width), paint: :dark }
        }
      )
    }
  }

  all
}

fn tiers(svg: Str) -> List<List<Coat>> {
  svg.split_text(`class="tier"`).list()[1..].map(tier_svg => coats(tier_svg))
}

// The paper is white.
fn paint_at(all: [Coat], spot: Spot) -> Paint {
  all.last_where(coat => coat.shape.covers(spot))?.paint else :light
}

// Looks at a grid of spots over the square that the × spans. Its arms are the grid's diagonals.
fn look_at(arms: [Stroke], all: [Coat]) -> Cross {
  box = readback.span(arms)
  var is_clear = true
  for row in 0..=12 {
    for column in 0..=12 {
      paint = paint_at(all, (box.at(F64(column) / 12.0).0, box.at(F64(row) / 12.0).1))
      is_on_arm = row == column or row + column == 12
      if paint is :dark or (is_on_arm and paint is not :cross) { is_clear = false }
    }
  }

  Cross { width: min(box.to.0 - box.from.0, box.to.1 - box.from.1), is_clear }
}

// Returns the crosses of each tier that's drawn on the page.
pub fn crosses(svg: Str) -> List<List<Cross>> {
  tiers(svg).map(all => all.filter_map(coat => {
    if coat is Coat { shape: :lines(arms, _), paint: :cross } { look_at(arms, all) } else { none }
  }))
}

// Returns the light discs of each tier that's drawn on the page.
pub fn grounds(svg: Str) -> List<List<Disc>> {
  tiers(svg).map(all => all.filter_map(coat => {
    if coat is Coat { shape: :disc(disc), paint: :light } { disc } else { none }
  }))
}

// Whether the cross can be seen, when each of the page's units prints as `zoom` millimetres.
pub fn Cross.is_visible(self, zoom: F64) -> Bool { @is_clear and @width * zoom >= 3.0 }

fn is_seen_under(shapes: Str) -> Bool {
  svg = """
    <g class="tier">
    <g stroke-width="0.4">
    <path class="cut" d="M0,-9 0,9"/>
    {shapes}
    <path class="support" d="M-2,-2 2,2M-2,2 2,-2"/>
    </g>
    </g>
    """

  crosses(svg) == [[Cross { width: 4.0, is_clear: true }]]
}

test "the model sees a cut through a cross, unless a light ground hides all of it" {
  expect is_seen_under(`<circle cx="0" cy="0" r="3" fill="white"/>`)
  expect not is_seen_under(`<circle cx="0" cy="0" r="1.5" fill="white"/>`)
  expect not is_seen_under(`<circle cx="0" cy="0" r="3" fill="#b3265a"/>`)
  expect not is_seen_under("")
}
