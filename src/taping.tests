// A model of the baker, who has only the printed sheets and tapes them together by their marks. It
// calls none of the program.
import ./readback { Disc, Label, PrintedTier, Spot, Stroke }

// Everything is measured in millimetres from the sheet's top left corner. A box is given by its
// diagonal. The drawings are whole, though only what's in the window is printed.
pub data PrintedSheet {
  size: Spot,
  label: Stroke,
  words: List<Text>,  // each line of the label
  window: Stroke,
  drawings: List<PrintedTier>,
  marks: List<Spot>,
  trims: List<List<Spot>>,
}

// A sheet in its place, with its corner measured from the first sheet's.
pub data Taped { sheet: PrintedSheet, row: Int, column: Int, corner: Spot }

pub fn plus(a: Spot, b: Spot) -> Spot { (a.0 + b.0, a.1 + b.1) }

pub fn minus(a: Spot, b: Spot) -> Spot { (a.0 - b.0, a.1 - b.1) }

// The pages are rounded to a thousandth of a millimetre.
pub fn is_same(a: Spot, b: Spot) -> Bool { readback.distance(a, b) < 0.01 }

// Whether the spot is in the box, by at least this much.
pub fn is_inside(spot: Spot, box: Stroke, room: F64) -> Bool {
  box.from.0 + room - 0.002 <= spot.0 <= box.to.0 - room + 0.002
    and box.from.1 + room - 0.002 <= spot.1 <= box.to.1 - room + 0.002
}

// Returns the drawing with each spot moved. The move may turn and enlarge it.
pub fn moved(drawing: PrintedTier, move: fn(Spot) -> Spot) -> PrintedTier {
  zoom = readback.distance(move((0.0, 0.0)), move((1.0, 0.0)))
  PrintedTier {
    outline: drawing.outline.map(stroke => stroke.moved(move)),
    cuts: drawing.cuts.map(stroke => stroke.moved(move)),
    crosses: drawing.crosses.map(move),
    tints: drawing.tints.map(tint => readback.Tint {
      rings: tint.rings.map(ring => ring.map(move)),
    }),
    labels: drawing.labels.map(label => Label {
      text: label.text,
      foot: move(label.foot),
      font_size: zoom * label.font_size,
      disc: Disc { center: move(label.disc.center), radius: zoom * label.disc.radius },
      target: move(label.target),
    }),
  }
}

// Reads an SVG transform, and returns its steps in the order that they act.
fn steps(transform: Str) -> List<(Text, List<F64>)> {
  transform.words()
    .map(word => {
      (name, some(rest)) = word.trim_suffix(")").cut('(') else panic("a step has arguments")
      (Text(name), rest.split(',').map(each => each.to_float() else panic("it's a number")))
    })
    .reversed()
}

fn transformed(start: Spot, all: [(Text, List<F64>)]) -> Spot {
  var spot = start
  for (name, numbers) in all {
    (cos, sin) = (numbers[0].to_radians().cos(), numbers[0].to_radians().sin())
    spot = match name {
      "translate" => plus(spot, (numbers[0], numbers[1]))
      "rotate" => (spot.0 * cos - spot.1 * sin, spot.0 * sin + spot.1 * cos)
      "scale" => (spot.0 * numbers[0], spot.1 * numbers[0])
      else => panic("the model knows each step")
    }
  }

  spot
}

fn drawing(group: Str) -> PrintedTier {
  all = steps(group.cut('"').0)
  [tier] = readback.read(group) else panic("a drawing is of one tier")
  moved(tier, spot => transformed(spot, all))
}

// Returns the box that clips the group which holds this text.
fn clip_around(svg: Str, text: Str) -> Stroke {
  (before, some(_)) = svg.cut_text(text) else panic("the sheet has {text}")
  id = (before.split_text(`clip-path="url(#`).last() else panic("it's clipped")).cut(')').0
  (_, some(box)) = svg.cut_text("<clipPath id=\"{id}\">") else panic("the sheet has its clip")
  from = (readback.attribute(box, "x"), readback.attribute(box, "y"))
  Stroke {
    from,
    to: plus(from, (readback.attribute(box, "width"), readback.attribute(box, "height"))),
  }
}

fn paths(svg: Str, class: Str) -> List<List<Spot>> {
  svg.lines()
    .filter(line => line.contains("class=\"{class}\""))
    .flat_map(line => readback.parts(line))
}

fn text_of(line: Str) -> Text? { Text(try (try line.strip_suffix("</text>")).cut('>').1) }

fn sheet(svg: Str) -> PrintedSheet {
  page = readback.page(svg.lines()[0])
  if page.zoom != 1.0 { panic("a unit of a sheet is a millimetre") }
  PrintedSheet {
    size: page.extent,
    label: clip_around(svg, `class="ruler"`),
    words: svg.cut_text(`class="drawing"`).0.lines().filter_map(line => text_of(line)),
    window: clip_around(svg, `class="drawing"`),
    drawings: svg.split_text(`class="drawing" transform="`).list()[1..].map(each => drawing(each)),
    marks: paths(svg, "mark").map(corners => readback.span(readback.joining(corners)).at(0.5)),
    trims: paths(svg, "trim"),
  }
}

pub fn read(html: Str) -> List<PrintedSheet> {
  html.split_text("<svg").list()[1..].map(svg => sheet(svg))
}

type Side = left | top | right | bottom

// Returns the marks that lie within a centimetre of this side of the window.
fn PrintedSheet.marks_on(self, side: Side) -> List<Spot> {
  @marks
    .filter(mark => match side {
      :left => mark.0 < @window.from.0 + 10.0
      :top => mark.1 < @window.from.1 + 10.0
      :right => mark.0 > @window.to.0 - 10.0
      :bottom => mark.1 > @window.to.1 - 10.0
    })
    .sorted_by(mark => mark.0 + mark.1)
}

// Trims the earlier sheet through its two marks, and lays it on the next so that those meet the
// next one's. Returns where the next one's corner then lies.
fn join(earlier: Taped, side: Side, next: PrintedSheet) -> Spot {
  [first, second] = earlier.sheet.marks_on(side) else panic("an overlap has two marks")
  [one, other] =
    next.marks_on(if side is :right { :left } else { :top }) else panic("so has its other sheet")
  expect is_same(minus(second, first), minus(other, one))
    and readback.distance(first, second) > 50.0
  expect earlier.sheet.trims.any(trim => {
    line = Stroke { from: trim[0], to: trim[1] }
    line.gap(first) < 0.01 and line.gap(second) < 0.01
  })

  plus(earlier.corner, minus(first, one))
}

// Tapes the first of these sheets to as many as its marks call for, row by row.
pub fn tape(sheets: [PrintedSheet]) -> List<Taped> {
  columns =
    1 + (sheets.find_where(each => each.marks_on(:right).is_empty()) else panic("a row ends"))
  var taped = List<Taped>()
  for at, next in sheets {
    (row, column) = (at / columns, at % columns)
    var corners = List<Spot>()
    if column > 0 { corners.push(join(taped[at - 1], :right, next)) }
    if row > 0 { corners.push(join(taped[at - columns], :bottom, next)) }
    corner = corners.first() else (0.0, 0.0)
    expect corners.all(other => is_same(other, corner))
    taped.push(Taped { sheet: next, row, column, corner })
    if column + 1 == columns and next.marks_on(:bottom).is_empty() { break }
  }

  // No mark is left over.
  rows = taped.size / columns
  expect taped.sum(each => each.sheet.marks.size) == 4 * (2 * rows * columns - rows - columns)
  taped
}
