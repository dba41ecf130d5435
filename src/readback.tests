// A model of the customer, who has only the printed page. It reads the outlines and the cuts back
// from an SVG file, and finds the pieces by flooding a fine grid. It calls none of the program.

pub type Spot = (F64, F64)
pub data Stroke { from: Spot, to: Spot }
pub data Disc { center: Spot, radius: F64 }

// A cut's number, with the middle of its baseline, and the disc that it's printed on. Its target
// is the disc's center, or the tip of the disc's pointer if there is one.
pub data Label { text: Text, foot: Spot, font_size: F64, disc: Disc, target: Spot }

// A colored shape. Its first ring is its outside, and any others are holes.
pub data Tint { rings: List<List<Spot>> }

pub data PrintedTier {
  outline: List<Stroke> = [],
  cuts: List<Stroke> = [],
  labels: List<Label> = [],
  tints: List<Tint> = [],
  crosses: List<Spot> = [],
}

// A page's size in its own units, and how many millimetres each of those prints as.
pub data Page { extent: Spot, zoom: F64 }

// `has_core` says whether a circle of the given thickness fits, give or take a cell. `spot` is in
// the patch, and is the center of that circle if there is one.
pub data Patch { area: F64, spot: Spot, has_core: Bool }

fn spot(text: Str) -> Spot {
  (x, some(y)) = text.cut(',') else panic("a spot has a comma")
  (x.to_float() else panic("x is a number"), y.to_float() else panic("y is a number"))
}

// Returns the corners of each part of a path. A closed part ends with its first corner again.
pub fn parts(line: Str) -> List<List<Spot>> {
  (_, some(rest)) = line.cut_text(` d="M`) else panic("a path has data")
  rest.cut('"').0.split('M').map(part => {
    spots = part.trim_suffix("Z").words().map(word => spot(word))
    if part.ends_with("Z") { spots + [spots[0]] } else { spots }
  })
}

pub fn joining(spots: [Spot]) -> List<Stroke> {
  List.filled_by(spots.size - 1, at => Stroke { from: spots[at], to: spots[at + 1] })
}

fn strokes(line: Str) -> List<Stroke> { parts(line).flat_map(part => joining(part)) }

pub fn attribute(line: Str, name: Str) -> F64 {
  (_, some(rest)) = line.cut_text(" {name}=\"") else panic("the element has {name}")
  rest.cut('"').0.to_float() else panic("{name} is a number")
}

// A pointer is a triangle whose base runs through the disc's center.
fn tip_of(pointer: Str, center: Spot) -> Spot {
  [left, base, _] = strokes(pointer) else panic("a pointer is a triangle")
  if base.gap(center) > 0.01 { panic("a pointer comes out of its disc") }
  left.from
}

// Reads the label whose text is on the last of these lines.
fn label(lines: [Str]) -> Label {
  [.., before, circle, text] = lines else panic("a label follows the cuts")
  center = (attribute(circle, "cx"), attribute(circle, "cy"))
  Label {
    text: text.trim_suffix("</text>").cut_last('>').1 else panic("it's an element"),
    foot: (attribute(text, "x"), attribute(text, "y")),
    font_size: attribute(text, "font-size"),
    disc: Disc { center, radius: attribute(circle, "r") },
    target: if before.contains(`class="pointer"`) { tip_of(before, center) } else { center },
  }
}

pub fn page(svg: Str) -> Page {
  (_, some(rest)) = svg.cut_text(`viewBox="0 0 `) else panic("the page has a view box")
  extent = spot(rest.cut('"').0.replace(" ", ","))
  root = svg.cut_text("<title>").0.replace("mm\"", "\"")
  zoom = attribute(root, "width") / extent.0
  if not (attribute(root, "height") / extent.1).is_near(zoom, 0.001) {
    panic("the page is stretched")
  }

  Page { extent, zoom }
}

pub fn read(svg: Str) -> List<PrintedTier> {
  var tiers = List<PrintedTier>()
  lines = svg.lines()
  for at, line in lines {
    if line.contains(`class="tier"`) { tiers.push(PrintedTier {}) }
    if tiers.is_empty() { continue }
    edit tier = tiers[tiers.size - 1]
    if line.starts_with("<path d=") { tier.tints.push(Tint { rings: parts(line) }) }
    if line.contains(`class="outline"`) { tier.outline.append(strokes(line)) }
    if line.contains(`class="support"`) { tier.crosses.push(strokes(line)[0].at(0.5)) }
    if line.contains(`class="cut"`) { tier.cuts.append(strokes(line)) }
    if line.contains(`class="order"`) { tier.labels.push(label(lines[..at + 1])) }
  }

  tiers
}

pub fn distance(a: Spot, b: Spot) -> F64 { (a.0 - b.0).hypot(a.1 - b.1) }

pub fn Stroke.length(self) -> F64 { distance(@from, @to) }

pub fn Stroke.at(self, share: F64) -> Spot {
  (@from.0 + share * (@to.0 - @from.0), @from.1 + share * (@to.1 - @from.1))
}

pub fn Stroke.nearest(self, to: Spot) -> Spot {
  along = (to.0 - @from.0) * (@to.0 - @from.0) + (to.1 - @from.1) * (@to.1 - @from.1)
  @at((along / max(@length().powi(2), 1e-12)).clamp(0.0, 1.0))
}

pub fn Stroke.gap(self, to: Spot) -> F64 { distance(@nearest(to), to) }

pub fn ends(all: [Stroke]) -> List<Spot> { all.flat_map(stroke => [stroke.from, stroke.to]) }

// Returns the diagonal of the square around the disc.
pub fn Disc.diagonal(self) -> Stroke {
  (x, y) = @center
  Stroke { from: (x - @radius, y - @radius), to: (x + @radius, y + @radius) }
}

// Returns the diagonal of the box around the strokes.
pub fn span(all: [Stroke]) -> Stroke {
  var box = Stroke { from: all[0].from, to: all[0].from }
  for (x, y) in ends(all) {
    box.from = (min(box.from.0, x), min(box.from.1, y))
    box.to = (max(box.to.0, x), max(box.to.1, y))
  }

  box
}

// Returns the x at which the stroke passes this y.
fn Stroke.x_at(self, y: F64) -> F64? {
  if (@from.1 > y) == (@to.1 > y) { none } else { @at((y - @from.1) / (@to.1 - @from.1)).0 }
}

// The strokes have to form closed rings.
pub fn surround(all: [Stroke], inner: Spot) -> Bool {
  all.count(stroke => stroke.x_at(inner.1) is some(x) and x < inner.0) % 2 == 1
}

// The area's sign says which way the ring runs.
pub fn signed_area(ring: [Spot]) -> F64 {
  joining(ring).sum(side => (side.from.0 + side.to.0) * (side.to.1 - side.from.1) / 2.0)
}

pub fn Tint.area(self) -> F64 {
  signed_area(@rings[0]).abs() - @rings[1..].sum(hole => signed_area(hole).abs())
}

// Returns the signed area between a stroke and the arc of the disc that lies over it.
fn Disc.bulge(self, stroke: Stroke) -> F64 {
  (x, y) = (stroke.from.0 - @center.0, stroke.from.1 - @center.1)
  (u, v) = (stroke.to.0 - @center.0, stroke.to.1 - @center.1)
  (@radius * @radius * (x * v - y * u).atan2(x * u + y * v) - (x * v - y * u)) / 2.0
}

// Whether the stroke is a side of a polygon that's drawn for this disc.
fn Disc.is_drawn_by(self, stroke: Stroke) -> Bool {
  reach = distance(stroke.from, @center)
  reach.is_near(distance(stroke.to, @center), 0.005) and reach.is_near(@radius, 0.015 * @radius)
}

// A page has only straight lines, but a round cake and a support's hole are circles. Returns each
// colored shape's area on the cake itself, whose edges follow these discs.
pub fn PrintedTier.true_areas(self, discs: [Disc]) -> List<F64> {
  rims = discs.map(disc => (disc, @outline.filter(side => disc.is_drawn_by(side))))
  @tints.map(tint => {
    areas = tint.rings.map(ring => {
      var area = signed_area(ring)
      for edge in joining(ring) {
        for (disc, sides) in rims {
          if sides.any(side => side.gap(edge.from) + side.gap(edge.to) < 0.003) {
            area += disc.bulge(edge)
          }
        }
      }

      area.abs()
    })

    areas[0] - areas[1..].sum()
  })
}

pub fn Tint.edges(self) -> List<Stroke> { @rings.flat_map(ring => joining(ring)) }

pub fn Stroke.moved(self, move: fn(Spot) -> Spot) -> Stroke {
  Stroke { from: move(@from), to: move(@to) }
}

pub fn whole(x: F64) -> Int { x.floor().to_int() else panic("the page is finite") }

// The grid has a point at each whole x and y.
const grid = 600

// The grid is set at a slant, so that its errors along a level or upright cut cancel out.
fn onto_grid(end: Spot, middle: Spot, cell: F64) -> Spot {
  (x, y) = ((end.0 - middle.0) / cell, (end.1 - middle.1) / cell)
  (cos, sin) = (F64(0.37).cos(), F64(0.37).sin())
  (x * cos - y * sin + F64(grid) / 2.0 + 0.31, x * sin + y * cos + F64(grid) / 2.0 + 0.17)
}

fn off_grid(x: Int, y: Int, middle: Spot, cell: F64) -> Spot {
  (across, down) = (F64(x) - F64(grid) / 2.0 - 0.31, F64(y) - F64(grid) / 2.0 - 0.17)
  (cos, sin) = (F64(0.37).cos(), F64(0.37).sin())
  (middle.0 + cell * (across * cos + down * sin), middle.1 + cell * (down * cos - across * sin))
}

// Marks each point that a stroke parts from the next one to its right.
fn walls(all: [Stroke]) -> List<Bool> {
  var marks = List.filled(grid * grid, false)
  for stroke in all {
    for y in 0..grid {
      if stroke.x_at(F64(y)) is some(x) { marks[y * grid + whole(x)] = true }
    }
  }

  marks
}

// Marks each point that's within this distance of a stroke.
fn margins(all: [Stroke], reach: F64) -> List<Bool> {
  var marks = List.filled(grid * grid, false)
  for stroke in all {
    box = span([stroke])
    for y in max(0, whole(box.from.1 - reach))..min(grid, whole(box.to.1 + reach) + 1) {
      for x in max(0, whole(box.from.0 - reach))..min(grid, whole(box.to.0 + reach) + 1) {
        at = y * grid + x
        if not marks[at] { marks[at] = stroke.gap((F64(x), F64(y))) < reach }
      }
    }
  }

  marks
}

// Returns the patches of cake that the cuts leave.
pub fn PrintedTier.patches(self, thickness: F64) -> List<Patch> {
  box = span(@outline)
  cell = box.length() / F64(grid - 4)
  outline = @outline.map(stroke => stroke.moved(end => onto_grid(end, box.at(0.5), cell)))

  // The page's numbers are rounded, so a cut goes a hundredth of a millimetre past each end.
  cuts = @cuts
    .map(cut => Stroke {
      from: cut.at(-0.01 / cut.length()),
      to: cut.at(1.0 + 0.01 / cut.length()),
    })
    .map(stroke => stroke.moved(end => onto_grid(end, box.at(0.5), cell)))
  all = outline + cuts
  beside = walls(all)
  below = walls(all.map(stroke => stroke.moved(end => (end.1, end.0))))
  is_shallow = margins(all, thickness / 2.0 / cell - 0.75)

  var is_seen = List.filled(grid * grid, false), found = List<Patch>()
  for start in 0..grid * grid {
    if is_seen[start] { continue }
    is_seen[start] = true
    var size = 0, inmost = start, waiting: List<Int> = [start]
    while waiting.pop() is some(at) {
      size += 1
      if is_shallow[inmost] and not is_shallow[at] { inmost = at }
      (x, y) = (at % grid, at / grid)
      for (is_open, next) in [
        (x + 1 < grid and not beside[at], at + 1),
        (x > 0 and not beside[at - 1], at - 1),
        (y + 1 < grid and not below[x * grid + y], at + grid),
        (y > 0 and not below[x * grid + y - 1], at - grid),
      ] {
        if is_open and not is_seen[next] {
          is_seen[next] = true
          waiting.push(next)
        }
      }
    }

    if surround(outline, (F64(start % grid), F64(start / grid))) {
      found.push(Patch {
        area: F64(size) * cell * cell,
        spot: off_grid(inmost % grid, inmost / grid, box.at(0.5), cell),
        has_core: not is_shallow[inmost],
      })
    }
  }

  found
}
