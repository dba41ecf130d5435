// Draws one tier with its numbered cuts. The template, the card and the sheets all use this, so
// they can't disagree. A page is measured in millimetres, and its y points down.
import markup
import math { pi }
import ./badges { Badge }
import ./fairness { Division }
import ./geometry { Bounds, Point, Segment, point }
import ./guide { Guide }
import ./order { Support, millimetres }
import ./piece { Piece }

pub const ink = "#4a2c22"
pub const accent = "#b3265a"
const tints: List<Text> = ["#fde3e7", "#fff1cf", "#e3f2df", "#fce5d2", "#e9e4f6"]

// Where the middle of the tier goes on the page, and how large things are drawn there.
pub data View { center: Point, scale: F64, badge_radius: F64 }

// One thing that's drawn, and where it lies on the page.
data Part { bounds: Bounds, markup: Html }

// A drawing in layers, from the bottom up.
pub type Diagram {
  fills: List<Part>,
  lines: List<Part>,
  supports: List<Part>,
  numbers: List<Part>,
  line_width: F64,
}

pub fn number(value: F64) -> Text { value.to_fixed(3).without_trailing_zeros() }

// Returns a tier's width and length.
pub fn extent(guide: Guide, tier: Int) -> Point {
  Bounds.of(guide.tier(tier).flat_map(division => division.slab.top.outer)).extent()
}

// Returns the largest radius, on the cake, at which the tier's badges stay out of each other's way.
pub fn room_for_badges(guide: Guide, tier: Int) -> F64 {
  areas = guide.tier(tier).flat_map(each => each.layout.servings.map(serving => serving.area()))
  room = 0.24 * (areas.min_by(area => area) else panic("every tier is served")).sqrt()
  if not guide.order.tiers[tier].wedges { return room }

  // Slim wedges have room for a badge only near the edge, where their cuts are furthest apart.
  widest_gap = pi * extent(guide, tier).x / F64(areas.size)
  min(room, 0.6 * widest_gap)
}

fn View.place(self, spot: Point) -> Point { @center + spot.times(point(@scale, -@scale)) }

fn View.line_width(self) -> F64 { 0.16 * @badge_radius }

fn View.bounds(self, spots: [Point]) -> Bounds { Bounds.of(spots.map(spot => @place(spot))) }

fn View.coordinates(self, spot: Point) -> Text {
  placed = @place(spot)
  "{number(placed.x)},{number(placed.y)}"
}

fn View.path(self, piece: Piece) -> Text {
  rings = [piece.outer] + piece.holes
  rings.map(ring => "M{ring.map(corner => @coordinates(corner)).join(" ")}Z").join("")
}

// A pointer is a solid wedge, so that nobody takes it for a line to cut.
fn pointer(view: View, badge: Badge) -> Html {
  tip = badge.tip else return ""
  toward = (tip - badge.center).normalize_or_zero()
  side = point(-toward.y, toward.x).scale(0.6 * view.badge_radius / view.scale)
  wedge = Piece { outer: [tip, badge.center + side, badge.center - side] }
  "<path class=\"pointer\" d=\"{view.path(wedge)}\" fill=\"{accent}\"/>\n"
}

fn numbered(view: View, badge: Badge, label: Text) -> Part {
  (x, y) = (view.place(badge.center).x, view.place(badge.center).y)
  size = view.badge_radius * min(1.25, 2.7 / F64(label.size))
  Part {
    bounds: view.bounds([badge.center, badge.tip else badge.center]).grown(view.badge_radius),
    markup: """
      {pointer(view, badge)}<circle cx="{number(x)}" cy="{number(y)}" r="{number(view.badge_radius)}" fill="{accent}"/>
      <text class="order" x="{number(x)}" y="{number(y + 0.36 * size)}" font-size="{number(size)}" fill="white">{label}</text>

      """,
  }
}

// A cross marks each support, and is large enough to see around a thin one.
fn support_mark(view: View, support: Support) -> Part {
  center = support.center()
  arm = max(0.35 * millimetres(support.diameter), 0.45 * view.badge_radius / view.scale)
  strokes = [point(arm, arm), point(arm, -arm)].map(reach => {
    "M{view.coordinates(center - reach)} {view.coordinates(center + reach)}"
  })

  Part {
    bounds: view.bounds([center]).grown(view.scale * max(arm, millimetres(support.diameter) / 2.0)),
    markup: "<path class=\"support\" d=\"{strokes.join("")}\"/>\n",
  }
}

fn tinted_servings(view: View, division: Division) -> List<Part> {
  var fills = List<Part>()
  for at, serving in division.layout.servings {
    fills.push(Part {
      bounds: view.bounds(serving.outer),
      markup: "<path d=\"{view.path(serving)}\" fill=\"{tints[at % tints.size]}\"/>\n",
    })
  }

  fills
}

fn segments(division: Division) -> List<Segment> { division.layout.cuts.map(cut => cut.segment) }

fn outline_and_cuts(view: View, division: Division) -> List<Part> {
  outline = Part {
    bounds: view.bounds(division.slab.top.outer),
    markup: "<path class=\"outline\" d=\"{view.path(division.slab.top)}\"/>\n",
  }

  [outline] + segments(division).map(cut => {
    ends = "M{view.coordinates(cut.from)} {view.coordinates(cut.to)}"
    Part {
      bounds: view.bounds([cut.from, cut.to]),
      markup: "<path class=\"cut\" d=\"{ends}\" stroke=\"{accent}\"/>\n",
    }
  })
}

// Returns a badge for each of the tier's cuts, in order. The radius is measured on the cake.
fn place_badges(guide: Guide, tier: Int, radius: F64) -> List<Badge> {
  divisions = guide.tier(tier)
  badges.place(
    divisions.map(division => division.slab.top),
    divisions.flat_map(division => segments(division)),
    guide.order.tiers[tier].supports.map(support => support.center()),
    radius,
  )
}

pub fn of_tier(guide: Guide, tier: Int, view: View) -> Diagram {
  divisions = guide.tier(tier)
  placed = place_badges(guide, tier, view.badge_radius / view.scale)
  Diagram {
    fills: divisions.flat_map(division => tinted_servings(view, division)),
    lines: divisions.flat_map(division => outline_and_cuts(view, division)),
    supports: guide.order.tiers[tier].supports.map(support => support_mark(view, support)),
    numbers: List.filled_by(placed.size, at => numbered(view, placed[at], "{at + 1}")),
    line_width: view.line_width(),
  }
}

// Draws each of a tier's cakes by itself, at full size and without color, with its middle at the
// origin. Each has paper of the given width and length around that, and its numbers stay on it.
pub fn of_cakes(guide: Guide, tier: Int, badge_radius: F64, papers: [Point]) -> List<Diagram> {
  placed = place_badges(guide, tier, badge_radius)
  var diagrams = List<Diagram>(), earlier_cuts = 0
  for at, division in guide.tier(tier) {
    (outline, cuts) = (division.slab.top.outer, segments(division))
    supports =
      guide.order.tiers[tier].supports.filter(each => geometry.encloses(outline, each.center()))
    middle = Bounds.of(outline).center()
    own = badges.bring_onto(
      Bounds { low: middle - papers[at].scale(0.5), high: middle + papers[at].scale(0.5) },
      copy placed[earlier_cuts..earlier_cuts + cuts.size],
      cuts,
      supports.map(support => support.center()),
      badge_radius,
    )

    view = View { center: point(-middle.x, middle.y), scale: 1.0, badge_radius }
    diagrams.push(Diagram {
      fills: [],
      lines: outline_and_cuts(view, division),
      supports: supports.map(support => support_mark(view, support)),
      numbers: List.filled_by(
        own.size,
        cut => numbered(view, own[cut], "{earlier_cuts + cut + 1}"),
      ),
      line_width: view.line_width(),
    })

    earlier_cuts += cuts.size
  }

  diagrams
}

// Returns how many numbers and supports lie in this area of the page.
pub fn Diagram.clutter(self, area: Bounds) -> Int {
  @numbers.count(part => part.bounds.meets(area)) + @supports.count(part => part.bounds.meets(area))
}

fn parts_within(parts: [Part], area: Bounds) -> List<Part> {
  parts.filter(part => part.bounds.meets(area))
}

// Leaves out the parts that can't show in this area of the page.
pub fn Diagram.within(self, area: Bounds) -> Diagram {
  reach = area.grown(@line_width)
  Diagram {
    fills: parts_within(@fills, reach),
    lines: parts_within(@lines, reach),
    supports: parts_within(@supports, reach),
    numbers: parts_within(@numbers, reach),
    line_width: @line_width,
  }
}

fn joined(parts: [Part]) -> Html { "{parts.map(part => part.markup)}" }

pub fn Diagram.markup(self) -> Html {
  """
    <g class="tier" fill-rule="evenodd" text-anchor="middle" font-weight="bold">
    {joined(@fills)}<g fill="none" stroke="{ink}" stroke-width="{number(@line_width)}" stroke-linejoin="round">
    {joined(@lines)}{joined(@supports)}</g>
    {joined(@numbers)}</g>

    """
}

pub fn draw(guide: Guide, tier: Int, view: View) -> Html { of_tier(guide, tier, view).markup() }
