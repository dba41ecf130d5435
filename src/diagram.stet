// Draws one tier with its numbered cuts. The template, the card and the sheets all use this, so
// they can't disagree. A page is measured in millimetres, and its y points down.
import markup
import math { pi }
import ./badges { Badge, Disc }
import ./fairness { Division }
import ./geometry { Bounds, Point, Segment, point }
import ./guide { Guide }
import ./order { Support, Tier, millimetres }
import ./piece { Piece }
import ./svg { accent, ink, number }

const tints: List<Text> = ["#fde3e7", "#fff1cf", "#e3f2df", "#fce5d2", "#e9e4f6"]

// Among wedges, a support's cross stands on a white disc that prints with at least this radius. The
// cross spans this share of the disc, so it's over 3 mm across.
const smallest_ground = 2.7
const cross_share = 0.6

// Where the middle of the tier goes on the page, and how large things are drawn there. The page is
// printed at least `zoom` times as large as it's drawn.
pub data View { center: Point, scale: F64, badge_radius: F64, zoom: F64 = 1.0 }

// One thing that's drawn, and where it lies on the page.
data Part { bounds: Bounds, markup: Html }

// A drawing in layers, from the bottom up. The supports of wedges go on top, where nothing can hide
// them.
pub type Diagram {
  fills: List<Part> = [],
  lines: List<Part> = [],
  supports: List<Part> = [],
  numbers: List<Part> = [],
  wedge_supports: List<Part> = [],
  line_width: F64,
}

// Returns a tier's width and length.
pub fn extent(guide: Guide, tier: Int) -> Point {
  Bounds.of(guide.tier(tier).flat_map(division => division.slab.top.outer)).extent()
}

// Returns the largest radius, on the cake, at which the tier's badges stay out of each other's way.
pub fn room_for_badges(guide: Guide, tier: Int) -> F64 {
  areas = guide.tier(tier).flat_map(each => each.layout.servings.map(serving => serving.area()))
  room = 0.24 * (areas.min_by(area => area) else panic("every tier is served")).sqrt()
  if not guide.order.tiers[tier].wedges { return room }

  // Slim wedges have room for a badge only near the edge, where their cuts are furthest apart.
  widest_gap = pi * extent(guide, tier).x / F64(areas.size)
  min(room, 0.6 * widest_gap)
}

fn View.place(self, spot: Point) -> Point { @center + spot.times(point(@scale, -@scale)) }

fn View.line_width(self) -> F64 { 0.16 * @badge_radius }

fn View.bounds(self, spots: [Point]) -> Bounds { Bounds.of(spots.map(spot => @place(spot))) }

fn View.coordinates(self, spot: Point) -> Text {
  placed = @place(spot)
  "{number(placed.x)},{number(placed.y)}"
}

fn View.path(self, piece: Piece) -> Text {
  rings = [piece.outer] + piece.holes
  rings.map(ring => "M{ring.map(corner => @coordinates(corner)).join(" ")}Z").join("")
}

// A pointer is a solid wedge, so that nobody takes it for a line to cut.
fn pointer(view: View, badge: Badge) -> Html {
  tip = badge.tip else return ""
  toward = (tip - badge.center).normalize_or_zero()
  side = point(-toward.y, toward.x).scale(0.6 * view.badge_radius / view.scale)
  wedge = Piece { outer: [tip, badge.center + side, badge.center - side] }
  "<path class=\"pointer\" d=\"{view.path(wedge)}\" fill=\"{accent}\"/>\n"
}

fn numbered(view: View, badge: Badge, label: Text) -> Part {
  (x, y) = (view.place(badge.center).x, view.place(badge.center).y)
  size = view.badge_radius * min(1.25, 2.7 / F64(label.size))
  Part {
    bounds: view.bounds([badge.center, badge.tip else badge.center]).grown(view.badge_radius),
    markup: """
      {pointer(view, badge)}<circle cx="{number(x)}" cy="{number(y)}" r="{number(view.badge_radius)}" fill="{accent}"/>
      <text class="order" x="{number(x)}" y="{number(y + 0.36 * size)}" font-size="{number(size)}" fill="white">{label}</text>

      """,
  }
}

fn View.cross(self, center: Point, arm: F64) -> Text {
  strokes = [point(arm, arm), point(arm, -arm)].map(reach => {
    "M{@coordinates(center - reach)} {@coordinates(center + reach)}"
  })

  strokes.join("")
}

// A cross marks each support, and is large enough to see around a thin one.
fn support_mark(view: View, support: Support) -> Part {
  center = support.center()
  arm = max(0.35 * millimetres(support.diameter), 0.45 * view.badge_radius / view.scale)
  Part {
    bounds: view.bounds([center]).grown(view.scale * max(arm, millimetres(support.diameter) / 2.0)),
    markup: "<path class=\"support\" d=\"{view.cross(center, arm)}\"/>\n",
  }
}

// Returns the part of the cake that a support's cross has to itself. Among wedges that's a white
// ground, which fills the hole unless it would then hide much of a cut. Otherwise it's the middle.
fn ground(view: View, tier: Tier, support: Support) -> Disc {
  if not tier.wedges { return Disc { center: support.center(), radius: 0.0 } }
  hole = view.scale * millimetres(support.diameter) / 2.0
  on_page = max(smallest_ground / view.zoom, hole.clamp(view.badge_radius, 2.0 * view.badge_radius))
  Disc { center: support.center(), radius: on_page / view.scale }
}

// The disc is measured on the cake, and `extra` on the page.
fn filled(view: View, disc: Disc, extra: F64, color: Str) -> Part {
  (center, radius) = (view.place(disc.center), view.scale * disc.radius + extra)
  Part {
    bounds: Bounds.of([center]).grown(radius),
    markup: """
      <circle cx="{number(center.x)}" cy="{number(center.y)}" r="{number(radius)}" fill="{color}"/>

      """,
  }
}

fn bold_cross(view: View, disc: Disc) -> Part {
  arm = cross_share * disc.radius
  Part {
    bounds: view.bounds([disc.center]).grown(view.scale * disc.radius),
    markup: """
      <path class="support" d="{view.cross(disc.center, arm)}" fill="none" stroke="{ink}" stroke-width="{number(0.3 * view.scale * arm)}"/>

      """,
  }
}

// Grounds may overlap, so all of their rims go first, and all of their crosses last.
fn crosses_on(grounds: [Disc], view: View) -> List<Part> {
  grounds.map(disc => filled(view, disc, view.line_width() / 2.0, ink))
    + grounds.map(disc => filled(view, disc, 0.0, "white"))
    + grounds.map(disc => bold_cross(view, disc))
}

// Returns a drawing of nothing but these supports of the tier.
fn of_supports(view: View, tier: Tier, supports: [Support]) -> Diagram {
  var drawing = Diagram { line_width: view.line_width() }
  if tier.wedges {
    drawing.wedge_supports = crosses_on(supports.map(each => ground(view, tier, each)), view)
  } else {
    drawing.supports = supports.map(each => support_mark(view, each))
  }

  drawing
}

fn tinted_servings(view: View, division: Division) -> List<Part> {
  var fills = List<Part>()
  for at, serving in division.layout.servings {
    fills.push(Part {
      bounds: view.bounds(serving.outer),
      markup: "<path d=\"{view.path(serving)}\" fill=\"{tints[at % tints.size]}\"/>\n",
    })
  }

  fills
}

fn segments(division: Division) -> List<Segment> { division.layout.cuts.map(cut => cut.segment) }

fn outline_and_cuts(view: View, division: Division) -> List<Part> {
  outline = Part {
    bounds: view.bounds(division.slab.top.outer),
    markup: "<path class=\"outline\" d=\"{view.path(division.slab.top)}\"/>\n",
  }

  [outline] + segments(division).map(cut => {
    ends = "M{view.coordinates(cut.from)} {view.coordinates(cut.to)}"
    Part {
      bounds: view.bounds([cut.from, cut.to]),
      markup: "<path class=\"cut\" d=\"{ends}\" stroke=\"{accent}\"/>\n",
    }
  })
}

// Returns a badge for each of the tier's cuts, in order.
fn place_badges(guide: Guide, tier: Int, view: View) -> List<Badge> {
  (divisions, ordered) = (guide.tier(tier), guide.order.tiers[tier])
  badges.place(
    divisions.map(division => division.slab.top),
    divisions.flat_map(division => segments(division)),
    ordered.supports.map(support => ground(view, ordered, support)),
    view.badge_radius / view.scale,
    ordered.wedges,
  )
}

pub fn of_tier(guide: Guide, tier: Int, view: View) -> Diagram {
  (divisions, ordered) = (guide.tier(tier), guide.order.tiers[tier])
  placed = place_badges(guide, tier, view)
  Diagram {
    ..of_supports(view, ordered, ordered.supports),
    fills: divisions.flat_map(division => tinted_servings(view, division)),
    lines: divisions.flat_map(division => outline_and_cuts(view, division)),
    numbers: List.filled_by(placed.size, at => numbered(view, placed[at], "{at + 1}")),
  }
}

// Draws each of a tier's cakes by itself, at full size and without color, with its middle at the
// origin. Each has paper of the given width and length around that, and its numbers stay on it.
pub fn of_cakes(guide: Guide, tier: Int, badge_radius: F64, papers: [Point]) -> List<Diagram> {
  ordered = guide.order.tiers[tier]
  full_size = View { center: point(0.0, 0.0), scale: 1.0, badge_radius }
  placed = place_badges(guide, tier, full_size)
  var diagrams = List<Diagram>(), earlier_cuts = 0
  for at, division in guide.tier(tier) {
    (outline, cuts) = (division.slab.top.outer, segments(division))
    supports = ordered.supports.filter(each => geometry.encloses(outline, each.center()))
    middle = Bounds.of(outline).center()
    own = badges.bring_onto(
      Bounds { low: middle - papers[at].scale(0.5), high: middle + papers[at].scale(0.5) },
      copy placed[earlier_cuts..earlier_cuts + cuts.size],
      cuts,
      supports.map(support => ground(full_size, ordered, support)),
      badge_radius,
    )

    view = View { ..full_size, center: point(-middle.x, middle.y) }
    diagrams.push(Diagram {
      ..of_supports(view, ordered, supports),
      lines: outline_and_cuts(view, division),
      numbers: List.filled_by(
        own.size,
        cut => numbered(view, own[cut], "{earlier_cuts + cut + 1}"),
      ),
    })

    earlier_cuts += cuts.size
  }

  diagrams
}

fn count_within(parts: [Part], area: Bounds) -> Int { parts.count(part => part.bounds.meets(area)) }

// Returns how many parts of numbers and supports lie in this area of the page.
pub fn Diagram.clutter(self, area: Bounds) -> Int {
  count_within(@numbers, area) + count_within(@supports, area) + count_within(@wedge_supports, area)
}

fn parts_within(parts: [Part], area: Bounds) -> List<Part> {
  parts.filter(part => part.bounds.meets(area))
}

// Leaves out the parts that can't show in this area of the page.
pub fn Diagram.within(self, area: Bounds) -> Diagram {
  reach = area.grown(@line_width)
  Diagram {
    fills: parts_within(@fills, reach),
    lines: parts_within(@lines, reach),
    supports: parts_within(@supports, reach),
    numbers: parts_within(@numbers, reach),
    wedge_supports: parts_within(@wedge_supports, reach),
    line_width: @line_width,
  }
}

fn joined(parts: [Part]) -> Html { "{parts.map(part => part.markup)}" }

pub fn Diagram.markup(self) -> Html {
  """
    <g class="tier" fill-rule="evenodd" text-anchor="middle" font-weight="bold">
    {joined(@fills)}<g fill="none" stroke="{ink}" stroke-width="{number(@line_width)}" stroke-linejoin="round">
    {joined(@lines)}{joined(@supports)}</g>
    {joined(@numbers)}{joined(@wedge_supports)}</g>

    """
}

pub fn draw(guide: Guide, tier: Int, view: View) -> Html { of_tier(guide, tier, view).markup() }
