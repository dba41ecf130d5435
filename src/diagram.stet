// Draws one tier with its numbered cuts. The template, the card and the sheets all use this, so
// they can't disagree. A page is measured in millimetres, and its y points down.
import markup
import math { pi }
import ./badges { Badge, Disc }
import ./fairness { Division }
import ./geometry { Bounds, Point, Segment, point }
import ./guide { Guide }
import ./order { Support, Tier, millimetres }
import ./piece { Piece }
import ./svg { accent, ink, number }

const tints: List<Text> = ["#fde3e7", "#fff1cf", "#e3f2df", "#fce5d2", "#e9e4f6"]

// Among wedges, a support's cross stands on a white disc that prints with at least this radius. The
// cross spans this share of the disc, so it's over 3 mm across.
const smallest_ground = 2.7
const cross_share = 0.6

// Where the middle of the tier goes on the page, and how large things are drawn there. The page is
// printed at least `zoom` times as large as it's drawn.
pub data View { center: Point, scale: F64, badge_radius: F64, zoom: F64 = 1.0 }

// One thing that's drawn, and where it lies on the page.
data Part { bounds: Bounds, markup: Html }

// A support's ×, measured on the cake. It reaches `arm` to each side of the middle of the hole.
// Among wedges, the cuts would hide it, so it stands on a white ground. Elsewhere it has none.
data Cross { hole: Disc, arm: F64, ground: Disc? = none }

// A drawing in layers, from the bottom up. Crosses on grounds go on top instead, where nothing can
// hide them.
pub type Diagram {
  fills: List<Part> = [],
  lines: List<Part>,
  supports: List<Part>,
  numbers: List<Part>,
  are_supports_on_top: Bool,
  line_width: F64,
}

// Returns a tier's width and length.
pub fn extent(guide: Guide, tier: Int) -> Point {
  Bounds.of(guide.tier(tier).flat_map(division => division.slab.top.outer)).extent()
}

// Returns the largest radius, on the cake, at which the tier's badges stay out of each other's way.
pub fn room_for_badges(guide: Guide, tier: Int) -> F64 {
  areas = guide.tier(tier).flat_map(each => each.layout.servings.map(serving => serving.area()))
  room = 0.24 * (areas.min_by(area => area) else panic("every tier is served")).sqrt()
  if not guide.order.tiers[tier].wedges { return room }

  // Slim wedges have room for a badge only near the edge, where their cuts are furthest apart.
  widest_gap = pi * extent(guide, tier).x / F64(areas.size)
  min(room, 0.6 * widest_gap)
}

fn View.place(self, spot: Point) -> Point { @center + spot.times(point(@scale, -@scale)) }

fn View.line_width(self) -> F64 { 0.16 * @badge_radius }

fn View.bounds(self, spots: [Point]) -> Bounds { Bounds.of(spots.map(spot => @place(spot))) }

fn View.coordinates(self, spot: Point) -> Text {
  placed = @place(spot)
  "{number(placed.x)},{number(placed.y)}"
}

fn View.path(self, piece: Piece) -> Text {
  rings = [piece.outer] + piece.holes
  rings.map(ring => "M{ring.map(corner => @coordinates(corner)).join(" ")}Z").join("")
}

// A pointer is a solid triangle, so that nobody takes it for a line to cut.
fn pointer(view: View, badge: Badge) -> Html {
  tip = badge.tip else return ""
  toward = (tip - badge.center).normalize_or_zero()
  side = point(-toward.y, toward.x).scale(0.6 * view.badge_radius / view.scale)
  triangle = Piece { outer: [tip, badge.center + side, badge.center - side] }
  "<path class=\"pointer\" d=\"{view.path(triangle)}\" fill=\"{accent}\"/>\n"
}

fn numbered(view: View, badge: Badge, label: Text) -> Part {
  (x, y) = (view.place(badge.center).x, view.place(badge.center).y)
  size = view.badge_radius * min(1.25, 2.7 / F64(label.size))
  Part {
    bounds: view.bounds([badge.center, badge.tip else badge.center]).grown(view.badge_radius),
    markup: """
      {pointer(view, badge)}<circle cx="{number(x)}" cy="{number(y)}" r="{number(view.badge_radius)}" fill="{accent}"/>
      <text class="order" x="{number(x)}" y="{number(y + 0.36 * size)}" font-size="{number(size)}" fill="white">{label}</text>

      """,
  }
}

// A cross is large enough to see around a thin support. Its ground fills the hole, unless it would
// then hide much of a cut.
fn Cross.new(support: Support, is_among_wedges: Bool, view: View) -> Cross {
  diameter = millimetres(support.diameter)
  hole = Disc { center: support.center(), radius: diameter / 2.0 }
  if not is_among_wedges {
    return Cross { hole, arm: max(0.35 * diameter, 0.45 * view.badge_radius / view.scale) }
  }

  on_page = (view.scale * hole.radius).clamp(view.badge_radius, 2.0 * view.badge_radius)
  radius = max(smallest_ground / view.zoom, on_page) / view.scale
  Cross { hole, arm: cross_share * radius, ground: Disc { ..hole, radius } }
}

fn crosses_of(tier: Tier, view: View) -> List<Cross> {
  tier.supports.map(support => Cross(support, tier.wedges, view))
}

// Returns what a number mustn't cover: all of the ground, or else just the point where the arms
// meet.
fn Cross.kept_clear(self) -> Disc { @ground else Disc.dot(@hole.center) }

// A cross on a ground is bold, and any other is drawn with the outline's pen.
fn Cross.arms(self, view: View) -> Part {
  center = @hole.center
  path = [point(@arm, @arm), point(@arm, -@arm)]
    .map(reach => "M{view.coordinates(center - reach)} {view.coordinates(center + reach)}")
    .join("")
  match @ground {
    some(disc) => Part {
      bounds: view.bounds([center]).grown(view.scale * disc.radius),
      markup: """
        <path class="support" d="{path}" fill="none" stroke="{ink}" stroke-width="{number(0.3 * view.scale * @arm)}"/>

        """,
    }
    none => Part {
      bounds: view.bounds([center]).grown(view.scale * max(@arm, @hole.radius)),
      markup: "<path class=\"support\" d=\"{path}\"/>\n",
    }
  }
}

// The disc is measured on the cake, and `extra` on the page.
fn filled(view: View, disc: Disc, extra: F64, color: Str) -> Part {
  (center, radius) = (view.place(disc.center), view.scale * disc.radius + extra)
  Part {
    bounds: Bounds.of([center]).grown(radius),
    markup: """
      <circle cx="{number(center.x)}" cy="{number(center.y)}" r="{number(radius)}" fill="{color}"/>

      """,
  }
}

// Grounds may overlap, so all of their rims go first, and all of the arms last.
fn drawn_crosses(view: View, crosses: [Cross]) -> List<Part> {
  grounds = crosses.filter_map(cross => cross.ground)
  grounds.map(disc => filled(view, disc, view.line_width() / 2.0, ink))
    + grounds.map(disc => filled(view, disc, 0.0, "white"))
    + crosses.map(cross => cross.arms(view))
}

fn tinted_servings(view: View, division: Division) -> List<Part> {
  var fills = List<Part>()
  for at, serving in division.layout.servings {
    fills.push(Part {
      bounds: view.bounds(serving.outer),
      markup: "<path d=\"{view.path(serving)}\" fill=\"{tints[at % tints.size]}\"/>\n",
    })
  }

  fills
}

fn segments(division: Division) -> List<Segment> { division.layout.cuts.map(cut => cut.segment) }

fn outline_and_cuts(view: View, division: Division) -> List<Part> {
  outline = Part {
    bounds: view.bounds(division.slab.top.outer),
    markup: "<path class=\"outline\" d=\"{view.path(division.slab.top)}\"/>\n",
  }

  [outline] + segments(division).map(cut => {
    ends = "M{view.coordinates(cut.from)} {view.coordinates(cut.to)}"
    Part {
      bounds: view.bounds([cut.from, cut.to]),
      markup: "<path class=\"cut\" d=\"{ends}\" stroke=\"{accent}\"/>\n",
    }
  })
}

// Returns a badge for each of the tier's cuts, in order.
fn place_badges(view: View, divisions: [Division], crosses: [Cross]) -> List<Badge> {
  badges.place(
    divisions.map(division => division.slab.top),
    divisions.flat_map(division => segments(division)),
    crosses.map(cross => cross.kept_clear()),
    view.badge_radius / view.scale,
    divisions.any(division => division.slab.wedges),
  )
}

// Draws these cakes without color. Their badges are numbered on from `first`.
fn uncolored(
  view: View,
  cakes: [Division],
  crosses: [Cross],
  placed: [Badge],
  first: Int,
) -> Diagram {
  Diagram {
    lines: cakes.flat_map(division => outline_and_cuts(view, division)),
    supports: drawn_crosses(view, crosses),
    numbers: List.filled_by(placed.size, at => numbered(view, placed[at], "{first + at}")),
    are_supports_on_top: crosses.any(cross => cross.ground is not none),
    line_width: view.line_width(),
  }
}

pub fn of_tier(guide: Guide, tier: Int, view: View) -> Diagram {
  (divisions, crosses) = (guide.tier(tier), crosses_of(guide.order.tiers[tier], view))
  Diagram {
    ..uncolored(view, divisions, crosses, place_badges(view, divisions, crosses), 1),
    fills: divisions.flat_map(division => tinted_servings(view, division)),
  }
}

// Draws each of a tier's cakes by itself, at full size and without color, with its middle at the
// origin. Each has paper of the given width and length around that, and its numbers stay on it.
pub fn of_cakes(guide: Guide, tier: Int, badge_radius: F64, papers: [Point]) -> List<Diagram> {
  full_size = View { center: point(0.0, 0.0), scale: 1.0, badge_radius }
  (divisions, crosses) = (guide.tier(tier), crosses_of(guide.order.tiers[tier], full_size))
  placed = place_badges(full_size, divisions, crosses)
  var diagrams = List<Diagram>(), earlier_cuts = 0
  for at, division in divisions {
    (outline, cuts) = (division.slab.top.outer, segments(division))
    own_crosses = crosses.filter(cross => geometry.encloses(outline, cross.hole.center))
    middle = Bounds.of(outline).center()
    own_badges = badges.bring_onto(
      Bounds { low: middle - papers[at].scale(0.5), high: middle + papers[at].scale(0.5) },
      copy placed[earlier_cuts..earlier_cuts + cuts.size],
      cuts,
      own_crosses.map(cross => cross.kept_clear()),
      badge_radius,
    )

    view = View { ..full_size, center: point(-middle.x, middle.y) }
    diagrams.push(uncolored(view, divisions[at..at + 1], own_crosses, own_badges, earlier_cuts + 1))
    earlier_cuts += cuts.size
  }

  diagrams
}

fn count_within(parts: [Part], area: Bounds) -> Int { parts.count(part => part.bounds.meets(area)) }

// Returns how many parts of numbers and supports lie in this area of the page.
pub fn Diagram.clutter(self, area: Bounds) -> Int {
  count_within(@numbers, area) + count_within(@supports, area)
}

fn parts_within(parts: [Part], area: Bounds) -> List<Part> {
  parts.filter(part => part.bounds.meets(area))
}

// Leaves out the parts that can't show in this area of the page.
pub fn Diagram.within(self, area: Bounds) -> Diagram {
  reach = area.grown(@line_width)
  Diagram {
    fills: parts_within(@fills, reach),
    lines: parts_within(@lines, reach),
    supports: parts_within(@supports, reach),
    numbers: parts_within(@numbers, reach),
    are_supports_on_top: @are_supports_on_top,
    line_width: @line_width,
  }
}

fn joined(parts: [Part]) -> Html { "{parts.map(part => part.markup)}" }

pub fn Diagram.markup(self) -> Html {
  supports = joined(@supports)
  (among_lines, on_top): (Html, Html) = if @are_supports_on_top {
    ("", supports)
  } else {
    (supports, "")
  }

  """
    <g class="tier" fill-rule="evenodd" text-anchor="middle" font-weight="bold">
    {joined(@fills)}<g fill="none" stroke="{ink}" stroke-width="{number(@line_width)}" stroke-linejoin="round">
    {joined(@lines)}{among_lines}</g>
    {joined(@numbers)}{on_top}</g>

    """
}

pub fn draw(guide: Guide, tier: Int, view: View) -> Html { of_tier(guide, tier, view).markup() }
