// Draws one tier with its numbered cuts. The template and the card both use this, so they can't
// disagree. A page is measured in millimetres, and its y points down.
import markup
import ./badges { Badge }
import ./geometry { Bounds, Point, Segment, point }
import ./guide { Guide }
import ./order { millimetres }
import ./piece { Piece }

pub const ink = "#4a2c22"
pub const accent = "#b3265a"
const tints: List<Text> = ["#fde3e7", "#fff1cf", "#e3f2df", "#fce5d2", "#e9e4f6"]

// Where the middle of the tier goes on the page, and how large things are drawn there.
pub data View { center: Point, scale: F64, badge_radius: F64 }

pub fn number(value: F64) -> Text { value.to_fixed(3).without_trailing_zeros() }

// Returns a tier's width and length.
pub fn extent(guide: Guide, tier: Int) -> Point {
  Bounds.of(guide.tier(tier).flat_map(division => division.slab.top.outer)).extent()
}

// Returns the largest radius, on the cake, at which the tier's badges stay out of each other's way.
pub fn room_for_badges(guide: Guide, tier: Int) -> F64 {
  areas = guide.tier(tier).flat_map(each => each.layout.servings.map(serving => serving.area()))
  0.24 * (areas.min_by(area => area) else panic("every tier is served")).sqrt()
}

fn View.place(self, spot: Point) -> Point { @center + spot.times(point(@scale, -@scale)) }

fn View.coordinates(self, spot: Point) -> Text {
  placed = @place(spot)
  "{number(placed.x)},{number(placed.y)}"
}

fn View.path(self, piece: Piece) -> Text {
  rings = [piece.outer] + piece.holes
  rings.map(ring => "M{ring.map(corner => @coordinates(corner)).join(" ")}Z").join("")
}

// A pointer is a solid wedge, so that nobody takes it for a line to cut.
fn pointer(view: View, badge: Badge) -> Html {
  tip = badge.tip else return ""
  toward = (tip - badge.center).normalize_or_zero()
  side = point(-toward.y, toward.x).scale(0.6 * view.badge_radius / view.scale)
  wedge = Piece { outer: [tip, badge.center + side, badge.center - side] }
  "<path class=\"pointer\" d=\"{view.path(wedge)}\" fill=\"{accent}\"/>\n"
}

fn numbered(view: View, badge: Badge, label: Text) -> Html {
  (x, y) = (view.place(badge.center).x, view.place(badge.center).y)
  size = view.badge_radius * min(1.25, 2.7 / F64(label.size))
  """
    {pointer(view, badge)}<circle cx="{number(x)}" cy="{number(y)}" r="{number(view.badge_radius)}" fill="{accent}"/>
    <text class="order" x="{number(x)}" y="{number(y + 0.36 * size)}" font-size="{number(size)}" fill="white">{label}</text>

    """
}

// A cross marks each support, and is large enough to see around a thin one.
fn support_marks(guide: Guide, tier: Int, view: View) -> List<Html> {
  var marks = List<Html>()
  for support in guide.order.tiers[tier].supports {
    center = support.center()
    arm = max(0.35 * millimetres(support.diameter), 0.45 * view.badge_radius / view.scale)
    strokes = [point(arm, arm), point(arm, -arm)].map(reach => {
      "M{view.coordinates(center - reach)} {view.coordinates(center + reach)}"
    })

    marks.push("<path class=\"support\" d=\"{strokes.join("")}\"/>\n")
  }

  marks
}

pub fn draw(guide: Guide, tier: Int, view: View) -> Html {
  var fills = List<Html>(), lines = List<Html>(), tops = List<Piece>(), cuts = List<Segment>()
  for division in guide.tier(tier) {
    for at, serving in division.layout.servings {
      fills.push("<path d=\"{view.path(serving)}\" fill=\"{tints[at % tints.size]}\"/>\n")
    }

    lines.push("<path class=\"outline\" d=\"{view.path(division.slab.top)}\"/>\n")
    tops.push(division.slab.top)
    for cut in division.layout.cuts {
      ends = "M{view.coordinates(cut.segment.from)} {view.coordinates(cut.segment.to)}"
      lines.push("<path class=\"cut\" d=\"{ends}\" stroke=\"{accent}\"/>\n")
      cuts.push(cut.segment)
    }
  }

  supports = guide.order.tiers[tier].supports.map(support => support.center())
  placed = badges.place(tops, cuts, supports, view.badge_radius / view.scale)
  numbers = List.filled_by(placed.size, at => numbered(view, placed[at], "{at + 1}"))
  line_width = number(0.16 * view.badge_radius)
  """
    <g class="tier" fill-rule="evenodd" text-anchor="middle" font-weight="bold">
    {fills}<g fill="none" stroke="{ink}" stroke-width="{line_width}" stroke-linejoin="round">
    {lines}{support_marks(guide, tier, view)}</g>
    {numbers}</g>

    """
}
