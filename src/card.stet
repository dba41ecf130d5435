// The card that goes in the box: an A6 panel for each tier, side by side, to be folded.
import markup
import ./diagram { Diagram, View }
import ./geometry { Point, point }
import ./guide { Guide }
import ./svg { Column, number }
import ./wording { Language }

const panel_width = 105.0
const panel_height = 148.0
const text_width = 89.0
const line_height = 4.6
const last_baseline = 139.0

// A card is printed larger if its numbers would otherwise be too small to read.
const smallest_badge = 1.6
const largest_badge = 2.3

pub const panel_extent = point(panel_width, panel_height)

// The frame is the panel's border and its words. `zoom` is the least that its own numbers need.
pub data Panel { center: Point, frame: Html, diagram: Diagram, zoom: F64 }

// Every panel is printed `zoom` times as large as A6.
pub data Card { panels: List<Panel>, zoom: F64 }

fn border(left: F64) -> Html {
  """
    <rect x="{number(left + 4.0)}" y="4" width="{number(panel_width - 8.0)}" height="{number(panel_height - 8.0)}" rx="4" fill="none" stroke="{svg.accent}" stroke-width="0.35"/>

    """
}

fn step(left: F64, y: F64, text: Str) -> Html {
  """
    <circle cx="{number(left + 11.0)}" cy="{number(y - 1.1)}" r="0.6" fill="{svg.accent}"/>
    <text x="{number(left + 13.5)}" y="{number(y)}" font-size="3.2">{text}</text>

    """
}

fn panel(guide: Guide, tier: Int, language: Language) -> Panel {
  left = panel_width * F64(tier)
  column = Column { center: left + panel_width / 2.0, width: text_width }
  heading = language.tier_heading(guide, tier)
  var parts: List<Html> = [
    border(left),
    column.title(15.0, 6.5, language.title(guide)),
    column.line(21.0, 3.2, language.promise(guide)),
    column.line(27.5, 4.0, heading),
  ]

  steps = language.steps(guide, tier)
  first_baseline = last_baseline - line_height * F64(steps.size - 1)
  for at, text in steps {
    parts.push(step(left, first_baseline + line_height * F64(at), text))
  }

  // The picture takes the room that the words leave.
  top = if heading.is_empty() { 26.0 } else { 31.0 }
  bottom = first_baseline - 7.0
  extent = diagram.extent(guide, tier)
  scale = min(text_width / extent.x, (bottom - top) / extent.y)
  badge_radius = min(largest_badge, scale * diagram.room_for_badges(guide, tier))
  zoom = max(1.0, smallest_badge / badge_radius)
  view = View { center: point(column.center, (top + bottom) / 2.0), scale, badge_radius, zoom }
  Panel {
    center: point(column.center, panel_height / 2.0),
    frame: "{parts}",
    diagram: diagram.of_tier(guide, tier, view),
    zoom,
  }
}

pub fn Card.new(guide: Guide, language: Language) -> Card {
  panels = List.filled_by(guide.order.tiers.size, tier => panel(guide, tier, language))
  var zoom = 1.0
  for each in panels { zoom = max(zoom, each.zoom) }
  Card { panels, zoom }
}

pub fn draw(guide: Guide, language: Language) -> Text {
  Card { panels, zoom } = Card(guide, language)
  extent = point(panel_width * F64(panels.size), panel_height)
  svg.document(language.title(guide), extent, zoom, panels.flat_map(each => [
    each.frame,
    each.diagram.markup(),
  ]))
}
