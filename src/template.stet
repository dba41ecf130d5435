// The full-size template: each tier as large as the cake itself, one below another.
import markup
import ./diagram { View }
import ./geometry { point }
import ./guide { Guide }
import ./svg { Column }
import ./wording { Language }

const margin = 12.0
const least_width = 180.0
const header_height = 48.0
const heading_height = 12.0

// A number is narrower than the overlap between two sheets, so one of them shows it whole.
const largest_badge = 4.0

pub fn badge_radius(guide: Guide, tier: Int) -> F64 {
  min(largest_badge, diagram.room_for_badges(guide, tier))
}

pub fn draw(guide: Guide, language: Language) -> Text {
  extents = List.filled_by(guide.order.tiers.size, tier => diagram.extent(guide, tier))
  var width = least_width
  for extent in extents { width = max(width, extent.x) }

  column = Column { center: margin + width / 2.0, width }
  var body: List<Html> = [
    column.title(20.0, 10.0, language.title(guide)),
    column.line(28.0, 5.0, language.promise(guide)),
    svg.ruler(column.center, 36.0),
    column.line(41.0, 3.5, language.ruler()),
  ]

  var y = header_height
  for tier, extent in extents {
    heading = language.tier_heading(guide, tier)
    body.push(column.line(y + 7.0, 6.0, heading))
    if not heading.is_empty() { y += heading_height }

    center = point(column.center, y + extent.y / 2.0)
    body.push(diagram.draw(guide, tier, View {
      center,
      scale: 1.0,
      badge_radius: badge_radius(guide, tier),
    }))

    y += extent.y + margin
  }

  svg.document(language.title(guide), point(width + 2.0 * margin, y), 1.0, body)
}
