// The guide on the shop's own paper: one HTML file, with an SVG sheet for each page.
import markup
import ./card { Card }
import ./diagram
import ./geometry { Bounds }
import ./guide { Guide }
import ./poster { Figure, Poster }
import ./svg { Column, number }
import ./template
import ./tiling { Extent, Paper }
import ./wording { Language }

// The caption says what the window shows.
data Sheet { caption: Text, window: Html }

pub data Printout { paper: Paper, html: Text, template_sheets: Int, card_sheets: Int }

fn spread(drawing: Poster, name: Str, language: Language) -> List<Sheet> {
  drawing.grid.cells().map(cell => Sheet {
    caption: "{name} · {language.whereabouts(drawing.grid, cell)}",
    window: drawing.draw(cell),
  })
}

fn tier_sheets(guide: Guide, tier: Int, language: Language, paper: Paper) -> List<Sheet> {
  grids = guide.tier(tier).map(division => paper.cover_cake(division.slab.top.outer))
  diagrams = diagram.of_cakes(
    guide,
    tier,
    template.badge_radius(guide, tier),
    grids.map(grid => grid.covered_extent()),
  )
  var sheets = List<Sheet>()
  for at, grid in grids {
    cake = Poster { grid, figure: Figure { diagram: diagrams[at] } }
    sheets.append(spread(cake, language.cake_name(guide, tier, at), language))
  }

  sheets
}

fn card_sheets(guide: Guide, language: Language, paper: Paper) -> List<Sheet> {
  Card { panels, zoom } = Card(guide, language)
  extent = card.panel_extent.scale(zoom)
  figures = panels.map(panel => Figure {
    diagram: panel.diagram,
    frame: panel.frame,
    center: panel.center,
    zoom,
    cut_out: extent,
  })

  if zoom == 1.0 {
    return figures.chunks(paper.panels_per_sheet).map(group => Sheet {
      caption: language.cutting_out(),
      window: poster.gathered(group, extent, paper.window_bounds()),
    })
  }

  grid = paper.cover(Extent.of(extent))
  var sheets = List<Sheet>()
  for tier, figure in take figures {
    sheets.append(spread(Poster { grid, figure }, language.panel_name(guide, tier), language))
  }

  sheets
}

// Draws the label of one of `count` sheets. It's as wide as A4 allows, on any paper. The window may
// be full, so the first label also has the instructions.
fn label(title: Str, caption: Str, at: Int, count: Int, language: Language, area: Bounds) -> Html {
  (middle, top) = (area.center().x, area.low.y)
  whole = Column { center: middle, width: 188.0 }
  var parts: List<Html> = [
    Column { center: middle, width: 124.0 }.title(top + 3.8, 3.8, title),
    Column { center: middle + 79.0, width: 30.0 }.line(
      top + 3.8,
      3.2,
      language.sheet_number(at, count),
    ),
    whole.line(top + 7.4, 3.0, caption),
    svg.ruler(middle - 44.0, top + 11.0),
    Column { center: middle + 51.0, width: 84.0 }.line(top + 11.0, 2.8, language.ruler()),
  ]

  if at == 0 { parts.push(whole.line(top + 14.2, 2.6, language.taping())) }
  "{parts}"
}

// No two clips in the file may have the same id.
fn clipped(id: Int, area: Bounds, body: Html) -> Html {
  """
    <clipPath id="clip{id}"><rect x="{number(area.low.x)}" y="{number(area.low.y)}" width="{number(area.extent().x)}" height="{number(area.extent().y)}"/></clipPath>
    <g clip-path="url(#clip{id})">
    {body}</g>

    """
}

fn page(paper: Paper, at: Int, heading: Html, window: Html) -> Html {
  (width, height) = (number(paper.extent().x), number(paper.extent().y))
  """
    <svg xmlns="http://www.w3.org/2000/svg" width="{width}mm" height="{height}mm" viewBox="0 0 {width} {height}" font-family="{svg.font}" fill="{svg.ink}">
    {clipped(2 * at, paper.label_bounds(), heading)}{clipped(2 * at + 1, paper.window_bounds(), window)}</svg>

    """
}

table page_size(paper: Paper) -> Html {
  :a4     => "<style>@page \{ size: 210mm 297mm; margin: 0 }</style>"
  :a3     => "<style>@page \{ size: 297mm 420mm; margin: 0 }</style>"
  :letter => "<style>@page \{ size: 215.9mm 279.4mm; margin: 0 }</style>"
}

fn document(title: Str, language: Language, paper: Paper, pages: [Html]) -> Html {
  """
    <!doctype html>
    <html lang="{language.name}">
    <head>
    <meta charset="utf-8">
    <title>{title}</title>
    {page_size(paper)}
    <style>body \{ margin: 0 } svg \{ display: block } svg + svg \{ break-before: page }</style>
    </head>
    <body>
    {pages}</body>
    </html>

    """
}

pub fn draw(guide: Guide, language: Language, paper: Paper) -> Printout {
  var sheets = List<Sheet>()
  for tier in 0..guide.order.tiers.size { sheets.append(tier_sheets(guide, tier, language, paper)) }
  template_sheets = sheets.size
  sheets.append(card_sheets(guide, language, paper))

  title = language.title(guide)
  pages = List.filled_by(sheets.size, at => {
    heading = label(title, sheets[at].caption, at, sheets.size, language, paper.label_bounds())
    page(paper, at, heading, sheets[at].window)
  })

  html = document(title, language, paper, pages).xml()
  Printout { paper, html, template_sheets, card_sheets: sheets.size - template_sheets }
}
