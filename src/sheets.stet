// The guide on the shop's own paper: one HTML file, with an SVG sheet for each page.
import markup
import ./diagram { number }
import ./geometry { Bounds }
import ./guide { Guide }
import ./poster { Poster }
import ./svg
import ./template
import ./tiling { Paper }
import ./wording { Language }

data Sheet { window: Html }

pub data Printout { paper: Paper, html: Text, template_sheets: Int }

fn tier_sheets(guide: Guide, tier: Int, paper: Paper) -> List<Sheet> {
  grids = guide.tier(tier).map(division => paper.cover_cake(division.slab.top.outer))
  diagrams = diagram.of_cakes(
    guide,
    tier,
    template.badge_radius(guide, tier),
    grids.map(grid => grid.covered_extent()),
  )
  var sheets = List<Sheet>()
  for at, grid in grids {
    cake = Poster { grid, diagram: diagrams[at] }
    for cell in poster.cells(grid) { sheets.push(Sheet { window: cake.draw(cell) }) }
  }

  sheets
}

// No two clips in the file may have the same id.
fn clipped(id: Int, area: Bounds, body: Html) -> Html {
  """
    <clipPath id="clip{id}"><rect x="{number(area.low.x)}" y="{number(area.low.y)}" width="{number(area.extent().x)}" height="{number(area.extent().y)}"/></clipPath>
    <g clip-path="url(#clip{id})">
    {body}</g>

    """
}

fn page(paper: Paper, place: Int, window: Html) -> Html {
  (width, height) = (number(paper.extent().x), number(paper.extent().y))
  """
    <svg xmlns="http://www.w3.org/2000/svg" width="{width}mm" height="{height}mm" viewBox="0 0 {width} {height}" font-family="{svg.font}" fill="{diagram.ink}">
    {clipped(place, paper.window_bounds(), window)}</svg>

    """
}

table page_size(paper: Paper) -> Html {
  :a4     => "<style>@page \{ size: 210mm 297mm; margin: 0 }</style>"
  :a3     => "<style>@page \{ size: 297mm 420mm; margin: 0 }</style>"
  :letter => "<style>@page \{ size: 215.9mm 279.4mm; margin: 0 }</style>"
}

fn document(title: Str, language: Language, paper: Paper, pages: [Html]) -> Html {
  """
    <!doctype html>
    <html lang="{language.name}">
    <head>
    <meta charset="utf-8">
    <title>{title}</title>
    {page_size(paper)}
    <style>body \{ margin: 0 } svg \{ display: block } svg + svg \{ break-before: page }</style>
    </head>
    <body>
    {pages}</body>
    </html>

    """
}

pub fn draw(guide: Guide, language: Language, paper: Paper) -> Printout {
  var sheets = List<Sheet>()
  for tier in 0..guide.order.tiers.size { sheets.append(tier_sheets(guide, tier, paper)) }

  pages = List.filled_by(sheets.size, at => page(paper, at + 1, sheets[at].window))
  html = document(language.title(guide), language, paper, pages).into_text()
  Printout { paper, html, template_sheets: sheets.size }
}
