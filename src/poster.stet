// Fills the sheets' windows. A drawing is spread over a grid of them, with marks to tape them
// together by, and small ones are gathered in one.
//
// The sheets as they lie once they're taped are measured from the middle of the drawing, and each
// sheet from its top left corner. Both are in millimetres, and y points down.
import markup
import ./diagram { Diagram }
import ./geometry { Bounds, Point, Segment, point }
import ./svg { number }
import ./tiling { Cell, Grid, in_millimetres }

// Nothing on a cake or a card is blue, dotted or a diamond, so these can't be taken for its lines.
const blue = "#1c6fd1"
const mark_reach = 3.0

// A mark keeps this far from each end of its overlap, clear of the one that crosses it there.
const mark_inset = 20.0

// A cake, or a panel of the card. `center` is its middle, in its own units, and each of those
// prints as `zoom` millimetres. One that's to be cut out has the width and height to cut it to.
pub data Figure {
  diagram: Diagram,
  frame: Html = "",
  center: Point = point(0.0, 0.0),
  zoom: F64 = 1.0,
  cut_out: Point? = none,
}

pub data Poster { grid: Grid, figure: Figure }

fn Poster.window(self, cell: Cell) -> Bounds {
  extent = @grid.paper.window().millimetres()
  overlap = in_millimetres(tiling.overlap)
  step = extent - point(overlap, overlap)
  low = step.times(point(F64(cell.column), F64(cell.row))) - @grid.taped_extent().scale(0.5)
  Bounds { low, high: low + extent }
}

// Returns the part of the drawing that lies under this part of the taped sheets.
fn Poster.under(self, area: Bounds) -> Bounds {
  corners = [area.low, area.high].map(spot => {
    upright = if @grid.is_turned { point(spot.y, -spot.x) } else { spot }
    @figure.center + upright.scale(1.0 / @figure.zoom)
  })

  Bounds.of(corners)
}

// Returns the line down the middle of a window's overlap with each neighbor to its right or below.
fn Poster.seams(self, cell: Cell) -> (Segment?, Segment?) {
  Bounds { low, high } = @window(cell)
  half = in_millimetres(tiling.overlap) / 2.0
  right = Segment { from: point(high.x - half, low.y), to: point(high.x - half, high.y) }
  below = Segment { from: point(low.x, high.y - half), to: point(high.x, high.y - half) }
  (
    if cell.column + 1 < @grid.columns { right } else { none },
    if cell.row + 1 < @grid.rows { below } else { none },
  )
}

// Returns a spot toward each end of the seam, as far out as it can be without a number or a support
// under it. The further apart they are, the straighter the join.
fn Poster.marks(self, seam: Segment) -> List<Point> {
  [(seam.from, seam.to), (seam.to, seam.from)].map(((end, other)) => {
    inward = (other - end).normalize_or_zero()
    spots = List.filled_by(25, step => end + inward.scale(mark_inset + 2.0 * F64(step)))
    spots.min_by(spot => @figure.diagram.clutter(@under(Bounds.of([spot]).grown(mark_reach + 1.0))))
      else panic("there are spots to try")
  })
}

// A mark is see-through, since a crowded cake may have no clear spot for it.
fn diamond(center: Point) -> Html {
  corners = [0.0, 90.0, 180.0, 270.0].map(degrees => {
    coordinates(center + geometry.heading(degrees).scale(mark_reach))
  })

  "<path class=\"mark\" d=\"M{corners.join(" ")}Z\" fill=\"{blue}\" fill-opacity=\"0.5\"/>\n"
}

fn coordinates(spot: Point) -> Text { "{number(spot.x)},{number(spot.y)}" }

// Draws a line for the scissors.
fn dotted(corners: [Point]) -> Html {
  """
    <path class="trim" d="M{corners.map(corner => coordinates(corner)).join(" ")}" fill="none" stroke="{blue}" stroke-width="0.35" stroke-linecap="round" stroke-dasharray="0 1.5"/>

    """
}

// Draws the figure with its middle at this spot on a sheet. `shown` is as much of its diagram as
// the sheet needs.
fn Figure.draw(self, shown: Diagram, middle: Point, is_turned: Bool) -> Html {
  angle = if is_turned { 90 } else { 0 }
  zoom = @zoom.to_fixed(9).without_trailing_zeros()
  drawing: Html = """
    <g class="drawing" transform="translate({coordinates(middle)}) rotate({angle}) scale({zoom}) translate({coordinates(point(0.0, 0.0) - @center)})">
    {@frame}{shown.markup()}</g>

    """

  extent = @cut_out else return drawing
  half = (if is_turned { point(extent.y, extent.x) } else { extent }).scale(0.5)
  corners = [(-1.0, -1.0), (1.0, -1.0), (1.0, 1.0), (-1.0, 1.0), (-1.0, -1.0)]
  "{drawing}{dotted(corners.map(((x, y)) => middle + half.times(point(x, y))))}"
}

// Draws what one window shows, where it goes on its sheet. It's for the sheet to clip that.
pub fn Poster.draw(self, cell: Cell) -> Html {
  window = @window(cell)
  middle = @grid.paper.window_bounds().low - window.low
  shown = @figure.diagram.within(@under(window))
  var parts: List<Html> = [@figure.draw(shown, middle, @grid.is_turned)]

  // Both sheets at a join take its marks from the same seam. Only the one that goes on top is
  // trimmed.
  (right, below) = @seams(cell)
  left = if cell.column > 0 { @seams(Cell { ..cell, column: cell.column - 1 }).0 } else { none }
  above = if cell.row > 0 { @seams(Cell { ..cell, row: cell.row - 1 }).1 } else { none }
  for seam in [left, above, right, below].filter_map(seam => seam) {
    parts.append(@marks(seam).map(spot => diamond(middle + spot)))
  }

  for seam in [right, below].filter_map(seam => seam) {
    parts.push(dotted([middle + seam.from, middle + seam.to]))
  }

  "{parts}"
}

fn how_many(length: F64, room: F64) -> Int {
  (room / length).floor().to_int() else panic("a cut-out has a size")
}

// Draws cut-outs of one size side by side, in the middle of one window. They have to fit it, either
// upright or turned.
pub fn gathered(figures: [Figure], extent: Point, window: Bounds) -> Html {
  room = window.extent()
  is_turned = how_many(extent.x, room.x) * how_many(extent.y, room.y) < figures.size
  step = if is_turned { point(extent.y, extent.x) } else { extent }
  columns = min(figures.size, how_many(step.x, room.x))
  rows = figures.size.ceil_div(columns)
  first = window.center() - step.times(point(F64(columns - 1), F64(rows - 1))).scale(0.5)
  drawn = List.filled_by(figures.size, at => {
    middle = first + step.times(point(F64(at % columns), F64(at / columns)))
    figures[at].draw(figures[at].diagram, middle, is_turned)
  })

  "{drawn}"
}
