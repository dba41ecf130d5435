// How many sheets of the shop's paper a drawing takes.
//
// These lengths are whole micrometres, which is how finely a page is drawn, so that rounding can't
// spoil an exact fit.
import ./geometry { Bounds, Point, point }
import ./order { Order }
import ./outlines

pub table Paper | title: Str | width: Int | height: Int | panels_per_sheet: Int {
  a4            | "A4"       | 210_000    | 297_000     | 2
  a3            | "A3"       | 297_000    | 420_000     | 4
  letter        | "Letter"   | 215_900    | 279_400     | 2
}

// A sheet has a blank margin, then a label along the top, and the rest is its window.
const margin = 10_000
const label_height = 15_000

// Neighboring windows share this much of the drawing.
pub const overlap = 10_000

// The room that's added on every side of a drawing.
const padding = 5_000

pub data Extent { width: Int, height: Int }

// The windows that cover a drawing. One that's turned has its top to the right.
pub data Grid { paper: Paper, columns: Int, rows: Int, is_turned: Bool }

// One window of a grid. Both are counted from 0.
pub data Cell { row: Int, column: Int }

pub fn in_millimetres(micrometres: Int) -> F64 { F64(micrometres) / 1000.0 }

fn in_micrometres(millimetres: F64) -> Int {
  (millimetres * 1000.0).round().to_int() else panic("a drawing is finite")
}

pub fn Extent.of(millimetres: Point) -> Extent {
  Extent { width: in_micrometres(millimetres.x), height: in_micrometres(millimetres.y) }
}

pub fn Extent.millimetres(self) -> Point { point(in_millimetres(@width), in_millimetres(@height)) }

pub fn Paper.window(self) -> Extent {
  Extent { width: @width - 2 * margin, height: @height - 2 * margin - label_height }
}

pub fn Paper.extent(self) -> Point { Extent { width: @width, height: @height }.millimetres() }

// Returns where the label lies on a sheet, from its top left corner.
pub fn Paper.label_bounds(self) -> Bounds {
  Bounds {
    low: Extent { width: margin, height: margin }.millimetres(),
    high: Extent { width: @width - margin, height: margin + label_height }.millimetres(),
  }
}

// Returns the same for the window.
pub fn Paper.window_bounds(self) -> Bounds {
  low = Extent { width: margin, height: margin + label_height }.millimetres()
  Bounds { low, high: low + @window().millimetres() }
}

// Returns how many windows in a line it takes to cover a drawing of this length.
fn windows_along(length: Int, window: Int) -> Int {
  require window > overlap

  max(1, (length + 2 * padding - overlap).ceil_div(window - overlap))
}

pub fn Grid.sheet_count(self) -> Int { @columns * @rows }

// Returns the windows row by row, from the top left.
pub fn Grid.cells(self) -> List<Cell> {
  List.filled_by(@sheet_count(), at => Cell { row: at / @columns, column: at % @columns })
}

// Returns the width and height of the windows, once they're taped together.
pub fn Grid.taped_extent(self) -> Point {
  Extent {
    width: @columns * (@paper.window().width - overlap) + overlap,
    height: @rows * (@paper.window().height - overlap) + overlap,
  }.millimetres()
}

// Returns the same as the drawing has it, with its own top up.
pub fn Grid.covered_extent(self) -> Point {
  taped = @taped_extent()
  if @is_turned { point(taped.y, taped.x) } else { taped }
}

// Whether the windows, overlapping by 10 mm, hold the drawing with 5 mm to spare on every side.
spec fn covers(grid: Grid, drawing: Extent) -> Bool {
  across = if grid.is_turned { drawing.height } else { drawing.width }
  down = if grid.is_turned { drawing.width } else { drawing.height }
  grid.columns >= 1
    and grid.rows >= 1
    and grid.columns * (grid.paper.width - 20_000) - (grid.columns - 1) * 10_000 >= across + 10_000
    and grid.rows * (grid.paper.height - 35_000) - (grid.rows - 1) * 10_000 >= down + 10_000
}

pub fn Paper.cover(self, drawing: Extent) -> Grid {
  claim result.paper == self and covers(result, drawing)

  // No paper is wasted, and nothing is turned unless that saves a sheet.
  claim every other: Grid {
    if other.paper == self and covers(other, drawing) {
      result.columns * result.rows <= other.columns * other.rows
        and if result.is_turned and not other.is_turned {
          result.columns * result.rows < other.columns * other.rows
        }
    }
  }

  window = @window()
  upright = Grid {
    paper: self,
    columns: windows_along(drawing.width, window.width),
    rows: windows_along(drawing.height, window.height),
    is_turned: false,
  }

  turned = Grid {
    paper: self,
    columns: windows_along(drawing.height, window.width),
    rows: windows_along(drawing.width, window.height),
    is_turned: true,
  }

  if turned.sheet_count() < upright.sheet_count() { turned } else { upright }
}

pub fn Paper.cover_cake(self, outline: [Point]) -> Grid {
  @cover(Extent.of(Bounds.of(outline).extent()))
}

// This needs only the outlines, so it's known before any cut is looked for.
pub fn Paper.template_sheets(self, order: Order) -> Int {
  order.tiers.sum(tier => {
    outlines.cakes(tier.outline).sum(cake => @cover_cake(cake.outer).sheet_count())
  })
}
