// Chooses the cuts that divide one slab into equal, compact servings.
//
// Each cut splits a piece into two that hold whole servings. Many cuts do that, so they're ranked
// by a quick estimate, and three searches choose among them:
// - The hasty search takes the first that it can, and seldom looks back.
// - The careful search follows each of the best few to the end in haste, keeps the winner, and then
//   searches its two sides in the same way.
// - The dogged search runs if the careful one only just fails. It backs up from each thin serving
//   to try other cuts.
import parallel
import ./geometry { Point }
import ./knife { Cut }
import ./lifting
import ./piece { Piece }
import ./portions { Portion }

// The cuts are in the order in which they're made.
pub data Layout { cuts: List<Cut>, servings: List<Piece> }

// A layout that's being considered. A lower cost is better.
data Draft { layout: Layout, thin_count: Int, cost: F64 }

// A piece to divide, and the direction of the cut that made it.
data Task { piece: Piece, count: Int, grain: Point }

// A cut that could come next, with the cost of its slant, and a guess at the whole draft's cost.
data Move { portion: Portion, surcharge: F64, estimate: F64 }

const degrees_between_directions = 15

// A slanting cut is harder to follow, so it costs this much for each serving that it passes.
const slant_surcharge = 0.35

// The most ways of sharing a piece's servings between its two sides that are tried.
const max_left_counts = 8

// How many moves the hasty search tries before it settles for a thin serving.
table hasty_breadth(count: Int) -> Int {
  2    => 8
  3    => 2
  else => 1
}

// How many moves the careful search follows. It's less for a large piece, where each takes long.
table careful_breadth(count: Int) -> Int {
  ..=40     => 64
  41..=150  => 32
  151..=600 => 8
  else      => 2
}

// When even the best of those has a thin serving, this many times more are followed.
const careful_widening = 4

// A careful draft with this few thin servings is a near miss, and is begun again this many times.
const near_miss_thin_count = 2
const careful_retries = 2

// How many first cuts the dogged search follows. It may spend far longer on each than the careful
// search does, and a refusal has to wait for them all, so it follows half as many.
fn dogged_breadth(count: Int) -> Int { careful_breadth(count) / 2 }

// It follows this many of them at a time, and stops at the first batch that gives a layout.
const dogged_batch_size = 8

// Its effort is the number of pieces whose moves it may list, which is this many for each serving.
const dogged_effort_per_serving = 20

// One side of a cut may spend only the effort that's left divided by this, so that a hopeless side
// leaves some for other cuts.
const dogged_side_divisor = 3

// Returns the cost of `count` equal servings with this perimeter and area in all. A square costs 1.
// The cost rises steeply for a long or ragged shape, so that no one serving takes all the blame.
fn sprawl(perimeter: F64, area: F64, count: Int) -> F64 {
  relative_to_square = perimeter * perimeter / (16.0 * area * F64(count))
  F64(count) * relative_to_square.powi(3)
}

// Guesses the cost of dividing a piece, as if it were a rectangle of the same area and perimeter
// that's cut into rows. That also suits the curved stroke of a digit.
fn estimate(piece: Piece, count: Int) -> F64 {
  (perimeter, area) = (geometry.perimeter(piece.outer), piece.area())
  if count == 1 { return sprawl(perimeter, area, 1) }

  length =
    max(area.sqrt(), (perimeter + max(0.0, perimeter * perimeter - 16.0 * area).sqrt()) / 4.0)
  width = area / length
  var shortest = F64.infinity()
  for rows in 1..=count.isqrt() + 1 {
    // Where the servings don't come out even, some of the rows hold one more.
    (each, longer) = (F64(count / rows), F64(count % rows))
    crosswise = (each * (each - 1.0) * F64(rows) + 2.0 * each * longer) / F64(count)
    shortest = min(shortest, F64(rows - 1) * length + crosswise * width)
  }

  sprawl(perimeter + 2.0 * shortest, area, count)
}

fn is_square_to(a: Point, b: Point) -> Bool { min(a.dot(b).abs(), a.cross(b).abs()) < 0.001 }

// Returns the numbers of servings to try on a cut's left: all of them if they're few, or else a
// sample of the middle half.
fn left_counts(count: Int) -> List<Int> {
  if count - 1 <= max_left_counts { return List.filled_by(count - 1, at => at + 1) }
  step = max(1, count / (2 * max_left_counts))
  List.filled_by(max_left_counts, at => count / 2 + (at + 1 - max_left_counts / 2) * step)
}

// Returns the cuts that could come next, the most promising first.
fn moves(task: Task) -> List<Move> {
  counts = left_counts(task.count)
  side = (task.piece.area() / F64(task.count)).sqrt()
  var found = List<Move>()
  for degrees in 0..180 by degrees_between_directions {
    along = geometry.heading(F64(degrees))
    slant = if degrees % 90 == 0 {
      0.0
    } else if is_square_to(along, task.grain) {
      slant_surcharge / 2.0
    } else {
      slant_surcharge
    }

    for portion in take portions.find(task.piece, along, task.count, counts) {
      surcharge = slant * portion.parts.cut.segment.length() / side
      guess = surcharge
        + estimate(portion.parts.left, portion.left_count)
        + estimate(portion.parts.right, task.count - portion.left_count)
      found.push(Move { portion, surcharge, estimate: guess })
    }
  }

  found.sort_by(move => move.estimate)
  found
}

spec fn Draft.is_for(self, count: Int) -> Bool {
  @layout.servings.size == count and @layout.cuts.size == count - 1
}

fn Draft.rank(self) -> (Int, F64) { (@thin_count, @cost) }

// An uncut cake that's too thin is no near miss, since there's nothing else to try.
fn Draft.is_near_miss(self) -> Bool {
  0 < @thin_count <= near_miss_thin_count and not @layout.cuts.is_empty()
}

fn serve(piece: Piece, thickness: F64) -> Draft {
  Draft {
    layout: Layout { cuts: [], servings: [piece] },
    thin_count: if lifting.can_lift(piece, thickness) { 0 } else { 1 },
    cost: sprawl(geometry.perimeter(piece.outer), piece.area(), 1),
  }
}

// Makes a move, and has `divide` finish each side. The smaller is first, since it fails sooner.
fn follow(task: Task, move: Move, divide: fn(Task) -> Draft?) -> Draft? {
  Portion { parts, left_count } = move.portion
  grain = (parts.cut.segment.to - parts.cut.segment.from).normalize_or_zero()
  on_left = Task { piece: parts.left, count: left_count, grain }
  on_right = Task { piece: parts.right, count: task.count - left_count, grain }
  (left, right) = if on_left.count <= on_right.count {
    (try divide(on_left), try divide(on_right))
  } else {
    smaller = try divide(on_right)
    (try divide(on_left), smaller)
  }

  Draft {
    layout: Layout {
      cuts: [parts.cut] + left.layout.cuts + right.layout.cuts,
      servings: left.layout.servings + right.layout.servings,
    },
    thin_count: left.thin_count + right.thin_count,
    cost: move.surcharge + left.cost + right.cost,
  }
}

fn hasty_draft(task: Task, thickness: F64) -> Draft? {
  claim if result is some(draft) { draft.is_for(task.count) }

  if task.count == 1 { return serve(task.piece, thickness) }

  options = moves(task)
  var drafts = List<Draft>()
  for move in options.first_items(hasty_breadth(task.count)) {
    draft = follow(task, move, side => hasty_draft(side, thickness)) else continue
    if draft.thin_count == 0 { return draft }
    drafts.push(draft)
  }

  drafts.min_by(draft => draft.rank())
}

// Follows each move in haste, and returns the one that does best, with its draft.
fn audition(task: Task, options: [Move], thickness: F64) -> (Move, Draft)? {
  claim if result is some((_, draft)) { draft.is_for(task.count) }

  drafts = parallel.map(options, move => {
    follow(task, move, side => hasty_draft(side, thickness)).map(draft => (move, draft))
  })

  drafts.filter_map(entry => entry).min_by(entry => entry.1.rank())
}

// The first cut isn't made in any of the directions in `avoided`.
fn careful_draft(task: Task, thickness: F64, avoided: [Point]) -> Draft? {
  claim if result is some(draft) { draft.is_for(task.count) }

  if task.count == 1 { return serve(task.piece, thickness) }

  var options = moves(task)
  options.retain(move => not avoided.has(move.portion.parts.cut.line.along))
  var winner = audition(task, options.first_items(careful_breadth(task.count)), thickness)
  if not (winner is some((_, draft)) and draft.thin_count == 0) {
    winner =
      audition(task, options.first_items(careful_widening * careful_breadth(task.count)), thickness)
  }

  (move, hasty) = try winner
  careful = follow(task, move, side => careful_draft(side, thickness, [])) else return hasty
  if careful.rank() < hasty.rank() { careful } else { hasty }
}

// A first cut that passes close to a hole can doom the serving between them. So after a near miss,
// the careful search starts in other directions, until a draft has no thin serving.
fn careful_retry(task: Task, thickness: F64, take near_miss: Draft) -> Draft? {
  claim if result is some(draft) { draft.is_for(task.count) }

  var latest = near_miss, avoided = List<Point>()
  for _ in 0..careful_retries {
    avoided.push(latest.layout.cuts[0].line.along)
    latest = try careful_draft(task, thickness, avoided)
    if latest.thin_count == 0 { return latest }
    if not latest.is_near_miss() { break }
  }

  none
}

// A neck can only be mended by a cut right through it, so a move that leaves one is nearly doomed.
// Each side is still to be divided, so a neck counts if more than one serving's tip hangs by it.
fn leaves_neck_in_outline(task: Task, move: Move, thickness: F64) -> Bool {
  tip = lifting.tip_area_share * (task.piece.area() / F64(task.count))
  lifting.has_neck_in_outline(move.portion.parts.left.outer, thickness, tip)
    or lifting.has_neck_in_outline(move.portion.parts.right.outer, thickness, tip)
}

// Tries one move after another until no serving is thin, or `effort` is spent. A move that fails at
// once costs nothing, and so never ends the search.
fn dogged_draft(task: Task, thickness: F64, edit effort: Int) -> Draft? {
  claim if result is some(draft) { draft.is_for(task.count) }

  if task.count == 1 {
    draft = serve(task.piece, thickness)
    return if draft.thin_count == 0 { draft } else { none }
  }

  effort -= 1
  for move in moves(task) {
    if leaves_neck_in_outline(task, move, thickness) { continue }
    before = effort
    found = follow(task, move, side => dogged_side(side, thickness, edit effort))
    if found is not none { return found }
    if effort < before and effort <= 0 { break }
  }

  none
}

// Divides one side of a cut within its allowance, and takes what that cost out of `effort`.
fn dogged_side(side: Task, thickness: F64, edit effort: Int) -> Draft? {
  claim if result is some(draft) { draft.is_for(side.count) }

  allowance = effort / dogged_side_divisor
  var unspent = allowance
  draft = dogged_draft(side, thickness, edit unspent)
  effort -= allowance - unspent
  draft
}

// Follows the most promising first cuts doggedly.
fn dogged_search(task: Task, thickness: F64) -> Draft? {
  claim if result is some(draft) { draft.is_for(task.count) }

  options = moves(task).filter(move => not leaves_neck_in_outline(task, move, thickness))
  for batch in options.first_items(dogged_breadth(task.count)).chunks(dogged_batch_size) {
    drafts = parallel.map(batch, move => follow(task, move, side => {
      var effort = dogged_effort_per_serving * side.count
      dogged_draft(side, thickness, edit effort)
    }))

    if drafts.filter_map(draft => draft).min_by(draft => draft.cost) is some(best) { return best }
  }

  none
}

// Returns the best layout that the search finds in which every serving can be lifted.
pub fn find(top: Piece, count: Int, thickness: F64) -> Layout? {
  require count >= 1
  claim if result is some(found) {
    found.servings.size == count and found.cuts.size == count - 1
  }

  task = Task { piece: top, count, grain: geometry.heading(0.0) }
  first = try careful_draft(task, thickness, [])
  if first.thin_count == 0 { return first.layout }
  if not first.is_near_miss() { return none }

  rescued = try (careful_retry(task, thickness, first) else dogged_search(task, thickness))
  rescued.layout
}
