// Finds the necks that holes make. A serving can tear from its edge to a hole, on to other holes
// and out again, along a path that needn't be straight. Only the walls of cake on the way resist
// that.
import ./geometry { Point, Segment }
import ./piece { Piece }

// Where a wall meets a ring. `swept` is the area that the ring has swept around the origin by then,
// and `offset` is the distance along this edge.
data Foot { ring: Int, edge: Int, offset: F64, spot: Point, swept: F64 }

// The shortest way through the cake between two rings, at one of the places where they come close.
data Wall { from: Foot, to: Foot }

// A tear so far. `area` is what it has swept, which becomes the area on its left once it's closed.
data Tear { start: Foot, end: Foot, rings_met: List<Int>, width: F64, area: F64 }

// What can tear: walls that are each thinner than `thickness`, and add up to less than `total`. Two
// edges count as parallel up to this `slope`, and then have a wall at each end.
data Weakness { thickness: F64, total: F64, slope: F64 }

// A piece with more ways to tear than this is riddled with holes, and isn't searched any further.
const max_tears = 10_000

fn sweep(from: Point, to: Point) -> F64 { from.cross(to) / 2.0 }

// Returns a foot at each corner.
fn corner_feet(rings: [List<Point>]) -> List<Foot> {
  var feet = List<Foot>()
  for ring, corners in rings {
    var swept = 0.0
    for edge, spot in corners {
      feet.push(Foot { ring, edge, offset: 0.0, spot, swept })
      swept += sweep(spot, geometry.edge(corners, edge).to)
    }
  }

  feet
}

// Whether the ring comes no closer to the target on either side of this foot.
fn Foot.is_closest(self, corners: [Point], target: Point, slope: F64) -> Bool {
  if @offset > 0.0 { return true }
  toward = (target - @spot).normalize_or_zero()
  [corners.size - 1, 1].all(step => {
    (corners[(@edge + step) % corners.size] - @spot).normalize_or_zero().dot(toward) <= slope
  })
}

// Returns the walls that are thin enough to tear, in both directions.
fn thin_walls(piece: Piece, rings: [List<Point>], weakness: Weakness) -> List<Wall> {
  Weakness { thickness, slope, .. } = weakness
  feet = corner_feet(rings)
  var found = List<Wall>()
  for from in feet {
    for corner in feet {
      if corner.ring == from.ring { continue }
      edge = geometry.edge(rings[corner.ring], corner.edge)
      spot = edge.nearest_to(from.spot)

      // An edge's far end is left to the next edge.
      if (spot - from.spot).length_squared() >= thickness * thickness or spot == edge.to {
        continue
      }

      swept = corner.swept + sweep(corner.spot, spot)
      to = Foot { ..corner, offset: (spot - corner.spot).length(), spot, swept }
      if from.is_closest(rings[from.ring], spot, slope)
          and to.is_closest(rings[to.ring], from.spot, slope)
          and piece.covers(Segment { from: from.spot, to: spot }.middle()) {
        _ = found.push_unique(Wall { from, to })
        _ = found.push_unique(Wall { from: to, to: from })
      }
    }
  }

  found
}

// Returns the area that's swept in following a ring from one foot to another.
fn sweep_along(corners: [Point], from: Foot, to: Foot) -> F64 {
  passes_start = (to.edge, to.offset) < (from.edge, from.offset)
  to.swept - from.swept + if passes_start { geometry.area(corners) } else { 0.0 }
}

// Follows the ring that the tear has reached as far as the wall, and goes through that.
fn Tear.through(self, wall: Wall, rings: [List<Point>]) -> Tear {
  Tear {
    start: @start,
    end: wall.to,
    rings_met: @rings_met + [wall.to.ring],
    width: @width + (wall.to.spot - wall.from.spot).length(),
    area: @area
      + sweep_along(rings[@end.ring], @end, wall.from)
      + sweep(wall.from.spot, wall.to.spot),
  }
}

// Whether a tear that's back at its first ring has more area than `tip` on each side. A hole that
// it didn't meet counts as cake, which errs on the safe side.
fn Tear.parts(self, rings: [List<Point>], tip: F64) -> Bool {
  left = @area + sweep_along(rings[@end.ring], @end, @start)
  whole = geometry.area(rings[0]) + @rings_met.sum(ring => min(0.0, geometry.area(rings[ring])))
  tip < left < whole - tip
}

// Whether two parts larger than `tip` are joined only by weak walls.
fn has_tear(piece: Piece, weakness: Weakness, tip: F64) -> Bool {
  if piece.holes.is_empty() { return false }

  // The holes are reversed, so that every ring has the cake on its left.
  rings = [piece.outer] + piece.holes.map(hole => hole.reversed())
  walls = thin_walls(piece, rings, weakness)
  var tears = walls.map(wall => {
    Tear { start: wall.from, end: wall.from, rings_met: [], width: 0.0, area: 0.0 }.through(
      wall, rings,
    )
  })

  for _ in 0..max_tears {
    tear = tears.pop() else return false
    for wall in walls {
      if wall.from.ring != tear.end.ring or tear.rings_met.has(wall.to.ring) { continue }
      longer = tear.through(wall, rings)
      if longer.width >= weakness.total { continue }
      if longer.end.ring != longer.start.ring {
        tears.push(longer)
      } else if longer.parts(rings, tip) {
        return true
      }
    }
  }

  true
}

// Whether walls that add up to less than `thickness` are all that join two parts larger than `tip`.
pub fn can_tear(piece: Piece, thickness: F64, tip: F64) -> Bool {
  has_tear(piece, Weakness { thickness, total: thickness, slope: 0.01 }, tip)
}

// Whether more than a crumb would come loose if every wall that's thinner than a thread gave way.
// That may be a long wall itself, even if it tapers.
pub fn can_crumble(piece: Piece, thread: F64, crumb: F64) -> Bool {
  has_tear(piece, Weakness { thickness: thread, total: F64.infinity(), slope: 0.05 }, crumb)
}
