// A piece of cake, seen from above: a whole cake, a serving or anything in between.
import ./geometry { Point }

// The holes are the eyes of digits and the holes that supports leave. They're all convex.
pub data Piece { outer: List<Point>, holes: List<List<Point>> = [] }

pub fn Piece.area(self) -> F64 {
  geometry.area(@outer) - @holes.sum(hole => geometry.area(hole))
}

pub fn Piece.perimeter(self) -> F64 {
  geometry.perimeter(@outer) + @holes.sum(hole => geometry.perimeter(hole))
}

pub fn Piece.covers(self, spot: Point) -> Bool {
  geometry.encloses(@outer, spot) and not @holes.any(hole => geometry.encloses(hole, spot))
}

// Returns the distance to the nearest edge, which is negative where there's no cake.
pub fn Piece.depth_at(self, spot: Point) -> F64 {
  var nearest = geometry.distance_to_ring(@outer, spot)
  for hole in @holes {
    nearest = min(nearest, geometry.distance_to_ring(hole, spot))
  }

  if @covers(spot) { nearest } else { -nearest }
}

// Whether the rings bound one connected piece: no edges cross, and each hole is inside it.
pub fn Piece.is_connected(self) -> Bool {
  edges = geometry.edges(@outer) + @holes.flat_map(hole => geometry.edges(hole))
  for at, edge in edges {
    if edges[..at].any(earlier => earlier.crosses(edge)) { return false }
  }

  @area() > 0.0 and @holes.all(hole => geometry.encloses(@outer, geometry.centroid(hole)))
}

// Returns the piece with each corner moved. The move mustn't mirror it.
pub fn Piece.mapped(self, move: fn(Point) -> Point) -> Piece {
  Piece { outer: @outer.map(move), holes: @holes.map(hole => hole.map(move)) }
}
