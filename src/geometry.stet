// Points, segments and rings on the top of a cake. Lengths are in millimetres, and y points up.
//
// A ring is a closed polygon, given as its corners in counterclockwise order.
import math { tau }
import vectors

pub type Point = vectors.Vec2<F64>
pub data Segment { from: Point, to: Point }
pub data Bounds { low: Point, high: Point }

// Lengths below this are rounding errors.
pub const hair = 0.000_001

pub fn point(x: F64, y: F64) -> Point { vectors.vec2(x, y) }

// Returns the unit vector at this angle, counterclockwise from the x axis.
pub fn heading(degrees: F64) -> Point {
  point(degrees.to_radians().cos(), degrees.to_radians().sin())
}

// Returns a ring that stands in for a circle, with the same area, width and length. It strays to
// both sides of the circle, and along any stretch it gains or loses no more area than `leeway`.
pub fn circle(center: Point, radius: F64, leeway: F64) -> List<Point> {
  // An edge that turns by t radians loses 0.016 r² t³ in its middle, and gains that at its ends.
  widest_turn = (leeway / (0.016 * radius * radius)).cbrt()
  quarter = (tau / 4.0 / widest_turn).ceil().to_int() else panic("there's some leeway")
  corner_count = 4 * max(4, quarter)

  turn = tau / F64(corner_count)
  reach = radius * (turn / turn.sin()).sqrt()
  start = (radius / reach).acos()
  List.filled_by(corner_count, corner => {
    center + heading((start + turn * F64(corner)).to_degrees()).scale(reach)
  })
}

pub fn Segment.length(self) -> F64 { (@to - @from).length() }

pub fn Segment.middle(self) -> Point { @from.mix(@to, 0.5) }

pub fn Segment.nearest_to(self, target: Point) -> Point {
  span = @to - @from
  reach = (target - @from).dot(span)
  if reach <= 0.0 { return @from }
  if reach >= span.length_squared() { return @to }
  @from + span.scale(reach / span.length_squared())
}

pub fn Segment.distance_to(self, target: Point) -> F64 { (@nearest_to(target) - target).length() }

// Whether the other segment's ends are clearly on opposite sides of this one's line.
fn Segment.separates(self, other: Segment) -> Bool {
  span = @to - @from
  margin = hair * span.length()
  first = span.cross(other.from - @from)
  second = span.cross(other.to - @from)
  min(first, second) < -margin and max(first, second) > margin
}

// Segments that only touch don't cross.
pub fn Segment.crosses(self, other: Segment) -> Bool { @separates(other) and other.separates(self) }

pub fn Bounds.of(points: [Point]) -> Bounds {
  require not points.is_empty()

  var low = points[0], high = points[0]
  for each in points {
    low = point(min(low.x, each.x), min(low.y, each.y))
    high = point(max(high.x, each.x), max(high.y, each.y))
  }

  Bounds { low, high }
}

pub fn Bounds.extent(self) -> Point { @high - @low }

pub fn Bounds.center(self) -> Point { @low.mix(@high, 0.5) }

// Returns the bounds with this much added on every side.
pub fn Bounds.grown(self, room: F64) -> Bounds {
  Bounds { low: @low - point(room, room), high: @high + point(room, room) }
}

pub fn Bounds.holds(self, spot: Point) -> Bool {
  @low.x <= spot.x <= @high.x and @low.y <= spot.y <= @high.y
}

pub fn Bounds.meets(self, other: Bounds) -> Bool {
  @low.x <= other.high.x
    and other.low.x <= @high.x
    and @low.y <= other.high.y
    and other.low.y <= @high.y
}

// Returns the edge that starts at this corner.
pub fn edge(ring: [Point], corner: Int) -> Segment {
  Segment { from: ring[corner], to: ring[if corner + 1 == ring.size { 0 } else { corner + 1 }] }
}

pub fn edges(ring: [Point]) -> List<Segment> { List.filled_by(ring.size, at => edge(ring, at)) }

pub fn area(ring: [Point]) -> F64 {
  var doubled = 0.0
  for at in 2..ring.size {
    doubled += (ring[at - 1] - ring[0]).cross(ring[at] - ring[0])
  }

  doubled / 2.0
}

pub fn perimeter(ring: [Point]) -> F64 {
  var total = 0.0
  for at in 0..ring.size { total += edge(ring, at).length() }
  total
}

// Returns the center of gravity of the area that the ring encloses.
pub fn centroid(ring: [Point]) -> Point {
  var moment = point(0.0, 0.0)
  for at in 2..ring.size {
    (first, second) = (ring[at - 1] - ring[0], ring[at] - ring[0])
    moment = moment + (first + second).scale(first.cross(second))
  }

  ring[0] + moment.scale(1.0 / (6.0 * area(ring)))
}

pub fn encloses(ring: [Point], target: Point) -> Bool {
  var is_inside = false
  for at in 0..ring.size {
    Segment { from, to } = edge(ring, at)
    if (from.y > target.y) == (to.y > target.y) { continue }
    x = from.x + (target.y - from.y) / (to.y - from.y) * (to.x - from.x)
    if x > target.x { is_inside = not is_inside }
  }

  is_inside
}

pub fn distance_to_ring(ring: [Point], target: Point) -> F64 {
  var nearest = F64.infinity()
  for at in 0..ring.size {
    nearest = min(nearest, (edge(ring, at).nearest_to(target) - target).length_squared())
  }

  nearest.sqrt()
}
